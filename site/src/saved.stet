// The season, kept in the browser and shared by its tabs.
import storage
import ./rules/arrangement { Arrangement }
import ./rules/book { Book }
import ./rules/nights { Night }
import ./rules/season { Season }

live slot = storage.slot("season", Season {})
pub live week = @slot.value

pub fn keep_plan(arrangement: Arrangement) {
  @slot.change(it => it.plans[arrangement.night] = arrangement.plan())
}

// Returns the night's book as it was just before.
pub fn keep_try(arrangement: Arrangement) -> Book {
  @slot.change(it => {
    before = it.book(arrangement.night)
    it.record(arrangement)
    before
  })
}

pub fn choose_try(night: Night, number: Int) { @slot.change(it => it.choose(night, number)) }

pub fn rub_out(night: Night, numbers: List<Int>) { @slot.change(it => it.rub_out(night, numbers)) }
