// The season, kept in the browser and shared by its tabs.
import json
import page
import storage
import widgets/toasts
import ./rules/arrangement { Arrangement }
import ./rules/book { Book }
import ./rules/entry { Entry }
import ./rules/nights { Night }
import ./rules/season { Season }
import ./rules/slip { Deed, Slip, catch_up, copy_in_new, rubbing_out, spent_slips }

const slip_prefix = "season/"

live slot = storage.slot("season", Season {})
var slips = read_slips()
live _other_tabs = storage.watch("season", on.outside_change: read_again())

pub live week: Season = {
  var season = copy @slot.value
  catch_up(edit season, @slips)
  season
}

task report_damage {
  run while @slot.is_unreadable

  toasts.show(
    "The saved season couldn’t be read, so what you had played may be gone.",
    kind: :warning,
    duration: 0s,
  )
}

fn key_of(slip: Slip) -> Text { "{slip_prefix}{slip.name()}" }

fn read_slips() -> List<Slip> {
  Storage.keys(:local)
    .filter(key => key.starts_with(slip_prefix))
    .filter_map(key => json.try_decode<Slip>(try Storage.get(:local, key)))
}

// A tab that was frozen may have missed the news of a save.
fn read_again() {
  @slips = read_slips()
  @slot.read_again()
}

fn keep(night: Night, deed: Deed) {
  slip = Slip { id: page.uuid(), night, tries: @week.book(night).tries, deed }

  // If there's no room for the slip, the season still takes it, and says if it has no room either.
  _ = Storage.set(:local, key_of(slip), json.encode(slip))
  earlier = @slips
  @slot.change(it => copy_in_new(edit it, slip, earlier))
  @slips.push(slip)
}

pub fn keep_plan(arrangement: Arrangement) {
  read_again()
  keep(arrangement.night, :arrange(arrangement.plan()))
}

// The night's book as it's stored now, even if this tab hasn't heard of the latest save.
pub fn latest_book(night: Night) -> Book {
  read_again()
  @week.book(night)
}

// This is for a try that `latest_book` has just been found to lack, so it reads nothing again.
pub fn enter_try(arrangement: Arrangement) { keep(arrangement.night, :enter(arrangement.plan())) }

pub fn choose_try(night: Night, number: Int) {
  read_again()
  known = @slips
  @slot.change(it => {
    catch_up(edit it, known)
    it.choose(night, number)
  })
}

pub fn rub_out(night: Night, agreed: [Entry]) {
  read_again()
  keep(night, rubbing_out(@week.book(night), agreed))
}

pub fn throw_away_spent_slips() {
  // After a failed save, they may be all that's stored of their changes.
  if @slot.has_failed { return }
  for slip in spent_slips(@slot.value, @slips) { _ = Storage.set(:local, key_of(slip), none) }
}
