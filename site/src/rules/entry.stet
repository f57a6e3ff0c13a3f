// One line of a scorebook.
import json { Json }
import ./arrangement { Arrangement, Plan }
import ./dough { Loaf }
import ./ending { Ending, ending_of }
import ./nights { Night }
import ./roll
import ./solutions

pub data Attempt { number: Int, plan: Plan, ending: Ending, is_desmonds: Bool }

// A loaf that was saved before there were scorebooks has no `attempt`.
pub data Entry { loaf: Loaf, attempt: Attempt? = none }
pub Entry is Json

pub fn Entry.new(number: Int, arrangement: Arrangement) -> Entry {
  // Set up again and played, it gives exactly the figures that it shows.
  claim result.is_borne_out_on(arrangement.night)

  rolled = roll.run(arrangement)
  attempt = Attempt {
    number,
    plan: arrangement.plan(),
    ending: ending_of(arrangement.night, rolled),
    is_desmonds: solutions.is_desmonds(arrangement),
  }

  Entry { loaf: roll.loaf_from(arrangement, rolled), attempt }
}

spec fn Entry.is_borne_out_on(self, night: Night) -> Bool {
  attempt = @attempt else return false
  again = Arrangement(night, plan: attempt.plan)
  again.coins == attempt.plan.coins
    and attempt.ending == ending_of(night, roll.run(again))
    and @loaf == roll.loaf_from(again, roll.run(again))
}

pub fn Entry.number(self) -> Int? { @attempt?.number }
pub fn Entry.is_own(self) -> Bool { @attempt?.is_desmonds != true }

// A loaf from before the book isn't a try, so it's never a miss.
pub fn Entry.is_miss(self) -> Bool { @attempt?.ending is some(:miss(_) | :on_bowl) }

pub fn Entry.distance(self) -> Int? {
  if @attempt?.ending is some(:miss(centimeters)) { centimeters } else { none }
}

pub fn Entry.beats(self, other: Entry) -> Bool {
  claim if @loaf.minutes_late.abs() != other.loaf.minutes_late.abs() {
    result == (@loaf.minutes_late.abs() < other.loaf.minutes_late.abs())
  } else {
    result
      == (@loaf == other.loaf
        and @attempt?.ending is some(:miss(ours))
        and not (other.attempt?.ending is some(:miss(theirs)) and theirs <= ours))
  }

  // All of a night's misses bake the same loaf, and no knock bakes that one.
  if @loaf != other.loaf { return @loaf.minutes_off() < other.loaf.minutes_off() }
  distance = @distance() else return false
  distance < (other.distance() else return true)
}
