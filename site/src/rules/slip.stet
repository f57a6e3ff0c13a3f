// Slips, which keep one window's save from undoing another's.
//
// A window saves the whole season, so it wipes out whatever it hasn't heard of yet. Each change is
// therefore also saved as a slip, from which any window can copy it into the season again.
import json { Json }
import ./arrangement { Arrangement, Plan }
import ./book { Book }
import ./entry { Entry }
import ./nights { Night }
import ./season { Season }

// A window that's saving may be this many of a night's tries behind, and still lose nothing.
const max_lag = 24

// A book names a try by its entry, but a slip by its plan. Two tries that count together may swap
// numbers, so another window's entry for the same try may differ.
pub type Deed = enter(Plan) | rub_out(List<Plan>) | arrange(Plan)

// One change to the season, written down by itself. `tries` is how many the night had had, as far
// as the slip's window knew.
pub data Slip { id: Text, night: Night, tries: Int, deed: Deed }
pub Slip is Json { is_saved = true }

// Where it's kept. Only a newer arrangement of the same night ever takes a slip's place.
pub fn Slip.name(self) -> Text {
  if @deed is :arrange(_) { @night.name } else { @id }
}

// A try raises the count, so this puts each slip after those that its window had heard of.
fn Slip.turn(self) -> (Int, Bool, Text) { (@tries, @deed is :enter(_), @id) }

// The deed of rubbing out the entries that the player was asked about. Another window may have
// rubbed one out meanwhile, and played its plan again. That's a new try, which nobody agreed to
// lose, so an entry that has left the book is passed over.
pub fn rubbing_out(book: Book, agreed: [Entry]) -> Deed {
  :rub_out(agreed.filter(entry => book.entries.has(entry)).filter_map(entry => entry.attempt?.plan))
}

// The entry that a plan on this slip stands for, if it's in the book.
fn Slip.entry_for(self, plan: Plan, season: Season) -> Entry? {
  season.book(@night).entry_for(Arrangement(@night, plan: plan))
}

// Copies in the slips that the season hasn't got. These have to be all the slips that are stored.
pub fn catch_up(edit season: Season, slips: [Slip]) {
  // No slip is copied in twice.
  claim every slip in slips { slip.is_in(season) }
  claim if (every slip in slips { slip.is_in(old season) }) {
    identical(season, Season { ..old season, copied: season.copied })
  }

  // Whatever the slips say, no night's loaf gets worse, so no win is lost.
  claim is_no_worse(season, old season)

  spec before = season
  for slip in slips.filter(it => not it.is_in(season)).sorted_by(it => it.turn()) {
    invariant is_no_worse(season, before)

    slip.copy_into(edit season)
  }

  // Starting the ids afresh forgets those of slips that have been thrown away.
  season.copied = Set.of(slips.map(it => it.id))
}

// Copies in a slip that has just been written, after any earlier ones that the season hasn't got.
pub fn copy_in_new(edit season: Season, slip: Slip, earlier: [Slip]) {
  claim slip.is_in(season) and is_no_worse(season, old season)

  catch_up(edit season, earlier)

  // It's new whatever its id says, so `is_in` isn't asked. Two windows that draw the same random
  // numbers, as the simulated browser's tabs do, give the same id to different slips.
  slip.copy_into(edit season)
  edit ids = season.copied else panic("catching up lists the ids")
  ids.add(slip.id)
}

spec fn is_no_worse(season: Season, earlier: Season) -> Bool {
  every night: Night {
    if earlier.best.get(night) is some(before) {
      season.best.get(night) is some(after)
        and after.minutes_late.abs() <= before.minutes_late.abs()
    }
  }
}

// Whether it has been copied in already.
fn Slip.is_in(self, season: Season) -> Bool {
  if season.copied is some(ids) { return ids.has(@id) }

  // A page from before there were slips drops their ids as it saves, so go by what it has kept.
  book = season.book(@night)
  match @deed {
    :enter(plan) => book.tries > @tries
      and book.entries.all(it => it.number() != @tries + 1 or it.attempt?.plan == plan)
    :rub_out(_) => book.tries > @tries
    :arrange(_) => season.plans.has(@night)
  }
}

fn Slip.copy_into(self, edit season: Season) {
  claim is_no_worse(season, old season)

  match @deed {
    :enter(plan) => season.record(Arrangement(@night, plan: plan))
    :rub_out(plans) => season.rub_out(@night, plans.filter_map(plan => @entry_for(plan, season)))
    :arrange(plan) => season.plans[@night] = plan
  }
}

// The slips that can be thrown away, once this season has been saved.
pub fn spent_slips(season: Season, slips: [Slip]) -> List<Slip> {
  // None goes before it's been copied in, and a try's stays for as long as that's in the book.
  claim every slip in result {
    slip.is_in(season) and if slip.deed is :enter(plan) { slip.entry_for(plan, season) is none }
  }

  slips.filter(slip => {
    slip.is_in(season)
      and slip.tries < season.book(slip.night).tries - max_lag
      and match slip.deed {
        :enter(plan) => slip.entry_for(plan, season) is none
        :rub_out(_) => true
        :arrange(_) => false
      }
  })
}
