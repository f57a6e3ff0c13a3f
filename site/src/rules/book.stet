// A night's scorebook.
import json { Json }
import ./arrangement { Arrangement, Plan }
import ./dough { Loaf }
import ./entry { Entry }

pub const max_entries = 12

// The entries are newest first, and `tries` counts those that were pushed out or rubbed out too.
// `chosen` is the number of the try whose track is in the flour.
//
// The two bests can't be worked out again from what's left. An early knock can tie with two misses
// that don't tie with each other, so which is best may depend on a try that has gone.
pub type Book {
  pub readonly entries: List<Entry> = [],
  pub readonly tries: Int = 0,
  pub readonly best: Entry? = none,
  pub readonly own_best: Entry? = none,
  pub readonly chosen: Int? = none,
}
  claim @entries.size <= 12
  // The best try and the player's own best never leave the book.
  claim if @best is some(best) { @entries.has(best) }
  claim if @own_best is some(best) { @entries.has(best) and best.is_own() }
  // Nothing in the book beats them.
  claim every entry in @entries { @best is some(best) and not entry.beats(best) }
  claim every entry in @entries {
    if entry.is_own() { @own_best is some(best) and not entry.beats(best) }
  }
  // The numbers go down the page, with an older loaf last, and the next is higher than any of them.
  // allow(slow-guard): there are at most 12.
  claim every older in 0..@entries.size {
    every newer in 0..older {
      (@entries[newer].number() else 0) > (@entries[older].number() else 0)
    }
  }
  claim @tries >= 0
  claim every entry in @entries {
    if entry.number() is some(number) { number <= @tries }
  }

pub Book is Json

// A book begins with the loaf that was saved before it, if there was one.
pub fn Book.new(saved: Loaf? = none) -> Book {
  entry = Entry { loaf: saved else return Book {} }
  Book { entries: [entry], best: entry, own_best: entry }
}

// The number of the try that had this arrangement, if it's still in the book.
pub fn Book.find(self, arrangement: Arrangement) -> Int? {
  claim (result is not none) == any entry in @entries {
    entry.attempt is some(attempt) and attempt.plan.is_same_as(arrangement.plan())
  }

  @entry_for(arrangement)?.number()
}

pub fn Book.entry_for(self, arrangement: Arrangement) -> read Entry? {
  claim (result is not none) == any entry in @entries {
    entry.attempt is some(attempt) and attempt.plan.is_same_as(arrangement.plan())
  }

  plan = arrangement.plan()
  @entries.first_where(entry => entry.attempt is some(attempt) and attempt.plan.is_same_as(plan))
}

// What an arrangement would be entered as, unless it's in the book already.
pub fn Book.new_entry(self, arrangement: Arrangement) -> Entry? {
  if @find(arrangement) is none { Entry(@tries + 1, arrangement) } else { none }
}

pub fn Book.enter(edit self, arrangement: Arrangement) {
  // An arrangement that's in the book adds nothing, and any other gets the next number.
  claim match old @find(arrangement) {
    some(number) => identical(self, Book { ..old self, chosen: number })
    none => @tries == old @tries + 1
      and @entries.first() == Entry(@tries, arrangement)
      and @chosen == @tries
  }

  // No older entry is ever rewritten.
  claim every entry in @entries {
    (old @entries).has(entry) or entry == Entry(@tries, arrangement)
  }

  // No try, even one of Desmond's, costs the player a minute of their own best.
  claim if old @own_best is some(before) {
    @own_best is some(after) and after.loaf.minutes_off() <= before.loaf.minutes_off()
  }

  match @new_entry(arrangement) {
    some(entry) => @add(entry)
    none => @chosen = @find(arrangement)
  }
}

fn Book.add(edit self, entry: Entry) {
  require entry.number() == @tries + 1

  // It takes over as either best exactly when there's none, or it beats the one that's there.
  claim @best == if old @best is some(before) and not entry.beats(before) { before } else { entry }
  claim if entry.is_own() and not (old @own_best is some(before) and not entry.beats(before)) {
    @own_best == entry
  } else {
    @own_best == old @own_best
  }

  // Only a full book loses an entry, and any that's older than that one is a best.
  claim @entries.size == min(12, old @entries.size + 1)
  claim every i, gone in old @entries {
    @entries.has(gone)
      or every j, older in old @entries { j <= i or older == @best or older == @own_best }
  }

  @tries += 1
  @chosen = @tries
  @best = better(@best, entry)
  if entry.is_own() { @own_best = better(@own_best, entry) }
  @entries.insert(0, entry)
  if @entries.size > max_entries {
    oldest = @entries.find_last_where(it => it != @best and it != @own_best)
    _ = @entries.remove(oldest else panic("only two entries are kept"))
  }
}

fn better(best: Entry?, entry: Entry) -> Entry {
  if best is some(kept) and not entry.beats(kept) { kept } else { entry }
}

// The tries that can be rubbed out. A best never leaves the book, even if it missed.
pub fn Book.spare_misses(self) -> List<Entry> {
  claim result == @entries.filter(entry => @is_spare_miss(entry))

  @entries.filter(entry => @can_spare(entry))
}

// The misses that can't be rubbed out.
pub fn Book.kept_misses(self) -> List<Entry> {
  claim result == @entries.filter(entry => entry.is_miss() and [@best, @own_best].has(entry))

  @entries.filter(entry => entry.is_miss() and not @can_spare(entry))
}

fn Book.can_spare(self, entry: Entry) -> Bool {
  entry.is_miss() and entry != @best and entry != @own_best
}

spec fn Book.is_spare_miss(self, entry: Entry) -> Bool {
  attempt = entry.attempt else return false
  attempt.ending is not :knock(_) and not [@best, @own_best].has(entry)
}

// Another window may since have made one of the `going` a best, and then it stays.
pub fn Book.rub_out(edit self, going: [Entry]) {
  // Exactly the spare misses among them go, and the rest stay as they were, in order.
  claim @entries == (old @entries).filter(entry => not (@is_spare_miss(entry) and going.has(entry)))

  // The count of tries and both bests don't change.
  claim identical(self, Book { ..old self, entries: @entries, chosen: @chosen })

  // The chosen try stays chosen unless it has gone. Then the newest is, if there's one.
  claim if old @chosen is none or @entries.any(entry => entry.number() == old @chosen) {
    @chosen == old @chosen
  } else {
    @chosen == @entries.filter_map(entry => entry.number()).max()
  }

  kept = @entries.filter(entry => not (@can_spare(entry) and going.has(entry)))
  @entries = kept
  remaining = @entries.filter_map(entry => entry.number())
  if @chosen is some(number) and not remaining.has(number) { @chosen = remaining.max() }
}

pub fn Book.choose(edit self, number: Int) {
  claim identical(self, Book { ..old self, chosen: @chosen })

  if @entries.any(entry => entry.number() == number) { @chosen = number }
}

pub fn Book.chosen_plan(self) -> Plan? {
  @entries.first_where(entry => entry.number() == @chosen)?.attempt?.plan
}
