// The player's week so far, which is what the browser saves.
import json { Json }
import ./arrangement { Arrangement, Plan }
import ./book { Book }
import ./dough { Loaf }
import ./entry { Entry }
import ./nights { Night }
import ./roll

// `best` is all that an older save has of its tries. It's kept up, so that a tab which still has
// the older page can't lose a win. `copied` has the ids of the slips that are in the season
// already, and only slip.stet uses it.
pub data Season {
  best: Map<Night, Loaf> = Map(),
  plans: Map<Night, Plan> = Map(),
  books: Map<Night, Book> = Map(),
  copied: Set<Text>? = none,
} where books.all((night, book) => best.get(night) == book.best?.loaf)

pub Season is Json

pub fn Season.book(self, night: Night) -> Book {
  // The book's best is always the loaf on the night's tab.
  claim result.best?.loaf == @best.get(night)

  @books.get(night) else Book(saved: @best.get(night))
}

pub fn Season.record(edit self, arrangement: Arrangement) {
  spec played = arrangement.night
  spec loaf = roll.loaf_from(arrangement, roll.run(arrangement))
  spec is_new = old @book(played).find(arrangement) is none
  claim if is_new {
    @best.get(played) is some(kept) and kept.minutes_off() <= loaf.minutes_off()
  }

  // A new try goes at the top of its night's book, and an old one adds nothing.
  claim if is_new {
    @book(played).entries.first() == Entry(@book(played).tries, arrangement)
      and @book(played).tries == old @book(played).tries + 1
  } else {
    @book(played).entries == old @book(played).entries
  }

  // A loaf replaces the night's best only if it's nearer to the peak. No other night changes.
  claim @best.get(played) == match (old @best).get(played) {
    some(before) if not is_new => before
    some(before) if before.minutes_late.abs() <= loaf.minutes_late.abs() => before
    else => loaf
  }

  claim every other: Night {
    other == played or @best.get(other) == (old @best).get(other)
  }

  claim every other: Night {
    other == played or @books.get(other) == (old @books).get(other)
  }

  claim identical(@plans, old @plans)

  // Trying again never costs a rosette, or a millimeter of any loaf.
  claim every other, before in old @best {
    @best.get(other) is some(after)
      and after.height() >= before.height()
      and (after.has_rosette() or not before.has_rosette())
  }

  // Trying again never loses a win, and only a loaf at its peak gains one.
  claim every other: Night {
    @is_won(other)
      == (old @is_won(other) or (is_new and other == played and loaf.verdict() == :peak))
  }

  night = arrangement.night
  var book = @book(night)
  book.enter(arrangement)
  @best[night] = book.best?.loaf else panic("a book with a try has a best")
  @books[night] = book
}

pub fn Season.choose(edit self, night: Night, number: Int) {
  claim identical(@best, old @best) and @book(night).entries == old @book(night).entries

  var book = @book(night)
  book.choose(number)
  @books[night] = book
}

pub fn Season.rub_out(edit self, night: Night, going: [Entry]) {
  // Whatever is asked for, no try that rang the pan is lost or altered, nor a loaf from before the
  // book.
  claim every entry in old @book(night).entries {
    if entry.attempt?.ending is none | some(:knock(_)) { @book(night).entries.has(entry) }
  }

  // No arrangement changes, no night's loaf, no count of tries, and no other night's book.
  claim identical(@plans, old @plans) and identical(@best, old @best)
  claim @book(night).tries == old @book(night).tries
  claim every other: Night {
    other == night or @books.get(other) == (old @books).get(other)
  }

  // Of the tries that were asked for, only a best can stay after missing.
  claim every entry in @book(night).entries {
    if entry.is_miss() and going.has(entry) {
      entry == @book(night).best or entry == @book(night).own_best
    }
  }

  var book = @book(night)
  book.rub_out(going)
  @books[night] = book
}

pub fn Season.is_won(self, night: Night) -> Bool {
  claim result == (@best.get(night) is some(loaf) and -8 <= loaf.minutes_late <= 8)

  @best.get(night)?.verdict() == :peak
}

// The best loaf that the player has made without Desmond.
pub fn Season.own_best(self, night: Night) -> Loaf? { @book(night).own_best?.loaf }

pub fn Season.is_open(self, night: Night) -> Bool {
  claim if night == :monday { result }
  claim every eve: Night {
    if Int(eve) + 1 == Int(night) { result == @is_won(eve) }
  }

  @is_won(night.previous() else return true)
}

// The night to carry on from.
pub fn Season.tonight(self) -> Night {
  Night.all.first_where(it => not @is_won(it)) else Night.sunday
}

// A fresh night begins with one coin, facing open floor, so that there's a chalk line to see.
table opening_plan(night: Night) -> Plan {
  :monday    => Plan { coins: [3] }
  :tuesday   => Plan { coins: [2] }
  :wednesday => Plan { coins: [5] }
  :thursday  => Plan { coins: [11] }
  :friday    => Plan { coins: [9] }
  :saturday  => Plan { coins: [7] }
  :sunday    => Plan { coins: [10] }
}

pub fn Season.arrangement(self, night: Night) -> Arrangement {
  Arrangement(night, plan: @plans.get(night) else opening_plan(night))
}
