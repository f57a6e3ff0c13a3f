// The player's week so far, which is what the browser saves.
import json { Json }
import ./arrangement { Arrangement, Plan }
import ./dough { Loaf }
import ./nights { Night }

pub data Season { best: Map<Night, Loaf> = Map(), plans: Map<Night, Plan> = Map() }
pub Season is Json

pub fn Season.record(edit self, night: Night, loaf: Loaf) {
  claim @best.get(night) is some(kept) and kept.minutes_off() <= loaf.minutes_off()

  // A loaf replaces the night's best only if it's nearer to the peak, and nothing else changes.
  claim @best.get(night) == match (old @best).get(night) {
    some(before) if before.minutes_late.abs() <= loaf.minutes_late.abs() => before
    else => loaf
  }

  claim every other: Night { other == night or @best.get(other) == (old @best).get(other) }
  claim identical(@plans, old @plans)

  // Trying again never costs a rosette, or a millimeter of any loaf.
  claim every other, before in old @best {
    @best.get(other) is some(after)
      and after.height() >= before.height()
      and (after.has_rosette() or not before.has_rosette())
  }

  // Trying again never loses a win, and only a loaf at its peak gains one.
  claim every other: Night {
    @is_won(other) == (old @is_won(other) or (other == night and loaf.verdict() == :peak))
  }

  if @best.get(night) is some(best) and best.minutes_off() <= loaf.minutes_off() { return }
  @best[night] = loaf
}

pub fn Season.is_won(self, night: Night) -> Bool {
  claim result == (@best.get(night) is some(loaf) and -8 <= loaf.minutes_late <= 8)

  @best.get(night)?.verdict() == :peak
}

pub fn Season.is_open(self, night: Night) -> Bool {
  claim if night == :monday { result }
  claim every eve: Night {
    if Int(eve) + 1 == Int(night) { result == @is_won(eve) }
  }

  @is_won(night.previous() else return true)
}

// The night to carry on from.
pub fn Season.tonight(self) -> Night {
  Night.all.first_where(it => not @is_won(it)) else Night.sunday
}

// A fresh night begins with one coin, facing open floor, so that there's a chalk line to see.
table opening_plan(night: Night) -> Plan {
  :monday    => Plan { coins: [3] }
  :tuesday   => Plan { coins: [2] }
  :wednesday => Plan { coins: [5] }
  :thursday  => Plan { coins: [11] }
  :friday    => Plan { coins: [9] }
  :saturday  => Plan { coins: [7] }
  :sunday    => Plan { coins: [10] }
}

pub fn Season.arrangement(self, night: Night) -> Arrangement {
  Arrangement(night, plan: @plans.get(night) else opening_plan(night))
}
