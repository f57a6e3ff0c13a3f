// The bakery's last week, and the utensils that are still unpacked on each night.
import ./dough { Peak }

pub table Utensil | label: Str {
  spoon           | "spoon"
  board           | "board"
  pin             | "rolling pin"
  towel           | "tea towel"
}

// The oven cools as the week goes on, so the dough peaks later and the lid needs more coins.
pub table Night | day: Str    | title: Str           | peak: Peak {
  monday        | "Monday"    | "The Season Opener"  | 245
  tuesday       | "Tuesday"   | "The Cardboard Wall" | 260
  wednesday     | "Wednesday" | "Against the Curl"   | 285
  thursday      | "Thursday"  | "The Chicane"        | 305
  friday        | "Friday"    | "Boxed In"           | 320
  saturday      | "Saturday"  | "The Long Diagonal"  | 345
  sunday        | "Sunday"    | "The Lap of Honour"  | 365
}

pub table kit(night: Night) -> List<Utensil> {
  :monday    => [:spoon, :spoon, :board, :board, :board, :pin, :pin, :towel]
  :tuesday   => [:spoon, :spoon, :board, :board, :pin, :pin, :towel]
  :wednesday => [:spoon, :spoon, :board, :board, :pin, :towel]
  :thursday  => [:spoon, :spoon, :board, :board, :pin]
  :friday    => [:spoon, :board, :board, :pin]
  :saturday  => [:spoon, :board, :pin]
  :sunday    => [:spoon, :pin]
}

pub fn Night.unpacked(self, utensil: Utensil) -> Size { kit(self).count(it => it == utensil) }
pub fn Night.next(self) -> Night? { Night.all.get(Int(self) + 1) }
pub fn Night.previous(self) -> Night? { Night.all.get(Int(self) - 1) }
