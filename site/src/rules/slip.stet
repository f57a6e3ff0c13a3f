// One change to the season, written down by itself.
//
// A window saves the whole season, so it wipes out whatever it hasn't heard of yet. Each change is
// therefore also saved as a slip, from which any window can copy it into the season again.
import json { Json }
import ./arrangement { Plan }
import ./nights { Night }

// A try is named by its arrangement, since two that count together may swap numbers.
pub type Deed = enter(Plan) | rub_out(List<Plan>) | arrange(Plan)

// `tries` is how many the night had had, as far as the slip's window knew.
pub data Slip { id: Text, night: Night, tries: Int, deed: Deed }
pub Slip is Json { is_saved = true }

// Where it's kept. Only a newer arrangement of the same night ever takes a slip's place.
pub fn Slip.name(self) -> Text {
  if @deed is :arrange(_) { @night.name } else { @id }
}

// A try raises the count, so this puts each slip after those that its window had heard of.
pub fn Slip.turn(self) -> (Int, Bool, Text) { (@tries, @deed is :enter(_), @id) }
