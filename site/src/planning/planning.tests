import test_tabs { BrowserTab, css }
import ../helpers { line, open_season }
import ../rules/arrangement { Plan }
import ../rules/dough { Loaf }
import ../rules/nights { Night }
import ../rules/pieces { Piece }
import ../rules/season { Season }

with test_tabs

const invitation = "Drag a utensil onto the dotted line, and turn it by its gold knob."
const board_by_bowl = Piece { utensil: :board, x: 185, y: 250, angle: 90 }

// Every night before this one is won.
fn open_night(night: Night, plan: Plan) -> BrowserTab {
  var season = Season {
    best: Map.of(Night.all[..Int(night)], it => (it, Loaf { minutes_late: 0 })),
  }

  season.plans[night] = plan
  open_season(season)
}

test "a board that leaves no room to land is named, until it's put back" {
  tab = open_night(:monday, Plan { coins: [3], pieces: [board_by_bowl] })
  expect tab.texts(css(".topple")) == ["The board leaves the lid no room to land."]
  expect tab.texts(css(".tools p")) == ["There’s no route until the lid can leave the bowl."]
  tab.press_in("Utensil 1, a board", "backspace")
  expect tab.texts(css(".topple")) == ["Topples toward 3 o’clock, then curls to its right."]
  expect line(tab, ".chalk").size == 90 and tab.is_visible(invitation)
}

test "a box that leaves no room to land is named" {
  tab = open_night(:friday, Plan { coins: [12] })
  expect tab.texts(css(".topple")) == ["A box leaves the lid no room to land."]
}

test "an empty drawer doesn't ask for a utensil to be dragged" {
  tab = open_night(:sunday, Plan { coins: [10] })
  expect tab.is_visible(invitation)
  for step in ["Hint", "Set it all up"] { tab.click(step) }
  expect tab.texts(css(".tools p"))
    == ["The drawer is empty. Choose a utensil on the floor to move it or turn it."]
}
