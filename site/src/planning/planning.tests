import test_tabs { BrowserTab, css }
import ../helpers { add_coins, line, open_night, point_to }
import ../rules/arrangement { Arrangement, Plan }
import ../rules/geometry { Vector }
import ../rules/kitchen
import ../rules/nights { Night }
import ../rules/pieces { Piece }
import ../rules/roll
import ../rules/solutions { solution }

with test_tabs

const invitation = "Drag a utensil onto the dotted line, and turn it by its gold knob."
const no_route = "There’s no route until the lid can roll away from the bowl."
const board_by_bowl = Piece { utensil: :board, x: 185, y: 250, angle: 90 }

test "a board that leaves no room to land is named, until it's put back" {
  tab = open_night(:monday, Plan { coins: [3], pieces: [board_by_bowl] })
  expect tab.texts(css(".topple")) == ["The board leaves the lid no room to land."]
  expect tab.texts(css(".tools p")) == [no_route]
  tab.press_in("Utensil 1, a board", "backspace")
  expect tab.texts(css(".topple")) == ["Topples toward 3 o’clock, then curls to its right."]
  expect line(tab, ".chalk").size == 90 and tab.is_visible(invitation)
}

test "a box that leaves no room to land is named" {
  tab = open_night(:friday, Plan { coins: [12] })
  expect tab.texts(css(".topple")) == ["A box leaves the lid no room to land."]
}

test "a lid that's wedged where it lands is said to be, and leaves no line to drag a utensil onto" {
  // On Wednesday the oven is just west of the bowl.
  (night, plan) = each(
    (Night.monday, Plan { coins: [3], pieces: [Piece { ..board_by_bowl, x: 200 }] }),
    (Night.wednesday, Plan { coins: [9] }),
  )
  tab = open_night(night, plan)
  expect tab.texts(css(".tools p")) == [no_route]
  expect tab.texts(css(".topple")) == ["The lid is wedged where it lands, and can’t roll."]
}

test "an empty drawer doesn't ask for a utensil to be dragged" {
  tab = open_night(:sunday, Plan { coins: [10] })
  expect tab.is_visible(invitation)
  for step in ["Hint", "Set it all up"] { tab.click(step) }
  expect tab.texts(css(".tools p"))
    == ["The drawer is empty. Choose a utensil on the floor to move it or turn it."]
}

test "whichever way the lid leans, the dial, the floor and the drawer agree with where it ends up" {
  set_time_limit(2m)
  night = each(Night.all)
  bowl = kitchen.on(night).bowl
  pieces: List<Piece> = each([board_by_bowl.moved_to(bowl - Vector(55, 0))], solution(night).pieces)
  tab = open_night(night, Plan { pieces })
  expect_true_preview(tab, Arrangement(night, plan: Plan { pieces }))
  for hour in coins.hours {
    add_coins(tab, [hour])
    expect_true_preview(tab, Arrangement(night, plan: Plan { coins: [hour], pieces }))
    tab.click("Undo")
  }
}

fn expect_true_preview(tab: BrowserTab, arrangement: Arrangement) {
  rest = roll.run(arrangement).rest
  is_off = rest is some(at) and at.distance_to(kitchen.on(arrangement.night).bowl) > 40.0
  expect tab.has_text(css(".topple"), "no room to land") == (rest is not none and not is_off)
  chalk = line(tab, ".chalk")
  expect chalk.is_empty() != is_off

  // The dots are drawn 12 units apart.
  has_dots = chalk.any(point => point.distance_to(chalk[0]) >= 12.0)
  expect tab.has_text(css(".topple"), "then curls") == has_dots
  expect tab.has_text(css(".topple"), "wedged") == (is_off and not has_dots)
  expect tab.is_visible(invitation) == (has_dots and tab.count(css(".slot:enabled")) > 0)
}

test "the warning comes and goes with the dotted line during a drag" {
  tab = open_night(:monday, Plan { coins: [3], pieces: [Piece { ..board_by_bowl, x: 600 }] })
  point_to(tab, 600.0, 250.0)
  tab.pointer_down()
  for (x, is_in_the_way) in [(185.0, true), (400.0, false)] {
    point_to(tab, x, 250.0)
    expect line(tab, ".chalk").is_empty() == is_in_the_way
    expect tab.has_text(css(".topple"), "no room to land") == is_in_the_way
  }
}
