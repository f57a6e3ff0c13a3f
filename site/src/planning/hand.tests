import test_tabs { BrowserTab, css, open_tab }
import ../helpers { line, open_night, point_to, position }
import ../rules/arrangement { Plan }
import ../rules/pieces { Angle }

with test_tabs

fn place(tab: BrowserTab) -> Text? { tab.attribute(css("#piece-1"), "transform") }

// Drags a board from the drawer to (600, 200). It comes out 30° to the left of the chalk line.
fn open_with_board() -> BrowserTab {
  tab = open_tab("/")
  tab.hover("Lay out a board")
  tab.pointer_down()
  point_to(tab, 600.0, 200.0)
  tab.pointer_up()
  tab
}

fn carry_board(tab: BrowserTab, x: F64, y: F64) {
  point_to(tab, 600.0, 200.0)
  tab.pointer_down()
  point_to(tab, x, y)
}

test "a drag from the drawer lays one utensil, which moves by where it's held" {
  tab = open_with_board()
  expect tab.texts(css(".slot small")) == ["2 left", "2 left", "2 left", "1 left"]
  expect place(tab) == "translate(600,200) rotate(340)"
  point_to(tab, 630.0, 190.0)
  tab.pointer_down()
  point_to(tab, 430.0, 150.0)
  tab.pointer_up()
  expect place(tab) == "translate(400,160) rotate(340)"
  tab.click("Undo")
  expect place(tab) == "translate(600,200) rotate(340)"
}

test "the knob and the buttons turn a utensil" {
  tab = open_with_board()
  tab.hover(css(".knob"))
  tab.pointer_down()
  point_to(tab, 600.0, 380.0)
  tab.pointer_up()
  tab.click("Turn left")
  expect place(tab) == "translate(600,200) rotate(85)"
}

test "the chalk line follows a drag, and Escape calls the drag off" {
  tab = open_with_board()
  before = line(tab, ".chalk")
  carry_board(tab, 350.0, 255.0)
  expect line(tab, ".chalk") != before
  tab.press("escape")
  tab.pointer_up()
  expect line(tab, ".chalk") == before and place(tab) == "translate(600,200) rotate(340)"
}

test "an Undo in the middle of a drag isn't overwritten by the drop" {
  tab = open_with_board()
  carry_board(tab, 350.0, 255.0)
  tab.press("ctrl+z")
  tab.pointer_up()
  expect tab.count(css(".piece")) == 0
}

test "a drop on the oven is refused, and one outside the kitchen puts the utensil back" {
  tab = open_with_board()
  carry_board(tab, 100.0, 60.0)
  tab.pointer_up()
  expect tab.is_visible("There’s no room for it there.")
  expect place(tab) == "translate(600,200) rotate(340)"
  carry_board(tab, 1050.0, 300.0)
  tab.pointer_up()
  expect tab.count(css(".piece")) == 0
}

test "the keyboard lays, moves, turns and removes a utensil" {
  tab = open_tab("/")
  tab.press_in("Lay out a tea towel", "enter")
  expect place(tab) == "translate(515,280) rotate(10)" and tab.is_disabled("Lay out a tea towel")
  for key in ["right", "shift+up", "e", "e", "q"] { tab.press(key) }
  expect place(tab) == "translate(520,255) rotate(15)"
  tab.press("backspace")
  expect tab.count(css(".piece")) == 0 and not tab.is_disabled("Lay out a tea towel")
}

test "the arrows still move a utensil after a step is undone" {
  tab = open_tab("/")
  tab.press_in("Lay out a tea towel", "enter")
  for key in ["right", "ctrl+z", "down"] { tab.press(key) }
  expect place(tab) == "translate(515,285) rotate(10)"
}

table Key | pressed: Str {
  nudge   | "right"
  turn    | "e"
  remove  | "backspace"
  undo    | "ctrl+z"
  onward  | "tab"
  back    | "shift+tab"
}

type Keys = List<Key> where it.size <= 8

test "whatever keys are pressed, a utensil that has the focus is the selected one" (keys: Keys) {
  set_time_limit(2m)
  tab = open_tab("/")
  for utensil in ["tea towel", "board"] { tab.press_in("Lay out a {utensil}", "enter") }
  for key in keys {
    tab.press(key.pressed)
    for number in 1..=tab.count(css(".piece")) {
      if tab.is_focused(css("#piece-{number}")) {
        expect tab.count(css("#piece-{number} .selected")) == 1
      }
    }
  }
}

test "a plain click lays one utensil, without a complaint" {
  tab = open_with_board()
  tab.click("Lay out a spoon")
  expect tab.count(css(".piece")) == 2 and not tab.is_visible("There’s no room for it there.")
}

test "a utensil that's dragged out and back stays in the drawer, until a click or a key lays it" {
  tab = open_tab("/")
  tab.hover("Lay out a board")
  tab.pointer_down()
  point_to(tab, 600.0, 200.0)
  if each(false, true) { tab.press("escape") }
  tab.hover("Lay out a board")
  tab.pointer_up()
  expect tab.count(css(".piece")) == 0
  if each(false, true) {
    tab.click("Lay out a board")
  } else {
    tab.press_in("Lay out a board", "enter")
  }

  expect tab.count(css(".piece")) == 1
}

test "a press in the drawer lays a utensil just if it ends on the floor or never leaves" {
  set_time_limit(2m)
  (slot, floor, elsewhere) = (css(".slot:first-child"), css("#floor"), css("h1"))
  (via, end) = (each(slot, floor, elsewhere), each(slot, floor, elsewhere))
  tab = open_tab("/")
  tab.hover(slot)
  tab.pointer_down()
  for target in [via, end] { tab.hover(target) }
  tab.pointer_up()
  expect tab.count(css(".piece"))
    == if end == floor or (via == slot and end == slot) { 1 } else { 0 }
}

test "a drag that's interrupted by a removal or a broadcast doesn't stick to the pointer" {
  tab = open_with_board()
  carry_board(tab, 350.0, 255.0)
  (key, way_back) = each(("backspace", "Undo"), ("enter", "Stop and rearrange"))
  tab.press_in("Play", key)
  tab.pointer_up()
  tab.click(way_back)
  expect place(tab) == "translate(600,200) rotate(340)"
}

test "a finger moves a utensil on a phone, and a second finger doesn't drop it" {
  tab = open_with_board()
  tab.resize(390, 800)
  tab.finger_down(css("#floor"), 600.0, 200.0)
  tab.finger_move(css("#floor"), 500.0, 330.0)
  tab.finger_down(css("#floor"), 250.0, 400.0, finger: 2)
  tab.finger_up(finger: 2)
  tab.finger_move(css("#floor"), 450.0, 330.0)
  tab.finger_up()
  expect place(tab) == "translate(450,330) rotate(340)"
}

test "on a phone, a utensil can be dragged from the drawer, past the dial, to the floor" {
  tab = open_tab("/")
  tab.resize(390, 800)
  tab.finger_down("Lay out a spoon", 20.0, 20.0)
  tab.finger_move(css("#floor"), 600.0, 200.0)
  tab.finger_up()
  expect place(tab)?.starts_with("translate(600,200)") == true
}

test "a second finger doesn't leave a turn hanging" {
  tab = open_tab("/")
  tab.click("Lay out a tea towel")
  tab.resize(390, 800)
  tab.finger_down(css("#floor"), 584.0, 292.0)
  tab.finger_move(css("#floor"), 515.0, 400.0)
  tab.finger_down(css("#floor"), 250.0, 400.0, finger: 2)
  tab.finger_up(finger: 2)
  tab.finger_move(css("#floor"), 515.0, 450.0)
  tab.finger_up()
  expect place(tab) == "translate(515,280) rotate(90)"
  tab.reload()
  expect place(tab) == "translate(515,280) rotate(90)"
}

type Interruption = key(Text) | touch(x: F64, y: F64)

test "however a drag is interrupted, the floor ends up showing what's saved" {
  set_time_limit(3m)
  tab = open_with_board()
  tab.click("Lay out a spoon")
  tab.focus(css("#piece-1"))
  tab.hover(each(css(".knob"), css("#piece-1 > g:not(.knob)"), "Lay out a rolling pin"))
  tab.pointer_down()
  point_to(tab, 350.0, 255.0)
  interruption: Interruption = each(
    :key("tab"),
    :key("shift+tab"),
    :key("right"),
    :key("delete"),
    :key("e"),
    :touch(250.0, 400.0),
    :touch(515.0, 280.0),
  )
  match interruption {
    :key(key) => tab.press(key)
    :touch(x, y) => {
      tab.finger_down(css("#floor"), x, y)
      tab.finger_up()
    }
  }

  point_to(tab, 300.0, 255.0)
  tab.pointer_up()
  shown = (place(tab), line(tab, ".chalk"))
  tab.reload()
  expect shown == (place(tab), line(tab, ".chalk"))
}

fn phone_with(pieces: List<Piece>) -> BrowserTab {
  open_night(:monday, Plan { coins: [3], pieces }, is_phone: true)
}

fn touch(tab: BrowserTab, at: Vector, to: Vector? = none) {
  tab.finger_down(css("#floor"), at.x, at.y)
  if to is some(end) { tab.finger_move(css("#floor"), end.x, end.y) }
  tab.finger_up()
}

fn places(tab: BrowserTab) -> List<Vector> {
  List.filled_by(tab.count(css(".piece")), i => position(tab, "#piece-{i + 1}"))
}

const spoon_and_board: List<Piece> = [
  Piece { utensil: :spoon, x: 500, y: 250 },
  Piece { utensil: :board, x: 500, y: 280 },
]

test "a finger drags the spoon that it's on, and not the board beside it" {
  tab = phone_with(spoon_and_board)
  touch(tab, Vector(500, 250), to: Vector(500, 150))
  expect places(tab) == [Vector(500, 150), Vector(500, 280)]
}

test "a tap selects the spoon that it's on, or the board from the bare floor beyond that" {
  (y, left) = each((250, "Utensil 1, a board"), (305, "Utensil 1, a spoon"))
  tab = phone_with(spoon_and_board)
  touch(tab, Vector(500, y))
  tab.tap("Put it back")
  expect tab.count(css(".piece")) == 1 and tab.is_visible(left)
}

test "a finger takes the second spoon from among all that the drawer has laid out" {
  set_time_limit(2m)
  tab = phone_with([])
  for name in ["spoon", "board", "board", "rolling pin", "tea towel", "spoon", "board"] {
    tab.tap("Lay out a {name}")
  }

  var expected = places(tab)
  expect expected[5..] == [Vector(295, 110), Vector(350, 115)]
  touch(tab, Vector(295, 110), to: Vector(295, 210))
  expected[5] = Vector(295, 210)
  expect places(tab) == expected
}

test "a finger anywhere along a utensil selects that one, whatever lies beside it" {
  set_time_limit(2m)
  (earlier, later, angle) = (each(Utensil.all), each(Utensil.all), each(Angle(0), 125))
  if earlier == :towel and later == :towel { return }
  first = Piece { utensil: earlier, x: 500, y: 200, angle }
  second = Arrangement(:monday, plan: Plan { pieces: [first] })
      .next_fit(Piece { ..first, utensil: later }, first.direction().turned_right() * 5.0)
    else panic("there's room beside it")
  tab = phone_with([first, second])
  for part in [0.0, 0.5, 1.0] {
    for i, piece in [first, second] {
      touch(tab, piece.tail().mix(piece.tip(), part))
      expect tab.count(css("#piece-{i + 1} .selected")) == 1
    }
  }

  expect places(tab) == [first.center(), second.center()]
}

// The pin's knob is at (592, 200), and the board's edge is 4 units beyond it.
const board_by_knob: List<Piece> = [
  Piece { utensil: :board, x: 620, y: 200, angle: 90 },
  Piece { utensil: :pin, x: 500, y: 200 },
]

test "a finger takes a knob that it's on, and a utensil that it's on beside a knob" {
  set_time_limit(2m)
  (is_pin_on_top, is_on_knob) = (each(false, true), each(false, true))
  tab = phone_with(if is_pin_on_top { board_by_knob } else { board_by_knob.reversed() })
  touch(tab, Vector(500, 200))
  if is_on_knob {
    touch(tab, Vector(600, 200), to: Vector(500, 400))
  } else {
    touch(tab, Vector(615, 200), to: Vector(315, 200))
  }

  tab.reload()
  (board, pin) = if is_pin_on_top { ("#piece-1", "#piece-2") } else { ("#piece-2", "#piece-1") }
  expect position(tab, board) == if is_on_knob { Vector(620, 200) } else { Vector(320, 200) }
  expect tab.attribute(css(pin), "transform")
    == "translate(500,200) rotate({if is_on_knob { 90 } else { 0 }})"
}

test "a finger reaches a lone utensil from all of its outline, and its knob from 28 units" {
  set_time_limit(2m)
  (x, y, placed) = each(
    (500, 236, "translate(500,300) rotate(0)"),
    (410, 200, "translate(500,300) rotate(0)"),
    (583, 224, "translate(500,300) rotate(0)"),
    (582, 200, "translate(500,200) rotate(50)"),
    (608, 174, "translate(500,200) rotate(35)"),
    (634, 200, "translate(500,200) rotate(35)"),
  )
  tab = phone_with([Piece { utensil: :board, x: 500, y: 200 }])
  touch(tab, Vector(500, 200))
  touch(tab, Vector(x, y), to: Vector(x, y + 100))
  expect place(tab) == placed
}
