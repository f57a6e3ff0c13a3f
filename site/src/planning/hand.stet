// Picking utensils up, moving them and putting them down. A drag changes nothing until it ends.
import browser
import page
import widgets/toasts
import ../rules/arrangement { Arrangement }
import ../rules/forecast
import ../rules/geometry { Vector }
import ../rules/kitchen
import ../rules/nights { Utensil }
import ../rules/pieces { Piece }
import ../rules/roll
import ./finger { Drawn }
import ./setup

// How far a piece will slide to get clear of whatever it's dropped on.
const slide_reach = 40

type Motion = carry(offset: Vector) | turn

// A drag. `original` is none for a utensil that's fresh from the drawer.
data Grip {
  pointer: Int,
  began_with: Arrangement,
  original: Piece?,
  piece: Piece,
  motion: Motion,
  is_off_floor: Bool,
}

var last_grip: Grip? = none
var last_selected: Piece? = none

// Any other change to the arrangement, such as an Undo, calls a drag off.
live grip: Grip? = if @last_grip?.began_with == setup.current { @last_grip } else { none }

// A piece stays selected while it's held, since its knob has to be there to hear the drop.
pub live selected: Piece? = match @grip {
  some(held) => held.original
  none => setup.current.pieces.first_where(piece => piece == @last_selected)
}

pub live is_blocked = @grip is some(held) and not held.is_off_floor and held.landing() is none

// The arrangement that letting go would leave.
pub live preview: Arrangement = @grip?.outcome() else setup.current
pub live preview_roll = roll.run(@preview)

pub live from_drawer: Piece? = match @grip {
  some(held) if held.original is none and not held.is_off_floor => some(held.shown())
  else => none
}

pub fn as_held(piece: Piece) -> Piece {
  if @grip is some(held) and held.original == piece { held.shown() } else { piece }
}

fn Grip.landing(self) -> Piece? {
  if @is_off_floor {
    none
  } else {
    @began_with.without(@original).nearest_fit(@piece, slide_reach)
  }
}

fn Grip.shown(self) -> Piece { @landing() else @piece }

fn Grip.outcome(self) -> Arrangement {
  if @is_off_floor { return @began_with.without(@original) }
  var next = @began_with
  landed = @landing() else return next
  match @original {
    some(original) => next.shift(original, landed)
    none => { next.lay(landed) }
  }

  next
}

fn floor_point(event: PointerEvent) -> Vector {
  box = page.rect("#floor") else panic("the floor isn't drawn")
  Vector { x: event.client_x - box.x, y: event.client_y - box.y } * (F64(kitchen.width) / box.width)
}

pub fn select(piece: Piece?) { @last_selected = piece }

fn begin(event: PointerEvent, original: Piece?, piece: Piece, motion: Motion) {
  event.stop_propagation()
  if event.button != 0 { return }
  select(original)
  @last_grip = Grip {
    pointer: event.id,
    began_with: setup.current,
    original,
    piece,
    motion,
    is_off_floor: original is none,
  }
}

pub fn grab_to_carry(piece: Piece, event: PointerEvent) {
  begin(event, piece, piece, :carry(piece.center() - floor_point(event)))
}

pub fn grab_to_turn(piece: Piece, event: PointerEvent) { begin(event, piece, piece, :turn) }

pub fn grab_by_finger(event: PointerEvent) {
  (pieces, point) = (setup.current.pieces, floor_point(event))
  floor = pieces.map(piece => Drawn { piece: as_held(piece), has_knob: piece == @selected })
  index = finger.choose(floor, point) else return
  if floor[index].is_by_knob(point) {
    grab_to_turn(pieces[index], event)
  } else {
    grab_to_carry(pieces[index], event)
  }

  // The browser would give the focus, which selects a piece, to the one that it hit. It would send
  // the moves there too, and that may be a knob that's about to go.
  event.prevent_default()
  element = document.get_element_by_id("piece-{index + 1}") else panic("each piece is drawn")
  element.focus(prevent_scroll: true)
  element.set_pointer_capture(event.id)
}

pub fn grab_from_drawer(utensil: Utensil, event: PointerEvent) {
  if setup.current.in_drawer(utensil) == 0 { return }
  begin(event, none, in_the_way(utensil), :carry(Vector(0, 0)))
}

pub fn drag(event: PointerEvent) {
  var held = @grip else return
  if held.pointer != event.id { return }
  point = floor_point(event)
  match held.motion {
    :turn => held.piece = held.piece.aimed_at(point)
    :carry(offset) => {
      held.piece = held.piece.moved_to(point + offset)
      held.is_off_floor = geometry.block(0, 0, kitchen.width, kitchen.height).gap(point) > 0.0
    }
  }

  @last_grip = held
}

pub fn release(event: PointerEvent) {
  if @last_grip?.pointer != event.id { return }
  if @is_blocked { toasts.show("There’s no room for it there.") }
  if @grip is some(held) {
    select(if @is_blocked { held.original } else { held.landing() })
  }

  setup.change_to(@preview)
  cancel()
}

pub fn cancel() { @last_grip = none }

// A utensil near the end of the chalk line, turned so that its effect shows at once.
fn in_the_way(utensil: Utensil) -> Piece {
  middle = Piece { utensil, x: kitchen.width / 2, y: kitchen.height / 2 }
  [.., before, end] = forecast.chalk_line(roll.run(setup.current)) else return middle
  along = middle.moved_to(end).aimed_at(end + (end - before).unit() * 100.0)
  match utensil {
    :spoon | :towel => along
    :board => along.turned_by(-30)
    :pin => along.turned_by(90)
  }
}

pub fn lay_out(utensil: Utensil) {
  var next = copy setup.current
  piece = next.nearest_fit(in_the_way(utensil), kitchen.width) else return
  if not next.lay(piece) { return }
  setup.change_to(next)
  select(piece)
  Window.focus("piece-{next.pieces.size}")
}

fn shift_selected(piece: Piece, moved: Piece) {
  var next = copy setup.current
  next.shift(piece, moved)
  setup.change_to(next)
  select(moved)
}

pub fn nudge(step: Vector) {
  piece = @selected else return
  shift_selected(piece, setup.current.without(piece).next_fit(piece, step) else return)
}

pub fn turn(degrees: Int) {
  piece = @selected else return
  match setup.current.without(piece).nearest_fit(piece.turned_by(degrees), slide_reach) {
    some(turned) => shift_selected(piece, turned)
    none => toasts.show("There’s no room to turn it there.")
  }
}

pub fn put_back() {
  cancel()
  setup.change_to(setup.current.without(@selected))
}
