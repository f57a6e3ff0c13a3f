// A utensil that's been laid on the floor.
import json { Json }
import ./geometry { Shape, Vector }
import ./kitchen
import ./nights { Utensil }

// Dragging moves a piece in steps of this size, and turns it by this many degrees.
pub const grid = 5

pub type Angle = Int where 0 <= it < 360

// x and y are its middle. `angle` is in degrees clockwise from east.
pub data Piece { utensil: Utensil, x: Int, y: Int, angle: Angle = 0 }
  where 0 <= x <= kitchen.width and 0 <= y <= kitchen.height

pub Piece is Json

// The build works these out, so that no browser's own sine can change a roll.
const directions = List.filled_by(360, degrees => Vector.toward(degrees))

pub table half_length(utensil: Utensil) -> F64 {
  :spoon => 40.0
  :board => 58.0
  :pin   => 42.0
  :towel => 20.0
}

table half_width(utensil: Utensil) -> F64 {
  :spoon => 12.0
  :board => 8.0
  :pin   => 11.0
  :towel => 32.0
}

pub fn Piece.center(self) -> Vector { Vector(@x, @y) }
pub fn Piece.direction(self) -> Vector { directions[@angle] }

// A spoon's scoop is at its tail, and its handle ends at its tip.
pub fn Piece.tail(self) -> Vector { @center() - @direction() * half_length(@utensil) }
pub fn Piece.tip(self) -> Vector { @center() + @direction() * half_length(@utensil) }
pub fn Piece.shape(self) -> Shape { :rod(@tail(), @tip(), half_width(@utensil)) }

pub fn Piece.overlaps(self, shape: Shape) -> Bool {
  samples = 12
  for i in 0..=samples {
    point = @tail().mix(@tip(), F64(i) / F64(samples))
    if shape.gap(point) < half_width(@utensil) { return true }
  }

  false
}

fn snap(value: F64) -> Int {
  (value / F64(grid)).round().to_int_clamped(-1000, 1000) * grid
}

pub fn Piece.moved_to(self, point: Vector) -> Piece {
  x = snap(point.x).clamp(0, kitchen.width)
  y = snap(point.y).clamp(0, kitchen.height)
  Piece { ..self, x, y }
}

pub fn Piece.turned_by(self, degrees: Int) -> Piece {
  Piece { ..self, angle: (@angle + degrees).floor_mod(360) }
}

pub fn Piece.aimed_at(self, point: Vector) -> Piece {
  Piece { ..self, angle: snap((point - @center()).degrees()).floor_mod(360) }
}
