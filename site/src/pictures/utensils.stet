// The utensils from above, each centered on the origin and lying east to west.
import ../rules/geometry { Shape, Vector }
import ../rules/nights { Utensil }
import ../rules/pieces { Piece }
import ./slab { Slab, SlabPicture }
import ./svg { place }

// The parts that give each utensil its shape. They're both drawn and measured from these.
const board = Slab { length: 132.0, width: 18.0, rounding: 5.0 }
const pin_handles = Slab { length: 124.0, width: 10.0, rounding: 5.0 }
const pin_barrel = Slab { length: 84.0, width: 26.0, rounding: 6.0 }
const towel = Slab { length: 96.0, width: 62.0, rounding: 12.0 }
const scoop = Ellipse { x: -40.0, half_length: 26.0, half_width: 19.0 }
const handle = Handle { start: -22.0, shoulder: 40.0, tip: 52.0, half_width: 6.0 }
const stroke_width = 2.0

data Ellipse { x: F64, half_length: F64, half_width: F64 }

// Its sides are straight as far as the shoulder, and then taper to the tip.
data Handle { start: F64, shoulder: F64, tip: F64, half_width: F64 }

pub fn placement(piece: Piece) -> Text { place(piece.center(), degrees: F64(piece.angle)) }

// How far a point of the floor is from a utensil's picture. It's zero or less for a point on it.
pub fn gap_to_picture(piece: Piece, point: Vector) -> F64 {
  (offset, along) = (point - piece.center(), piece.direction())

  // Each picture is the same on both sides of its length.
  at = Vector { x: offset.dot(along), y: offset.dot(along.turned_right()).abs() }
  gap = match piece.utensil {
    :spoon => min(scoop.gap(at), handle.gap(at))
    :board => board.gap(at)
    :pin => min(pin_handles.gap(at), pin_barrel.gap(at))
    :towel => towel.gap(at)
  }

  // Half of the stroke lies outside the shape.
  gap - stroke_width / 2.0
}

// This is exact at its edge, and close enough farther out.
fn Ellipse.gap(self, at: Vector) -> F64 {
  scaled = Vector { x: (at.x - @x) / @half_length, y: at.y / @half_width }
  if scaled.length() <= 1.0 { return 0.0 }
  slope = Vector { x: scaled.x / @half_length, y: scaled.y / @half_width }
  scaled.length() * (scaled.length() - 1.0) / slope.length()
}

// The point has to be south of its middle line.
fn Handle.gap(self, at: Vector) -> F64 {
  corner = Vector { x: @shoulder, y: @half_width }
  if at.x <= @shoulder {
    return Shape.block(Vector { x: @start, y: -@half_width }, corner).gap(at)
  }

  if at.x + (@tip - @shoulder) / @half_width * at.y <= @tip { return 0.0 }
  Shape.rod(corner, Vector { x: @tip, y: 0.0 }, 0.0).gap(at)
}

fn Handle.path(self) -> Text {
  (side, taper) = (@shoulder - @start, @tip - @shoulder)
  "M{@start}-{@half_width}h{side}l{taper} {@half_width}-{taper} {@half_width}h-{side}z"
}

pub view UtensilPicture(utensil: Utensil) {
  <g stroke="#6b4523" stroke-width={stroke_width} stroke-linejoin="round">
    match utensil {
      :spoon => {
        <path d={handle.path()} fill="#e3b273"/>
        <ellipse cx={scoop.x} rx={scoop.half_length} ry={scoop.half_width} fill="#e3b273"/>
        <ellipse cx="-41" rx="18" ry="12" fill="#c38d4e" stroke="none"/>
        <path d="M8-3l4 3-4 3M20-3l4 3-4 3M32-3l4 3-4 3" fill="none" stroke-width="1.5"/>
      }
      :board => {
        <SlabPicture slab={board} fill="#c9884f"/>
        <path d="M-58-3q30 3 52 0t46 1M-52 4q40-3 84 0" fill="none" stroke-width="1" opacity="0.6"/>
        <circle cx="55" r="3.5" fill="#20263b"/>
      }
      :pin => {
        <SlabPicture slab={pin_handles} fill="#c4553f"/>
        <SlabPicture slab={pin_barrel} fill="#f0d9ab"/>
        <path d="M-35-6h70" stroke="#fff7e2" stroke-width="4" stroke-linecap="round"/>
        <path d="M-37 8h74" stroke="#d1b27b" stroke-width="4" stroke-linecap="round"/>
      }
      :towel => {
        <SlabPicture slab={towel} fill="#ece6d8" stroke="#a9a18d"/>
        <path
          d="M-28-30v60M0-30v60M28-30v60M-47-14h94M-47 14h94"
          stroke="#c4553f77"
          stroke-width="9"
        />
      }
    }
  </g>
}
