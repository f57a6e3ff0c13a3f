// The utensils from above, each centered on the origin and lying east to west.
import ../rules/geometry { Shape, Vector }
import ../rules/nights { Utensil }
import ../rules/pieces { Piece }
import ./svg { place }

pub fn placement(piece: Piece) -> Text { place(piece.center(), degrees: F64(piece.angle)) }

// How far a point of the floor is from the picture below. It's zero or less for a point on it.
pub fn gap_to_picture(piece: Piece, point: Vector) -> F64 {
  (offset, along) = (point - piece.center(), piece.direction())

  // Each picture is the same on both sides of its length.
  at = Vector { x: offset.dot(along), y: offset.dot(along.turned_right()).abs() }
  gap = match piece.utensil {
    :spoon => min(gap_to_scoop(at), gap_to_handle(at))
    :board => gap_to_slab(at, 132.0, 18.0, 5.0)
    :pin => min(gap_to_slab(at, 124.0, 10.0, 5.0), gap_to_slab(at, 84.0, 26.0, 6.0))
    :towel => gap_to_slab(at, 96.0, 62.0, 12.0)
  }

  // Half of the stroke lies outside the shape.
  gap - 1.0
}

fn gap_to_slab(at: Vector, width: F64, height: F64, rounding: F64) -> F64 {
  corner = Vector { x: width / 2.0 - rounding, y: height / 2.0 - rounding }
  Shape.block(corner * -1.0, corner).gap(at) - rounding
}

// This is exact at the ellipse's edge, and close enough farther out.
fn gap_to_scoop(at: Vector) -> F64 {
  scaled = Vector { x: (at.x + 40.0) / 26.0, y: at.y / 19.0 }
  if scaled.length() <= 1.0 { return 0.0 }
  slope = Vector { x: scaled.x / 26.0, y: scaled.y / 19.0 }
  scaled.length() * (scaled.length() - 1.0) / slope.length()
}

fn gap_to_handle(at: Vector) -> F64 {
  if at.x <= 40.0 { return geometry.block(-22, -6, 62, 12).gap(at) }
  if at.x + 2.0 * at.y <= 52.0 { 0.0 } else { Shape.rod(Vector(40, 6), Vector(52, 0), 0.0).gap(at) }
}

pub view UtensilPicture(utensil: Utensil) {
  <g stroke="#6b4523" stroke-width="2" stroke-linejoin="round">
    match utensil {
      :spoon => {
        <path d="M-22-6h62l12 6-12 6h-62z" fill="#e3b273"/>
        <ellipse cx="-40" rx="26" ry="19" fill="#e3b273"/>
        <ellipse cx="-41" rx="18" ry="12" fill="#c38d4e" stroke="none"/>
        <path d="M8-3l4 3-4 3M20-3l4 3-4 3M32-3l4 3-4 3" fill="none" stroke-width="1.5"/>
      }
      :board => {
        <rect x="-66" y="-9" width="132" height="18" rx="5" fill="#c9884f"/>
        <path d="M-58-3q30 3 52 0t46 1M-52 4q40-3 84 0" fill="none" stroke-width="1" opacity="0.6"/>
        <circle cx="55" r="3.5" fill="#20263b"/>
      }
      :pin => {
        <rect x="-62" y="-5" width="124" height="10" rx="5" fill="#c4553f"/>
        <rect x="-42" y="-13" width="84" height="26" rx="6" fill="#f0d9ab"/>
        <path d="M-35-6h70" stroke="#fff7e2" stroke-width="4" stroke-linecap="round"/>
        <path d="M-37 8h74" stroke="#d1b27b" stroke-width="4" stroke-linecap="round"/>
      }
      :towel => {
        <rect x="-48" y="-31" width="96" height="62" rx="12" fill="#ece6d8" stroke="#a9a18d"/>
        <path
          d="M-28-30v60M0-30v60M28-30v60M-47-14h94M-47 14h94"
          stroke="#c4553f77"
          stroke-width="9"
        />
      }
    }
  </g>
}
