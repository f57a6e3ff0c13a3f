// Writes points as SVG's attributes want them.
import ../rules/geometry { Vector }

pub fn point(at: Vector) -> Text { "{at.x.round_to(1)},{at.y.round_to(1)}" }
pub fn points(path: [Vector]) -> Text { path.map(point).join(" ") }

// Everything is drawn at the origin, facing east, and this transform puts it in its place.
pub fn place(at: Vector, degrees: F64 = 0.0) -> Text {
  "translate({point(at)}) rotate({degrees.round_to(1)})"
}
