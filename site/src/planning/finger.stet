// What a finger takes. It's too blunt to go by what the browser says that it hit, which is the
// topmost of the wide outlines that make utensils easy to touch.
import ../pictures/utensils { gap_to_picture }
import ../rules/geometry { Vector, disc }
import ../rules/pieces { Piece, half_length }

// These two are measured from a utensil's tip.
pub const outline_margin = 34.0
pub const knob_offset = 50.0

pub const knob_radius = 14.0
pub const knob_reach = 28.0

// A utensil as it's drawn. Only the selected one has a knob.
pub data Drawn { piece: Piece, has_knob: Bool }

fn Drawn.knob_gap(self, point: Vector) -> F64 {
  disc(@piece.tip() + @piece.direction() * knob_offset, knob_radius).gap(point)
}

// Whether a finger here is nearer to turning it than to carrying it.
pub fn Drawn.is_by_knob(self, point: Vector) -> Bool {
  is_in_reach = @knob_gap(point) <= knob_reach - knob_radius
    or (point - @piece.tip()).dot(@piece.direction()) > outline_margin
  @has_knob and is_in_reach and gap_to_picture(@piece, point) > 0.0
}

fn Drawn.gap(self, point: Vector) -> F64 {
  gap = gap_to_picture(@piece, point)
  if @is_by_knob(point) { min(gap, @knob_gap(point)) } else { gap }
}

// Which of them it takes. They're listed from the bottom up.
pub fn choose(floor: [Drawn], point: Vector) -> Size? {
  floor.find_last_where(it => it.gap(point) <= 0.0)
    else List.filled_by(floor.size, i => i).min_by(i => floor[i].gap(point))
}
