// What a finger takes. It's too blunt to go by what the browser says that it hit, which is the
// topmost of the wide outlines that make utensils easy to touch.
import ../pictures/slab { Slab }
import ../pictures/utensils { gap_to_picture }
import ../rules/geometry { Vector, disc }
import ../rules/nights { Utensil }
import ../rules/pieces { Piece, half_length }

// These two are measured from a utensil's tip.
const outline_margin = 34.0
pub const knob_offset = 50.0

pub const knob_radius = 14.0
pub const knob_reach = 28.0

// A finger anywhere in this is within reach of the utensil. It shows round the selected one.
pub fn outline_of(utensil: Utensil) -> Slab {
  Slab { length: 2.0 * (half_length(utensil) + outline_margin), width: 76.0, rounding: 30.0 }
}

// A utensil as it's drawn. Only the selected one has a knob.
pub data Drawn { piece: Piece, has_knob: Bool }

fn Drawn.knob_gap(self, point: Vector) -> F64 {
  disc(@piece.tip() + @piece.direction() * knob_offset, knob_radius).gap(point)
}

// Whether a finger here turns it, rather than carrying it.
pub fn Drawn.is_by_knob(self, point: Vector) -> Bool {
  is_in_reach = @knob_gap(point) <= knob_reach - knob_radius
    or (point - @piece.tip()).dot(@piece.direction()) > outline_margin
  @has_knob and is_in_reach and gap_to_picture(@piece, point) > 0.0
}

fn Drawn.gap(self, point: Vector) -> F64 {
  gap = gap_to_picture(@piece, point)
  if @is_by_knob(point) { min(gap, @knob_gap(point)) } else { gap }
}

fn Drawn.is_under(self, point: Vector) -> Bool {
  gap_to_picture(@piece, point) <= 0.0 or (@has_knob and @knob_gap(point) <= 0.0)
}

// Which of them it takes. They're listed from the bottom up.
pub fn choose(floor: [Drawn], point: Vector) -> Size? {
  // A finger that's on a utensil or its knob never takes a different one, unless it's on that too
  // and that's on top.
  claim every i, drawn in floor {
    if drawn.is_under(point) {
      result is some(taken) and taken >= i and floor[taken].is_under(point)
    }
  }

  floor.find_last_where(it => it.is_under(point))
    else List.filled_by(floor.size, i => i).min_by(i => floor[i].gap(point))
}
