// The lid on its edge, and what each thing that it meets does to it. Speeds are in units of floor a
// second. This uses only arithmetic and square roots, which every machine rounds alike.
import ./dough { Knock, faintest_knock }
import ./geometry { Shape, Vector }
import ./pieces { Piece }

pub const ticks_per_second = 60
pub const radius = 14.0
pub const launch_speed = 240.0

// Lying flat, it covers more of the floor than it does on its edge.
pub const flat_radius = 24.0

// Any slower than this, the lid falls flat.
pub const falling_speed = launch_speed * F64(faintest_knock) / 100.0

// However the lid is pressed, its middle comes no nearer than this to anything solid.
const clearance = radius / 2.0

const tick = 1.0 / 60.0
const top_speed = 300.0
const floor_drag = 20.0
const towel_drag = 110.0
const scoop_reach = 30.0
const pin_boost = 70.0
const pin_straight_run = 220.0

// `spin` is how much farther it will roll straight, and `rail` has the points that a spoon has
// still to carry it through.
pub data Lid { at: Vector, heading: Vector, speed: F64, spin: F64 = 0.0, rail: List<Vector> = [] }

// How much of the lid's speed survives a bounce, into the surface and along it.
pub table Surface | bounce: F64 | slide: F64 {
  springy         | 0.9         | 0.95
  hard            | 0.4         | 0.65
  soft            | 0.2         | 0.45
  furry           | 0.0         | 0.0
}

pub fn Lid.is_carried(self) -> Bool { not @rail.is_empty() }
pub fn Lid.touches(self, shape: Shape) -> Bool { shape.gap(@at) < radius }
pub fn Lid.is_crushed_by(self, shape: Shape) -> Bool { shape.gap(@at) < clearance }
pub fn Lid.is_in_scoop(self, spoon: Piece) -> Bool { @at.distance_to(spoon.tail()) < scoop_reach }

// A lid that meets the pan just as it falls still gives it the faintest knock.
pub fn Lid.knock(self) -> Knock {
  (100.0 * @speed / launch_speed).to_int_clamped(faintest_knock, 100)
}

// Moves the lid on by one tick. `curl` is in radians for each unit of floor.
pub fn Lid.advance(edit self, curl: F64) {
  distance = @speed * tick
  if @is_carried() {
    @follow_rail(distance)
    return
  }

  if @spin > 0.0 {
    @spin -= distance
  } else {
    @heading = (@heading + @heading.turned_right() * (curl * distance)).unit()
  }

  @at += @heading * distance
  @slow_by(floor_drag)
}

fn Lid.follow_rail(edit self, distance: F64) {
  target = @rail[0]
  if @at.distance_to(target) <= distance {
    @at = @rail.remove(0)
  } else {
    @heading = (target - @at).unit()
    @at += @heading * distance
  }
}

fn Lid.slow_by(edit self, drag: F64) { @speed = max(0.0, @speed - drag * tick) }

// Returns false if the lid isn't running into the shape.
pub fn Lid.bounce_off(edit self, shape: Shape, surface: Surface) -> Bool {
  if not @touches(shape) { return false }
  outward = (@at - shape.nearest(@at)).unit()
  @at += outward * (radius - shape.gap(@at))
  approach = @heading.dot(outward)
  if approach >= 0.0 { return false }

  along = @heading - outward * approach
  rebound = along * surface.slide - outward * (approach * surface.bounce)
  @speed *= rebound.length()
  if @speed > 0.0 { @heading = rebound.unit() }
  true
}

// A spoon sends the lid down its handle. The sharper the turn, the more speed that costs.
pub fn Lid.ride(edit self, spoon: Piece) {
  @speed *= 0.8 + 0.18 * @heading.dot(spoon.direction())
  @rail = [spoon.tail(), spoon.tip()]
}

pub fn Lid.spin_up(edit self) {
  @speed = min(top_speed, @speed + pin_boost)
  @spin = pin_straight_run
}

pub fn Lid.drag_on_towel(edit self) { @slow_by(towel_drag) }
