// Runs an arrangement from the topple to the end. The page only ever plays back what this returns.
import ./arrangement { Arrangement }
import ./coins
import ./dough { Knock, Loaf }
import ./geometry { Shape, Vector }
import ./kitchen { Fixture, Thing }
import ./lid { Lid, Surface, falling_speed, ticks_per_second }
import ./nights { Utensil }
import ./pieces { Piece }

const max_ticks = 30 * ticks_per_second

// How far a stopped lid travels as it wobbles down flat.
const wobble_reach = 18.0

pub type Struck = utensil(Utensil) | fixture(Thing)
pub data Clatter { tick: Int, struck: Struck, at: Vector }
pub data Pose { at: Vector, heading: Vector, speed: F64 }

// There's a pose for each tick, and none at all if the lid never toppled. `knock` is none unless
// it reached the pan, `fell_back` says that it had no room to land, and `rest` is where it ends up
// lying flat.
pub data Roll {
  poses: List<Pose> = [],
  clatters: List<Clatter> = [],
  knock: Knock? = none,
  fell_back: Bool = false,
  rest: Vector? = none,
}

// Something that the lid can't pass through, which is a fixture or a board.
data Solid { struck: Struck, shape: Shape }

// A roll that's under way. `used` has the pins and towels that the lid has already crossed.
type Rolling { lid: Lid, roll: Roll = Roll {}, used: List<Piece> = [] }

// Nothing solid is within 7 units of this point, which is half of the lid's radius.
spec fn is_in_the_open(arrangement: Arrangement, at: Vector) -> Bool {
  not kitchen.on(arrangement.night).fixtures.any(it => it.shape.gap(at) < 7.0)
    and not arrangement.pieces.any(it => it.utensil == :board and it.shape().gap(at) < 7.0)
}

// The pan is within the lid's radius of this point.
spec fn is_at_the_pan(fixtures: [Fixture], at: Vector) -> Bool {
  fixtures.any(it => it.thing == :pan and it.shape.gap(at) < 14.0)
}

pub fn run(arrangement: Arrangement) -> Roll {
  claim never uses Clock
  claim never uses Random

  // Once it has left the bowl, the lid is never inside a fixture or a board.
  claim result.fell_back or every pose in result.poses { is_in_the_open(arrangement, pose.at) }
  claim match result.rest {
    some(rest) => result.fell_back or is_in_the_open(arrangement, rest)
    none => result.poses.is_empty()
  }

  // It only falls back if it strikes something as it lands.
  claim if result.fell_back {
    result.clatters.size == 1 and not is_in_the_open(arrangement, result.clatters[0].at)
  }

  // Only a balanced lid stays put, and one that never left the bowl wakes nobody.
  claim result.poses.is_empty() == (coins.lean(arrangement.coins) is none)
  claim if result.poses.is_empty() or result.fell_back { result.knock is none }

  // A lid that lands clear of the pan never touches it in silence.
  spec fixtures = kitchen.on(arrangement.night).fixtures
  claim result.knock is not none or every pose in result.poses {
    is_at_the_pan(fixtures, result.poses[0].at) or not is_at_the_pan(fixtures, pose.at)
  }

  room = kitchen.on(arrangement.night)
  (east, south) = coins.lean(arrangement.coins) else return Roll {}
  curl = F64(coins.curl(arrangement.coins.size)) / 1e6

  // Sorting keeps the order in which the pieces were laid from having any say.
  laid = arrangement.pieces.sorted_by(piece => (piece.x, piece.y))
  solids = solids_in(arrangement)

  landing = topple(room.bowl, Vector(east, south).unit())
  if crushing(solids, landing) is some(solid) { return fall_back(room.bowl, landing, solid) }

  spec landed = landing.at
  var rolling = Rolling { lid: landing }
  rolling.record_pose()
  for _ in 0..max_ticks {
    invariant rolling.has_kept_clear_of(solids)
    invariant is_at_the_pan(room.fixtures, landed) or rolling.has_rung_if_touched(room.fixtures)

    rolling.step(curl, laid, room.fixtures, solids)
    if rolling.is_over() { break }
  }

  Roll { ..rolling.roll, rest: resting_place(solids, rolling.lid) }
}

pub fn loaf_from(arrangement: Arrangement, roll: Roll) -> Loaf {
  spec woke = dough.wake_time(arrangement.coins.size, roll.knock)
  claim dough.is_true_to(result, arrangement.night.peak, woke)
  claim if roll.knock is none { result.verdict() == :late }

  dough.bake(arrangement.night.peak, arrangement.coins.size, roll.knock)
}

fn topple(bowl: Vector, heading: Vector) -> Lid {
  Lid { at: bowl + heading * (kitchen.bowl_radius + lid.radius), heading, speed: lid.launch_speed }
}

fn solids_in(arrangement: Arrangement) -> List<Solid> {
  claim every at: Vector {
    if is_clear_of(result, at) { is_in_the_open(arrangement, at) }
  }

  claim every at: Vector {
    if is_in_the_open(arrangement, at) { is_clear_of(result, at) }
  }

  fixtures = kitchen.on(arrangement.night).fixtures
  boards = arrangement.pieces.filter(piece => piece.utensil == :board)
  boards.map(board => Solid { struck: :utensil(:board), shape: board.shape() })
    + fixtures.map(fixture => Solid { struck: :fixture(fixture.thing), shape: fixture.shape })
}

fn crushing(solids: [Solid], rolling: Lid) -> Solid? {
  solids.first_where(solid => rolling.is_crushed_by(solid.shape))
}

// A lid with no room to land strikes what's in its way, and never leaves the bowl.
fn fall_back(bowl: Vector, landing: Lid, solid: Solid) -> Roll {
  at = bowl + landing.heading * (kitchen.bowl_radius - lid.radius)
  pose = Pose { at, heading: landing.heading, speed: landing.speed }
  Roll {
    poses: [pose, Pose { ..pose, speed: 0.0 }],
    clatters: [Clatter { tick: 1, struck: solid.struck, at: landing.at }],
    fell_back: true,
    rest: at - landing.heading * wobble_reach,
  }
}

// The lid rocks back if it can lie flat there, and otherwise goes whichever way has the most room.
fn resting_place(solids: [Solid], stopped: Lid) -> Vector {
  claim if is_clear_of(solids, stopped.at) { is_clear_of(solids, result) }

  (back, side) = (stopped.heading * -1.0, stopped.heading.turned_right())
  ways = [back, back + side, back - side, side]
  places = ways.map(way => stopped.at + way.unit() * wobble_reach)
    + ways.map(way => stopped.at - way.unit() * wobble_reach)
  best = places.max_by(place => room_to_lie(solids, place)) else panic("there are eight places")
  if crushing(solids, Lid { ..stopped, at: best }) is none { best } else { stopped.at }
}

fn room_to_lie(solids: [Solid], at: Vector) -> F64 {
  var room = lid.flat_radius
  for solid in solids { room = min(room, solid.shape.gap(at)) }
  room
}

fn Rolling.is_over(self) -> Bool { @roll.knock is not none or @lid.speed < falling_speed }

spec fn is_clear_of(solids: [Solid], at: Vector) -> Bool {
  not solids.any(solid => solid.shape.gap(at) < 7.0)
}

spec fn Rolling.has_kept_clear_of(self, solids: [Solid]) -> Bool {
  is_clear_of(solids, @lid.at) and every pose in @roll.poses { is_clear_of(solids, pose.at) }
}

spec fn Rolling.has_rung_if_touched(self, fixtures: [Fixture]) -> Bool {
  @roll.knock is not none
    or (not is_at_the_pan(fixtures, @lid.at)
      and every pose in @roll.poses { not is_at_the_pan(fixtures, pose.at) })
}

fn Rolling.step(edit self, curl: F64, laid: [Piece], fixtures: [Fixture], solids: [Solid]) {
  claim if old @has_kept_clear_of(solids) { @has_kept_clear_of(solids) }
  claim if old @has_rung_if_touched(fixtures) { @has_rung_if_touched(fixtures) }

  start = @lid.at
  @lid.advance(curl)
  for piece in laid {
    if not @lid.is_carried() { @meet_piece(piece) }
  }

  is_touching = solids.any(solid => @lid.touches(solid.shape))
  if is_touching and not @lid.is_carried() {
    for fixture in fixtures {
      if fixture.thing != :pan { @bounce_off(fixture) }
    }
  }

  // A spoon carries the lid past whatever else it brushes, but the pan rings at any touch.
  if fixtures.any(it => it.thing == :pan and @lid.touches(it.shape)) { @ring_pan() }

  // A bounce off one thing, or a ride on a spoon, may have forced the lid into another.
  if is_touching and crushing(solids, @lid) is some(solid) { @jam(start, solid) }
  @record_pose()
}

fn Rolling.jam(edit self, at: Vector, solid: Solid) {
  @lid.at = at
  @lid.speed = 0.0
  if @roll.knock is none { @record_clatter(solid.struck) }
}

fn Rolling.meet_piece(edit self, piece: Piece) {
  match piece.utensil {
    :board => if not @lid.bounce_off(piece.shape(), :springy) { return }
    :spoon => if @lid.is_in_scoop(piece) { @lid.ride(piece) } else { return }
    :pin => {
      if not @lid.touches(piece.shape()) or @used.has(piece) { return }
      @lid.spin_up()
      @used.push(piece)
    }
    :towel => {
      if piece.shape().gap(@lid.at) > 0.0 { return }
      @lid.drag_on_towel()
      if @used.has(piece) { return }
      @used.push(piece)
    }
  }

  @record_clatter(:utensil(piece.utensil))
}

table surface_of(thing: Thing) -> Surface {
  :cat                    => :furry
  :box or :sack or :chair => :soft
  else                    => :hard
}

fn Rolling.bounce_off(edit self, fixture: Fixture) {
  if @lid.bounce_off(fixture.shape, surface_of(fixture.thing)) {
    @record_clatter(:fixture(fixture.thing))
  }
}

fn Rolling.ring_pan(edit self) {
  @roll.knock = @lid.knock()
  @record_clatter(:fixture(:pan))
}

fn Rolling.record_pose(edit self) {
  @roll.poses.push(Pose { at: @lid.at, heading: @lid.heading, speed: @lid.speed })
}

fn Rolling.record_clatter(edit self, struck: Struck) {
  @roll.clatters.push(Clatter { tick: @roll.poses.size, struck, at: @lid.at })
}

pub table name_of(struck: Struck) -> Str {
  :utensil(utensil) => utensil.label
  :fixture(:box)    => "box"
  :fixture(thing)   => thing.label
}

pub fn seconds_of(ticks: Int) -> F64 { F64(ticks) / F64(ticks_per_second) }

pub fn Roll.seconds(self) -> F64 { seconds_of(max(0, @poses.size - 1)) }

// Where the lid is at any moment, even between two ticks, as slow motion needs.
pub fn Roll.pose_at(self, seconds: F64) -> Pose? {
  last = try @poses.last()
  ticks = max(0.0, seconds) * F64(ticks_per_second)
  index = ticks.floor().to_int_clamped(0, max_ticks)
  after = @poses.get(index + 1) else return last
  before = @poses[index]
  Pose { ..before, at: before.at.mix(after.at, ticks - F64(index)) }
}

// Everywhere that the lid has been after this many seconds.
pub fn Roll.trail(self, seconds: F64) -> List<Vector> {
  ticks = (seconds * F64(ticks_per_second) + 1.0).to_int_clamped(0, @poses.size)
  @poses[..ticks].map(pose => pose.at)
}
