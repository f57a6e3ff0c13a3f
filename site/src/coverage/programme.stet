// The running order of a night's broadcast. What's on screen depends only on how many seconds in
// it is, so pausing, skipping and a slow machine can't change what happens.
import ../rules/arrangement { Arrangement }
import ../rules/coins
import ../rules/dough { Loaf }
import ../rules/fate { Fate, fate_of }
import ../rules/geometry { Vector }
import ../rules/kitchen
import ../rules/roll { Roll }

pub table Segment | label: Str {
  rise            | "The rise"
  rim             | "The rim"
  roll            | "The roll"
  replay          | "Replay"
}

// After the lid stops, the clock runs on for a few seconds until she wakes.
const stirring_seconds = 2.5

// The camera then stays on her, for Marjorie's result and Desmond's ruling.
const awake_seconds = 4.5

const replay_speed = 0.25
const replay_lead_in = 1.3

pub type Programme {
  pub readonly arrangement: Arrangement,
  pub readonly roll: Roll,
  pub readonly fate: Fate,
}

pub fn Programme.new(arrangement: Arrangement) -> Programme {
  claim identical(result.arrangement, arrangement)
  claim identical(result.roll, roll.run(arrangement))
  claim result.fate == fate_of(result.roll)

  rolled = roll.run(arrangement)
  fate = fate_of(rolled)
  Programme { arrangement, roll: rolled, fate }
}

pub fn Programme.loaf(self) -> Loaf {
  // The loaf that's cut agrees with the waking that's broadcast.
  claim dough.is_true_to(result, @arrangement.night.peak, @wake_time())

  roll.loaf_from(@arrangement, @roll)
}

pub fn Programme.lift_time(self) -> Int { coins.lift_time(@arrangement.coins.size) }
pub fn Programme.wake_time(self) -> Int { dough.wake_time(@arrangement.coins.size, @roll.knock) }
pub fn Programme.topples(self) -> Bool { @fate is not :balanced }

pub fn Programme.length_of(self, segment: Segment) -> F64 {
  match segment {
    :rise => 11.0
    :rim => if @topples() { 5.0 } else { 9.0 }
    :roll => if @topples() { @roll.seconds() + stirring_seconds + awake_seconds } else { 0.0 }
    :replay => if @topples() { 7.0 } else { 0.0 }
  }
}

pub fn Programme.start_of(self, segment: Segment) -> F64 {
  Segment.all[..Int(segment)].sum(earlier => @length_of(earlier))
}

pub fn Programme.length(self) -> F64 { @start_of(:replay) + @length_of(:replay) }

pub fn Programme.waking(self) -> F64 { @start_of(:roll) + @roll.seconds() + stirring_seconds }

// Whether the result is out. A balanced lid's broadcast ends with her still asleep.
pub fn Programme.has_woken(self, seconds: F64) -> Bool { @topples() and seconds >= @waking() }

// How much of a segment has been shown, from 0 to 1.
pub fn Programme.progress(self, segment: Segment, seconds: F64) -> F64 {
  ((seconds - @start_of(segment)) / @length_of(segment)).clamp(0.0, 1.0)
}

// How far the lid has slid off the bowl, from 0 to 1. It goes in the last second before the roll.
pub fn Programme.tipped(self, seconds: F64) -> F64 {
  rolled = seconds - @start_of(:roll)
  match @fate {
    :balanced => 0.0
    // It gets halfway, and slides back.
    :fell_back(_) => 0.5 * max(0.0, 1.0 - rolled.abs())
    :wedged | :missed | :knocked(_) => (1.0 + rolled).clamp(0.0, 1.0)
  }
}

// Whether going on from one time to another would take the pictures past what's being said. None of
// these moments comes between the start of the topple and the end of the lid's last wobble.
pub fn Programme.waits_for_voices(self, from: F64, to: F64) -> Bool {
  var moments: List<F64> = [@start_of(:rim), @length()]
  if @topples() {
    moments += [@start_of(:roll) - 1.0, @waking(), @start_of(:replay)]
  }

  moments.any(moment => from < moment <= to)
}

// One moment of the broadcast. `clock` is the kitchen's time, and `rolled` is how many seconds ago
// the lid toppled.
pub data Shot {
  segment: Segment,
  clock: F64,
  focus: Vector,
  zoom: F64 = 1.0,
  rolled: F64? = none,
  is_awake: Bool = false,
}

pub fn Shot.minute(self) -> Int { @clock.floor().to_int_clamped(0, dough.van_time) }

pub fn Programme.shot(self, seconds: F64) -> Shot {
  // She's never seen awake in a try that doesn't count yet.
  claim if result.is_awake { @has_woken(seconds) }

  segment = Segment.all.last_where(it => @length_of(it) > 0.0 and @start_of(it) <= seconds)
    else Segment.rise
  part = @progress(segment, seconds)
  bowl = kitchen.on(@arrangement.night).bowl
  last_minute = F64(@lift_time() - 1)
  match segment {
    :rise => Shot { segment, clock: last_minute * part, focus: bowl, zoom: 1.0 + 1.2 * ease(part) }
    :rim => Shot { segment, clock: last_minute + min(1.0, part * 1.25), focus: bowl }
    :roll => @live_shot(seconds)
    :replay => @replay_shot(seconds - @start_of(:replay))
  }
}

fn ease(part: F64) -> F64 {
  t = part.clamp(0.0, 1.0)
  t * t * (3.0 - 2.0 * t)
}

fn Programme.lid_at(self, rolled: F64) -> Vector {
  @roll.pose_at(rolled)?.at else kitchen.on(@arrangement.night).bowl
}

// The camera pulls back to follow the lid, and then closes in on the baker.
fn Programme.live_shot(self, seconds: F64) -> Shot {
  rolled = seconds - @start_of(:roll)
  stirred = ease(1.0 - (@waking() - seconds) / stirring_seconds)
  Shot {
    segment: :roll,
    clock: F64(@lift_time()) + F64(@wake_time() - @lift_time()) * stirred,
    focus: @lid_at(rolled).mix(kitchen.on(@arrangement.night).chair, stirred),
    zoom: 1.8 - 0.65 * ease(rolled) + 1.1 * stirred,
    rolled,
    is_awake: @has_woken(seconds),
  }
}

// The replay is of the lid's closest approach to the pan.
fn Programme.replay_shot(self, seconds: F64) -> Shot {
  pan = kitchen.on(@arrangement.night).pan
  ticks = List.filled_by(@roll.poses.size, tick => tick)
  closest = ticks.min_by(tick => @roll.poses[tick].at.distance_to(pan)) else panic("nothing rolled")
  rolled = max(0.0, roll.seconds_of(closest) - replay_lead_in) + seconds * replay_speed
  Shot { segment: :replay, clock: F64(@lift_time()), focus: @lid_at(rolled), zoom: 2.5, rolled }
}

// The top left corner and the size of what the camera sees, which never goes past the walls.
pub fn Shot.frame(self) -> (Vector, Vector) {
  whole = Vector(kitchen.width, kitchen.height)
  size = whole * (1.0 / @zoom)
  (geometry.Shape.block(Vector(0, 0), whole - size).nearest(@focus - size * 0.5), size)
}
