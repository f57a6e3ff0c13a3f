// The dough's night, and the loaf that comes of it. Times are in minutes after midnight.
import json { Json }
import ./coins { CoinCount, lift_time }

// If nothing else wakes the baker, the removal van does, at eight.
pub const van_time = 480

// The dough is at its peak for this many minutes either side of its very best.
pub const peak_margin = 8
pub const rosette_margin = 1

// The dough always peaks between three and seven.
pub type Peak = Int where 180 <= it <= 420

// How hard the lid strikes the pan, as a percentage of the speed that it set off with. A lid
// that's too slow for the faintest knock falls flat.
pub type Knock = Int where faintest_knock <= it <= 100
pub const faintest_knock = 10

pub type Verdict = early | peak | late

// A crash has her up at once, but the faintest tap takes 36 minutes to sink in.
pub fn minutes_to_stir(knock: Knock) -> Int { (100 - knock) * 2 / 5 }

pub fn wake_time(coins: CoinCount, knock: Knock?) -> Int {
  // The lid never wakes her before it has lifted, and the van only does if the pan was silent.
  claim lift_time(coins) <= result <= van_time
  claim (result == van_time) == (knock is none)

  lift_time(coins) + minutes_to_stir(knock else return van_time)
}

// This is what the morning's advice relies on.
pub proof fn coins_and_softness_delay_her(
  few: CoinCount,
  many: CoinCount,
  hard: Knock,
  soft: Knock,
) {
  claim wake_time(few, 100) == lift_time(few)
  claim wake_time(few, faintest_knock) == lift_time(few) + 36
  claim wake_time(many, hard) - wake_time(few, hard) == 20 * (many - few)
  claim if soft <= hard { wake_time(few, soft) >= wake_time(few, hard) }
  claim if soft == hard - 5 { wake_time(few, soft) == wake_time(few, hard) + 2 }
}

// `minutes_late` is how long after the peak she woke, and is negative if she was early.
pub data Loaf { minutes_late: Int } where -van_time <= minutes_late <= van_time
pub Loaf is Json

// All that a loaf shows is true of a waking at this time. The numbers are the README's, and not the
// constants above, so that a slip in one of those is caught.
pub spec fn is_true_to(loaf: Loaf, peak: Int, woke: Int) -> Bool {
  off = max(woke - peak, peak - woke)
  loaf.minutes_late == woke - peak
    and loaf.minutes_off() == off
    and (loaf.verdict() == :early) == (woke < peak - 8)
    and (loaf.verdict() == :late) == (woke > peak + 8)
    and loaf.has_rosette() == (off <= 1)
    and loaf.height() == if off <= 8 { 140 - off } else { max(40, 104 - off / 2) }
}

pub fn bake(peak: Peak, coins: CoinCount, knock: Knock?) -> Loaf {
  claim is_true_to(result, peak, wake_time(coins, knock))

  // Nobody gets a good loaf by letting her sleep.
  claim if knock is none { result.verdict() == :late }

  Loaf { minutes_late: wake_time(coins, knock) - peak }
}

pub fn Loaf.minutes_off(self) -> Int { @minutes_late.abs() }

pub fn Loaf.verdict(self) -> Verdict {
  if @minutes_off() <= peak_margin { return :peak }
  if @minutes_late < 0 { :early } else { :late }
}

pub fn Loaf.has_rosette(self) -> Bool { @minutes_off() <= rosette_margin }

// The loaf's height in millimeters.
pub fn Loaf.height(self) -> Int {
  if @verdict() == :peak { 140 - @minutes_off() } else { max(40, 104 - @minutes_off() / 2) }
}

// Worse timing never makes a taller loaf, and a miss can't be mistaken for a win.
pub proof fn loaves_are_honest(better: Loaf, worse: Loaf) {
  claim if better.minutes_late.abs() <= worse.minutes_late.abs() {
    better.height() >= worse.height()
  }

  claim if better.verdict() == :peak and worse.verdict() != :peak {
    better.height() >= worse.height() + 30
  }

  // A rosette only goes to a win, and to one that's taller than any loaf without a rosette.
  claim if better.has_rosette() { better.verdict() == :peak }
  claim if better.has_rosette() and not worse.has_rosette() { better.height() > worse.height() }
}

// How far the dough has risen, as a percentage of its best. It starts slowly, levels off at the
// peak, and then sinks.
pub fn rise(peak: Peak, time: F64) -> F64 {
  if time > F64(peak) {
    hours_over = (time - F64(peak)) / 60.0
    return 40.0 + 60.0 / (1.0 + hours_over * hours_over / 3.0)
  }

  part = time / F64(peak)
  100.0 * part * part * part * (4.0 - 3.0 * part)
}

pub fn clock_text(time: Int) -> Text { "{time / 60}:{(time % 60).zero_pad(2)}" }
