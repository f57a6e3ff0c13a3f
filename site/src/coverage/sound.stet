// The kitchen's clatter.
import browser
import storage
import ../rules/roll { Roll, Struck, seconds_of }
import ./programme { Shot }

live clatter_choice = storage.slot("clatter", true)
pub live has_clatter = @clatter_choice.value

// A browser allows sound only after a click or a key press, so this is made by the first Play.
var audio: AudioContext? = none

pub fn warm_up() {
  if @audio is none and window.supports("AudioContext") { @audio = AudioContext() }
}

pub fn toggle_clatter() { @clatter_choice.set(not @has_clatter) }

data Noise { pitch: F64, seconds: F64 }

table noise_of(struck: Struck) -> Noise {
  :fixture(:pan)                   => Noise { pitch: 392.0, seconds: 2.4 }
  :fixture(:bowl | :mixer | :rack) => Noise { pitch: 880.0, seconds: 0.5 }
  :utensil(:spoon)                 => Noise { pitch: 700.0, seconds: 0.2 }
  :utensil(:board)                 => Noise { pitch: 330.0, seconds: 0.16 }
  :utensil(:pin)                   => Noise { pitch: 220.0, seconds: 0.35 }
  else                             => Noise { pitch: 90.0, seconds: 0.18 }
}

// Plays whatever the lid struck between two frames. Slow motion lowers it by an octave.
pub fn follow(roll: Roll, before: Shot, after: Shot) {
  (some(from), some(to)) = (before.rolled, after.rolled) else return
  for clatter in roll.clatters {
    if from <= seconds_of(clatter.tick) < to {
      loudness = 0.03 + roll.poses[clatter.tick - 1].speed / 1500.0
      strike(noise_of(clatter.struck), loudness, if after.segment == :replay { 0.5 } else { 1.0 })
    }
  }
}

// These uneven overtones are those of a struck bar, so it sounds like a thing and not like a note.
const overtones = [1.0, 2.76, 5.4]

fn strike(noise: Noise, loudness: F64, speed: F64) {
  if not @has_clatter { return }
  context = @audio else return
  now = context.current_time
  for overtone in overtones {
    end = now + noise.seconds / speed / overtone.sqrt()
    tone = OscillatorNode(context, frequency: noise.pitch * overtone * speed)
    volume = GainNode(context)
    volume.gain.set_value_at_time(loudness / overtone, now)
    volume.gain.exponential_ramp_to_value_at_time(0.0005, end)
    tone.connect(volume)
    volume.connect(context.destination)
    tone.start(now)
    tone.stop(end)
  }
}
