// The commentators' voices.
import browser
import storage
import tasks
import ../commentary/script { Cue }

// A voice that's still on one line after this long is taken to be stuck.
const longest_line = 15s

live choice = storage.slot("voices", false)
pub live are_on = @choice.value

pub fn toggle() { @choice.set(not @are_on) }

// Speaks the cues that have fallen by `seconds`, one after another. A line that a pause cuts off
// starts again afterward.
pub helper narrate(cues: [Cue], seconds: F64, is_paused: Bool = false) {
  // The first cue that's still to be finished.
  var turn: Size = 0
  live due: Cue? = if cues.get(@turn) is some(cue) and cue.at <= seconds { cue } else { none }

  pub live speaking: Cue? = if @are_on { @due } else { none }

  task speak {
    run while not is_paused and @due is some(cue)
    restart on @turn, @are_on

    // If the browser's voice throws, the line is left to its caption, or its turn would never end.
    if @are_on {
      await tasks.isolated(() => await say(cue)) catch _ {}
    }

    @turn = script.next_to_speak(cues, @turn, seconds)
  }

  pub fn start_from(time: F64) {
    @turn = cues.count(cue => cue.at < time)
    speak.restart()
  }
}

// However this ends, even by being stopped, it leaves the voice silent.
fn say(cue: Cue) {
  on_exit(() => Voice.hush())
  Voice.start(cue)
  await race(
    () => await sleep(longest_line),
    () => {
      while Voice.is_speaking() { await sleep(100ms) }
    },
  )
}

pub port Voice {
  start(cue: Cue)
  is_speaking() -> Bool
  hush()
}

pub data BrowserVoice {}

pub BrowserVoice is Voice {
  fn start(self, cue: Cue) {
    speech = synthesis() else return
    line = SpeechSynthesisUtterance(cue.words)
    line.lang = "en-GB"
    line.volume = 0.45
    line.pitch = if cue.speaker == :marjorie { 1.2 } else { 0.7 }
    speech.speak(line)
  }

  fn is_speaking(self) -> Bool {
    synthesis() is some(speech) and (speech.pending or speech.speaking)
  }

  fn hush(self) {
    if synthesis() is some(speech) { speech.cancel() }
  }
}

fn synthesis() -> SpeechSynthesis? {
  if window.supports("speechSynthesis") { window.speech_synthesis } else { none }
}
