// The commentators' voices.
import browser
import storage
import ../commentary/script { Cue }

live choice = storage.slot("voices", false)
pub live are_on = @choice.value

pub fn toggle() {
  hush()
  @choice.set(not @are_on)
}

// A line that comes while another is being spoken is left to its caption, so the voices never lag.
pub fn speak(cue: Cue) {
  if @are_on and not Voice.is_speaking() { Voice.start(cue) }
}

pub fn hush() {
  if @are_on { Voice.hush() }
}

pub port Voice {
  start(cue: Cue)
  is_speaking() -> Bool
  hush()
}

pub data BrowserVoice {}

pub BrowserVoice is Voice {
  fn start(self, cue: Cue) {
    speech = synthesis() else return
    line = SpeechSynthesisUtterance(cue.words)
    line.lang = "en-GB"
    line.volume = 0.45
    line.pitch = if cue.speaker == :marjorie { 1.2 } else { 0.7 }
    speech.speak(line)
  }

  fn is_speaking(self) -> Bool { synthesis() is some(speech) and speech.speaking }

  fn hush(self) {
    if synthesis() is some(speech) { speech.cancel() }
  }
}

fn synthesis() -> SpeechSynthesis? {
  if window.supports("speechSynthesis") { window.speech_synthesis } else { none }
}
