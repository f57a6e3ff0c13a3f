// The title, the week and the switches.
import icons { Icon }
import ./coverage/sound
import ./coverage/voices
import ./help { Help }
import ./week { Week }

pub view Header() {
  var shows_help = false

  <header id="top">
    <h1>"The Old Starter’s " <em>"Last Season"</em></h1>
    <Week/>
    <div class="switches">
      <button
        class="icon ghost"
        aria-label="Clatter"
        data-tip="Clatter"
        aria-pressed={sound.has_clatter}
        on.click={sound.toggle_clatter()}
      >
        <Icon name={if sound.has_clatter { icons.volume_2 } else { icons.volume_x }}/>
      </button>
      <button
        class="icon ghost"
        aria-label="Spoken commentary"
        data-tip="Spoken commentary"
        aria-pressed={voices.are_on}
        on.click={voices.toggle()}
      >
        <Icon name={if voices.are_on { icons.mic } else { icons.mic_off }}/>
      </button>
      <button
        class="icon ghost"
        aria-label="How to play"
        data-tip="How to play"
        on.click={@shows_help = true}
      >
        <Icon name={icons.circle_question_mark}/>
      </button>
    </div>
  </header>
  if @shows_help { <Help on.close={@shows_help = false}/> }
}
