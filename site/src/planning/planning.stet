// The stage of a night at which the player arranges the kitchen.
import icons { Icon }
import ../commentary/booth { Booth }
import ../commentary/phrases
import ../rules/coins { max_coins }
import ./dial { Dial }
import ./drawer { Drawer }
import ./floor { Floor }
import ./hint { Hint }
import ./setup
import ./timing { Timing }

pub view Planning(on.play) {
  var shows_hint = false
  live night = setup.current.night
  live coin_count = setup.current.coins.size

  <div class="screen">
    <Floor/>
    <p class="fixture"><b>"Night {Int(@night) + 1} of 7"</b> {@night.title}</p>
  </div>
  <Booth exchange={phrases.preview(@night)}/>
  <div class="desk">
    <section class="coins">
      <h2>
        "Stack coins on the lid" <small class="coin-count">"{@coin_count} of {max_coins}"</small>
      </h2>
      <Dial/>
      <Timing peak={@night.peak} coins={@coin_count}/>
    </section>
    <Drawer/>
    <div class="controls">
      <button
        class="icon"
        aria-label="Undo"
        data-tip="Undo"
        disabled={not setup.can_undo}
        on.click={setup.take_back()}
      >
        <Icon name={icons.undo_2}/>
      </button>
      <button
        class="icon"
        aria-label="Clear everything"
        data-tip="Clear everything"
        on.click={setup.clear()}
      >
        <Icon name={icons.eraser}/>
      </button>
      <button on.click={@shows_hint = true}><Icon name={icons.lightbulb}/>"Hint"</button>
      <button id="play" class="primary" on.click={on.play()}>
        <Icon name={icons.play}/>"Play"
      </button>
    </div>
  </div>
  if @shows_hint { <Hint on.close={@shows_hint = false}/> }
}
