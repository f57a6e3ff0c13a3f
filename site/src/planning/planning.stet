// The stage of a night at which the player arranges the kitchen.
import icons { Icon }
import ../commentary/booth { Booth }
import ../commentary/phrases
import ../rules/arrangement { Arrangement }
import ../rules/coins { max_coins }
import ./dial { Dial }
import ./drawer { Drawer }
import ./floor { Floor }
import ./hint { Hint }
import ./scorebook { Scorebook }
import ./setup
import ./timing { Timing }

pub view Planning(on.play: Arrangement) {
  var shows_hint = false
  var shows_book = false
  live night = setup.current.night
  live coin_count = setup.current.coins.size

  // On a phone the player may have scrolled down the book, past where the dial will be.
  fn close_book() {
    @shows_book = false
    Window.scroll_to("top")
  }

  fn set_up(arrangement: Arrangement) {
    setup.change_to(arrangement)
    Window.focus("play")
    close_book()
  }

  <div class="screen">
    <Floor/>
    <p class="fixture"><b>"Night {Int(@night) + 1} of 7"</b> {@night.title}</p>
  </div>
  <Booth exchange={phrases.preview(@night)}/>
  <div class="desk">
    // The book takes the place of the dial and the drawer, so the kitchen and Play stay in sight.
    if @shows_book {
      <Scorebook on.set_up={set_up(value)} on.watch={on.play(value)}/>
    } else {
      <section class="coins">
        <h2>
          "Stack coins on the lid" <small class="coin-count">"{@coin_count} of {max_coins}"</small>
        </h2>
        <Dial/>
        <Timing peak={@night.peak} coins={@coin_count}/>
      </section>
      <Drawer/>
    }
    <div class="controls">
      <button
        class="icon"
        aria-label="Undo"
        data-tip="Undo"
        disabled={not setup.can_undo}
        on.click={setup.take_back()}
      >
        <Icon name={icons.undo_2}/>
      </button>
      <button
        class="icon"
        aria-label="Clear everything"
        data-tip="Clear everything"
        on.click={setup.clear()}
      >
        <Icon name={icons.eraser}/>
      </button>
      <button
        class="captioned"
        aria-expanded={@shows_book}
        on.click={if @shows_book { close_book() } else { @shows_book = true }}
      >
        <Icon name={if @shows_book { icons.x } else { icons.book_open }}/>"Scorebook"
      </button>
      <button on.click={@shows_hint = true}><Icon name={icons.lightbulb}/>"Hint"</button>
      <button id="play" class="primary" on.click={on.play(setup.current)}>
        <Icon name={icons.play}/>"Play"
      </button>
    </div>
  </div>
  if @shows_hint { <Hint on.close={@shows_hint = false}/> }
}
