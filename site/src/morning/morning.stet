// The stage of a night at which the loaf is cut.
import icons { Icon }
import ../commentary/booth { Booth }
import ../commentary/phrases { Exchange }
import ../commentary/script { Cue }
import ../coverage/programme { Programme }
import ../coverage/voices
import ../pictures/rise_chart { RiseChart }
import ../rules/book { Book }
import ../rules/dough { Loaf, Verdict, clock_text }
import ../rules/ending { ending_of }
import ../wording { before_or_after_peak, knock_text }
import ./breakfast { Breakfast }

table headline(verdict: Verdict) -> Str {
  :early => "She woke early"
  :peak  => "She woke at the peak"
  :late  => "She woke late"
}

fn advice(programme: Programme) -> Str {
  match programme.fate {
    :balanced => "The lid never fell. Make one side of it heavier."
    :fell_back(_) => "The lid had no room to land. Topple it toward open floor."
    :wedged => "The lid was wedged where it landed. Give it room to roll."
    :missed => "The lid missed the pan. Its track is still in the flour, to steer by."
    :knocked(_) => advice_on_timing(programme.loaf())
  }
}

fn advice_on_timing(loaf: Loaf) -> Str {
  match loaf.verdict() {
    :early => "Add a coin, or slow the lid for a softer knock."
    :late => "Take a coin off, or reach the pan with more speed."
    :peak if loaf.has_rosette() => "Within a minute, and that earns a rosette."
    :peak => "Anything within 8 minutes wins the night. Within one earns a rosette."
  }
}

pub view Morning(programme: Programme, book: Book, on.rearrange, on.watch, on.advance) {
  live night = programme.arrangement.night
  live loaf = programme.loaf()
  live review = phrases.review(@night, @loaf.verdict())

  <div class="screen"><Breakfast baked={@loaf}/></div>
  if programme.topples() {
    <Booth exchange={@review}/>
  } else {
    <LateRuling ruling={script.ruling(programme, book)} review={@review}/>
  }
  <div class="desk">
    <section class="report" tabindex="-1" autofocus>
      <small>"{@night.day}’s loaf"</small>
      <h2 class={@loaf.verdict().name}>{headline(@loaf.verdict())}</h2>
      <p class="timing">"She was up {before_or_after_peak(@loaf)}."</p>
      <RiseChart peak={@night.peak} from={programme.wake_time()} to={programme.wake_time()}/>
      <Scorecard programme={programme}/>
      <p>{advice(programme)}</p>
    </section>
    <div class="controls">
      <button
        class="icon"
        aria-label="Watch it again"
        data-tip="Watch it again"
        on.click={on.watch()}
      >
        <Icon name={icons.tv}/>
      </button>
      if @loaf.verdict() == :peak {
        <button on.click={on.rearrange()}>"Rearrange"</button>
        <button class="primary" on.click={on.advance()}>
          if @night.next() is some(next) { "On to {next.day}" } else { "Sign off" }
        </button>
      } else {
        <button class="primary" on.click={on.rearrange()}>"Try again"</button>
      }
    </div>
  </div>
}

// A balanced lid's broadcast ends with her still asleep, so Desmond has had to wait until now.
view LateRuling(ruling: Str, review: Exchange) {
  live words = "{ruling} {review.desmond}"
  live _narration = voices.narrate([Cue { at: 0.0, speaker: :desmond, words: @words }], 0.0)

  <Booth exchange={Exchange(review.marjorie, @words)}/>
}

view Scorecard(programme: Programme) {
  <dl class="scorecard">
    <dt>"Lid lifted"</dt><dd>{clock_text(programme.lift_time())}</dd>
    <dt>"Knock on the pan"</dt><dd>{knock_text(programme.roll.knock)}</dd>
    match ending_of(programme.arrangement.night, programme.roll) {
      :knock(_) => {}
      :miss(centimeters) => { <dt>"Missed the pan by"</dt><dd>"{centimeters} cm"</dd> }
      :on_bowl => { <dt>"The lid"</dt><dd>"never left the bowl"</dd> }
    }
    <dt>"Baker woke"</dt><dd class="lit">{clock_text(programme.wake_time())}</dd>
    <dt>"Dough peaked"</dt><dd class="peak">{clock_text(programme.arrangement.night.peak)}</dd>
    <dt>"Height of the loaf"</dt><dd>"{programme.loaf().height()} mm"</dd>
  </dl>
}
