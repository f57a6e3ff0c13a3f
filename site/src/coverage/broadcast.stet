// The stage of a night at which the player watches.
import icons { Icon }
import ../commentary/booth { LiveBooth }
import ../commentary/script
import ../pictures/rim { RimCamera }
import ../rules/book { Book }
import ../rules/dough { clock_text }
import ./floor_camera { FloorCamera }
import ./gauges { Gauges }
import ./programme { Programme, Segment }
import ./sound
import ./voices

// A hidden tab gets no frames, so a long gap between two only counts for this much.
const longest_frame_ms = 250.0

// A line takes longer to say than to read, so voices slow everything before the topple.
const spoken_pace = 0.6

pub view Broadcast(programme: Programme, book: Book, on.wake, on.finish, on.stop) {
  var seconds = 0.0
  var waited = 0.0
  var is_paused = false
  live shot = programme.shot(@seconds)
  live cues = script.write(programme, book)
  live narration = voices.narrate(@cues, @seconds, is_paused: @is_paused)
  live is_on_rim = @shot.segment == :rim

  fn advance(elapsed: F64) {
    pace = if voices.are_on and @shot.rolled is none { spoken_pace } else { 1.0 }
    next = @seconds + elapsed * pace
    if @narration.speaking is not none and programme.waits_for_voices(@seconds, next) {
      @waited += elapsed * pace
      return
    }

    before = @shot
    @seconds = next
    sound.follow(programme.roll, before, @shot)
  }

  fn jump_to(segment: Segment) {
    @seconds = programme.start_of(segment)
    @narration.start_from(@seconds)
  }

  task play {
    run while not @is_paused

    var last_frame = await Window.next_frame()
    while @seconds < programme.length() {
      now = await Window.next_frame()
      advance(min(now - last_frame, longest_frame_ms) / 1000.0)
      last_frame = now
    }

    await on.finish()
  }

  task announce_result {
    run while programme.has_woken(@seconds)

    on.wake()
  }

  <div class="screen" class.replaying={@shot.segment == :replay}>
    if @is_on_rim {
      <Rim programme={programme} seconds={@seconds} waited={@waited}/>
    } else {
      <FloorCamera programme={programme} shot={@shot}/>
    }
    <p class="scoreboard">
      <b>
        if @shot.segment == :replay { "Replay · ¼ speed" } else { "● Live" }
      </b>
      <span>{programme.arrangement.night.day}</span>
      <time>"{clock_text(@shot.minute())}"</time>
    </p>
  </div>
  <LiveBooth cues={@cues} seconds={@seconds} voiced={@narration.speaking}/>
  <div class="desk">
    <Gauges programme={programme} shot={@shot}/>
    <section class="monitor">
      <h2>
        if @is_on_rim { "Overhead" } else { "Rim cam" }
      </h2>
      if @is_on_rim {
        <FloorCamera programme={programme} shot={@shot}/>
      } else {
        <Rim programme={programme} seconds={@seconds} waited={@waited}/>
      }
    </section>
    <div class="segments" role="group" aria-label="Jump to">
      for segment in Segment.all.filter(it => programme.length_of(it) > 0.0) {
        <button class="plain" aria-pressed={segment == @shot.segment} on.click={jump_to(segment)}>
          {segment.label}
          <span style.width="{100.0 * programme.progress(segment, @seconds)}%"></span>
        </button>
      }
    </div>
    <div class="controls">
      <button
        class="icon"
        aria-label="Stop and rearrange"
        data-tip="Stop and rearrange"
        on.click={on.stop()}
      >
        <Icon name={icons.square}/>
      </button>
      <button
        class="icon"
        autofocus
        aria-label={if @is_paused { "Resume" } else { "Pause" }}
        on.click={@is_paused = not @is_paused}
      >
        <Icon name={if @is_paused { icons.play } else { icons.pause }}/>
      </button>
      // This appears where Play was, so the second half of a double click mustn't count.
      <button on.click={if event.click_count < 2 { on.finish() }}>
        <Icon name={icons.sunrise}/>"Skip to the loaf"
      </button>
    </div>
  </div>
}

// The rim goes on trembling through the time that's `waited` for the voices.
view Rim(programme: Programme, seconds: F64, waited: F64) {
  live strain =
    0.55 * programme.progress(:rise, seconds).powi(2) + 0.45 * programme.progress(:rim, seconds)

  <RimCamera
    coins={programme.arrangement.coins}
    strain={@strain}
    tipped={programme.tipped(seconds)}
    seconds={seconds + waited}
  />
}
