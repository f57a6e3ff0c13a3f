// The lid from above, with a button at each mark for stacking coins.
import ../rules/coins { Hour, hours, max_coins, stack_at }
import ../rules/fate { fate_of }
import ../rules/geometry { Vector }
import ../rules/roll { name_of }
import ./hand
import ./setup

pub view Dial() {
  live stacked = setup.current.coins

  <div class="dial" role="group" aria-label="The lid" tabindex="-1">
    <svg viewBox="-120 -120 240 240" aria-hidden="true">
      <circle r="92" fill="#e8edf0" stroke="#3f6fa8" stroke-width="7"/>
      <circle r="48" fill="#f7f9fa" stroke="#ccd5de" stroke-width="2"/>
      if coins.lean(@stacked) is some((east, south)) {
        <path
          class="lean"
          d="M0-4h26v-8l19 12-19 12v-8H0z"
          fill="#c9713b"
          transform="rotate({Vector(east, south).degrees().round()})"
        />
      }
      <circle r="11" fill="#27487a"/>
    </svg>
    for hour in hours {
      <Mark hour={hour} stack={stack_at(@stacked, hour)} is_full={@stacked.size == max_coins}/>
    }
  </div>
  <p class="topple" role="status">
    match fate_of(hand.preview_roll) {
      :balanced => "A balanced lid won’t topple. Weigh down one side."
      :fell_back(obstacle) => {
        article = if obstacle == :fixture(:box) { "A" } else { "The" }
        <strong>"{article} {name_of(obstacle)} leaves the lid no room to land."</strong>
      }
      :wedged => <strong>"The lid is wedged where it lands, and can’t roll."</strong>
      // These read alike, so that the dial gives nothing away.
      :missed | :knocked(_) => {
        hour = coins.topples_toward(@stacked) else panic("a lid that topples has a heavy side")
        "Topples toward {hour} o’clock, then curls to its right."
      }
    }
  </p>
}

view Mark(hour: Hour, stack: Int, is_full: Bool) {
  <div class="mark" style.--turn="{hour * 30}deg">
    <button
      class="plain coin"
      class.stacked={stack > 0}
      aria-label="Add a coin at {hour} o’clock"
      disabled={is_full}
      on.click={setup.add_coin(hour)}
    >
      if stack > 0 { "×{stack}" } else { "{hour}" }
    </button>
    if stack > 0 {
      <button
        class="plain less"
        aria-label="Take a coin from {hour} o’clock"
        on.click={setup.remove_coin(hour)}
      >
        "−"
      </button>
    }
  </div>
}
