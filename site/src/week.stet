// A tab for each night, with the best loaf that it has made.
import widgets/tabs
import ./game
import ./pictures/loaf { Crust, Rosette }
import ./planning/setup
import ./rules/dough { Loaf }
import ./rules/nights { Night }
import ./saved

pub view Week() {
  live locked = Night.all.filter(night => not saved.week.is_open(night)).map(night => Int(night))

  <tabs.Tabs
    id="week"
    aria-label="Nights"
    items={Night.all}
    selected={setup.current.night}
    disabled={@locked}
    on.select={game.open(value)}
  >
    view label(night) {
      <Trophy best={saved.week.best.get(night)}/> {night.day[..3]}
    }
  </tabs.Tabs>
}

view Trophy(best: Loaf?) {
  <svg
    class="trophy"
    viewBox="-140 -150 280 160"
    role="img"
    aria-label={best?.verdict().name else "unbaked"}
  >
    if best is some(baked) {
      <Crust loaf={baked}/>
      if baked.has_rosette() { <g transform="translate(85 -95) scale(1.3)"><Rosette/></g> }
    } else {
      <path
        d="M-95 0a95 110 0 0 1 190 0z"
        fill="none"
        stroke="currentColor"
        stroke-width="9"
        opacity="0.6"
      />
    }
  </svg>
}
