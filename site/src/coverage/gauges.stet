// The figures beside the picture.
import ../pictures/rise_chart { RiseChart }
import ../rules/dough { clock_text }
import ../wording { knock_text }
import ./programme { Programme, Shot }

pub view Gauges(programme: Programme, shot: Shot) {
  live peak = programme.arrangement.night.peak
  live rise = dough.rise(@peak, shot.clock)
  live has_landed =
    shot.segment == :replay or (shot.rolled is some(rolled) and rolled >= programme.roll.seconds())

  <section>
    <h2>"Rise gauge" <small class="trend">{trend(shot.minute() - @peak)}</small></h2>
    <RiseGauge percent={@rise}/>
    <RiseChart peak={@peak} from={0} to={shot.minute()}/>
    <dl class="figures">
      <div><dt>"Dough peaks"</dt><dd class="peak">{clock_text(@peak)}</dd></div>
      <div>
        <dt>"Knock"</dt>
        <dd class="lit">
          if @has_landed { {knock_text(programme.roll.knock)} } else { "–" }
        </dd>
      </div>
    </dl>
  </section>
}

fn trend(minutes_late: Int) -> Str {
  loaf = dough.Loaf { minutes_late }
  match loaf.verdict() {
    :early => "rising"
    :peak => "at its peak"
    :late => "sinking"
  }
}

view RiseGauge(percent: F64) {
  <svg
    class="gauge"
    viewBox="-150 -112 300 124"
    role="img"
    aria-label="The dough is at {percent.floor()}% of its peak"
  >
    <g fill="none" stroke-width="16" stroke-linecap="round">
      <path d="M-98 0a98 98 0 0 1 196 0" stroke="#2b3352"/>
      <path
        d="M-98 0a98 98 0 0 1 196 0"
        stroke="#f4e3bd"
        pathLength="100"
        stroke-dasharray="{percent.round_to(1)} 200"
      />
    </g>
    for i in 0..=10 {
      <path d="M-82 0h7" stroke="#a6aecb" stroke-width="2" transform="rotate({i * 18})"/>
    }
    <text y="-4" text-anchor="middle" font-size="42" font-weight="700" fill="#f6efdf">
      "{percent.floor()}%"
    </text>
  </svg>
}
