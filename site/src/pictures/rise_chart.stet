// The dough's height from two o'clock until the van comes. One unit across is one minute.
import ../rules/dough { Peak, peak_margin, van_time }
import ../rules/geometry { Vector }
import ./svg { points }

const first_minute = 120

fn curve(peak: Peak) -> List<Vector> {
  List.filled_by((van_time - first_minute) / 5 + 1, i => {
    time = F64(first_minute + i * 5)
    Vector { x: time, y: 50.0 - 0.44 * dough.rise(peak, time) }
  })
}

// The bar along the foot runs from one time to the other.
pub view RiseChart(peak: Peak, from: Int, to: Int) {
  live line = points(curve(peak))

  <svg class="rise-chart" viewBox="104 0 392 72" aria-hidden="true">
    <polygon points="{first_minute},52 {@line} {van_time},52" fill="#f4e3bd1c"/>
    <rect
      class="peak-band"
      x={peak - peak_margin}
      width={2 * peak_margin}
      height="52"
      rx="3"
      fill="#9fdc9a77"
    />
    <polyline points={@line} fill="none" stroke="#f4e3bd" stroke-width="2"/>
    <path
      class="span"
      d="M{max(first_minute, from)} 46H{max(first_minute, to)}"
      stroke="#f0b450"
      stroke-width="7"
      stroke-linecap="round"
    />
    for hour in 2..=8 {
      <text x={hour * 60} y="69" text-anchor="middle" font-size="13" fill="#a6aecb">
        "{hour}:00"
      </text>
    }
  </svg>
}
