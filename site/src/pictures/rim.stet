// The close-up of the bowl from the side. The camera stands so that the lid topples to the right.
import ../rules/coins { Hour, hours, lean, stack_at }
import ../rules/geometry { Vector }
import ./lid { toward_hour }
import ./svg { place }

// `strain` is how hard the dough is pushing and `tipped` is how far the lid has slid off, both from
// 0 to 1. `seconds` keeps it trembling.
pub view RimCamera(coins: [Hour], strain: F64, tipped: F64, seconds: F64) {
  live shiver = strain * strain * (seconds * 37.0).sin() * (1.0 + (seconds * 4.0).sin())
  live tilt = if lean(coins) is none { 0.0 } else { 7.0 * strain * strain }
  live slide = tipped * tipped
  live lid_at = Vector {
    x: 500.0 + 800.0 * @slide,
    y: 352.0 - 78.0 * strain + 420.0 * @slide * @slide,
  }

  live turn = @tilt + 0.5 * @shiver + 75.0 * @slide

  <svg
    class="rim-camera"
    viewBox="0 0 1000 620"
    role="img"
    aria-label="A close-up of the bowl’s rim"
  >
    <Backdrop/>
    <BowlSide/>
    <Dough strain={strain} seconds={seconds}/>
    <g class="rim-lid" transform={place(@lid_at, degrees: @turn)}><LidSide coins={coins}/></g>
  </svg>
}

view Backdrop() {
  <rect width="1000" height="620" fill="#151a2f"/>
  <path
    d="M740 30h95v110h-95zM847 30h95v110h-95zM740 152h95v110h-95zM847 152h95v110h-95z"
    fill="#27345e"
  />
  <path d="M905 52a30 30 0 1 0 20 46a27 27 0 0 1-20-46" fill="#dfe8ff"/>
  <path
    d="M770 70h0M812 112h0M782 205h0M900 190h0"
    stroke="#dfe8ff"
    stroke-width="4"
    stroke-linecap="round"
  />
  for i in 1..6 { <circle cx="40" cy="560" r={i * 95} fill="#ff9c4710"/> }
}

view BowlSide() {
  <path d="M195 385q10 190 150 250h310q140-60 150-250z" fill="#e9eef5"/>
  <path
    d="M204 445q296 62 592 0l-17 50q-279 62-558 0zM246 541q254 58 508 0l-33 42q-221 52-442 0z"
    fill="#3f6fa8"
  />
  <path d="M805 385q-10 190-150 250h-90q150-80 160-240z" fill="#151a2f33"/>
  <ellipse cx="500" cy="385" rx="312" ry="42" fill="#f7f9fa"/>
  <g transform="translate(470 546) rotate(-2)">
    <path d="M-125-20h250l-5 10 5 10-5 10 5 10h-250l5-10-5-10 5-10z" fill="#e6d3a3"/>
    <text y="8" text-anchor="middle" font-size="23" font-style="italic" fill="#4a3620">
      "DO NOT PACK"
    </text>
  </g>
}

view Dough(strain: F64, seconds: F64) {
  live top = 372.0 - 84.0 * strain
  live bulge = 45.0 * strain

  <path
    d="M215 388C{200.0 - @bulge} {@top} 300 {@top - 36.0} 480 {@top - 22.0}S{790.0 + @bulge} {@top + 30.0} 785 388Q500 {446.0 + @bulge} 215 388"
    fill="#f4e3bd"
    stroke="#dcc28c"
    stroke-width="3"
  />
  for i in 0..17 {
    swell = 1.0 + 0.3 * (seconds * 1.5 + F64(i)).sin()
    <circle
      cx={250 + i * 31}
      cy={392.0 - F64(i * 37 % 60) * strain}
      r={F64(3 + i * 5 % 7) * swell * strain}
      fill="#e3cb98"
    />
  }
}

// Where a mark appears on the lid, which is seen nearly edge on.
fn seen_from_side(coins: [Hour], hour: Hour) -> Vector {
  (east, south) = lean(coins) else (1, 0)
  forward = Vector(east, south).unit()
  mark = toward_hour(hour)
  Vector { x: 235.0 * mark.dot(forward), y: 33.0 * mark.dot(forward.turned_right()) - 6.0 }
}

view LidSide(coins: [Hour]) {
  <ellipse cy="14" rx="305" ry="52" fill="#27487a"/>
  <ellipse rx="300" ry="52" fill="#e8edf0" stroke="#3f6fa8" stroke-width="6"/>
  <path d="M-200 28q14-10 34 2q-12 10-34-2" fill="#2b3350"/>
  <path d="M-16-4v-28h32v28q-16 8-32 0" fill="#27487a"/>
  <ellipse cy="-40" rx="40" ry="17" fill="#3f6fa8"/>
  for hour in hours.sorted_by(it => seen_from_side(coins, it).y) {
    <g transform={place(seen_from_side(coins, hour))} stroke="#8a5e10" stroke-width="2">
      for level in 0..stack_at(coins, hour) {
        <g class="rim-coin" transform="translate({level * 7 % 5 - 2} {level * -13})">
          <path d="M-38-6v10a38 10 0 0 0 76 0v-10" fill="#c9922a"/>
          <ellipse cy="-6" rx="38" ry="10" fill="#f5c95f"/>
        </g>
      }
    </g>
  }
}
