// The baker, her pan and the bowl, from above.
import ../rules/coins { Hour }
import ../rules/geometry { Vector }
import ./lid { LidFace }
import ./svg { place }

pub view Baker(at: Vector, is_awake: Bool = false) {
  <g class="baker" class.awake={is_awake} transform={place(at)} stroke-linecap="round">
    <rect x="-50" y="-50" width="110" height="114" rx="34" fill="#0a0c1866"/>
    <g fill="#8f3f45" stroke="#5a2530" stroke-width="2">
      <rect x="-48" y="-58" width="96" height="104" rx="32" fill="#7a333c"/>
      <rect x="-58" y="-26" width="22" height="68" rx="11"/>
      <rect x="36" y="-26" width="22" height="68" rx="11"/>
    </g>
    <path d="M-11 48l-3 8M11 48l3 8" stroke="#d9a5a0" stroke-width="14"/>
    <g class="breathing">
      <ellipse cy="2" rx="32" ry="22" fill="#efe6d2"/>
      <Quilt/>
      <path d="M-27-2q0 16 20 16M27-2q0 16-20 16" fill="none" stroke="#efe6d2" stroke-width="11"/>
      <path d="M-5 14h10" stroke="#e3ac85" stroke-width="11"/>
    </g>
    <Head is_awake={is_awake}/>
    if is_awake {
      <path d="M-30-62l-8-10M0-74v-12M30-62l8-10" stroke="#ffd98a" stroke-width="4"/>
    } else {
      for i in 0..3 {
        <text
          class="snore"
          style.animation-delay="{i * 500}ms"
          x={24 + i * 13}
          y={-50 - i * 13}
          font-size={15 + i * 4}
          fill="#f6efdf"
        >
          "z"
        </text>
      }
    }
  </g>
}

view Quilt() {
  <rect x="-35" y="6" width="70" height="44" rx="9" fill="#4f8189"/>
  <path
    d="M-32 16h64M-19 29h45M-32 42h64"
    stroke="#e2b659"
    stroke-width="12"
    stroke-dasharray="12.8"
    stroke-linecap="butt"
  />
}

view Head(is_awake: Bool) {
  <g transform={if is_awake { "translate(0 -32)" } else { "translate(4 -27) rotate(16)" }}>
    <circle cy="-23" r="9" fill="#c9c9d2"/>
    <circle cy="-3" r="20" fill="#dedee4"/>
    <path d="M-16-2q10-2 16-10q6 8 16 10a16 19 0 0 1-32 0" fill="#edbb96"/>
    <path d="M-10 8h0M10 8h0" stroke="#e2937c" stroke-width="6"/>
    if is_awake {
      <path d="M-6 1v1M6 1v1M0 10v1.5" stroke="#4a2c22" stroke-width="4"/>
    } else {
      <path
        d="M-10 2q3.5 3 7 0M3 2q3.5 3 7 0M-2 11h4"
        fill="none"
        stroke="#4a2c22"
        stroke-width="1.5"
      />
    }
  </g>
}

pub view Pan(at: Vector) {
  <g class="pan" transform={place(at)} fill="none">
    <circle cx="4" cy="6" r="32" fill="#0a0c1866"/>
    <path
      d="M-10-29v-9h20v9M-10 29v9h20v-9"
      stroke="#e0b25c"
      stroke-width="4"
      stroke-linejoin="round"
    />
    <circle r="30" fill="#a94f28" stroke="#f2a06a" stroke-width="4"/>
    <circle r="21" fill="#cf7040"/>
    <path d="M-14-5a15 15 0 0 1 10-9" stroke="#ffdcbc" stroke-width="3" stroke-linecap="round"/>
  </g>
}

// `rise` is a percentage, and the dough bulges out from under the lid as it grows.
pub view Bowl(at: Vector, coins: [Hour], rise: F64 = 0.0, has_lid: Bool = true) {
  <g class="bowl" transform={place(at)}>
    <circle cx="4" cy="6" r="41" fill="#0a0c1866"/>
    <circle r="38" fill="#3f6fa8" stroke="#e9eef5" stroke-width="5"/>
    <circle r={26.0 + rise * 0.13} fill="#f4e3bd"/>
    if has_lid {
      <LidFace coins={coins}/>
    } else {
      for i in 1..9 {
        <circle
          transform={place(Vector.toward(i * 137) * F64(4 + i * 3))}
          r={2 + i % 3}
          fill="#dcc28c"
        />
      }
    }
  </g>
}
