// A loaf, cut open and standing on the origin. One unit is one millimeter.
import ../rules/dough { Loaf, Verdict }
import ../rules/geometry { Vector }

data Look { half_width: F64, crust: Literal, crumb: Literal, holes: Literal, hole_size: F64 }

// A young loaf is tight and pale, and one that has gone over spreads and turns gray.
fn look_of(verdict: Verdict) -> Look {
  match verdict {
    :early => Look {
      half_width: 72.0,
      crust: "#d6ac6e",
      crumb: "#ecdcb6",
      holes: "#cdb683",
      hole_size: 0.4,
    }
    :peak => Look {
      half_width: 105.0,
      crust: "#9a4f1c",
      crumb: "#fbefd0",
      holes: "#dcbd82",
      hole_size: 1.35,
    }
    :late => Look {
      half_width: 130.0,
      crust: "#a88f6c",
      crumb: "#ddd3bd",
      holes: "#b8aa8c",
      hole_size: 0.65,
    }
  }
}

pub fn outline(loaf: Loaf) -> Text {
  side = look_of(loaf.verdict()).half_width
  top = -F64(loaf.height())
  "M0 {top}C{side * 0.55} {top} {side} {top * 0.6} {side} {top * 0.22}Q{side} 0 {side * 0.65} 0"
    + "H{-side * 0.65}Q{-side} 0 {-side} {top * 0.22}C{-side} {top * 0.6} {-side * 0.55} {top} 0 {top}"
}

pub view Crust(loaf: Loaf) {
  live look = look_of(loaf.verdict())

  <path class="crust" d={outline(loaf)} fill={@look.crust}/>
  <path d={outline(loaf)} fill={@look.crumb} transform="translate(0 -3) scale(0.93 0.9)"/>
}

pub view LoafPicture(loaf: Loaf) {
  live look = look_of(loaf.verdict())
  live height = F64(loaf.height())

  <ellipse rx={@look.half_width + 6.0} ry="5" fill="#3a1f0c44"/>
  if loaf.verdict() == :peak {
    // Only a loaf that's caught at its peak opens an ear.
    <path
      class="ear"
      transform="translate(0 {-@height})"
      d="M0 0q34-1 60 6q-9 4-12 11q16 6 27 25l-70-14z"
      fill={@look.crust}
    />
  }
  <Crust loaf={loaf}/>
  for i in 1..80 {
    spot = Vector.toward(i * 137 + i * i % 23) * (F64(i) / 80.0).sqrt()
    size = F64(1 + i * i * 7 % 11 % 5) * @look.hole_size
    <ellipse
      class="hole"
      cx={spot.x * @look.half_width * (0.78 + 0.16 * spot.y)}
      cy={@height * (0.38 * spot.y - 0.47)}
      rx={size * @look.half_width / 110.0}
      ry={size * @height / 110.0}
      fill={@look.holes}
    />
  }
}

pub view Rosette() {
  <g class="rosette">
    <path d="M-18 10l-12 62 18-10 12 14 2-60zM18 10l14 58-18-8-11 13-5-58z" fill="#27487a"/>
    <circle
      r="33"
      fill="#3f6fa8"
      stroke="#3f6fa8"
      stroke-width="13"
      stroke-dasharray="0 12.96"
      stroke-linecap="round"
    />
    <circle r="24" fill="#f5c95f"/>
    <path d="M0-16l5 10 11 2-8 8 2 11-10-5-10 5 2-11-8-8 11-2z" fill="#9a4f1c"/>
  </g>
}
