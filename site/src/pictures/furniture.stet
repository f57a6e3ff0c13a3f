// The furniture from above. Each drawing is centered on the origin.
import ../rules/geometry { Shape, Vector }
import ../rules/kitchen { Fixture }
import ./svg { place }

const box_labels = [
  "CLOCK", "TINS", "JARS", "BOOKS", "SIEVES", "APRONS", "CUPS", "RYE", "KEEP", "PHOTOS", "MISC",
  "SCALES", "RADIO", "WHISKS", "LINEN", "TILL",
]

const jar_colors: List<Literal> = ["#c9714b", "#d9b45b", "#7f9f7a", "#d8d2c4", "#9a5a6a"]

pub view Furniture(fixture: Fixture) {
  <g transform={place(fixture.shape.center())}>
    match fixture.thing {
      :oven => <Oven/>
      :worktable => <Worktable/>
      :sack => <Sack radius={fixture.shape.extent().x / 2.0}/>
      :mixer => <Mixer/>
      :dresser => <Dresser/>
      :rack => <Rack/>
      :cat => <Cat/>
      // These have views of their own.
      :wall | :box | :chair | :bowl | :pan => {}
    }
  </g>
}

view Slab(size: Vector, color: Literal, edge: Literal) {
  <g transform={place(size * -0.5)}>
    <rect x="4" y="6" width={size.x} height={size.y} rx="5" fill="#0a0c1866"/>
    <rect width={size.x} height={size.y} rx="3" fill={color} stroke={edge} stroke-width="2"/>
  </g>
}

// `number` chooses what's written on the box.
pub view Carton(shape: Shape, number: Size) {
  live label = box_labels[number % box_labels.size]
  live half = shape.extent().x / 2.0 - 1.0

  <g class="carton" transform={place(shape.center())}>
    <Slab size={shape.extent()} color="#a98052" edge="#76552f"/>
    <rect
      x={-@half}
      y="-10"
      width={2.0 * @half}
      height={shape.extent().y / 2.0 + 9.0}
      fill="#9c7447"
    />
    <path d="M{-@half} -10H{@half}" stroke="#d2b584" stroke-width="13"/>
    <path d="M{-@half} -10H{@half}" stroke="#76552f88"/>
    <text
      y="21"
      transform="rotate({@label.size % 3 * 3 - 4})"
      text-anchor="middle"
      font-size="14"
      font-weight="700"
      fill="#3d2a17"
    >
      {@label}
    </text>
  </g>
}

view Oven() {
  <Slab size={Vector(190, 110)} color="#74403a" edge="#46262a"/>
  <g stroke="#46262a" stroke-width="2">
    for row in 0..5 {
      <path d="M-95 {row * 22 - 55}h190"/>
      <path d="M{row % 2 * 19 - 77} {row * 22 - 44}H95" stroke-width="22" stroke-dasharray="2 36"/>
    }
  </g>
  <path d="M-56 55v-14a56 50 0 0 1 112 0v14z" fill="#1c1216" stroke="#a8695a" stroke-width="7"/>
  <g class="embers">
    <ellipse cy="38" rx="52" ry="36" fill="url(#glow)"/>
    for i in 0..7 {
      <circle
        cx={i * 12 - 36}
        cy={43 - i % 2 * 6}
        r={5 + i % 3}
        fill="hsl({14 + i * 13 % 28} 95% 58%)"
      />
    }
  </g>
}

view Worktable() {
  <Slab size={Vector(220, 100)} color="#8d6544" edge="#5a3d27"/>
  <path d="M-110 -25h220M-110 0h220M-110 25h220" stroke="#5a3d2788" stroke-width="1.5"/>
  <path d="M-85 -8q10-28 50-22t42 26q-4 30-48 30t-44-34" fill="#f6efdf44"/>
  for x in [38, 80] {
    <g transform="translate({x} {x - 60})" stroke="#a07c48" stroke-width="2" fill="#dfc592">
      <circle r="21"/><circle r="14"/><circle r="7"/>
    </g>
  }
}

view Sack(radius: F64) {
  <circle cx="4" cy="6" r={radius} fill="#0a0c1866"/>
  <circle r={radius - 1.0} fill="#b5a27f" stroke="#7d6c4f" stroke-width="2"/>
  <circle r={radius - 6.0} fill="none" stroke="#7d6c4f" stroke-dasharray="4 4"/>
  <circle r={radius - 11.0} fill="#efe8d8"/>
  <path d="M-10 4q8-12 20-4" fill="none" stroke="#cfc5ae" stroke-width="3" stroke-linecap="round"/>
}

view Mixer() {
  <circle cx="4" cy="6" r="42" fill="#0a0c1866"/>
  <circle r="40" fill="#67708a" stroke="#b7bfd1" stroke-width="5"/>
  <rect
    x="-16"
    y="-44"
    width="32"
    height="58"
    rx="15"
    transform="rotate(45)"
    fill="#7fb0a3"
    stroke="#47756b"
    stroke-width="2"
  />
  <circle r="6" fill="#dfe5ee"/>
}

view Dresser() {
  <Slab size={Vector(230, 56)} color="#4f7078" edge="#30474e"/>
  for i in 0..7 {
    <circle
      cx={i * 31 - 93}
      cy={i % 2 * 10 - 5}
      r={10 + i % 3}
      fill={jar_colors[i % jar_colors.size]}
      stroke="#ffffff55"
      stroke-width="3"
    />
  }
}

view Rack() {
  <Slab size={Vector(180, 50)} color="#2a2f44" edge="#97a0b8"/>
  <path d="M-82 0H88" stroke="#97a0b8" stroke-width="50" stroke-dasharray="2 9"/>
}

view Cat() {
  <circle cx="3" cy="5" r="28" fill="#0a0c1866"/>
  <g class="breathing" stroke-linecap="round">
    <circle r="26" fill="#d98b45"/>
    <path d="M2-25l-1 11M14-20l-6 9M23-9l-10 4M24 5l-10-1" stroke="#a85f27" stroke-width="4"/>
    <path d="M21 13q-12 17-34 10" fill="none" stroke="#f0b877" stroke-width="9"/>
    <path d="M-25-4l-2-16 13 7 11-6 3 15z" fill="#b96d2e"/>
    <ellipse cx="-13" cy="1" rx="15" ry="13" fill="#eba55f"/>
    <path d="M-22 0q3 3 6 0M-10 0q3 3 6 0M-14 6h2" fill="none" stroke="#5c3315" stroke-width="1.6"/>
  </g>
}
