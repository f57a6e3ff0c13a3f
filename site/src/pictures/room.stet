// The kitchen from above, without anything that moves.
import ../rules/geometry { Shape }
import ../rules/kitchen { height, wall, width }
import ../rules/nights { Night }
import ./furniture { Carton, Furniture }
import ./svg { place }

pub view Room(night: Night) {
  live room = kitchen.on(night)

  <defs>
    <radialGradient id="glow">
      <stop offset="0" stop-color="#ffb257" stop-opacity="0.5"/>
      <stop offset="0.5" stop-color="#ff9c47" stop-opacity="0.17"/>
      <stop offset="1" stop-color="#ff9c47" stop-opacity="0"/>
    </radialGradient>
    <linearGradient id="moonbeam" x2="0" y2="1">
      <stop offset="0" stop-color="#cfe0ff" stop-opacity="0.24"/>
      <stop offset="1" stop-color="#cfe0ff" stop-opacity="0.04"/>
    </linearGradient>
  </defs>
  <Flagstones/>
  if night == :monday { <Rug/> }
  for i, shape in kitchen.bare_patches(night) key i { <BarePatch shape={shape}/> }
  <path
    fill="url(#moonbeam)"
    d="M455 50h58l42 105h-68zM521 50h58l54 105h-68zM490 165h69l46 115h-80zM569 165h69l59 115h-80z"
  />

  // The oven's glow shrinks as it cools through the week.
  <circle cx="120" cy="140" r={270 - 25 * Int(night)} fill="url(#glow)"/>
  <circle cx={@room.chair.x} cy={@room.chair.y} r="230" fill="url(#glow)" opacity="0.75"/>
  <Walls/>
  for i, fixture in @room.fixtures key i { <Furniture fixture={fixture}/> }
  for i, box in @room.fixtures.filter(it => it.thing == :box) key i {
    <Carton shape={box.shape} number={i}/>
  }
}

view Flagstones() {
  <rect width={width} height={height} fill="#20263b"/>
  for row in 0..8 {
    for column in 0..9 {
      <rect
        x={column * 124 - row % 2 * 62}
        y={row * 78}
        width="121"
        height="75"
        rx="5"
        fill="hsl({224 + (row * 5 + column * 3) % 4 * 3} 25% {22 + (row * 7 + column * column) % 3}%)"
      />
    }
  }
}

view Walls() {
  <rect
    x={wall / 2}
    y={wall / 2}
    width={width - wall}
    height={height - wall}
    fill="none"
    stroke="#121627"
    stroke-width={wall}
  />
  <rect
    x={wall}
    y={wall}
    width={width - 2 * wall}
    height={height - 2 * wall}
    fill="none"
    stroke="#4b5478"
    stroke-width="2"
  />
  <path d="M445 8h62v12h-62zM513 8h62v12h-62z" fill="#a9c2f0"/>
}

view Rug() {
  <g transform="translate(520 300)" opacity="0.4" fill="none" stroke-width="9">
    <ellipse rx="150" ry="82" fill="#6d3f4a"/>
    <ellipse rx="134" ry="68" stroke="#a8765a" stroke-dasharray="12 4"/>
    <ellipse rx="106" ry="46" stroke="#47687a" stroke-dasharray="12 4"/>
    <ellipse rx="76" ry="24" stroke="#a8765a" stroke-dasharray="12 4"/>
  </g>
}

view BarePatch(shape: Shape) {
  live size = shape.extent()

  <rect
    class="bare-patch"
    transform={place(shape.center() - @size * 0.5)}
    width={@size.x}
    height={@size.y}
    rx={if shape is :rod(_, _, radius) { radius } else { 4.0 }}
    fill="#ffffff0a"
    stroke="#ffffff14"
    stroke-width="2"
  />
}
