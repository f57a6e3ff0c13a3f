// The camera over the kitchen, for the live roll and its replay.
import ../pictures/cast { Baker, Bowl, Pan }
import ../pictures/lid { RollingLid }
import ../pictures/room { Room }
import ../pictures/svg { place, points }
import ../pictures/utensils { UtensilPicture, placement }
import ../rules/dough
import ../rules/kitchen
import ../rules/roll { Clatter, Roll, seconds_of }
import ./programme { Programme, Shot }

const ring_seconds = 0.6

pub view FloorCamera(programme: Programme, shot: Shot) {
  live room = kitchen.on(programme.arrangement.night)
  live coins = programme.arrangement.coins
  live frame = shot.frame()
  live daylight = ((shot.clock - 350.0) / 130.0).clamp(0.0, 1.0)

  <svg
    viewBox="{@frame.0.x} {@frame.0.y} {@frame.1.x} {@frame.1.y}"
    role="img"
    aria-label="The kitchen from above"
  >
    <Room night={programme.arrangement.night}/>
    <Pan at={@room.pan}/>
    <Baker at={@room.chair} is_awake={shot.is_awake}/>
    <Bowl
      at={@room.bowl}
      coins={@coins}
      rise={dough.rise(programme.arrangement.night.peak, shot.clock)}
      has_lid={shot.rolled is none}
    />
    for i, piece in programme.arrangement.pieces key i {
      <g transform={placement(piece)}><UtensilPicture utensil={piece.utensil}/></g>
    }
    if shot.rolled is some(rolled) {
      <polyline
        class="trail"
        class.traced={shot.segment == :replay}
        points={points(programme.roll.trail(rolled))}
      />
      for i, clatter in programme.roll.clatters key i { <Ring clatter={clatter} rolled={rolled}/> }
      <RollingLid roll={programme.roll} rolled={rolled} coins={@coins}/>
    }
    <rect width={kitchen.width} height={kitchen.height} fill="#ffd9a0" opacity={0.25 * @daylight}/>
  </svg>
}

// A noise, drawn as ripples.
view Ring(clatter: Clatter, rolled: F64) {
  live age = (rolled - seconds_of(clatter.tick)) / ring_seconds
  live reach = if clatter.struck == :fixture(:pan) { 150.0 } else { 45.0 }

  if 0.0 <= @age < 1.0 {
    <g
      transform={place(clatter.at)}
      fill="none"
      stroke="#ffe6b0"
      stroke-width="2.5"
      opacity={1.0 - @age}
    >
      <circle r={12.0 + @reach * @age}/>
      <circle r={6.0 + 0.6 * @reach * @age}/>
    </g>
  }
}
