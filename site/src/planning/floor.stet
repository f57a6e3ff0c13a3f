// The kitchen floor while it's being arranged.
import ../pictures/cast { Baker, Bowl, Pan }
import ../pictures/room { Room }
import ../pictures/svg { points }
import ../rules/forecast
import ../rules/kitchen
import ../rules/roll
import ./setup

pub view Floor() {
  live night = setup.current.night
  live room = kitchen.on(@night)
  live chalk = forecast.chalk_line(roll.run(setup.current))

  <svg
    id="floor"
    viewBox="0 0 {kitchen.width} {kitchen.height}"
    role="group"
    aria-label="The kitchen floor"
  >
    <Room night={@night}/>
    <Pan at={@room.pan}/>
    <Baker at={@room.chair}/>
    <Bowl at={@room.bowl} coins={setup.current.coins}/>
    <polyline class="chalk" points={points(@chalk)}/>
  </svg>
}
