// The lid from above, on the bowl or on the move.
import ../rules/coins { Hour, hours }
import ../rules/geometry { Vector }
import ../rules/roll { Roll }
import ./svg { place }

// The direction of one of the lid's marks.
pub fn toward_hour(hour: Hour) -> Vector { Vector.toward(hour * 30 - 90) }

pub view LidFace(coins: [Hour]) {
  <circle r="30" fill="#e8edf0" stroke="#27487a" stroke-width="3"/>
  <circle r="5" fill="#27487a"/>
  for hour in hours.filter(it => coins.has(it)) {
    <circle
      transform={place(toward_hour(hour) * 20.0)}
      r="6.5"
      fill="#f0bd4a"
      stroke="#9c6c14"
      stroke-width="1.5"
    />
  }
}

// On its edge the lid looks narrow. Once it stops, it wobbles down flat.
pub view RollingLid(roll: Roll, rolled: F64, coins: [Hour]) {
  (some(pose), some(rest)) = (roll.pose_at(rolled), roll.rest) else return
  fallen = ((rolled - roll.seconds()) / 1.2).clamp(0.0, 1.0)
  at = pose.at.mix(rest, fallen.sqrt())
  turn = pose.heading.degrees() + 900.0 * fallen * fallen
  spin = 480.0 * min(rolled, roll.seconds())

  <g class="lid" transform={place(at, degrees: turn)}>
    <ellipse cy="5" rx="26" ry={12.0 + 13.0 * fallen} fill="#0a0c1877"/>
    <g transform="scale(0.8 {0.34 + 0.46 * fallen}) rotate({spin.round()})">
      <LidFace coins={coins}/>
    </g>
  </g>
}
