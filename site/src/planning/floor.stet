// The kitchen floor while it's being arranged.
import ../pictures/cast { Baker, Bowl, Pan }
import ../pictures/room { Room }
import ../pictures/slab { SlabPicture }
import ../pictures/svg { points }
import ../pictures/utensils { UtensilPicture, placement }
import ../rules/arrangement { Arrangement }
import ../rules/forecast
import ../rules/geometry { Vector }
import ../rules/kitchen
import ../rules/pieces { Piece, half_length }
import ../rules/roll
import ./finger { knob_offset, knob_radius, knob_reach, outline_of }
import ./hand
import ./setup

pub view Floor() {
  live night = setup.current.night
  live room = kitchen.on(@night)
  live chalk = forecast.chalk_line(hand.preview_roll)
  live chosen = setup.book.chosen_plan()
  live track: List<Vector> = match @chosen {
    some(plan) => roll.run(Arrangement(@night, plan: plan)).poses.map(pose => pose.at)
    none => []
  }

  <svg
    id="floor"
    viewBox="0 0 {kitchen.width} {kitchen.height}"
    role="group"
    aria-label="The kitchen floor"
    on.pointerdown={hand.select(none)}
  >
    <Room night={@night}/>
    <polyline class="track" points={points(@track)}/>
    <Pan at={@room.pan}/>
    <Baker at={@room.chair}/>
    <Bowl at={@room.bowl} coins={setup.current.coins}/>
    for i, piece in setup.current.pieces key i { <Movable piece={piece} number={i + 1}/> }
    if hand.from_drawer is some(piece) {
      <g class.blocked={hand.is_blocked} transform={placement(piece)}>
        <UtensilPicture utensil={piece.utensil}/>
      </g>
    }
    <polyline class="chalk" points={points(@chalk)}/>
  </svg>
}

view Movable(piece: Piece, number: Int) {
  var has_focus = false
  live shown = hand.as_held(piece)
  live reach = half_length(piece.utensil)
  live is_selected = hand.selected == piece

  // An Undo or a removal can put a different piece here without moving the focus.
  task select_while_focused {
    run while @has_focus
    restart on piece

    hand.select(piece)
  }

  <g
    id="piece-{number}"
    class="piece"
    class.blocked={@is_selected and hand.is_blocked}
    transform={placement(@shown)}
    tabindex="0"
    role="button"
    aria-label="Utensil {number}, a {piece.utensil.label}"
    on.focus={@has_focus = true}
    on.blur={@has_focus = false}
    on.keydown={press(event)}
    on.pointerdown={
      if is_finger(event) { hand.grab_by_finger(event) } else { hand.grab_to_carry(piece, event) }
    }
    on.pointermove={hand.drag(event)}
    on.pointerup={hand.release(event)}
    on.pointercancel={hand.cancel()}
  >
    <SlabPicture slab={outline_of(piece.utensil)} class="outline" class.selected={@is_selected}/>
    <path d="M{-@reach} 0H{@reach}" stroke="transparent" stroke-width="32"/>
    <UtensilPicture utensil={piece.utensil}/>
    if @is_selected {
      // The empty handler makes the knob follow the pointer. Its moves bubble up to the piece.
      <g
        class="knob"
        transform="translate({@reach + knob_offset} 0)"
        on.pointerdown={
          if is_finger(event) {
            hand.grab_by_finger(event)
          } else {
            hand.grab_to_turn(piece, event)
          }
        }
        on.pointermove={}
      >
        <circle r={knob_reach} fill="transparent"/>
        <circle r={knob_radius} fill="#f0b450"/>
        <path d="M6 3a6.5 6.5 0 1 1 0-6m1-5v6h-6" fill="none" stroke="#2a1c05" stroke-width="2"/>
      </g>
    }
  </g>
}

// What the browser says was pressed only holds good for a mouse.
fn is_finger(event: PointerEvent) -> Bool { event.touch or event.pen }

fn press(event: KeyEvent) {
  step = if event.shift { 25 } else { 5 }
  match event.key {
    "ArrowLeft" => hand.nudge(Vector(-step, 0))
    "ArrowRight" => hand.nudge(Vector(step, 0))
    "ArrowUp" => hand.nudge(Vector(0, -step))
    "ArrowDown" => hand.nudge(Vector(0, step))
    "Delete" => hand.put_back()
    else => return
  }

  event.prevent_default()
}
