// The utensils that are still unpacked, and the buttons for the one that's selected.
import icons { Icon }
import ../pictures/utensils { UtensilPicture }
import ../rules/forecast
import ../rules/nights { Utensil }
import ./hand
import ./setup

pub table purpose(utensil: Utensil) -> Str {
  :spoon => "Scoops the lid up and sends it down the handle."
  :board => "Stands on its edge, for the lid to bounce off."
  :pin   => "Spins the lid on, faster and straight for a while."
  :towel => "Slows the lid, for a softer knock."
}

pub view Drawer() {
  <section class="drawer">
    <h2>"Lay out a route to the pan"</h2>
    <div class="slots">
      for utensil in Utensil.all { <Slot utensil={utensil}/> }
    </div>
    <div class="tools" tabindex="-1">
      if hand.selected is some(piece) {
        <p>{purpose(piece.utensil)}</p>
        <button
          class="icon"
          aria-label="Turn left"
          data-tip="Turn left"
          data-tip-keys="Q"
          on.click={hand.turn(-5)}
        >
          <Icon name={icons.rotate_ccw}/>
        </button>
        <button
          class="icon"
          aria-label="Turn right"
          data-tip="Turn right"
          data-tip-keys="E"
          on.click={hand.turn(5)}
        >
          <Icon name={icons.rotate_cw}/>
        </button>
        <button
          class="icon"
          aria-label="Put it back"
          data-tip="Put it back"
          on.click={hand.put_back()}
        >
          <Icon name={icons.x}/>
        </button>
      } else if not forecast.has_chalk_line(hand.preview_roll) {
        <p>"There’s no route until the lid can roll away from the bowl."</p>
      } else if Utensil.all.all(utensil => setup.current.in_drawer(utensil) == 0) {
        <p>"The drawer is empty. Choose a utensil on the floor to move it or turn it."</p>
      } else {
        <p>"Drag a utensil onto the dotted line, and turn it by its gold knob."</p>
      }
    </div>
  </section>
}

view Slot(utensil: Utensil) {
  var was_dragged = false
  live left = setup.current.in_drawer(utensil)
  live is_packed = setup.current.night.unpacked(utensil) == 0

  fn press(event: PointerEvent) {
    @was_dragged = false
    hand.grab_from_drawer(utensil, event)
  }

  fn move(event: PointerEvent) {
    is_inside = 0.0 <= event.x <= event.width and 0.0 <= event.y <= event.height
    if not is_inside { @was_dragged = true }
    hand.drag(event)
  }

  // The browser also sends a click at the end of a drag. One from the keyboard has no count.
  fn click(event: PointerEvent) {
    if event.click_count == 0 or not @was_dragged { hand.lay_out(utensil) }
  }

  <button
    class="plain slot"
    aria-label="Lay out a {utensil.label}"
    disabled={@left == 0}
    on.click={click(event)}
    on.pointerdown={press(event)}
    on.pointermove={move(event)}
    on.pointerup={hand.release(event)}
    on.pointercancel={hand.cancel()}
  >
    <svg viewBox="-70 -40 140 80" aria-hidden="true">
      <g transform="rotate(-12)"><UtensilPicture utensil={utensil}/></g>
    </svg>
    {utensil.label}
    <small>
      if @is_packed { "packed" } else { "{@left} left" }
    </small>
  </button>
}
