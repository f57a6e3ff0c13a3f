// The keyboard shortcuts.
import widgets/shortcuts { Command }
import ./planning/hand
import ./planning/setup

pub type Shortcut = turn_left | turn_right | put_back | let_go | undo

pub const while_planning: List<Command<Shortcut>> = [
  Command { id: Shortcut.turn_left, label: "Turn the utensil left", keys: "q" },
  Command { id: Shortcut.turn_right, label: "Turn the utensil right", keys: "e" },
  Command { id: Shortcut.put_back, label: "Put it back in the drawer", keys: "backspace" },
  Command { id: Shortcut.let_go, label: "Call off a drag", keys: "escape" },
  Command { id: Shortcut.undo, label: "Undo", keys: "mod+z" },
]

var listener = shortcuts.Listener()

// Every shortcut calls off a drag, since it may remove the piece that would have heard the drop.
pub fn press(event: KeyEvent) {
  shortcut = @listener.press(event, while_planning) else return
  hand.cancel()
  match shortcut {
    :turn_left => hand.turn(-5)
    :turn_right => hand.turn(5)
    :put_back => hand.put_back()
    :let_go => {}
    :undo => setup.take_back()
  }
}
