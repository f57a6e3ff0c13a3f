// The arrangement that the player is working on.
import extra/undo
import ../rules/arrangement { Arrangement, Plan }
import ../rules/coins { Hour }

pub var current = Arrangement(:monday, plan: Plan { coins: [3] })
var history = undo.History<Arrangement>.new()

pub live can_undo = @history.can_undo()

pub fn open(arrangement: Arrangement) {
  @current = arrangement
  @history.clear()
}

// Every edit goes through here, and is one step for Undo.
pub fn change_to(next: Arrangement) {
  if next == @current { return }
  @history.record(@current)
  @current = next
}

pub fn take_back() { @history.undo(edit @current) }
pub fn clear() { change_to(Arrangement(@current.night)) }

pub fn add_coin(hour: Hour) {
  var next = copy @current
  next.add_coin(hour)
  change_to(next)
}

pub fn remove_coin(hour: Hour) {
  var next = copy @current
  next.remove_coin(hour)
  change_to(next)
}
