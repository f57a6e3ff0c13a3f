// The arrangement that the player is working on.
import extra/undo
import ../rules/arrangement { Arrangement }
import ../rules/coins { Hour }
import ../saved

pub var current = saved.week.arrangement(saved.week.tonight())
var history = undo.History<Arrangement>.new()

pub live can_undo = @history.can_undo()

pub fn open(arrangement: Arrangement) {
  @current = arrangement
  @history.clear()
}

// Every edit goes through here, and is one step for Undo.
pub fn change_to(next: Arrangement) {
  if next == @current { return }
  @history.record(@current)
  @current = next
  saved.keep_plan(next)
}

pub fn take_back() {
  if @history.undo(edit @current) { saved.keep_plan(@current) }
}

pub fn clear() { change_to(Arrangement(@current.night)) }

pub fn add_coin(hour: Hour) {
  var next = copy @current
  next.add_coin(hour)
  change_to(next)
}

pub fn remove_coin(hour: Hour) {
  var next = copy @current
  next.remove_coin(hour)
  change_to(next)
}
