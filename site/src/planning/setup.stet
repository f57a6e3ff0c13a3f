// The arrangement that the player is working on. It's read from the saved season, so every tab has
// the same one.
import extra/undo
import ../rules/arrangement { Arrangement }
import ../rules/coins { Hour }
import ../rules/nights { Night }
import ../saved

var night = saved.week.tonight()
pub live current = saved.week.arrangement(@night)
pub live book = saved.week.book(@night)

// The history leads up to `last_made`, which is this tab's latest edit.
var history = undo.History<Arrangement>.new()
var last_made: Arrangement? = none

pub live can_undo = @history.can_undo()

// Undo mustn't reach back into another night, or erase what another tab has done since.
task forget_history {
  restart on @current

  if @last_made != @current { @history.clear() }
}

pub fn open(next: Night) { @night = next }

// Every edit goes through here, and is one step for Undo.
pub fn change_to(next: Arrangement) {
  if next == @current { return }
  @history.record(@current)
  keep(next)
}

pub fn take_back() {
  var earlier = copy @current
  if @history.undo(edit earlier) { keep(earlier) }
}

fn keep(arrangement: Arrangement) {
  @last_made = arrangement
  saved.keep_plan(arrangement)
}

pub fn clear() { change_to(Arrangement(@current.night)) }

pub fn add_coin(hour: Hour) {
  var next = copy @current
  next.add_coin(hour)
  change_to(next)
}

pub fn remove_coin(hour: Hour) {
  var next = copy @current
  next.remove_coin(hour)
  change_to(next)
}
