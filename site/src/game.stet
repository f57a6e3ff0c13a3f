// Which stage of which night the page is showing.
import ./coverage/programme { Programme }
import ./planning/setup
import ./rules/arrangement { Arrangement }
import ./rules/nights { Night }

pub type Stage = planning | on_air(Programme)

pub var stage = Stage.planning

pub fn open(night: Night) {
  setup.open(Arrangement(night))
  @stage = :planning
}

pub fn play() { @stage = :on_air(Programme(setup.current)) }
pub fn rearrange() { @stage = :planning }
