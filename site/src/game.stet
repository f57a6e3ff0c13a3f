// Which stage of which night the page is showing.
import ./coverage/programme { Programme }
import ./planning/setup
import ./rules/arrangement { Arrangement }
import ./rules/geometry { Vector }
import ./rules/nights { Night }

pub type Stage = planning | on_air(Programme) | morning(Programme)

pub var stage = Stage.planning

// Where the lid went on tonight's last run.
pub var track: List<Vector> = []

pub fn open(night: Night) {
  setup.open(Arrangement(night))
  @track = []
  @stage = :planning
}

pub fn play() { @stage = :on_air(Programme(setup.current)) }
pub fn rearrange() { @stage = :planning }

pub fn cut_loaf(programme: Programme) {
  @track = programme.roll.poses.map(pose => pose.at)
  @stage = :morning(programme)
}

pub fn advance() { open(setup.current.night.next() else return) }
