// How a roll ended, as the scorecard and the scorebook give it.
import ./dough { Knock }
import ./kitchen
import ./lid
import ./nights { Night }
import ./roll { Roll }

pub type Ending = knock(Knock) | miss(centimeters: Int) | on_bowl

pub fn ending_of(night: Night, roll: Roll) -> Ending {
  claim match result {
    :knock(knock) => roll.knock == knock
    :miss(_) => roll.knock is none and not roll.poses.is_empty() and not roll.fell_back
    :on_bowl => roll.knock is none and (roll.poses.is_empty() or roll.fell_back)
  }

  if roll.knock is some(knock) { return :knock(knock) }
  if roll.fell_back { return :on_bowl }
  pan = kitchen.on(night).pan
  nearest = roll.poses.map(pose => pose.at.distance_to(pan)).min() else return :on_bowl
  gap = nearest - kitchen.pan_radius - lid.radius
  :miss(gap.ceil().to_int() else panic("the lid left the kitchen"))
}
