// How a roll ended, as the scorecard and the scorebook give it.
import ./dough { Knock }
import ./fate { fate_of }
import ./kitchen
import ./lid
import ./nights { Night }
import ./roll { Roll }

pub type Ending = knock(Knock) | miss(centimeters: Int) | on_bowl

pub fn ending_of(night: Night, roll: Roll) -> Ending {
  claim match result {
    :knock(knock) => roll.knock == knock
    :miss(_) => roll.knock is none and not roll.poses.is_empty() and not roll.fell_back
    :on_bowl => roll.knock is none and (roll.poses.is_empty() or roll.fell_back)
  }

  match fate_of(roll) {
    :knocked(knock) => :knock(knock)
    :wedged | :missed => :miss(least_gap_to_pan(night, roll))
    :balanced | :fell_back(_) => :on_bowl
  }
}

fn least_gap_to_pan(night: Night, roll: Roll) -> Int {
  pan = kitchen.on(night).pan
  nearest = roll.poses.map(pose => pose.at.distance_to(pan)).min() else panic("nothing rolled")
  gap = nearest - kitchen.pan_radius - lid.radius
  gap.ceil().to_int() else panic("the lid left the kitchen")
}
