import ./arrangement { Arrangement, Plan }
import ./coins { Hour }

fn ending_with(night: Night, coins: List<Hour>) -> Ending {
  ending_of(night, roll.run(Arrangement(night, plan: Plan { coins })))
}

// The lone coin at 1 misses by 343.4. On Friday the lid falls back off a box.
test ending_with {
  :monday, [3, 3, 3] => :miss(118)
  :monday, [3, 3]    => :miss(43)
  :monday, [2, 2, 2] => :miss(86)
  :monday, [1]       => :miss(344)
  :monday, [3, 3, 4] => :knock(25)
  :monday, []        => :on_bowl
  :monday, [3, 9]    => :on_bowl
  :friday, [12]      => :on_bowl
}

test "a wedged lid has left the bowl, so it has a distance" {
  expect ending_with(:wednesday, [9]) is :miss(_)
}
