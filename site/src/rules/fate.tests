import ./arrangement { Arrangement, Plan }
import ./coins { Hour }
import ./nights { Night }

fn fate_with(night: Night, coins: List<Hour>) -> Fate {
  fate_of(roll.run(Arrangement(night, plan: Plan { coins })))
}

// On Friday there's a box just north of the bowl, and on Wednesday the oven is just west of it.
test fate_with {
  :monday, [3, 9]       => :balanced
  :friday, [12]         => :fell_back(:fixture(:box))
  :wednesday, [9]       => :wedged
  :monday, [2, 2, 4]    => :missed
  :monday, [2, 2, 2, 3] => :knocked(76)
}
