// What became of the lid. Whatever tells the player of it matches on this.
import ./dough { Knock }
import ./forecast { has_chalk_line }
import ./roll { Roll, Struck }

// A lid that fell back had no room to land. A wedged one landed, but couldn't roll as far as the
// second dot of the dotted line.
pub type Fate = balanced | fell_back(obstacle: Struck) | wedged | missed | knocked(Knock)

pub fn fate_of(roll: Roll) -> Fate {
  spec is_silent = roll.knock is none
  spec has_landed = not roll.poses.is_empty() and not roll.fell_back
  claim match result {
    :balanced => is_silent and roll.poses.is_empty()
    :fell_back(obstacle) =>
      is_silent and roll.fell_back and roll.clatters.first()?.struck == obstacle
    :wedged | :missed => is_silent and has_landed
    :knocked(knock) => roll.knock == knock
  }

  if roll.knock is some(knock) { return :knocked(knock) }
  if roll.poses.is_empty() { return :balanced }
  if roll.fell_back { return :fell_back(roll.clatters[0].struck) }
  if has_chalk_line(roll) { :missed } else { :wedged }
}
