// What the player is told before pressing Play. It's all true, but it's never the whole story.
import ./coins { CoinCount, lift_time }
import ./dough { Knock, Peak, bake, faintest_knock, minutes_to_stir, peak_margin }
import ./geometry { Vector }
import ./roll { Roll }

const chalk_ticks = 90
const dot_spacing = 12.0

// The middle three say what kind of knock would wake her at the peak.
pub type Outlook = too_soon | faint | gentle | firm | too_late

pub table asks_for(prospect: Outlook, knock: Knock) -> Bool {
  :faint  | 10..=30  => true
  :gentle | 31..=70  => true
  :firm   | 71..=100 => true
  _       | _        => false
}

pub fn outlook(peak: Peak, coins: CoinCount) -> Outlook {
  claim (result == :too_soon) == (bake(peak, coins, faintest_knock).verdict() == :early)
  claim (result == :too_late) == (bake(peak, coins, 100).verdict() == :late)

  // Nobody is talked out of a number of coins that could have won.
  claim if result == :too_soon or result == :too_late {
    every knock: Knock { bake(peak, coins, knock).verdict() != :peak }
  }

  // Otherwise, some knock of the kind that it asks for wins.
  claim result == :too_soon or result == :too_late or any knock: Knock {
    asks_for(result, knock) and bake(peak, coins, knock).verdict() == :peak
  }

  minutes_to_spare = peak - lift_time(coins)
  if minutes_to_spare > minutes_to_stir(faintest_knock) + peak_margin { return :too_soon }
  if minutes_to_spare < -peak_margin { return :too_late }
  if minutes_to_spare > 30 { :faint } else if minutes_to_spare > 10 { :gentle } else { :firm }
}

// The softest and the hardest knocks that win with this many coins.
pub fn winning_knocks(peak: Peak, coins: CoinCount) -> (Knock, Knock)? {
  // A knock wins exactly when it's within the figures.
  claim every knock: Knock {
    (bake(peak, coins, knock).verdict() == :peak)
      == (result is some((softest, hardest)) and softest <= knock <= hardest)
  }

  claim (result is none) == (outlook(peak, coins) is :too_soon | :too_late)

  if outlook(peak, coins) is :too_soon | :too_late { return none }
  var softest: Knock = faintest_knock, hardest: Knock = 100
  while bake(peak, coins, softest).verdict() == :late { softest += 1 }
  while bake(peak, coins, hardest).verdict() == :early { hardest -= 1 }
  (softest, hardest)
}

// The start of the route, as far as a second and a half past the last utensil that it touches.
pub fn chalk_line(roll: Roll) -> List<Vector> {
  if roll.fell_back { return [] }
  last_touch = roll.clatters.last_where(clatter => clatter.struck is :utensil(_))?.tick else 0
  roll.poses[..min(roll.poses.size, last_touch + chalk_ticks)].map(pose => pose.at)
}

// A lid that's wedged where it lands only leaves one dot.
pub fn has_chalk_line(roll: Roll) -> Bool {
  line = chalk_line(roll)
  line.any(point => point.distance_to(line[0]) >= dot_spacing)
}

expect [0, 2, 3, 4, 5].map(coins => outlook(245, coins))
  == [:too_soon, :too_soon, :gentle, :firm, :too_late]

expect [2, 3, 4, 5, 6].map(coins => outlook(260, coins))
  == [:too_soon, :faint, :gentle, :firm, :too_late]

expect chalk_line(Roll {}).is_empty()
