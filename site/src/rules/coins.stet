// The coins on the lid decide when it lifts, which way it topples and how sharply it curls.

pub const max_coins = 12
pub const minutes_per_coin = 20

// Times are in minutes after midnight. A bare lid lifts at 2:40.
const bare_lift = 160

// The lid is marked like a clock, with twelve toward the top of the kitchen.
pub type Hour = Int where 1 <= it <= 12
pub type CoinCount = Int where 0 <= it <= max_coins

// Each item is one coin, and says which mark it's stacked on.
pub type Coins = List<Hour> where it.size <= max_coins

pub fn lift_time(coins: CoinCount) -> Int {
  claim result == 2 * 60 + 40 + 20 * coins

  bare_lift + minutes_per_coin * coins
}

// How far the rolling lid turns to its right, in millionths of a radian for each unit of floor.
pub fn curl(coins: CoinCount) -> Int { 500 * coins }

// This is the catch: there's no way to buy time without bending the route.
pub proof fn delay_costs_curve(few: CoinCount, many: CoinCount) {
  claim (few < many) == (lift_time(few) < lift_time(many))
  claim (lift_time(few) < lift_time(many)) == (curl(few) < curl(many))
}

// How far east of the lid's middle a mark is, in thousandths of the radius. These are whole
// numbers so that opposite coins cancel exactly, in whatever order they were stacked.
table east_of(hour: Hour) -> Int {
  3       => 1000
  2 or 4  => 866
  1 or 5  => 500
  6 or 12 => 0
  7 or 11 => -500
  8 or 10 => -866
  else    => -1000
}

fn south_of(hour: Hour) -> Int { east_of((hour + 8) % 12 + 1) }

// The coins' pull to the east and to the south. A lid that's balanced has none, and never topples.
pub fn lean(coins: [Hour]) -> (Int, Int)? {
  pull = (coins.sum(east_of), coins.sum(south_of))
  if pull == (0, 0) { none } else { pull }
}

// The mark that's nearest to the way the lid topples.
pub fn topples_toward(coins: [Hour]) -> Hour? {
  (east, south) = try lean(coins)
  hours.max_by(hour => east * east_of(hour) + south * south_of(hour))
}

pub const hours: List<Hour> = [1, 2, 3, 4, 5, 6, 7, 8, 9, 10, 11, 12]

pub fn stack_at(coins: [Hour], hour: Hour) -> Int { coins.count(coin => coin == hour) }
