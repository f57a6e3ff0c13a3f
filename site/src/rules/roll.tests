import ./arrangement { Plan }
import ./coins { Coins, Hour }
import ./nights { Night }
import ./pieces { Angle }

// On Monday the bowl is at (130, 250), with open floor to the east of it.
fn eastward(coin_count: Size, pieces: List<Piece> = []) -> Roll {
  run(Arrangement(:monday, plan: Plan { coins: List.filled(coin_count, Hour(3)), pieces }))
}

fn passing(roll: Roll, x: F64) -> Pose {
  roll.poses.first_where(pose => pose.at.x >= x) else panic("the lid never got that far")
}

test "a balanced lid goes nowhere" {
  expect run(Arrangement(:monday, plan: Plan { coins: [3, 9] })) == Roll {}
}

test "the lid follows a circle to its right, whose radius is 2000 over the number of coins" {
  count = each(1..13)
  radius = 2000.0 / F64(count)
  center = Vector { x: 184.0, y: 250.0 + radius }
  for pose in eastward(count).poses[..45] {
    expect (pose.at.distance_to(center) - radius).abs() < 2.0
  }
}

test "a board turns the lid like a mirror" {
  roll = eastward(1, pieces: [Piece { utensil: :board, x: 300, y: 250, angle: 135 }])
  expect roll.clatters[0].struck == :utensil(:board)

  // It has curled by 2.4° on the way, and what's lost in the bounce flattens it by 1.5°.
  expect (roll.poses[roll.clatters[0].tick].heading.degrees() + 90.9).abs() < 0.2
}

test "a spoon sends the lid off the end of its handle" {
  roll = eastward(1, pieces: [Piece { utensil: :spoon, x: 300, y: 200, angle: 270 }])
  leaving = roll.poses.first_where(pose => pose.at.distance_to(Vector(300, 160)) < 0.001)
  expect leaving?.heading.degrees().round() == -90.0
}

test "a rolling pin speeds the lid up, and straightens it for a while" {
  roll = eastward(4, pieces: [Piece { utensil: :pin, x: 250, y: 250, angle: 90 }])
  expect passing(roll, 260.0).speed > lid.launch_speed
  expect passing(roll, 260.0).heading == passing(roll, 430.0).heading
  expect passing(roll, 260.0).heading != passing(roll, 480.0).heading
}

test "a tea towel slows the lid" {
  roll = eastward(1, pieces: [Piece { utensil: :towel, x: 300, y: 250 }])
  expect passing(roll, 400.0).speed < passing(eastward(1), 400.0).speed - 40.0
  expect roll.clatters.count(it => it.struck == :utensil(:towel)) == 1
}

test "the roll ends at the pan, with the speed that's left as its knock" {
  roll = run(Arrangement(:monday, plan: Plan { coins: [2, 2, 3, 2] }))
  expect roll.clatters.map(it => it.struck) == [:fixture(:pan)]

  // It covers about 610 units, so its speed is near the root of 240² - 2 × 20 × 610, which is 182.
  expect roll.knock == 76
}

data Move { utensil: Utensil, tick: u8, angle: Angle }

// Pieces that are scattered at random are seldom hit, so this lays each one in the lid's way.
fn in_the_way(night: Night, coins: Coins, moves: [Move]) -> Arrangement {
  var arrangement = Arrangement(night, plan: Plan { coins })
  for move in moves {
    if arrangement.in_drawer(move.utensil) == 0 { continue }
    pose = run(arrangement).pose_at(seconds_of(move.tick)) else break
    piece = Piece { utensil: move.utensil, x: 0, y: 0, angle: move.angle }
    arrangement.lay(piece.moved_to(pose.at + piece.direction() * 30.0))
  }

  arrangement
}

test "the order of laying makes no difference" (night: Night, coins: Coins, moves: List<Move>) {
  first = in_the_way(night, coins, moves)
  backward = Plan { coins: coins.reversed(), pieces: first.pieces.reversed() }
  expect run(Arrangement(night, plan: backward)) == run(first)
}

test "the lid stops by itself, and enters nothing solid" (
  night: Night,
  coins: Coins,
  moves: List<Move>,
) {
  roll = run(in_the_way(night, coins, moves))
  expect roll.poses.size < max_ticks
  for fixture in kitchen.on(night).fixtures {
    expect roll.poses.all(pose => fixture.shape.gap(pose.at) > 0.0)
  }
}

test "the cat stops the lid dead" {
  roll = eastward(2)
  expect roll.clatters.map(it => it.struck) == [:fixture(:cat)]
  expect roll.poses.last()?.speed == 0.0 and roll.knock is none
}
