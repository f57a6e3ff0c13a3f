import ./arrangement { Plan }
import ./coins { Coins, Hour }
import ./nights { Night }
import ./pieces { Angle }

// On Monday the bowl is at (130, 250), with open floor to the east of it.
fn eastward(coin_count: Size, pieces: List<Piece> = []) -> Roll {
  run(Arrangement(:monday, plan: Plan { coins: List.filled(coin_count, Hour(3)), pieces }))
}

fn passing(roll: Roll, x: F64) -> Pose {
  roll.poses.first_where(pose => pose.at.x >= x) else panic("the lid never got that far")
}

test "a balanced lid goes nowhere" {
  expect run(Arrangement(:monday, plan: Plan { coins: [3, 9] })) == Roll {}
}

test "the lid follows a circle to its right, whose radius is 2000 over the number of coins" {
  count = each(1..13)
  radius = 2000.0 / F64(count)
  center = Vector { x: 184.0, y: 250.0 + radius }
  for pose in eastward(count).poses[..45] {
    expect (pose.at.distance_to(center) - radius).abs() < 2.0
  }
}

test "a board turns the lid like a mirror" {
  roll = eastward(1, pieces: [Piece { utensil: :board, x: 300, y: 250, angle: 135 }])
  expect roll.clatters[0].struck == :utensil(:board)

  // It has curled by 2.4° on the way, and what's lost in the bounce flattens it by 1.5°.
  expect (roll.poses[roll.clatters[0].tick].heading.degrees() + 90.9).abs() < 0.2
}

test "a spoon sends the lid off the end of its handle" {
  roll = eastward(1, pieces: [Piece { utensil: :spoon, x: 300, y: 200, angle: 270 }])
  leaving = roll.poses.first_where(pose => pose.at.distance_to(Vector(300, 160)) < 0.001)
  expect leaving?.heading.degrees().round() == -90.0
}

test "a spoon's handle doesn't catch the lid" {
  expect eastward(1, pieces: [Piece { utensil: :spoon, x: 300, y: 260, angle: 270 }]) == eastward(1)
}

test "a rolling pin does nothing when the lid comes back over it" {
  pin = Piece { utensil: :pin, x: 300, y: 250, angle: 90 }
  roll = eastward(1, pieces: [pin, Piece { utensil: :board, x: 400, y: 250, angle: 90 }])
  expect roll.clatters[..2].map(it => it.struck) == [:utensil(:pin), :utensil(:board)]

  way_back = roll.poses[roll.clatters[1].tick..]
  expect way_back.any(pose => pin.shape().gap(pose.at) < 0.0)
  for i in 1..way_back.size { expect way_back[i].speed < way_back[i - 1].speed }
}

test "a rolling pin speeds the lid up, and straightens it for a while" {
  roll = eastward(4, pieces: [Piece { utensil: :pin, x: 250, y: 250, angle: 90 }])
  expect passing(roll, 260.0).speed > lid.launch_speed
  expect passing(roll, 260.0).heading == passing(roll, 430.0).heading
  expect passing(roll, 260.0).heading != passing(roll, 480.0).heading
}

test "a tea towel slows the lid" {
  roll = eastward(1, pieces: [Piece { utensil: :towel, x: 300, y: 250 }])
  expect passing(roll, 400.0).speed < passing(eastward(1), 400.0).speed - 40.0
  expect roll.clatters.count(it => it.struck == :utensil(:towel)) == 1
}

test "the roll ends at the pan, with the speed that's left as its knock" {
  roll = run(Arrangement(:monday, plan: Plan { coins: [2, 2, 3, 2] }))
  expect roll.clatters.map(it => it.struck) == [:fixture(:pan)]

  // It covers about 610 units, so its speed is near the root of 240² - 2 × 20 × 610, which is 182.
  expect roll.knock == 76
}

test "a lid that drops onto the pan off the armchair gives it the faintest knock" {
  roll = sound_roll(:monday, [12, 4], [Piece { utensil: :towel, x: 320, y: 210, angle: 240 }])
  expect roll.clatters.map(it => it.struck) is [.., :fixture(:chair), :fixture(:pan)]
  expect roll.poses.last() is some(last) and last.speed < 12.0
  expect roll.knock == 10
}

test "a lid that a spoon carries against the pan rings it" {
  roll = sound_roll(
    :monday,
    [3, 3, 3],
    [
      Piece { utensil: :spoon, x: 745, y: 535, angle: 270 },
      Piece { utensil: :spoon, x: 780, y: 385, angle: 10 },
    ],
  )
  expect roll.clatters.map(it => it.struck) == [:utensil(:spoon), :utensil(:spoon), :fixture(:pan)]
}

data Move { utensil: Utensil, tick: u8, angle: Angle }

// Pieces that are scattered at random are seldom hit, so this lays each one in the lid's way.
fn in_the_way(night: Night, coins: Coins, moves: [Move]) -> Arrangement {
  var arrangement = Arrangement(night, plan: Plan { coins })
  for move in moves {
    if arrangement.in_drawer(move.utensil) == 0 { continue }
    pose = run(arrangement).pose_at(seconds_of(move.tick)) else break
    piece = Piece { utensil: move.utensil, x: 0, y: 0, angle: move.angle }
    arrangement.lay(piece.moved_to(pose.at + piece.direction() * 30.0))
  }

  arrangement
}

test "the order of laying makes no difference" (night: Night, coins: Coins, moves: List<Move>) {
  first = in_the_way(night, coins, moves)
  backward = Plan { coins: coins.reversed(), pieces: first.pieces.reversed() }
  expect run(Arrangement(night, plan: backward)) == run(first)
}

test "the lid stops by itself, and enters nothing solid" (
  night: Night,
  coins: Coins,
  moves: List<Move>,
) {
  expect_sound_roll(in_the_way(night, coins, moves))
}

// The lid's middle stays 7 units clear and no step is 14 long, so it can't cross anything between
// two ticks either.
fn expect_sound_roll(arrangement: Arrangement) {
  (roll, room) = (run(arrangement), kitchen.on(arrangement.night))
  expect roll.poses.size < max_ticks
  for i in 1..roll.poses.size {
    expect roll.poses[i - 1].at.distance_to(roll.poses[i].at) < 14.0
  }

  // The pan rings once, as the lid ends its roll against it, or not at all.
  at_pan = roll.clatters.filter(it => it.struck == :fixture(:pan))
  expect at_pan.size == if roll.knock is none { 0 } else { 1 }
  expect at_pan.all(it => it.tick == roll.poses.size - 1 and it.at.distance_to(room.pan) < 46.0)
  expect roll.poses.count(pose => pose.at.distance_to(room.pan) < 46.0) <= at_pan.size

  start = roll.poses.first()?.at else return
  (some(end), some(rest)) = (roll.poses.last()?.at, roll.rest) else panic("it never lay down")
  expect (rest.distance_to(room.bowl) < 40.0) == roll.fell_back
  if roll.fell_back {
    expect roll.knock is none and roll.poses.all(pose => pose.at.distance_to(room.bowl) < 40.0)
  } else {
    expect roll.poses.all(pose => pose.at.distance_to(room.bowl) >= 40.0 + 7.0)
  }

  boards = arrangement.pieces.filter(it => it.utensil == :board).map(it => it.shape())
  for shape in room.fixtures.filter(it => it.thing != :bowl).map(it => it.shape) + boards {
    expect roll.poses.all(pose => shape.gap(pose.at) >= 7.0)

    // Nor does it cross anything on its way out of the bowl, or as it wobbles down.
    for tenth in 0..10 {
      expect shape.gap(room.bowl.mix(start, F64(tenth) / 10.0)) > 0.0
      expect shape.gap(rest.mix(end, F64(tenth) / 10.0)) > 0.0
    }
  }
}

test "a board anywhere around the bowl lets the lid through nothing" {
  night = each(Night.all)
  bowl = kitchen.on(night).bowl
  for hour in coins.hours {
    for (distance, angle) in [
      (50.0, 0), (60.0, 0), (70.0, 0), (70.0, 30), (70.0, -30), (110.0, 90),
    ] {
      board = Piece { utensil: :board, x: 0, y: 0 }.turned_by(hour * 30 + angle)
      pieces: List<Piece> = [board.moved_to(bowl + Vector.toward(hour * 30 - 90) * distance)]
      expect_sound_roll(Arrangement(night, plan: Plan { coins: List.filled(7, hour), pieces }))
    }
  }
}

// Checks the roll, and returns it.
fn sound_roll(night: Night, coins: List<Hour>, pieces: List<Piece>) -> Roll {
  arrangement = Arrangement(night, plan: Plan { coins, pieces })
  expect arrangement.pieces == pieces
  expect_sound_roll(arrangement)
  run(arrangement)
}

test "a board that leaves no room to land is struck, and sends the lid back onto the bowl" {
  roll = each(
    sound_roll(:friday, List.filled(7, Hour(12)), [Piece { utensil: :board, x: 500, y: 280 }]),
    sound_roll(:monday, [3], [Piece { utensil: :board, x: 185, y: 250, angle: 90 }]),
  )
  expect roll.fell_back and roll.clatters.map(it => it.struck) == [:utensil(:board)]
}

test "a box that leaves no room to land does the same" {
  roll = sound_roll(:friday, [12], [])
  expect roll.fell_back and roll.clatters.map(it => it.struck) == [:fixture(:box)]
}

test "a board that leaves just enough room to land bounces the lid" {
  roll = sound_roll(:monday, [3], [Piece { utensil: :board, x: 200, y: 250, angle: 90 }])
  expect not roll.fell_back and roll.clatters[0].struck == :utensil(:board)
  expect roll.poses.all(pose => pose.at.x < 192.0)
}

test "a spoon can't pull the lid through the corner of a box" {
  roll = sound_roll(
    :sunday,
    [1, 1, 1, 1, 1, 2, 2, 2, 2],
    [Piece { utensil: :spoon, x: 365, y: 415, angle: 235 }],
  )
  expect roll.clatters.map(it => it.struck) is [.., :utensil(:spoon), :fixture(:box)]
  expect roll.poses.last()?.speed == 0.0
}

test "the cat stops the lid dead" {
  roll = eastward(2)
  expect roll.clatters.map(it => it.struck) == [:fixture(:cat)]
  expect roll.poses.last()?.speed == 0.0 and roll.knock is none
}
