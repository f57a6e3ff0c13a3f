fn lying(utensil: Utensil, x: Int, y: Int, has_knob: Bool = false) -> Drawn {
  Drawn { piece: Piece { utensil, x, y }, has_knob }
}

test "on bare floor it takes the nearest, in whichever order they were laid" {
  (spoon, board) = (lying(:spoon, 500, 250), lying(:board, 500, 280))

  // The handle's edge is at 257, the scoop's at 270, and the board's at 270.
  for (x, y, is_spoon) in [
    (520, 263, true), (520, 264, false), (460, 269, true), (480, 268, false),
  ] {
    expect choose([spoon, board], Vector(x, y)) == if is_spoon { 0 } else { 1 }
    expect choose([board, spoon], Vector(x, y)) == if is_spoon { 1 } else { 0 }
  }
}

test "where two are drawn, it takes the top one, even if the other is a knob" {
  (pin, towel) = (lying(:pin, 500, 200, has_knob: true), lying(:towel, 620, 200))
  expect choose([pin, towel], Vector(592, 200)) == 1
  expect choose([towel, pin], Vector(592, 200)) == 1 and pin.is_by_knob(Vector(592, 200))
  expect choose([towel, pin], Vector(610, 200)) == 0
  expect choose([towel, Drawn { ..pin, has_knob: false }], Vector(592, 200)) == 0
}

test "the edge of a towel isn't taken for its knob" {
  towel = lying(:towel, 500, 200, has_knob: true)
  expect not towel.is_by_knob(Vector(547, 200)) and towel.is_by_knob(Vector(551, 200))
}
