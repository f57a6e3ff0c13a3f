fn board(x: Int, y: Int) -> Piece { Piece { utensil: :board, x, y } }

test "the lid holds twelve coins and no more" {
  var arrangement = Arrangement(:monday, plan: Plan { coins: List.filled(12, Hour(3)) })
  expect not arrangement.add_coin(4)
  arrangement.remove_coin(4)
  expect arrangement.coins.size == 12
  arrangement.remove_coin(3)
  expect arrangement.add_coin(4)
}

test "a utensil leaves the drawer when it's laid, and goes back when it's picked up" {
  var arrangement = Arrangement(:saturday)
  expect arrangement.lay(board(400, 250)) and arrangement.in_drawer(:board) == 0
  expect not arrangement.lay(board(400, 300))
  arrangement.pick_up(board(400, 250))
  expect arrangement.lay(board(400, 300))
}

test "nothing can be laid in a wall, on the furniture or across another utensil" {
  var arrangement = Arrangement(:monday, plan: Plan { pieces: [board(400, 250)] })
  expect not arrangement.lay(each(board(400, 10), board(450, 450), board(400, 250).turned_by(90)))
  expect arrangement.pieces == [board(400, 250)]
}

test "a plan loses just the pieces that are packed" {
  spoon = Piece { utensil: :spoon, x: 600, y: 200 }
  expect Arrangement(:sunday, plan: Plan { pieces: [board(400, 200), spoon] }).pieces == [spoon]
}

test "an arrangement comes back whole from its own plan" (night: Night, plan: Plan) {
  arrangement = Arrangement(night, plan: plan)
  expect Arrangement(night, plan: arrangement.plan()) == arrangement
}

test "a piece on the table's edge slides off it, but not one in the middle" {
  expect Arrangement(:monday).nearest_fit(board(470, 420), 30) == board(470, 410)
  expect Arrangement(:monday).nearest_fit(board(470, 470), 30) is none
}

test "a nudge hops over the table, and stops at the wall" {
  expect Arrangement(:monday).next_fit(board(470, 410), Vector(0, 10)) == board(470, 530)
  expect Arrangement(:monday).next_fit(board(470, 35), Vector(0, -10)) is none
}

// The claims take `overlaps` on trust, and it only looks at thirteen points along a utensil.
test "overlaps notices a corner that's 2 units into a utensil, and none that's outside it" {
  (utensil, half_length, half_width) = each(
    (Utensil.spoon, 40, 12.0),
    (Utensil.board, 58, 8.0),
    (Utensil.pin, 42, 11.0),
    (Utensil.towel, 20, 32.0),
  )
  angle = each(0, 35, 90, 200)
  (piece, along) = (Piece { utensil, x: 500, y: 300, angle }, Vector.toward(angle))
  for offset in -half_length..=half_length {
    middle = Vector(500, 300) + along * F64(offset)
    inside = middle + along.turned_right() * (half_width - 2.0)
    outside = middle + along.turned_right() * (half_width + 0.1)
    expect piece.overlaps(:block(inside, inside)) and not piece.overlaps(:block(outside, outside))
  }
}
