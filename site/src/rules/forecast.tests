import ./arrangement { Arrangement, Plan }
import ./pieces { Piece }

test "the dotted line ends a second and a half after the last utensil, whatever else is struck" {
  pin = Piece { utensil: :pin, x: 240, y: 250, angle: 90 }
  board = Piece { utensil: :board, x: 400, y: 250, angle: 145 }
  rolled = roll.run(Arrangement(:monday, plan: Plan { coins: [3], pieces: [pin, board] }))
  [_, off_board, off_wall] = rolled.clatters else panic("it should strike three things")
  expect off_board.struck == :utensil(:board) and off_wall.struck == :fixture(:wall)

  end = off_board.tick + 90
  expect off_wall.tick < end < rolled.poses.size
  expect chalk_line(rolled) == rolled.poses[..end].map(pose => pose.at)
}
