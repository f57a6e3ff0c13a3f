import ../rules/nights { Night }
import ../rules/solutions { solution }

test "the clock runs forward to the lift, and she wakes at the minute that the loaf says" {
  night = each(Night.all)
  programme = Programme(solution(night))
  var clock = 0.0
  for tenth in 0..400 {
    shot = programme.shot(F64(tenth) / 10.0)
    if shot.segment == :replay { break }
    expect shot.clock >= clock
    if shot.is_awake {
      expect shot.clock == F64(night.peak + programme.loaf().minutes_late)
    }

    clock = shot.clock
  }

  expect programme.shot(programme.start_of(:roll)).clock == F64(programme.lift_time())
  expect programme.shot(programme.start_of(:replay) - 0.1).is_awake
}

test "the replay runs at a quarter speed, through the knock on the pan" {
  programme = Programme(solution(:monday))
  first = programme.shot(programme.start_of(:replay)).rolled else panic("no lid")
  last = programme.shot(programme.length()).rolled else panic("no lid")
  expect (last - first).is_near(7.0 / 4.0, 1e-9)
  expect first < programme.roll.seconds() < last
}

test "a balanced lid's broadcast ends on the rim" {
  programme = Programme(Arrangement(:monday))
  expect programme.shot(programme.length()).segment == :rim
}

test "the camera stays inside the kitchen" {
  shot = Shot { segment: :roll, clock: 0.0, focus: Vector(990, 10), zoom: 2.0 }
  expect shot.frame() == (Vector(500, 0), Vector(500, 310))
}
