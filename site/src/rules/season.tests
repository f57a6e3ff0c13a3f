fn after(tries: [(Night, Int)]) -> Season {
  var season = Season {}
  for (night, minutes_late) in tries { season.record(night, Loaf { minutes_late }) }
  season
}

test "a night keeps the loaf that's nearest to the peak, and the first of two that tie" {
  season = after([(:monday, -30), (:monday, 1), (:monday, -8), (:monday, -1), (:tuesday, 0)])
  expect season.best.get(:monday) == Loaf { minutes_late: 1 }
}

test "play carries on from the first night that isn't won, or else from Sunday" {
  expect after([]).tonight() == :monday
  expect after([(:monday, 8), (:tuesday, 9)]).tonight() == :tuesday
  expect after(Night.all.map(night => (night, 0))).tonight() == :sunday
}
