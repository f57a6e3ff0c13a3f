import ../helpers { with_loaves }
import ./coins { Hour }
import ./ending { ending_of }

fn Season.play(edit self, night: Night, coins: List<Hour>) {
  @record(Arrangement(night, plan: Plan { coins }))
}

test "a night keeps the loaf that's nearest to the peak, and the first of two that tie" {
  var season = with_loaves([-4])

  // These are 5, 4 and 2 minutes late.
  season.play(:monday, [3, 3, 4])
  season.play(:monday, [2, 2, 2, 3])
  expect season.best.get(:monday) == Loaf { minutes_late: -4 }
  season.play(:monday, [1, 4, 4])
  season.play(:tuesday, [9])
  expect season.best.get(:monday) == Loaf { minutes_late: 2 }
}

test "play carries on from the first night that isn't won, or else from Sunday" {
  expect with_loaves([]).tonight() == :monday
  expect with_loaves([8, 9]).tonight() == :tuesday
  expect with_loaves([0; 7]).tonight() == :sunday
}

test "a saved entry, set up again and played, gives its figures and adds nothing" (
  night: Night,
  plans: List<Plan>,
) {
  var played = Season {}
  for plan in plans { played.record(Arrangement(night, plan: plan)) }

  var season = json.decode<Season>(json.encode(played))
  for entry in played.book(night).entries {
    attempt = entry.attempt else panic("there was no older loaf")
    season.plans[night] = attempt.plan
    again = season.arrangement(night)
    rolled = roll.run(again)
    expect again.plan() == attempt.plan and ending_of(night, rolled) == attempt.ending
    expect roll.loaf_from(again, rolled) == entry.loaf
    season.record(again)
    expect season.book(night).entries == played.book(night).entries
  }
}

test "rubbing out keeps each try that rings the pan, and all else that's saved" (
  night: Night,
  plans: List<Plan>,
) {
  var before = Season {}
  before.play(:monday, [3, 3, 4])
  for hour in [Hour(2), 3] { before.play(:tuesday, [hour]) }
  for plan in plans {
    before.plans[night] = plan
    before.record(before.arrangement(night))
  }

  var season = copy before
  season.rub_out(night, season.book(night).spare_misses())
  expect json.try_decode<Season>(json.encode(season)) == season
  expect season.plans == before.plans and season.best == before.best
  for other in Night.all {
    expect other == night or season.book(other) == before.book(other)
  }

  book = season.book(night)
  for entry in before.book(night).entries {
    again = Arrangement(night, plan: entry.attempt?.plan else panic("there was no older loaf"))
    stays = roll.run(again).knock is not none or entry == book.best or entry == book.own_best
    expect book.entries.has(entry) == stays
    expect book.new_entry(again)?.number() == if stays { none } else { book.tries + 1 }
  }
}
