import ./coins { hours }

test "every piece of a solution fits, and the lid touches those and the pan alone" {
  night = each(Night.all)
  expect solution(night).plan() == plan(night)
  route = plan(night).pieces.map(piece => roll.Struck.utensil(piece.utensil)) + [:fixture(:pan)]
  expect roll.run(solution(night)).clatters.map(it => it.struck) == route
}

test "after Monday, no two neighboring stacks of coins win without a utensil" {
  night = each(Night.all[1..])
  for hour in hours {
    for total in 1..=max_coins {
      for moved in 0..total {
        coins = List.filled(total - moved, hour) + List.filled(moved, Hour(hour % 12 + 1))
        bare = Arrangement(night, plan: Plan { coins })
        expect roll.loaf_from(bare, roll.run(bare)).verdict() != :peak
      }
    }
  }
}

test "each way of winning fits, lies on the player's grid, and bears out the forecast" {
  (night, coins, pieces) =
    each(other_ways + Night.all.map(it => (it, plan(it).coins, plan(it).pieces)))
  way = Arrangement(night, plan: Plan { coins, pieces })
  expect way.pieces == pieces
  expect pieces.all(it => it.moved_to(it.center()).aimed_at(it.tip()) == it)
  expect bears_out_forecast(way)
}

fn is_his(night: Night, coins: List<Hour>, pieces: List<Piece>) -> Bool {
  is_desmonds(Arrangement(night, plan: Plan { coins, pieces }))
}

test "a solution is Desmond's in any order, but not with any coin or utensil changed" {
  night = each(Night.all)
  Plan { coins, pieces } = solution(night).plan()
  expect is_his(night, coins.reversed(), pieces.reversed())
  expect not is_his(night, coins[1..], pieces) and not is_his(night, coins + coins[..1], pieces)
  expect not is_his(night, coins, pieces[1..])
  expect not is_his(night, coins, pieces[1..] + [pieces[0].turned_by(5)])
}
