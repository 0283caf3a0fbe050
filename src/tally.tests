const busy_fleet = Fleet {
  servers: 100,
  failure_rate: 0.2,
  repair: :exponential(20.0),
  period: 365.0,
}

type FewTrials = Int where 0 <= it <= 600

test "a tally counts each period once, wherever sampling paused" (
  seed: u64,
  first: FewTrials,
  more: FewTrials,
) {
  var tally = Tally()
  tally.sample_until(busy_fleet, seed, first)
  tally.sample_until(busy_fleet, seed, first + more)

  needed = List.filled_by(first + more, index => {
    var rng = random.stream(seed, index)
    period.spares_needed(busy_fleet, edit rng)
  })

  expect tally.trials() == first + more
  for stock in 0..12 {
    expect tally.shortages(stock) == needed.count(spares => spares > stock)
  }
}

test "levels are alike up to the next number of spares that a period needed" {
  var tally = Tally()
  for spares in [7, 3, 4, 3] { tally.record(Demand { spares, periods: 1 }) }
  expect tally.levels_like(0, up_to: 9) == Levels { lowest: 0, highest: 2 }
  expect tally.levels_like(3, up_to: 9) == Levels { lowest: 3, highest: 3 }
  expect tally.levels_like(4, up_to: 9) == Levels { lowest: 4, highest: 6 }
  expect tally.levels_like(4, up_to: 5) == Levels { lowest: 4, highest: 5 }
  expect tally.levels_like(7, up_to: 9) == Levels { lowest: 7, highest: 9 }
}
