import ./fleet { Fleet }

fn row(lowest: Size, highest: Size, low: Chance, high: Chance) -> Row {
  Row {
    levels: Levels { lowest, highest },
    sample: Sample { shortages: 0, trials: 1 },
    bounds: Bounds { low, high },
  }
}

test "an undecided level is passed over for the next sufficient one" {
  rows = [row(0, 2, 40, 60), row(3, 3, 0.1, 1.01), row(4, 6, 0, 0.5), row(7, 9, 0, 0.1)]
  expect recommend(rows, 1) == 4
  expect not is_settled(rows, 1)
  expect recommend(rows, 1.01) == 3
  expect is_settled(rows, 1.01)
}

test "nothing is recommended unless a level is sufficient" {
  expect recommend([row(0, 2, 40, 60), row(3, 3, 0, 2)], 1) is none
  expect recommend([], 1) is none
}

const three_rows = [row(5, 6, 40, 60), row(7, 7, 0.1, 2), row(8, 9, 0.01, 0.5)]

test "a stock that was tried has its row's range" {
  expect bounds_for(three_rows, each(5, 6)) == Bounds { low: 40, high: 60 }
  expect bounds_for(three_rows, 7) == Bounds { low: 0.1, high: 2 }
  expect bounds_for(three_rows, each(8, 9)) == Bounds { low: 0.01, high: 0.5 }
}

test "a stock that wasn't tried has just the end that follows from the nearest level" {
  expect bounds_for(three_rows, each(0, 4)) == Bounds { low: 40, high: 100 }
  expect bounds_for(three_rows, each(10, Size.largest())) == Bounds { low: 0, high: 0.5 }
}

test "every level gets the range of its own shortages" (seed: u64, lowest: u8, more: u8) {
  fleet = Fleet { servers: 500, failure_rate: 0.2, repair: :fixed(30.0), period: 90.0 }
  levels = Levels { lowest: Int(lowest) / 8, highest: Int(lowest) / 8 + Int(more) / 8 }
  var tally = Tally()
  tally.sample_until(fleet, seed, 50)

  rows = assess(tally, levels, 0.01)
  for stock in levels.lowest..=levels.highest {
    found = rows.filter(each => each.levels.lowest <= stock <= each.levels.highest)
    expect found.map(each => each.bounds)
      == [Sample { shortages: tally.shortages(stock), trials: 50 }.bounds(0.01)]
  }
}
