import random

// This has 4 failures in a period, on average.
fn small_fleet(repair: Repair) -> Fleet {
  Fleet { servers: 73, failure_rate: 0.2, repair, period: 100.0 }
}

// Checks 20,000 periods against the true chance, to within four standard errors.
fn expect_chance(fleet: Fleet, stock: Int, truth: F64) {
  var rng = random.new(1), shortages = 0
  for _ in 0..20_000 {
    if fleet.spares_needed(edit rng) > stock { shortages += 1 }
  }

  standard_error = (truth * (1.0 - truth) / 20_000.0).sqrt()
  expect (F64(shortages) / 20_000.0 - truth).abs() <= 4.0 * standard_error
}

fn poisson(mean: F64, count: Int) -> F64 {
  (-mean).exp() * mean.powi(count) / F64(count + 1).gamma()
}

test "if no repair ends in time, the shortage chance is a Poisson tail" {
  stock = each(0, 2, 4, 8)
  covered = List.filled_by(stock + 1, count => poisson(4.0, count)).sum()
  expect_chance(small_fleet(:fixed(100.0)), stock, 1.0 - covered)
}

test "with fixed repairs, one spare is enough if no two failures are closer than a repair" {
  spaced_out = List.filled_by(11, count => {
    poisson(4.0, count) * (1.0 - F64(count - 1) * 10.0 / 100.0).powi(count)
  })

  expect_chance(small_fleet(:fixed(10.0)), 1, 1.0 - spaced_out.sum())
}

test "with exponential repairs, the chance is that of the Markov chain" {
  stock = each(1, 2, 3, 5)

  // This steps through the chance that each number of machines is in repair, with no shortage yet.
  step = 0.01
  var chances = List.filled_by(stock + 1, away => if away == 0 { 1.0 } else { 0.0 })
  for _ in 0..10_000 {
    var next = List.filled(stock + 1, 0.0)
    for away, chance in chances {
      (failure, repair) = (0.04 * step, F64(away) / 20.0 * step)
      next[away] += chance * (1.0 - failure - repair)
      if away < stock { next[away + 1] += chance * failure }
      if away > 0 { next[away - 1] += chance * repair }
    }

    chances = next
  }

  expect_chance(small_fleet(:exponential(20.0)), stock, 1.0 - chances.sum())
}

test "uniform repairs are spread evenly over their window" {
  repair = Repair.uniform(Window { shortest: 3.0, longest: 7.0 })
  var rng = random.new(1)
  draws = List.filled_by(20_000, _ => repair.draw(edit rng))
  expect draws.all(days => 3.0 <= days <= 7.0)
  for day in 3..7 {
    expect 4_750 < draws.count(days => days.floor() == F64(day)) < 5_250
  }
}

test "a fleet that never fails needs no spares" (seed: Int) {
  var rng = random.new(seed)
  expect Fleet { ..small_fleet(:fixed(5.0)), failure_rate: 0.0 }.spares_needed(edit rng) == 0
}

test "even instant repairs need one spare" {
  var rng = random.new(1)
  expect Fleet { ..small_fleet(:fixed(0.0)), servers: 10_000 }.spares_needed(edit rng) == 1
}

// Shelf and Failure check the order of days as the program runs, so an infinity mustn't upset them.
test "the longest repairs are like any that outlast the period" (seed: u64) {
  longest = F64.max_value()
  repair = each(
    Repair.fixed(longest),
    Repair.uniform(Window { shortest: 100.0, longest }),
    Repair.exponential(longest),
  )

  var rng = random.new(seed)

  // There are 400 failures on average, with a standard deviation of 20.
  expect 200 < Fleet { ..small_fleet(repair), servers: 7_300 }.spares_needed(edit rng) < 600
}
