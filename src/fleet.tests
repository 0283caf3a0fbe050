import random

// This has 4 failures in a period, on average.
fn small_fleet(repair: Repair) -> Fleet {
  Fleet { servers: 73, failure_rate: 0.2, repair, period: 100.0 }
}

// Checks 20,000 periods against the true chance, to within four standard errors.
fn expect_chance(fleet: Fleet, stock: Int, truth: F64) {
  var rng = random.new(1), shortages = 0
  for _ in 0..20_000 {
    if fleet.spares_needed(edit rng) > stock { shortages += 1 }
  }

  standard_error = (truth * (1.0 - truth) / 20_000.0).sqrt()
  expect (F64(shortages) / 20_000.0 - truth).abs() <= 4.0 * standard_error
}

fn poisson(mean: F64, count: Int) -> F64 {
  (-mean).exp() * mean.powi(count) / F64(count + 1).gamma()
}

test "if no repair ends in time, the shortage chance is a Poisson tail" {
  stock = each(0, 2, 4, 8)
  covered = List.filled_by(stock + 1, count => poisson(4.0, count)).sum()
  expect_chance(small_fleet(:fixed(100.0)), stock, 1.0 - covered)
}

test "with fixed repairs, one spare is enough if no two failures are closer than a repair" {
  spaced_out = List.filled_by(11, count => {
    poisson(4.0, count) * (1.0 - F64(count - 1) * 10.0 / 100.0).powi(count)
  })

  expect_chance(small_fleet(:fixed(10.0)), 1, 1.0 - spaced_out.sum())
}

test "with exponential repairs, the chance is that of the Markov chain" {
  stock = each(1, 2, 3, 5)

  // This steps through the chance that each number of machines is in repair, with no shortage yet.
  step = 0.01
  var chances = List.filled_by(stock + 1, away => if away == 0 { 1.0 } else { 0.0 })
  for _ in 0..10_000 {
    var next = List.filled(stock + 1, 0.0)
    for away, chance in chances {
      (failure, repair) = (0.04 * step, F64(away) / 20.0 * step)
      next[away] += chance * (1.0 - failure - repair)
      if away < stock { next[away + 1] += chance * failure }
      if away > 0 { next[away - 1] += chance * repair }
    }

    chances = next
  }

  expect_chance(small_fleet(:exponential(20.0)), stock, 1.0 - chances.sum())
}

test "uniform repairs are spread evenly over their window" {
  repair = Repair.uniform(Window { shortest: 3.0, longest: 7.0 })
  var rng = random.new(1)
  draws = List.filled_by(20_000, _ => repair.draw(edit rng))
  expect draws.all(days => 3.0 <= days <= 7.0)
  for day in 3..7 {
    expect 4_750 < draws.count(days => days.floor() == F64(day)) < 5_250
  }
}

test "with uniform repairs, one spare is enough if each repair ends before the next failure" {
  (shortest, longest) = each((3.0, 10.0), (0.0, 11.0))

  // If the first n - 1 repairs take up a share s of the period, n failures miss them all with a
  // chance of (1 - s)^n. moments[n] is the mean of that, and each pass adds one more repair to s.
  // Ten failures are as many as surely fit, and the later terms add up to under 0.00001.
  var moments = List.filled(11, 1.0), spaced_out = poisson(4.0, 0)
  for count in 1..=10 {
    spaced_out += poisson(4.0, count) * moments[count]
    moments = moments_of_sum(moments, low: -longest / 100.0, high: -shortest / 100.0)
  }

  expect_chance(small_fleet(:uniform(Window { shortest, longest })), 1, 1.0 - spaced_out)
}

// Given the mean of each power of x, returns those of x + u, where u is uniform from low to high.
fn moments_of_sum(moments: [F64], low: F64, high: F64) -> List<F64> {
  List.filled_by(moments.size, power => {
    var total = 0.0, ways = 1.0
    for k in 0..=power {
      uniform_moment = (high.powi(k + 1) - low.powi(k + 1)) / (F64(k + 1) * (high - low))
      total += ways * uniform_moment * moments[power - k]
      ways *= F64(power - k) / F64(k + 1)
    }

    total
  })
}

// Simulates a year of the README's fleet by another method, with none of the real code. It scatters
// the failures over the year, and returns the most machines that were away at once.
fn most_away_in_example(failures: Int, edit rng: Rng) -> Int {
  var changes = List<(F64, Int)>()
  for _ in 0..failures {
    day = 365.0 * rng.float()
    changes.push((day, 1))
    changes.push((day + F64(rng.between(3_000, 10_000)) / 1_000.0, -1))
  }

  changes.sort_by(change => change.0)
  var away = 0, most = 0
  for (_, change) in changes {
    away += change
    most = max(most, away)
  }

  most
}

test "with uniform repairs, the README's fleet agrees with an independent simulation" {
  set_time_limit(120s)
  periods = 20_000
  repair = Repair.uniform(Window { shortest: 3.0, longest: 10.0 })
  fleet = Fleet { servers: 2_000, failure_rate: 0.04, repair, period: 365.0 }
  failure_counts = List.filled_by(150, count => poisson(80.0, count))

  var rng = random.new(1)
  simulated = List.filled_by(periods, _ => fleet.spares_needed(edit rng))
  modeled = List.filled_by(periods, _ => {
    failures = rng.weighted(failure_counts) else panic("the weights are positive")
    most_away_in_example(failures, edit rng)
  })

  expect_same_chances(simulated, modeled)
}

// At each stock, the two shares of shortages have to be within four standard errors of each other.
fn expect_same_chances(simulated: [Int], modeled: [Int]) {
  periods = simulated.size
  for stock in 0..12 {
    actual = F64(simulated.count(needed => needed > stock)) / F64(periods)
    expected = F64(modeled.count(away => away > stock)) / F64(periods)
    pooled = (actual + expected) / 2.0
    expect (actual - expected).abs() <= 4.0 * (2.0 * pooled * (1.0 - pooled) / F64(periods)).sqrt()
  }
}

test "a fleet that never fails needs no spares" (seed: Int, start: Start) {
  var rng = random.new(seed)
  expect Fleet { ..small_fleet(:fixed(5.0)), failure_rate: 0.0, start }.spares_needed(edit rng) == 0
}

test "even instant repairs need one spare" {
  instant = each(Repair.fixed(0.0), Repair.uniform(Window { shortest: 0.0, longest: 0.0 }))
  fleet = Fleet { ..small_fleet(instant), servers: 10_000, start: each(Start.all) }
  var rng = random.new(1)
  expect fleet.spares_needed(edit rng) == 1
}

// Shelf and Failure check the order of days as the program runs, so an infinity mustn't upset them.
test "the longest repairs are like any that outlast the period" (seed: u64) {
  longest = F64.max_value()
  repair = each(
    Repair.fixed(longest),
    Repair.uniform(Window { shortest: 100.0, longest }),
    Repair.exponential(longest),
  )

  var rng = random.new(seed)

  // There are 400 failures on average, with a standard deviation of 20.
  expect 200 < Fleet { ..small_fleet(repair), servers: 7_300 }.spares_needed(edit rng) < 600
}

test "at a running site, the chances are those that the ticket gives" {
  set_time_limit(120s)
  (stock, truth) = each((40, 0.8763), (50, 0.2918), (61, 0.0122), (62, 0.0083))
  repair = Repair.exponential(30.0)
  fleet = Fleet { servers: 10_000, failure_rate: 0.05, repair, period: 30.0, start: :running }
  expect_chance(fleet, stock, truth)
}

// Each has a mean of 50 days, so that 2 of a small fleet's machines are away on average.
const slow_repairs: List<Repair> = [
  :fixed(50.0),
  :uniform(Window { shortest: 0.0, longest: 100.0 }),
  :uniform(Window { shortest: 25.0, longest: 75.0 }),
  :uniform(Window { shortest: 50.0, longest: 50.0 }),
  :exponential(50.0),
]

// Runs a site from a full shelf for 20 mean repairs before the period, so that nothing has to be
// known about a long-running one. Returns the most machines away just after one of the period's
// failures.
fn needed_after_warming_up(fleet: Fleet, edit rng: Rng) -> Int {
  var day = -20.0 * fleet.repair.mean(), away = List<F64>(), most = 0
  loop {
    day += unit_exponential(edit rng) / fleet.failures_per_day()
    if day >= fleet.period { return most }
    away.retain(back => back > day)
    away.push(day + fleet.repair.draw(edit rng))
    if day >= 0.0 { most = max(most, away.size) }
  }
}

test "a running start agrees with a site that has really been run for a long time" {
  set_time_limit(120s)
  fleet = Fleet { ..small_fleet(each(slow_repairs)), period: each(10.0, 60.0), start: :running }
  var rng = random.new(1)
  simulated = List.filled_by(20_000, _ => fleet.spares_needed(edit rng))
  modeled = List.filled_by(20_000, _ => needed_after_warming_up(fleet, edit rng))
  expect_same_chances(simulated, modeled)
}

// The chance that a repair lasts longer than this.
fn outlasts(repair: Repair, days: F64) -> F64 {
  match repair {
    :fixed(length) => if days < length { 1.0 } else { 0.0 }
    :uniform(window) =>
      ((window.longest - days) / (window.longest - window.shortest)).clamp(0.0, 1.0)
    :exponential(mean) => (-days / mean).exp()
  }
}

test "the machines that are still away on a later day are Poisson, with the exact mean" {
  set_time_limit(120s)
  fleet = Fleet { ..small_fleet(each(slow_repairs)), start: :running }
  var rng = random.new(1)
  starts = List.filled_by(20_000, _ => fleet.draw_away(edit rng))
  for day in [0.0, 10.0, 30.0, 60.0, 110.0] {
    // A machine that failed `age` days before the start is away if its repair outlasts both.
    mean = List.filled_by(1_000, age => 0.04 * outlasts(fleet.repair, F64(age) + 0.5 + day)).sum()
    counts = starts.map(away => away.count(back => back > day))
    for count in 0..4 {
      truth = poisson(mean, count)
      share = F64(counts.count(each => each == count)) / 20_000.0
      expect (share - truth).abs() <= 4.0 * (truth * (1.0 - truth) / 20_000.0).sqrt()
    }
  }
}

test "what's left of a repair is within its window, at any scale" (window: Window, seed: u64) {
  repair = Repair.uniform(window)
  var rng = random.new(seed)
  if repair.mean() > 0.0 {
    expect 0.0 <= repair.draw_remainder(edit rng) <= window.longest
  }
}
