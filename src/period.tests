import random
import ./fleet { Start, batch_of, slow_repairs, small_fleet }
import ./repair { Repair, Window }
import ./statistics { expect_share, poisson }

// Checks the share of 20,000 periods in which this stock runs short.
fn expect_shortage_chance(fleet: Fleet, stock: Int, chance: F64) {
  var rng = random.new(1)
  needed = List.filled_by(20_000, _ => spares_needed(fleet, edit rng))
  expect_share(needed.count(spares => spares > stock), needed.size, chance)
}

test "if no repair ends in time, the shortage chance is a Poisson tail" {
  stock = each(0, 2, 4, 8)
  covered = List.filled_by(stock + 1, count => poisson(4.0, count)).sum()
  expect_shortage_chance(small_fleet(:fixed(100.0)), stock, 1.0 - covered)
}

test "with fixed repairs, one spare is enough if no two failures are closer than a repair" {
  spaced_out = List.filled_by(11, count => {
    poisson(4.0, count) * (1.0 - F64(count - 1) * 10.0 / 100.0).powi(count)
  })

  expect_shortage_chance(small_fleet(:fixed(10.0)), 1, 1.0 - spaced_out.sum())
}

test "with exponential repairs, the chance is that of the Markov chain" {
  stock = each(1, 2, 3, 5)

  // This steps through the chance that each number of machines is in repair, with no shortage yet.
  step = 0.01
  var chances = List.filled_by(stock + 1, away => if away == 0 { 1.0 } else { 0.0 })
  for _ in 0..10_000 {
    var next = List.filled(stock + 1, 0.0)
    for away, chance in chances {
      (failure, repair) = (0.04 * step, F64(away) / 20.0 * step)
      next[away] += chance * (1.0 - failure - repair)
      if away < stock { next[away + 1] += chance * failure }
      if away > 0 { next[away - 1] += chance * repair }
    }

    chances = next
  }

  expect_shortage_chance(small_fleet(:exponential(20.0)), stock, 1.0 - chances.sum())
}

test "with uniform repairs, one spare is enough if each repair ends before the next failure" {
  (shortest, longest) = each((3.0, 10.0), (0.0, 11.0))

  // If the first n - 1 repairs take up a share s of the period, n failures miss them all with a
  // chance of (1 - s)^n. moments[n] is the mean of that, and each pass adds one more repair to s.
  // Ten failures are as many as surely fit, and the later terms add up to under 0.00001.
  var moments = List.filled(11, 1.0), spaced_out = poisson(4.0, 0)
  for count in 1..=10 {
    spaced_out += poisson(4.0, count) * moments[count]
    moments = moments_of_sum(moments, low: -longest / 100.0, high: -shortest / 100.0)
  }

  expect_shortage_chance(small_fleet(:uniform(Window { shortest, longest })), 1, 1.0 - spaced_out)
}

// Given the mean of each power of x, returns those of x + u, where u is uniform from low to high.
fn moments_of_sum(moments: [F64], low: F64, high: F64) -> List<F64> {
  List.filled_by(moments.size, power => {
    var total = 0.0, ways = 1.0
    for k in 0..=power {
      uniform_moment = (high.powi(k + 1) - low.powi(k + 1)) / (F64(k + 1) * (high - low))
      total += ways * uniform_moment * moments[power - k]
      ways *= F64(power - k) / F64(k + 1)
    }

    total
  })
}

// Simulates a year of the README's fleet by another method, with none of the real code. It scatters
// the failures over the year, and returns the most machines that were away at once.
fn most_away_in_example(failures: Int, edit rng: Rng) -> Int {
  var changes = List<(F64, Int)>()
  for _ in 0..failures {
    day = 365.0 * rng.float()
    changes.push((day, 1))
    changes.push((day + F64(rng.between(3_000, 10_000)) / 1_000.0, -1))
  }

  changes.sort_by(change => change.0)
  var away = 0, most = 0
  for (_, change) in changes {
    away += change
    most = max(most, away)
  }

  most
}

test "with uniform repairs, the README's fleet agrees with an independent simulation" {
  set_time_limit(120s)
  periods = 20_000
  repair = Repair.uniform(Window { shortest: 3.0, longest: 10.0 })
  fleet = Fleet { servers: 2_000, failure_rate: 0.04, repair, period: 365.0 }
  failure_counts = List.filled_by(150, count => poisson(80.0, count))

  var rng = random.new(1)
  simulated = List.filled_by(periods, _ => spares_needed(fleet, edit rng))
  modeled = List.filled_by(periods, _ => {
    failures = rng.weighted(failure_counts) else panic("the weights are positive")
    most_away_in_example(failures, edit rng)
  })

  expect_same_chances(simulated, modeled)
}

// At each stock, the two shares of shortages have to be within four standard errors of each other.
fn expect_same_chances(simulated: [Int], modeled: [Int]) {
  periods = simulated.size
  for stock in 0..12 {
    actual = F64(simulated.count(needed => needed > stock)) / F64(periods)
    expected = F64(modeled.count(away => away > stock)) / F64(periods)
    pooled = (actual + expected) / 2.0
    expect (actual - expected).abs() <= 4.0 * (2.0 * pooled * (1.0 - pooled) / F64(periods)).sqrt()
  }
}

test "a fleet that never fails needs no spares" (seed: Int, start: Start) {
  var rng = random.new(seed)
  expect spares_needed(Fleet { ..small_fleet(:fixed(5.0)), failure_rate: 0.0, start }, edit rng)
    == 0
}

test "even instant repairs need one spare" {
  instant = each(Repair.fixed(0.0), Repair.uniform(Window { shortest: 0.0, longest: 0.0 }))
  fleet = Fleet { ..small_fleet(instant), servers: 10_000, start: each(Start.all) }
  var rng = random.new(1)
  expect spares_needed(fleet, edit rng) == 1
}

// Shelf and Failure check the order of days as the program runs, so an infinity mustn't upset them.
test "the longest repairs are like any that outlast the period" (seed: u64) {
  longest = F64.max_value()
  repair = each(
    Repair.fixed(longest),
    Repair.uniform(Window { shortest: 100.0, longest }),
    Repair.exponential(longest),
  )

  var rng = random.new(seed)

  // There are 400 failures on average, with a standard deviation of 20.
  expect 200 < spares_needed(Fleet { ..small_fleet(repair), servers: 7_300 }, edit rng) < 600
}

// The known chances, here and below, are those of a shortage in one period with that many spares.
// The project's owner supplied them, so they don't come from this program.
test "at a running site, each stock runs short as often as its known chance" {
  set_time_limit(120s)
  (stock, shortage_chance) = each((40, 0.8763), (50, 0.2918), (61, 0.0122), (62, 0.0083))
  repair = Repair.exponential(30.0)
  fleet = Fleet { servers: 10_000, failure_rate: 0.05, repair, period: 30.0, start: :running }
  expect_shortage_chance(fleet, stock, shortage_chance)
}

// Runs a site from a full shelf for 20 mean repairs before the period, so that nothing has to be
// known about a long-running one. Returns the most machines away just after one of the period's
// failures.
fn needed_after_warming_up(fleet: Fleet, edit rng: Rng) -> Int {
  var day = -20.0 * fleet.repair.mean(), away = List<F64>(), most = 0
  loop {
    day += unit_exponential(edit rng) / fleet.failures_per_day()
    if day >= fleet.period { return most }
    away.retain(back => back > day)
    away.push(day + fleet.repair.draw(edit rng))
    if day >= 0.0 { most = max(most, away.size) }
  }
}

test "a running start agrees with a site that has really been run for a long time" {
  set_time_limit(120s)
  fleet = Fleet { ..small_fleet(each(slow_repairs)), period: each(10.0, 60.0), start: :running }
  var rng = random.new(1)
  simulated = List.filled_by(20_000, _ => spares_needed(fleet, edit rng))
  modeled = List.filled_by(20_000, _ => needed_after_warming_up(fleet, edit rng))
  expect_same_chances(simulated, modeled)
}

// As well as its single failures, it loses 5 to 15 servers at once every 90 days on average.
const batch_fleet = Fleet {
  servers: 1_000,
  failure_rate: 0.05,
  repair: :exponential(30.0),
  period: 30.0,
  batches: [batch_of(5, 15, 90.0)],
}

test "with batches and a full shelf, each stock runs short as often as its known chance" {
  (stock, shortage_chance) = each((10, 0.1974), (20, 0.0214), (30, 0.0016))
  expect_shortage_chance(batch_fleet, stock, shortage_chance)
}

test "with instant repairs, a stock runs short just when a larger batch comes" {
  // A period has 1 batch of each size from 2 to 4 on average, and half a batch of 6.
  (stock, larger) = each((0, 3.5), (1, 3.5), (2, 2.5), (3, 1.5), (4, 0.5), (5, 0.5), (6, 0.0))
  batches = [batch_of(2, 4, 100.0 / 3.0), batch_of(6, 6, 200.0)]
  fleet = Fleet { ..small_fleet(:fixed(0.0)), failure_rate: 0.0, batches }
  expect_shortage_chance(fleet, stock, 1.0 - (-larger).exp())
}

test "each machine of a batch draws its own repair, of the batch's kind or else the fleet's" {
  fleet = small_fleet(:uniform(Window { shortest: 1.0, longest: 2.0 }))
  own = Repair.uniform(Window { shortest: 7.0, longest: 8.0 })
  (batch, soonest) = each((batch_of(50, 50, 1.0), 11.0), (batch_of(50, 50, 1.0, own), 17.0))
  var rng = random.new(1)
  :batch(return_days) = draw_batch(fleet, batch, 10.0, edit rng).machines else panic("not a batch")
  expect return_days.all(back => soonest <= back <= soonest + 1.0)
  expect Set.of(return_days.map(back => back.bits())).size == 50
}

// Simulates a site that has a full shelf on the day `since`, by another method. Single failures and
// each kind of batch have a clock of their own. Returns the most machines away just after one of
// the period's failures.
fn needed_since(since: F64, fleet: Fleet, edit rng: Rng) -> Int {
  var kinds = copy fleet.batches, failures = List<(F64, Batch)>()
  if fleet.failure_rate > 0.0 {
    kinds.push(batch_of(1, 1, 365.0 / (F64(fleet.servers) * fleet.failure_rate)))
  }

  for kind in kinds {
    var day = since + kind.every * unit_exponential(edit rng)
    while day < fleet.period {
      failures.push((day, kind))
      day += kind.every * unit_exponential(edit rng)
    }
  }

  failures.sort_by(failure => failure.0)
  var away = List<F64>(), most = 0
  for (day, kind) in failures {
    away.retain(back => back > day)
    for _ in 0..kind.smallest + rng.below(kind.largest - kind.smallest + 1) {
      away.push(day + (kind.repair else fleet.repair).draw(edit rng))
    }

    if day >= 0.0 { most = max(most, away.size) }
  }

  most
}

// Single failures and three kinds of batch, each with a rate of its own.
fn mixed_fleet(repair: Repair) -> Fleet {
  batches = [
    batch_of(1, 4, 80.0, repair),
    batch_of(3, 3, 150.0),
    batch_of(2, 5, 200.0, :fixed(0.0)),
  ]
  Fleet { ..small_fleet(:exponential(10.0)), period: 60.0, batches }
}

test "several kinds of batch agree with a simulation that gives each its own clock" {
  set_time_limit(120s)
  fleet = mixed_fleet(each(slow_repairs))
  var rng = random.new(1)
  simulated = List.filled_by(20_000, _ => spares_needed(fleet, edit rng))
  modeled = List.filled_by(20_000, _ => needed_since(0.0, fleet, edit rng))
  expect_same_chances(simulated, modeled)
}

test "with batches at a running site, each stock runs short as often as its known chance" {
  (stock, shortage_chance) = each((10, 0.4133), (20, 0.0877), (30, 0.0095))
  expect_shortage_chance(Fleet { ..batch_fleet, start: :running }, stock, shortage_chance)
}

test "with only batches at a running site, each stock runs short as often as its known chance" {
  (stock, shortage_chance) = each((15, 0.176), (20, 0.130), (30, 0.059))
  batches = [batch_of(10, 10, 20.0, :uniform(Window { shortest: 10.0, longest: 50.0 }))]
  fleet = Fleet { ..batch_fleet, failure_rate: 0.0, period: 5.0, start: :running, batches }
  expect_shortage_chance(fleet, stock, shortage_chance)
}

test "with batches, a running start agrees with a site that has really been run for a long time" {
  set_time_limit(120s)
  fleet = Fleet { ..mixed_fleet(each(slow_repairs)), start: :running }
  var rng = random.new(1)
  simulated = List.filled_by(20_000, _ => spares_needed(fleet, edit rng))
  modeled = List.filled_by(20_000, _ => needed_since(-750.0, fleet, edit rng))
  expect_same_chances(simulated, modeled)
}
