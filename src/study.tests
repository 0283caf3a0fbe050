import ./chance { Percent }
import ./fleet { Batch }

// No repair ends within the period, so the spares needed are the failures, whose mean is 2.
pub const poisson_study = Study {
  fleet: Fleet { servers: 10, failure_rate: 0.2, repair: :fixed(365.0), period: 365.0 },
  levels: Levels { lowest: 0, highest: 7 },
  target: 10,
  confidence: 95,
  budget: 100_000,
  seed: 1,
}

// The true chance of a shortage in that study, in percent. It's 14.3 for 3 spares and 5.3 for 4.
fn true_chance(stock: Int) -> F64 {
  covered = List.filled_by(stock + 1, count => (2.0).powi(count) / F64(count + 1).gamma()).sum()
  100.0 * (1.0 - (-2.0).exp() * covered)
}

const true_chance_of_three: Target = 14.287653950

test "sampling stops at the first check that settles every level" {
  outcome = poisson_study.run()
  expect outcome.trials < poisson_study.budget
  expect findings.is_settled(outcome.rows, 10)
  expect findings.recommend(outcome.rows, 10) == 4

  var earlier = Tally()
  earlier.sample_until(poisson_study.fleet, 1, outcome.trials / 2)
  rows = findings.assess(earlier, poisson_study.levels, 0.05 / (2.0 * 8.0 * 11.0))
  expect not findings.is_settled(rows, 10)
}

test "the ranges allow for every check that the budget has, and not only for those made" {
  // There are 8 levels, and 11 checks from 100 trials to 100,000.
  outcome = poisson_study.run()
  for row in outcome.rows {
    expect row.sample.trials == outcome.trials
    expect row.bounds == row.sample.bounds(0.05 / (2.0 * 8.0 * 11.0))
  }
}

test "a level whose chance is at the target uses up the budget, and isn't recommended" {
  outcome = Study { ..poisson_study, target: true_chance_of_three, budget: 5_000 }.run()
  expect outcome.trials == 5_000
  expect outcome.rows[3].sample.trials == 5_000
  expect outcome.rows[3].bounds.verdict(true_chance_of_three) == :undecided
  expect findings.recommend(outcome.rows, true_chance_of_three) == 4
}

test "too few trials don't show a level sufficient, even with no shortage" {
  study = Study { ..poisson_study, levels: Levels { lowest: 50, highest: 50 }, budget: 10 }
  expect findings.recommend(study.run().rows, 10) is none
}

// The hardest case for repeated checks: sampling goes on until chance pushes a range off the truth.
test "over many seeds, the ranges hold together at least as often as the confidence says" {
  set_time_limit(120s)
  var wrong_reports = 0
  for seed in 0..200 {
    study = Study {
      ..poisson_study,
      target: true_chance_of_three,
      confidence: 80,
      budget: 3_200,
      seed: u64(seed),
    }

    is_wrong = study.run().rows.any(row => {
      F64(row.bounds.low) > true_chance(row.levels.highest)
        or F64(row.bounds.high) < true_chance(row.levels.lowest)
    })

    if is_wrong { wrong_reports += 1 }
  }

  expect wrong_reports <= 40
}

test "if the levels' ranges hold their true chances, so does that of a stock that wasn't tried" {
  (lowest, more) = (each(0..7), each(0, 2))
  levels = Levels { lowest, highest: lowest + more }
  rows = Study { ..poisson_study, levels, budget: 400 }.run().rows
  for stock in 0..12 {
    bounds = findings.bounds_for(rows, stock)
    expect F64(bounds.low) <= true_chance(stock) <= F64(bounds.high)
  }
}

// Failures come every 25 days, and 2 machines are away on average.
pub const running_fleet = Fleet {
  servers: 73,
  failure_rate: 0.2,
  repair: :exponential(50.0),
  period: 30.0,
  start: :running,
}

// The same, with 2 to 4 machines failing together every 100 days.
const batch_fleet = Fleet {
  ..running_fleet,
  batches: [Batch { smallest: 2, largest: 4, every: 100.0 }],
}

// The true chance of a shortage, in percent, for a fleet whose repairs are all exponential with one
// mean, and that hardly ever has 30 machines away. This steps through the chance that each number
// of machines is away, with no shortage yet. A running site may start above the stock.
fn markov_chance(fleet: Fleet, stock: Int) -> F64 {
  require fleet.batches.all(batch => batch.repair is none)

  :exponential(mean_repair) = fleet.repair else panic("the repairs have to be exponential")

  // Each is how many machines fail together, and how often in a day. They're worked out here, and
  // not by Fleet's methods, so that a slip in those can't change this too.
  var failures: List<(Int, F64)> = [(1, F64(fleet.servers) * fleet.failure_rate / 365.0)]
  for batch in fleet.batches {
    sizes = F64(batch.largest - batch.smallest + 1)
    for size in batch.smallest..=batch.largest { failures.push((size, 1.0 / batch.every / sizes)) }
  }

  var chances = List.filled_by(30, away => if away == 0 { 1.0 } else { 0.0 })
  if fleet.start == :running {
    // In the long run, the count falls below each number as often as it rises to it or past it.
    for away in 1..chances.size {
      rises = failures.sum(((size, rate)) => rate * chances[max(away - size, 0)..away].sum())
      chances[away] = rises * mean_repair / F64(away)
    }

    total = chances.sum()
    chances = chances.map(chance => chance / total)
  }

  step = 0.01
  steps = (fleet.period / step).round().to_int() else panic("the period is too long")
  for _ in 0..steps {
    var next = copy chances
    for away, chance in chances {
      repair = F64(away) * step / mean_repair
      next[away] -= chance * repair
      if away > 0 { next[away - 1] += chance * repair }
      for (size, rate) in failures {
        next[away] -= chance * rate * step
        if away + size <= stock { next[away + size] += chance * rate * step }
      }
    }

    chances = next
  }

  100.0 * (1.0 - chances.sum())
}

test "with a running site or batches, the ranges hold the true chances as the confidence says" {
  set_time_limit(120s)
  fleet = each(running_fleet, batch_fleet, Fleet { ..batch_fleet, start: :full })
  truths = List.filled_by(8, stock => markov_chance(fleet, stock))
  target = Percent.read(truths[4].to_fixed(9)) else panic("a chance is a percentage")
  var wrong_reports = 0
  for seed in 0..100 {
    study = Study { ..poisson_study, fleet, target, budget: 3_200, seed: u64(seed) }
    is_wrong = study.run().rows.any(row => {
      F64(row.bounds.low) > truths[row.levels.highest]
        or F64(row.bounds.high) < truths[row.levels.lowest]
    })

    if is_wrong { wrong_reports += 1 }
  }

  expect wrong_reports <= 5
}

test "the seed decides the outcome" (seed: u64) {
  study = Study { ..poisson_study, budget: 300, seed }
  expect study.run() == study.run()
  expect study.run() != Study { ..study, seed: seed +% 1 }.run()
}
