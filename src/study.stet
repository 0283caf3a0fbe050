// Samples until every level is settled, or the trial budget runs out.
import ./chance { Chance }
import ./confidence { Sample, Trials }
import ./findings { Row }
import ./fleet { Fleet }
import ./schedule { Confidence }
import ./tally { Levels, Tally, short_periods }

pub type Target = Chance where 0 < it < 100

pub data Study {
  fleet: Fleet,
  levels: Levels,
  target: Target,
  confidence: Confidence,
  budget: Trials,
  seed: u64,
}

// Returns the error allowed to each end of a range, if the study had this budget. The warning of a
// hopeless budget predicts what `run` will find, so they both take it from here.
pub fn Study.error_per_bound(self, budget: Trials) -> F64 {
  schedule.error_per_bound(@confidence, @levels, checks: schedule.checkpoints(budget).size)
}

// The rows are those of the last check.
pub data Outcome { trials: Trials, rows: List<Row> }

// Whether some level would be undecided after this many of the seed's periods.
spec fn Study.is_open_after(self, trials: Trials) -> Bool {
  error = schedule.error_per_bound(@confidence, @levels, schedule.checkpoints(@budget).size)
  any stock in @levels.lowest..=@levels.highest {
    bounds =
      Sample { shortages: short_periods(@fleet, @seed, 0, trials, stock), trials }.bounds(error)
    bounds.low <= @target < bounds.high
  }
}

pub fn Study.run(self) -> Outcome uses nothing {
  claim findings.covers(result.rows, @levels)
  claim result.trials <= @budget

  // Every row counts the reported trials, which are the seed's first periods.
  claim every row in result.rows { row.sample.trials == result.trials }
  claim every row in result.rows {
    every stock in row.levels.lowest..=row.levels.highest {
      row.sample.shortages == short_periods(@fleet, @seed, 0, result.trials, stock)
    }
  }

  // It stops at a planned check, and every range comes from its own row's counts, with a share of
  // the error that allows for all the levels and all the planned checks.
  claim schedule.checkpoints(@budget).has(result.trials)
  claim every row in result.rows {
    row.bounds == row.sample.bounds(
      schedule.error_per_bound(@confidence, @levels, schedule.checkpoints(@budget).size)
    )
  }

  // Sampling never goes past the budget, or on from a check that settled every level.
  claim before Tally.sample_until(trials: total) { total <= @budget }
  claim before Tally.sample_until() { not (findings.is_settled returned true) }

  // Each check before the last left a level undecided.
  claim every check in schedule.checkpoints(@budget) {
    if check < result.trials { @is_open_after(check) }
  }

  // A level is left undecided only when the whole budget has been spent.
  claim every row in result.rows {
    if row.bounds.low <= @target < row.bounds.high { result.trials == @budget }
  }

  checkpoints = schedule.checkpoints(@budget)
  error = @error_per_bound(@budget)

  var tally = Tally()
  for at, trials in checkpoints {
    invariant every earlier in 0..at { @is_open_after(checkpoints[earlier]) }
    invariant every stock: Int {
      tally.periods_needing_over(stock) == short_periods(@fleet, @seed, 0, tally.periods(), stock)
    }

    // allow(slow-guard): it runs once for each check, and there are at most 35 of those
    tally.sample_until(@fleet, @seed, trials)
    prove every stock: Int {
      tally.periods_needing_over(stock) == short_periods(@fleet, @seed, 0, trials, stock)
    }

    rows = findings.assess(tally, @levels, error)
    if trials == @budget or findings.is_settled(rows, @target) { return Outcome { trials, rows } }
    prove every row in rows {
      row.sample
        == Sample { shortages: short_periods(@fleet, @seed, 0, trials, row.levels.lowest), trials }
    }

    prove every row in rows { @levels.includes(row.levels.lowest) }
    prove @is_open_after(trials)
  }

  panic("the last check is at the budget")
}
