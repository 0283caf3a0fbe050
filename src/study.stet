// Samples until every level is settled, or the trial budget runs out.
import ./chance { Chance }
import ./confidence { Sample, Trials, most_trials }
import ./findings { Row }
import ./fleet { Fleet }
import ./schedule { Confidence }
import ./tally { Levels, Tally, short_periods }

pub type Target = Chance where 0 < it < 100

pub data Study {
  fleet: Fleet,
  levels: Levels,
  target: Target,
  confidence: Confidence,
  budget: Trials,
  seed: u64,
}

// Whether a level that never ran short would be sufficient by the end of this budget. No other
// level's range has a lower top, at that check or an earlier one.
pub fn Study.could_recommend_with(self, budget: Trials) -> Bool {
  error = schedule.error_per_bound(@confidence, @levels, checks: schedule.checkpoints(budget).size)
  Sample { shortages: 0, trials: budget }.bounds(error).verdict(@target) == :sufficient
}

// Returns the smallest budget above this study's that could recommend a level, if there is one.
pub fn Study.budget_needed(self) -> Trials? {
  require not @could_recommend_with(@budget)

  claim match result {
    some(needed) =>
      needed > @budget and @could_recommend_with(needed) and not @could_recommend_with(needed - 1)
    none => not @could_recommend_with(most_trials)
  }

  // A budget just past a check has one more check to share the error, so it can do worse than a
  // smaller one. Bisection is only safe between two neighboring checks.
  var too_few = @budget
  checks = schedule.checkpoints(most_trials)
  for at, check in checks {
    invariant too_few >= @budget and not @could_recommend_with(too_few)
    invariant at == 0 or checks[at - 1] <= too_few

    if check <= too_few { continue }
    if @could_recommend_with(check) { return @least_budget_between(too_few, check) }
    too_few = check
  }

  none
}

fn Study.least_budget_between(self, too_few: Trials, enough: Trials) -> Trials {
  require too_few < enough, not @could_recommend_with(too_few), @could_recommend_with(enough)
  claim result > too_few
  claim @could_recommend_with(result) and not @could_recommend_with(result - 1)

  var low = too_few, high = enough
  while high - low > 1 {
    middle = (low + high) / 2
    if @could_recommend_with(middle) { high = middle } else { low = middle }
  }

  high
}

// The rows are those of the last check.
pub data Outcome { trials: Trials, rows: List<Row> }

// Whether some level would be undecided after this many of the seed's periods.
spec fn Study.is_open_after(self, trials: Trials) -> Bool {
  error = schedule.error_per_bound(@confidence, @levels, schedule.checkpoints(@budget).size)
  any stock in @levels.lowest..=@levels.highest {
    bounds =
      Sample { shortages: short_periods(@fleet, @seed, 0, trials, stock), trials }.bounds(error)
    bounds.low <= @target < bounds.high
  }
}

pub fn Study.run(self) -> Outcome uses nothing {
  claim findings.covers(result.rows, @levels)
  claim result.trials <= @budget

  // Every row counts the reported trials, which are the seed's first periods.
  claim every row in result.rows { row.sample.trials == result.trials }
  claim every row in result.rows {
    every stock in row.levels.lowest..=row.levels.highest {
      row.sample.shortages == short_periods(@fleet, @seed, 0, result.trials, stock)
    }
  }

  // It stops at a planned check, and every range comes from its own row's counts, with a share of
  // the error that allows for all the levels and all the planned checks.
  claim schedule.checkpoints(@budget).has(result.trials)
  claim every row in result.rows {
    row.bounds == row.sample.bounds(
      schedule.error_per_bound(@confidence, @levels, schedule.checkpoints(@budget).size)
    )
  }

  // Sampling never goes past the budget, or on from a check that settled every level.
  claim before Tally.sample_until(trials: total) { total <= @budget }
  claim before Tally.sample_until() { not (findings.is_settled returned true) }

  // Each check before the last left a level undecided.
  claim every check in schedule.checkpoints(@budget) {
    if check < result.trials { @is_open_after(check) }
  }

  // A level is left undecided only when the whole budget has been spent.
  claim every row in result.rows {
    if row.bounds.low <= @target < row.bounds.high { result.trials == @budget }
  }

  checkpoints = schedule.checkpoints(@budget)
  error = schedule.error_per_bound(@confidence, @levels, checks: checkpoints.size)

  var tally = Tally()
  for at, trials in checkpoints {
    invariant every earlier in 0..at { @is_open_after(checkpoints[earlier]) }
    invariant every stock: Int {
      tally.periods_needing_over(stock) == short_periods(@fleet, @seed, 0, tally.periods(), stock)
    }

    // allow(slow-guard): it runs once for each check, and there are at most 35 of those
    tally.sample_until(@fleet, @seed, trials)
    prove every stock: Int {
      tally.periods_needing_over(stock) == short_periods(@fleet, @seed, 0, trials, stock)
    }

    rows = findings.assess(tally, @levels, error)
    if trials == @budget or findings.is_settled(rows, @target) { return Outcome { trials, rows } }
    prove every row in rows {
      row.sample
        == Sample { shortages: short_periods(@fleet, @seed, 0, trials, row.levels.lowest), trials }
    }

    prove every row in rows { @levels.includes(row.levels.lowest) }
    prove @is_open_after(trials)
  }

  panic("the last check is at the budget")
}
