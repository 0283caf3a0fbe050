// Samples until every level is settled, or the trial budget runs out.
import ./chance { Chance }
import ./confidence { Trials }
import ./findings { Row }
import ./fleet { Fleet }
import ./schedule { Confidence }
import ./tally { Levels, Tally }

pub type Target = Chance where 0 < it < 100

pub data Study {
  fleet: Fleet,
  levels: Levels,
  target: Target,
  confidence: Confidence,
  budget: Trials,
  seed: u64,
}

// The rows are those of the last check.
pub data Outcome { trials: Trials, rows: List<Row> }

pub fn Study.run(self) -> Outcome uses nothing {
  claim findings.covers(result.rows, @levels)
  claim result.trials <= @budget

  // A level is left undecided only when the whole budget has been spent.
  claim every row in result.rows {
    if row.bounds.low <= @target < row.bounds.high { result.trials == @budget }
  }

  checkpoints = schedule.checkpoints(@budget)
  error = schedule.error_per_bound(@confidence, @levels, checks: checkpoints.size)

  var tally = Tally()
  for trials in checkpoints {
    // allow(slow-guard): it runs once for each check, and there are at most 35 of those
    tally.sample_until(@fleet, @seed, trials)
    rows = findings.assess(tally, @levels, error)
    if trials == @budget or findings.is_settled(rows, @target) { return Outcome { trials, rows } }
  }

  panic("the last check is at the budget")
}
