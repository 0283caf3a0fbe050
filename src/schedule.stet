// When the bounds are checked, and how the allowed error is shared among those checks.
import ./chance { Chance }
import ./confidence { Trials }
import ./tally { Levels }

const first_check = 100

pub type Confidence = Chance where 0 < it < 100

// Returns the numbers of trials after which the bounds are checked. They double, so that there are
// few checks to share the error. They're fixed before sampling begins, which the bounds rely on.
pub fn checkpoints(budget: Trials) -> List<Trials> {
  claim result.size >= 1 and result[result.size - 1] == budget
  claim every at in 0..result.size - 1 { result[at] < result[at + 1] and result[at] < budget }

  var points = List<Trials>(), trials = first_check
  while trials < budget {
    points.push(trials)
    trials *= 2
  }

  points.push(budget)
  points
}

// Returns the chance of error that's allowed to one end of one level's range at one check. These
// add up to what the confidence leaves, so all of the ends hold together with that confidence, even
// though the levels share their trials and sampling stops when it sees the answer.
pub fn error_per_bound(confidence: Confidence, levels: Levels, checks: Int) -> F64 {
  require checks >= 1
  claim 0.0 < result < 1.0

  // Apart from rounding, the shares of all the ends add up to the error that's allowed.
  spec ends = 2.0 * F64(levels.highest - levels.lowest + 1) * F64(checks)
  spec allowed = F64(100 - confidence) / 100.0
  claim (result * ends - allowed).abs() <= allowed * 1e-14

  level_count = levels.highest - levels.lowest + 1
  prove 1.0 <= F64(level_count) <= 1e17
  F64(100 - confidence) / 100.0 / (2.0 * F64(level_count) * F64(checks))
}
