// Confidence bounds on a chance, from how often it came up in a fixed number of trials.
//
// They rest on Chernoff's bound, which is no approximation and holds for any number of trials. If
// the true chance is p, then a share of n trials that's at q or further from p comes up with a
// chance of at most exp(-n * KL(q, p)), where KL is the Kullback-Leibler divergence. So a chance is
// ruled out when it would make the observed share less likely than the allowed error.
import ./chance { Bounds, Chance, Percent }

// Rounding in `surprise` grows with the number of trials. Up to this many, `rounding_margin` covers
// it many times over.
pub const most_trials = 1_000_000_000_000
const rounding_margin = 0.01

const certain: Chance = 100

pub type Trials = Int where 1 <= it <= most_trials, "has to be from 1 to a trillion"
pub data Sample { shortages: Int, trials: Trials } where 0 <= shortages <= trials

// Returns the share of the trials that had a shortage.
pub fn Sample.share(self, rounding: Round) -> Chance {
  units = @shortages.mul_div(certain.units, @trials, rounding) else panic("a share is at most 100%")
  Percent.units(units)
}

// Returns a range that lies above the true chance with a probability of at most `error`, and below
// it with a probability of at most `error`. Both ends are rounded outward.
pub fn Sample.bounds(self, error: F64) -> Bounds {
  require 0.0 < error < 1.0

  // The range contains the share that was observed.
  claim result.low.units * @trials <= @shortages * certain.units <= result.high.units * @trials

  // An end stops short of 0 or 100% only at a chance that Chernoff's bound rules out.
  claim result.low == 0 or @surprise(result.low) >= rounding_margin - error.ln()
  claim result.high == certain or @surprise(result.high) >= rounding_margin - error.ln()

  threshold = rounding_margin - error.ln()
  Bounds {
    low: @first_ruled_out(threshold, start: @share(:floor), end: 0),
    high: @first_ruled_out(threshold, start: @share(:ceiling), end: certain),
  }
}

// Bisects for the first chance past `start`, toward `end`, whose surprise reaches the threshold.
// Returns `end` if there's none.
fn Sample.first_ruled_out(self, threshold: F64, start: Chance, end: Chance) -> Chance {
  claim min(start, end) <= result <= max(start, end)
  claim result == end or @surprise(result) >= threshold

  var plausible = start, ruled_out = end
  while (ruled_out.units - plausible.units).abs() > 1 {
    invariant min(start, end) <= plausible <= max(start, end)
    invariant min(start, end) <= ruled_out <= max(start, end)

    middle = Percent.units((plausible.units + ruled_out.units) / 2)
    if @surprise(middle) >= threshold { ruled_out = middle } else { plausible = middle }
  }

  ruled_out
}

// Returns n * KL(q, p), for a chance p that's strictly between 0 and 100%.
fn Sample.surprise(self, truth: Chance) -> F64 {
  // The two terms nearly cancel. Giving both the same `excess` makes its rounding cancel too.
  excess = F64(@shortages) - @expected_count(truth)
  log_ratio_term(@shortages, @expected_count(truth), excess)
    + log_ratio_term(@trials - @shortages, @expected_count(certain - truth), -excess)
}

fn Sample.expected_count(self, chance: Chance) -> F64 {
  F64(@trials) * F64(chance.units) / F64(certain.units)
}

// Returns observed * ln(observed / expected), where `excess` is observed - expected.
fn log_ratio_term(observed: Int, expected: F64, excess: F64) -> F64 {
  if observed == 0 { 0.0 } else { F64(observed) * (excess / expected).log1p() }
}
