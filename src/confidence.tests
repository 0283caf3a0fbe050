// Returns the exact binomial probability of this many shortages.
fn probability(shortages: Int, trials: Int, truth: F64) -> F64 {
  (k, n) = (F64(shortages), F64(trials))
  ways = (n + 1.0).ln_gamma() - (k + 1.0).ln_gamma() - (n - k + 1.0).ln_gamma()
  (ways + k * truth.ln() + (n - k) * (1.0 - truth).ln()).exp()
}

test "each end of the range is wrong no more often than the allowed error" {
  trials = each(1, 7, 100, 1_000)
  error = each(0.25, 0.01, 1e-6)
  ranges = List.filled_by(trials + 1, shortages => Sample { shortages, trials }.bounds(error))

  // An end is likeliest to be wrong when the truth is just beyond one of its possible values.
  for at in 0..=trials by trials.ceil_div(100) {
    for truth in [F64(ranges[at].low) - 1e-10, F64(ranges[at].high) + 1e-10] {
      if not (0.0 < truth < 100.0) { continue }
      var too_high = 0.0, too_low = 0.0
      for shortages, range in ranges {
        weight = probability(shortages, trials, truth / 100.0)
        if F64(range.low) > truth { too_high += weight }
        if F64(range.high) < truth { too_low += weight }
      }

      expect too_high <= error and too_low <= error
    }
  }
}

test "the range contains the observed share" (sample: Sample) {
  range = sample.bounds(1e-4)
  expect range.low <= sample.share(:floor) and sample.share(:ceiling) <= range.high
}

test "the range is no wider than Hoeffding's" (sample: Sample) {
  range = sample.bounds(1e-4)
  reach = 100.0 * ((1.02e4).ln() / (2.0 * F64(sample.trials))).sqrt()
  expect F64(range.high - range.low) <= 2.0 * reach + 4e-9
}

test "seeing no shortage doesn't rule one out" {
  // This solves (1 - p)^1000 = 0.05 * exp(-0.01).
  expect Sample { shortages: 0, trials: 1_000 }.bounds(0.05) == Bounds { low: 0, high: 0.300121959 }
  expect Sample { shortages: 0, trials: most_trials }.bounds(0.05).high > 0
}

// The expected ends were worked out separately, in decimal arithmetic with 60 digits.
test "rounding doesn't move the ends of the largest sample" {
  expect Sample { shortages: 10_000_000_000, trials: most_trials }.bounds(1e-6)
    == Bounds { low: 0.999947680, high: 1.000052322 }
}

// The warning that a budget can't show any level to be sufficient relies on this.
test "no sample has a lower top than one with no shortages in as many trials or more" (
  sample: Sample,
  other: Trials,
) {
  error = each(0.25, 1e-4, 1e-30)
  trials = max(sample.trials, each(other, min(sample.trials + 1, most_trials)))
  expect Sample { shortages: 0, trials }.bounds(error).high <= sample.bounds(error).high
}
