// What the tests of the simulation use to compare its draws with exact chances.

// The chance of this count, in a Poisson distribution with this mean.
pub fn poisson(mean: F64, count: Int) -> F64 {
  (-mean).exp() * mean.powi(count) / F64(count + 1).gamma()
}

// Checks that `hits` out of `trials` is within four standard errors of the true chance.
pub fn expect_share(hits: Int, trials: Int, chance: F64) {
  standard_error = (chance * (1.0 - chance) / F64(trials)).sqrt()
  expect (F64(hits) / F64(trials) - chance).abs() <= 4.0 * standard_error
}
