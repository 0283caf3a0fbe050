// The random draws that failures, repairs and the running start have in common.
import random { Rng }

pub fn unit_exponential(edit rng: Rng) -> F64 { -(1.0 - rng.float()).ln() }

// Calls `action` a Poisson number of times. That's how many unit exponentials fit in the mean.
pub fn repeat_poisson(mean: F64, edit rng: Rng, action: fn(edit Rng)) {
  if mean == 0.0 { return }

  var total = unit_exponential(edit rng)
  while total < mean {
    action(edit rng)
    total += unit_exponential(edit rng)
  }
}
