// The levels to try when the planner names none.
import ./fleet { Fleet }
import ./limits { most_machines }
import ./repair { Repair }
import ./study { Target }
import ./tally { Levels }

// Returns the levels from 0 up to one whose chance of a shortage is under a tenth of the target.
// They're chosen before sampling, because the allowed error is shared among them. A poor choice
// could cost trials, but couldn't make a verdict wrong.
pub fn choose(fleet: Fleet, target: Target) -> Levels {
  require fleet.machines_to_simulate() <= most_machines

  // The chance of a shortage is at most the expected failures, times the chance that one of them
  // finds too few spares. So it's enough for that second chance to be exp(-rarity).
  rarity = (fleet.failures_per_day() * fleet.period / (F64(target) / 100.0 / 10.0)).ln()
  if rarity <= 0.0 { return Levels { lowest: 0, highest: 0 } }

  // The number in repair has a mean of at most `load`, and a variance of at most `variance`. No
  // failure adds more than `largest` to it.
  var load = fleet.singles_per_day() * days_away(fleet, fleet.repair)
  var variance = load, largest = 1.0
  for batch in fleet.batches {
    away = batch.machines_per_day() * days_away(fleet, fleet.repair_of(batch))
    load += away
    variance += away * F64(batch.largest)
    largest = max(largest, F64(batch.largest))
  }

  // This is Bernstein's bound on that number. Staying below it leaves one spare, and a batch needs
  // more.
  in_repair = load + (2.0 * variance * rarity).sqrt() + largest * rarity / 3.0
  ample = in_repair.ceil() + (largest - 1.0)

  // A rare, vast batch can put that past the highest level that there is.
  Levels { lowest: 0, highest: ample.to_int_clamped(0, Size.largest()) }
}

// At any moment of the period, at most this many days' worth of failures are away, on average.
fn days_away(fleet: Fleet, repair: Repair) -> F64 {
  match fleet.start {
    :full => min(repair.mean(), fleet.period)
    :running => repair.mean()
  }
}
