// The machines that are already away for repair as a period begins, at a long-running site.
import random { Rng }
import ./draws { repeat_poisson }
import ./fleet { Batch, Fleet }
import ./repair { Progress, Repair }

// Draws the return day of each machine that's in repair as the period begins.
pub fn draw_away(fleet: Fleet, edit rng: Rng) -> List<F64> {
  // A full start takes nothing from the stream, or old seeds would give new reports.
  claim if fleet.start == :full { result.is_empty() and identical(rng, old rng) }

  var return_days = List<F64>()
  if fleet.start == :full { return return_days }

  // The number from single failures is Poisson, and their repairs are independent of each other.
  repeat_poisson(fleet.singles_per_day() * fleet.repair.mean(), edit rng, (edit each) => {
    return_days.push(fleet.repair.draw_remainder(edit each))
  })

  for batch in fleet.batches {
    add_past_batches(batch, fleet.repair_of(batch), edit return_days, edit rng)
  }

  return_days
}

// Adds the return days of the machines that are still away from all past batches of this kind.
//
// There's no end to the past batches, so this draws only those that have a machine away. Think of a
// batch as `largest` numbered places, which its machines fill from the first. It draws the places
// that would be away if they were filled, and keeps one only if it's filled and no earlier place of
// its batch is away. That finds each batch exactly once, by its first machine that's away.
fn add_past_batches(batch: Batch, repair: Repair, edit return_days: List<F64>, edit rng: Rng) {
  repeat_poisson(batch.per_day() * repair.mean() * F64(batch.largest), edit rng, (edit each) => {
    (place, size) = (each.below(batch.largest), each.between(batch.smallest, batch.largest))
    Progress { still_away, left } = repair.draw_progress(edit each)
    if place < size and each.chance((1.0 - still_away).pow(F64(place))) {
      return_days.push(left.draw(edit each))
      for _ in place + 1..size {
        if each.chance(still_away) { return_days.push(left.draw(edit each)) }
      }
    }
  })
}
