// One simulated planning period.
//
// Until its first shortage, a fleet is at full strength whatever its stock, so its failures come at
// the same steady rate. A running site is taken to have kept that rate all along. One period
// therefore answers for every stock level at once: it has a shortage just when the stock is less
// than the most machines that were in repair just after one of its failures.
import random { Rng }
import ./draws { unit_exponential }
import ./fleet { Batch, Fleet }
import ./running_start { draw_away }
import ./shelf { Failure, Shelf, runs_short }

// Simulates one period, and returns the fewest spares that would have seen it through.
pub fn spares_needed(fleet: Fleet, edit rng: Rng) -> Size {
  // A stock is less than the result exactly when one of the failures finds too few spares.
  claim every stock: Size {
    runs_short(stock, drawn_away(), drawn_failures()) == (stock < result)
  }

  // However quick its repairs, a batch is never seen through with fewer spares than its machines.
  claim every failure in drawn_failures() { failure.return_days().size <= result }

  // It draws the machines that are away just once, unless there's no failure for them to affect.
  claim draw_away.calls.size == if drawn_failures().is_empty() { 0 } else { 1 }

  // It draws failures until there are no more.
  claim last next_failure returned none

  rate = fleet.failures_per_day()
  first = next_failure(fleet, rate, 0.0, edit rng) else return 0
  var shelf = Shelf(draw_away(fleet, edit rng), first)
  while next_failure(fleet, rate, shelf.today, edit rng) is some(failure) {
    invariant identical(shelf.failures, drawn_failures())

    shelf.replace_machines(failure)
  }

  shelf.spares_needed()
}

// The failures that the call has drawn so far, in order.
spec fn drawn_failures() -> [Failure] {
  next_failure.calls.filter_map(call => call.result else none)
}

// The return days of the machines that the call has drawn as away at the start.
spec fn drawn_away() -> [F64] { draw_away.calls.flat_map(call => call.result else []) }

// Draws the failure that comes next after this day. Returns none if the period ends first. Single
// failures and batches together come at one steady rate, which is the sum of theirs.
inline fn next_failure(fleet: Fleet, rate: F64, today: F64, edit rng: Rng) -> Failure? {
  claim if result is some(failure) { failure.day < fleet.period }

  if rate == 0.0 { return none }

  day = today + unit_exponential(edit rng) / rate
  if day >= fleet.period { return none }
  if draw_kind(fleet, rate, edit rng) is some(batch) {
    return draw_batch(fleet, batch, day, edit rng)
  }

  // allow(slow-guard): there's only one machine to check
  Failure { day, machines: :single(day + fleet.repair.draw(edit rng)) }
}

// Draws which kind of batch a failure is, in proportion to their rates, or none for a single one.
// `rate` is the fleet's failures per day.
fn draw_kind(fleet: Fleet, rate: F64, edit rng: Rng) -> Batch? {
  // With no batches it takes nothing from the stream, or old seeds would give new reports.
  claim if fleet.batches.is_empty() { result is none and identical(rng, old rng) }

  last = try fleet.batches.last()
  var left = rate * rng.float() - fleet.singles_per_day()
  if left < 0.0 { return none }

  // The last kind takes whatever rounding leaves over.
  for batch in fleet.batches[..fleet.batches.size - 1] {
    left -= batch.per_day()
    if left < 0.0 { return batch }
  }

  last
}

// Draws a batch of this kind that fails on this day.
fn draw_batch(fleet: Fleet, batch: Batch, day: F64, edit rng: Rng) -> Failure {
  claim result.day == day and batch.smallest <= result.return_days().size <= batch.largest

  repair = fleet.repair_of(batch)
  size = rng.between(batch.smallest, batch.largest)

  // allow(slow-guard): it checks each machine once, which costs less than drawing its repair
  Failure { day, machines: :batch(List.filled_by(size, _ => day + repair.draw(edit rng))) }
}
