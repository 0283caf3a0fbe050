// One simulated planning period.
//
// Until its first shortage, a fleet is at full strength whatever its stock, so its failures come at
// the same steady rate. A running site is taken to have kept that rate all along. One period
// therefore answers for every stock level at once: it has a shortage just when the stock is less
// than the most machines that were in repair just after one of its failures.
import random { Rng }
import ./draws { unit_exponential }
import ./repair { Days, Repair }
import ./running_start { draw_away }
import ./shelf { Failure, Shelf, runs_short }

pub const days_in_year = 365

pub type Servers = Int where it >= 1, "has to be at least 1"

// The mean number of failures in a year for one running server.
pub type FailureRate = F64 where it >= 0.0

// One kind of failure that takes down several servers at one moment. Each size from `smallest` to
// `largest` is equally likely.
pub data Batch {
  smallest: Servers,
  largest: Servers,
  every: Days,             // the mean time between these batches at the whole site
  repair: Repair? = none,  // the fleet's is used if there's none
} where smallest <= largest and every > 0.0

pub fn Batch.per_day(self) -> F64 { 1.0 / @every }

pub fn Batch.machines_per_day(self) -> F64 { (F64(@smallest) + F64(@largest)) / 2.0 * @per_day() }

// A period begins with nothing in repair, or at a random moment of a site that has long been
// running.
pub type Start = full | running

pub data Fleet {
  servers: Servers,
  failure_rate: FailureRate,
  repair: Repair,
  period: Days,
  start: Start = :full,
  batches: List<Batch> = [],
}

pub fn Fleet.repair_of(self, batch: Batch) -> Repair { batch.repair else @repair }

pub fn Fleet.singles_per_day(self) -> F64 { F64(@servers) * @failure_rate / F64(days_in_year) }

// A batch counts once here, whatever its size.
pub fn Fleet.failures_per_day(self) -> F64 {
  @singles_per_day() + @batches.sum(batch => batch.per_day())
}

// The mean number of machines that fail in a period, singly or in batches.
pub fn Fleet.machines_per_period(self) -> F64 {
  (@singles_per_day() + @batches.sum(batch => batch.machines_per_day())) * @period
}

// The mean number of machines that are in repair as the period begins.
pub fn Fleet.expected_away(self) -> F64 {
  match @start {
    :full => 0.0
    :running => @singles_per_day() * @repair.mean()
      + @batches.sum(batch => batch.machines_per_day() * @repair_of(batch).mean())
  }
}

// A machine that's away at the start is as much work as one of the period's own failures.
pub fn Fleet.failures_to_simulate(self) -> F64 { @machines_per_period() + @expected_away() }

// Draws which kind of batch a failure is, in proportion to their rates, or none for a single one.
// `rate` is the fleet's failures per day.
fn Fleet.draw_kind(self, rate: F64, edit rng: Rng) -> Batch? {
  // With no batches it takes nothing from the stream, or old seeds would give new reports.
  claim if @batches.is_empty() { result is none and identical(rng, old rng) }

  last = try @batches.last()
  var left = rate * rng.float() - @singles_per_day()
  if left < 0.0 { return none }

  // The last kind takes whatever rounding leaves over.
  for batch in @batches[..@batches.size - 1] {
    left -= batch.per_day()
    if left < 0.0 { return batch }
  }

  last
}

// Draws a batch of this kind that fails on this day.
fn Fleet.draw_batch(self, batch: Batch, day: F64, edit rng: Rng) -> Failure {
  claim result.day == day and batch.smallest <= result.return_days().size <= batch.largest

  repair = @repair_of(batch)
  size = rng.between(batch.smallest, batch.largest)

  // allow(slow-guard): it checks each machine once, which costs less than drawing its repair
  Failure { day, machines: :batch(List.filled_by(size, _ => day + repair.draw(edit rng))) }
}

// Draws the failure that comes next after this day. Returns none if the period ends first. Single
// failures and batches together come at one steady rate, which is the sum of theirs.
inline fn Fleet.next_failure(self, rate: F64, today: F64, edit rng: Rng) -> Failure? {
  claim if result is some(failure) { failure.day < @period }

  if rate == 0.0 { return none }

  day = today + unit_exponential(edit rng) / rate
  if day >= @period { return none }
  if @draw_kind(rate, edit rng) is some(batch) { return @draw_batch(batch, day, edit rng) }

  // allow(slow-guard): there's only one machine to check
  Failure { day, machines: :single(day + @repair.draw(edit rng)) }
}

// Simulates one period, and returns the fewest spares that would have seen it through.
pub fn Fleet.spares_needed(self, edit rng: Rng) -> Size {
  // A stock is less than the result exactly when one of the failures finds too few spares.
  claim every stock: Size {
    runs_short(stock, drawn_away(), drawn_failures()) == (stock < result)
  }

  // However quick its repairs, a batch is never seen through with fewer spares than its machines.
  claim every failure in drawn_failures() { failure.return_days().size <= result }

  // It draws the machines that are away just once, unless there's no failure for them to affect.
  claim draw_away.calls.size == if drawn_failures().is_empty() { 0 } else { 1 }

  // It draws failures until there are no more.
  claim last Fleet.next_failure returned none

  rate = @failures_per_day()
  first = @next_failure(rate, 0.0, edit rng) else return 0
  var shelf = Shelf(draw_away(self, edit rng), first)
  while @next_failure(rate, shelf.today, edit rng) is some(failure) {
    invariant identical(shelf.failures, drawn_failures())

    shelf.replace_machines(failure)
  }

  shelf.spares_needed()
}

// The failures that the call has drawn so far, in order.
spec fn drawn_failures() -> [Failure] {
  Fleet.next_failure.calls.filter_map(call => call.result else none)
}

// The return days of the machines that the call has drawn as away at the start.
spec fn drawn_away() -> [F64] { draw_away.calls.flat_map(call => call.result else []) }
