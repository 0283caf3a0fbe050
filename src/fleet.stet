// The site that the planner describes, and the mean rates that follow from it.
//
// Throughout the code, a failure is one event. A single failure takes down one machine, and a batch
// takes down all of its machines at once. So a count of failures isn't a count of machines.
import ./repair { Days, Repair }

pub const days_in_year = 365

pub type Servers = Int where it >= 1, "has to be at least 1"

// The mean number of failures in a year for one running server.
pub type FailureRate = F64 where it >= 0.0

// One kind of failure that takes down several servers at one moment. Each size from `smallest` to
// `largest` is equally likely.
pub data Batch {
  smallest: Servers,
  largest: Servers,
  every: Days,             // the mean time between these batches at the whole site
  repair: Repair? = none,  // the fleet's is used if there's none
} where smallest <= largest and every > 0.0

pub fn Batch.per_day(self) -> F64 { 1.0 / @every }

pub fn Batch.machines_per_day(self) -> F64 { (F64(@smallest) + F64(@largest)) / 2.0 * @per_day() }

// A period begins with nothing in repair, or at a random moment of a site that has long been
// running.
pub type Start = full | running

pub data Fleet {
  servers: Servers,
  failure_rate: FailureRate,
  repair: Repair,
  period: Days,
  start: Start = :full,
  batches: List<Batch> = [],
}

pub fn Fleet.repair_of(self, batch: Batch) -> Repair { batch.repair else @repair }

pub fn Fleet.singles_per_day(self) -> F64 { F64(@servers) * @failure_rate / F64(days_in_year) }

// A batch counts once here, whatever its size.
pub fn Fleet.failures_per_day(self) -> F64 {
  @singles_per_day() + @batches.sum(batch => batch.per_day())
}

// The mean number of machines that fail in a period, singly or in batches.
pub fn Fleet.machines_per_period(self) -> F64 {
  (@singles_per_day() + @batches.sum(batch => batch.machines_per_day())) * @period
}

// The mean number of machines that are in repair as the period begins.
pub fn Fleet.expected_away(self) -> F64 {
  match @start {
    :full => 0.0
    :running => @singles_per_day() * @repair.mean()
      + @batches.sum(batch => batch.machines_per_day() * @repair_of(batch).mean())
  }
}

// A machine that's away at the start is as much work as one that fails in the period.
pub fn Fleet.machines_to_simulate(self) -> F64 { @machines_per_period() + @expected_away() }
