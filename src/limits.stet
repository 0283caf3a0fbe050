// The limits on what can be simulated, and the proof that within them, time isn't lost to rounding.
import ./fleet { Batch, Fleet }
import ./repair { Repair }

// If many more machines than this failed in a period, the gaps between failures could be lost to
// rounding.
pub const most_machines = 1e12

// In a period that's many more repairs long than this, the repairs would be lost to rounding.
const most_repair_lengths = 1e12

// To the planner, each machine is a failure, so that's what these messages call them.
pub table Refusal        | message: LogLine {
  batch_too_large        | "--batch: SIZE can't be more than --servers"
  too_many_in_period     | "over a trillion failures in one period are too many to simulate"
  too_many_with_away     | "over a trillion failures, counting the machines away at the start, are too many to simulate"
  repair_too_short       | "a repair under a trillionth of the period is too short to simulate"
  batch_repair_too_short | "--batch: a repair under a trillionth of the period is too short to simulate"
}

// Returns the first reason that this fleet can't be simulated, if there is one.
pub fn refusal(fleet: Fleet) -> Refusal? {
  claim if result is none { keeps_time(fleet) }

  if fleet.batches.any(batch => batch.largest > fleet.servers) { return :batch_too_large }
  if fleet.machines_per_period() > most_machines { return :too_many_in_period }
  if fleet.machines_to_simulate() > most_machines { return :too_many_with_away }
  if is_too_short(fleet.repair, fleet.period) { return :repair_too_short }
  if fleet.batches.any(batch => is_too_short(fleet.repair_of(batch), fleet.period)) {
    return :batch_repair_too_short
  }

  proof limits_keep_time(fleet)
  none
}

fn is_too_short(repair: Repair, period: F64) -> Bool {
  0.0 < repair.mean() < period / most_repair_lengths
}

// Whether each mean repair, and the mean gap between failures, all survive being added to the day.
pub spec fn keeps_time(fleet: Fleet) -> Bool {
  rate = fleet.failures_per_day()
  clock_keeps(fleet, fleet.repair.mean())
    and (every batch in fleet.batches { clock_keeps(fleet, fleet.repair_of(batch).mean()) })
    and if is_ordinary(rate) { clock_keeps(fleet, 1.0 / rate) }
}

// Whether adding this length to any day of the period moves it on by that, to within a thousandth.
spec fn clock_keeps(fleet: Fleet, length: F64) -> Bool {
  every day: F64 {
    if is_ordinary(fleet.period) and is_ordinary(length) and 0.0 <= day <= fleet.period {
      ((day + length) - day - length).abs() <= length / 1_000.0
    }
  }
}

// The prover can't follow rounding near the ends of a float's range.
spec fn is_ordinary(number: F64) -> Bool { 1e-25 <= number <= 1e25 }

// These lemmas say `not (x > y)` because that's all that passing a limit shows. `x <= y` would also
// rule out a NaN, which is what an infinite rate gives over a period of 0 days.
proof fn limits_keep_time(fleet: Fleet) {
  require not (fleet.machines_per_period() > most_machines)
  require not is_too_short(fleet.repair, fleet.period)
  require every batch in fleet.batches { not is_too_short(fleet.repair_of(batch), fleet.period) }
  claim keeps_time(fleet)

  repair_keeps_time(fleet, fleet.repair)
  prove every batch in fleet.batches { clock_keeps(fleet, fleet.repair_of(batch).mean()) } by {
    repair_keeps_time(fleet, fleet.repair_of(batch))
  }

  batches_have_machines(fleet.batches)
  prove not (fleet.failures_per_day() * fleet.period > most_machines)
  gap_keeps_time(fleet, fleet.failures_per_day())
}

proof fn repair_keeps_time(fleet: Fleet, repair: Repair) {
  require not is_too_short(repair, fleet.period)
  claim clock_keeps(fleet, repair.mean())
}

proof fn gap_keeps_time(fleet: Fleet, rate: F64) {
  require not (rate * fleet.period > most_machines)
  claim if is_ordinary(rate) { clock_keeps(fleet, 1.0 / rate) }
}

// So a limit on the machines that fail is also one on the failures.
proof fn batches_have_machines(batches: [Batch]) {
  claim 0.0
    <= batches.sum(batch => batch.per_day())
    <= batches.sum(batch => batch.machines_per_day())

  if batches.last() is some(last) {
    rest = batches[..batches.size - 1]
    batches_have_machines(rest)
    prove 0.0 <= last.per_day() <= last.machines_per_day()
    adding_keeps_order(
      rest.sum(batch => batch.per_day()),
      rest.sum(batch => batch.machines_per_day()),
      last.per_day(),
      last.machines_per_day(),
    )
  }
}

proof fn adding_keeps_order(low: F64, high: F64, less: F64, more: F64) {
  require 0.0 <= low <= high and 0.0 <= less <= more
  claim 0.0 <= low + less <= high + more

  prove low + less <= high + less
}
