// The sites and repairs that the tests of the simulation share.
import ./repair { Window }

// This has 4 failures in a period, on average.
pub fn small_fleet(repair: Repair) -> Fleet {
  Fleet { servers: 73, failure_rate: 0.2, repair, period: 100.0 }
}

// Each has a mean of 50 days, so that 2 of a small fleet's machines are away on average.
pub const slow_repairs: List<Repair> = [
  :fixed(50.0),
  :uniform(Window { shortest: 0.0, longest: 100.0 }),
  :uniform(Window { shortest: 25.0, longest: 75.0 }),
  :uniform(Window { shortest: 50.0, longest: 50.0 }),
  :exponential(50.0),
]

pub fn batch_of(smallest: Int, largest: Int, every: F64, repair: Repair? = none) -> Batch {
  Batch { smallest, largest, every, repair }
}
