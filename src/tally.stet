// The results of many simulated periods, and the shortages that they mean for each stock level.
import parallel
import random
import ./fleet { Fleet }

// Consecutive stock levels, including both ends.
pub data Levels { lowest: Size, highest: Size } where lowest <= highest

// `periods` of the simulated periods needed exactly this many spares.
data Demand { spares: Size, periods: Size }

pub type Tally { demands: List<Demand> = [] }

pub fn Tally.new() -> Tally { Tally {} }

fn Tally.record(edit self, demand: Demand) {
  if edit @demands.first_where(each => each.spares == demand.spares) is some(known) {
    known.periods += demand.periods
  } else {
    @demands.push(demand)
  }
}

fn Tally.merge(edit self, other: Tally) {
  for demand in other.demands { @record(demand) }
}

pub fn Tally.trials(self) -> Int { @demands.sum(demand => demand.periods) }

// Simulates more periods, until there have been `trials` in all. Each has its own random stream, so
// the result doesn't depend on the number of cores, or on where sampling paused.
pub fn Tally.sample_until(edit self, fleet: Fleet, seed: u64, trials: Int) {
  require trials >= @trials()

  done = @trials()
  @merge(
    parallel.fold(
      trials - done,
      256,
      Tally {},
      (edit part, index) => {
        var rng = random.stream(seed, done + index)
        part.record(Demand { spares: fleet.spares_needed(edit rng), periods: 1 })
      },
      (edit total, take part) => total.merge(part),
    )
  )
}

pub spec fn Tally.periods_needing_over(self, stock: Int) -> Int {
  @demands.sum(demand => if demand.spares <= stock { 0 } else { demand.periods })
}

// Returns the number of periods in which this stock would have run short.
pub fn Tally.shortages(self, stock: Int) -> Int {
  claim result == @periods_needing_over(stock)

  @demands.sum(demand => if demand.spares > stock { demand.periods } else { 0 })
}

// Returns the levels from `lowest` upward that ran short in the very same periods as it did. A
// large fleet has thousands of levels that always run short, and this lets them share one row.
pub fn Tally.levels_like(self, lowest: Size, up_to: Size) -> Levels {
  require lowest <= up_to
  claim result.lowest == lowest and result.highest <= up_to
  claim every stock in lowest..=result.highest {
    @periods_needing_over(stock) == @periods_needing_over(lowest)
  }

  var highest = up_to
  for demand in @demands {
    if lowest < demand.spares <= highest { highest = demand.spares - 1 }
  }

  Levels { lowest, highest }
}
