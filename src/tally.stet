// The results of many simulated periods, and the shortages that they mean for each stock level.
import parallel
import random
import ./fleet { Fleet }
import ./period

// Consecutive stock levels, including both ends.
pub data Levels { lowest: Size, highest: Size } where lowest <= highest

pub spec fn Levels.includes(self, stock: Int) -> Bool { @lowest <= stock <= @highest }

// `periods` of the simulated periods needed exactly this many spares.
data Demand { spares: Size, periods: Size }

pub type Tally { demands: List<Demand> = [] }

pub fn Tally.new() -> Tally { Tally {} }

fn Tally.record(edit self, demand: Demand) {
  claim @periods() == (old self).periods() + demand.periods
  claim every stock: Int {
    @periods_needing_over(stock)
      == (old self).periods_needing_over(stock)
        + if demand.spares > stock { demand.periods } else { 0 }
  }

  if edit @demands.first_where(each => each.spares == demand.spares) is some(known) {
    known.periods += demand.periods
  } else {
    @demands.push(demand)
  }
}

fn Tally.merge(edit self, other: Tally) {
  claim @periods() == (old self).periods() + other.periods()
  claim every stock: Int {
    @periods_needing_over(stock)
      == (old self).periods_needing_over(stock) + other.periods_needing_over(stock)
  }

  for demand in other.demands { @record(demand) }
}

pub spec fn Tally.periods(self) -> Int { @demands.sum(demand => demand.periods) }

pub fn Tally.trials(self) -> Int {
  claim result == @periods()

  @demands.sum(demand => demand.periods)
}

// Simulates the period with this number. Each has its own random stream, so its result doesn't
// depend on the number of cores, or on where sampling paused. It returns an Int because a claim
// could rely on a Size only if the simulation were proved to end.
fn simulate_period(fleet: Fleet, seed: u64, number: Int) -> Int {
  // `short_periods` shares this function with the code, so it needs a claim of its own.
  claim period.spares_needed.calls.size == 1
  claim last period.spares_needed(fleet: simulated) returned needed
    and identical(simulated, fleet)
    and result == needed

  var rng = random.stream(seed, number)
  period.spares_needed(fleet, edit rng)
}

// How many of the seed's periods, from `first` up to `end`, need more spares than this stock.
pub spec fn short_periods(fleet: Fleet, seed: u64, first: Int, end: Int, stock: Int) -> Int {
  range_list(first, end).count(number => simulate_period(fleet, seed, number) > stock)
}

fn Tally.of_periods(fleet: Fleet, seed: u64, first: Int, end: Int) -> Tally {
  require first <= end
  claim result.periods() == end - first
  claim every stock: Int {
    result.periods_needing_over(stock) == short_periods(fleet, seed, first, end, stock)
  }

  var tally = Tally {}
  for number in first..end {
    invariant every stock: Int {
      tally.periods_needing_over(stock) == short_periods(fleet, seed, first, number, stock)
    }

    tally.record(Demand { spares: simulate_period(fleet, seed, number), periods: 1 })
  }

  tally
}

// The periods are split into this many chunks, which the cores share.
const chunk_count = 256

fn chunk_start(first: Int, end: Int, chunk: Int) -> Int {
  first + (end - first) * chunk / chunk_count
}

// Simulates the seed's next periods, until there have been `trials` in all.
pub fn Tally.sample_until(edit self, fleet: Fleet, seed: u64, trials: Int) {
  require trials >= @trials()
  claim @periods() == trials
  claim every stock: Int {
    @periods_needing_over(stock)
      == (old self).periods_needing_over(stock)
        + short_periods(fleet, seed, (old self).periods(), trials, stock)
  }

  // This isn't a `parallel.fold`, since an invariant can't describe a fold's running total.
  done = @trials()
  parts = parallel.filled_by(chunk_count, chunk => {
    Tally.of_periods(
      fleet,
      seed,
      chunk_start(done, trials, chunk),
      chunk_start(done, trials, chunk + 1),
    )
  })

  for chunk, part in parts {
    invariant @periods() == chunk_start(done, trials, chunk)
    invariant every stock: Int {
      @periods_needing_over(stock)
        == (old self).periods_needing_over(stock)
          + short_periods(fleet, seed, done, @periods(), stock)
    }

    @merge(part)
  }
}

pub spec fn Tally.periods_needing_over(self, stock: Int) -> Int {
  @demands.sum(demand => if demand.spares <= stock { 0 } else { demand.periods })
}

// Returns the number of periods in which this stock would have run short.
pub fn Tally.shortages(self, stock: Int) -> Int {
  claim result == @periods_needing_over(stock)

  @demands.sum(demand => if demand.spares > stock { demand.periods } else { 0 })
}

// Returns the levels from `lowest` upward that ran short in the very same periods as it did. A
// large fleet has thousands of levels that always run short, and this lets them share one row.
pub fn Tally.levels_like(self, lowest: Size, up_to: Size) -> Levels {
  require lowest <= up_to
  claim result.lowest == lowest and result.highest <= up_to
  claim every stock in lowest..=result.highest {
    @periods_needing_over(stock) == @periods_needing_over(lowest)
  }

  var highest = up_to
  for demand in @demands {
    if lowest < demand.spares <= highest { highest = demand.spares - 1 }
  }

  Levels { lowest, highest }
}
