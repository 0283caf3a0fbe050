// One simulated planning period.
//
// Until its first shortage, a fleet is at full strength whatever its stock, so its failures come at
// the same steady rate. One period therefore answers for every stock level at once: it has a
// shortage just when the stock is less than the most machines that were in repair at one time.
import random { Rng }

pub const days_in_year = 365.0

// With many more failures than this in a period, the gaps between them would be lost to rounding.
pub const most_failures = 1e12

pub type Days = F64 where it >= 0.0 and it.is_finite()

// How long a failed machine takes to get back to the shelf. Repairs don't wait for each other.
pub type Repair = fixed(Days) | uniform(Window) | exponential(mean: Days)

pub data Window { shortest: Days, longest: Days } where shortest <= longest

pub fn Repair.mean(self) -> F64 {
  match self {
    :fixed(days) | :exponential(days) => days
    :uniform(window) => window.shortest / 2.0 + window.longest / 2.0
  }
}

fn Repair.draw(self, edit rng: Rng) -> F64 {
  match self {
    :fixed(days) => days
    :uniform(window) => window.shortest + (window.longest - window.shortest) * rng.float()
    :exponential(mean) => mean * unit_exponential(edit rng)
  }
}

fn unit_exponential(edit rng: Rng) -> F64 { -(1.0 - rng.float()).ln() }

// The spares that a period has needed so far. For each, it holds the day on which the machine that
// it replaced gets back to the shelf. That day may have passed.
type Shelf { return_days: Heap<F64> = Heap() }

// Replaces a machine that fails, with a repaired one if any is back, and else with one more spare.
fn Shelf.replace_machine(edit self, fails_on: F64, returns_on: F64) {
  if @return_days.peek() is some(earliest) and earliest <= fails_on {
    @return_days.replace_first(returns_on, (a, b) => a < b)
  } else {
    @return_days.push(returns_on, (a, b) => a < b)
  }
}

pub type Servers = Int where it >= 1, "has to be at least 1"

// The mean number of failures in a year for one running server.
pub type FailureRate = F64 where it >= 0.0

pub data Fleet { servers: Servers, failure_rate: FailureRate, repair: Repair, period: Days }

pub fn Fleet.failures_per_day(self) -> F64 { F64(@servers) * @failure_rate / days_in_year }

pub fn Fleet.failures_per_period(self) -> F64 { @failures_per_day() * @period }

// Simulates one period, and returns the fewest spares that would have seen it through.
pub fn Fleet.spares_needed(self, edit rng: Rng) -> Size {
  rate = @failures_per_day()
  if rate == 0.0 { return 0 }

  var shelf = Shelf {}, today = 0.0
  loop {
    today += unit_exponential(edit rng) / rate
    if today >= @period { return shelf.return_days.size }
    shelf.replace_machine(today, today + @repair.draw(edit rng))
  }
}
