// What a shortage is, and how many spares a period's failures need so as not to have one.

// A machine fails on `day`, and is back on the shelf on `returns_on`.
pub data Failure { day: F64, returns_on: F64 } where day <= returns_on

// The spares that are on the shelf on this day, if the site owns `stock` of them. `away` has the
// return day of each machine that was in repair at the start. Each of those took a spare, as did
// each earlier failure, and each finished repair put one back.
spec fn on_shelf(stock: Int, away: [F64], earlier: [Failure], day: F64) -> Int {
  repaired = away.count(back => back <= day) + earlier.count(failure => failure.returns_on <= day)
  stock - away.size - earlier.size + repaired
}

// Whether one of the period's own failures finds no spare on the shelf.
pub spec fn runs_short(stock: Int, away: [F64], failures: [Failure]) -> Bool {
  any at in 0..failures.size { on_shelf(stock, away, failures[..at], failures[at].day) <= 0 }
}

// The spares that a period has needed, from its first failure on. For each, it holds the day on
// which the machine that it replaced gets back to the shelf. That day may have passed.
pub type Shelf {
  return_days: Heap<F64>,
  pub readonly today: F64,  // the day of the latest failure
  pub readonly away_at_start: ProofOnly<List<F64>>,
  pub readonly failures: ProofOnly<List<Failure>>,
}
  // The heap's size is the fewest spares that wouldn't have run short.
  claim every stock: Size {
    runs_short(stock, @away_at_start, @failures) == (stock < @return_days.size)
  }

  // From today on, the days in the heap that are still to come count the machines in repair.
  claim every day: F64 {
    if day >= @today {
      @return_days.items().count(back => back > day) == -on_shelf(0, @away_at_start, @failures, day)
    }
  }

  claim every back in @return_days.items() { not back.is_nan() }
  claim is_heap(@return_days.items(), (a, b) => a < b)

// Returns the shelf just after a period's first failure. Until then, no spare has been needed,
// however many machines were away.
pub fn Shelf.new(take away: List<F64>, first: Failure) -> Shelf {
  require every back in away { not back.is_nan() }
  claim identical(result.away_at_start, old away) and identical(result.failures, [first])

  var return_days = away
  return_days.retain(back => back > first.day)
  return_days.push(first.returns_on)
  Shelf {
    return_days: Heap.of(return_days, (a, b) => a < b),
    today: first.day,
    away_at_start: proof_only(old away),
    failures: proof_only([first]),
  }
}

pub fn Shelf.spares_needed(self) -> Size {
  claim every stock: Size {
    runs_short(stock, @away_at_start, @failures) == (stock < result)
  }

  @return_days.size
}

// Replaces a machine that fails, with a repaired one if any is back, and else with one more spare.
pub fn Shelf.replace_machine(edit self, failure: Failure) {
  require failure.day >= @today
  claim identical(@failures, old @failures + [failure])
  claim identical(@away_at_start, old @away_at_start)

  spec before = @return_days.items()
  spec away = before.count(back => back > failure.day)

  // `away` machines are in repair, and the heap grows just when they account for every spare.
  prove away == -on_shelf(0, @away_at_start, @failures, failure.day)
  proof heap_root_is_minimum(before, (a, b) => a < b)
  if @return_days.peek() is some(earliest) and earliest <= failure.day {
    prove away < before.size
    @return_days.replace_first(failure.returns_on, (a, b) => a < b)
    prove every day: F64 {
      if day >= failure.day {
        @return_days.items().count(back => back > day)
          == before.count(back => back > day) + Int(failure.returns_on > day)
      }
    }
  } else {
    prove away == before.size
    @return_days.push(failure.returns_on, (a, b) => a < b)
    prove every day: F64 {
      @return_days.items().count(back => back > day)
        == before.count(back => back > day) + Int(failure.returns_on > day)
    }
  }

  prove every stock: Size {
    runs_short(stock, @away_at_start, @failures + [failure])
      == (runs_short(stock, @away_at_start, @failures) or stock <= away)
  }

  @today = failure.day
  @failures = proof_only(@failures + [failure])
}
