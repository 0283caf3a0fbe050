// What a shortage is, and how many spares a period's failures need so as not to have one.

// A machine fails on `day`, and is back on the shelf on `returns_on`.
pub data Failure { day: F64, returns_on: F64 } where day <= returns_on

// The spares that are on the shelf on this day. Each earlier failure took one, and each finished
// repair put one back.
spec fn on_shelf(stock: Int, earlier: [Failure], day: F64) -> Int {
  stock - earlier.size + earlier.count(failure => failure.returns_on <= day)
}

// Whether some failure finds no spare on a shelf that starts with this stock.
pub spec fn runs_short(stock: Int, failures: [Failure]) -> Bool {
  any at in 0..failures.size { on_shelf(stock, failures[..at], failures[at].day) <= 0 }
}

// The spares that a period has needed so far. For each, it holds the day on which the machine that
// it replaced gets back to the shelf. That day may have passed.
pub type Shelf {
  return_days: Heap<F64> = Heap(),
  pub readonly today: F64 = 0.0,  // the day of the latest failure
  pub readonly failures: ProofOnly<List<Failure>> = proof_only([]),
}
  // The heap's size is the fewest spares that wouldn't have run short.
  claim every stock: Size { runs_short(stock, @failures) == (stock < @return_days.size) }

  // From today on, the days in the heap that are still to come count the machines in repair.
  claim every day: F64 {
    if day >= @today {
      @return_days.items().count(back => back > day) == -on_shelf(0, @failures, day)
    }
  }

  claim every back in @return_days.items() { not back.is_nan() }
  claim is_heap(@return_days.items(), (a, b) => a < b)

pub fn Shelf.new() -> Shelf {
  claim result.failures.is_empty()

  Shelf {}
}

pub fn Shelf.spares_needed(self) -> Size {
  claim every stock: Size { runs_short(stock, @failures) == (stock < result) }

  @return_days.size
}

// Replaces a machine that fails, with a repaired one if any is back, and else with one more spare.
pub fn Shelf.replace_machine(edit self, failure: Failure) {
  require failure.day >= @today
  claim identical(@failures, old @failures + [failure])

  spec before = @return_days.items()
  spec away = before.count(back => back > failure.day)

  // `away` machines are in repair, and the heap grows just when they account for every spare.
  prove away == -on_shelf(0, @failures, failure.day)
  proof heap_root_is_minimum(before, (a, b) => a < b)
  if @return_days.peek() is some(earliest) and earliest <= failure.day {
    prove away < before.size
    @return_days.replace_first(failure.returns_on, (a, b) => a < b)
    prove every day: F64 {
      if day >= failure.day {
        @return_days.items().count(back => back > day)
          == before.count(back => back > day) + Int(failure.returns_on > day)
      }
    }
  } else {
    prove away == before.size
    @return_days.push(failure.returns_on, (a, b) => a < b)
    prove every day: F64 {
      @return_days.items().count(back => back > day)
        == before.count(back => back > day) + Int(failure.returns_on > day)
    }
  }

  prove every stock: Size {
    runs_short(stock, @failures + [failure]) == (runs_short(stock, @failures) or stock <= away)
  } by {
    one_more_failure(stock, @failures, failure)
  }

  @today = failure.day
  @failures = proof_only(@failures + [failure])
}

proof fn one_more_failure(stock: Int, earlier: [Failure], failure: Failure) {
  claim runs_short(stock, earlier + [failure])
    == (runs_short(stock, earlier) or on_shelf(stock, earlier, failure.day) <= 0)
}
