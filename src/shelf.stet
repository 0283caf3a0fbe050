// What a shortage is, and how many spares a period's failures need so as not to have one.

// The machines that a failure takes down, each with the day on which it's back on the shelf.
pub type Machines = single(returns_on: F64) | batch(return_days: List<F64>)

pub data Failure { day: F64, machines: Machines } where machines.all_return_from(day)

fn Machines.all_return_from(self, day: F64) -> Bool {
  match self {
    :single(back) => day <= back
    :batch(return_days) => return_days.all(back => day <= back)
  }
}

pub spec fn Failure.return_days(self) -> [F64] {
  match @machines {
    :single(back) => [back]
    :batch(return_days) => return_days
  }
}

// The spares that are on the shelf on this day, if the site owns `stock` of them. `away` has the
// return day of each machine that was in repair at the start. Each of those took a spare, as did
// each machine of an earlier failure, and each finished repair put one back.
spec fn on_shelf(stock: Int, away: [F64], earlier: [Failure], day: F64) -> Int {
  taken = away + earlier.flat_map(failure => failure.return_days())
  stock - taken.size + taken.count(back => back <= day)
}

// Whether one of the period's own failures finds fewer spares on the shelf than the machines that
// it takes down.
pub spec fn runs_short(stock: Int, away: [F64], failures: [Failure]) -> Bool {
  any at in 0..failures.size {
    on_shelf(stock, away, failures[..at], failures[at].day) < failures[at].return_days().size
  }
}

// The spares that a period has needed, from its first failure on. For each, it holds the day on
// which the machine that it replaced gets back to the shelf. That day may have passed.
pub type Shelf {
  return_days: Heap<F64>,
  pub readonly today: F64,  // the day of the latest failure
  pub readonly away_at_start: ProofOnly<List<F64>>,
  pub readonly failures: ProofOnly<List<Failure>>,
}
  // The heap's size is the fewest spares that wouldn't have run short.
  claim every stock: Size {
    runs_short(stock, @away_at_start, @failures) == (stock < @return_days.size)
  }

  // From today on, the days in the heap that are still to come count the machines in repair.
  claim every day: F64 {
    if day >= @today {
      @return_days.items().count(back => back > day) == -on_shelf(0, @away_at_start, @failures, day)
    }
  }

  claim every back in @return_days.items() { not back.is_nan() }
  claim is_heap(@return_days.items(), (a, b) => a < b)

// Returns the shelf just after a period's first failure. Until then, no spare has been needed,
// however many machines were away.
pub fn Shelf.new(take away: List<F64>, first: Failure) -> Shelf {
  require every back in away { not back.is_nan() }
  claim identical(result.away_at_start, old away) and identical(result.failures, [first])

  var return_days = away
  return_days.retain(back => back > first.day)
  match first.machines {
    :single(back) => return_days.push(back)
    :batch(days) => return_days.extend(days)
  }

  Shelf {
    return_days: Heap.of(return_days, (a, b) => a < b),
    today: first.day,
    away_at_start: proof_only(old away),
    failures: proof_only([first]),
  }
}

pub fn Shelf.spares_needed(self) -> Size {
  claim every stock: Size {
    runs_short(stock, @away_at_start, @failures) == (stock < result)
  }

  @return_days.size
}

// Replaces each machine that fails, with a repaired one if any is back, and else with one more
// spare.
pub fn Shelf.replace_machines(edit self, failure: Failure) {
  require failure.day >= @today
  claim identical(@failures, old @failures + [failure])
  claim identical(@away_at_start, old @away_at_start)

  spec before = @return_days.items()
  spec away = before.count(back => back > failure.day)

  // `away` machines are in repair, and the heap grows just when they and the failure's machines
  // outnumber the spares.
  prove away == -on_shelf(0, @away_at_start, @failures, failure.day)
  match failure.machines {
    :single(back) => replace_one(edit @return_days, failure.day, back)
    :batch(days) => replace_batch(edit @return_days, failure.day, days)
  }

  prove every stock: Size {
    runs_short(stock, @away_at_start, @failures + [failure])
      == (runs_short(stock, @away_at_start, @failures) or stock < away + failure.return_days().size)
  }

  @today = failure.day
  @failures = proof_only(@failures + [failure])
}

fn replace_one(edit return_days: Heap<F64>, today: F64, returns_on: F64) {
  if return_days.peek() is some(earliest) and earliest <= today {
    return_days.replace_first(returns_on, (a, b) => a < b)
  } else {
    return_days.push(returns_on, (a, b) => a < b)
  }
}

// It takes all of the repaired machines before it adds any of the batch's, so that one with an
// instant repair can't serve its own batch.
fn replace_batch(edit return_days: Heap<F64>, today: F64, batch: [F64]) {
  var reused = 0
  while reused < batch.size and return_days.peek() is some(earliest) and earliest <= today {
    return_days.pop((a, b) => a < b)
    reused += 1
  }

  for back in batch { return_days.push(back, (a, b) => a < b) }
}
