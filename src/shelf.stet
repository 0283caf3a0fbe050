// What a shortage is, and how many spares a period's failures need so as not to have one.

// The machines that a failure takes down, each with the day on which it's back on the shelf.
pub type Machines = single(returns_on: F64) | batch(ReturnDays)
pub type ReturnDays = List<F64> where it.size >= 1

pub data Failure { day: F64, machines: Machines } where machines.all_return_from(day)

fn Machines.all_return_from(self, day: F64) -> Bool {
  match self {
    :single(back) => day <= back
    :batch(return_days) => return_days.all(back => day <= back)
  }
}

pub spec fn Failure.return_days(self) -> [F64] {
  match @machines {
    :single(back) => [back]
    :batch(return_days) => return_days
  }
}

// The spares that are on the shelf on this day, if the site owns `stock` of them. `away` has the
// return day of each machine that was in repair at the start. Each of those took a spare, as did
// each machine of an earlier failure, and each finished repair put one back.
spec fn on_shelf(stock: Int, away: [F64], earlier: [Failure], day: F64) -> Int {
  taken = away + earlier.flat_map(failure => failure.return_days())
  stock - taken.size + taken.count(back => back <= day)
}

// Whether one of the period's own failures finds fewer spares on the shelf than the machines that
// it takes down.
pub spec fn runs_short(stock: Int, away: [F64], failures: [Failure]) -> Bool {
  any at in 0..failures.size {
    on_shelf(stock, away, failures[..at], failures[at].day) < failures[at].return_days().size
  }
}

// The spares that a period has needed, from its first failure on. For each, it holds the day on
// which the machine that it replaced gets back to the shelf. That day may have passed.
pub type Shelf {
  return_days: Heap<F64>,
  pub readonly today: F64,  // the day of the latest failure
  pub readonly away_at_start: ProofOnly<List<F64>>,
  pub readonly failures: ProofOnly<List<Failure>>,
}
  // The heap's size is the fewest spares that wouldn't have run short.
  claim every stock: Size {
    runs_short(stock, @away_at_start, @failures) == (stock < @return_days.size)
  }

  // From today on, the days in the heap that are still to come count the machines in repair.
  claim every day: F64 {
    if day >= @today {
      @return_days.items().count(back => back > day) == -on_shelf(0, @away_at_start, @failures, day)
    }
  }

  claim is_in_order(@return_days.items())

spec fn is_in_order(heap: [F64]) -> Bool {
  (every back in heap { not back.is_nan() }) and is_heap(heap, (a, b) => a < b)
}

// What one more failure does to the machines in repair, and to the stocks that have run short.
proof fn one_more_failure(away: [F64], earlier: [Failure], failure: Failure) {
  claim every day: F64 {
    on_shelf(0, away, earlier + [failure], day)
        == on_shelf(0, away, earlier, day) - failure.return_days().count(back => back > day)
      or day.is_nan()
  }

  claim every stock: Size {
    runs_short(stock, away, earlier + [failure])
      == (runs_short(stock, away, earlier)
        or stock + on_shelf(0, away, earlier, failure.day) < failure.return_days().size)
  }
}

// Returns the shelf just after a period's first failure. Until then, no spare has been needed,
// however many machines were away.
pub fn Shelf.new(take away: List<F64>, first: Failure) -> Shelf {
  require every back in away { not back.is_nan() }
  claim identical(result.away_at_start, old away) and identical(result.failures, [first])

  proof one_more_failure(away, [], first)
  var return_days = away
  return_days.retain(back => back > first.day)
  spec kept = return_days
  prove kept.size == -on_shelf(0, old away, [], first.day)
  match first.machines {
    :single(back) => return_days.push(back)
    :batch(days) => return_days.extend(days)
  }

  prove identical(return_days, kept + first.return_days())
  prove every stock: Size {
    runs_short(stock, old away, [first]) == (stock < return_days.size)
  }

  prove every day: F64 {
    if day >= first.day {
      return_days.count(back => back > day) == -on_shelf(0, old away, [first], day)
    }
  }

  Shelf {
    return_days: Heap.of(return_days, (a, b) => a < b),
    today: first.day,
    away_at_start: proof_only(old away),
    failures: proof_only([first]),
  }
}

pub fn Shelf.spares_needed(self) -> Size {
  claim every stock: Size {
    runs_short(stock, @away_at_start, @failures) == (stock < result)
  }

  @return_days.size
}

// Replaces each machine that fails, with a repaired one if any is back, and else with one more
// spare.
pub fn Shelf.replace_machines(edit self, failure: Failure) {
  require failure.day >= @today
  claim identical(@failures, old @failures + [failure])
  claim identical(@away_at_start, old @away_at_start)

  proof one_more_failure(@away_at_start, @failures, failure)
  match failure.machines {
    :single(back) => replace_one(edit @return_days, failure.day, back)
    :batch(days) => replace_batch(edit @return_days, failure.day, days)
  }

  @today = failure.day
  @failures = proof_only(@failures + [failure])
}

// Whether the heap has gained these return days, and lost only days that have passed. It grows just
// when the machines in repair, with the new ones, outnumber the spares.
spec fn has_replaced(before: [F64], after: [F64], today: F64, added: [F64]) -> Bool {
  is_in_order(after)
    and after.size == max(before.size, before.count(back => back > today) + added.size)
    and every day: F64 {
      if day >= today {
        after.count(back => back > day)
          == before.count(back => back > day) + added.count(back => back > day)
      }
    }
}

fn replace_one(edit return_days: Heap<F64>, today: F64, returns_on: F64) {
  proved require is_in_order(return_days.items()) and today <= returns_on
  claim has_replaced((old return_days).items(), return_days.items(), today, [returns_on])

  spec before = return_days.items()
  if return_days.peek() is some(earliest) and earliest <= today {
    return_days.replace_first(returns_on, (a, b) => a < b)
  } else {
    prove before.count(back => back > today) == before.size
    return_days.push(returns_on, (a, b) => a < b)
    prove every day: F64 {
      return_days.items().count(back => back > day)
        == before.count(back => back > day) + Int(returns_on > day)
    }
  }
}

// It takes all of the repaired machines before it adds any of the batch's, so that one with an
// instant repair can't serve its own batch.
fn replace_batch(edit return_days: Heap<F64>, today: F64, batch: [F64]) {
  proved require is_in_order(return_days.items())
  proved require not today.is_nan() and every back in batch { today <= back }
  claim has_replaced((old return_days).items(), return_days.items(), today, batch)

  spec before = return_days.items()
  var reused = 0
  while reused < batch.size and return_days.peek() is some(earliest) and earliest <= today {
    invariant is_in_order(return_days.items())
    invariant reused <= batch.size and return_days.size == before.size - reused
    invariant every day: F64 {
      if day >= today {
        return_days.items().count(back => back > day) == before.count(back => back > day)
      }
    }

    return_days.pop((a, b) => a < b)
    reused += 1
  }

  spec kept = return_days.items()
  prove reused == batch.size or kept.count(back => back > today) == kept.size
  for at, returns_on in batch {
    invariant is_in_order(return_days.items()) and return_days.size == kept.size + at

    // The heap holds the days that were kept, and those of the batch's machines so far.
    invariant every day: F64 {
      return_days.items().count(back => back > day)
        == kept.count(back => back > day) + batch[..at].count(back => back > day)
    }

    return_days.push(returns_on, (a, b) => a < b)
  }
}
