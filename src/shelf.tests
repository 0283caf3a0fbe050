// The ticket's words, for one stock level: a failure finds a spare just when fewer machines than
// the stock are away, and every machine comes back when its repair ends.
fn has_shortage(stock: Int, away_at_start: [F64], failures: [Failure]) -> Bool {
  var away = copy away_at_start
  for failure in failures {
    away.retain(day => day > failure.day)
    if away.size >= stock { return true }
    away.push(failure.returns_on)
  }

  false
}

// Whole days from a short range, so that failures and returns often tie.
type FewDays = Int where 0 <= it <= 6

test "a stock runs short just when it's less than the spares needed" (
  repairs_left: List<FewDays>,
  first: (FewDays, FewDays),
  steps: List<(FewDays, FewDays)>,
) {
  away: List<F64> = if each(false, true) { repairs_left.map(days => F64(days)) } else { [] }
  var failures = List<Failure>(), day = 0.0
  for (gap, repair) in [first] + steps {
    day += F64(gap / 2)
    failures.push(Failure { day, returns_on: day + F64(repair) })
  }

  var shelf = Shelf(away, failures[0])
  for failure in failures[1..] { shelf.replace_machine(failure) }

  for stock in 0..=away.size + failures.size {
    expect has_shortage(stock, away, failures) == (stock < shelf.spares_needed())
  }
}

test "a machine that's back by the first failure needs no spare" {
  first = Failure { day: 3.0, returns_on: 9.0 }
  expect Shelf([1.0, 2.0, 3.0, 4.0], first).spares_needed() == 2
}
