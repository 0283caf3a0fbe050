// The spec's words, for one stock level: a failure takes a spare, and a repair puts one back.
fn has_shortage(stock: Int, failures: [Failure]) -> Bool {
  var on_shelf = stock, away = List<F64>()
  for failure in failures {
    on_shelf += away.count(day => day <= failure.day)
    away.retain(day => day > failure.day)
    if on_shelf == 0 { return true }
    on_shelf -= 1
    away.push(failure.returns_on)
  }

  false
}

// Whole days from a short range, so that failures and returns often tie.
type FewDays = Int where 0 <= it <= 6

test "a stock runs short just when it's less than the spares needed" (
  steps: List<(FewDays, FewDays)>,
) {
  var shelf = Shelf(), failures = List<Failure>(), day = 0.0
  for (gap, repair) in steps {
    day += F64(gap / 2)
    failure = Failure { day, returns_on: day + F64(repair) }
    failures.push(failure)
    shelf.replace_machine(failure)
  }

  for stock in 0..=steps.size {
    expect has_shortage(stock, failures) == (stock < shelf.spares_needed())
  }
}
