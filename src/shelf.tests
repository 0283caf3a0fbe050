fn Failure.listed(self) -> List<F64> {
  match @machines {
    :single(back) => [back]
    :batch(return_days) => return_days
  }
}

// A plain model of one stock level. A period is short when a failure finds fewer spares on the
// shelf than the machines that it takes down, and every machine comes back when its repair ends.
fn has_shortage(stock: Int, away_at_start: [F64], failures: [Failure]) -> Bool {
  var away = copy away_at_start
  for failure in failures {
    away.retain(day => day > failure.day)
    if stock - away.size < failure.listed().size { return true }
    away.extend(failure.listed())
  }

  false
}

fn spares_needed(away: [F64], failures: [Failure]) -> Int {
  var shelf = Shelf(away, failures[0])
  for failure in failures[1..] { shelf.replace_machines(failure) }

  shelf.spares_needed()
}

// Whole days from a short range, so that failures and returns often tie.
type FewDays = Int where 0 <= it <= 6

// A step with `more_repairs` is a batch.
data Step { gap: FewDays, repair: FewDays, more_repairs: FewRepairs? }
type FewRepairs = List<FewDays> where it.size <= 5

test "a stock runs short just when it's less than the spares needed" (
  repairs_left: List<FewDays>,
  first: Step,
  steps: List<Step>,
) {
  away: List<F64> = if each(false, true) { repairs_left.map(days => F64(days)) } else { [] }
  has_batches = each(false, true)
  var failures = List<Failure>(), day = 0.0
  for step in [first] + steps {
    day += F64(step.gap / 2)
    machines: Machines = if has_batches and step.more_repairs is some(more) {
      :batch(([step.repair] + more).map(repair => day + F64(repair)))
    } else {
      :single(day + F64(step.repair))
    }

    failures.push(Failure { day, machines })
  }

  needed = spares_needed(away, failures)
  for stock in 0..=away.size + failures.sum(failure => failure.listed().size) {
    expect has_shortage(stock, away, failures) == (stock < needed)
  }
}

test "a machine that's back by the first failure needs no spare" {
  first = Failure { day: 3.0, machines: :single(9.0) }
  expect Shelf([1.0, 2.0, 3.0, 4.0], first).spares_needed() == 2
}

test "none of a batch's own machines can serve it, even with instant repairs" {
  instant = Failure { day: 3.0, machines: :batch([3.0, 3.0, 3.0]) }
  expect spares_needed([], [instant]) == 3
  expect spares_needed([], [Failure { day: 1.0, machines: :single(2.0) }, instant]) == 3
}

test "an earlier failure's machine can serve a batch at the moment that it's back" {
  earlier = Failure { day: 1.0, machines: :batch([3.0, 3.5, 3.0]) }
  expect spares_needed([], [earlier, Failure { day: 3.0, machines: :batch([9.0; 4]) }]) == 5
}
