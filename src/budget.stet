// Whether a trial budget could recommend any level, and the search for one that could.
import ./confidence { Sample, Trials, most_trials }
import ./schedule
import ./study { Study }

// Whether a level that never ran short would be sufficient by the end of this budget. No other
// level's range has a lower top, at that check or an earlier one.
pub fn could_recommend(study: Study, budget: Trials) -> Bool {
  error = study.error_per_bound(budget)
  Sample { shortages: 0, trials: budget }.bounds(error).verdict(study.target) == :sufficient
}

// Returns the smallest budget above this study's that could recommend a level, if there is one.
pub fn budget_needed(study: Study) -> Trials? {
  require not could_recommend(study, study.budget)

  claim match result {
    some(needed) => needed > study.budget
      and could_recommend(study, needed)
      and not could_recommend(study, needed - 1)
    none => not could_recommend(study, most_trials)
  }

  // A budget just past a check has one more check to share the error, so it can do worse than a
  // smaller one. Bisection is only safe between two neighboring checks.
  var too_few = study.budget
  checks = schedule.checkpoints(most_trials)
  for at, check in checks {
    invariant too_few >= study.budget and not could_recommend(study, too_few)
    invariant at == 0 or checks[at - 1] <= too_few

    if check <= too_few { continue }
    if could_recommend(study, check) { return least_budget_between(study, too_few, check) }
    too_few = check
  }

  none
}

fn least_budget_between(study: Study, too_few: Trials, enough: Trials) -> Trials {
  require too_few < enough, not could_recommend(study, too_few), could_recommend(study, enough)
  claim result > too_few
  claim could_recommend(study, result) and not could_recommend(study, result - 1)

  var low = too_few, high = enough
  while high - low > 1 {
    middle = (low + high) / 2
    if could_recommend(study, middle) { high = middle } else { low = middle }
  }

  high
}
