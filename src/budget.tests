import ./chance { Percent }
import ./study { poisson_study }

type LooseTarget = Percent where 0.3 <= it <= 20
type SmallBudget = Int where 1 <= it <= 2_000

test "the budget needed is the first above the study's that could recommend a level" (
  target: LooseTarget,
  budget: SmallBudget,
) {
  study = Study { ..poisson_study, target, budget }
  if could_recommend(study, budget) { return }

  var needed = budget + 1
  while not could_recommend(study, needed) { needed += 1 }
  expect budget_needed(study) == needed
}

// The budgets in these two tests were worked out separately, in decimal arithmetic with 60 digits.
test "a budget just past a check can be too small, though the one at the check isn't" {
  // With 8 levels, no shortages take 793 trials if there are 4 checks, and 818 if there are 5.
  study = Study { ..poisson_study, target: 0.9 }
  expect budget_needed(Study { ..study, budget: each(1, 700, 792) }) == 793
  expect could_recommend(study, 800)
  expect budget_needed(Study { ..study, budget: each(801, 817) }) == 818
}

test "the smallest target can take nearly the largest budget, or more" {
  study = Study { ..poisson_study, target: 0.000000001 }
  expect budget_needed(study) == 933_366_905_724
  expect budget_needed(Study { ..study, confidence: 99, budget: each(1, most_trials) }) is none
}
