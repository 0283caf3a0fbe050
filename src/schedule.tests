test "checks come at doubling numbers of trials, and last at the budget" {
  expect checkpoints(1) == [1]
  expect checkpoints(100) == [100]
  expect checkpoints(101) == [100, 101]
  expect checkpoints(1_000) == [100, 200, 400, 800, 1_000]
}

test "the error is shared among both ends, every level and every check" {
  expect error_per_bound(95, Levels { lowest: 3, highest: 7 }, checks: 10).is_near(0.0005, 1e-18)
}

test "the shares add up to the error that the confidence allows" (
  confidence: Confidence,
  levels: Levels,
  budget: Trials,
) {
  checks = checkpoints(budget).size
  share = error_per_bound(confidence, levels, checks)
  expect 0.0 < share < 0.5

  total = share * 2.0 * F64(levels.highest - levels.lowest + 1) * F64(checks)
  expect (total + F64(confidence) / 100.0).is_near(1.0, 1e-15)
}
