test "a range that's wholly on one side of the target settles the level" {
  expect Bounds { low: 0.2, high: 0.9 }.verdict(1) == :sufficient
  expect Bounds { low: 1.1, high: 100 }.verdict(1) == :insufficient
}

test "a range that crosses the target is undecided, however slightly" {
  expect Bounds { low: 0, high: 1.000000001 }.verdict(1) == :undecided
  expect Bounds { low: 0.999999999, high: 100 }.verdict(1) == :undecided
}

test "a chance that equals the target is acceptable" {
  expect Bounds { low: 0.5, high: 1 }.verdict(1) == :sufficient
  expect Bounds { low: 1, high: 1 }.verdict(1) == :sufficient
  expect Bounds { low: 1, high: 2 }.verdict(1) == :undecided
}
