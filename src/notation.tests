test "a percentage needs its sign, and is never rounded" {
  expect Percentage.read("2.5%") == Percentage { value: 2.5 }
  expect Percentage.read("150%") == Percentage { value: 150 }
  expect Percentage.read(each("0.5", "%", "", "1 %", "one%", "0.0000000001%")) is none
}

test "a length of time is in hours, days, weeks or years" {
  expect Span.read("36h") == Span { days: 1.5 }
  expect Span.read("90d") == Span { days: 90.0 }
  expect Span.read("2w") == Span { days: 14.0 }
  expect Span.read("1.5y") == Span { days: 547.5 }
  expect Span.read(each("", "7", "d", "3m", "-1d", "-0d", "1dd", "nand", "infd", "1e308y")) is none
}

test "repair times are fixed, uniform or exponential" {
  expect RepairTimes.read("7d")?.repair == :fixed(7.0)
  expect RepairTimes.read("12h..2w")?.repair == :uniform(Window { shortest: 0.5, longest: 14.0 })
  expect RepairTimes.read("exp:1w")?.repair == :exponential(7.0)
  expect RepairTimes.read(each("2w..3d", "3..10d", "3d..", "0d...5d", "exp:", "exp:1d..2d")) is none
}

test "candidates are one level or a range" {
  expect Candidates.read("8")?.levels == Levels { lowest: 8, highest: 8 }
  expect Candidates.read("0..12")?.levels == Levels { lowest: 0, highest: 12 }
  expect Candidates.read(each("", "-1", "5..4", "5..", "1.5", "0..99999999999999999999")) is none
}

test "what's printed reads back the same" (percentage: Percentage, candidates: Candidates) {
  expect Percentage.read("{percentage}") == percentage
  expect Candidates.read("{candidates}") == candidates
}

test "no text makes a reader panic" (text: Text) {
  _ = (Percentage.read(text), Span.read(text), RepairTimes.read(text), Candidates.read(text))
}
