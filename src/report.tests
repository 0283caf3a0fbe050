import ./confidence { Sample }
import ./fleet { Fleet }
import ./reader
import ./repair { Window }
import ./study { Target }

fn row(lowest: Size, highest: Size, shortages: Int, low: Chance, high: Chance) -> Row {
  Row {
    levels: Levels { lowest, highest },
    sample: Sample { shortages, trials: 3_000 },
    bounds: Bounds { low, high },
  }
}

const insufficient = row(0, 2, 3_000, 99.678, 100)
const undecided = row(3, 3, 29, 0.409, 1.801)
const sufficient = row(4, 9, 0, 0, 0.321)

test "the table rounds each range outward" {
  expect level_table([insufficient, undecided, sufficient], 1).lines() == [
    "Spares  Shortages  Estimate     Low     High  Verdict",
    "  0..2      3,000   100.00%  99.67%  100.00%  insufficient",
    "     3         29     0.97%   0.40%    1.81%  undecided",
    "  4..9          0     0.00%   0.00%    0.33%  sufficient",
  ]
}

test "a range close to the target gets the places that show its verdict" {
  expect level_table([row(3, 3, 60, 1.00004, 3)], 1).lines()[1]
    == "     3         60  2.00000%  1.00004%  3.00000%  insufficient"
  expect places_to_show([row(3, 3, 60, 1.000000001, 3)], 1) == 9
  expect places_to_show([row(3, 3, 0, 0, 1.2341)], 1.2345) == 4
}

test "a small target gets more places" { expect places_to_show([insufficient], 0.01) == 4 }

test "the conclusion names what's recommended and what's undecided" {
  expect conclusion([insufficient, undecided, sufficient], 1, owned: none).lines() == [
    "Recommended: 4 spares, the fewest shown to be sufficient.",
    "Undecided: 3. The trial budget ran out, and a larger --max-trials may help.",
  ]
  expect conclusion([insufficient, undecided], 1, owned: none).lines() == [
    "No recommendation: no level was shown to be sufficient.",
    "Undecided: 3. The trial budget ran out, and a larger --max-trials may help.",
  ]
}

test "neighboring undecided rows are named as one range" {
  expect undecided_levels([insufficient, undecided, row(4, 6, 20, 0.2, 1.4)], 1)
    == [Levels { lowest: 3, highest: 6 }]
}

test "the conclusion says when the answer may be outside the levels tried" {
  expect conclusion([sufficient], 1, owned: none)
    == "Recommended: 4 spares. Lower levels weren't tried.\n"
  expect conclusion([insufficient], 1, owned: none)
    == "No recommendation: every level tried is insufficient. Try higher ones with --spares.\n"
}

test "the owned line comes between the recommendation and what's undecided" {
  expect conclusion([insufficient, undecided, sufficient], 1, owned: 1).lines() == [
    "Recommended: 4 spares, the fewest shown to be sufficient.",
    "Owned: 1 spare, insufficient. 3 more would be enough, but fewer may do.",
    "Undecided: 3. The trial budget ran out, and a larger --max-trials may help.",
  ]
}

test "the owned line counts from the recommended level, if there is one" {
  rows = [row(0, 3, 3_000, 99.678, 100), sufficient]
  expect owned_line(rows, 1, 0) == "Owned: 0 spares, insufficient. Buy 4 more.\n"
  expect owned_line(rows, 1, 4) == "Owned: 4 spares, sufficient.\n"
  expect owned_line(rows, 1, 5) == "Owned: 5 spares, sufficient. That's 1 more than recommended.\n"
  expect owned_line([insufficient], 1, 2) == "Owned: 2 spares, insufficient.\n"
}

test "an undecided stock isn't called insufficient for being below the recommended level" {
  expect owned_line([undecided, sufficient], 1, 3)
    == "Owned: 3 spares, undecided. 1 more would be enough, but you may need none.\n"
  expect owned_line([insufficient, undecided], 1, 3) == "Owned: 3 spares, undecided.\n"
}

test "a stock below the levels tried is insufficient only if the lowest of them is" {
  expect owned_line([row(2, 3, 3_000, 99.678, 100), sufficient], 1, 0)
    == "Owned: 0 spares, insufficient. Buy 4 more.\n"
  line = "Owned: 0 spares, undecided. 4 more would be enough, but you may need none.\n"
  expect owned_line([undecided, sufficient], 1, 0) == line
  expect owned_line([sufficient], 1, 0) == line
}

test "a stock above the levels tried is sufficient only if the highest of them is" {
  expect owned_line([sufficient], 1, 2_000)
    == "Owned: 2,000 spares, sufficient. That's 1,996 more than recommended.\n"
  expect owned_line([each(insufficient, undecided)], 1, 2_000)
    == "Owned: 2,000 spares, undecided.\n"
}

test "repair times are given in days, with their distribution" {
  expect describe_repair(:fixed(1.0)) == "always 1 day"
  expect describe_repair(:uniform(Window { shortest: 0.5, longest: 14.0 }))
    == "0.5 to 14 days, uniform"
  expect describe_repair(:exponential(7.0)) == "7 days on average, exponential"
}

test "a batch has its size, how often it comes, and its repairs if it has its own" {
  batch = Batch { smallest: 20, largest: 20, every: 3_650.0 }
  expect describe_batch(batch) == "20 servers, once in 3650 days on average"
  expect describe_batch(Batch { smallest: 1, largest: 2, every: 1.0, repair: :fixed(1.0) })
    == "1 to 2 servers, once in 1 day on average; repairs always 1 day"
}

test "a very short time isn't shown as 0" {
  expect describe_repair(:fixed(4e-10)) == "always 0.0000000004 days"
  expect describe_days(1e-10) == "0.0000000001 days"
  expect describe_days(1e-3 / 24.0) == "0.000041666666666666665 days"
  expect describe_repair(:uniform(Window { shortest: 1e-10, longest: 1.0000000001 }))
    == "0.0000000001 to 1 day, uniform"
}

// An end of a range is this far from the target, so that it often ties or is rounded across it.
data Offset { digit: Int where -2 <= it <= 2, zeros: Int where 0 <= it <= 10 }
data RowShape { levels: Int where 1 <= it <= 3, ends: (Offset, Offset) }

fn Offset.from(self, target: Target) -> Chance {
  (target + Percent.units(@digit * (10).pow(@zeros))).clamp(0, 100)
}

test "a report agrees with itself, with verdicts in any order and ranges close to the target" (
  target: Target,
  lowest: u16,
  first: RowShape,
  others: List<RowShape>,
) {
  trials = 100_000_000_000  // With this many, each shortage is one of a Percent's units.
  var rows = List<Row>(), next = Int(lowest)
  for shape in [first] + others {
    (one, other) = (shape.ends.0.from(target), shape.ends.1.from(target))
    rows.push(Row {
      levels: Levels { lowest: next, highest: next + shape.levels - 1 },
      sample: Sample { shortages: one.units, trials },
      bounds: Bounds { low: min(one, other), high: max(one, other) },
    })

    next += shape.levels
  }

  fleet = Fleet { servers: 1, failure_rate: 0.1, repair: :fixed(1.0), period: 1.0 }
  levels = Levels { lowest: Int(lowest), highest: next - 1 }
  study = Study { fleet, levels, target, confidence: 95, budget: trials, seed: 1 }
  report = render(study, Outcome { trials, rows }, owned: none)
  reader.expect_consistent(report)

  printed = reader.printed_levels(report)
  expect printed.map(level => level.stock) == List.filled_by(next - lowest, at => lowest + at)
  for each in rows {
    level = printed[each.levels.lowest - lowest]
    expect level.low <= each.bounds.low and each.bounds.high <= level.high
  }
}
