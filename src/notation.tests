import ./repair { Window }

test "a percentage needs its sign, and is never rounded" {
  expect Percentage.read("2.5%") == Percentage { value: 2.5 }
  expect Percentage.read("150%") == Percentage { value: 150 }
  expect Percentage.read(each("0.5", "%", "", "1 %", "one%", "0.0000000001%")) is none
}

test "a length of time is in hours, days, weeks or years" {
  expect Span.read("36h") == Span { days: 1.5 }
  expect Span.read("90d") == Span { days: 90.0 }
  expect Span.read("2w") == Span { days: 14.0 }
  expect Span.read("1.5y") == Span { days: 547.5 }
  expect Span.read(each("", "7", "d", "3m", "-1d", "-0d", "1dd", "nand", "infd", "1e308y")) is none
}

test "repair times are fixed, uniform or exponential" {
  expect RepairTimes.read("7d")?.repair == :fixed(7.0)
  expect RepairTimes.read("12h..2w")?.repair == :uniform(Window { shortest: 0.5, longest: 14.0 })
  expect RepairTimes.read("exp:1w")?.repair == :exponential(7.0)
  expect RepairTimes.read(each("2w..3d", "3..10d", "3d..", "0d...5d", "exp:", "exp:1d..2d")) is none
}

test "a backward range is refused, however close or far apart its ends are" {
  tiny = each("0d", "0e9d", "1e-999999999999h", "1e-9223372036854775808h", "1e-{"9".repeat(30)}y")
  expect RepairTimes.read("1e-9d..{tiny}") is none
  expect RepairTimes.read("0.1{"0".repeat(10_000)}1w..0.7d") is none
  expect RepairTimes.read("0.1{"0".repeat(10_000)}w..0.7d") == RepairTimes.read("0.7d..0.7d")
}

// Seven years are a whole number of every unit.
const seven_years = [("h", 61_320), ("d", 2_555), ("w", 365), ("y", 7)]

// Ways to spell `digits` times ten to the power `exponent`.
type Spelling = plain | padded | signed_fraction

fn Spelling.of(self, digits: Str, exponent: Int) -> Text {
  match self {
    :plain => "{digits}e{exponent}"
    :padded => "00{digits}.00E{exponent}"
    :signed_fraction => "+.0{digits}e{exponent + digits.size + 1}"
  }
}

// A time is `multiple` times 7 years, scaled by a power of ten. A slightly longer one has more
// digits, which are `zeros` zeros and then a 1.
data Ends {
  multiple: Int where 1 <= it <= 1_000_000,
  exponent: Int where -30 <= it <= 30,
  zeros: Int where 0 <= it <= 30,
  spellings: (Spelling, Spelling),
}

test "a range is accepted if its ends are in order as typed, in any units" (ends: Ends) {
  Ends { multiple, exponent, zeros, spellings } = ends
  for (from_unit, from_count) in seven_years {
    for (to_unit, to_count) in seven_years {
      from = spellings.0.of("{from_count * multiple}", exponent) + from_unit
      to = spellings.1.of("{to_count * multiple}", exponent) + to_unit
      longer_digits = "{to_count * multiple}{"0".repeat(zeros)}1"
      longer = spellings.1.of(longer_digits, exponent - zeros - 1) + to_unit

      expect_window(from, to)
      expect_window(from, longer)

      // A backward range may be accepted only if its days have rounded into order.
      if days_in(longer) > days_in(from) { expect RepairTimes.read("{longer}..{from}") is none }
    }
  }
}

fn days_in(text: Str) -> F64 { Span.read(text)?.days else panic("not a length of time") }

// Each end has to be what it would be alone, to within rounding.
fn expect_window(from: Str, to: Str) {
  expect RepairTimes.read("{from}..{to}")?.repair is some(:uniform(window))
    and window.shortest.is_near(days_in(from), days_in(from) / 1e15)
    and window.longest == days_in(to)
}

test "a batch has a size or a range of them, a mean gap, and perhaps its own repair" {
  expect BatchKind.read("20/10y")?.batch == Batch { smallest: 20, largest: 20, every: 3_650.0 }
  expect BatchKind.read("5..15/90d/exp:30d")?.batch
    == Batch { smallest: 5, largest: 15, every: 90.0, repair: :exponential(30.0) }
  expect BatchKind.read("1..1/12h/0.1w..0.7d")?.batch.repair
    == RepairTimes.read("0.7d..0.7d")?.repair
}

test "a batch of any other form is refused" {
  expect BatchKind.read(
    each("", "20", "20/", "/1y", "20//7d", "20/1y/", "20/1y/7d/", "20/1y/7d/7d")
  ) is none

  size = each(
    "0",
    "0..5",
    "-1",
    "6..5",
    "5..",
    "..5",
    "1...5",
    "1..2..3",
    "2.5",
    "1,000",
    "9".repeat(20),
  )
  expect BatchKind.read("{size}/1y") is none
}

test "a batch's times are refused where a period or a repair would be" {
  times = each("0d", "1e-999d", "-1d", "10", "infd", "1d..2d", "exp:1d", "1y/7", "1y/2w..3d")
  expect BatchKind.read("20/{times}") is none
}

test "a batch that's printed reads back the same" (kind: BatchKind) {
  expect BatchKind.read("{kind}") == kind
}

test "candidates are one level or a range" {
  expect Candidates.read("8")?.levels == Levels { lowest: 8, highest: 8 }
  expect Candidates.read("0..12")?.levels == Levels { lowest: 0, highest: 12 }
  expect Candidates.read(each("", "-1", "5..4", "5..", "1.5", "0..99999999999999999999")) is none
}

test "a stock is written like a single level" (stock: Stock) {
  expect Stock.read("{stock}") == stock
  expect Candidates.read("{stock}")?.levels
    == Levels { lowest: stock.spares, highest: stock.spares }
}

test "what's printed reads back the same" (percentage: Percentage, candidates: Candidates) {
  expect Percentage.read("{percentage}") == percentage
  expect Candidates.read("{candidates}") == candidates
}

test "no text makes a reader panic" (text: Text) {
  _ = (Percentage.read(text), Span.read(text), RepairTimes.read(text), Candidates.read(text))
  _ = (BatchKind.read(text), BatchKind.read("{text}/1d"), BatchKind.read("1/{text}"))
}
