// Reads a report as a planner would, from its text alone and with none of the code that wrote it.
import ./chance { Percent }

pub data PrintedLevel { stock: Int, low: Percent, estimate: Percent, high: Percent, verdict: Text }

fn number(text: Str) -> Int { text.replace(",", "").to_int() else panic("not a number") }

fn percent(text: Str) -> Percent {
  Percent.read(text.trim_suffix("%")) else panic("not a percentage")
}

// Lists the levels in "8" or "5..12".
fn stocks(text: Str) -> List<Int> {
  (from, to) = text.cut_text("..")
  List.filled_by(number(to else from) - number(from) + 1, offset => number(from) + offset)
}

// Returns the table with one entry for each level, even where levels share a row.
pub fn printed_levels(report: Str) -> List<PrintedLevel> {
  table_text = report.split_text("\n\n").get(1) else panic("no table")
  var levels = List<PrintedLevel>()
  for line in table_text.lines()[1..] {
    [spares, _, estimate, low, high, verdict] = line.words().list() else panic("not a row")
    for stock in stocks(spares) {
      levels.push(PrintedLevel {
        stock,
        low: percent(low),
        estimate: percent(estimate),
        high: percent(high),
        verdict,
      })
    }
  }

  levels
}

pub fn levels_called(report: Str, verdict: Str) -> List<Int> {
  printed_levels(report).filter(level => level.verdict == verdict).map(level => level.stock)
}

// Returns what's between the label and `end`, on each line that begins with the label.
fn labeled(report: Str, label: Str, end: Str) -> List<Text> {
  var found = List<Text>()
  for line in report.lines() {
    if line.strip_prefix(label) is some(rest) { found.push(rest.cut_text(end).0) }
  }

  found
}

// Checks the numbers on this line of the heading, each to within a millionth of its size.
pub fn expect_numbers(report: Str, label: Str, expected: [F64]) {
  words = labeled(report, label, "\n")[0].words().list()
  shown = words.filter_map(word => word.replace(",", "").trim_suffix("%").to_float())
  expect shown.size == expected.size
  for at, value in expected { expect shown[at].is_near(value, value / 1e6) }
}

// Checks the verdicts against the printed ranges and target, and the last lines against the
// verdicts.
pub fn expect_consistent(report: Str) {
  target = percent(labeled(report, "Target      at most ", " chance")[0])
  for level in printed_levels(report) {
    expect level.low <= level.estimate <= level.high
    expect (level.verdict == "sufficient") == (level.high <= target)
    expect (level.verdict == "insufficient") == (level.low > target)
    expect (level.verdict == "undecided") == (level.low <= target < level.high)
  }

  sufficient = levels_called(report, "sufficient")
  expect labeled(report, "Recommended: ", " spare").map(text => number(text))
    == sufficient.first_items(1)
  expect report.contains("No recommendation: ") == sufficient.is_empty()

  undecided = levels_called(report, "undecided")
  named = labeled(report, "Undecided: ", ". The trial budget ran out")
  expect named.flat_map(line => line.split_text(", ").list().flat_map(stocks)) == undecided
  expect report.contains("every level tried is insufficient")
    == (sufficient.is_empty() and undecided.is_empty())
}

// Works out the "Owned" line by hand, from the table's verdicts.
pub fn work_out_owned_line(report: Str, owned: Int) -> Text {
  sufficient = levels_called(report, "sufficient")
  var verdict = "undecided"
  if sufficient.any(stock => stock <= owned) { verdict = "sufficient" }
  if levels_called(report, "insufficient").any(stock => stock >= owned) { verdict = "insufficient" }

  line = "Owned: {owned} {if owned == 1 { "spare" } else { "spares" }}, {verdict}."
  recommended = sufficient.first() else return line
  if owned < recommended {
    more = recommended - owned
    insufficient = levels_called(report, "insufficient")
    if insufficient.has(recommended - 1) { return "{line} Buy {more} more." }
    doubt = if verdict == "undecided" { "you may need none" } else { "fewer may do" }
    return "{line} {more} more would be enough, but {doubt}."
  }

  if owned > recommended {
    return "{line} That's {owned - recommended} more than recommended."
  }

  line
}
