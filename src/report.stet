// The report that the planner reads.
import unicode
import ./chance { Bounds, Chance, Percent }
import ./findings { Row }
import ./fleet { Batch, Start }
import ./notation { Percentage }
import ./repair { Repair }
import ./study { Outcome, Study }
import ./tally { Levels }

pub fn render(study: Study, outcome: Outcome, owned: Size?) -> Text uses nothing {
  // Nothing above the conclusion depends on the spares owned.
  claim result
    == "{describe_inputs(study, outcome)}\n{level_table(outcome.rows, study.target)}\n{conclusion(outcome.rows, study.target, owned)}"

  sections = [
    describe_inputs(study, outcome),
    level_table(outcome.rows, study.target),
    conclusion(outcome.rows, study.target, owned),
  ]
  sections.join("\n")
}

fn describe_inputs(study: Study, outcome: Outcome) -> Text {
  fleet = study.fleet
  rate = short_number(fleet.failure_rate * 100.0)
  var lines: List<List<Text>> = [
    ["Servers", "{fleet.servers.with_commas()}, with a failure rate of {rate}% a year"],
    ["Repairs", describe_repair(fleet.repair)],
  ]
  for batch in fleet.batches { lines.push(["Batch", describe_batch(batch)]) }

  lines.append([
    ["Period", describe_days(fleet.period)],
    ["Start", describe_start(fleet.start)],
    ["Target", "at most {Percentage { value: study.target }} chance of a shortage"],
    ["Confidence", "{Percentage { value: study.confidence }}, for all the ranges together"],
    ["Seed", "{study.seed}"],
    ["Trials", "{outcome.trials.with_commas()}, of a budget of {study.budget.with_commas()}"],
  ])
  unicode.format_table(lines, [])
}

fn describe_batch(batch: Batch) -> Text {
  from = if batch.smallest < batch.largest { "{batch.smallest.with_commas()} to " } else { "" }
  size = "{from}{batch.largest.with_noun("server", "servers")}"
  repairs = if batch.repair is some(repair) { "; repairs {describe_repair(repair)}" } else { "" }
  "{size}, once in {describe_days(batch.every)} on average{repairs}"
}

fn describe_repair(repair: Repair) -> Text {
  match repair {
    :fixed(days) => "always {describe_days(days)}"
    :uniform(window) => "{count_days(window.shortest)} to {describe_days(window.longest)}, uniform"
    :exponential(mean) => "{describe_days(mean)} on average, exponential"
  }
}

table describe_start(start: Start) -> Str {
  :full    => "a full shelf, with nothing in repair"
  :running => "already running, with some of the spares away for repair"
}

fn describe_days(days: F64) -> Text {
  count = count_days(days)
  if count == "1" { "1 day" } else { "{count} days" }
}

// Rounding would leave a very short time with few digits, or none.
fn count_days(days: F64) -> Text {
  if days < 0.001 { days.without_exponent() } else { short_number(days) }
}

fn short_number(number: F64) -> Text { number.to_fixed(Percent.places).without_trailing_zeros() }

fn level_table(rows: [Row], target: Chance) -> Text {
  places = places_to_show(rows, target)
  var cells: List<List<Text>> = [["Spares", "Shortages", "Estimate", "Low", "High", "Verdict"]]
  for row in rows {
    shown = widen(row.bounds, places)
    cells.push([
      describe_levels(row.levels),
      row.sample.shortages.with_commas(),
      fixed_percent(rounded(row.sample.share(:half_up), places, :half_up), places),
      fixed_percent(shown.low, places),
      fixed_percent(shown.high, places),
      row.bounds.verdict(target).name,
    ])
  }

  unicode.format_table(cells, [:right, :right, :right, :right, :right, :left])
}

type Places = Int where 2 <= it <= Percent.places

// Returns enough decimal places to show a hundredth of the target, and more if rounding would make
// a printed range seem to contradict its verdict.
fn places_to_show(rows: [Row], target: Chance) -> Places {
  claim every row in rows {
    widen(row.bounds, result).verdict(target) == row.bounds.verdict(target)
  }

  for places in 2..Percent.places {
    if step(places) * 100 <= target.units
        and rows.all(
          row => widen(row.bounds, places).verdict(target) == row.bounds.verdict(target)
        ) {
      return places
    }
  }

  Percent.places
}

// The size of the last decimal place, in a Percent's units.
fn step(places: Places) -> Int { (10).pow(Percent.places - places) }

// Rounds both ends outward, so that the printed range is as safe as the exact one.
fn widen(bounds: Bounds, places: Places) -> Bounds {
  claim result.low <= bounds.low and bounds.high <= result.high

  Bounds { low: rounded(bounds.low, places, :floor), high: rounded(bounds.high, places, :ceiling) }
}

fn rounded(chance: Chance, places: Places, rounding: Round) -> Chance {
  Percent.units(chance.units).round(places, rounding) else panic("a chance is at most 100%")
}

// The chance has to be rounded to these places already.
fn fixed_percent(chance: Chance, places: Places) -> Text {
  digits = chance.text()
  "{digits[..digits.size - (Percent.places - places)]}%"
}

fn describe_levels(levels: Levels) -> Text {
  if levels.lowest == levels.highest {
    "{levels.lowest}"
  } else {
    "{levels.lowest}..{levels.highest}"
  }
}

// Neighboring rows are joined into one range.
fn undecided_levels(rows: [Row], target: Chance) -> List<Levels> {
  claim every stock: Int {
    (any levels in result { levels.includes(stock) }) == any row in rows {
      row.levels.includes(stock) and row.bounds.low <= target < row.bounds.high
    }
  }

  var ranges = List<Levels>()
  for row in rows {
    if row.bounds.verdict(target) != :undecided { continue }
    if edit ranges.last() is some(last) and last.highest + 1 == row.levels.lowest {
      last.highest = row.levels.highest
    } else {
      ranges.push(row.levels)
    }
  }

  ranges
}

fn conclusion(rows: [Row], target: Chance, owned: Size?) -> Text {
  claim match findings.recommend(rows, target) {
    some(recommended) => result.starts_with("Recommended: {recommended.with_commas()} spare")
    none => result.starts_with("No recommendation: ")
  }

  // The spares owned add their line just after the recommendation, and change nothing else.
  claim result
    == recommendation_line(rows, target)
      + (if owned is some(spares) { owned_line(rows, target, spares) } else { "" })
      + (if undecided_levels(rows, target).is_empty() {
        ""
      } else {
        undecided_line(undecided_levels(rows, target))
      })

  undecided = undecided_levels(rows, target)
  var text = recommendation_line(rows, target)
  if owned is some(spares) { text.add(owned_line(rows, target, spares)) }
  if not undecided.is_empty() { text.add(undecided_line(undecided)) }
  text
}

fn recommendation_line(rows: [Row], target: Chance) -> Text {
  match findings.recommend(rows, target) {
    some(recommended) if recommended > 0 and recommended == rows[0].levels.lowest =>
      "Recommended: {recommended.with_noun("spare", "spares")}. Lower levels weren't tried.\n"
    some(recommended) => "Recommended: {recommended.with_noun("spare", "spares")}, the fewest shown to be sufficient.\n"
    none if undecided_levels(rows, target).is_empty() =>
      "No recommendation: every level tried is insufficient. Try higher ones with --spares.\n"
    none => "No recommendation: no level was shown to be sufficient.\n"
  }
}

// The verdict comes from the stock's own range, since one below the recommended level may only be
// undecided.
fn owned_line(rows: [Row], target: Chance, owned: Size) -> Text {
  claim result.starts_with(
    "Owned: {owned.with_noun("spare", "spares")}, {findings.bounds_for(rows, owned).verdict(target).name}."
  )

  // It never says to buy unless every smaller purchase, including none, leaves the stock at or
  // below a level that was shown to be insufficient.
  claim if result.ends_with(" more.\n") {
    findings.recommend(rows, target) is some(recommended) and every level in owned..recommended {
      any row in rows { level <= row.levels.highest and row.bounds.low > target }
    }
  }

  // A stock below the recommended level is told what makes it up, and how sure that need is.
  claim match findings.recommend(rows, target) {
    some(recommended)
      if owned < recommended and findings.bounds_for(rows, recommended - 1).low > target =>
        result.ends_with(". Buy {(recommended - owned).with_commas()} more.\n")
    some(recommended) if owned < recommended and findings.bounds_for(rows, owned).low > target =>
      result.ends_with(
        ". {(recommended - owned).with_commas()} more would be enough, but fewer may do.\n"
      )
    some(recommended) if owned < recommended => result.ends_with(
      ". {(recommended - owned).with_commas()} more would be enough, but you may need none.\n"
    )
    else => not result.ends_with(" more.\n")
  }

  verdict = findings.bounds_for(rows, owned).verdict(target)
  advice = match findings.recommend(rows, target) {
    some(recommended) if owned < recommended => " {buying_advice(rows, target, owned, recommended)}"
    some(recommended) if owned > recommended =>
      " That's {(owned - recommended).with_commas()} more than recommended."
    else => ""
  }

  "Owned: {owned.with_noun("spare", "spares")}, {verdict.name}.{advice}\n"
}

// Says how many spares would bring the owned stock up to the recommended level, and how sure that
// need is.
fn buying_advice(rows: [Row], target: Chance, owned: Size, recommended: Size) -> Text {
  require owned < recommended

  // It says to buy just when the level below the recommended one is insufficient.
  claim result.ends_with(" more.") == (findings.bounds_for(rows, recommended - 1).low > target)

  more = (recommended - owned).with_commas()
  if findings.bounds_for(rows, recommended - 1).verdict(target) == :insufficient {
    "Buy {more} more."
  } else if findings.bounds_for(rows, owned).verdict(target) == :insufficient {
    "{more} more would be enough, but fewer may do."
  } else {
    "{more} more would be enough, but you may need none."
  }
}

fn undecided_line(undecided: [Levels]) -> Text {
  levels = undecided.map(describe_levels).join(", ")
  "Undecided: {levels}. The trial budget ran out, and a larger --max-trials may help.\n"
}
