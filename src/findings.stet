// What a tally shows about each stock level, and which level to recommend.
import ./chance { Bounds, Chance }
import ./confidence { Sample }
import ./tally { Levels, Tally }

// Levels that ran short in the same periods, and so have the same range.
pub data Row { levels: Levels, sample: Sample, bounds: Bounds }

// The rows go through the levels in order, with no gap and no overlap.
pub spec fn covers(rows: [Row], levels: Levels) -> Bool {
  rows.size >= 1
    and rows[0].levels.lowest == levels.lowest
    and rows[rows.size - 1].levels.highest == levels.highest
    and every at in 1..rows.size { rows[at].levels.lowest == rows[at - 1].levels.highest + 1 }
}

// Puts a range on every level. Each end may be wrong with a probability of `error`.
pub fn assess(tally: Tally, levels: Levels, error: F64) -> List<Row> {
  claim covers(result, levels)
  claim every row in result { levels.includes(row.levels.lowest) }
  claim every row in result { row.sample.trials == tally.periods() }
  claim every row in result { row.bounds == row.sample.bounds(error) }
  claim every row in result {
    every stock in row.levels.lowest..=row.levels.highest {
      row.sample.shortages == tally.periods_needing_over(stock)
    }
  }

  var rows = List<Row>(), lowest = levels.lowest
  loop {
    invariant if rows.is_empty() {
      lowest == levels.lowest
    } else {
      rows[0].levels.lowest == levels.lowest and rows[rows.size - 1].levels.highest + 1 == lowest
    }

    invariant every at in 1..rows.size { rows[at].levels.lowest == rows[at - 1].levels.highest + 1 }

    alike = tally.levels_like(lowest, up_to: levels.highest)
    sample = Sample { shortages: tally.shortages(lowest), trials: tally.trials() }
    rows.push(Row { levels: alike, sample, bounds: sample.bounds(error) })
    if alike.highest == levels.highest { return rows }
    lowest = alike.highest + 1
  }
}

pub fn is_settled(rows: [Row], target: Chance) -> Bool {
  claim result == every row in rows { row.bounds.high <= target or row.bounds.low > target }

  rows.all(row => row.bounds.verdict(target) != :undecided)
}

// Returns the smallest level that was shown to be sufficient, if there is one.
pub fn recommend(rows: [Row], target: Chance) -> Size? {
  claim if result is some(stock) {
    any row in rows { row.levels.lowest == stock and row.bounds.high <= target }
  }

  claim every row in rows {
    if row.bounds.high <= target { result is some(stock) and stock <= row.levels.lowest }
  }

  sufficient = rows.filter(row => row.bounds.verdict(target) == :sufficient)
  sufficient.min_by(row => row.levels.lowest)?.levels.lowest
}

// Returns the range for any stock, whether or not it was tried. More spares never run short more
// often, so one that wasn't tried takes one end from the nearest row, and spends none of the error.
pub fn bounds_for(rows: [Row], stock: Size) -> Bounds {
  require not rows.is_empty()

  // Each end says nothing, or was shown for this stock or for one that it follows from.
  claim result.low == 0
    or any row in rows { stock <= row.levels.highest and result.low == row.bounds.low }

  claim result.high == 100 or any row in rows {
    row.levels.lowest <= stock and result.high == row.bounds.high
  }

  claim if every row in rows { row.levels.highest < stock } {
    result.low == 0 and result.high == rows[rows.size - 1].bounds.high
  }

  claim if stock < rows[0].levels.lowest { result.low == rows[0].bounds.low and result.high == 100 }

  row = rows.first_where(each => stock <= each.levels.highest)
    else return Bounds { low: 0, high: rows[rows.size - 1].bounds.high }

  if stock < row.levels.lowest { Bounds { low: row.bounds.low, high: 100 } } else { row.bounds }
}

// A stock in the table has the range that the table gives it.
pub proof fn tried_stock_keeps_its_range(rows: [Row], levels: Levels, at: Int, stock: Size) {
  require covers(rows, levels), 0 <= at < rows.size, rows[at].levels.includes(stock)
  claim bounds_for(rows, stock) == rows[at].bounds

  rows_ascend(rows, levels, at)
}

proof fn rows_ascend(rows: [Row], levels: Levels, at: Int) {
  require covers(rows, levels), 0 <= at < rows.size
  claim every earlier in 0..at { rows[earlier].levels.highest < rows[at].levels.lowest }

  if at > 0 { rows_ascend(rows, levels, at - 1) }
}
