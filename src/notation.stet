// How a planner writes percentages, lengths of time, repair times, batches and stock levels. Units
// are never optional, since a bare 0.5 could mean 0.5% or 50%.
import big
import ./chance { Percent }
import ./fleet { Batch, Servers }
import ./repair { Days, Repair, Window }
import ./tally { Levels }

// Such as 2.5%.
pub data Percentage { value: Percent }

pub Percentage is Shown, FromText {
  misfit = "has to be a percentage with at most 9 decimal places, such as 2.5%"

  fn text(self) -> Text { "{@value.text().without_trailing_zeros()}%" }

  fn read(text: Str) -> Percentage? {
    Percentage { value: try Percent.read(try text.strip_suffix("%")) }
  }
}

table Unit | suffix: Str | hours: u16 {
  hour     | "h"         | 1
  day      | "d"         | 24
  week     | "w"         | 7 * 24
  year     | "y"         | fleet.days_in_year * 24
}

// A length of time, such as 36h or 1.5y.
pub data Span { days: Days }

pub Span is Shown, FromText {
  misfit = "has to be a length of time, such as 36h, 90d, 2w or 1.5y"

  fn text(self) -> Text { "{@days}d" }

  fn read(text: Str) -> Span? { Span { days: try read_days(text) } }
}

fn read_days(text: Str) -> Days? {
  if text.starts_with("-") { return none }
  (count, unit) = try cut_unit(text)
  Days.of((try count.to_float()) * (F64(unit.hours) / 24.0))
}

fn cut_unit(text: Str) -> (Str, Unit)? {
  unit = try Unit.all.first_where(each => text.ends_with(each.suffix))
  (text.trim_suffix(unit.suffix), unit)
}

// Reads a time that `read_days` accepts, with no rounding, in a form that sorts by length. That's
// the place of its first digit, and then its digits, so 0.7d is 16.8 hours or (2, "168"). Returns
// none for 0, and for an exponent that's too long for an Int.
fn read_exact_hours(text: Str) -> (i128, Text)? {
  (count, unit) = try cut_unit(text)
  number = count.trim_prefix("+").lower_ascii()
  (mantissa, exponent) = number.cut('e')
  decimal_places = mantissa.cut('.').1?.size else 0
  typed = try big.Nat.parse_decimal(mantissa.replace(".", ""), max_digits: mantissa.size)
  if typed.is_zero() { return none }

  digits = typed.mul(big.Nat.from_u64(unit.hours)).decimal()
  place = i128(try (exponent else "0").to_int()) + digits.size - decimal_places
  (place, digits.trim_chars("0"))
}

// Such as 7d, 3d..10d or exp:7d.
pub data RepairTimes { repair: Repair }

pub RepairTimes is Shown, FromText {
  misfit = "has to be a time (7d), a range from short to long (3d..10d) or a mean (exp:7d)"

  fn text(self) -> Text {
    match @repair {
      :fixed(days) => "{days}d"
      :uniform(window) => "{window.shortest}d..{window.longest}d"
      :exponential(mean) => "exp:{mean}d"
    }
  }

  fn read(text: Str) -> RepairTimes? { RepairTimes { repair: try read_repair(text) } }
}

fn read_repair(text: Str) -> Repair? {
  if text.strip_prefix("exp:") is some(mean) { return :exponential(try read_days(mean)) }
  (from, some(to)) = cut_range(text) else return :fixed(try read_days(text))
  (shortest, longest) = (try read_days(from), try read_days(to))
  if shortest <= longest { return :uniform(Window { shortest, longest }) }

  // Each unit rounds in its own way, which can swap ends that are in order as typed.
  if (try read_exact_hours(from)) > (try read_exact_hours(to)) { return none }
  :uniform(Window { shortest: longest, longest })
}

// Such as 20/10y or 5..15/90d/exp:30d.
pub data BatchKind { batch: Batch }

pub BatchKind is Shown, FromText {
  misfit = "has to be SIZE/EVERY or SIZE/EVERY/REPAIR, with a SIZE from 1 and an EVERY longer than 0, such as 20/10y or 5..15/90d/exp:30d"

  fn text(self) -> Text {
    own_repair = if @batch.repair is some(repair) { "/{RepairTimes { repair }}" } else { "" }
    "{@batch.smallest}..{@batch.largest}/{@batch.every}d{own_repair}"
  }

  fn read(text: Str) -> BatchKind? { BatchKind { batch: try read_batch(text) } }
}

fn read_batch(text: Str) -> Batch? {
  (sizes, some(times)) = text.cut('/') else return none
  (from, to) = cut_range(sizes)
  (smallest, largest) = (try read_servers(from), try read_servers(to else from))
  (gap, own_repair) = times.cut('/')
  every = try read_days(gap)
  if smallest > largest or every == 0.0 { return none }

  repair: Repair? = if own_repair is some(typed) { try read_repair(typed) } else { none }
  Batch { smallest, largest, every, repair }
}

fn read_servers(text: Str) -> Servers? { Servers.of(try text.parse_digits(10)) }

// Such as 8 or 5..12.
pub data Candidates { levels: Levels }

pub Candidates is Shown, FromText {
  misfit = "has to be a number of spares (8) or a range from low to high (5..12)"

  fn text(self) -> Text { "{@levels.lowest}..{@levels.highest}" }

  fn read(text: Str) -> Candidates? {
    (from, to) = cut_range(text)
    (lowest, highest) = (try read_stock(from), try read_stock(to else from))
    if lowest > highest { return none }
    Candidates { levels: Levels { lowest, highest } }
  }
}

// Such as 8.
pub data Stock { spares: Size }

pub Stock is Shown, FromText {
  misfit = "has to be a whole number of spares, such as 0 or 8"

  fn text(self) -> Text { "{@spares}" }

  fn read(text: Str) -> Stock? { Stock { spares: try read_stock(text) } }
}

fn read_stock(text: Str) -> Size? { Size.of(try text.parse_digits(10)) }

// Three dots aren't a range, or 0d...5d would be read as ending at half a day.
fn cut_range(text: Str) -> (Str, Str?) {
  if text.contains("...") { (text, none) } else { text.cut_text("..") }
}
