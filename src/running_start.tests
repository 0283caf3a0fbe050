import random
import ./fleet { batch_of, slow_repairs, small_fleet }
import ./statistics { expect_share, poisson }

// The chance that a repair lasts longer than this.
fn outlasts(repair: Repair, days: F64) -> F64 {
  match repair {
    :fixed(length) => if days < length { 1.0 } else { 0.0 }
    :uniform(window) =>
      ((window.longest - days) / (window.longest - window.shortest)).clamp(0.0, 1.0)
    :exponential(mean) => (-days / mean).exp()
  }
}

test "the machines that are still away on a later day are Poisson, with the exact mean" {
  set_time_limit(120s)
  fleet = Fleet { ..small_fleet(each(slow_repairs)), start: :running }
  var rng = random.new(1)
  starts = List.filled_by(20_000, _ => draw_away(fleet, edit rng))
  for day in [0.0, 10.0, 30.0, 60.0, 110.0] {
    // A machine that failed `age` days before the start is away if its repair outlasts both.
    mean = List.filled_by(1_000, age => 0.04 * outlasts(fleet.repair, F64(age) + 0.5 + day)).sum()
    counts = starts.map(away => away.count(back => back > day))
    for count in 0..4 {
      expect_share(counts.count(each => each == count), counts.size, poisson(mean, count))
    }
  }
}

// The mean would be right even if each machine had failed alone. The chance of none is what shows
// that a batch's machines are away together.
test "the machines of past batches that are away on a later day have the exact chances" {
  set_time_limit(120s)
  repair = each(slow_repairs)
  (smallest, largest) = each((1, 1), (2, 9), (30, 30))
  batches = [batch_of(smallest, largest, 100.0)]
  fleet = Fleet { ..small_fleet(repair), failure_rate: 0.0, start: :running, batches }
  var rng = random.new(1)
  starts = List.filled_by(20_000, _ => draw_away(fleet, edit rng))
  for day in [0.0, 30.0, 60.0, 110.0] {
    // These add up each age and size: the machines away, their square, and the batches with any.
    var mean = 0.0, variance = 0.0, batches_away = 0.0
    for age in 0..1_000 {
      chance = outlasts(repair, F64(age) + 0.5 + day)
      rate = 0.01 / F64(largest - smallest + 1)
      for size in smallest..=largest {
        away = F64(size) * chance
        mean += rate * away
        variance += rate * away * (1.0 - chance + away)
        batches_away += rate * (1.0 - (1.0 - chance).powi(size))
      }
    }

    counts = starts.map(away => away.count(back => back > day))
    expect (F64(counts.sum()) / 20_000.0 - mean).abs() <= 4.0 * (variance / 20_000.0).sqrt()
    expect_share(counts.count(each => each == 0), counts.size, (-batches_away).exp())
  }
}
