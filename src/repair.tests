import random

test "uniform repairs are spread evenly over their window" {
  repair = Repair.uniform(Window { shortest: 3.0, longest: 7.0 })
  var rng = random.new(1)
  draws = List.filled_by(20_000, _ => repair.draw(edit rng))
  expect draws.all(days => 3.0 <= days <= 7.0)
  for day in 3..7 {
    expect 4_750 < draws.count(days => days.floor() == F64(day)) < 5_250
  }
}

test "what's left of a repair is within its window, at any scale" (window: Window, seed: u64) {
  repair = Repair.uniform(window)
  var rng = random.new(seed)
  if repair.mean() > 0.0 {
    expect 0.0 <= repair.draw_remainder(edit rng) <= window.longest
  }
}

test "a past batch has a chance and days to go, at any scale" (repair: Repair, seed: u64) {
  var rng = random.new(seed)
  if repair.mean() > 0.0 {
    progress = repair.draw_progress(edit rng)
    expect 0.0 <= progress.still_away <= 1.0
    expect progress.left.draw(edit rng) >= 0.0
  }
}
