import ./findings
import ./fleet { Batch, Start }
import ./repair { Window }
import ./study { Study, poisson_study, running_fleet }
import ./tally { Tally }

test "the default levels reach one that's sufficient" {
  set_time_limit(120s)
  servers = each(1, 50, 1_000)
  repair = each(Repair.fixed(0.0), Repair.fixed(400.0), Repair.exponential(20.0))
  fleet = Fleet { servers, failure_rate: 0.1, repair, period: 365.0 }
  study = Study { ..poisson_study, fleet, levels: choose(fleet, 10), budget: 400 }
  expect findings.recommend(study.run().rows, 10) is not none
}

test "at a running site, the default levels run from 0 to one that's well clear of the target" {
  set_time_limit(120s)
  repair = each(
    Repair.fixed(400.0),
    Repair.uniform(Window { shortest: 0.0, longest: 60.0 }),
    Repair.exponential(400.0),
  )

  fleet = Fleet { ..running_fleet, servers: each(20, 500), repair, period: each(5.0, 365.0) }
  levels = choose(fleet, 10)
  expect levels.lowest == 0
  expect findings.recommend(Study { ..poisson_study, fleet, levels, budget: 400 }.run().rows, 10)
    is not none

  var tally = Tally()
  tally.sample_until(fleet, 1, 2_000)
  expect tally.shortages(levels.highest) <= 20
}

test "a fleet that hardly ever fails is tried only with no spares" {
  fleet = Fleet { ..poisson_study.fleet, failure_rate: each(0.0, 1e-6), start: each(Start.all) }
  expect choose(fleet, 1) == Levels { lowest: 0, highest: 0 }
}

test "with batches, the default levels run from 0 to one that's well clear of the target" {
  set_time_limit(120s)
  repair = each(Repair.fixed(0.0), Repair.fixed(200.0), Repair.exponential(100.0))
  (smallest, largest, every) = each((1, 1, 5.0), (5, 15, 10.0), (60, 60, 1_000.0), (1, 70, 60.0))
  batches = [
    Batch { smallest, largest, every, repair },
    Batch { smallest: 2, largest: 2, every: 99.0 },
  ]
  fleet = Fleet { ..running_fleet, failure_rate: each(0.0, 0.2), start: each(Start.all), batches }
  levels = choose(fleet, 10)
  expect levels.lowest == 0

  var tally = Tally()
  tally.sample_until(fleet, 1, 1_000)
  expect tally.shortages(levels.highest) <= 10
}

test "a batch that's larger than any stock takes the default levels as high as they go" {
  vast = Batch { smallest: 1, largest: Int.max_value(), every: 1e30 }
  fleet = Fleet {
    ..poisson_study.fleet,
    servers: Int.max_value(),
    failure_rate: 1e-18,
    batches: [vast],
  }

  levels = choose(fleet, 10)
  expect levels == Levels { lowest: 0, highest: Size.largest() }
  expect findings.recommend(Study { ..poisson_study, fleet, levels }.run().rows, 10) is not none
}
