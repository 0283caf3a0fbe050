// These tests run the real main on a simulated machine. The larger subjects each have a file in
// command/.
import server/scenarios { CommandResult, run_command }
import ./chance { Percent }
import ./command/helpers {
  Variation, amend, any_budget_warning, budget_warning, daily, hopeless, question, slow_warning,
  start_warning,
}
import ./reader

pub fn with_tool(scene: fn()) { scenarios.run(main, autostart: false, scene) }

fn refusal(reason: Str) -> CommandResult {
  CommandResult { exit_code: 2, stderr: "spares: {reason} (see --help)\n" }
}

// These counts come from the program as it was before it had --start, or for a running site,
// before it had --batch.
test "a seed gives the shortages that it always gave" with scenarios {
  (fleet, shortages) = each(
    ("--repair 7d --period 1y", "1,000 951 583 189 52 15 4 0"),
    ("--repair exp:100h --period 13w", "1,000 907 500 140 25 4 0"),
    ("--repair 0.7d..0.1w --period 2000h", "1,000 905 166 8 0"),
    ("--repair 7d --period 1y --start running", "1,000 947 590 201 53 15 4 0"),
    ("--repair exp:100h --period 13w --start running", "1,000 910 537 185 38 4 0"),
    ("--repair 3d..10d --period 1w --start running", "797 603 344 146 44 12 3 2 1 0"),
  )

  with_tool(() => {
    report = run_command("{amend(question, fleet)} --seed 42 --max-trials 1000").stdout
    rows = report.split_text("\n\n").list()[1].lines()
    expect rows[1..].map(row => row.words().list()[1]).join(" ") == shortages
  })
}

test "with no sufficient level, it recommends nothing and exits with 1" with scenarios {
  with_tool(() => {
    too_few = run_command("{question} --seed 42 --spares 0..3")
    expect too_few.exit_code == 1
    expect too_few.stdout.contains("No recommendation: every level tried is insufficient.")

    unsure = run_command("{question} --seed 42 --max-trials 1 --spares 20")
    expect unsure.exit_code == 1
    expect unsure.stdout.contains("No recommendation: no level was shown to be sufficient.")
  })
}

test "the verdicts, the conclusion and the exit code agree" (asked: Variation) with scenarios {
  with_tool(() => {
    result = run_command(asked.arguments())
    report = result.stdout

    reader.expect_consistent(report)
    expect report.contains("at most {asked.target}% chance")
    expect report.contains("Confidence  {asked.confidence}%,")
    expect reader.printed_levels(report).map(level => level.stock)
      == List.filled_by(asked.more + 1, at => asked.lowest + at)
    expect result.exit_code
      == if reader.levels_called(report, "sufficient").is_empty() { 1 } else { 0 }
    if report.contains("Undecided: ") {
      expect report.contains("Trials      {asked.budget}, of a budget of {asked.budget}\n")
    }
  })
}

// A fleet that never fails has no shortages, so it shows the best that a budget can do.
fn Variation.could_recommend(self, budget: Int) -> Bool {
  run_command(amend(@arguments(), "--failure-rate 0% --max-trials {budget}")).exit_code == 0
}

test "it warns just when a budget is hopeless, and names one that isn't" (asked: Variation)
    with scenarios {
  with_tool(() => {
    result = run_command(asked.arguments())
    if asked.could_recommend(asked.budget) {
      expect result.stderr == ""
      return
    }

    expect result.exit_code == 1 and not result.stdout.contains("Recommended")
    expect result.stderr.starts_with(hopeless)
    needed = result.stderr.cut_last(' ').1?.trim_suffix(".\n").to_int() else panic("no budget")
    expect result.stderr == budget_warning(needed) and needed > asked.budget
    expect asked.could_recommend(needed) and not asked.could_recommend(needed - 1)
  })
}

table TimeUnit | suffix: Str | hours: F64 {
  hour         | "h"         | 1.0
  day          | "d"         | 24.0
  week         | "w"         | 168.0
  year         | "y"         | 8_760.0
}

data Length { digits: Int where 1 <= it <= 999, zeros: Int where 0 <= it <= 3, unit: TimeUnit }

fn Length.typed(self, scale: Int) -> Text { "{@digits}e{scale - @zeros}{@unit.suffix}" }

fn Length.days(self, scale: Int) -> F64 {
  F64.from_decimal(@digits, scale - @zeros) * @unit.hours / 24.0
}

// Both lengths are scaled by the same power of ten, so that neither is refused beside the other.
data Inputs {
  servers: Int where 1 <= it <= 20,
  rate: Percent where 0 <= it <= 100,
  repair: Length,
  period: Length,
  scale: Int where -15 <= it <= 0,
}

test "the heading gives back the fleet that was asked about" (asked: Inputs) with scenarios {
  (repair, repair_days) = (asked.repair.typed(asked.scale), asked.repair.days(asked.scale))
  prefix = each("", "exp:", "0d..")
  expected_days: List<F64> = if prefix == "0d.." { [0.0, repair_days] } else { [repair_days] }

  with_tool(() => {
    fleet = "--servers {asked.servers} --failure-rate {asked.rate}% --repair {prefix}{repair}"
    period = "--period {asked.period.typed(asked.scale)}"
    report = run_command("{fleet} {period} --target 1% --max-trials 1").stdout

    reader.expect_numbers(report, "Servers", [F64(asked.servers), F64(asked.rate)])
    reader.expect_numbers(report, "Repairs", expected_days)
    reader.expect_numbers(report, "Period", [asked.period.days(asked.scale)])
  })
}

test "a higher confidence can leave a level undecided" with scenarios {
  with_tool(() => {
    arguments = "{question} --seed 42 --max-trials 1000 --spares 10"
    expect run_command("{arguments} --confidence 95%").exit_code == 0
    expect run_command("{arguments} --confidence 99.999%").stdout.contains("Undecided: 10.")
  })
}

test "a run without a seed prints one that repeats it" with scenarios {
  with_tool(() => {
    first = run_command("{question} --max-trials 200")
    line = first.stdout.lines().first_where(each => each.starts_with("Seed")) else panic("no seed")
    expect run_command("{question} --max-trials 200 --seed {line.trim_prefix("Seed").trim()}")
      == first
  })
}

test "each run without a seed draws its own" with scenarios {
  with_tool(() => {
    first = run_command("{question} --max-trials 1")
    expect run_command("{question} --max-trials 1").stdout != first.stdout
  })
}

test "a fleet that never fails needs no spares" with scenarios {
  with_tool(() => {
    result = run_command(amend(question, "--failure-rate 0%"))
    expect result.exit_code == 0
    expect result.stdout.ends_with("Recommended: 0 spares, the fewest shown to be sufficient.\n")
  })
}

test "a run that could be long says so, outside the report" with scenarios {
  with_tool(() => {
    result = run_command("{question} --seed 42 --spares 0 --max-trials 100000000")
    expect result.stderr == slow_warning
    expect result.stdout.starts_with("Servers")
  })
}

test "a huge budget could be long even if failures are rare" with scenarios {
  with_tool(() => {
    rare = "--servers 1 --period 1d --failure-rate 3.65%"
    expect run_command("{amend(question, rare)} --max-trials 1000000000000").stderr
      .contains("could take a while")
  })
}

test "it warns once either the trials or their failures could pass a billion" with scenarios {
  // These are powers of ten. The budget is twice its power, so that no case is right at a billion.
  (trials, failures) = (each(2..=11), each(-9, -4, -1, 0, 1, 2))
  with_tool(() => {
    fleet = "--servers 1 --failure-rate 1e{failures + 2}% --repair 1d --period 1y"
    result = run_command("{fleet} --target 50% --spares 1000 --max-trials {2 * (10).pow(trials)}")
    expect result.exit_code == 0
    expect result.stderr.contains("could take a while") == (max(trials, trials + failures) >= 9)
  })
}

test "a budget that can't show any level to be sufficient says what would" with scenarios {
  with_tool(() => {
    result = run_command("{question} --seed 42 --max-trials 753")
    expect result.exit_code == 1 and result.stderr == budget_warning(754)
    expect result.stdout.contains("10..11          0     0.00%   0.00%    1.01%  undecided\n")

    enough = run_command("{question} --seed 42 --max-trials 754")
    expect enough.exit_code == 0 and enough.stderr == ""
  })
}

test "a slow run isn't told to lower a budget that's too small already" with scenarios {
  slow = "spares: a close call could take a while here.\n"
  (target, advice) = each(
    ("0.0001%", budget_warning(6_532_090)),
    ("0.000000001% --confidence 99.9%", any_budget_warning),
  )

  with_tool(() => {
    result = run_command(amend(question, "--servers 100000 --spares 0 --target {target}"))
    expect result.exit_code == 1 and result.stderr == slow + advice
  })
}

test "machines away at the start, and batches at their mean size, make a run slow" with scenarios {
  // A period has 600 single failures, and a million trials are slow from 1,000 machines each.
  (changes, is_slow) = each(
    // These have 0, 300 and 600 machines away at the start.
    ("--repair 600d --start full", false),
    ("--repair 300d --start running", false),
    ("--repair 600d --start running", true),
    // These add 390 or 420 machines in batches.
    ("--batch 1..12/10d", false),
    ("--batch 1..13/10d", true),
    ("--batch 3/10d --batch 4/10d", true),
    ("--batch 1/10d/3300d --start running", false),
    ("--batch 1..3/20d/3600d --start running", true),
  )

  with_tool(() => {
    result = run_command(amend("{daily} --period 600d --spares 0 --repair 0d", changes))
    expect result.exit_code == 1
    expect result.stderr.contains("could take a while") == is_slow
  })
}

test "machines away at the start, and batches, count toward the trillion" with scenarios {
  in_period = "over a trillion failures in one period"
  with_away = "over a trillion failures, counting the machines away at the start,"
  only_batches = "--servers 1000000 --failure-rate 0% --repair 7d --spares 5 --target 10% --seed 1"
  (site, changes, too_many) = each(
    (daily, "--servers 100000000 --repair 100000y --period 1h --start running", with_away),
    (daily, "--repair 6e11d --period 6e11d --start running", with_away),
    (daily, "--repair 0d..1e308d --period 1d --servers 1000000 --start running", with_away),
    (only_batches, "--batch 1000000/1h/200y --period 1h --start running", with_away),
    (only_batches, "--batch 1000000/1h --repair 200y --period 1h --start running", with_away),
    (only_batches, "--batch 1..1000000/1d --period 2e6d", in_period),
    (only_batches, "--batch 1000000/1d --batch 1000000/1d --period 6e5d", in_period),
    (only_batches, "--batch 1/1e-320d/0d --period 1d --start running", in_period),
  )

  with_tool(() => {
    expect run_command(amend(site, changes)) == refusal("{too_many} are too many to simulate")
  })
}

test "the limit of a trillion allows long repairs and batches that stay under it" with scenarios {
  allowed = each(
    "--repair 1e300d --start full",
    "--repair 9e11d --start running",
    "--repair 0d --batch 365/1d/1e300d --start full",
    "--repair 0d --batch 1..199/1d/9e9d --start running",
  )

  with_tool(() => {
    expect run_command("{daily} --period 1e-9d {allowed}").exit_code == 0
  })
}

test "any repair may be as short as a trillionth of the period, or take no time" with scenarios {
  // The repair goes on the end of each site, as the fleet's or as its second batch's.
  (site, recommended, option) = each(
    ("--servers 1 --failure-rate 0.00000001% --repair ", "1 spare", ""),
    ("--failure-rate 0% --batch 1/1e12d --batch 3/1e12d/", "3 spares", "--batch: "),
  )

  arguments = amend(question, "--period 1e12d --seed 42 {site}")
  with_tool(() => {
    for accepted in ["1d", "exp:1d", "0d..2d", "0d", "exp:0d", "0d..0d"] {
      expect run_command("{arguments}{accepted}").stdout.contains("Recommended: {recommended},")
    }

    for refused in ["0.99d", "exp:0.99d", "0d..1.99d"] {
      expect run_command("{arguments}{refused}")
        == refusal("{option}a repair under a trillionth of the period is too short to simulate")
    }
  })
}

test "a batch may be as large as the fleet, and no larger" with scenarios {
  small = amend(question, "--servers 30 --max-trials 1")
  with_tool(() => {
    expect run_command("{small} --batch 20..30/10y").stdout.contains("Batch       20 to 30 servers")
    expect run_command("{small} {each("", "--batch 5/1y")} --batch 20..31/10y")
      == refusal("--batch: SIZE can't be more than --servers")
  })
}

test "a batch that's too large is refused before a period that's too long" with scenarios {
  with_tool(() => {
    expect run_command(amend(question, "--servers 30 --repair 7d --batch 31/1y --period 1e300y"))
      == refusal("--batch: SIZE can't be more than --servers")
  })
}

test "a wrong batch is refused by name, even after a good one" with scenarios {
  wrong = each("20/0d", "0/1y", "15..5/1y", "20", "20/1y/soon", "-5/1y", "2001/1e-20d", "")
  with_tool(() => {
    result = run_command("{question} --batch 20/10y --batch {wrong}")
    expect result.exit_code == 2 and result.stdout == "" and result.stderr.contains("--batch")
  })
}

// Checks that --own adds just this line, in its place, and a warning if no start was chosen.
fn expect_owned_line(arguments: Str, owned: Int, line: Str) {
  without = run_command(arguments)
  var stdout = ""
  for each in without.stdout.lines() {
    stdout.add("{each}\n")
    if each.starts_with("Recommended") or each.starts_with("No recommendation") {
      stdout.add("{line}\n")
    }
  }

  expect stdout != without.stdout
  expect not without.stderr.contains("--start")
  stderr = without.stderr + if arguments.contains("--start") { "" } else { start_warning }
  expect run_command("{arguments} --own {owned}") == CommandResult { ..without, stdout, stderr }
}

test "--own says how a stock stands against the 8 that are recommended" with scenarios {
  set_time_limit(120s)
  (owned, line) = each(
    (6, "Owned: 6 spares, insufficient. Buy 2 more."),
    (8, "Owned: 8 spares, sufficient."),
    (11, "Owned: 11 spares, sufficient. That's 3 more than recommended."),
  )

  with_tool(() => expect_owned_line("{question} --seed 42", owned, line))
}

test "--own with no recommendation ends at the verdict" with scenarios {
  (owned, line) = each((1, "Owned: 1 spare, insufficient."), (6, "Owned: 6 spares, undecided."))
  with_tool(() => expect_owned_line("{question} --seed 42 --spares 0..5", owned, line))
}

test "--own on a small budget counts up to the level that was shown to be sufficient"
    with scenarios {
  (owned, line) = each(
    (0, "Owned: 0 spares, insufficient. 10 more would be enough, but fewer may do."),
    (7, "Owned: 7 spares, insufficient. 3 more would be enough, but fewer may do."),
    (8, "Owned: 8 spares, undecided. 2 more would be enough, but you may need none."),
    (500, "Owned: 500 spares, sufficient. That's 490 more than recommended."),
  )

  with_tool(() => expect_owned_line("{question} --seed 42 --max-trials 1000", owned, line))
}

test "--own doesn't say to buy a fleet of spares for a batch that's as rare as the target"
    with scenarios {
  set_time_limit(120s)
  site = "{question} --seed 42 --start full --batch 2000/101y --spares 8..2005 --max-trials 100000"
  line = "Owned: 12 spares, undecided. 1,989 more would be enough, but you may need none."
  with_tool(() => {
    expect run_command("{site} --own 12").stdout.lines().has(line)
  })
}

test "--own doesn't say to buy when lower levels weren't tried" with scenarios {
  line = "Owned: 10 spares, undecided. 10 more would be enough, but you may need none."
  with_tool(
    () => expect_owned_line("{question} --seed 42 --start running --spares 20..25", 10, line)
  )
}

test "--own works at a running site with batches" with scenarios {
  set_time_limit(120s)
  site = "{question} --seed 42 --start running --batch 20/10y --spares 8..26"
  with_tool(() => expect_owned_line(site, 8, "Owned: 8 spares, insufficient. Buy 16 more."))
}

test "--own writes its numbers with commas" with scenarios {
  set_time_limit(120s)
  fleet = "--servers 5000 --failure-rate 0% --repair 0d --batch 2500/1d --period 30d"
  arguments = "{fleet} --target 10% --spares 1000..3000 --max-trials 1000 --seed 1"
  with_tool(() => {
    expect_owned_line(arguments, 1_200, "Owned: 1,200 spares, insufficient. Buy 1,300 more.")
  })
}

// These reach below, among and above a Variation's levels.
type Owned = Int where 0 <= it <= 20

test "--own only adds a line, which follows from the table" (asked: Variation, owned: Owned)
    with scenarios {
  with_tool(() => {
    line = reader.work_out_owned_line(run_command(asked.arguments()).stdout, owned)
    expect_owned_line(asked.arguments(), owned, line)
  })
}

test "a stock that's only enough from a full shelf comes with a warning" with scenarios {
  set_time_limit(120s)
  arguments = amend(question, "--servers 100000 --period 1w --seed 42 --spares 85..87 --own 85")
  with_tool(() => {
    result = run_command(arguments)
    expect result.stdout.ends_with("Owned: 85 spares, sufficient.\n")
    expect result == CommandResult { stdout: result.stdout, stderr: start_warning }
    expect run_command("{arguments} --start running").stdout
      .ends_with("Owned: 85 spares, insufficient.\n")
  })
}

test "it never says to buy while a smaller stock might do" (asked: Variation, owned: Owned)
    with scenarios {
  with_tool(() => {
    // A drawn range of levels seldom has the answer inside it, and this one does.
    changes = "{each("", "--spares 0..12")} --own {owned}"
    report = run_command(amend(asked.arguments(), changes)).stdout
    if report.contains("Buy") {
      expect report.contains(", insufficient. Buy ")
      expect reader.levels_called(report, "undecided").is_empty()
    }
  })
}

test "anything but a whole number of spares is refused by the name --own" with scenarios {
  wrong = each("5..8", "8..8", "-1", "+8", "1.5", "1,000", "1e3", "many", "72057594037927937", "")
  with_tool(() => {
    result = run_command("{question} --own {wrong}")
    expect result.exit_code == 2 and result.stdout == "" and result.stderr.contains("--own")
  })
}

test "help goes to standard output, and exits with 0" with scenarios {
  arguments = each("--help", "-h", "{question} --help")
  with_tool(() => {
    result = run_command(arguments)
    expect result.exit_code == 0 and result.stderr == ""
    expect result.stdout.starts_with("usage: spares [options]\nSimulates server failures")
    expect result.stdout.contains("If the site is already in service, pass --start running")
    expect result.stdout.contains("pass a --batch SIZE/EVERY or SIZE/EVERY/REPAIR for each kind")
    expect result.stdout.contains("pass --own to be told whether they're enough")
    expect result.stdout.contains("\n  --own N ")
    expect result.stdout.ends_with("\n  -h, --help\n")
  })
}

table Mistake     | arguments: Str                      | message: Str {
  no_servers      | "--servers 0"                       | "--servers: has to be at least 1"
  negative_rate   | "--failure-rate -1%"                | "--failure-rate: can't be negative"
  no_period       | "--period 0d"                       | "--period: has to be longer than 0"
  no_risk         | "--target 0%"                       | "--target: has to be above 0% and below 100%"
  certainty       | "--confidence 100%"                 | "--confidence: has to be above 0% and below 100%"
  no_trials       | "--max-trials 0"                    | "--max-trials: has to be from 1 to a trillion"
  endless_period  | "--period 1e300y"                   | "over a trillion failures in one period are too many to simulate"
  unknown_start   | "--start warm"                      | "--start has to be one of full, running"
  lost_repair     | "--repair 2e-14d"                   | "a repair under a trillionth of the period is too short to simulate"
  lost_in_batch   | "--repair 7d --batch 20/10y/2e-14d" | "--batch: a repair under a trillionth of the period is too short to simulate"
  bare_target     | "--target 0.5"                      | "--target has to be a percentage with at most 9 decimal places, such as 2.5%"
  backward_levels | "--spares 4..2"                     | "--spares has to be a number of spares (8) or a range from low to high (5..12)"
  range_owned     | "--own 5..8"                        | "--own has to be a whole number of spares, such as 0 or 8"
}

test "a wrong option is refused with its reason" with scenarios {
  mistake = each(Mistake.all)
  with_tool(() => {
    expect run_command(amend(question, mistake.arguments)) == refusal("{mistake.message}")
  })
}

test "a second --repair is refused, and doesn't replace the first" with scenarios {
  with_tool(() => {
    expect run_command("{amend(question, "--repair 30d --repair 1d")} --seed 42")
      == refusal("--repair was given twice")
  })
}

test "every option in the help but --batch is refused twice, even with one value" with scenarios {
  arguments = "{question} --batch 2/1y --start full --confidence 95% --spares 9 --own 8 --max-trials 1000 --seed 42"
  separator = each(" ", "=")
  with_tool(() => {
    given = Map.of_pairs(arguments.words().list().chunks(2).map(pair => (pair[0], pair[1])))
    listed = run_command("--help").stdout.lines().filter(line => line.starts_with("  --"))
    expect listed.size == given.size

    for line in listed {
      name = line.words().list()[0]
      value = given.get(name) else panic("this test needs a value for each option")
      result = run_command("{arguments} {name}{separator}{value}")
      if name == "--batch" {
        expect result.stdout.count("\nBatch ") == 2
      } else {
        expect result == refusal("{name} was given twice")
      }
    }
  })
}
