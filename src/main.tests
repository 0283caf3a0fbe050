// These tests run the real main on a simulated machine. The larger subjects each have a file in
// command/.
import server/scenarios { run_command }
import ./chance { Percent }
import ./command/helpers { Variation, amend, question }
import ./reader

pub fn with_tool(scene: fn()) { scenarios.run(main, autostart: false, scene) }

// These counts come from the program as it was before it had --start, or for a running site,
// before it had --batch.
test "a seed gives the shortages that it always gave" with scenarios {
  (fleet, shortages) = each(
    ("--repair 7d --period 1y", "1,000 951 583 189 52 15 4 0"),
    ("--repair exp:100h --period 13w", "1,000 907 500 140 25 4 0"),
    ("--repair 0.7d..0.1w --period 2000h", "1,000 905 166 8 0"),
    ("--repair 7d --period 1y --start running", "1,000 947 590 201 53 15 4 0"),
    ("--repair exp:100h --period 13w --start running", "1,000 910 537 185 38 4 0"),
    ("--repair 3d..10d --period 1w --start running", "797 603 344 146 44 12 3 2 1 0"),
  )

  with_tool(() => {
    report = run_command("{amend(question, fleet)} --seed 42 --max-trials 1000").stdout
    rows = report.split_text("\n\n").list()[1].lines()
    expect rows[1..].map(row => row.words().list()[1]).join(" ") == shortages
  })
}

test "with no sufficient level, it recommends nothing and exits with 1" with scenarios {
  with_tool(() => {
    too_few = run_command("{question} --seed 42 --spares 0..3")
    expect too_few.exit_code == 1
    expect too_few.stdout.contains("No recommendation: every level tried is insufficient.")

    unsure = run_command("{question} --seed 42 --max-trials 1 --spares 20")
    expect unsure.exit_code == 1
    expect unsure.stdout.contains("No recommendation: no level was shown to be sufficient.")
  })
}

test "the verdicts, the conclusion and the exit code agree" (asked: Variation) with scenarios {
  with_tool(() => {
    result = run_command(asked.arguments())
    report = result.stdout

    reader.expect_consistent(report)
    expect report.contains("at most {asked.target}% chance")
    expect report.contains("Confidence  {asked.confidence}%,")
    expect reader.printed_levels(report).map(level => level.stock)
      == List.filled_by(asked.more + 1, at => asked.lowest + at)
    expect result.exit_code
      == if reader.levels_called(report, "sufficient").is_empty() { 1 } else { 0 }
    if report.contains("Undecided: ") {
      expect report.contains("Trials      {asked.budget}, of a budget of {asked.budget}\n")
    }
  })
}

table TimeUnit | suffix: Str | hours: F64 {
  hour         | "h"         | 1.0
  day          | "d"         | 24.0
  week         | "w"         | 168.0
  year         | "y"         | 8_760.0
}

data Length { digits: Int where 1 <= it <= 999, zeros: Int where 0 <= it <= 3, unit: TimeUnit }

fn Length.typed(self, scale: Int) -> Text { "{@digits}e{scale - @zeros}{@unit.suffix}" }

fn Length.days(self, scale: Int) -> F64 {
  F64.from_decimal(@digits, scale - @zeros) * @unit.hours / 24.0
}

// Both lengths are scaled by the same power of ten, so that neither is refused beside the other.
data Inputs {
  servers: Int where 1 <= it <= 20,
  rate: Percent where 0 <= it <= 100,
  repair: Length,
  period: Length,
  scale: Int where -15 <= it <= 0,
}

test "the heading gives back the fleet that was asked about" (asked: Inputs) with scenarios {
  (repair, repair_days) = (asked.repair.typed(asked.scale), asked.repair.days(asked.scale))
  prefix = each("", "exp:", "0d..")
  expected_days: List<F64> = if prefix == "0d.." { [0.0, repair_days] } else { [repair_days] }

  with_tool(() => {
    fleet = "--servers {asked.servers} --failure-rate {asked.rate}% --repair {prefix}{repair}"
    period = "--period {asked.period.typed(asked.scale)}"
    report = run_command("{fleet} {period} --target 1% --max-trials 1").stdout

    reader.expect_numbers(report, "Servers", [F64(asked.servers), F64(asked.rate)])
    reader.expect_numbers(report, "Repairs", expected_days)
    reader.expect_numbers(report, "Period", [asked.period.days(asked.scale)])
  })
}

test "a higher confidence can leave a level undecided" with scenarios {
  with_tool(() => {
    arguments = "{question} --seed 42 --max-trials 1000 --spares 10"
    expect run_command("{arguments} --confidence 95%").exit_code == 0
    expect run_command("{arguments} --confidence 99.999%").stdout.contains("Undecided: 10.")
  })
}

test "a run without a seed prints one that repeats it" with scenarios {
  with_tool(() => {
    first = run_command("{question} --max-trials 200")
    line = first.stdout.lines().first_where(each => each.starts_with("Seed")) else panic("no seed")
    expect run_command("{question} --max-trials 200 --seed {line.trim_prefix("Seed").trim()}")
      == first
  })
}

test "each run without a seed draws its own" with scenarios {
  with_tool(() => {
    first = run_command("{question} --max-trials 1")
    expect run_command("{question} --max-trials 1").stdout != first.stdout
  })
}

test "a fleet that never fails needs no spares" with scenarios {
  with_tool(() => {
    result = run_command(amend(question, "--failure-rate 0%"))
    expect result.exit_code == 0
    expect result.stdout.ends_with("Recommended: 0 spares, the fewest shown to be sufficient.\n")
  })
}

test "help goes to standard output, and exits with 0" with scenarios {
  arguments = each("--help", "-h", "{question} --help")
  with_tool(() => {
    result = run_command(arguments)
    expect result.exit_code == 0 and result.stderr == ""
    expect result.stdout.starts_with("usage: spares [options]\nSimulates server failures")
    expect result.stdout.contains("If the site is already in service, pass --start running")
    expect result.stdout.contains("pass a --batch SIZE/EVERY or SIZE/EVERY/REPAIR for each kind")
    expect result.stdout.contains("pass --own to be told whether they're enough")
    expect result.stdout.contains("\n  --own N ")
    expect result.stdout.ends_with("\n  -h, --help\n")
  })
}
