// What the command refuses with exit code 2, and what it accepts just inside each limit.
import server/scenarios { CommandResult, run_command }
import /src/main { with_tool }
import ./helpers { amend, daily, question }

fn refusal(reason: Str) -> CommandResult {
  CommandResult { exit_code: 2, stderr: "spares: {reason} (see --help)\n" }
}

table Mistake     | arguments: Str                      | message: Str {
  no_servers      | "--servers 0"                       | "--servers: has to be at least 1"
  negative_rate   | "--failure-rate -1%"                | "--failure-rate: can't be negative"
  no_period       | "--period 0d"                       | "--period: has to be longer than 0"
  no_risk         | "--target 0%"                       | "--target: has to be above 0% and below 100%"
  certainty       | "--confidence 100%"                 | "--confidence: has to be above 0% and below 100%"
  no_trials       | "--max-trials 0"                    | "--max-trials: has to be from 1 to a trillion"
  endless_period  | "--period 1e300y"                   | "over a trillion failures in one period are too many to simulate"
  unknown_start   | "--start warm"                      | "--start has to be one of full, running"
  lost_repair     | "--repair 2e-14d"                   | "a repair under a trillionth of the period is too short to simulate"
  lost_in_batch   | "--repair 7d --batch 20/10y/2e-14d" | "--batch: a repair under a trillionth of the period is too short to simulate"
  bare_target     | "--target 0.5"                      | "--target has to be a percentage with at most 9 decimal places, such as 2.5%"
  backward_levels | "--spares 4..2"                     | "--spares has to be a number of spares (8) or a range from low to high (5..12)"
  range_owned     | "--own 5..8"                        | "--own has to be a whole number of spares, such as 0 or 8"
}

test "a wrong option is refused with its reason" with scenarios {
  mistake = each(Mistake.all)
  with_tool(() => {
    expect run_command(amend(question, mistake.arguments)) == refusal("{mistake.message}")
  })
}

test "a wrong batch is refused by name, even after a good one" with scenarios {
  wrong = each("20/0d", "0/1y", "15..5/1y", "20", "20/1y/soon", "-5/1y", "2001/1e-20d", "")
  with_tool(() => {
    result = run_command("{question} --batch 20/10y --batch {wrong}")
    expect result.exit_code == 2 and result.stdout == "" and result.stderr.contains("--batch")
  })
}

test "anything but a whole number of spares is refused by the name --own" with scenarios {
  wrong = each("5..8", "8..8", "-1", "+8", "1.5", "1,000", "1e3", "many", "72057594037927937", "")
  with_tool(() => {
    result = run_command("{question} --own {wrong}")
    expect result.exit_code == 2 and result.stdout == "" and result.stderr.contains("--own")
  })
}

test "a second --repair is refused, and doesn't replace the first" with scenarios {
  with_tool(() => {
    expect run_command("{amend(question, "--repair 30d --repair 1d")} --seed 42")
      == refusal("--repair was given twice")
  })
}

test "every option in the help but --batch is refused twice, even with one value" with scenarios {
  arguments = "{question} --batch 2/1y --start full --confidence 95% --spares 9 --own 8 --max-trials 1000 --seed 42"
  separator = each(" ", "=")
  with_tool(() => {
    given = Map.of_pairs(arguments.words().list().chunks(2).map(pair => (pair[0], pair[1])))
    listed = run_command("--help").stdout.lines().filter(line => line.starts_with("  --"))
    expect listed.size == given.size

    for line in listed {
      name = line.words().list()[0]
      value = given.get(name) else panic("this test needs a value for each option")
      result = run_command("{arguments} {name}{separator}{value}")
      if name == "--batch" {
        expect result.stdout.count("\nBatch ") == 2
      } else {
        expect result == refusal("{name} was given twice")
      }
    }
  })
}

test "a batch may be as large as the fleet, and no larger" with scenarios {
  small = amend(question, "--servers 30 --max-trials 1")
  with_tool(() => {
    expect run_command("{small} --batch 20..30/10y").stdout.contains("Batch       20 to 30 servers")
    expect run_command("{small} {each("", "--batch 5/1y")} --batch 20..31/10y")
      == refusal("--batch: SIZE can't be more than --servers")
  })
}

test "a batch that's too large is refused before a period that's too long" with scenarios {
  with_tool(() => {
    expect run_command(amend(question, "--servers 30 --repair 7d --batch 31/1y --period 1e300y"))
      == refusal("--batch: SIZE can't be more than --servers")
  })
}

test "machines away at the start, and batches, count toward the trillion" with scenarios {
  in_period = "over a trillion failures in one period"
  with_away = "over a trillion failures, counting the machines away at the start,"
  only_batches = "--servers 1000000 --failure-rate 0% --repair 7d --spares 5 --target 10% --seed 1"
  (site, changes, too_many) = each(
    (daily, "--servers 100000000 --repair 100000y --period 1h --start running", with_away),
    (daily, "--repair 6e11d --period 6e11d --start running", with_away),
    (daily, "--repair 0d..1e308d --period 1d --servers 1000000 --start running", with_away),
    (only_batches, "--batch 1000000/1h/200y --period 1h --start running", with_away),
    (only_batches, "--batch 1000000/1h --repair 200y --period 1h --start running", with_away),
    (only_batches, "--batch 1..1000000/1d --period 2e6d", in_period),
    (only_batches, "--batch 1000000/1d --batch 1000000/1d --period 6e5d", in_period),
    (only_batches, "--batch 1/1e-320d/0d --period 1d --start running", in_period),
  )

  with_tool(() => {
    expect run_command(amend(site, changes)) == refusal("{too_many} are too many to simulate")
  })
}

test "the limit of a trillion allows long repairs and batches that stay under it" with scenarios {
  allowed = each(
    "--repair 1e300d --start full",
    "--repair 9e11d --start running",
    "--repair 0d --batch 365/1d/1e300d --start full",
    "--repair 0d --batch 1..199/1d/9e9d --start running",
  )

  with_tool(() => {
    expect run_command("{daily} --period 1e-9d {allowed}").exit_code == 0
  })
}

test "any repair may be as short as a trillionth of the period, or take no time" with scenarios {
  // The repair goes on the end of each site, as the fleet's or as its second batch's.
  (site, recommended, option) = each(
    ("--servers 1 --failure-rate 0.00000001% --repair ", "1 spare", ""),
    ("--failure-rate 0% --batch 1/1e12d --batch 3/1e12d/", "3 spares", "--batch: "),
  )

  arguments = amend(question, "--period 1e12d --seed 42 {site}")
  with_tool(() => {
    for accepted in ["1d", "exp:1d", "0d..2d", "0d", "exp:0d", "0d..0d"] {
      expect run_command("{arguments}{accepted}").stdout.contains("Recommended: {recommended},")
    }

    for refused in ["0.99d", "exp:0.99d", "0d..1.99d"] {
      expect run_command("{arguments}{refused}")
        == refusal("{option}a repair under a trillionth of the period is too short to simulate")
    }
  })
}
