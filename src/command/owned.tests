// The line that --own adds to a report.
import server/scenarios { CommandResult, run_command }
import /src/main { with_tool }
import /src/reader
import ./helpers { Variation, amend, question, start_warning }

// Checks that --own adds just this line, in its place, and a warning if no start was chosen.
fn expect_owned_line(arguments: Str, owned: Int, line: Str) {
  without = run_command(arguments)
  var stdout = ""
  for each in without.stdout.lines() {
    stdout.add("{each}\n")
    if each.starts_with("Recommended") or each.starts_with("No recommendation") {
      stdout.add("{line}\n")
    }
  }

  expect stdout != without.stdout
  expect not without.stderr.contains("--start")
  stderr = without.stderr + if arguments.contains("--start") { "" } else { start_warning }
  expect run_command("{arguments} --own {owned}") == CommandResult { ..without, stdout, stderr }
}

test "--own says how a stock stands against the 8 that are recommended" with scenarios {
  set_time_limit(120s)
  (owned, line) = each(
    (6, "Owned: 6 spares, insufficient. Buy 2 more."),
    (8, "Owned: 8 spares, sufficient."),
    (11, "Owned: 11 spares, sufficient. That's 3 more than recommended."),
  )

  with_tool(() => expect_owned_line("{question} --seed 42", owned, line))
}

test "--own with no recommendation ends at the verdict" with scenarios {
  (owned, line) = each((1, "Owned: 1 spare, insufficient."), (6, "Owned: 6 spares, undecided."))
  with_tool(() => expect_owned_line("{question} --seed 42 --spares 0..5", owned, line))
}

test "--own on a small budget counts up to the level that was shown to be sufficient"
    with scenarios {
  (owned, line) = each(
    (0, "Owned: 0 spares, insufficient. 10 more would be enough, but fewer may do."),
    (7, "Owned: 7 spares, insufficient. 3 more would be enough, but fewer may do."),
    (8, "Owned: 8 spares, undecided. 2 more would be enough, but you may need none."),
    (500, "Owned: 500 spares, sufficient. That's 490 more than recommended."),
  )

  with_tool(() => expect_owned_line("{question} --seed 42 --max-trials 1000", owned, line))
}

test "--own doesn't say to buy a fleet of spares for a batch that's as rare as the target"
    with scenarios {
  set_time_limit(120s)
  site = "{question} --seed 42 --start full --batch 2000/101y --spares 8..2005 --max-trials 100000"
  line = "Owned: 12 spares, undecided. 1,989 more would be enough, but you may need none."
  with_tool(() => {
    expect run_command("{site} --own 12").stdout.lines().has(line)
  })
}

test "--own doesn't say to buy when lower levels weren't tried" with scenarios {
  line = "Owned: 10 spares, undecided. 10 more would be enough, but you may need none."
  with_tool(
    () => expect_owned_line("{question} --seed 42 --start running --spares 20..25", 10, line)
  )
}

test "--own works at a running site with batches" with scenarios {
  set_time_limit(120s)
  site = "{question} --seed 42 --start running --batch 20/10y --spares 8..26"
  with_tool(() => expect_owned_line(site, 8, "Owned: 8 spares, insufficient. Buy 16 more."))
}

test "--own writes its numbers with commas" with scenarios {
  set_time_limit(120s)
  fleet = "--servers 5000 --failure-rate 0% --repair 0d --batch 2500/1d --period 30d"
  arguments = "{fleet} --target 10% --spares 1000..3000 --max-trials 1000 --seed 1"
  with_tool(() => {
    expect_owned_line(arguments, 1_200, "Owned: 1,200 spares, insufficient. Buy 1,300 more.")
  })
}

// These reach below, among and above a Variation's levels.
type Owned = Int where 0 <= it <= 20

test "--own only adds a line, which follows from the table" (asked: Variation, owned: Owned)
    with scenarios {
  with_tool(() => {
    line = reader.work_out_owned_line(run_command(asked.arguments()).stdout, owned)
    expect_owned_line(asked.arguments(), owned, line)
  })
}

test "it never says to buy while a smaller stock might do" (asked: Variation, owned: Owned)
    with scenarios {
  with_tool(() => {
    // A drawn range of levels seldom has the answer inside it, and this one does.
    changes = "{each("", "--spares 0..12")} --own {owned}"
    report = run_command(amend(asked.arguments(), changes)).stdout
    if report.contains("Buy") {
      expect report.contains(", insufficient. Buy ")
      expect reader.levels_called(report, "undecided").is_empty()
    }
  })
}
