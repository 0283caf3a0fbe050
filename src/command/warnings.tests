// The warnings of a slow run, of a hopeless budget, and of a start that wasn't chosen.
import server/scenarios { CommandResult, run_command }
import /src/main { with_tool }
import ./helpers {
  Variation, amend, any_budget_warning, budget_warning, daily, hopeless, question, slow_warning,
  start_warning,
}

test "a run that could be long says so, outside the report" with scenarios {
  with_tool(() => {
    result = run_command("{question} --seed 42 --spares 0 --max-trials 100000000")
    expect result.stderr == slow_warning
    expect result.stdout.starts_with("Servers")
  })
}

test "a huge budget could be long even if failures are rare" with scenarios {
  with_tool(() => {
    rare = "--servers 1 --period 1d --failure-rate 3.65%"
    expect run_command("{amend(question, rare)} --max-trials 1000000000000").stderr
      .contains("could take a while")
  })
}

test "it warns once either the trials or their failures could pass a billion" with scenarios {
  // These are powers of ten. The budget is twice its power, so that no case is right at a billion.
  (trials, failures) = (each(2..=11), each(-9, -4, -1, 0, 1, 2))
  with_tool(() => {
    fleet = "--servers 1 --failure-rate 1e{failures + 2}% --repair 1d --period 1y"
    result = run_command("{fleet} --target 50% --spares 1000 --max-trials {2 * (10).pow(trials)}")
    expect result.exit_code == 0
    expect result.stderr.contains("could take a while") == (max(trials, trials + failures) >= 9)
  })
}

test "machines away at the start, and batches at their mean size, make a run slow" with scenarios {
  // A period has 600 single failures, and a million trials are slow from 1,000 machines each.
  (changes, is_slow) = each(
    // These have 0, 300 and 600 machines away at the start.
    ("--repair 600d --start full", false),
    ("--repair 300d --start running", false),
    ("--repair 600d --start running", true),
    // These add 390 or 420 machines in batches.
    ("--batch 1..12/10d", false),
    ("--batch 1..13/10d", true),
    ("--batch 3/10d --batch 4/10d", true),
    ("--batch 1/10d/3300d --start running", false),
    ("--batch 1..3/20d/3600d --start running", true),
  )

  with_tool(() => {
    result = run_command(amend("{daily} --period 600d --spares 0 --repair 0d", changes))
    expect result.exit_code == 1
    expect result.stderr.contains("could take a while") == is_slow
  })
}

test "a budget that can't show any level to be sufficient says what would" with scenarios {
  with_tool(() => {
    result = run_command("{question} --seed 42 --max-trials 753")
    expect result.exit_code == 1 and result.stderr == budget_warning(754)
    expect result.stdout.contains("10..11          0     0.00%   0.00%    1.01%  undecided\n")

    enough = run_command("{question} --seed 42 --max-trials 754")
    expect enough.exit_code == 0 and enough.stderr == ""
  })
}

// A fleet that never fails has no shortages, so it shows the best that a budget can do.
fn Variation.could_recommend(self, budget: Int) -> Bool {
  run_command(amend(@arguments(), "--failure-rate 0% --max-trials {budget}")).exit_code == 0
}

test "it warns just when a budget is hopeless, and names one that isn't" (asked: Variation)
    with scenarios {
  with_tool(() => {
    result = run_command(asked.arguments())
    if asked.could_recommend(asked.budget) {
      expect result.stderr == ""
      return
    }

    expect result.exit_code == 1 and not result.stdout.contains("Recommended")
    expect result.stderr.starts_with(hopeless)
    needed = result.stderr.cut_last(' ').1?.trim_suffix(".\n").to_int() else panic("no budget")
    expect result.stderr == budget_warning(needed) and needed > asked.budget
    expect asked.could_recommend(needed) and not asked.could_recommend(needed - 1)
  })
}

test "a slow run isn't told to lower a budget that's too small already" with scenarios {
  slow = "spares: a close call could take a while here.\n"
  (target, advice) = each(
    ("0.0001%", budget_warning(6_532_090)),
    ("0.000000001% --confidence 99.9%", any_budget_warning),
  )

  with_tool(() => {
    result = run_command(amend(question, "--servers 100000 --spares 0 --target {target}"))
    expect result.exit_code == 1 and result.stderr == slow + advice
  })
}

test "a stock that's only enough from a full shelf comes with a warning" with scenarios {
  set_time_limit(120s)
  arguments = amend(question, "--servers 100000 --period 1w --seed 42 --spares 85..87 --own 85")
  with_tool(() => {
    result = run_command(arguments)
    expect result.stdout.ends_with("Owned: 85 spares, sufficient.\n")
    expect result == CommandResult { stdout: result.stdout, stderr: start_warning }
    expect run_command("{arguments} --start running").stdout
      .ends_with("Owned: 85 spares, insufficient.\n")
  })
}
