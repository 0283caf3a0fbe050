// Whole reports, compared to the letter.
import server/scenarios { CommandResult, run_command }
import /src/main { with_tool }
import ./helpers { amend, any_budget_warning, budget_warning, daily, question, slow_warning }

test "the README's example runs exactly as shown" with scenarios {
  set_time_limit(120s)
  expected = """
    Servers     2,000, with a failure rate of 4% a year
    Repairs     3 to 10 days, uniform
    Period      365 days
    Start       already running, with some of the spares away for repair
    Target      at most 1% chance of a shortage
    Confidence  95%, for all the ranges together
    Seed        42
    Trials      51,200, of a budget of 1,000,000

    Spares  Shortages  Estimate     Low     High  Verdict
      0..2     51,200   100.00%  99.98%  100.00%  insufficient
         3     51,175    99.95%  99.89%   99.99%  insufficient
         4     47,111    92.01%  91.49%   92.51%  insufficient
         5     26,483    51.72%  50.79%   52.66%  insufficient
         6      8,425    16.46%  15.77%   17.16%  insufficient
         7      1,869     3.65%   3.31%    4.02%  insufficient
         8        354     0.69%   0.54%    0.86%  sufficient
         9         61     0.12%   0.06%    0.20%  sufficient
        10         12     0.02%   0.00%    0.07%  sufficient
        11          2     0.00%   0.00%    0.03%  sufficient

    Recommended: 8 spares, the fewest shown to be sufficient.
    Owned: 6 spares, insufficient. Buy 2 more.

    """
  with_tool(() => {
    expect run_command("{question} --start running --own 6 --seed 42")
      == CommandResult { stdout: expected }
  })
}

test "a small budget leaves levels undecided, and they aren't recommended" with scenarios {
  expected = """
    Servers     2,000, with a failure rate of 4% a year
    Repairs     3 to 10 days, uniform
    Period      365 days
    Start       a full shelf, with nothing in repair
    Target      at most 1% chance of a shortage
    Confidence  95%, for all the ranges together
    Seed        42
    Trials      1,000, of a budget of 1,000

    Spares  Shortages  Estimate     Low     High  Verdict
      0..3      1,000   100.00%  99.22%  100.00%  insufficient
         4        914    91.40%  87.47%   94.48%  insufficient
         5        524    52.40%  46.16%   58.59%  insufficient
         6        167    16.70%  12.39%   21.69%  insufficient
         7         39     3.90%   1.94%    6.81%  insufficient
         8          7     0.70%   0.09%    2.30%  undecided
         9          2     0.20%   0.00%    1.36%  undecided
    10..11          0     0.00%   0.00%    0.78%  sufficient

    Recommended: 10 spares, the fewest shown to be sufficient.
    Undecided: 8..9. The trial budget ran out, and a larger --max-trials may help.

    """
  with_tool(() => {
    expect run_command("{question} --seed 42 --max-trials 1000 {each("", "--start full")}")
      == CommandResult { stdout: expected }
  })
}

test "from a full shelf, a stock only has to cover the period's failures" with scenarios {
  expected = """
    Servers     365, with a failure rate of 100% a year
    Repairs     always 1000 days
    Period      30 days
    Start       a full shelf, with nothing in repair
    Target      at most 10% chance of a shortage
    Confidence  95%, for all the ranges together
    Seed        1
    Trials      100, of a budget of 1,000,000

    Spares  Shortages  Estimate    Low   High  Verdict
       200          0     0.00%  0.00%  6.21%  sufficient

    Recommended: 200 spares. Lower levels weren't tried.

    """
  with_tool(() => {
    expect run_command("{daily} --repair 1000d --period 30d --spares 200 --start full")
      == CommandResult { stdout: expected }
  })
}

test "at a running site, the same stock is all away for repair" with scenarios {
  expected = """
    Servers     365, with a failure rate of 100% a year
    Repairs     always 1000 days
    Period      30 days
    Start       already running, with some of the spares away for repair
    Target      at most 10% chance of a shortage
    Confidence  95%, for all the ranges together
    Seed        1
    Trials      100, of a budget of 1,000,000

    Spares  Shortages  Estimate     Low     High  Verdict
       200        100   100.00%  93.79%  100.00%  insufficient

    No recommendation: every level tried is insufficient. Try higher ones with --spares.

    """
  with_tool(() => {
    expect run_command("{daily} --repair 1000d --period 30d --spares 200 --start running")
      == CommandResult { exit_code: 1, stdout: expected, stderr: slow_warning }
  })
}

test "at a running site, a stock counts the spares that are away" with scenarios {
  expected = """
    Servers     365, with a failure rate of 100% a year
    Repairs     500 days on average, exponential
    Period      30 days
    Start       already running, with some of the spares away for repair
    Target      at most 10% chance of a shortage
    Confidence  95%, for all the ranges together
    Seed        1
    Trials      100, of a budget of 1,000,000

    Spares  Shortages  Estimate    Low   High  Verdict
       900          0     0.00%  0.00%  6.21%  sufficient

    Recommended: 900 spares. Lower levels weren't tried.

    """
  with_tool(() => {
    expect run_command("{daily} --repair exp:500d --period 30d --spares 900 --start running")
      == CommandResult { stdout: expected }
  })
}

test "starting with an empty shelf isn't a shortage" with scenarios {
  expected = """
    Servers     365, with a failure rate of 100% a year
    Repairs     500 to 1500 days, uniform
    Period      0.000000001 days
    Start       already running, with some of the spares away for repair
    Target      at most 10% chance of a shortage
    Confidence  95%, for all the ranges together
    Seed        1
    Trials      100, of a budget of 1,000,000

    Spares  Shortages  Estimate    Low   High  Verdict
      0..3          0     0.00%  0.00%  7.50%  sufficient

    Recommended: 0 spares, the fewest shown to be sufficient.

    """
  with_tool(() => {
    expect run_command("{daily} --repair 500d..1500d --period 1e-9d --spares 0..3 --start running")
      == CommandResult { stdout: expected, stderr: slow_warning }
  })
}

test "a range's ends may be the same time in different units" with scenarios {
  expected = """
    Servers     2,000, with a failure rate of 4% a year
    Repairs     0.7 to 0.7 days, uniform
    Period      365 days
    Start       a full shelf, with nothing in repair
    Target      at most 1% chance of a shortage
    Confidence  95%, for all the ranges together
    Seed        1
    Trials      100, of a budget of 100

    Spares  Shortages  Estimate     Low     High  Verdict
      0..1        100   100.00%  94.51%  100.00%  insufficient
         2         56    56.00%  39.34%   71.79%  insufficient
         3          2     2.00%   0.04%   10.58%  undecided
      4..6          0     0.00%   0.00%    5.49%  undecided

    No recommendation: no level was shown to be sufficient.
    Undecided: 3..6. The trial budget ran out, and a larger --max-trials may help.

    """
  with_tool(() => {
    arguments = "{question} --seed 1 --max-trials 100"
    result = run_command(amend(arguments, "--repair 0.1w..0.7d"))
    expect result == CommandResult { exit_code: 1, stdout: expected, stderr: budget_warning(700) }
    expect result == run_command(amend(arguments, "--repair 0.7d..0.7d"))
    expect run_command(amend(arguments, "--repair 0.71d..0.1w")).exit_code == 2
  })
}

test "a batch needs a spare for each of its machines, even with instant repairs" with scenarios {
  expected = """
    Servers     365, with a failure rate of 100% a year
    Repairs     always 0 days
    Batch       40 servers, once in 1 day on average
    Period      365 days
    Start       a full shelf, with nothing in repair
    Target      at most 10% chance of a shortage
    Confidence  95%, for all the ranges together
    Seed        1
    Trials      100, of a budget of 1,000,000

    Spares  Shortages  Estimate     Low     High  Verdict
    38..39        100   100.00%  92.29%  100.00%  insufficient
    40..42          0     0.00%   0.00%    7.71%  sufficient

    Recommended: 40 spares, the fewest shown to be sufficient.

    """
  with_tool(() => {
    fleet = "--servers 365 --failure-rate 100% --repair 0d --batch 40/1d"
    expect run_command("{fleet} --period 1y --spares 38..42 --target 10% --seed 1")
      == CommandResult { stdout: expected, stderr: slow_warning }
  })
}

test "each kind of batch has its own line and its own repairs" with scenarios {
  expected = """
    Servers     1,200, with a failure rate of 0% a year
    Repairs     always 1000 days
    Batch       1,198 to 1,200 servers, once in 0.5 days on average; repairs always 0 days
    Batch       1 server, once in 7 days on average; repairs always 0 days
    Period      365 days
    Start       a full shelf, with nothing in repair
    Target      at most 10% chance of a shortage
    Confidence  95%, for all the ranges together
    Seed        1
    Trials      100, of a budget of 1,000,000

        Spares  Shortages  Estimate     Low     High  Verdict
    1198..1199        100   100.00%  92.50%  100.00%  insufficient
    1200..1201          0     0.00%   0.00%    7.50%  sufficient

    Recommended: 1,200 spares, the fewest shown to be sufficient.

    """
  with_tool(() => {
    fleet =
      "--servers 1200 --failure-rate 0% --repair 1000d --batch 1198..1200/12h/0d --batch 1..1/1w/0d"
    expect run_command("{fleet} --period 1y --spares 1198..1201 --target 10% --seed 1")
      == CommandResult { stdout: expected, stderr: slow_warning }
  })
}

test "from a full shelf, a stock only has to cover the period's batches" with scenarios {
  expected = """
    Servers     5,000, with a failure rate of 0% a year
    Repairs     always 7 days
    Batch       5 to 15 servers, once in 1 day on average; repairs 500 to 1500 days, uniform
    Period      30 days
    Start       a full shelf, with nothing in repair
    Target      at most 10% chance of a shortage
    Confidence  95%, for all the ranges together
    Seed        1
    Trials      100, of a budget of 1,000,000

    Spares  Shortages  Estimate    Low   High  Verdict
      2000          0     0.00%  0.00%  6.21%  sufficient

    Recommended: 2,000 spares. Lower levels weren't tried.

    """
  with_tool(() => {
    fleet = "--servers 5000 --failure-rate 0% --repair 7d --batch 5..15/1d/500d..1500d"
    expect run_command("{fleet} --period 30d --spares 2000 --target 10% --seed 1")
      == CommandResult { stdout: expected }
  })
}

test "at a running site, past batches have taken the same stock" with scenarios {
  expected = """
    Servers     5,000, with a failure rate of 0% a year
    Repairs     always 7 days
    Batch       5 to 15 servers, once in 1 day on average; repairs 500 days on average, exponential
    Period      30 days
    Start       already running, with some of the spares away for repair
    Target      at most 10% chance of a shortage
    Confidence  95%, for all the ranges together
    Seed        1
    Trials      100, of a budget of 1,000,000

    Spares  Shortages  Estimate     Low     High  Verdict
      2000        100   100.00%  93.79%  100.00%  insufficient

    No recommendation: every level tried is insufficient. Try higher ones with --spares.

    """
  with_tool(() => {
    fleet = "--servers 5000 --failure-rate 0% --repair 7d --batch 5..15/1d/exp:500d"
    expect run_command("{fleet} --period 30d --spares 2000 --start running --target 10% --seed 1")
      == CommandResult { exit_code: 1, stdout: expected, stderr: slow_warning }
  })
}

test "past batches aren't a shortage until the period has a failure" with scenarios {
  expected = """
    Servers     5,000, with a failure rate of 0% a year
    Repairs     always 1000 days
    Batch       10 servers, once in 1 day on average
    Period      0.000000001 days
    Start       already running, with some of the spares away for repair
    Target      at most 10% chance of a shortage
    Confidence  95%, for all the ranges together
    Seed        1
    Trials      100, of a budget of 1,000,000

    Spares  Shortages  Estimate    Low   High  Verdict
      0..3          0     0.00%  0.00%  7.50%  sufficient

    Recommended: 0 spares, the fewest shown to be sufficient.

    """
  with_tool(() => {
    fleet = "--servers 5000 --failure-rate 0% --repair 1000d --batch 10/1d"
    expect run_command("{fleet} --period 1e-9d --spares 0..3 --start running --target 10% --seed 1")
      == CommandResult { stdout: expected, stderr: slow_warning }
  })
}

const never_fails = "--servers 50 --failure-rate 0% --repair 36h --period 2w --seed 1"

test "a fleet that never fails is sampled until no spares are shown to be enough" with scenarios {
  expected = """
    Servers     50, with a failure rate of 0% a year
    Repairs     always 1.5 days
    Period      14 days
    Start       a full shelf, with nothing in repair
    Target      at most 5% chance of a shortage
    Confidence  99.9%, for all the ranges together
    Seed        1
    Trials      400, of a budget of 1,000,000

    Spares  Shortages  Estimate    Low   High  Verdict
         0          0     0.00%  0.00%  2.55%  sufficient

    Recommended: 0 spares, the fewest shown to be sufficient.

    """
  with_tool(() => {
    expect run_command("{never_fails} --target 5% --confidence 99.9%")
      == CommandResult { stdout: expected }
  })
}

test "a budget that ends at a check can be just enough" with scenarios {
  expected = """
    Servers     50, with a failure rate of 0% a year
    Repairs     always 1.5 days
    Period      14 days
    Start       a full shelf, with nothing in repair
    Target      at most 0.9% chance of a shortage
    Confidence  95%, for all the ranges together
    Seed        1
    Trials      800, of a budget of 800

    Spares  Shortages  Estimate     Low    High  Verdict
      0..7          0    0.000%  0.000%  0.892%  sufficient

    Recommended: 0 spares, the fewest shown to be sufficient.

    """
  with_tool(() => {
    expect run_command("{never_fails} --target 0.9% --spares 0..7 --max-trials 800")
      == CommandResult { stdout: expected }
  })
}

test "one more trial adds a check, which can make a budget too small" with scenarios {
  expected = """
    Servers     50, with a failure rate of 0% a year
    Repairs     always 1.5 days
    Period      14 days
    Start       a full shelf, with nothing in repair
    Target      at most 0.9% chance of a shortage
    Confidence  95%, for all the ranges together
    Seed        1
    Trials      801, of a budget of 801

    Spares  Shortages  Estimate     Low    High  Verdict
      0..7          0    0.000%  0.000%  0.919%  undecided

    No recommendation: no level was shown to be sufficient.
    Undecided: 0..7. The trial budget ran out, and a larger --max-trials may help.

    """
  with_tool(() => {
    expect run_command("{never_fails} --target 0.9% --spares 0..7 --max-trials 801")
      == CommandResult { exit_code: 1, stdout: expected, stderr: budget_warning(818) }
  })
}

test "a run that no budget could help still shows a level to be insufficient" with scenarios {
  expected = """
    Servers     365, with a failure rate of 100% a year
    Repairs     always 1 day
    Period      365 days
    Start       a full shelf, with nothing in repair
    Target      at most 0.000000001% chance of a shortage
    Confidence  99.9%, for all the ranges together
    Seed        1
    Trials      100, of a budget of 1,000,000

    Spares  Shortages        Estimate            Low            High  Verdict
         0        100  100.000000000%  90.195601261%  100.000000000%  insufficient

    No recommendation: every level tried is insufficient. Try higher ones with --spares.
    Owned: 5 spares, undecided.

    """
  with_tool(() => {
    strict = amend(daily, "--target 0.000000001% --confidence 99.9%")
    expect run_command("{strict} --repair 1d --period 1y --spares 0 --start full --own 5")
      == CommandResult { exit_code: 1, stdout: expected, stderr: any_budget_warning }
  })
}

test "with instant repairs, a running site needs just one of the spares it owns" with scenarios {
  expected = """
    Servers     365, with a failure rate of 100% a year
    Repairs     always 0 days
    Period      365 days
    Start       already running, with some of the spares away for repair
    Target      at most 10% chance of a shortage
    Confidence  95%, for all the ranges together
    Seed        1
    Trials      100, of a budget of 1,000,000

    Spares  Shortages  Estimate     Low     High  Verdict
         0        100   100.00%  92.76%  100.00%  insufficient
      1..2          0     0.00%   0.00%    7.24%  sufficient

    Recommended: 1 spare, the fewest shown to be sufficient.
    Owned: 2,000 spares, sufficient. That's 1,999 more than recommended.

    """
  with_tool(() => {
    expect run_command("{daily} --repair 0d --period 1y --spares 0..2 --start running --own 2000")
      == CommandResult { stdout: expected }
  })
}
