# spares

`spares` tells a data center's planner how many spare servers to keep. It simulates your planning period again and again, with servers failing and coming back from repair, to estimate each stock level's chance of a *shortage*. A shortage is a failure that finds fewer spares on the shelf than the machines that it takes down. Where the evidence doesn't settle whether a level is enough, the program says so.

## How many spares should my site buy?
Say that your site is in service, with 2,000 servers and 6 spares. There are 4 failures a year for every 100 servers, and a repair takes 3 to 10 days. You'll accept a 1% chance of a shortage in the next year. Build the program with `stet build`, and run:

    $ tmp/main --servers 2000 --failure-rate 4% --repair 3d..10d --period 1y --target 1% --start running --own 6 --seed 42
    Servers     2,000, with a failure rate of 4% a year
    Repairs     3 to 10 days, uniform
    Period      365 days
    Start       already running, with some of the spares away for repair
    Target      at most 1% chance of a shortage
    Confidence  95%, for all the ranges together
    Seed        42
    Trials      51,200, of a budget of 1,000,000

    Spares  Shortages  Estimate     Low     High  Verdict
      0..2     51,200   100.00%  99.98%  100.00%  insufficient
         3     51,175    99.95%  99.89%   99.99%  insufficient
         4     47,111    92.01%  91.49%   92.51%  insufficient
         5     26,483    51.72%  50.79%   52.66%  insufficient
         6      8,425    16.46%  15.77%   17.16%  insufficient
         7      1,869     3.65%   3.31%    4.02%  insufficient
         8        354     0.69%   0.54%    0.86%  sufficient
         9         61     0.12%   0.06%    0.20%  sufficient
        10         12     0.02%   0.00%    0.07%  sufficient
        11          2     0.00%   0.00%    0.03%  sufficient

    Recommended: 8 spares, the fewest shown to be sufficient.
    Owned: 6 spares, insufficient. Buy 2 more.

The last two lines are the answer: keep 8 spares, so buy 2 more. `--start running` says that the site is in service, and `--own` counts all your spares, including those away for repair. The same seed and options always give the same report.

In the table, Shortages counts the simulated periods, or *trials*, in which a level ran short. Levels that ran short in the same trials share a row. Low to High is a range that's likely to hold the true chance. A level is *sufficient* if its whole range is at or below your target, and *insufficient* if it's all above. Otherwise it's *undecided*, and is never recommended, though a larger `--max-trials` may settle it.

You're told to "Buy" only when the level just below the recommended one was shown to be insufficient. Otherwise you're told how many more would be enough, and that fewer may do, or that you may need none.

## What's proved, and what's only tested
The proofs cover counting the shortages in the simulated periods, and going from those counts to advice. They hold for every input, on runs that finish.

### Proved
- **Shortages are counted correctly.** A period is short exactly when one of its own failures finds too few spares, with every machine back in stock when its repair ends. A batch's size is within the range that you gave, and any smaller stock runs short. Each level has one row, which counts every trial once. These proofs rely on checks, made as the program runs, that each failure has a machine and that the days drawn are numbers in a possible order.
- **Ranges follow from the counts.** Each holds the share of trials that ran short, and ends at 0, 100% or a chance that the program's formula rules out. The error that your confidence allows is shared evenly, to within rounding, among both ends of every range at every planned check.
- **Verdicts follow from the ranges,** as described above, so none is wrong if its range holds the true chance. Rounding a range for the table never narrows it or changes its verdict.
- **Sampling stops at the first check that settles every level,** or else at your budget.
- **The smallest sufficient level tried is recommended,** and nothing is if there's none. The levels picked for the "Undecided" line are exactly the undecided ones.
- **Your own stock gets the verdict of its own range.** If you own fewer than are recommended, you get the advice described above, and its number brings you to the recommended level. You're never told to buy otherwise. For the same trials, `--own` only adds its line.
- **A budget worked out in place of a hopeless one is larger.** A level with no shortages would be sufficient with it, but not with one trial fewer. If none is found, a trillion is too few.
- **The simulated clock is precise enough.** Nothing is simulated if rounding would change a mean repair, or the mean gap between failures, by over a thousandth. This covers times from 1e-25 to 1e25 days.
- **Exit code 3 means just that output was lost.** Any other run that samples prints its report, and exits with 0 if a level is sufficient, or else with 1. A closed pipe is the exception.

### Only tested
- **The simulation draws the site that you described,** in independent trials. Tests compare it with known chances and with separate simulations, for both starts, every kind of repair, and batches.
- **The ranges hold the true chances with your confidence,** even for an owned stock that wasn't tried, and aren't needlessly wide. Tests compare the formula with exact sums, and run many seeds against known answers.
- **Your options are read correctly,** and wrong ones are refused with a reason. The default levels and the timing of the checks are only tested too, and so is that `--own` leaves the trials alone.
- **The rest of the text is right,** including the heading, the table, the "Undecided" line, the count in "more than recommended" and the help. Tests read generated reports back.
- **Each warning comes just when it should.** The budget that one names is the smallest above yours that could do, and a run with a hopeless budget never recommends a level.
- **A seed gives the same results** on any number of cores, and as it did in earlier versions.
- **A run finishes,** and doesn't crash.

## Options
The first five are required.

| Option | Meaning |
|-|-|
| `--servers N` | How many servers are running. |
| `--failure-rate PERCENT` | One server's mean failures in a year, apart from batches. |
| `--repair TIMES` | The time until a failed machine is back on the shelf: always `7d`, evenly spread over `3d..10d`, or exponential with a mean of `exp:7d`. |
| `--period TIME` | The planning period, in hours, days, weeks or years of 365 days: `36h`, `90d`, `2w`, `1.5y`. |
| `--target PERCENT` | The highest acceptable chance of any shortage in the period. |
| `--start STATE` | How the period begins: `full`, the default, or `running`. |
| `--own N` | The spares that you own now, as a whole number from 0. |
| `--batch KIND` | Servers that fail together, such as `20/10y`. |
| `--confidence PERCENT` | How surely all the ranges hold together, `95%` by default. |
| `--spares LEVELS` | The levels to try, such as `8` or `5..12`. By default they run from 0 to one that's well clear of the target. |
| `--max-trials N` | The budget, or the most periods to simulate, 1,000,000 by default. |
| `--seed N` | The random seed. By default a fresh one is drawn and printed. |

Only `--batch` can be repeated. Any other option is refused if it's given twice, even with the same value.

**Use `--start running` for a site in service.** Each period then begins at a random moment of a site that has long been running, with some machines partway through repair. Use `--start full` only if nothing is in repair, as at a new site, since otherwise it makes the risk look too low. That matters most for short periods. For 100,000 servers at the example's rates over `1w`, 85 spares are enough from a full shelf, but a running site needs 99.

**Your own stock needn't be among the levels tried,** and doesn't add to them. More spares never run short more often, so a stock above them is sufficient if the highest is, and one below them is insufficient if the lowest is. Otherwise it's undecided, and you can widen `--spares` to try it.

**If servers can fail together,** as in a flooded rack, pass `--batch SIZE/EVERY` or `--batch SIZE/EVERY/REPAIR` for each kind of batch.
- SIZE is how many fail, from 1 to `--servers`. It can be fixed, as in `20`, or drawn evenly for each batch, as in `5..15`.
- EVERY is the mean time between such batches at the whole site, and is longer than 0.
- REPAIR is written like `--repair`, which is its default. Each machine draws its own repair time.

Each machine of a batch needs its own spare, even with a repair of `0d`. Single failures go on as well, unless you pass `--failure-rate 0%`. If the example's site also loses 20 servers at once every ten years, `--batch 20/10y` shows that it needs 24 spares.

## Warnings
Warnings go to standard error, and the run goes on. The first two come before sampling, and the third comes after the report.
- **"a close call could take a while here"** means that spending the whole budget would be slow. The run still ends early if every level is settled. The warning suggests a lower `--max-trials`, unless yours is too small already.
- **"this budget can't show any level to be sufficient"** means that the budget is hopeless: even a level that never ran short would stay undecided. The run can only show levels to be insufficient. The warning names the smallest larger budget that could do, or says that even the largest is too small. A level that does run short takes more.
- **"this assumes that no spare is away for repair"** means that you passed `--own` without `--start`, so your stock was judged from a full shelf, and may look safer than it is. Either `--start` turns it off.

## Exit codes
| Code | Meaning |
|-|-|
| 0 | A level was recommended, or the help was printed. |
| 1 | No level was shown to be sufficient. |
| 2 | The options were refused. |
| 3 | The report or the help couldn't be written. |
| 102 | The program ran out of memory. |
| 141 | The output went to a closed pipe, which ends the program at once. |

## The model and its limits
Single failures, and the batches of each kind, come independently and at the whole fleet's constant rates, whatever the stock. The ranges cover the error of sampling, and not the ways in which your site differs from this model, which can matter far more:
- Spares don't fail on the shelf, even in the flood that takes down a batch.
- Every machine is repaired. Repairs don't queue, and share no delay, such as a wait for the same part.
- One failure never sets off another, and the rates don't change with age or season.
- A batch has its full size, however many servers are already down.
- A running site that starts with an empty shelf, or with servers down, has no shortage until a failure in the period finds too few spares.

The ranges are Chernoff bounds, which hold for any number of trials. They're checked after 100 trials, at each doubling, and at the budget. Your confidence covers one run, so don't try seeds, or raise the budget bit by bit, until you like the answer.

## Time and memory
The time goes mostly by the number of machines that fail, or are away at the start. On four cores, a million one-year trials of 100,000 servers at the example's rates take about a minute.

Memory has no cap. Each core needs 8 bytes for each machine that's in repair at once, however short the period is, so 100 million of them take about 800 MB a core. A batch briefly needs another 8 bytes for each of its machines.
