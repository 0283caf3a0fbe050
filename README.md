# spares

How many spare servers should a data center keep? `spares` simulates the planning period again and again, and puts a range on each stock level's chance of a *shortage*, which is a failure that finds fewer spares on the shelf than the machines that it takes down. A level is sufficient or insufficient only if its whole range is on one side of your target. Otherwise it's undecided, and is never recommended.

## Running it
`stet build` writes the program to tmp/main.

    $ tmp/main --servers 2000 --failure-rate 4% --repair 3d..10d --period 1y --target 1% --seed 42 --max-trials 1000
    Servers     2,000, with a failure rate of 4% a year
    Repairs     3 to 10 days, uniform
    Period      365 days
    Start       a full shelf, with nothing in repair
    Target      at most 1% chance of a shortage
    Confidence  95%, for all the ranges together
    Seed        42
    Trials      1,000, of a budget of 1,000

    Spares  Shortages  Estimate     Low     High  Verdict
      0..3      1,000   100.00%  99.22%  100.00%  insufficient
         4        914    91.40%  87.47%   94.48%  insufficient
         5        524    52.40%  46.16%   58.59%  insufficient
         6        167    16.70%  12.39%   21.69%  insufficient
         7         39     3.90%   1.94%    6.81%  insufficient
         8          7     0.70%   0.09%    2.30%  undecided
         9          2     0.20%   0.00%    1.36%  undecided
    10..11          0     0.00%   0.00%    0.78%  sufficient

    Recommended: 10 spares, the fewest shown to be sufficient.
    Undecided: 8..9. The trial budget ran out, and a larger --max-trials may help.

Without `--max-trials 1000`, it settles every level after 25,600 trials, and recommends 8.

| Option | Meaning |
|-|-|
| `--servers N` | How many servers are running. |
| `--failure-rate PERCENT` | One server's mean failures in a year, apart from batches. `4%` is 4 failures for every 100 servers. |
| `--repair TIMES` | The time until a failed machine is back on the shelf: always `7d`, evenly spread over `3d..10d`, or exponential with a mean of `exp:7d`. |
| `--batch KIND` | Optional, and can be repeated. Servers that fail together, such as `20/10y` or `5..15/90d/exp:30d`. See below. |
| `--period TIME` | The planning period. Times are in hours, days, weeks or years of 365 days: `36h`, `90d`, `2w`, `1.5y`. |
| `--start STATE` | Optional. How the period begins: `full`, the default, or `running`. See below. |
| `--target PERCENT` | The highest acceptable chance of any shortage in the period. |
| `--confidence PERCENT` | Optional. How surely all the ranges hold together, `95%` by default. |
| `--spares LEVELS` | Optional. The levels to try, such as `8` or `5..12`. By default they run from 0 to one that's well clear of the target. |
| `--own N` | Optional. The spares that you own now, on the shelf or away for repair. It's one whole number from 0. See below. |
| `--max-trials N` | Optional. The most periods to simulate, 1,000,000 by default. |
| `--seed N` | Optional. Without it, a fresh seed is drawn and printed. |

Only `--batch` can be repeated. Any other option in the table is refused if it's given twice, even with the same value, so none of your values is silently replaced by another.

It exits with 0 if it recommends a level, 1 if it doesn't, 2 for a wrong option, and 3 if the report or the help couldn't be written. A closed pipe ends it with the usual 141.

The time goes by the number of simulated failures, and each machine of a batch, or that's away at the start, counts as one. On four cores, a million trials of 100,000 servers at the rates above take about 40 seconds.

Memory has no cap. Each core needs 8 bytes for each machine that's in repair at once, so 100 million of them take about 800 MB a core. At a running site, that's about the failures in one mean repair time, however short the period is. A batch briefly needs another 8 bytes for each of its machines.

## How many to buy
If you own spares already, pass `--own N`. The report gets one more line, which says how your stock stands and what to do about it. The rest of the report and the exit code don't change, and it works with either start and with batches.

    $ tmp/main --servers 2000 --failure-rate 4% --repair 3d..10d --period 1y --target 1% --seed 42 --start full --own 6
    ...
    Recommended: 8 spares, the fewest shown to be sufficient.
    Owned: 6 spares, insufficient. Buy 2 more.

With `--own 8` the line is `Owned: 8 spares, sufficient.`, and with `--own 11` it's `Owned: 11 spares, sufficient. That's 3 more than recommended.` With no recommendation, it ends at the verdict.

- **Choose a start.** N counts the spares that are away for repair, but the default start puts them all on the shelf. So without `--start`, this goes to standard error after the report. Either `--start` turns it off.

      spares: this assumes that no spare is away for repair as the period begins. For a site in service, pass --start running.

- **It says "Buy" only when no smaller purchase would do,** which is when the level just below the recommended one was shown to be insufficient. If that level is undecided, or wasn't tried, the line goes by your stock's verdict. With the first example's budget of 1,000 trials, `--own 7` and `--own 8` give these. A larger `--max-trials`, or a wider `--spares`, may settle it.

      Owned: 7 spares, insufficient. 3 more would be enough, but fewer may do.
      Owned: 8 spares, undecided. 2 more would be enough, but you may need none.

- **N needn't be among the levels tried,** and doesn't add to them. More spares never run short more often, so a stock above them is sufficient if the highest is, and one below them is insufficient if the lowest is. Otherwise it's undecided, and you can widen `--spares` to try it.

## A budget that's too small
Even a level that never runs short takes many trials to be shown sufficient, and more for a smaller target. If no shortages in the whole budget would still leave it undecided, this goes to standard error before sampling:

    $ tmp/main --servers 100000 --failure-rate 4% --repair 3d..10d --period 1y --target 0.001% --seed 42
    spares: a close call could take a while here.
    spares: this budget can't show any level to be sufficient. That takes a --max-trials of at least 1131953.

The number is the smallest budget above yours at which no shortages would be sufficient, with your other options as they are. A level that does run short takes more. If even a trillion is too few, it says "That takes more trials than --max-trials allows." Any warning of a slow run comes first, without its usual advice to lower the budget.

The run goes on, since it can still show levels to be insufficient. It recommends none, and so exits with 1.

## Which start to choose
- **`--start running` if the site is already in service.** Each period begins at a random moment of a site that has run for a very long time, so some machines are away, partway through their repairs. A stock level counts every spare that you own, on the shelf or away. Starting with an empty shelf isn't a shortage until a failure finds it empty.
- **`--start full` if nothing is in repair as the period begins,** as at a new site. For a site in service, it makes the risk look too low.

The choice matters most when the period isn't much longer than a repair. For 100,000 servers at the rates above and a period of `1w`, 85 spares meet a 1% target from a full shelf. At a running site they run short about 25% of the time, and it takes 99.

## Servers that fail together
If a flooded rack or a power surge can take down several servers at once, pass `--batch SIZE/EVERY` or `--batch SIZE/EVERY/REPAIR`, once for each kind of batch.
- **SIZE** is how many servers fail: always `20`, or drawn afresh for each batch from `5..15`, with every whole number equally likely. Its ends are from 1 to `--servers`.
- **EVERY** is the mean time between such batches at the whole site. It's written like `--period`, and is longer than 0.
- **REPAIR** is written like `--repair`, which is its default. Each machine draws its own repair time.

A batch's machines all fail at one moment, and each needs its own spare. None of them can serve its own batch, even with a repair of `0d`. Single failures go on as well, unless you pass `--failure-rate 0%`. With `--start running`, batches have long been coming too, so a period may begin with many machines of one batch still away.

If the first example's site also loses 20 servers at once every ten years, its 8 spares run short 10% of the time, and it takes 24:

    $ tmp/main --servers 2000 --failure-rate 4% --repair 3d..10d --batch 20/10y --period 1y --target 1% --seed 42 --spares 20..25
    Servers     2,000, with a failure rate of 4% a year
    Repairs     3 to 10 days, uniform
    Batch       20 servers, once in 3650 days on average
    Period      365 days
    Start       a full shelf, with nothing in repair
    Target      at most 1% chance of a shortage
    Confidence  95%, for all the ranges together
    Seed        42
    Trials      25,600, of a budget of 1,000,000

    Spares  Shortages  Estimate    Low   High  Verdict
        20      2,135     8.34%  7.65%  9.06%  insufficient
        21      1,488     5.81%  5.23%  6.43%  insufficient
        22        778     3.04%  2.62%  3.50%  insufficient
        23        336     1.31%  1.04%  1.63%  insufficient
        24         95     0.37%  0.23%  0.55%  sufficient
        25         24     0.09%  0.03%  0.20%  sufficient

    Recommended: 24 spares, the fewest shown to be sufficient.

## The method
- **The model.** Single failures, and the batches of each kind, come independently and at constant rates. They come at the whole fleet's rate, whatever the stock. At a running site, the machines away at the start are those left from all past failures, so a long repair is likelier to be under way than a short one.
- **What it leaves out.** The ranges cover the error of sampling, and not the ways in which your data center differs from the model:
  - Spares don't fail on the shelf, even in the flood that takes down a batch.
  - Repairs don't queue, however large the batch, and its machines share no delay, such as a wait for the same part. Every machine is repaired.
  - One failure never sets off another, and the rates don't change with age or season.
  - A batch has its full size, however many servers are already down.
- **The ranges** are Chernoff bounds, which hold for any number of trials. They're checked after 100 trials, at each doubling, and at the budget. The allowed error is divided evenly among both ends of every level's range at every one of those checks. That covers one run, so don't try seeds, or raise the budget bit by bit, until you like the answer.

## What's proved, and what's only tested
The proofs hold for every input, on runs that finish. They cover counting the shortages in the simulated periods, and going from those counts to a recommendation. They leave out these jobs, which are only tested:
- **Reading your options,** which includes choosing the default levels, and refusing a wrong or repeated option with exit code 2.
- **Simulating the site that you described.** That's drawing failures and repairs at the right rates up to the period's end, drawing the machines that are away at a running start, and keeping the trials independent.
- **That the ranges hold the true chances with your confidence,** including the range of an owned stock that wasn't tried. This rests on textbook inequalities, and on the program's formula for them.
- **The text of the report's heading and table,** and of the help. The rules below are about the numbers and verdicts behind the table, and not about how they're printed.
- **That a run finishes,** and doesn't panic.

| Proved | Only tested |
|-|-|
| With either start, a period counts as a shortage exactly when one of its own failures finds fewer spares on the shelf than the machines that it takes down. Every machine, including one that was away at the start, goes back to stock when its own repair ends. | |
| However quick the repairs, a batch is a shortage for any stock that's smaller than the batch. | |
| A batch's size is drawn from within its SIZE. | That each size is equally likely, that the period gets the whole batch, and that each machine draws its own repair. |
| A full start has nothing away, and uses none of the seed's random numbers. | That an old seed still gives its old report. |
| A question is never simulated if the clock's rounding would change a mean repair, or the mean gap between failures, by over a thousandth. This covers times from 1e-25 to 1e25 days. | That you're told why, and that other questions are accepted. |
| Every level tried has exactly one row, which counts every trial once, and counts a shortage just when that level ran short. | |
| A row's range comes from its own counts, and contains the share of its trials that ran short. Each end is 0, 100% or a chance that the program's formula rules out. | That a range isn't needlessly wide. |
| The error that your confidence allows is shared evenly among both ends of every level's range at every planned check, to within rounding. | |
| A level is sufficient just when the top of its range is at or below your target, and insufficient just when the bottom is above it. So a verdict is never wrong if the range holds the true chance. Rounding a range for the table never narrows it, or changes its verdict. | |
| Sampling stops at the first planned check that settles every level, or else at your budget, and never goes past it. So a level in the table is undecided only if the whole budget was spent. | That the checks come after 100 trials and at each doubling. |
| The "Recommended" line names the smallest level tried that's sufficient. If there's none, it says "No recommendation". | The rest of that line. |
| The levels picked out for the "Undecided" line are exactly those that are undecided. | That the line then lists them all. |
| The "Owned" line gives your stock the verdict of its own range. If that level was tried, it's the level's range. Above the levels tried, it's from 0 to the top of the highest level's range. Below them, it's from the bottom of the lowest level's to 100%. | |
| You're told to "Buy" just when you own fewer than are recommended, and the level just below that one is insufficient. So every smaller purchase leaves you at or below a level that was shown to be insufficient. If you own fewer in any other case, you're told how many would be enough, and that fewer may do if your stock is insufficient, or else that you may need none. Either number adds up with your stock to the recommended level. | The count in "more than recommended", and that the line otherwise ends at the verdict. |
| Given the same question and the same trials, `--own` adds its line just after the recommendation, and changes nothing else in the report. | That passing `--own` leaves the question and its trials the same. |
| For a budget that's too small, the one worked out in its place is larger. No shortages would be sufficient with it, and wouldn't be with one trial fewer. If none is found, a trillion is too few. | That it's the smallest such budget, that the warning comes just when it should and names it, and that a run that warns never recommends a level. |
| The command exits with 3 just when a write of the report or the help fails. Otherwise, once it has run the trials, it prints their report, and exits with 0 if a level is sufficient, and with 1 if none is. A closed pipe is the exception, since it ends the program at once. | |

Checked by the compiler: the simulation and the report can't read a clock, a file or any randomness but the seed.

Checked at run time, for every failure: it comes no earlier than the one before it, it takes down at least one machine, and none of their repairs ends before it. For a machine that's away at the start, its return day is a number. The first rule in the table relies on these.

How the rest is tested:
- **Confidence.** Each end's error is checked against exact binomial sums, and whole studies are run on many seeds against a known answer, for each start, with batches and without.
- **A simulated period** is compared with exact chances for fixed, uniform and exponential repairs. The example's fleet is also compared, at each of its levels, with a simulation that works another way.
- **A running start** is compared, for all three kinds of repair, with the exact chances for the number of machines still away, and with a site that's simulated for a long time first. With exponential repairs, it's also compared with exact chances of a shortage.
- **Batches** are compared with known chances for each start, and with a simulation that gives each kind its own clock. For a running start, that one is run for a long time first, and the machines still away from past batches are also compared with their exact mean and their exact chance of being none. The highest default level is simulated, to see that it's well clear of the target.
- **The printed report** is read back for generated questions and generated rows. Its verdicts are checked against its own ranges, and its last lines and the exit code against those verdicts. The fleet in its heading is checked against the options.
- **`--own`** is run on generated questions, with stocks below, among and above the levels tried. Its line is compared with one worked out from the printed table, and the rest of the output and the exit code with a run without it. The warning about the start has to come just when no start was chosen, and test/run.sh checks that it comes last.
- **The warning about a budget** is compared, on generated questions, with what the program says of a fleet that never fails, at that budget and at the one named. The one named is also compared with a search of every budget in turn, and with 60-digit arithmetic.
- **A seed gives the same report** on one core as on several, by test/cores.sh. On a machine with one core, that script says that it was skipped. Without `--batch`, one seed's results are also compared with earlier ones, for each kind of repair: from before there was a `--start` for a full shelf, and from before there was a `--batch` for a running site. That such a run is about as fast as before was only measured by hand.
