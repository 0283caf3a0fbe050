# Notes

## Rules that must always hold
1. A level is called sufficient or insufficient only when its whole range lies on that side of my target. Otherwise it's undecided. That includes the stock that I own.
2. I'm only ever told to keep a level that was shown to be sufficient, and it's the smallest such level.
3. All the ranges of one run's report hold together with the confidence that I chose, however often they were checked, with batches or without. With `--start running`, what they hold are the true chances for a site where single failures and batches have long been coming.
4. With either start, a period counts as a shortage exactly when one of its own failures, single or batch, finds fewer spares on the shelf than the machines that it takes down. Every machine, including one that was away at the start, goes back to stock when its own repair ends.
5. Sampling never goes past my trial budget, and never leaves a level that it tries undecided while there's budget left.
6. The same seed and inputs always give me the same report.
7. I'm told to "Buy" only when every smaller purchase was shown to be insufficient. Any number that I'm told to buy, or that would be enough, adds up with my stock to the recommended level.
8. `--own` only adds its line to the report. For a seed and inputs, the rest of the report and the exit code are the same with it as without it.
9. No value that I give is silently replaced by another.
10. A run that warns that no level can be shown sufficient never recommends one.

## Other rules
- A machine from an earlier failure that comes back at the very moment of a failure can serve as a spare for it.
- The warning for `--own` without `--start` is written even if the report couldn't be, since part of it may have got out. It isn't after a closed pipe, which ends the program at once.
- Every level's range comes from the last check, so a level that settled early goes on being sampled with the others.
- An owned stock outside the levels tried takes no more trials if it's undecided, and isn't in the "Undecided" line.
- A range of repair times is accepted if its ends are in order or equal as typed, in any units. One that runs backwards is refused, unless it's by so little that its ends round into order as floats.
- A percentage needs its % sign, and has at most 9 decimal places. A target or a confidence has to be above 0% and below 100%, since no number of trials gives certainty.
- So that float rounding can't spoil the answer, the budget is at most a trillion trials, and the mean of `--repair`, and of each batch's REPAIR, is either 0 or at least a trillionth of the period.
- A trial's machines are those expected to fail in the period, with each batch at its mean size, and those expected to be away at a running start. A question with over a trillion of them is refused, again because of rounding. The warning of a slow run comes when the budget's trials and all their machines add up to over a billion.
