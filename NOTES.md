# Notes

## Open questions
None.

## Rules that must always hold
1. A level is called sufficient or insufficient only when its whole range lies on that side of my target. Otherwise it's undecided. That includes the stock that I own.
2. I'm only ever told to keep a level that was shown to be sufficient, and it's the smallest such level.
3. All the ranges of one run's report hold together with the confidence that I chose, however often they were checked. That includes runs with batches. With `--start running`, what they hold are the true chances for a long-running site, where batches have long been coming too.
4. With either start, a period counts as a shortage exactly when one of its own failures, single or batch, finds fewer spares on the shelf than the machines that it takes down. Every machine, including one that was away at the start, goes back to stock when its own repair ends.
5. Sampling never goes past my trial budget, and never leaves a level that it tries undecided while there's budget left.
6. The same seed and inputs give me the same report. Without `--batch`, it's the report that they gave before there was a `--batch`, about as fast. From a full shelf, that's also the one from before there was a `--start`, apart from the Start line.
7. I'm told to "Buy" only when every smaller purchase was shown to be insufficient. Any number that I'm told to buy, or that would be enough, adds up with my stock to the recommended level.
8. `--own` only adds its line to the report. For a seed and inputs, the rest of the report and the exit code are the same with it as without it.
9. No value that I give is silently replaced by another.
10. A run that warns that no level can be shown sufficient never recommends one.

## Other rules
- A machine from an earlier failure that comes back at the very moment of a failure can serve as a spare for it. None of a batch's own machines can, even with a repair of `0d`.
- The warning for `--own` without `--start` is written even if the report couldn't be, since part of it may have got out. It isn't after a closed pipe, which ends the program at once.
- Levels that ran short in the same periods share one row of the table.
- Every level's range comes from the last check, so a level that settled early goes on being sampled with the others.
- More spares never run short more often. So an owned stock above the levels tried has a range from 0% to the top of the highest level's, and one below them has a range from the bottom of the lowest level's to 100%. If that leaves it undecided, it takes no more trials, and isn't in the "Undecided" line.
- A range of repair times is accepted if its ends are in order or equal as typed, in any units. One that runs backwards is refused, unless it's by so little that its ends round into order as floats.
- A percentage needs its % sign, and has at most 9 decimal places. A target or a confidence has to be above 0% and below 100%, since no number of trials gives certainty.
- The budget is at most a trillion trials, and a period may have at most a trillion expected failures. The mean of `--repair`, and of each batch's REPAIR, is at least a trillionth of the period, or else 0. These limits keep float rounding from spoiling the answer.
- If the whole budget would simulate over a billion failures and periods together, a warning goes to standard error first.
- At a running site, the machines expected to be away at the start count as failures of the period, both for the limit of a trillion and for that warning.
- A batch's machines count as failures too, at its mean size, for that limit and that warning. So do those expected to be away at a running start.
