# Notes

## Open questions
- **Does the period start with a full shelf?** The spec doesn't say. Here it does, with nothing away for repair. If some of the stock is already in repair, the risk is higher than the report says, and the report doesn't mention it. That hardly matters over a year, but does when the period isn't much longer than a repair. For 100,000 servers at 4%, repairs of 3 to 10 days and a period of a week, 85 spares meet a 1% target from a full shelf. In a fleet that's already running, they run short about 24% of the time, and it takes about 99. The alternative is to start with the usual number of machines in repair.
- **Is the confidence for each level, or for the whole report?** Here it's for the whole report, which is the stricter reading, since the recommendation is picked by looking at every level.
- **Should the confidence also cover running again with a larger budget?** An undecided report suggests that, but the confidence is for one run. For one level at 95%, with one seed, doubling the budget from 100 to 12,800 gives a wrong range at most 1.5% of the time in the cases worked out. Raising it by one trial at a time up to 5,000 can reach 10%. The alternative is checks and shares of the error that don't depend on the budget, which would widen the ranges.
- **Should a closed pipe exit with 3?** Here it ends the program quietly with 141, as for most commands, while any other lost report gives a message and 3.

## Rules that must always hold
1. A level is called sufficient or insufficient only when its whole range lies on that side of my target. Otherwise it's undecided.
2. I'm only ever told to keep a level that was shown to be sufficient, and it's the smallest such level.
3. All the ranges hold together with the confidence that I chose, however often they were checked.
4. A period counts as a shortage exactly when a failure found no spare on the shelf, with repaired machines going back to stock.
5. Sampling never goes past my trial budget, and never leaves a level undecided while there's budget left.
6. The same seed and inputs give me the same report.

## Other rules
- A machine that comes back at the very moment of a failure can replace it.
- Levels that ran short in the same periods share one row of the table.
- Every level's range comes from the last check, so a level that settled early goes on being sampled with the others.
- A percentage needs its % sign, and has at most 9 decimal places. A target or a confidence has to be above 0% and below 100%, since no number of trials gives certainty.
- The budget is at most a trillion trials, and a period may have at most a trillion expected failures. The mean repair is at least a trillionth of the period, or else 0. These limits keep float rounding from spoiling the answer.
- If the whole budget would simulate over a billion failures and periods together, a warning goes to standard error first.
