# Reviews

## 2027-01-06, at 0831d1c
No bug found.

### What was tried
- **The chances.** 300 random questions, with both starts, every kind of repair and up to three kinds of batch, were compared with a separate simulator that runs the site for a long time first. All agreed to within sampling error. Their ranges, verdicts, budgets, default levels and exit codes were checked too.
- **`--own`,** on each of those questions, below, among and above the levels tried, on one to four cores. Its line was always right, and nothing else changed.
- **Odd input.** About 120 spellings and extremes of the options, such as signs, exponents, mixed units, repeats, zeros and the largest numbers. A full or closed standard output or error.
- **Old seeds.** 36 questions for each start gave the reports of the builds from before `--start` and `--batch`. The given cases match too.
- **Size.** 100 million machines away took 765 MB. 100,000 servers with `--batch 1..100000/10y` took two minutes, after the warning, which fits the README's rate.

### For the owner to decide
These follow README.md and NOTES.md, but could hurt a planner. Each adds to, or changes, `--servers 2000 --failure-rate 4% --repair 3d..10d --period 1y --target 1% --seed 42`.
1. **The default start can tell a running site that its stock is enough.** `--servers 100000 --period 1w --own 85` says `Owned: 85 spares, sufficient.` With `--start running` it says `insufficient. Buy 14 more.`, and those 85 run short about a quarter of the time. `--own` counts spares that are "away for repair", but the default start puts them all on the shelf, and only the Start line says so. Should `--own` need an explicit `--start`?
2. **You can be told to buy spares that you don't need.** `--spares 20..25 --own 10` says `Owned: 10 spares, undecided. Buy 10 more.` Without `--spares`, those 10 are sufficient, and 2 more than recommended. A small budget does the same, as with `--max-trials 1000 --own 8`. This is the open question in NOTES.md.
3. **At a running site, servers that are already down aren't a shortage.** `--servers 100 --repair 1y --period 12h --start running --own 4` recommends 0 spares, and says `That's 4 more than recommended.` But 4 machines are away on average, so with no spares the site would nearly always be missing servers. It takes a period so short that any failure in it is less likely than the target.
4. **Memory has no cap.** `--servers 1000000000000 --failure-rate 0% --batch 1000000000000/100y --max-trials 1000` is accepted, and stops with "ran out of memory" and exit code 102, which the README doesn't list. No real site is near that.
