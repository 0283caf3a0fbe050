# Reviews

## 2027-01-06, at 0831d1c
No bug found.

### What was tried
- **The chances.** 300 random questions, with both starts, every kind of repair and up to three kinds of batch, were compared with a separate simulator that runs the site for a long time first. All agreed to within sampling error. Their ranges, verdicts, budgets, default levels and exit codes were checked too.
- **`--own`,** on each of those questions, below, among and above the levels tried, on one to four cores. Its line was always right, and nothing else changed.
- **Odd input.** About 120 spellings and extremes of the options, such as signs, exponents, mixed units, repeats, zeros and the largest numbers. A full or closed standard output or error.
- **Old seeds.** 36 questions for each start gave the reports of the builds from before `--start` and `--batch`. The given cases match too.
- **Size.** 100 million machines away took 765 MB. 100,000 servers with `--batch 1..100000/10y` took two minutes, after the warning, which fits the README's rate.

### For the owner to decide
These follow README.md and NOTES.md, but could hurt a planner. Each adds to, or changes, `--servers 2000 --failure-rate 4% --repair 3d..10d --period 1y --target 1% --seed 42`.
1. **The default start can tell a running site that its stock is enough.** `--servers 100000 --period 1w --own 85` says `Owned: 85 spares, sufficient.` With `--start running` it says `insufficient. Buy 14 more.`, and those 85 run short about a quarter of the time. `--own` counts spares that are "away for repair", but the default start puts them all on the shelf, and only the Start line says so. Should `--own` need an explicit `--start`?
2. **You can be told to buy spares that you don't need.** `--spares 20..25 --own 10` says `Owned: 10 spares, undecided. Buy 10 more.` Without `--spares`, those 10 are sufficient, and 2 more than recommended. A small budget does the same, as with `--max-trials 1000 --own 8`. This is the open question in NOTES.md.
3. **At a running site, servers that are already down aren't a shortage.** `--servers 100 --repair 1y --period 12h --start running --own 4` recommends 0 spares, and says `That's 4 more than recommended.` But 4 machines are away on average, so with no spares the site would nearly always be missing servers. It takes a period so short that any failure in it is less likely than the target.
4. **Memory has no cap.** `--servers 1000000000000 --failure-rate 0% --batch 1000000000000/100y --max-trials 1000` is accepted, and stops with "ran out of memory" and exit code 102, which the README doesn't list. No real site is near that.

## 2027-01-06, at e3a2ecb
No bug found. This review looked where the one above didn't.

### What was tried
- **The printed ranges.** 500 reports were checked against the README's method in 60-digit arithmetic. They had targets and confidences from 0.000000001% to 99.999999999%, budgets of 1 and on either side of a check, and up to 7e16 levels. No range was too narrow or needlessly wide. Every estimate, verdict, "Undecided" line and exit code was right.
- **A true chance that's on the target,** at 50% confidence, on 4,000 seeds. Under 4% of the runs gave a verdict.
- **Rare shortages.** Five questions with known chances of about one in a million, with and without batches, agreed over 200 to 500 million trials each.
- **Seeds.** Counts from 3,000 neighboring seeds were spread as independent trials would be. 50 fresh seeds gave the same reports when passed back, in another locale. Seeds that are 8709371129873690708 apart give nearly the same counts, which spoils no single run.
- **One question put in two ways.** `7d`, `168h` and `1w` gave the same report. A kind of batch split into 2 to 2,500 kinds gave the same recommendation. Two kinds after one `--batch` are refused.
- **Signals.** SIGINT, SIGTERM and SIGHUP end a run at once, with no report. Pausing one doesn't change its report.
- **A long table.** One of 46,000 rows took 42 seconds, against 31 for as many failures and two rows.

### For the owner to decide
These could hurt a planner. As above, each adds to, or changes, `--servers 2000 --failure-rate 4% --repair 3d..10d --period 1y --target 1% --seed 42`.
1. **The open question in NOTES.md can cost a whole fleet, with the default levels and budget.** `--batch 2000/101y --own 12` says `Owned: 12 spares, undecided. Buy 1,988 more.` With `--max-trials 100000000` it says `sufficient. That's 1 more than recommended.` A hundred-year flood, `--batch 2000/100y`, also gets "Buy 1,988 more". Should an undecided stock be told to buy?
2. **The gaps that the README lists in the model can be large, and the report doesn't mention them.** The 8 spares recommended here run short 0.7% of the time. In a separate simulator, with the same mean rates, they ran short:
   - 44% of the time if one failed machine in 20 is scrapped. It takes 14.
   - 19% of the time if only two repairs can go on at once. It takes 13.
   - 15% of the time if half of the year's failures come in one quarter. It takes 11.
3. **A budget that can't show any level to be sufficient is spent without saying so.** `--servers 100000 --target 0.001%` runs for 46 seconds and recommends nothing, since even no shortages in a million trials leave a range up to 0.00114%. That's known before sampling, but the warning says "A lower --max-trials ends sooner". Should it name the least budget that could do?
4. **A repeated option silently replaces the earlier one,** though a repeated `--batch` adds to it. Someone who gives two kinds of repair as `--repair 30d --repair 1d` is told to keep 4 spares, where `30d` alone takes 18. Only the Repairs line shows it.
5. **Very many kinds of batch are slow, with no warning.** With `--target 0.001%`, passing `--batch 2/2.5y` 1,000 times took 123 seconds, and the same site as `--batch 2/0.0025y` took 11. The README says that the time goes by the number of failures. It isn't counted as a bug, since a likelier list, with `--batch 1..40/10y` for each of the 500 racks of 20,000 servers, took 32 seconds against 26.
