#!/bin/sh
# Runs the built program, $PROGRAM, at real sizes.
set -eu

expect_text() {
  grep -qF -- "$1" report || { echo "expected '$1', but got: $(cat report)"; exit 1; }
}

# Takes an exit code, and then the program's arguments. Callers redirect the program's output, so a
# wrong code is reported on descriptor 3, which stays the script's own.
exec 3>&1
expect_exit() {
  expected=$1
  shift
  code=0
  "$PROGRAM" "$@" || code=$?
  if [ "$code" -ne "$expected" ]; then
    echo "expected exit code $expected, but got $code, for: $*" >&3
    exit 1
  fi
}

example="--servers 2000 --failure-rate 4% --repair 3d..10d --period 1y --target 1% --seed 42"
"$PROGRAM" $example > report
expect_text 'Recommended: 8 spares'

# If the report can't be written, the exit code mustn't say that a level was recommended.
expect_exit 3 $example 1< /dev/null 2> report
expect_text 'the report is incomplete'

# Part of a report may have got out, so the warning about the start isn't lost with the rest.
expect_exit 3 $example --own 8 1< /dev/null 2> report
expect_text 'pass --start running'

# Help that can't be written mustn't look like a success, or a crash.
expect_exit 3 --help 1< /dev/null 2> report
expect_text 'output was lost'

# The widest range of levels takes no more room than a narrow one.
"$PROGRAM" $example --spares 0..72057594037927935 > report
expect_text 'Recommended: 8 spares'

# The largest stock only adds its line, however far it is from the levels tried.
"$PROGRAM" $example > without
"$PROGRAM" $example --start full --own 72057594037927936 > report
expect_text "sufficient. That's 72,057,594,037,927,928 more than recommended."
grep -v '^Owned: ' report | diff without -

# The largest budget isn't spent once the levels are settled.
"$PROGRAM" $example --max-trials 1000000000000 > report
expect_text 'Recommended: 8 spares'

# A million servers, with 40,000 failures in each period.
rates="--failure-rate 4% --repair 3d..10d --target 1% --seed 42"
"$PROGRAM" $rates --servers 1000000 --period 1y --max-trials 2000 > report
expect_text 'Trials      2,000'
expect_text 'Undecided: '
expect_text 'Recommended: '

# Over a week, a large site needs more spares if it's already running.
week="$rates --servers 100000 --period 1w"
"$PROGRAM" $week > report
expect_text 'Recommended: 85 spares'
"$PROGRAM" $week --start running > report
expect_text 'Recommended: 99 spares'

# A warning about the start comes last, so that it doesn't scroll away.
"$PROGRAM" $week --own 85 > both 2>&1
tail -n 1 both > report
expect_text 'spares: this assumes that no spare is away for repair'

# A million machines are away as each period begins.
"$PROGRAM" --servers 1000000 --failure-rate 100% --repair 0y..2y --period 1d \
  --target 50% --seed 42 --max-trials 100 --start running > report
expect_text 'Recommended: 1,00'

# Losing 20 servers at once every ten years takes three times the spares.
"$PROGRAM" $example --batch 20/10y > report
expect_text 'Recommended: 24 spares'

# A batch takes down all of a million servers, and its instant repairs don't help it.
whole_site="--servers 1000000 --failure-rate 0% --repair 3d..10d --seed 42 --max-trials 100"
"$PROGRAM" $whole_site --batch 1000000/1y/0d --period 1y --target 20% > report
expect_text 'Recommended: 1,000,000 spares'

# Twice that is plenty for a day from a full shelf, but not with past batches still away.
one_day="$whole_site --batch 1000000/2d/exp:6d --period 1d --spares 2000000 --target 15%"
"$PROGRAM" $one_day > report
expect_text 'Recommended: 2,000,000 spares'
expect_exit 1 $one_day --start running > report
expect_text 'every level tried is insufficient'
