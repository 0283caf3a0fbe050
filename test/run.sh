#!/bin/sh
# Runs the built program, $PROGRAM, at real sizes.
set -eu

expect_text() {
  grep -qF -- "$1" report || { echo "expected '$1', but got: $(cat report)"; exit 1; }
}

example="--servers 2000 --failure-rate 4% --repair 3d..10d --period 1y --target 1% --seed 42"
"$PROGRAM" $example > report
expect_text 'Recommended: 8 spares'

# If the report can't be written, the exit code mustn't say that a level was recommended.
code=0
"$PROGRAM" $example 1< /dev/null 2> report || code=$?
[ "$code" -eq 3 ] || { echo "expected exit code 3 for lost output, but got $code"; exit 1; }
expect_text 'the report is incomplete'

# Nor may help that can't be written look like a success, or a crash.
code=0
"$PROGRAM" --help 1< /dev/null 2> report || code=$?
[ "$code" -eq 3 ] || { echo "expected exit code 3 for lost help, but got $code"; exit 1; }
expect_text 'output was lost'

# The widest range of levels takes no more room than a narrow one.
"$PROGRAM" $example --spares 0..72057594037927935 > report
expect_text 'Recommended: 8 spares'

# The largest budget isn't spent once the levels are settled.
"$PROGRAM" $example --max-trials 1000000000000 > report
expect_text 'Recommended: 8 spares'

# A million servers, with 40,000 failures in each period.
"$PROGRAM" $example --servers 1000000 --max-trials 2000 > report
expect_text 'Trials      2,000'
expect_text 'Undecided: '
expect_text 'Recommended: '

# Over a week, a large site needs more spares if it's already running.
week="$example --servers 100000 --period 1w"
"$PROGRAM" $week > report
expect_text 'Recommended: 85 spares'
"$PROGRAM" $week --start running > report
expect_text 'Recommended: 99 spares'

# A million machines are away as each period begins.
"$PROGRAM" $example --servers 1000000 --failure-rate 100% --repair 0y..2y --period 1d \
  --target 50% --max-trials 100 --start running > report
expect_text 'Recommended: 1,00'
