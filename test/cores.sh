#!/bin/sh
# The built program, $PROGRAM, gives the same report on one core as on several.
set -eu

# STET_CORES limits the program's threads, but can't give it more than the machine has.
available=$(nproc 2> /dev/null || getconf _NPROCESSORS_ONLN)
if [ "$available" -lt 2 ]; then
  echo "this machine has one core, so it can't compare one with several" > "$SKIP_FILE"
  exit 0
fi

question="--servers 2000 --failure-rate 4% --period 1y --target 1% --seed 42"
batches="--repair 7d --batch 20/10y --batch 5..15/90d/exp:30d"
for start in full running; do
  for failures in "--repair 3d..10d" "--repair 7d" "--repair exp:7d" "$batches"; do
    site="$failures --start $start"
    STET_CORES=1 "$PROGRAM" $question $site > one
    for cores in 2 "$available"; do
      STET_CORES=$cores "$PROGRAM" $question $site > several
      diff one several || { echo "with $site, $cores cores differ from one"; exit 1; }
    done
  done
done
