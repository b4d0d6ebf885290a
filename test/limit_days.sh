#!/bin/sh
# Runs whole days with speed limits on the built program, $PROGRAM.
set -eu
here=$(dirname "$0")
. "$here/days.sh"
. "$here/plans.sh"

limit_switches '15cm/s branch' < "$here/../examples/exhibition.plan" > exhibition.plan
expect_day exhibition.plan 5 5

circle 30 24 | limit_switches 12cm/s > circle.plan
expect_day circle.plan 24 60

# Here the limits change which way the trains prefer.
circle 30 24 | limit_switches '12cm/s branch' > branches.plan
expect_day branches.plan 24 90

# One route goes through a thousand limits.
{
  echo "siding west 1m - j0"
  for n in $(seq 0 999); do
    echo "track s$n 10cm j$n j$((n + 1))"
    echo "limit s$n $((150 + n * 37 % 240))mm/s"
  done
  echo "siding east 1m j1000 -"
  train 0 2
  echo "stop west 10s reverse"
  echo "stop east 10s reverse"
} > curves.plan
(ulimit -t 30 && exec "$PROGRAM" curves.plan --show 0s) > out
grep -q '^For [0-9]* more sections, raise --limits' out

# Limits that are above every train's speed change nothing but their own part of the report.
circle 20 16 > free.plan
limit_switches 1m/s < free.plan > idle.plan
"$PROGRAM" free.plan > free
"$PROGRAM" idle.plan --limits 0 > idle
cmp free idle
