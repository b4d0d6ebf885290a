#!/bin/sh
# Runs whole days with marks on the built program, $PROGRAM.
set -eu
here=$(dirname "$0")
. "$here/days.sh"
. "$here/plans.sh"

mark_sidings 50cm < "$here/../examples/exhibition.plan" > exhibition.plan
expect_day exhibition.plan 5 5

# With or without marks, a slight change of timing moves the longest wait here by up to an hour.
circle 30 24 | mark_sidings 1m | limit_switches 12cm/s > circle.plan
expect_day circle.plan 24 90

# Marks in sidings where no train makes a stop change nothing.
oval > plain.plan
{
  cat plain.plan
  for n in $(seq 0 23); do echo "mark u_block$n 1m"; done
} > idle.plan
"$PROGRAM" plain.plan > plain
"$PROGRAM" idle.plan > idle
cmp plain idle
