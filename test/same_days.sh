#!/bin/sh
# Runs whole days on large plans. Each checksum is of the report that the program printed when it
# still stepped everything in every tick, as src/plain does.
set -eu
here=$(dirname "$0")
. "$here/plans.sh"

expect_report() {
  expected=$1
  shift
  "$PROGRAM" "$@" > out
  [ "$(cksum < out)" = "$expected" ] || { echo "the report on $1 has changed:"; cat out; exit 1; }
}

circle 30 24 > circle.plan
single_line > single_line.plan
oval > oval.plan

expect_report '1875054385 5866' "$here/../examples/exhibition.plan"
expect_report '1900264105 34523' circle.plan
expect_report '458627364 25691' single_line.plan

# Its two tracks are separate railways, so this report is of each as that program ran it alone.
expect_report '961458739 18166' oval.plan
