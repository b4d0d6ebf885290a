#!/bin/sh
# Runs whole days on the built program, $PROGRAM. An accident would end one with exit code 3.
set -eu
here=$(dirname "$0")
. "$here/days.sh"
. "$here/plans.sh"

expect_day "$here/../examples/branch_line.plan" 3 5
expect_day "$here/../examples/exhibition.plan" 5 5

# A circle of single track with 20 passing loops, which is 100 sections, and 8 trains each way.
circle 20 16 > circle.plan
expect_day circle.plan 16 30

# Trains once stood here for 11 hours. If they only moved when booked, they'd wait over two minutes.
crowded_oval 24 14 > crowded_oval.plan
expect_day crowded_oval.plan 14 2

crowded_oval 64 24 > long_oval.plan
expect_day long_oval.plan 24 2

crowded_oval 32 20 > packed_oval.plan
expect_day packed_oval.plan 20 2

tangle > tangle.plan
expect_day tangle.plan 4 20
