#!/bin/sh
# Runs whole days with layovers on the built program, $PROGRAM.
set -eu
here=$(dirname "$0")
. "$here/days.sh"
. "$here/plans.sh"

# Trains once stood for an hour at a time on these two.
sed 's/stop town_2 40s/stop town_2 1h/' "$here/../examples/exhibition.plan" > exhibition.plan
expect_day exhibition.plan 5 10

# A layover in the first of these sidings would leave the express standing.
sed 's/stop town_2 40s/stop town_1,town_2 1h/' "$here/../examples/exhibition.plan" > choice.plan
expect_day choice.plan 5 10

circle 20 16 | sed 's/stop main17 20s/stop main17 1h/' > circle.plan
expect_day circle.plan 16 15

# The search can seldom tell whether this is open, and holding trains back wouldn't help.
crowded_oval 32 20 | sed '0,/stop u_platform0 30s/s//stop u_block8 30m/' > oval.plan
expect_day oval.plan 20 5
