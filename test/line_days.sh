#!/bin/sh
# Runs whole days with several lines in one plan on the built program, $PROGRAM.
set -eu
here=$(dirname "$0")
. "$here/days.sh"
. "$here/plans.sh"

# This once took over a minute, and each train on the tangle waited for the tram's 8 hours.
{ tangle; tramway; } > tangle.plan
expect_day tangle.plan 5 20

# So did this, where the tramway crosses the tangle on the level.
{ tangle | grep -v '^track l1 '; tramway 'crossing l1 2665mm j13 j15 x1 x2'; } > crossed.plan
expect_day crossed.plan 5 30
