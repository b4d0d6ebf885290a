#!/bin/sh
# Runs whole days with several lines in one plan on the built program, $PROGRAM.
set -eu
here=$(dirname "$0")
. "$here/days.sh"
. "$here/plans.sh"

# This once took over a minute, and each train on the tangle waited for the tram's 8 hours.
{ tangle; tramway; } > tangle.plan
expect_day tangle.plan 5 20
