#!/bin/sh
# Runs whole days on the built program, $PROGRAM. An accident would end one with exit code 3.
set -eu
examples=$(dirname "$0")/../examples
. "$(dirname "$0")/days.sh"

expect_day "$examples/branch_line.plan" 3 5
expect_day "$examples/exhibition.plan" 5 5

# A circle of single track with 20 passing loops, which is 100 sections, and 8 trains each way.
for n in $(seq 0 19); do
  echo "track line$n 3m j$n k$n"
  echo "switch west$n 20cm k$n a$n b$n throw 3s"
  echo "siding main$n 250cm a$n c$n"
  echo "siding loop$n $((120 + n % 2 * 130))cm b$n d$n"
  echo "switch east$n 20cm j$(((n + 1) % 20)) c$n d$n throw 3s"
done > circle.plan

for n in $(seq 0 15); do
  if [ $((n % 2)) = 0 ]; then toward=a$n; else toward=c$n; fi
  echo "train t$n $((60 + n * 9))cm speed $((50 - n * 2))cm/s accel 5cm/s2 brake 8cm/s2 toward $toward"
  echo "stop main$n 30s"
  echo "stop main$(((n + 10) % 20)) 20s"
done >> circle.plan

expect_day circle.plan 16 30

# Trains once stood here for 11 hours. If they only moved when booked, they'd wait over two minutes.
. "$(dirname "$0")/plans.sh"
crowded_oval 24 14 > crowded_oval.plan
expect_day crowded_oval.plan 14 2

crowded_oval 64 24 > long_oval.plan
expect_day long_oval.plan 24 2

crowded_oval 32 20 > packed_oval.plan
expect_day packed_oval.plan 20 2

tangle > tangle.plan
expect_day tangle.plan 4 20
