#!/bin/sh
# Runs each command in README.md on the built program, $PROGRAM, and expects the block that follows it.
set -eu
top=$(dirname "$0")/..

grep '^    \./railway ' "$top/README.md" > commands
while read -r name plan options; do
  awk -v command="    $name $plan $options" '
    $0 == command { is_found = 1 }
    is_found && /^```/ { fences++; next }
    fences == 1' "$top/README.md" > expected
  "$PROGRAM" "$top/$plan" $options > out
  diff expected out
done < commands
