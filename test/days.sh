# A function for the scripts here.

# Runs a plan for a day, and checks how many trains ran, and that none ever waited for long. Each day
# takes a few seconds at most, so the limit on its processor time leaves room for a slow machine.
expect_day() {
  plan=$1 trains=$2 max_minutes=$3
  (ulimit -t 30 && exec "$PROGRAM" "$plan" --show 0s --waits 0) > out ||
    { echo "$plan: exit code $?"; exit 1; }
  grep -q "^Ran $trains trains for 24:00:00" out
  prompt=$(awk -v limit="$max_minutes" '
    /^[A-Z]  / { split($NF, time, ":"); if (time[1] * 60 + time[2] < limit) count++ }
    END { print count }' out)
  [ "$prompt" = "$trains" ] || { echo "a train waited $max_minutes minutes or more:"; cat out; exit 1; }
}
