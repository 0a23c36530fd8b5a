#!/bin/sh
# A real baseline probe sleeps on for as long as the probe with slack does, and sees its stalls.
set -eu
. "$(dirname "$0")/helpers.sh"

# Prints a column of the report's row for this slack.
column() {
  rows 'Overshoot by slack' | awk -v slack="$1" -v column="$2" '$1 == slack { print $column }'
}

# The baseline's planned sleeps take 0.5 s. The other probe is frozen from the start, so that it
# lasts however little of its slack the kernel uses.
start_held() {
  echo "{\"slacks\": [\"1s\"], \"intervals\": [\"50ms\"], \"wakeups\": 10, \"timeout\": \"$1\"}" \
    > plan.json
  start "$PROGRAM" run plan.json
  held=$(probe_with_slack 1000000000)
  kill -STOP "$held"
  baseline=$(probe_with_slack 1)
  sleep 2
}

# During the extra sleeps the runner is idle, and the probe has one thread and its usual priority.
start_held 1m
before=$(runner_switches)
sleep 1
woke=$(($(runner_switches) - before))
[ "$woke" -le 50 ] || die "the runner woke $woke times in 1 s"
[ "$(ls "/proc/$baseline/task")" = "$baseline" ] || die "the baseline probe has another thread"
[ "$(ps -o ni= -p "$baseline")" -eq "$(nice)" ] || die "the baseline probe's priority was changed"

# A stall in an extra sleep belongs to the baseline delay. There are two, in case one of them
# begins between sleeps.
for _ in 1 2; do
  kill -STOP "$baseline"
  sleep 0.35
  kill -CONT "$baseline"
  sleep 0.12
done
kill -CONT "$held"
finish
expect_rows 2 ' measured$'
[ "$(column 1000000000 3)" = 10 ] || die "the probe with slack should have 10 wakeups"
[ "$(column 1 3)" -gt 10 ] || die "the baseline should have extra wakeups"
delay=$(awk '/^Baseline delay:/ { print $3 }' out)
[ "$delay" -ge 290000000 ] && [ "$delay" = "$(column 1 7)" ] || die "the baseline missed the stall"

# The baseline outlasts its own timeout, and stops once the other probe has been killed.
start_held 4s
finish
[ "$code" = 3 ] || die "exit code $code"
expect_rows 1 '^ *1 .* measured$'
expect_rows 1 '^ *2 .* killed: at its timeout of 4s$'
[ "$(column 1 3)" -gt 10 ] || die "the baseline should have extra wakeups"

# It's frozen in an extra sleep, and is killed a timeout after the other probe has died.
start_held 4s
kill -STOP "$baseline"
due=$(date +%s%N)
kill -KILL "$held"
finish
[ "$(($(date +%s%N) - due))" -ge 4000000000 ] || die "the baseline probe was killed too soon"
expect_rows 1 '^ *1 .* killed: at its timeout of 4s$'
grep -q '^Baseline delay: unknown' out || die "there should be no baseline"

# With no slack to try, even the shortest run has no extra sleep.
echo '{"slacks": [], "intervals": ["1us", "2us"], "probes": 10, "wakeups": 1}' > plan.json
capture "$PROGRAM" run plan.json
[ "$code" = 0 ] && [ "$(column 1 3)" = 20 ] || die "the baseline should have 20 wakeups"
