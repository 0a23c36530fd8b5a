#!/bin/sh
# A real probe that's frozen until well past its deadline is listed as late, for that wakeup.
set -eu
. "$(dirname "$0")/helpers.sh"

echo '{"slacks": ["11us", "22us"], "intervals": ["3s"], "wakeups": 2, "timeout": "2m"}' > plan.json
started=$(date +%s%N)
start "$PROGRAM" run plan.json
wait_until_asleep 3
frozen=$(probe_with_slack 22000)
kill -STOP "$frozen"
sleep 5
kill -CONT "$frozen"
finish
elapsed=$(($(date +%s%N) - started))

[ "$code" = 1 ] || die "exit code $code"
expect_rows 3 ' measured$'
expect_rows 1 "^ *3  *$frozen "

# The machine's own noise may flag other wakeups too, but not by a second. The frozen probe's next
# wakeup is among those others, since it has a deadline of its own.
rows 'Late wakeups' | awk '$5 >= 1000000000' > far_late
[ "$(wc -l < far_late)" = 1 ] || die "expected one wakeup that's late by seconds"
read -r number slack interval wakeup overshoot excess < far_late
[ "$number $slack $interval $wakeup" = "3 22000 3000000000 1" ] || die "the wrong wakeup is listed"

# It was frozen for 2 s more than its interval, and the run had room for both of its intervals.
[ "$overshoot" -ge 2000000000 ] || die "its overshoot is too small"
[ "$overshoot" -le "$((elapsed - 2 * interval))" ] || die "its overshoot is too large"
delay=$(awk '/^Baseline delay:/ { print $3 }' out)
[ "$excess" = "$((overshoot - slack - delay))" ] || die "its excess is wrong"
grep -qx "Late wakeups: $(rows 'Late wakeups' | wc -l)" out || die "the count doesn't match the list"
