#!/bin/sh
# Linux gives a real-time process no slack, so no probe may be measured under such a policy.
set -eu
. "$(dirname "$0")/helpers.sh"
chrt --fifo 1 true 2> /dev/null || skip "it needs to set a real-time policy"

echo '{"slacks": ["50us", "10ms"], "intervals": ["1ms"], "probes": 2, "wakeups": 2}' > plan.json
for policy in --fifo --rr; do
  capture chrt "$policy" 1 "$PROGRAM" run plan.json
  [ "$code" = 3 ] || die "exit code $code with $policy"
  expect_each_probe_once 6
  expect_rows 6 'failed: it has a real-time scheduling policy'
  [ "$(grep -c "^warn: a probe won't be measured.*real-time scheduling policy" err)" = 6 ] ||
    die "each should be logged"
  grep -q '^Baseline delay: unknown' out || die "there should be no baseline"
done

# Here the probes don't inherit the runner's policy, so their slacks hold.
capture chrt --reset-on-fork --fifo 1 "$PROGRAM" run plan.json
expect_rows 6 ' measured$'
