#!/bin/sh
# A probe whose slack is changed by another program isn't measured, so it can't skew the baseline.
set -eu
. "$(dirname "$0")/helpers.sh"

echo '{"slacks": ["11us"], "intervals": ["2s"], "wakeups": 2}' > plan.json
start "$PROGRAM" run plan.json
wait_until_asleep 2
echo 50000000 > "/proc/$(probe_with_slack 1)/timerslack_ns"
finish

[ "$code" = 3 ] || die "exit code $code"
expect_rows 1 'failed: after its sleeps, its slack read back as 50000000 ns$'
expect_rows 1 ' 11000 .* measured$'
[ "$(grep -c "^warn: a probe won't be measured" err)" = 1 ] || die "it should be logged"
grep -q '^Baseline delay: unknown' out || die "there should be no baseline"
