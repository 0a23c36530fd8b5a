#!/bin/sh
# Probes that finish in time are measured, even if the runner only hears of it after their timeout.
set -eu
. "$(dirname "$0")/helpers.sh"

# They're more than the runner hears from in one poll.
echo '{"slacks": ["11us"], "intervals": ["3s"], "probes": 100, "wakeups": 1, "timeout": "6s"}' \
  > plan.json
start "$PROGRAM" run plan.json
wait_until_asleep 200
kill -STOP "$runner"
sleep 7
kill -CONT "$runner"
finish
expect_rows 200 ' measured$'
