#!/bin/sh
# The runner stays all but idle while its probes sleep, even if it has used up its descriptors.
set -eu
. "$(dirname "$0")/helpers.sh"

# The limits run from where most probes are left out, through where they only just fit, to plenty.
echo '{"slacks": ["11us"], "intervals": ["1h"], "probes": 20, "wakeups": 1}' > plan.json
for limit in 64 65 66 67 140 150 170 180 1024; do
  start prlimit --nofile="$limit" "$PROGRAM" run plan.json

  # Once a slack has been granted, all the probes that fit have been launched.
  probe_with_slack 11000 > /dev/null
  wait_until_asleep "$(pgrep -c -P "$runner")"
  before=$(runner_switches)
  sleep 1
  woke=$(($(runner_switches) - before))
  kill -KILL "$runner"
  finish 2> /dev/null

  # An idle Stet program wakes a few times a second.
  [ "$woke" -le 50 ] || die "the runner woke $woke times in 1 s with $limit descriptors"
done
