#!/bin/sh
# A probe stays off the CPU while it sleeps. Any other wakeup would be measured as scheduling delay,
# and its timer would cut other probes' slack short.
set -eu
. "$(dirname "$0")/helpers.sh"

# Prints how many times the probes' threads have left a CPU, in all.
switches() {
  for pid in $(pgrep -P "$runner"); do cat "/proc/$pid"/task/*/status; done |
    awk '/ctxt_switches:/ { sum += $2 } END { print sum }'
}

echo '{"slacks": ["1ms"], "intervals": ["1h"], "probes": 10, "wakeups": 1}' > plan.json
start "$PROGRAM" run plan.json
wait_until_asleep 20
before=$(switches)
sleep 2
after=$(switches)
[ "$after" = "$before" ] || die "20 sleeping probes woke $((after - before)) times in 2 s"
