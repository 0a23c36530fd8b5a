#!/bin/sh
# Probes are killed soon after their timeout, whatever slack the runner inherits, and however often
# it hears from the others.
set -eu
. "$(dirname "$0")/helpers.sh"

# Takes the number of probes, the longest interval to be measured and the shortest to be killed.
expect_outcomes() {
  expect_each_probe_once "$1"
  rows Probes | awk "\$4 <= $2" | grep -v ' measured$' && die "a quick probe was lost"
  rows Probes | awk "\$4 >= $3" | grep -v 'killed: at its timeout' && die "a slow probe was spared"
  true
}

# Each probe needs 400 ms.
echo '{"slacks": ["1ms"], "intervals": ["100ms"], "wakeups": 4, "timeout": "100ms"}' > plan.json
for slack in 1 50000000 1000000000 3600000000000; do
  capture timeout 60 sh -c "echo $slack > /proc/\$\$/timerslack_ns; exec \"\$@\"" - \
    "$PROGRAM" run plan.json
  [ "$code" = 3 ] || die "exit code $code with an inherited slack of $slack ns"
  expect_rows 2 'killed: at its timeout of 100ms$'
done

# Some finish every 20 ms. The bound for being measured leaves room for a busy machine.
intervals=$(seq -s ', ' -f '"%.0fms"' 200)
echo "{\"slacks\": [\"50us\"], \"intervals\": [$intervals], \"wakeups\": 20, \"timeout\": \"500ms\"}" \
  > plan.json
capture "$PROGRAM" run plan.json
expect_outcomes 400 10e6 40e6

# From 600 ms on, a probe finishes every 2 ms.
intervals=$(seq -s ', ' -f '"%.0fms"' 600 2 1500)
echo "{\"slacks\": [], \"intervals\": [$intervals], \"wakeups\": 1, \"timeout\": \"1s\"}" > plan.json
capture "$PROGRAM" run plan.json
expect_outcomes 451 700e6 1400e6
