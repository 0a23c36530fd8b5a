#!/bin/sh
# A thousand real probes are all measured, and the report agrees with itself.
set -eu
. "$(dirname "$0")/helpers.sh"
[ "$(ulimit -Hn)" -ge 4096 ] || skip "it needs 4096 open files"

echo '{"slacks": ["50us", "1ms", "10ms"], "intervals": ["20ms", "50ms"], "probes": 125,
  "wakeups": 20, "timeout": "2m"}' > plan.json
capture "$PROGRAM" run plan.json
expect_each_probe_once 1000
expect_rows 1000 ' measured$'
[ ! -s err ] || die "nothing should be logged"

# Whether a wakeup is late depends on the machine, so the expected code comes from the report.
delay=$(awk '/^Baseline delay:/ { print $3 }' out)
late=$(rows 'Late wakeups' | wc -l)
[ "$code" = "$((late > 0))" ] || die "exit code $code with $late late wakeups"

# The baseline probes that sleep for 20 ms go on while others sleep for 50.
rows 'Overshoot by slack' | awk -v delay="$delay" '
  ($1 == 1 ? $3 <= 5000 : $3 != 5000) { exit 1 }
  $4 < 0 || ($1 == 1 && $7 != delay) || ($7 > $1 + delay) != ($8 > 0) { exit 1 }
  END { if (NR != 4) exit 1 }' || die "a slack's row is wrong"
rows 'Late wakeups' | awk -v delay="$delay" '$5 <= $2 + delay { exit 1 }' ||
  die "a wakeup was flagged within its limit"
