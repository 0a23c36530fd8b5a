#!/bin/sh
# Baseline probes that fill every CPU cost no probe its measurement, and are soon stopped. This
# would upset the scripts in test/, so run it alone, in an empty folder:
#   PROGRAM=path/to/tmp/main SKIP_FILE=/dev/stdout path/to/slow/crowded.sh
set -eu
. "$(dirname "$0")/../test/helpers.sh"
[ "$(ulimit -Hn)" -ge 20000 ] || skip "it needs 20,000 open files"

echo '{"slacks": ["50us"], "intervals": ["1ms"], "probes": 2497, "wakeups": 1}' > plan.json
capture "$PROGRAM" run plan.json
expect_rows 4994 ' measured$'

# The others sleep for 1 ms, and a starved runner would let the baseline go on for minutes.
rows 'Overshoot by slack' | awk '$1 == 1 && $3 > 2497 * 2000 { exit 1 }' ||
  die "the baseline slept on for too long"
