#!/bin/sh
# However many intervals a saved sweep has, one can be shown, and a refusal lists them all.
set -eu
. "$(dirname "$0")/common.sh"

# The longest comes first. Each probe overshoots by its own number, so the last sets the delay.
awk 'BEGIN {
  printf "{\"probes\": ["
  for (n = 1; n <= 100000; n++) {
    interval = (100001 - n) * 1000
    printf "%s{\"pid\": 7, \"slack_ns\": 1, ", (n > 1 ? ",\n" : "")
    printf "\"interval_ns\": %d, \"sleeps\": [[0, %d]]}", interval, interval + n
  }
  print "]}"
}' > sweep.json

"$PROGRAM" report sweep.json --interval 20ms > out 2> err || die "exit code $?"
[ "$(head -n 1 out)" = "Interval: 20000000 ns, 1 of 100000 probes" ] || die "wrong first line"
grep -q '^Baseline delay: 100000 ns' out || die "wrong baseline delay"
[ "$(tail -n 1 out | tr -s ' ')" = "80001 7 1 20000000 measured" ] || die "wrong probe"

"$PROGRAM" report sweep.json --interval 1s > out 2> err && code=0 || code=$?
[ "$code" = 2 ] && [ ! -s out ] || die "exit code $code for a missing interval"
listed=$(seq -s ', ' 1000 1000 100000000)
[ "$(sed 's/.* It has //' err)" = "$listed ns" ] || die "the intervals aren't all listed in order"
