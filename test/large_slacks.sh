#!/bin/sh
# While a probe sleeps, the kernel holds the slack that the report shows for it. The values lie on
# both sides of what fits in 32 bits and in a double, and go up to the most that a plan can have.
set -eu
. "$(dirname "$0")/helpers.sh"

slacks='1 2 10000000 2147483647 2147483648 3000000000 4294967297 9007199254740993 1000000000000000000'
echo "{\"slacks\": [$(printf '"%sns"\n' $slacks | paste -s -d ,)], \"intervals\": [\"1h\"]}" \
  > plan.json
start "$PROGRAM" run plan.json
wait_until_asleep 9

# They'd sleep for years, so each is killed once it has been looked at.
for pid in $(pgrep -P "$runner"); do
  echo "$pid $(cat "/proc/$pid/timerslack_ns")" >> held
  kill -KILL "$pid"
done
finish

expect_rows 9 'failed: it was ended by signal 9$'
[ "$(rows Probes | awk '{ print $3 }' | paste -s -d ' ')" = "$slacks" ] || die "a slack was changed"
[ "$(rows Probes | awk '{ print $2, $3 }' | sort)" = "$(sort held)" ] ||
  die "the kernel held other slacks: $(cat held)"
