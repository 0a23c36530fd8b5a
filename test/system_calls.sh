#!/bin/sh
# Watches the system calls. Each sleep has to be one nanosleep on a probe's main thread, which is
# the thread whose slack /proc sets, and has to come after that slack was written and read back.
# Nothing else may go on in a probe: it has no other thread, and makes no other call between its
# first sleep and its last, except to read the clock.
set -eu
. "$(dirname "$0")/helpers.sh"
strace -o /dev/null true 2> /dev/null || skip "it needs strace"

echo '{"slacks": ["123us"], "intervals": ["7ms"], "probes": 2, "wakeups": 3}' > plan.json
capture strace -f -y -o trace "$PROGRAM" run plan.json
expect_rows 4 ' measured$'

rows Probes | while read -r number pid slack _; do
  steps=$(awk -v pid="$pid" -v slack="$slack" '
    { entry = "/proc/" pid "/timerslack_ns>" }
    $2 ~ /^write\(/ && index($0, entry ", \"" slack "\"") { printf "write " }
    $2 ~ /read/ && index($0, entry) && !was_read++ { printf "read " }
    $1 == pid && /nanosleep\(.*tv_sec=0, tv_nsec=7000000}/ { printf "sleep " }' trace)
  [ "$steps" = "write read sleep sleep sleep " ] || die "probe $number: $steps"

  others=$(awk -v pid="$pid" '
    $1 != pid || / resumed>/ || $2 ~ /^clock_gettime\(CLOCK_MONOTONIC/ { next }
    /nanosleep\(/ { sleeps++; next }
    $2 ~ /^(clone3?|v?fork)\(/ || (sleeps > 0 && sleeps < 3) { print substr($2, 1, 20) }' trace)
  [ -z "$others" ] || die "probe $number also called: $others"
done
