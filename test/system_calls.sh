#!/bin/sh
# Watches the system calls. Each sleep has to be one nanosleep on a probe's main thread, which is
# the thread whose slack /proc sets, and has to come after that slack was written and read back.
# Nothing else may go on in a probe: it has no other thread, and makes no other call between its
# first sleep and its last, except to read the clock. A baseline probe says when its planned sleeps
# are over, tests the runner's lock before each extra one, and may need memory to record those.
set -eu
. "$(dirname "$0")/helpers.sh"
strace -o /dev/null true 2> /dev/null || skip "it needs strace"

echo '{"slacks": ["123us"], "intervals": ["7ms", "70ms"], "probes": 2, "wakeups": 3}' > plan.json
capture strace -f -y -o trace "$PROGRAM" run plan.json
expect_rows 8 ' measured$'

rows Probes | while read -r number pid slack interval _; do
  steps=$(awk -v pid="$pid" -v slack="$slack" -v sleep="tv_sec=0, tv_nsec=$interval}" '
    { entry = "/proc/" pid "/timerslack_ns>" }
    $2 ~ /^write\(/ && index($0, entry ", \"" slack "\"") { printf "write " }
    $2 ~ /read/ && index($0, entry) && !was_read++ { printf "read " }
    $1 != pid || / resumed>/ || $2 ~ /^clock_gettime\(CLOCK_MONOTONIC/ { next }
    /nanosleep\(/ { printf index($0, sleep) ? "sleep " : "wrong-sleep "; is_sleeping = 1; next }
    $2 ~ /^(clone3?|v?fork)\(/ { printf "thread " }
    !is_sleeping { next }
    $2 ~ /^write\(/ && /"done/ { printf "done "; is_sleeping = is_extra = slack == 1; next }
    $2 ~ /^write\(/ && /"stopped/ { printf "stopped "; is_sleeping = 0; next }
    /F_OFD_GETLK/ { printf "check "; next }
    is_extra && $2 ~ /^(mmap|mremap|munmap|madvise)\(/ { next }
    { printf "%s ", substr($2, 1, 20) }' trace)

  extra=
  [ "$slack" != 1 ] || extra='(check sleep )*check stopped '
  echo "$steps" | grep -Eqx "write read sleep sleep sleep done $extra" || die "probe $number: $steps"
  echo "$steps" | grep -o 'check sleep' >> extra_sleeps || true
done

# Every sleep that was seen is in the report.
wakeups=$(rows 'Overshoot by slack' | awk '$1 == 1 { print $3 }')
[ -s extra_sleeps ] || die "no extra sleep was seen"
[ "$wakeups" = "$((12 + $(wc -l < extra_sleeps)))" ] || die "the baseline's wakeups are miscounted"
