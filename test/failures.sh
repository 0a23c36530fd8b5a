#!/bin/sh
# Probes that die, hang, can't start or can't be given their slack each get one line of the report.
set -eu
. "$(dirname "$0")/helpers.sh"

# One probe is killed, one is frozen for good, and one is frozen for a moment.
echo '{"slacks": ["11us", "22us", "33us"], "intervals": ["4s"], "wakeups": 1, "timeout": "8s"}' \
  > plan.json
start "$PROGRAM" run plan.json
kill -KILL "$(probe_with_slack 11000)"
kill -STOP "$(probe_with_slack 22000)"
paused=$(probe_with_slack 33000)
kill -STOP "$paused"
sleep 0.2
kill -CONT "$paused"
finish
[ "$code" = 3 ] || die "exit code $code"
expect_each_probe_once 4
expect_rows 1 ' 11000 .* failed: it was ended by signal 9$'
expect_rows 1 ' 22000 .* killed: at its timeout of 8s$'
expect_rows 2 ' measured$'
rows 'Overshoot by slack' | awk '$1 == 33000 && $4 < 0 { exit 1 }' || die "a pause cut a sleep short"

# Descriptors run out partway through the launch.
echo '{"slacks": ["1us"], "intervals": ["1ms"], "probes": 50, "wakeups": 2}' > plan.json
for limit in 64 65 66; do
  capture prlimit --nofile="$limit" "$PROGRAM" run plan.json
  [ "$code" = 3 ] || die "exit code $code with $limit descriptors"
  expect_each_probe_once 100
  started=$(rows Probes | awk '$2 != "-"' | wc -l)
  [ "$started" -gt 0 ] || die "no probe started with $limit descriptors"
  expect_rows "$started" ' measured$'
  expect_rows "$((100 - started))" "failed: it couldn't be started: too many"
done

# The probe program wasn't copied along with the runner.
cp -R "$PROGRAM" "$PROGRAM.foreign" .
capture "./$(basename "$PROGRAM")" run plan.json
[ "$code" = 3 ] || die "exit code $code without the probe program"
expect_rows 100 "failed: it couldn't be started: there's no program named probe"

# The runner isn't allowed to set slacks.
setpriv --bounding-set=-sys_nice true 2> /dev/null || skip "its last part has to drop a capability"
capture setpriv --inh-caps=-sys_nice --bounding-set=-sys_nice "$PROGRAM" run plan.json
[ "$code" = 3 ] || die "exit code $code without CAP_SYS_NICE"
expect_each_probe_once 100
expect_rows 100 "failed: its slack couldn't be written: .*CAP_SYS_NICE"
[ "$(grep -c "^warn: a probe won't be measured" err)" = 100 ] || die "each should be logged"
grep -q '^Baseline delay: unknown' out || die "there should be no baseline"
