#!/bin/sh
# A real sweep is saved whole or not at all, and only once its probes have slept.
set -eu
. "$(dirname "$0")/helpers.sh"

expect_same_report() {
  again=0
  "$PROGRAM" report "$1" > reread || again=$?
  [ "$again" = "$code" ] && cmp -s reread out || die "$1 gives another report"
}

expect_nothing_saved() {
  [ -z "$(ls -A saves)" ] || die "a file was left $1"
}

mkdir saves

# The probes use up the descriptors, so some fail, and the save has to wait for theirs.
echo '{"slacks": ["1us"], "intervals": ["1ms"], "probes": 50, "wakeups": 5}' > plan.json
capture prlimit --nofile=64 "$PROGRAM" run plan.json --save crowded.json
[ "$code" = 3 ] || die "exit code $code with too few descriptors"
expect_same_report crowded.json

# A name that's taken or can't be used is refused before the hour's sleep.
echo '{"slacks": ["11us"], "intervals": ["1h"], "wakeups": 1}' > plan.json
ln -s saves/target link
for name in crowded.json link saves /dev/null saves/new/ /proc/new "saves/$(printf %0256d 0)"; do
  capture timeout 20 "$PROGRAM" run plan.json --save "$name"
  [ "$code" = 2 ] && [ ! -s out ] || die "exit code $code for $name"
done

start "$PROGRAM" run plan.json --save saves/a.json
wait_until_asleep 2
expect_nothing_saved "while the probes slept"
kill -TERM "$runner"
finish
expect_nothing_saved "after an interrupt"

# The file outgrows a limit that leaves room for the report.
echo '{"slacks": [], "intervals": ["10us"], "wakeups": 1000}' > plan.json
capture prlimit --fsize=4096 "$PROGRAM" run plan.json --save saves/a.json
[ "$code" = 4 ] && grep -q "couldn't be saved" err || die "exit code $code after a failed save"
expect_rows 1 ' measured$'
expect_nothing_saved "after a failed save"

# The report outgrows a pipe, and its reader takes none of it until the sweep has been saved.
echo '{"slacks": [], "intervals": ["1ms"], "probes": 2000, "wakeups": 1}' > plan.json
prlimit --nofile=64 "$PROGRAM" run plan.json --save unread.json 2> err | {
  for _ in $(seq 400); do [ -e unread.json ] || sleep 0.05; done
  "$PROGRAM" report unread.json > reread || true
  cat > out
}
[ "$(wc -c < out)" -gt 65536 ] && cmp -s reread out || die "the save waited for the report's reader"

# No system call touches the folder between the first sleep and the last.
strace -o /dev/null true 2> /dev/null || skip "its last part needs strace"
echo '{"slacks": ["123us"], "intervals": ["7ms"], "wakeups": 10}' > plan.json
capture strace -f -y -o trace "$PROGRAM" run plan.json --save saves/a.json
expect_same_report saves/a.json
steps=$(awk '/nanosleep\(.*tv_nsec=7000000}/ { print "sleep" } /\/saves[\/>]/ { print "file" }' trace)
[ "$(echo "$steps" | uniq | paste -s -d ' ')" = "file sleep file" ] || die "the save overlapped the sleeps"

# The runner is killed as it writes, and as another of its threads syncs what it wrote.
for call in pwrite64 fsync; do
  capture strace -f -o /dev/null -e "inject=$call:signal=KILL" \
    "$PROGRAM" run plan.json --save saves/b.json
  [ "$code" = 137 ] && [ ! -e saves/b.json ] || die "exit code $code after a kill in $call"
done

# What those runs left behind doesn't stop the next.
capture "$PROGRAM" run plan.json --save saves/b.json
expect_same_report saves/b.json
