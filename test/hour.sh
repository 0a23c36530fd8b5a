#!/bin/sh
# report and combine cope with an hour's sweep at 1 ms, and need no privileges. With COPIES=9, each
# file is over 1 GiB, which is the most that some of the json library's readers take.
set -eu
. "$(dirname "$0")/common.sh"
copies=${COPIES:-1}

# Runs the program with no capabilities, where that can be arranged, and checks its exit code.
expect_code() {
  expected=$1
  shift
  drop='setpriv --inh-caps=-all --bounding-set=-all'
  $drop true 2> /dev/null || drop=
  $drop "$PROGRAM" "$@" > out 2> err && code=0 || code=$?
  [ "$code" = "$expected" ] || die "exit code $code from $*"
}

expect_line() {
  tr -s ' ' < out | grep -qx " \?$1" || die "expected '$1'"
}

# The overshoots run from 0 to 999 ns, over and over.
awk 'BEGIN {
  for (n = 0; n < 3600000; n++) {
    began = 5e14 + n * 1001000
    printf "%s[%.0f, %.0f]", n ? ", " : "", began, began + 1000000 + n % 1000
  }
}' > sleeps

# Prints a sweep whose probes with slack each have one more wakeup, at this time after 0. Then comes
# its baseline probe's pid.
sweep() {
  printf '{"probes": [{"pid": %s, "slack_ns": 1, "interval_ns": 1000000, "sleeps": [' "$2"
  cat sleeps
  for _ in $(seq "$copies"); do
    printf ']},\n{"pid": 2, "slack_ns": 500, "interval_ns": 1000000, "sleeps": [[0, %s], ' "$1"
    cat sleeps
  done
  printf ']}]}\n'
}

sweep 1001500 1 > late.json
sweep 1001499 3 > on_time.json
rm sleeps

expect_code 1 report late.json
expect_line "1 1/1 3600000 0 499 989 999 0"
expect_line "500 $copies/$copies $((3600001 * copies)) 0 500 990 1500 $copies"

cp out whole
expect_code 1 report late.json --interval 1ms
expect_line "Interval: 1000000 ns, $((copies + 1)) of $((copies + 1)) probes"
tail -n +2 out | cmp -s - whole || die "the only interval has another report"

expect_code 0 combine late.json on_time.json
expect_line "1 1000000 7200000 499 999 7192800 0 0/2 on time"
expect_line "500 1000000 $((7200002 * copies)) 500 1500 $((3600002 * copies)) $copies 1/2 sometimes"

expect_code 2 combine late.json late.json
sed -i '1s/"pid": 3/"pid": 1/' on_time.json
expect_code 2 combine late.json on_time.json
grep -q 'late.json and on_time.json share' err || die "a shared baseline probe went unexplained"

truncate -s -3 late.json
expect_code 2 report late.json
[ ! -s out ] && grep -Eq 'late.json: .*(ends too soon|cut short)' err || die "a cut went unexplained"
rm late.json on_time.json
