#!/bin/sh
# With 10 MB more than a run needs without --save, it prints its report, and either saves the sweep
# or says why not. What a run needs depends on the machine, so this finds it out. Run it alone, in
# an empty folder:
#   PROGRAM=path/to/tmp/main SKIP_FILE=/dev/stdout path/to/slow/low_memory.sh
set -eu
. "$(dirname "$0")/../test/helpers.sh"

run_within() {
  megabytes=$1
  shift
  capture prlimit --data="${megabytes}000000" "$PROGRAM" run plan.json "$@"
}

# Finds the least memory in which the plan runs, to within 2 MB, and leaves it in $enough.
find_need() {
  short=0
  enough=512
  while [ "$((enough - short))" -gt 2 ]; do
    middle=$(((short + enough) / 2))
    run_within "$middle"
    if [ "$code" = 0 ]; then enough=$middle; else short=$middle; fi
  done
}

for size in '"probes": 2, "wakeups": 1500000' '"probes": 200, "wakeups": 10000' '"wakeups": 9'; do
  echo "{\"slacks\": [], \"intervals\": [\"1us\"], $size}" > plan.json
  find_need
  for spare in 10 30 60 120 1000; do
    mkdir saves
    run_within "$((enough + spare))" --save saves/a.json
    given="$size and $spare MB to spare"
    [ -n "$(rows Probes)" ] || die "no report, and exit code $code, with $given"
    if [ "$code" = 4 ] && [ "$spare" != 1000 ]; then
      grep -q "couldn't be saved.*memory" err || die "no reason with $given"
      [ -z "$(ls -A saves)" ] || die "a file was left with $given"
    else
      [ "$code" = 0 ] || die "exit code $code with $given"
      "$PROGRAM" report saves/a.json | cmp -s - out || die "another report with $given"
    fi
    rm -r saves
  done
done
