#!/bin/sh
# A report that can't be written ends the run with 4. This holds without CAP_SYS_NICE too.
set -eu

expect_lost() {
  [ "$(cat code)" = 4 ] && grep -q '^slack-sweep: the report was lost' err && return
  echo "exit code $(cat code) $1"
  tail -n 5 err
  exit 1
}

sweep() {
  "$PROGRAM" run plan.json 2> err && code=0 || code=$?
  echo "$code" > code
}

echo '{"slacks": ["1us"], "intervals": ["1ms"], "wakeups": 1}' > plan.json
sweep > /dev/full
expect_lost "on a full disk"
sweep >&-
expect_lost "with no standard output"

# The sweep only begins once the pipe's reader has gone.
mkfifo pipe
true < pipe &
{
  wait
  sweep
} > pipe
expect_lost "on a closed pipe"
