#!/bin/sh
# A runner that's interrupted takes its probes with it, and prints no report.
set -eu
. "$(dirname "$0")/helpers.sh"

# Prints those of the probes that haven't ended. One that's only waiting to be reaped has.
survivors() {
  ps -p "$probes" -o pid=,stat= | awk '$2 !~ /^Z/ { print $1 }'
}

echo '{"slacks": ["11us", "22us"], "intervals": ["1m"], "wakeups": 1}' > plan.json

# These are HUP, INT, KILL and TERM. Only the runner gets the signal, unlike at a terminal.
for signal in 1 2 9 15; do
  # A shell has its background commands ignore INT.
  start env --default-signal "$PROGRAM" run plan.json
  wait_until_asleep 3
  probes=$(pgrep -d , -P "$runner")

  # A frozen probe can't notice that the runner is gone, and has to be killed all the same.
  kill -STOP "$(probe_with_slack 22000)"
  kill "-$signal" "$runner"
  finish

  for _ in $(seq 200); do
    [ -n "$(survivors)" ] || break
    sleep 0.05
  done

  left=$(survivors)
  if [ -n "$left" ]; then
    kill -KILL $left
    die "probes outlived signal $signal"
  fi

  [ "$code" = "$((128 + signal))" ] || die "exit code $code after signal $signal"
  [ ! -s out ] || die "there was a report after signal $signal"
done
