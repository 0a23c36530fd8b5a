# Shared by the scripts that run sweeps on the real kernel, in test/ and in slow/.
. "$(dirname "$0")/../test/common.sh"

skip() {
  echo "$1" > "$SKIP_FILE"
  exit 0
}

# Setting another process's slack takes CAP_SYS_NICE, so a subshell tries it on this shell.
(echo 0 > /proc/$$/timerslack_ns) 2> /dev/null || skip "it needs CAP_SYS_NICE"

# Runs a command, and keeps its output in out, its errors in err and its exit code in $code.
capture() {
  code=0
  "$@" > out 2> err || code=$?
}

# Like capture, but the command runs in the background as $runner, until finish has waited for it.
start() {
  "$@" > out 2> err &
  runner=$!
  trap 'kill -KILL "$runner" 2> /dev/null || true' EXIT
}

finish() {
  code=0
  wait "$runner" || code=$?
  trap - EXIT
}

# Waits for the runner's probe with this slack, as the kernel has it, and prints its pid.
probe_with_slack() {
  for _ in $(seq 200); do
    for pid in $(pgrep -P "$runner"); do
      if [ "$(cat "/proc/$pid/timerslack_ns")" = "$1" ]; then
        echo "$pid"
        return
      fi
    done
    sleep 0.05
  done
  die "no probe has a slack of $1" >&2
}

# Waits until the runner has this many probes in their timed sleeps.
wait_until_asleep() {
  [ -e /proc/$$/wchan ] || skip "it needs /proc/PID/wchan, to see when a probe is asleep"
  for _ in $(seq 400); do
    asleep=$(ps --ppid "$runner" -o wchan:40= | grep -c nanosleep || true)
    [ "$asleep" != "$1" ] || return 0
    sleep 0.05
  done
  die "only $asleep of $1 probes went to sleep"
}

# Prints how many times the runner's threads have gone to sleep.
runner_switches() {
  cat "/proc/$runner"/task/*/status | awk '/^voluntary_ctxt_switches:/ { sum += $2 } END { print sum }'
}

# Prints the rows of the report's section with this title.
rows() {
  awk -v title="$1" '$0 == "" { inside = 0 } inside && ++line > 1; $0 == title { inside = 1 }' out
}

expect_rows() {
  [ "$(rows Probes | grep -c -- "$2")" = "$1" ] || die "expected $1 probes with '$2'"
}

expect_each_probe_once() {
  [ "$(rows Probes | awk '{ print $1 }')" = "$(seq "$1")" ] || die "expected probes 1 to $1"
}
