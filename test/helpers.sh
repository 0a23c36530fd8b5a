# Shared by the scripts that run sweeps on the real kernel.

skip() {
  echo "$1" > "$SKIP_FILE"
  exit 0
}

die() {
  echo "$1"
  head -n 30 out err
  exit 1
}

# Setting another process's slack takes CAP_SYS_NICE, so a subshell tries it on this shell.
(echo 0 > /proc/$$/timerslack_ns) 2> /dev/null || skip "it needs CAP_SYS_NICE"

# Runs a command, and keeps its output in out, its errors in err and its exit code in $code.
capture() {
  code=0
  "$@" > out 2> err || code=$?
}

# Prints the rows of the report's section with this title.
rows() {
  awk -v title="$1" '$0 == "" { inside = 0 } inside && ++line > 1; $0 == title { inside = 1 }' out
}

expect_rows() {
  [ "$(rows Probes | grep -c -- "$2")" = "$1" ] || die "expected $1 probes with '$2'"
}

expect_each_probe_once() {
  [ "$(rows Probes | awk '{ print $1 }')" = "$(seq "$1")" ] || die "expected probes 1 to $1"
}
