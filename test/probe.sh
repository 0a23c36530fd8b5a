#!/bin/sh
# A real probe never wakes before its interval is over, and reports every wakeup.
set -eu

echo go | "$BIN/probe" 2000000 5 > out
[ "$(head -n 2 out | paste -s -d ' ')" = 'ready done' ]
[ "$(awk 'NR > 2 && $2 - $1 >= 2000000' out | wc -l)" = 5 ]
