#!/bin/sh
# A real probe never wakes before its interval is over, and reports every wakeup.
set -eu

echo go | "$PROGRAM" probe 2000000 5 > out
[ "$(head -n 1 out)" = ready ]
[ "$(awk 'NR > 1 && $2 - $1 >= 2000000' out | wc -l)" = 5 ]
