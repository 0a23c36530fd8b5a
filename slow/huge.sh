#!/bin/sh
# Saved sweeps of over 1 GiB are read too. It takes 3 GB of disk, so run it in an empty folder:
#   PROGRAM=path/to/tmp/main path/to/slow/huge.sh
COPIES=9 exec "$(dirname "$0")/../test/hour.sh"
