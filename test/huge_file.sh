#!/bin/sh
# Gives the built program, $PROGRAM, a file that's larger than the machine's memory.
set -eu
. "$(dirname "$0")/helpers.sh"

# Only a few pieces are read past the mistake, so the rest can be a hole that takes no disk space.
awk 'BEGIN { print "quantum 4\nswitch 1\na 0 x"; for (n = 0; n < 1000000; n++) print "b 0 5" }' > huge
if ! truncate -s 1T huge; then
  echo "this disk can't have a sparse file of a terabyte" > "$SKIP_FILE"
  exit 0
fi

trap 'rm huge' EXIT
expect_refused 'line 3: ' env STET_CORES=2 "$PROGRAM" huge
