#!/bin/sh
# Gives the built program, $PROGRAM, a file that's larger than the machine's memory.
set -eu

# Only a few pieces are read past the mistake, so the rest can be a hole that takes no disk space.
awk 'BEGIN { print "quantum 4\nswitch 1\na 0 x"; for (n = 0; n < 1000000; n++) print "b 0 5" }' > huge
if ! truncate -s 1T huge; then
  echo "this disk can't have a sparse file of a terabyte" > "$SKIP_FILE"
  exit 0
fi

code=0
STET_CORES=2 "$PROGRAM" huge > out 2> err || code=$?
rm huge
if [ "$code" != 1 ] || [ -s out ] || ! grep -q '^rrbatch: line 3: ' err; then
  echo "expected line 3 to be refused, but got exit code $code: $(cat err)"
  exit 1
fi
