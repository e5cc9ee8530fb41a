#!/bin/sh
# Tests --time in the built program, $PROGRAM, on a file that takes seconds to step through.
set -eu

awk 'BEGIN { print "quantum 10\nswitch 1"; for (n = 1; n <= 60000; n++) print "j" n, n, 5 * n }' |
  "$PROGRAM" --time - > times
cat times

# The count of rounds comes before the rate.
grep -Eq '^plain +[0-9.]+ s .* 1 +[0-9.]+ k?jobs/s$' times
grep -Eq '^batched .* ([6-9]|10) +[0-9.]+ [kM]?jobs/s +[0-9]{2,}\.[0-9]+x faster$' times
