#!/bin/sh
# Tests --time in the built program, $PROGRAM.
set -eu
. "$(dirname "$0")/helpers.sh"

mixed 500 | "$PROGRAM" --time - > times
grep -q '^plain .*jobs/s' times
grep -q '^batched .*jobs/s' times

# Each row times the simulation that it names, since batching these is far more than 10 times as fast.
for options in "" "--processors 8"; do
  stairs 100 1 000 | "$PROGRAM" --time $options - > times
  grep -q '^plain .*jobs/s' times
  grep -Eq '^batched .* [0-9]{2,}(\.[0-9]+)?x faster$' times
done

# These take seconds to step through, so that's done just once.
awk 'BEGIN { print "quantum 10\nswitch 1"; for (n = 1; n <= 60000; n++) print "j" n, n, 5 * n }' |
  "$PROGRAM" --time - > times
cat times

# The count of rounds comes before the rate.
grep -Eq '^plain +[0-9.]+ s .* 1 +[0-9.]+ k?jobs/s$' times
grep -Eq '^batched .* ([6-9]|10) +[0-9.]+ [kM]?jobs/s +[0-9]{2,}\.[0-9]+x faster$' times
