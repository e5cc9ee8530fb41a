#!/bin/sh
# Runs the built program, $PROGRAM, on workloads of a real size.
set -eu
. "$(dirname "$0")/helpers.sh"

# Two million jobs arrive together, and the nth needs 100n quanta, which is 2e14 turns in all. No
# two bursts end in the same round, so this also needs each event to be cheap in a long queue.
stairs 2000000 1 000 > stairs
"$PROGRAM" stairs > out

# A turn takes 11. When job n ends, those before it have ended and those after it are a turn behind.
# The last job pays for only one switch once it's alone.
awk -v jobs=2000000 'NR > 1 && NR <= jobs + 1 {
  n = NR - 1
  completion = 11 * (50 * n * (n + 1) + (jobs - n) * (100 * n - 1))
  preemptions = 100 * n - 1
  if (n == jobs) { completion -= 100; preemptions -= 100 }
  if ($1 != "j" n || $2 != completion || $3 != completion - 1000 * n || $4 != preemptions) {
    print "wrong row: " $0
    exit 1
  }
  rows++
}
END { if (rows != jobs) exit 1 }' out
grep -qxF 'running     2000001000000000 (90.9%)' out

mixed 200000 > mixed
"$PROGRAM" mixed > batched
"$PROGRAM" --plain mixed > plain
cmp batched plain
