#!/bin/sh
# Runs the built program, $PROGRAM, on workloads of a real size.
set -eu

# Two million jobs arrive together, and the nth needs 100n quanta, which is 2e14 turns in all. No
# two bursts end in the same round, so this also needs each event to be cheap in a long queue.
awk 'BEGIN {
  print "quantum 10\nswitch 1"
  for (n = 1; n <= 2000000; n++) printf "j%d 0 %d000\n", n, n
}' > stairs
"$PROGRAM" stairs > out

# A turn takes 11. When job n ends, those before it have ended and those after it are a turn behind.
# The last job pays for only one switch once it's alone.
awk -v jobs=2000000 'NR > 1 && NR <= jobs + 1 {
  n = NR - 1
  completion = 11 * (50 * n * (n + 1) + (jobs - n) * (100 * n - 1))
  preemptions = 100 * n - 1
  if (n == jobs) { completion -= 100; preemptions -= 100 }
  if ($1 != "j" n || $2 != completion || $3 != completion - 1000 * n || $4 != preemptions) {
    print "wrong row: " $0
    exit 1
  }
  rows++
}
END { if (rows != jobs) exit 1 }' out
grep -qxF 'running     2000001000000000 (90.9%)' out

# Jobs with input/output, in no order of arrival, that are just short enough to step through.
mixed() {
  awk -v jobs="$1" 'BEGIN {
    srand(1)
    print "quantum 10\nswitch 1"
    for (n = 1; n <= jobs; n++) {
      printf "j%d %d %d %d %d\n", n, rand() * jobs * 1000, rand() * 5000, rand() * 1e6, rand() * 50
    }
  }'
}

mixed 200000 > mixed
"$PROGRAM" mixed > batched
"$PROGRAM" --plain mixed > plain
cmp batched plain

mixed 500 | "$PROGRAM" --time - > times
grep -q '^plain .*jobs/s' times
grep -q '^batched .*jobs/s' times

# Each row times the simulation that it names. Batching these is about 300 times as fast.
head -n 102 stairs | "$PROGRAM" --time - > times
grep -Eq '^batched .* [0-9]{2,}(\.[0-9]+)?x faster$' times
