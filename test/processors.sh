#!/bin/sh
# Runs the built program, $PROGRAM, with several processors on workloads of a real size.
set -eu
. "$(dirname "$0")/helpers.sh"

for load in builds backlog; do
  steppable_log $load 10000 > $load
  for processors in 2 64 4096; do
    "$PROGRAM" --plain --processors $processors $load > plain
    "$PROGRAM" --processors $processors - < $load | cmp - plain
  done
done

# Long jobs fill the processors, so each of the others' bursts starts a queue that then empties.
awk 'BEGIN {
  srand(1)
  print "quantum 10\nswitch 1"
  for (n = 1; n <= 64; n++) print "long", n, 2000000
  for (n = 1; n <= 2000; n++) printf "j %d %d 300 %d\n", n * 1000, rand() * 200, rand() * 200
}' > full
"$PROGRAM" --plain --processors 64 full > plain
"$PROGRAM" --processors 64 full | cmp - plain

# A million jobs arrive together, and each 64 need 100 million quanta more than the 64 before. So
# they keep in step, and each group has the schedule of one job on one processor.
stairs 15625 1 000000000 | "$PROGRAM" - | grep '^j[0-9]' |
  awk '{ for (copy = 0; copy < 64; copy++) print }' > expected
stairs 15625 64 000000000 | "$PROGRAM" --processors 64 - | grep '^j[0-9]' | cmp - expected
[ "$(wc -l < expected)" -eq 1000000 ] || fail "expected a row for each of a million jobs"

# Nearly all of a million jobs are ready together. Stepping would take ten billion turns.
build_log backlog 1000000 > backlog
"$PROGRAM" --processors 64 backlog > out
grep -qxF 'jobs        1000000' out
computation=$(awk 'NR > 2 { for (n = 3; n <= NF; n += 2) sum += $n } END { printf "%.0f", sum }' backlog)
grep -q "^running     $computation " out
