#!/bin/sh
# Runs the built program, $PROGRAM, on build logs that are large enough to use every core. It
# simulates one processor.
set -eu
. "$(dirname "$0")/helpers.sh"

# A file is read side by side, and a pipe in order. One core never divides the ready queue.
expect_same_every_way() {
  "$PROGRAM" "$1" | cmp - "$2"
  cat "$1" | "$PROGRAM" - | cmp - "$2"
  cat "$1" | STET_CORES=1 "$PROGRAM" - | cmp - "$2"
}

expect_plain_answer() {
  "$PROGRAM" --plain "$1" > plain
  expect_same_every_way "$1" plain
}

build_log short 500000 > short
expect_plain_answer short

for load in builds backlog; do
  steppable_log $load 150000 > $load
  expect_plain_answer $load
done

# At full size, every job has its row, and none finishes sooner than its bursts allow.
build_log backlog 3000000 > backlog
"$PROGRAM" backlog | tail -n +2 > out
grep -qxF 'jobs        3000000' out
awk 'NR > 2 {
  getline row < "out"
  split(row, cell)
  soonest = 0
  for (n = 2; n <= NF; n++) soonest += $n
  if (cell[1] != $1 || cell[3] < 0 || cell[2] != soonest + cell[3]) {
    print "wrong row: " row
    exit 1
  }
}' backlog
