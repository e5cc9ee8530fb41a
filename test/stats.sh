#!/bin/sh
# Checks --stats in the built program, $PROGRAM, on build logs that fill many blocks.
set -eu
. "$(dirname "$0")/helpers.sh"

# Works out the two lines from a log and its table. The totals are too large for awk's numbers, so
# each is kept as its quotient and remainder by the number of jobs.
stats_of() {
  awk -v table="$2" -v jobs="$(($(wc -l < "$1") - 2))" '
    function add(label, time) {
      whole[label] += (time - time % jobs) / jobs
      rest[label] += time % jobs
      if (time > longest[label]) longest[label] = time
    }

    function show(label) {
      hundredths = int((200 * rest[label] + jobs) / (2 * jobs))
      mean = sprintf("%.0f.%02d", whole[label] + int(hundredths / 100), hundredths % 100)
      printf "%-12smean %s, longest %.0f\n", label, mean, longest[label]
    }

    NR > 1 { getline row < table }
    NR > 2 {
      split(row, cell)
      add("waiting", cell[3])
      add("turnaround", cell[2] - $2)
    }

    END { show("waiting"); show("turnaround") }' "$1"
}

expect_stats() {
  log=$1
  shift
  "$PROGRAM" "$@" "$log" > table
  stats_of "$log" table | cat table - > expected
  "$PROGRAM" --stats "$@" "$log" | cmp - expected
  cat "$log" | STET_CORES=1 "$PROGRAM" --stats "$@" - | cmp - expected
}

build_log short 200000 > short
for processors in 1 2 4096; do
  expect_stats short --processors $processors
  "$PROGRAM" --stats --plain --processors $processors short | cmp - expected
done

# The waiting times add up to more than 2^64.
build_log backlog 1000000 > backlog
expect_stats backlog
