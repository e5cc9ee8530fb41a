#!/bin/sh
# Checks that one core and all of them print the same for each build log at full size, when they
# simulate one processor:
#
#     PROGRAM=out/rrbatch slow/build_logs.sh
set -eu

folder=$(mktemp -d)
trap 'rm -r "$folder"' EXIT

for load in builds backlog short; do
  awk -v load=$load -v jobs=3000000 -f "$(dirname "$0")/../bench/build_log.awk" > "$folder/jobs"
  "$PROGRAM" "$folder/jobs" > "$folder/out"
  STET_CORES=1 "$PROGRAM" - < "$folder/jobs" | cmp - "$folder/out"
done
