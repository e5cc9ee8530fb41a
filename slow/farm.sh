#!/bin/sh
# Checks that one core and all of them print the same for each build farm log at full size:
#
#     PROGRAM=out/rrbatch slow/farm.sh
set -eu

folder=$(mktemp -d)
trap 'rm -r "$folder"' EXIT

for load in builds backlog short; do
  awk -v load=$load -v jobs=3000000 -f "$(dirname "$0")/../bench/farm.awk" > "$folder/jobs"
  "$PROGRAM" "$folder/jobs" > "$folder/out"
  STET_CORES=1 "$PROGRAM" - < "$folder/jobs" | cmp - "$folder/out"
done
