#!/bin/sh
# Checks that one core and all of them print the same for each build log at full size, when they
# simulate one processor:
#
#     PROGRAM=out/rrbatch slow/build_logs.sh
set -eu
. "$(dirname "$0")/../test/helpers.sh"

folder=$(mktemp -d)
trap 'rm -r "$folder"' EXIT

for load in builds backlog short; do
  build_log $load 3000000 > "$folder/jobs"
  "$PROGRAM" "$folder/jobs" > "$folder/out"
  STET_CORES=1 "$PROGRAM" - < "$folder/jobs" | cmp - "$folder/out"
done
