#!/bin/sh
# Tests the output and exit codes of the built program, $PROGRAM. It runs in an empty folder.
set -eu
. "$(dirname "$0")/helpers.sh"

expect_text() { grep -qF -- "$2" "$1" || fail "expected '$2' in $1, but got: $(cat "$1")"; }

printf 'quantum 4\nswitch 0\na 0 24\nb 0 3\nc 0 3\n' > in
expect_exit 0 "$PROGRAM" in
expect_text out 'a            30        6            1'
expect_text out 'throughput  0.1000 jobs'

echo 'd 0 -3' >> in
expect_exit 1 "$PROGRAM" in
expect_text err 'line 6'

expect_exit 2 "$PROGRAM" missing
expect_text err 'no such file or folder'

expect_exit 0 "$PROGRAM" --help
expect_text out usage
