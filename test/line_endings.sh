#!/bin/sh
# Gives the built program, $PROGRAM, carriage returns in a log that's read in many pieces.
set -eu
. "$(dirname "$0")/helpers.sh"

build_log short 200000 > unix
awk '{ printf "%s\r\n", $0 }' unix > windows

"$PROGRAM" unix > expected
for flag in "" --plain; do
  "$PROGRAM" $flag windows | cmp - expected
  cat windows | "$PROGRAM" $flag - | cmp - expected
done

from_pipe() { cat stray | "$@" -; }

# A comment on one line would hide the next. The file also ends with a mistake of another kind.
for line in 1 3 100000 200001; do
  awk -v line=$line '{ printf "%s%s", $0, NR == line ? " # note\r" : "\n" } END { print "x" }' unix > stray
  refusal="line $line: stray carriage return"
  for flag in "" --plain --time; do
    expect_refused "$refusal" "$PROGRAM" $flag stray
    expect_refused "$refusal" from_pipe "$PROGRAM" $flag
  done

  expect_refused "$refusal" env STET_CORES=1 "$PROGRAM" stray
  expect_refused "$refusal" from_pipe env STET_CORES=1 "$PROGRAM"
done
