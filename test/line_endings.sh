#!/bin/sh
# Gives the built program, $PROGRAM, carriage returns in a log that's read in many pieces.
set -eu

awk -v load=short -v jobs=200000 -f "$(dirname "$0")/../bench/build_log.awk" > unix
awk '{ printf "%s\r\n", $0 }' unix > windows

"$PROGRAM" unix > expected
for flag in "" --plain; do
  "$PROGRAM" $flag windows | cmp - expected
  cat windows | "$PROGRAM" $flag - | cmp - expected
done

expect_refused() {
  code=0
  "$@" > out 2> err || code=$?
  if [ "$code" != 1 ] || [ -s out ] || ! grep -q "^rrbatch: line $line: stray carriage return" err; then
    echo "$*: expected line $line to be refused, but got exit code $code: $(cat err)"
    exit 1
  fi
}

from_pipe() { cat stray | "$@" -; }

# A comment on one line would hide the next. The file also ends with a mistake of another kind.
for line in 1 3 100000 200001; do
  awk -v line=$line '{ printf "%s%s", $0, NR == line ? " # note\r" : "\n" } END { print "x" }' unix > stray
  for flag in "" --plain --time; do
    expect_refused "$PROGRAM" $flag stray
    expect_refused from_pipe "$PROGRAM" $flag
  done

  expect_refused env STET_CORES=1 "$PROGRAM" stray
  expect_refused from_pipe env STET_CORES=1 "$PROGRAM"
done
