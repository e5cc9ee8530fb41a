#!/usr/bin/env bash
# Times the built program, $PROGRAM, on farms that are just full, where the queue keeps starting and
# emptying. Batching should take at most about twice as long as stepping.
set -eu

# The number of jobs, the bursts in each, the length of input/output and the longest burst.
workers() {
  awk -v jobs="$1" -v bursts="$2" -v io="$3" -v longest="$4" 'BEGIN {
    x = 1
    for (job = 1; job <= jobs; job++) {
      printf "w%d 0 50000", job
      for (n = 1; n < bursts; n++) { x = x * 16807 % 2147483647; printf " %d %d", io, x % longest }
      print ""
    }
  }'
}

# Saves the output in the file $1, and prints the seconds of processor time. That's the better of two
# runs, since other scripts share the machine.
seconds() {
  local out=$1 TIMEFORMAT=%U
  shift
  for _ in 1 2; do { time "$PROGRAM" "$@" > "$out" 2>&1; } 2>&1; done | sort -n | sed -n 1p
}

# The processors, the quantum and the switch, and then the arguments of `workers`.
expect_quick() {
  { printf 'quantum %s\nswitch %s\n' "$2" "$3"; workers "${@:4}"; } > jobs
  plain=$(seconds expected --plain --processors "$1" jobs)
  batched=$(seconds out --processors "$1" jobs)
  cmp out expected

  echo 'long 0 1000000000000000' >> jobs
  with_long=$(seconds out --processors "$1" jobs)
  grep -Eq '^long +100000[0-9]{10} ' out

  echo "$*: $plain s plain, $batched s batched, $with_long s with a long job"
  awk "BEGIN { limit = 2.5 * $plain + 0.05; exit !($batched <= limit && $with_long <= limit) }"
}

expect_quick 256 10000 50 257 4000 50 100000
expect_quick 1024 10000 50 1025 1000 50 100000
expect_quick 4096 10000 50 4100 150 50 100000

# Bursts of about 1, 5 and 50 quanta, with enough jobs to make up for those in input/output. Each log
# has about half a million turns.
for processors in 8 512 4096; do
  for longest in 20000 100000 1000000; do
    for io in 1 500 20000; do
      jobs=$((processors + processors * 2 * io / longest + 1))
      expect_quick $processors 10000 50 $jobs $((2 + 10 ** 10 / (jobs * longest))) $io $longest
    done
  done
done

# A switch may be free, or take many quanta.
expect_quick 1024 10000 0 1025 200 50 100000
expect_quick 1024 100 100000 1025 200 100 300
