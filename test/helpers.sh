# What the scripts in this folder share. It has no #! line, so it isn't run as a test.

# Prints a build log, given its load and its number of jobs. bench/build_log.awk lists the loads.
build_log() { awk -v load="$1" -v jobs="$2" -f "$(dirname "$0")/../bench/build_log.awk"; }

# The same, with a longer quantum that makes it short enough to step through.
steppable_log() { build_log "$@" | sed '1s/.*/quantum 1000000/'; }

# Prints $1 groups of $2 identical jobs, which all arrive together. The nth group's burst is n followed
# by the zeros in $3.
stairs() {
  awk -v groups="$1" -v copies="$2" -v line="j%d 0 %d$3" 'BEGIN {
    print "quantum 10\nswitch 1"
    for (n = 1; n <= groups; n++) for (copy = 0; copy < copies; copy++) printf line "\n", n, n
  }'
}

# Prints $1 jobs with input/output, in no order of arrival, that are just short enough to step through.
mixed() {
  awk -v jobs="$1" 'BEGIN {
    srand(1)
    print "quantum 10\nswitch 1"
    for (n = 1; n <= jobs; n++) {
      printf "j%d %d %d %d %d\n", n, rand() * jobs * 1000, rand() * 5000, rand() * 1e6, rand() * 50
    }
  }'
}

fail() {
  echo "$*"
  exit 1
}

# Runs a command, saves what it prints in the files out and err, and checks its exit code.
expect_exit() {
  expected_code=$1
  shift
  code=0
  "$@" > out 2> err || code=$?
  [ "$code" = "$expected_code" ] ||
    fail "$*: expected exit code $expected_code, but got $code: $(cat err)"
}

# Checks that a command refuses its file with a message that begins with $1, and has no output.
expect_refused() {
  message=$1
  shift
  expect_exit 1 "$@"
  [ ! -s out ] || fail "$*: expected no output"
  grep -q "^rrbatch: $message" err || fail "$*: expected '$message', but got: $(cat err)"
}
