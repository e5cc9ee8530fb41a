# Prints a log of build jobs, with times in microseconds:
#
#     awk -v load=builds -v jobs=3000000 -f bench/build_log.awk > builds.jobs
#
# builds   Jobs arrive in builds of about 200, which keep the processor about 90% busy.
# backlog  Nearly all the jobs are ready together.
# short    Bursts of about one quantum arrive 5% faster than they can be served.

# Each order of magnitude from `low` to `high` is as likely as any other.
function spread(low, high) { return int(low * exp(rand() * log(high / low))) }

function random_gap(mean) { return -log(1 - rand()) * mean }

BEGIN {
  srand(1)
  print "quantum 10000\nswitch 50"
  now = 1767225600000000
  mean_job = 3 * (load == "short" ? 10075 : 1.005 * 3e8 / log(3e4))
  for (n = 1; n <= jobs; n++) {
    if (load == "builds" && --left_in_build <= 0) {
      left_in_build = 100 + int(rand() * 201)
      now += random_gap(200 * mean_job / 0.9)
    }

    now += load == "short" ? random_gap(mean_job / 1.05) : rand() * 2000
    printf "build-%d %.0f", n, now
    for (left = 1 + int(rand() * 5); left > 0; left--) {
      printf " %d", load == "short" ? 5000 + rand() * 10000 : spread(1e4, 3e8)
      if (left > 1) printf " %d", spread(1e3, 1e7)
    }

    print ""
  }
}
