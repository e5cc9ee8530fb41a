import random
import /src/common/samples { any_time }
import /src/common/workload { max_time }

// The figure is the nearest to the exact quotient that has as many places, or the higher of two.
fn expect_nearest(figure: Str, dividend: i128, divisor: i128) {
  units = i128.parse(figure.replace(".", ""))
  var scaled = dividend
  for _ in 0..(figure.cut('.').1 else "").size { scaled *= 10 }
  expect (2 * units - 1) * divisor <= 2 * scaled < (2 * units + 1) * divisor
}

fn expect_exact_figures(jobs: Size, usage: Usage) {
  lines = summary(jobs, usage).lines().last_items(4).map(line => "{line}")
  for at, time in [i128(usage.running), i128(usage.switching), usage.idle] {
    share = (lines[at].cut('(').1 else "").trim_suffix("%)")
    expect share.cut('.').1?.size == 1
    expect_nearest(share, 100 * time, i128(usage.end - usage.start) * usage.processors)
  }

  expect_nearest(lines[3].words().list()[1], jobs, usage.end - usage.start)
}

// A random time is hardly ever near a half, so these two aim at one.
test "a percentage is the nearest to the exact share, at any size" (seed: u64) {
  var rng = random.new(seed)
  processors = [1, 2, 1 + rng.below(4096), 4096][rng.below(4)]
  elapsed = 2000 * (1 + any_time(edit rng) / 2001) + rng.below(2)
  capacity = i128(elapsed) * processors
  for halves in 1..2000 by 2 {
    running = capacity * halves / 2000 + rng.below(3) - 1
    if running > max_time { break }

    switching = rng.below(1 + Int(min(capacity, i128(max_time)) - running))
    idle = capacity - running - switching
    expect_exact_figures(1, Usage.of_farm(processors, 7, 7 + elapsed, switching, idle))
  }
}

test "the throughput is the nearest to the exact rate, at any size" (seed: u64) {
  var rng = random.new(seed)
  halves = 2001 + 2 * rng.below(9000)
  jobs = [1 + rng.below(10), 1 + rng.below(100_000_000), halves][rng.below(3)]
  var scaled = i128(2 * jobs)
  while scaled / halves < max_time {
    near = Int(scaled / halves)
    for elapsed in max(near - 1, 1)..=near + 1 {
      expect_exact_figures(jobs, Usage.of_farm(1, 0, elapsed, 0, 0))
    }

    scaled *= 10
  }
}
