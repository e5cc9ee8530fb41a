import /src/common/workload { max_time }

// Each job is its arrival, completion and waiting time.
fn stats_of(jobs: [(Int, Int, Int)]) -> Stats {
  outcomes = jobs.map(job => Outcome { completion: job.1, waiting: job.2, preemptions: 0 })
  Stats.of(jobs.map(job => job.0), outcomes)
}

// In hundredths.
fn mean(total: i128, count: Size) -> i128? { Times { count, total }.mean()?.units }

const desk: List<(Int, Int, Int)> = [(0, 56, 32), (1, 58, 12), (3, 51, 28)]

test "the longest wait and the longest turnaround may be different jobs'" {
  expect stats_of(desk) == Stats {
    waiting: Times { count: 3, total: 72, longest: 32 },
    turnaround: Times { count: 3, total: 161, longest: 57 },
  }
}

test "jobs can be summed up in parts, even empty ones" {
  cut = each(0..=desk.size)
  expect stats_of(desk[..cut]).plus(stats_of(desk[cut..])) == stats_of(desk)
}

test "a job counts even if its times are 0" {
  expect stats_of([(5, 5, 0), (5, 8, 1)]).waiting.mean()?.units == 50
}

test "a mean is rounded to the nearest hundredth, and an exact half goes up" {
  expect mean(1, 3) == 33 and mean(2, 3) == 67
  expect mean(1, 8) == 13 and mean(201, 200) == 101
  expect mean(1, 200) == 1 and mean(1, 201) == 0
}

test "no jobs have no mean" { expect stats_of([]).waiting.mean() is none }

test "a mean is exact when the total is too large for an Int" {
  stats = stats_of([(0, max_time, 0), (0, max_time, 0), (1, max_time, 0)])
  expect stats.turnaround.mean()?.units == 100 * i128(max_time) - 33
}
