// The mean and the longest of the jobs' waiting and turnaround times.
import ./calendar { Outcome }
import ./workload { Time, Workload }

// Sums up one time for each job. A few long times are enough for the total to overflow an Int.
pub data Times { count: Size = 0, total: i128 = 0, longest: Time = 0 }

fn Times.of_one(time: Time) -> Times { Times { count: 1, total: time, longest: time } }

fn Times.plus(self, other: Times) -> Times {
  Times {
    count: @count + other.count,
    total: @total + other.total,
    longest: max(@longest, other.longest),
  }
}

// A float would lose the last digits of a long time, and round some exact halves down.
pub fn Times.mean_in_hundredths(self) -> i128? { (100 * @total).div_round(@count, :half_up) }

pub data Stats { waiting: Times = Times {}, turnaround: Times = Times {} }

// The figures for these jobs and some others together.
pub fn Stats.plus(self, other: Stats) -> Stats {
  Stats { waiting: @waiting.plus(other.waiting), turnaround: @turnaround.plus(other.turnaround) }
}

pub fn Stats.of(arrivals: [Int], outcomes: [Outcome]) -> Stats {
  require arrivals.size == outcomes.size

  var stats = Stats {}
  for at, job in outcomes {
    stats.waiting = stats.waiting.plus(Times.of_one(job.waiting))
    stats.turnaround = stats.turnaround.plus(Times.of_one(job.completion - arrivals[at]))
  }

  stats
}

pub fn Stats.of_workload(workload: Workload, outcomes: [Outcome]) -> Stats {
  Stats.of(workload.jobs.map(job => Int(job.arrival)), outcomes)
}
