// The mean and the longest of the jobs' waiting and turnaround times.
import /src/common/schedule { Outcome }
import /src/common/workload { Time, Workload }
import /src/rules/rules { Plan, Progress }
import ./figure { Figure }

// Sums up one time for each job. A few long times are enough for the total to overflow an Int.
pub data Times { count: Size = 0, total: i128 = 0, longest: Time = 0 }

pub spec fn Times.are_of(self, times: [Int]) -> Bool {
  @count == times.size
    and @total == times.sum()
    and (every time in times { 0 <= time <= @longest })
    and if times.size == 0 { @longest == 0 } else { times.has(@longest) }
}

fn Times.of_one(time: Time) -> Times { Times { count: 1, total: time, longest: time } }

fn Times.plus(self, other: Times) -> Times {
  Times {
    count: @count + other.count,
    total: @total + other.total,
    longest: max(@longest, other.longest),
  }
}

pub fn Times.mean(self) -> Figure? {
  claim (result is none) == (@count == 0)
  claim if result is some(mean) { mean.places == 2 and mean.is_nearest(@total, @count) }

  Figure.of(@total, @count, 2)
}

pub data Stats { waiting: Times = Times {}, turnaround: Times = Times {} }

// Whether they're the figures for the plan's jobs from `first` up to `end`, which finish as `jobs`.
pub spec fn Stats.are_of_part(self, plan: Plan, jobs: [Progress], first: Int, end: Int) -> Bool {
  0 <= first <= end <= jobs.size
    and jobs.size == plan.jobs.size
    and @waiting.are_of(jobs.map(job => job.waiting)[first..end])
    and @turnaround.are_of(turnarounds(plan, jobs)[first..end])
}

pub spec fn Stats.are_of(self, plan: Plan, jobs: [Progress]) -> Bool {
  @are_of_part(plan, jobs, 0, jobs.size)
}

spec fn turnarounds(plan: Plan, jobs: [Progress]) -> [Int] {
  range_list(0, min(jobs.size, plan.jobs.size)).map(at => jobs[at].since - plan.jobs[at].arrival)
}

// The figures for these jobs and some others together.
pub fn Stats.plus(self, other: Stats) -> Stats {
  Stats { waiting: @waiting.plus(other.waiting), turnaround: @turnaround.plus(other.turnaround) }
}

pub fn Stats.of(arrivals: [Int], outcomes: [Outcome]) -> Stats {
  require arrivals.size == outcomes.size

  spec waiting = outcomes.map(job => job.waiting)
  spec turnaround = range_list(0, outcomes.size).map(at => outcomes[at].completion - arrivals[at])
  claim result.waiting.are_of(waiting) and result.turnaround.are_of(turnaround)

  var stats = Stats {}
  for at, job in outcomes {
    invariant stats.waiting.are_of(waiting[..at]) and stats.turnaround.are_of(turnaround[..at])

    stats.waiting = stats.waiting.plus(Times.of_one(job.waiting))
    stats.turnaround = stats.turnaround.plus(Times.of_one(job.completion - arrivals[at]))
  }

  stats
}

pub fn Stats.of_workload(workload: Workload, outcomes: [Outcome]) -> Stats {
  claim every jobs: List<Progress> {
    if jobs.size == outcomes.size and every at, job in outcomes { job.matches(jobs[at]) } {
      result.are_of(workload.plan(), jobs)
    }
  }

  Stats.of(workload.jobs.map(job => Int(job.arrival)), outcomes)
}

// A schedule has only one set of figures, so it doesn't matter how they were summed up.
pub proof fn are_unique(plan: Plan, jobs: [Progress], one: Stats, other: Stats) {
  require one.are_of(plan, jobs), other.are_of(plan, jobs)
  claim one == other
}

// Rounding never makes a mean negative, or longer than the longest time.
pub proof fn mean_is_within(times: [Int], summed: Times) {
  require summed.are_of(times)
  claim if summed.mean() is some(mean) { 0 <= mean.units <= 100 * summed.longest }
}
