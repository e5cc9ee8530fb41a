// Keeps the jobs that aren't ready to run: those yet to arrive, those in input/output, and those
// that have finished.
import /src/rules/rules { Progress }
import ./schedule { Outcome }
import ./workload { Workload, max_time }

// A job in one of its computation bursts.
pub data Task {
  job: Size,
  burst: Size,       // an index into the workload's bursts
  left: Int,         // the computation that remains in this burst
  preemptions: Int,  // over all of the job's bursts so far
}

// The time when a job becomes ready.
data Due { time: Int, job: Size }

// Jobs that become ready together go in the workload's order.
fn Due.is_before(self, other: Due) -> Bool {
  @time < other.time or (@time == other.time and @job < other.job)
}

data Blocked { due: Due, task: Task }

fn returns_first(a: Blocked, b: Blocked) -> Bool { a.due.is_before(b.due) }

pub type Calendar {
  arrivals: List<Due>,  // The next one is last.
  blocked: Heap<Blocked>,
  outcomes: List<Outcome>,
}
  claim every later in 0..@arrivals.size {
    every sooner in later + 1..@arrivals.size { @arrivals[sooner].is_before(@arrivals[later]) }
  }
  claim is_heap(@blocked.items(), returns_first)

// Whether a job in the calendar becomes ready before `time`.
pub spec fn Calendar.has_job_due_before(self, time: Int) -> Bool {
  (any due in @arrivals { due.time < time }) or any job in @blocked.items() { job.due.time < time }
}

// Whether the task is as far on as the rules have its job.
pub spec fn Task.matches(self, workload: Workload, jobs: [Progress]) -> Bool {
  @job < min(jobs.size, workload.jobs.size)
    and @burst == workload.jobs[@job].first_burst + jobs[@job].burst
    and @left == jobs[@job].left
    and @preemptions == jobs[@job].preemptions
}

spec fn Due.matches(self, jobs: [Progress]) -> Bool {
  @job < jobs.size and jobs[@job].place is :away and jobs[@job].since == @time
}

spec fn Calendar.count(self, job: Int) -> Int {
  @arrivals.count(due => due.job == job) + @blocked.items().count(away => away.due.job == job)
}

// Whether it has each job that the rules have away, once, and the outcomes of the finished ones.
pub spec fn Calendar.matches(self, workload: Workload, jobs: [Progress]) -> Bool {
  jobs.size == workload.jobs.size
    and jobs.size == @outcomes.size
    and (every at, job in jobs {
      @count(at) == if job.place is :away { 1 } else { 0 }
    })
    and (every due in @arrivals {
      due.matches(jobs) and jobs[due.job].burst == 0 and jobs[due.job].preemptions == 0
    })
    and (every away in @blocked.items() {
      away.due.matches(jobs) and away.task.job == away.due.job and away.task.matches(workload, jobs)
    })
    and every at, job in jobs { job.place is not :finished or @outcomes[at].matches(job) }
}

pub fn Calendar.new(workload: Workload) -> Calendar {
  claim result.matches(workload, workload.plan().start().jobs)

  var arrivals =
    List.filled_by(workload.jobs.size, job => Due { time: workload.jobs[job].arrival, job })

  arrivals.sort_by_int(due => due.time)
  arrivals.reverse()
  unfinished = Outcome { completion: 0, waiting: 0, preemptions: 0 }
  Calendar { arrivals, blocked: Heap(), outcomes: List.filled(workload.jobs.size, unfinished) }
}

fn Calendar.next_is_arrival(self) -> Bool {
  arrival = @arrivals.last() else return false
  blocked = @blocked.peek() else return true
  arrival.is_before(blocked.due)
}

// The time of the next arrival or return from input/output, if any is left.
pub fn Calendar.next_time(self) -> Int? {
  claim if result is some(time) {
    not @has_job_due_before(time) and @has_job_due_before(time + 1)
  }

  claim (result is none) == (@arrivals.size == 0 and @blocked.size == 0)

  if @next_is_arrival() { @arrivals.last()?.time } else { @blocked.peek()?.due.time }
}

pub fn Calendar.has_job_due_by(self, time: Int) -> Bool {
  @next_time() is some(due) and due <= time
}

// Removes the job that becomes ready at `next_time`.
pub fn Calendar.take_next(edit self, workload: Workload, jobs: ProofOnly<List<Progress>>) -> Task {
  spec plan = workload.plan()
  proved require @matches(workload, jobs) and rules.first_due(jobs) is not none
  proved require every at, job in plan.jobs { jobs[at].adds_up(job, plan.quantum) }
  claim rules.first_due(jobs) == result.job and result.matches(workload, jobs)
  claim @matches(workload, jobs.with_item_at(result.job, Progress {
    ..jobs[result.job],
    place: :ready,
  }))

  proof finds_first_due(self, workload, jobs)
  if @next_is_arrival() {
    arrival = @arrivals.pop() else panic("an arrival is next")
    burst = workload.jobs[arrival.job].first_burst
    return Task { job: arrival.job, burst, left: workload.bursts[burst], preemptions: 0 }
  }

  blocked = @blocked.pop(returns_first) else panic("a job is due")
  blocked.task
}

// Takes back a task whose burst ended at `now`. Its job starts input/output, or has finished.
pub fn Calendar.end_burst(
  edit self,
  workload: Workload,
  task: Task,
  now: Int,
  jobs: ProofOnly<List<Progress>>,
) {
  spec plan = workload.plan()
  spec before = jobs[task.job]
  spec after = before.after_turn(plan.jobs[task.job], now - before.left, now, false)
  require task.left == 0
  proved require @matches(workload, jobs) and task.job < jobs.size and before.place is :ready
  proved require task.burst == workload.jobs[task.job].first_burst + before.burst
  proved require task.preemptions == before.preemptions
  proved require before.adds_up(plan.jobs[task.job], plan.quantum)
    and after.adds_up(plan.jobs[task.job], plan.quantum)
  proved require 0 <= now and after.since <= max_time
  claim @matches(workload, jobs.with_item_at(task.job, after))
  claim never panics

  job = workload.jobs[task.job]
  if task.burst == job.last_burst {
    // From its arrival on, a job is always running, in input/output or waiting.
    prove workload.bursts_of(job).sum() == plan.jobs[task.job].bursts.sum()
    prove job.arrival + workload.bursts_of(job).sum() <= now
    waiting = now - job.arrival - workload.bursts_of(job).sum()
    @outcomes[task.job] = Outcome { completion: now, waiting, preemptions: task.preemptions }
    return
  }

  prove after.since == now + workload.bursts[task.burst + 1]
  due = Due { time: now + workload.bursts[task.burst + 1], job: task.job }
  burst = task.burst + 2
  @blocked.push(
    Blocked { due, task: Task { ..task, burst, left: workload.bursts[burst] } },
    returns_first,
  )
}

// Each job's outcome, in the workload's order, once they have all finished.
pub fn Calendar.into_outcomes(take self) -> List<Outcome> { take @outcomes }

// The calendar's next job is the one that the rules admit next.
pub proof fn finds_first_due(calendar: Calendar, workload: Workload, jobs: [Progress]) {
  require calendar.matches(workload, jobs)
  claim calendar.next_time() == rules.first_due(jobs).map(first => jobs[first].since)
  claim if rules.first_due(jobs) is some(first) {
    if calendar.next_is_arrival() {
      calendar.arrivals[calendar.arrivals.size - 1].job == first
    } else {
      calendar.blocked.size > 0 and calendar.blocked.items()[0].due.job == first
    }
  }

  if rules.first_due(jobs) is some(first) {
    prove (any due in calendar.arrivals { due.job == first })
      or any away in calendar.blocked.items() { away.due.job == first }
  }
}

// The calendar has nothing to do with jobs that are ready.
pub proof fn ignores_ready(
  calendar: Calendar,
  workload: Workload,
  jobs: [Progress],
  later: [Progress],
) {
  require calendar.matches(workload, jobs), later.size == jobs.size
  require every at, job in jobs {
    later[at] == job or (job.place is :ready and later[at].place is :ready)
  }

  claim calendar.matches(workload, later)
}
