// Keeps the jobs that aren't ready to run: those yet to arrive, those in input/output, and those
// that have finished.
part proofs/calendar

import ./workload { Workload }

// A job in one of its computation bursts.
pub data Task {
  job: Size,
  burst: Size,       // an index into the workload's bursts
  left: Int,         // the computation that remains in this burst
  preemptions: Int,  // over all of the job's bursts so far
}

pub data Outcome { completion: Int, waiting: Int, preemptions: Int }

// The time when a job becomes ready.
data Due { time: Int, job: Size }

// Jobs that become ready together go in the workload's order.
fn Due.is_before(self, other: Due) -> Bool {
  @time < other.time or (@time == other.time and @job < other.job)
}

data Blocked { due: Due, task: Task }

fn returns_first(a: Blocked, b: Blocked) -> Bool { a.due.is_before(b.due) }

pub type Calendar {
  arrivals: List<Due>,  // The next one is last.
  blocked: Heap<Blocked>,
  outcomes: List<Outcome>,
}
  claim every later in 0..@arrivals.size {
    every sooner in later..@arrivals.size { @arrivals[sooner].time <= @arrivals[later].time }
  }
  claim is_heap(@blocked.items(), returns_first)

// Whether a job in the calendar becomes ready before `time`.
pub spec fn Calendar.has_job_due_before(self, time: Int) -> Bool {
  (any due in @arrivals { due.time < time }) or any job in @blocked.items() { job.due.time < time }
}

// The computation in a job's bursts after this one.
pub spec fn computation_after(workload: Workload, job: Int, burst: Int) -> Int {
  decreases max(workload.bursts.size - burst, 0)

  if not (0 <= job < workload.jobs.size) or burst == workload.jobs[job].last_burst { return 0 }
  if not (0 <= burst < workload.bursts.size - 2) { return 0 }
  workload.bursts[burst + 2] + computation_after(workload, job, burst + 2)
}

// The computation that `job` has yet to get through this task.
pub spec fn Task.owed(self, workload: Workload, job: Int) -> Int {
  if @job == job { @left + computation_after(workload, job, @burst) } else { 0 }
}

spec fn Due.owed(self, workload: Workload, job: Int) -> Int {
  if @job == job and job < workload.jobs.size {
    workload.computation(workload.jobs[job])
  } else {
    0
  }
}

// The computation that `job` has yet to get, if it's in the calendar.
pub spec fn Calendar.owed(self, workload: Workload, job: Int) -> Int {
  @arrivals.sum(due => due.owed(workload, job))
    + @blocked.items().sum(blocked => blocked.task.owed(workload, job))
}

pub fn Calendar.new(workload: Workload) -> Calendar {
  claim every job in 0..workload.jobs.size {
    result.owed(workload, job) == workload.computation(workload.jobs[job])
  }

  var arrivals =
    List.filled_by(workload.jobs.size, job => Due { time: workload.jobs[job].arrival, job })

  arrivals.sort_by_int(due => due.time)
  arrivals.reverse()
  unfinished = Outcome { completion: 0, waiting: 0, preemptions: 0 }
  Calendar { arrivals, blocked: Heap(), outcomes: List.filled(workload.jobs.size, unfinished) }
}

fn Calendar.next_is_arrival(self) -> Bool {
  arrival = @arrivals.last() else return false
  blocked = @blocked.peek() else return true
  arrival.is_before(blocked.due)
}

// The time of the next arrival or return from input/output, if any is left.
pub fn Calendar.next_time(self) -> Int? {
  claim if result is some(time) {
    not @has_job_due_before(time) and @has_job_due_before(time + 1)
  }

  claim (result is none) == (@arrivals.size == 0 and @blocked.size == 0)

  if @next_is_arrival() { @arrivals.last()?.time } else { @blocked.peek()?.due.time }
}

pub fn Calendar.has_job_due_by(self, time: Int) -> Bool {
  @next_time() is some(due) and due <= time
}

// Removes the job that becomes ready at `next_time`.
pub fn Calendar.take_next(edit self, workload: Workload) -> Task {
  claim every job in 0..workload.jobs.size {
    @owed(workload, job) + result.owed(workload, job) == (old self).owed(workload, job)
  }

  if @next_is_arrival() {
    arrival = @arrivals.pop() else panic("an arrival is next")
    burst = workload.jobs[arrival.job].first_burst
    proof all_computation(workload, arrival.job)
    return Task { job: arrival.job, burst, left: workload.bursts[burst], preemptions: 0 }
  }

  blocked = @blocked.pop(returns_first) else panic("a job is due")
  blocked.task
}

// Takes back a task whose burst ended at `now`. Its job starts input/output, or has finished.
pub fn Calendar.end_burst(edit self, workload: Workload, task: Task, now: Int) {
  require task.left == 0
  claim every other in 0..workload.jobs.size {
    @owed(workload, other) == (old self).owed(workload, other) + task.owed(workload, other)
  }

  job = workload.jobs[task.job]
  if task.burst == job.last_burst {
    // From its arrival on, a job is always running, in input/output or waiting.
    waiting = now - job.arrival - workload.bursts_of(job).sum()
    @outcomes[task.job] = Outcome { completion: now, waiting, preemptions: task.preemptions }
    return
  }

  due = Due { time: now + workload.bursts[task.burst + 1], job: task.job }
  burst = task.burst + 2
  @blocked.push(
    Blocked { due, task: Task { ..task, burst, left: workload.bursts[burst] } },
    returns_first,
  )
}

// Each job's outcome, in the workload's order, once they have all finished.
pub fn Calendar.into_outcomes(take self) -> List<Outcome> { take @outcomes }
