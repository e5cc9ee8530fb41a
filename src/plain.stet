// Round-robin scheduling, one quantum at a time. This defines what the tool's answers are.
import ./calendar { Calendar, Outcome, Task }
import ./workload { Workload }

// What the processor has done since the first arrival.
pub data Processor {
  now: Int,
  running: Int = 0,
  switching: Int = 0,
  idle: Int = 0,
  is_loaded: Bool = false,  // The job at the front of the queue is already switched in.
}

pub data Schedule { outcomes: List<Outcome>, processor: Processor }

// Each caller has to prove that no job is ready meanwhile, which is what the last two are for.
pub fn Processor.idle_until(edit self, time: Int, calendar: Calendar, queue_size: Size) {
  proved require queue_size == 0 and not calendar.has_job_due_before(time)

  if time > @now {
    @idle += time - @now
    @now = time
  }
}

pub fn Processor.run(edit self, switching: Int, running: Int) {
  @switching += switching
  @running += running
  @now += switching + running
}

// One job's time on the processor.
data Stint { job: Size, length: Int }

spec fn run_time(stints: [Stint], job: Int) -> Int {
  stints.sum(stint => if stint.job == job { stint.length } else { 0 })
}

// Does nothing, but its caller has to prove that each job ran for the sum of its computation
// bursts.
fn each_job_has_run(workload: Workload, stints: ProofOnly<List<Stint>>, processor: Processor) {
  proved require processor.running == stints.sum(stint => stint.length)
  proved require every job in 0..workload.jobs.size {
    run_time(stints, job) == workload.computation(workload.jobs[job])
  }
}

pub fn simulate(workload: Workload) -> Schedule {
  var calendar = Calendar(workload), ready = Deque<Task>()
  var processor = Processor { now: calendar.next_time() else 0 }
  spec var stints = List<Stint>()
  loop {
    invariant processor.running == stints.sum(stint => stint.length)
    invariant every job in 0..workload.jobs.size {
      run_time(stints, job)
          + ready.items().sum(task => task.owed(workload, job))
          + calendar.owed(workload, job)
        == workload.computation(workload.jobs[job])
    }

    if ready.is_empty() {
      time = calendar.next_time() else break
      processor.idle_until(time, calendar, ready.size)
      ready.push_back(calendar.take_next(workload))
      continue
    }

    switching = if processor.is_loaded { 0 } else { workload.switch_cost }
    slice = min(ready[0].left, workload.quantum)

    // A job that's ready by the end of this turn queues ahead of the one that the turn preempts.
    if calendar.has_job_due_by(processor.now + switching + slice) {
      ready.push_back(calendar.take_next(workload))
      continue
    }

    var task = ready.pop_front() else panic("the queue isn't empty")
    processor.run(switching, slice)
    spec stints = stints + [Stint { job: task.job, length: slice }]
    task.left -= slice
    processor.is_loaded = task.left > 0 and ready.is_empty()
    if task.left == 0 {
      calendar.end_burst(workload, task, processor.now)
    } else {
      if not ready.is_empty() { task.preemptions += 1 }
      ready.push_back(task)
    }
  }

  each_job_has_run(workload, proof_only(stints), processor)
  Schedule { outcomes: calendar.into_outcomes(), processor }
}
