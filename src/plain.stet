// Round-robin scheduling, one quantum at a time. This defines what the tool's answers are.
import ./calendar { Calendar, Outcome, Task }
import ./workload { Workload }

// What the processor has done since the first arrival.
pub data Processor {
  now: Int,
  running: Int = 0,
  switching: Int = 0,
  idle: Int = 0,
  is_loaded: Bool = false,  // The job at the front of the queue is already switched in.
}

pub data Schedule { outcomes: List<Outcome>, processor: Processor }

// Each caller has to prove that no job is ready meanwhile, which is what the last two are for.
pub fn Processor.idle_until(edit self, time: Int, calendar: Calendar, queue_size: Size) {
  proved require queue_size == 0 and not calendar.has_job_due_before(time)

  if time > @now {
    @idle += time - @now
    @now = time
  }
}

pub fn Processor.run(edit self, switching: Int, running: Int) {
  @switching += switching
  @running += running
  @now += switching + running
}

pub fn simulate(workload: Workload) -> Schedule {
  var calendar = Calendar(workload), ready = Deque<Task>()
  var processor = Processor { now: calendar.next_time() else 0 }
  loop {
    if ready.is_empty() {
      time = calendar.next_time() else break
      processor.idle_until(time, calendar, ready.size)
      ready.push_back(calendar.take_next(workload))
      continue
    }

    switching = if processor.is_loaded { 0 } else { workload.switch_cost }
    slice = min(ready[0].left, workload.quantum)

    // A job that's ready by the end of this turn queues ahead of the one that the turn preempts.
    if calendar.has_job_due_by(processor.now + switching + slice) {
      ready.push_back(calendar.take_next(workload))
      continue
    }

    var task = ready.pop_front() else panic("the queue isn't empty")
    processor.run(switching, slice)
    task.left -= slice
    processor.is_loaded = task.left > 0 and ready.is_empty()
    if task.left == 0 {
      calendar.end_burst(workload, task, processor.now)
    } else {
      if not ready.is_empty() { task.preemptions += 1 }
      ready.push_back(task)
    }
  }

  Schedule { outcomes: calendar.into_outcomes(), processor }
}
