// Round-robin scheduling, one quantum at a time. It follows rules.stet step by step.
import /src/common/calendar { Calendar, Task, finds_first_due }
import /src/common/schedule { Schedule, Usage }
import /src/common/workload { Workload, max_time }
import /src/rules/rules { State }

// What the processor has done since the first arrival.
data Processor {
  now: Int,
  running: Int = 0,
  switching: Int = 0,
  idle: Int = 0,
  is_loaded: Bool = false,  // The job at the front of the queue is already switched in.
}

// `calendar` and `ready` are only there to prove that no job is ready meanwhile.
inline fn Processor.idle_until(edit self, time: Int, calendar: Calendar, ready: Deque<Task>) {
  proved require ready.size == 0 and not calendar.has_job_due_before(time)

  if time > @now {
    @idle += time - @now
    @now = time
  }
}

inline fn Processor.run(edit self, switching: Int, running: Int) {
  @switching += switching
  @running += running
  @now += switching + running
}

spec fn Processor.matches(self, state: State) -> Bool {
  @now == state.now
    and @running == state.running
    and @switching == state.switching
    and @idle == state.idle
    and @is_loaded == state.is_loaded
}

pub fn simulate(workload: Workload) -> Schedule {
  spec plan = workload.plan()
  claim result.follows_rules(plan)
  claim never panics
  claim terminates

  var calendar = Calendar(workload), ready = Deque<Task>()
  start = calendar.next_time() else 0
  var processor = Processor { now: start }
  spec var state = plan.start()
  proof {
    rules.start_is_sound(plan)
    rules.leads_by(plan, state, rules.Steps { count: 0 })
    finds_first_due(calendar, workload, state.jobs)
  }

  loop {
    invariant plan.start().leads_to(plan, state) and state.is_sound(plan)
    invariant processor.matches(state) and calendar.matches(workload, state.jobs)
    invariant ready.size == state.queue.size and every at, task in ready.items() {
      task.job == state.queue[at] and task.matches(workload, state.jobs)
    }

    decreases state.work_left(plan)

    // Each pass takes one step of the rules.
    spec before = state
    proof {
      finds_first_due(calendar, workload, state.jobs)
      rules.leads_on(plan, plan.start(), state)
      rules.step_is_sound(plan, state)
      rules.step_makes_progress(plan, state)
      rules.stays_within(plan, max_time, state)
      rules.stays_within(plan, max_time, state.step(plan))
      rules.turn_is_within(plan, max_time, state)
      unfold state.step(plan)
    }

    prove 0 <= processor.running + processor.switching + processor.idle <= processor.now <= max_time
    prove processor.running >= 0 and processor.switching >= 0 and processor.idle >= 0
    if ready.is_empty() {
      time = calendar.next_time() else break
      processor.idle_until(time, calendar, ready)
      ready.push_back(calendar.take_next(workload, proof_only(before.jobs)))
      spec state = state.step(plan)
      continue
    }

    spec state = state.step(plan)
    switching = if processor.is_loaded { 0 } else { workload.switch_cost }
    slice = min(ready[0].left, workload.quantum)
    prove processor.now + switching + slice == before.turn_end(plan)
      and before.turn_end(plan) <= max_time
    prove slice >= 0 and 0 <= ready[0].preemptions <= max_time

    // A job that's ready by the end of this turn queues ahead of the one that the turn preempts.
    if calendar.has_job_due_by(processor.now + switching + slice) {
      ready.push_back(calendar.take_next(workload, proof_only(before.jobs)))
      continue
    }

    prove state == before.turn(plan)
    var task = ready.pop_front() else panic("the queue isn't empty")
    processor.run(switching, slice)
    task.left -= slice
    processor.is_loaded = task.left > 0 and ready.is_empty()
    if task.left == 0 {
      calendar.end_burst(workload, task, processor.now, proof_only(before.jobs))
    } else {
      if not ready.is_empty() { task.preemptions += 1 }
      ready.push_back(task)
    }
  }

  proof {
    rules.has_an_end(plan)
    rules.has_one_end(plan, state, plan.end())
    rules.time_adds_up(plan)
  }

  Processor { now, running, switching, idle, .. } = processor
  usage = Usage { processors: 1, start, end: now, running, switching, idle }
  Schedule { outcomes: calendar.into_outcomes(), usage }
}
