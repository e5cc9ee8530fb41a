// Round-robin scheduling that goes from each event straight to the next. An event is an arrival,
// the end of a burst or a return from input/output, and all the turns between two are one batch.
import ./calendar { Calendar, Task }
import ./plain { Processor, Schedule }
import ./ring { Ring }
import ./workload { Workload }

// How many turns end before `due`, if the first ends at `first_end` and each later one takes
// `period`.
fn turns_before(due: Int, first_end: Int, period: Int) -> Int { 1 + (due - first_end - 1) / period }

pub fn simulate(workload: Workload) -> Schedule {
  quantum = workload.quantum
  var calendar = Calendar(workload), ready = Ring(quantum)
  var processor = Processor { now: calendar.next_time() else 0 }
  loop {
    if ready.size() == 0 {
      time = calendar.next_time() else break
      processor.idle_until(time)
      ready.push_back(calendar.take_next(workload))
      continue
    }

    full_turns = ready.full_turns()
    ending: Task? = if full_turns == 0 { ready.front() } else { none }
    switching = if processor.is_loaded { 0 } else { workload.switch_cost }
    slice = ending?.left else quantum
    first_end = processor.now + switching + slice
    if calendar.has_job_due_by(first_end) {
      ready.push_back(calendar.take_next(workload))
      continue
    }

    if ending is some(task) {
      calendar.prefetch_burst_end(workload, task)
      ready.drop_front()
      processor.run(switching, slice)
      processor.is_loaded = false
      calendar.end_burst(workload, Task { ..task, left: 0 }, processor.now)
      continue
    }

    is_alone = ready.size() == 1
    later_switching = if is_alone { 0 } else { workload.switch_cost }
    var turns = full_turns
    if calendar.next_time() is some(due) {
      turns = min(turns, turns_before(due, first_end, later_switching + quantum))
    }

    if is_alone {
      // It keeps the processor, so these turns aren't preemptions.
      task = ready.front()
      ready.drop_front()
      ready.push_back(Task { ..task, left: task.left - turns * quantum })
    } else {
      ready.rotate(turns)
    }

    processor.run(switching + (turns - 1) * later_switching, turns * quantum)
    processor.is_loaded = is_alone
  }

  Schedule { outcomes: calendar.into_outcomes(), processor }
}
