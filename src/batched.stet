// Round-robin scheduling that goes from each event straight to the next. An event is an arrival,
// the end of a burst or a return from input/output, and all the turns between two are one batch.
part proofs/batched

import ./calendar { Calendar, Task }
import ./plain { Processor, Schedule }
import ./queue_model { Queued, after_turns, queued, turns_alone }
import ./ring { Ring }
import ./workload { Workload }

// How many of the next `full_turns` turns end before a job is due, if the first of them ends at
// `first_end` and each later one takes `period`.
fn batch_size(full_turns: Int, due: Int?, first_end: Int, period: Int) -> Int {
  proved require full_turns > 0 and period > 0
  proved require if due is some(time) { first_end < time }

  // A batch skips no event, and one more turn would have an event in it.
  claim 1 <= result <= full_turns
  claim if due is some(time) { first_end + (result - 1) * period < time }
  claim result == full_turns or (due is some(time) and time <= first_end + result * period)

  time = due else return full_turns
  min(full_turns, 1 + (time - first_end - 1) / period)
}

pub fn simulate(workload: Workload) -> Schedule {
  claim if plain.simulate(workload) returns expected { result == expected }

  quantum = workload.quantum
  var calendar = Calendar(workload), ready = Ring(quantum)
  var processor = Processor { now: calendar.next_time() else 0 }

  // The proof follows the plain loop, and counts the passes that it would have made by now.
  spec var passes = 0
  spec plain_ends = plain.simulate(workload) returns _
  loop {
    invariant passes >= 0 and ready.quantum == quantum
    invariant if plain_ends { plain.simulate.given(workload).reaches(passes) }
    invariant if plain_ends {
      processor == plain.simulate.given(workload).after(passes).processor
    }

    invariant if plain_ends {
      identical(calendar, plain.simulate.given(workload).after(passes).calendar)
    }

    invariant if plain_ends {
      ready.items() == queue_in(plain.simulate.given(workload).after(passes).ready)
    }

    if ready.size() == 0 {
      time = calendar.next_time() else break
      processor.idle_until(time, calendar, ready.size())
      ready.push_back(calendar.take_next(workload))
      spec passes += 1
      continue
    }

    full_turns = ready.full_turns()
    ending: Task? = if full_turns == 0 { ready.front() } else { none }
    switching = if processor.is_loaded { 0 } else { workload.switch_cost }
    slice = ending?.left else quantum

    // The plain loop is about to give the same task the same slice.
    prove after_turns(ready.items(), quantum, 0)[0] == ready.items()[0]
    prove slice == min(ready.items()[0].left, quantum)
    prove if plain_ends {
      queued(plain.simulate.given(workload).after(passes).ready[0]) == ready.items()[0]
    }

    first_end = processor.now + switching + slice
    if calendar.has_job_due_by(first_end) {
      ready.push_back(calendar.take_next(workload))
      spec passes += 1
      continue
    }

    if ending is some(task) {
      calendar.prefetch_burst_end(workload, task)
      ready.drop_front()
      processor.run(switching, slice)
      processor.is_loaded = false
      calendar.end_burst(workload, Task { ..task, left: 0 }, processor.now)
      spec passes += 1
      continue
    }

    is_alone = ready.size() == 1
    later_switching = if is_alone { 0 } else { workload.switch_cost }
    turns = batch_size(full_turns, calendar.next_time(), first_end, later_switching + quantum)
    proof if plain_ends {
      quiet_turns(workload, passes, turns, calendar, ready.items(), processor)
    }

    proof if is_alone { turns_alone(ready.items(), quantum, turns) }
    spec passes += turns
    if is_alone {
      // It keeps the processor, so these turns aren't preemptions.
      task = ready.front()
      ready.drop_front()
      ready.push_back(Task { ..task, left: task.left - turns * quantum })
    } else {
      ready.rotate(turns)
    }

    processor.run(switching + (turns - 1) * later_switching, turns * quantum)
    processor.is_loaded = is_alone
  }

  Schedule { outcomes: calendar.into_outcomes(), processor }
}
