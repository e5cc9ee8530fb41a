part of batched

spec fn queue_in(ready: Deque<Task>) -> [Queued] { ready.items().map(task => queued(task)) }

// Each turn begins with a switch, unless its job already has the processor.
spec fn switching_in(turns: Int, workload: Workload, queue_size: Int, is_loaded: Bool) -> Int {
  (if is_loaded { 0 } else { workload.switch_cost })
    + (turns - 1) * if queue_size == 1 { 0 } else { workload.switch_cost }
}

// What some turns of a whole quantum each do to the processor.
spec fn is_after(
  turns: Int,
  workload: Workload,
  queue_size: Int,
  before: Processor,
  after: Processor,
) -> Bool {
  switching = switching_in(turns, workload, queue_size, before.is_loaded)
  after.now == before.now + switching + turns * workload.quantum
    and after.running == before.running + turns * workload.quantum
    and after.switching == before.switching + switching
    and after.idle == before.idle
    and after.is_loaded == (queue_size == 1)
}

// What one pass of the plain loop does, if no job becomes ready and no burst ends in its turn.
proof fn one_quiet_turn(
  workload: Workload,
  passes: Int,
  calendar: Calendar,
  queue: [Queued],
  processor: Processor,
) {
  require plain.simulate(workload) returns _
  require passes >= 0, plain.simulate.given(workload).reaches(passes)
  require identical(calendar, plain.simulate.given(workload).after(passes).calendar)
  require queue == queue_in(plain.simulate.given(workload).after(passes).ready)
  require processor == plain.simulate.given(workload).after(passes).processor
  require queue.size > 0, queue[0].left > workload.quantum
  require if calendar.next_time() is some(due) {
    processor.now + switching_in(1, workload, queue.size, processor.is_loaded) + workload.quantum
      < due
  }

  claim plain.simulate.given(workload).reaches(passes + 1)
  claim identical(plain.simulate.given(workload).after(passes + 1).calendar, calendar)
  claim queue_in(plain.simulate.given(workload).after(passes + 1).ready)
    == after_turns(queue, workload.quantum, 1)
  claim is_after(
    1,
    workload,
    queue.size,
    processor,
    plain.simulate.given(workload).after(passes + 1).processor,
  )
}

// The same for any number of such passes, which is what a batch stands for.
proof fn quiet_turns(
  workload: Workload,
  passes: Int,
  turns: Int,
  calendar: Calendar,
  queue: [Queued],
  processor: Processor,
) {
  require plain.simulate(workload) returns _
  require passes >= 0, plain.simulate.given(workload).reaches(passes)
  require identical(calendar, plain.simulate.given(workload).after(passes).calendar)
  require queue == queue_in(plain.simulate.given(workload).after(passes).ready)
  require processor == plain.simulate.given(workload).after(passes).processor
  require queue.size > 0, turns >= 1
  require every turn in 0..turns {
    after_turns(queue, workload.quantum, turn)[0].left > workload.quantum
  }

  require if calendar.next_time() is some(due) {
    processor.now
        + switching_in(turns, workload, queue.size, processor.is_loaded)
        + turns * workload.quantum
      < due
  }

  claim plain.simulate.given(workload).reaches(passes + turns)
  claim identical(plain.simulate.given(workload).after(passes + turns).calendar, calendar)
  claim queue_in(plain.simulate.given(workload).after(passes + turns).ready)
    == after_turns(queue, workload.quantum, turns)
  claim is_after(
    turns,
    workload,
    queue.size,
    processor,
    plain.simulate.given(workload).after(passes + turns).processor,
  )
  decreases turns

  if turns == 1 {
    prove after_turns(queue, workload.quantum, 0)[0].left > workload.quantum
    one_quiet_turn(workload, passes, calendar, queue, processor)
  } else {
    quiet_turns(workload, passes, turns - 1, calendar, queue, processor)
    one_quiet_turn(
      workload,
      passes + turns - 1,
      calendar,
      after_turns(queue, workload.quantum, turns - 1),
      plain.simulate.given(workload).after(passes + turns - 1).processor,
    )
  }
}
