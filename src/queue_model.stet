// What whole quanta do to a ready queue. Only claims use this, and the proofs tie both the ring and
// the plain simulation to it.
import ./calendar { Task }

// A Task, in the exact numbers that claims use.
pub spec data Queued { job: Int, burst: Int, left: Int, preemptions: Int }

pub spec fn queued(task: Task) -> Queued {
  Queued { job: task.job, burst: task.burst, left: task.left, preemptions: task.preemptions }
}

pub spec fn continued(task: Queued, time: Int) -> Queued {
  Queued { ..task, left: task.left - time }
}

pub spec fn preempted(task: Queued, quantum: Int) -> Queued {
  Queued { ..task, left: task.left - quantum, preemptions: task.preemptions + 1 }
}

// A plain queue after some turns, in each of which its front runs for a quantum, and is preempted
// unless it's alone.
pub spec fn after_turns(queue: [Queued], quantum: Int, turns: Int) -> [Queued] {
  claim result.size == queue.size

  if turns <= 0 or queue.size == 0 { return queue }
  before = after_turns(queue, quantum, turns - 1)
  if before.size == 1 { return [continued(before[0], quantum)] }
  before[1..] + [preempted(before[0], quantum)]
}

pub proof fn turns_alone(queue: [Queued], quantum: Int, turns: Int) {
  require queue.size == 1, turns >= 0
  claim after_turns(queue, quantum, turns) == [continued(queue[0], turns * quantum)]
}
