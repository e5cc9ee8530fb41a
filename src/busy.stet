// The jobs that are on a farm's processors, in the order in which their turns end.
import ./calendar { Task }
import ./workload { Quantum }

// The task has what will be left of its burst when the turn ends.
pub data Turn { task: Task, end: Int, rank: Int }

pub fn Turn.new(task: Task, start: Int, quantum: Quantum, rank: Int) -> Turn {
  slice = min(task.left, quantum)
  Turn { task: Task { ..task, left: task.left - slice }, end: start + slice, rank }
}

pub fn Turn.is_last(self) -> Bool { @task.left == 0 }

// The task as it goes back to the queue.
pub fn Turn.preempted(self) -> Task { Task { ..@task, preemptions: @task.preemptions + 1 } }

fn burst_ends_first(a: Turn, b: Turn) -> Bool { (a.end, a.task.job) < (b.end, b.task.job) }

fn quantum_ends_first(a: Turn, b: Turn) -> Bool {
  (a.end, a.rank, a.task.job) < (b.end, b.rank, b.task.job)
}

pub type Busy {
  ending: Heap<Turn> = Heap(),    // These end their bursts.
  expiring: Heap<Turn> = Heap(),  // These use up their quanta.
}

pub fn Busy.new() -> Busy { Busy {} }

pub fn Busy.add(edit self, turn: Turn) {
  if turn.is_last() {
    @ending.push(turn, burst_ends_first)
  } else {
    @expiring.push(turn, quantum_ends_first)
  }
}

pub fn Busy.next_burst_end(self) -> Int? { @ending.peek()?.end }

pub fn Busy.next_quantum_end(self) -> Int? { @expiring.peek()?.end }

// Removes the job whose burst ends at `next_burst_end`.
pub fn Busy.take_ending(edit self) -> Task {
  (@ending.pop(burst_ends_first) else panic("a burst ends")).task
}

// Removes the turn that ends at `next_quantum_end`.
pub fn Busy.take_expiring(edit self) -> Turn {
  @expiring.pop(quantum_ends_first) else panic("a quantum ends")
}

pub fn sooner(one: Int?, other: Int?) -> Int? { min(one else return other, other else return one) }
