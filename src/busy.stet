// The jobs that are on a farm's processors, in the order in which their turns end.
import ./calendar { Task }
import ./workload { Quantum }

// The task has what will be left of its burst when the turn ends.
pub data Turn { task: Task, end: Int, rank: Int }

pub fn Turn.new(task: Task, start: Int, quantum: Quantum, rank: Int) -> Turn {
  slice = min(task.left, quantum)
  Turn { task: Task { ..task, left: task.left - slice }, end: start + slice, rank }
}

pub fn Turn.is_last(self) -> Bool { @task.left == 0 }

// The task as it goes back to the queue.
pub fn Turn.preempted(self) -> Task { Task { ..@task, preemptions: @task.preemptions + 1 } }

// When the burst ends, if the job keeps its processor.
fn Turn.burst_end(self) -> Int { @end + @task.left }

// The job's turn once each of its quanta that end before `time` has been renewed.
fn Turn.renewed_before(self, time: Int, quantum: Quantum) -> Turn {
  if @is_last() or time <= @end { return self }

  run = min(@task.left, (time - @end).ceil_div(quantum) * quantum)
  Turn { ..self, task: Task { ..@task, left: @task.left - run }, end: @end + run }
}

fn burst_ends_first(a: Turn, b: Turn) -> Bool {
  (a.burst_end(), a.task.job) < (b.burst_end(), b.task.job)
}

fn quantum_ends_first(a: Turn, b: Turn) -> Bool {
  (a.end, a.rank, a.task.job) < (b.end, b.rank, b.task.job)
}

pub type Busy {
  pub readonly quantum: Quantum,
  ending: Heap<Turn> = Heap(),    // These end their bursts.
  expiring: Heap<Turn> = Heap(),  // These use up their quanta.

  // While the queue is empty, `ending` may have any job, with a turn that's long over. Its quanta
  // count as renewed if they end before `renewed_before`.
  pub readonly is_behind: Bool = false,
  pub readonly renewed_before: Int = 0,
}

pub fn Busy.new(quantum: Quantum) -> Busy { Busy { quantum } }

pub fn Busy.add(edit self, turn: Turn) {
  if turn.is_last() {
    @ending.push(turn, burst_ends_first)
  } else {
    @expiring.push(turn, quantum_ends_first)
  }
}

pub fn Busy.next_burst_end(self) -> Int? { (try @ending.peek()).burst_end() }

pub fn Busy.next_quantum_end(self) -> Int? { @expiring.peek()?.end }

// Removes the job whose burst ends at `next_burst_end`.
pub fn Busy.take_ending(edit self) -> Task {
  turn = @ending.pop(burst_ends_first) else panic("a burst ends")
  Task { ..turn.task, left: 0 }
}

// Removes the turn that ends at `next_quantum_end`.
pub fn Busy.take_expiring(edit self) -> Turn {
  @expiring.pop(quantum_ends_first) else panic("a quantum ends")
}

// Lets every job keep its processor until `due`, or until a burst ends if that's sooner. Returns
// that time, if there is one. A quantum that ends `now` is renewed in any case.
pub fn Busy.run_on(edit self, now: Int, due: Int?) -> Int? {
  for turn in @expiring.unordered() { @ending.push(turn, burst_ends_first) }
  @expiring.clear()
  @is_behind = true
  time = try sooner(due, @next_burst_end())
  @renewed_before = max(time, now + 1)
  time
}

// Works out which turn each job has got to since `run_on`.
pub fn Busy.catch_up(edit self) {
  if not @is_behind { return }

  @is_behind = false
  for turn in replace(edit @ending, Heap()).into_list() {
    @add(turn.renewed_before(@renewed_before, @quantum))
  }
}

pub fn sooner(one: Int?, other: Int?) -> Int? { min(one else return other, other else return one) }
