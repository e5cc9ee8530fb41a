// The jobs that are on a farm's processors, in the order in which their turns end.
part proofs/busy

import /src/common/calendar { Task }
import /src/common/workload { Quantum, Time, Workload }
import /src/rules/farm_rules { State, first_to_end }

// The task has what will be left of its burst when the turn ends.
pub data Turn { task: Task, end: Int, rank: Int }

// A job on a processor, as the rules have it.
pub spec data Held { burst: Int, preemptions: Int, turn: farm_rules.Turn }

pub spec fn Turn.held(self) -> Held {
  turn = farm_rules.Turn { end: @end, rest: @task.left, rank: @rank }
  Held { burst: @task.burst, preemptions: @task.preemptions, turn }
}

pub spec fn Held.renewed_before(self, time: Int, quantum: Int) -> Held {
  Held { ..self, turn: @turn.renewed_before(time, quantum) }
}

pub fn Turn.new(task: Task, start: Int, quantum: Quantum, rank: Int) -> Turn {
  slice = min(task.left, quantum)
  Turn { task: Task { ..task, left: task.left - slice }, end: start + slice, rank }
}

pub fn Turn.is_last(self) -> Bool { @task.left == 0 }

// The task as it goes back to the queue.
pub fn Turn.preempted(self) -> Task { Task { ..@task, preemptions: @task.preemptions + 1 } }

// When the burst ends, if the job keeps its processor.
fn Turn.burst_end(self) -> Int { @end + @task.left }

// The job's turn once each of its quanta that end before `time` has been renewed.
fn Turn.renewed_before(self, time: Int, quantum: Quantum) -> Turn {
  proved require @task.left >= 0
  claim result.held() == @held().renewed_before(time, quantum) and result.task.job == @task.job

  if @is_last() or time <= @end { return self }

  quanta = (time - @end).ceil_div(quantum)
  proof renews_at_once(@held().turn, time, quantum, quanta)
  run = min(@task.left, quanta * quantum)
  Turn { ..self, task: Task { ..@task, left: @task.left - run }, end: @end + run }
}

fn burst_ends_first(a: Turn, b: Turn) -> Bool {
  (a_end, b_end) = (i128(a.end) + a.task.left, i128(b.end) + b.task.left)
  a_end < b_end or (a_end == b_end and a.task.job < b.task.job)
}

fn quantum_ends_first(a: Turn, b: Turn) -> Bool {
  if a.end == b.end { (a.rank, a.task.job) < (b.rank, b.task.job) } else { a.end < b.end }
}

pub type Busy {
  pub readonly quantum: Quantum,
  switch_cost: Time,
  ending: Heap<Turn> = Heap(),    // These end their bursts.
  expiring: Heap<Turn> = Heap(),  // These use up their quanta.

  // A job moves here if its quantum ends while the queue is empty, and its turn may be long over.
  // Its quanta count as renewed if they end before `renewed_before`. The other jobs stay where they
  // are, since a full farm's queue can empty and start thousands of times in one quantum.
  renewed: Heap<Turn> = Heap(),
  pub readonly renewed_before: Int = 0,
  pub readonly jobs: ProofOnly<List<Held?>>,
}
  claim is_heap(@ending.items(), burst_ends_first)
  claim is_heap(@expiring.items(), quantum_ends_first)
  claim is_heap(@renewed.items(), burst_ends_first)
  claim every job, held in @jobs {
    count_of(@ending.items(), job)
        + count_of(@expiring.items(), job)
        + count_of(@renewed.items(), job)
      == Int(held is not none)
  }
  claim every turn in @ending.items() {
    turn.task.job < @jobs.size and turn.task.left == 0 and @jobs[turn.task.job] == turn.held()
  }
  claim every turn in @expiring.items() {
    turn.task.job < @jobs.size and turn.task.left > 0 and @jobs[turn.task.job] == turn.held()
  }
  claim every turn in @renewed.items() {
    turn.task.job < @jobs.size
      and turn.task.left > 0
      and @jobs[turn.task.job] == turn.held().renewed_before(@renewed_before, @quantum)
  }

// Whether some job's turn has yet to be worked out.
pub spec fn Busy.is_behind(self) -> Bool { @renewed.size > 0 }

spec fn count_of(turns: [Turn], job: Int) -> Int { turns.count(turn => turn.task.job == job) }

// A job's place on a processor, unless it may be preempted and has `first_rank` or a later one.
pub spec fn held_in(workload: Workload, state: State, job: Int, first_rank: Int) -> Held? {
  turn = state.turn(job) else return none
  if job >= min(state.jobs.size, workload.jobs.size) { return none }
  if turn.rest != 0 and turn.rank >= first_rank { return none }

  progress = state.jobs[job]
  burst = workload.jobs[job].first_burst + progress.burst
  Held { burst, preemptions: progress.preemptions, turn }
}

pub spec fn Busy.matches(self, workload: Workload, state: State, first_rank: Int) -> Bool {
  @quantum == workload.quantum
    and @jobs.size == workload.jobs.size
    and every job, held in @jobs { held == held_in(workload, state, job, first_rank) }
}

pub fn Busy.new(workload: Workload) -> Busy {
  claim result.quantum == workload.quantum and not result.is_behind() and result.renewed_before == 0
  claim result.jobs.size == workload.jobs.size and every held in result.jobs { held is none }

  Busy {
    quantum: workload.quantum,
    switch_cost: workload.switch_cost,
    jobs: proof_only(workload.jobs.map(_ => none)),
  }
}

// Whether only the jobs have changed, and none has fallen behind.
pub spec fn Busy.is_like(self, other: Busy) -> Bool {
  @quantum == other.quantum
    and (other.is_behind() or not @is_behind())
    and @renewed_before == other.renewed_before
}

pub fn Busy.add(edit self, turn: Turn) {
  proved require turn.task.job < @jobs.size and @jobs[turn.task.job] is none and turn.task.left >= 0
  claim @is_like(old self) and @jobs == (old @jobs).with_item_at(turn.task.job, turn.held())

  if turn.is_last() {
    @ending.push(turn, burst_ends_first)
  } else {
    @expiring.push(turn, quantum_ends_first)
  }

  @jobs = proof_only(@jobs.with_item_at(turn.task.job, turn.held()))
}

fn first_burst_end(turns: Heap<Turn>) -> Int? { (try turns.peek()).burst_end() }

fn Busy.renewed_ends_first(self) -> Bool {
  renewed = @renewed.peek() else return false
  burst_ends_first(renewed, @ending.peek() else return true)
}

// The turns that the next two functions are about.
pub spec fn Busy.first_ending(self) -> Turn? {
  if @renewed_ends_first() { @renewed.items().first() } else { @ending.items().first() }
}

pub spec fn Busy.first_expiring(self) -> Turn? { @expiring.items().first() }

pub spec fn Busy.burst_end(self) -> Int? { (try @first_ending()).held().turn.burst_end() }

pub fn Busy.next_burst_end(self) -> Int? {
  claim result == @burst_end()

  sooner(first_burst_end(@ending), first_burst_end(@renewed))
}

pub fn Busy.next_quantum_end(self) -> Int? {
  claim result == @first_expiring().map(turn => turn.end)

  @expiring.peek()?.end
}

// Removes the job whose burst ends at `next_burst_end`.
pub fn Busy.take_ending(edit self) -> Task {
  claim (old self).first_ending() is some(turn) and result == Task { ..turn.task, left: 0 }
  claim @is_like(old self) and @jobs == (old @jobs).with_item_at(result.job, none)

  edit turns = if @renewed_ends_first() { @renewed } else { @ending }
  turn = turns.pop(burst_ends_first) else panic("a burst ends")
  @jobs = proof_only(@jobs.with_item_at(turn.task.job, none))
  Task { ..turn.task, left: 0 }
}

// Removes the turn that ends at `next_quantum_end`.
pub fn Busy.take_expiring(edit self) -> Turn {
  claim (old self).first_expiring() == result
  claim @is_like(old self) and @jobs == (old @jobs).with_item_at(result.task.job, none)

  turn = @expiring.pop(quantum_ends_first) else panic("a quantum ends")
  @jobs = proof_only(@jobs.with_item_at(turn.task.job, none))
  turn
}

pub spec fn renewed_before(jobs: [Held?], time: Int, quantum: Int) -> [Held?] {
  jobs.map(each => each.map(held => held.renewed_before(time, quantum)))
}

// Whether no job comes or goes for a switch and a quantum, if each keeps its processor.
fn Busy.is_quiet_for_a_turn(self, now: Int, due: Int?) -> Bool {
  turn_end = i128(now) + @switch_cost + @quantum
  if sooner(due, @next_burst_end()) is some(time) and time < turn_end { return false }
  @expiring.unordered().all(turn => turn.burst_end() >= turn_end)
}

fn move_all(edit expiring: Heap<Turn>, edit renewed: Heap<Turn>) {
  proved require is_heap(renewed.items(), burst_ends_first)
  claim expiring.size == 0 and is_heap(renewed.items(), burst_ends_first)
  claim is_permutation(renewed.items(), (old renewed).items() + (old expiring).items())

  for at, turn in expiring.unordered() {
    invariant is_permutation(renewed.items(), (old renewed).items() + expiring.items()[..at])

    renewed.push(turn, burst_ends_first)
  }

  expiring.clear()
}

// Moves the turns that end `now`, or before both `change` and the end of any of these bursts.
fn move_until(edit expiring: Heap<Turn>, edit renewed: Heap<Turn>, now: Int, change: Int?) {
  spec turns = (old renewed).items() + (old expiring).items()
  proved require are_heaps(expiring, renewed)
  claim are_heaps(expiring, renewed) and is_permutation(renewed.items() + expiring.items(), turns)
  claim every turn in expiring.items() { (old expiring).items().has(turn) }
  claim if expiring.items().first() is some(turn) {
    sooner(change, first_burst_end(renewed)) is some(time) and turn.end >= max(time, now + 1)
  }

  while expiring.peek() is some(turn) {
    invariant is_permutation(renewed.items() + expiring.items(), turns)

    if sooner(change, first_burst_end(renewed)) is some(time) and turn.end >= max(time, now + 1) {
      return
    }

    renewed.push(turn, burst_ends_first)
    expiring.pop(quantum_ends_first)
  }
}

// Lets every job keep its processor until `due`, or until a burst ends if that's sooner. Returns
// that time, if there is one. A quantum that ends `now` is renewed in any case.
pub fn Busy.run_on(edit self, now: Int, due: Int?) -> Int? {
  proved require @renewed_before <= now + 1
  claim @quantum == old @quantum
  claim if result is some(time) {
    @renewed_before == max(time, now + 1)
      and @jobs == renewed_before(old @jobs, @renewed_before, @quantum)
      and (if due is some(due_time) { time <= due_time })
      and (every each in old @jobs {
        if each is some(held) { time <= held.turn.burst_end() }
      })
      and (due == time
        or any each in old @jobs { each is some(held) and time == held.turn.burst_end() })
  } else {
    due is none and @jobs == old @jobs and every held in @jobs { held is none }
  }

  // It's quicker not to take the quanta in order, if there's just one or all will be renewed.
  if @expiring.size <= 1 or @is_quiet_for_a_turn(now, due) {
    move_all(edit @expiring, edit @renewed)
  }

  change = sooner(due, first_burst_end(@ending))
  move_until(edit @expiring, edit @renewed, now, change)
  proof keeps_jobs(old self, @expiring.items(), @renewed.items())
  time = try sooner(change, first_burst_end(@renewed))
  proof {
    ends_no_burst_before(old self, @expiring.items(), @renewed.items(), time)
    renews_only_moved(old self, @expiring.items(), @renewed.items(), max(time, now + 1))
  }

  @renewed_before = max(time, now + 1)
  @jobs = proof_only(renewed_before(@jobs, @renewed_before, @quantum))
  time
}

// Works out which turn each job has got to since `run_on`.
pub fn Busy.catch_up(edit self) {
  claim not @is_behind() and @jobs == old @jobs
  claim @quantum == old @quantum and @renewed_before == old @renewed_before

  if @renewed.is_empty() { return }

  behind = replace(edit @renewed, Heap()).into_list()
  spec jobs = @jobs
  @jobs = proof_only(without(jobs, behind))
  for at, turn in behind {
    invariant @jobs == without(jobs, behind[at..])

    @add(turn.renewed_before(@renewed_before, @quantum))
  }
}

pub fn sooner(one: Int?, other: Int?) -> Int? {
  claim result == farm_rules.sooner(one, other)

  min(one else return other, other else return one)
}
