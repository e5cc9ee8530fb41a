// Round-robin scheduling on several processors, one quantum at a time. It follows farm_rules.stet
// step by step.
import /src/common/calendar { Calendar, Task, finds_first_due, ignores_ready }
import /src/common/schedule { Processors, Schedule, Usage }
import /src/common/workload { Workload, max_time }
import /src/rules/farm_rules { State, first_to_end }
import ./busy { Busy, Turn, finds_first_ending, finds_next_quantum, sooner }

type Farm {
  calendar: Calendar,
  ready: Deque<Task> = Deque(),
  busy: Busy,
  processors: Processors,
  free: Int,
  now: Int,
  is_settled: Bool = false,
  ranks: Int = 0,
  switching: Int = 0,
  idle: i128 = 0,
}

spec fn Farm.matches(self, workload: Workload, state: State) -> Bool {
  (@free, @now, @is_settled) == (state.free, state.now, state.is_settled)
    and (@ranks == state.ranks and @switching == state.switching and @idle == state.idle)
    and @calendar.matches(workload, state.jobs)
    and @busy.matches(workload, state, @ranks)
    and not @busy.is_behind()
    and @ready.size == state.queue.size
    and every at, task in @ready.items() {
      task.job == state.queue[at] and task.matches(workload, state.jobs)
    }
}

// Deals with a job that arrives, returns or ends a burst now, if there's one left.
fn Farm.settle(edit self, workload: Workload, state: ProofOnly<State>) {
  spec plan = workload.plan()
  proved require @matches(workload, state)
    and state.is_reached(plan, @processors)
    and not @is_settled
  claim @processors == old @processors and @matches(workload, state.step(plan))

  proof {
    farm_rules.steps_soundly(plan, @processors, max_time, state)
    finds_first_due(@calendar, workload, state.jobs)
    finds_first_ending(@busy, workload, state, @ranks)
    unfold state.step(plan)
  }

  if @calendar.next_time() == @now {
    task = @calendar.take_next(workload, proof_only(state.jobs))
    @ready.push_back(task)
  } else if @busy.next_burst_end() == @now {
    task = @busy.take_ending()
    prove state.step(plan) == state.finish_turn(plan, task.job, false)
    @calendar.end_burst(workload, task, @now, proof_only(state.jobs))
    @free += 1
  } else {
    @is_settled = true
  }
}

// A free processor takes the job at the front of the queue.
fn Farm.switch_in(edit self, workload: Workload, state: ProofOnly<State>) {
  spec plan = workload.plan()
  proved require @matches(workload, state) and state.is_sound(plan, @processors)
  claim @processors == old @processors and @matches(workload, state.switch_in(plan))

  task = @ready.pop_front() else panic("the queue isn't empty")
  turn = Turn(task, @now + workload.switch_cost, workload.quantum, @ranks)
  @busy.add(turn)
  @free -= 1
  @ranks += Int(not turn.is_last())
  @switching += workload.switch_cost
}

// Preempts the first job whose quantum ends now, or renews that if nobody is waiting.
fn Farm.end_quantum(edit self, workload: Workload, state: ProofOnly<State>) {
  spec plan = workload.plan()
  proved require @matches(workload, state) and state.is_sound(plan, @processors)
  proved require state.next_end(:quantum) == @now
  claim @processors == old @processors
  claim first_to_end(state.turns, :quantum) is some(job)
    and @matches(
      workload,
      if state.queue.size > 0 { state.preempt(plan, job) } else { state.renew(plan, job) },
    )

  proof finds_next_quantum(@busy, workload, state, @ranks)
  turn = @busy.take_expiring()
  if @ready.is_empty() {
    proof ignores_ready(@calendar, workload, state.jobs, state.renew(plan, turn.task.job).jobs)
    @busy.add(Turn(turn.task, @now, workload.quantum, turn.rank))
  } else {
    proof ignores_ready(@calendar, workload, state.jobs, state.preempt(plan, turn.task.job).jobs)
    @ready.push_back(turn.preempted())
    @free += 1
  }
}

// Takes one step of the rules. Returns false if they're over.
fn Farm.step(edit self, workload: Workload, state: ProofOnly<State>) -> Bool {
  spec plan = workload.plan()
  proved require @matches(workload, state) and state.is_reached(plan, @processors)
  claim @processors == old @processors
    and @matches(workload, state.step(plan))
    and (result or state.step(plan).is_over())

  if not @is_settled {
    @settle(workload, state)
    return true
  }

  proof {
    farm_rules.reached_is_sound(plan, @processors, state)
    finds_first_due(@calendar, workload, state.jobs)
    finds_first_ending(@busy, workload, state, @ranks)
    finds_next_quantum(@busy, workload, state, @ranks)
    farm_rules.ends_when_nothing_does(plan, @processors, state)
  }

  if @free > 0 and not @ready.is_empty() {
    @switch_in(workload, state)
  } else if @busy.next_quantum_end() == @now {
    @end_quantum(workload, state)
  } else {
    change = sooner(@calendar.next_time(), @busy.next_burst_end())
    time = sooner(change, @busy.next_quantum_end()) else return false
    @idle += i128(@free) * (time - @now)
    (@now, @is_settled) = (time, false)
  }

  true
}

pub fn simulate(workload: Workload, processors: Processors) -> Schedule {
  spec plan = workload.plan()
  claim result.follows_farm_rules(plan, processors)

  calendar = Calendar(workload)
  spec var state = farm_rules.start(plan, processors)
  proof finds_first_due(calendar, workload, state.jobs)

  start = calendar.next_time() else 0
  var farm = Farm { calendar, busy: Busy(workload), processors, free: processors, now: start }
  loop {
    // Each pass takes one step of the rules.
    invariant state.is_reached(plan, processors) and farm.matches(workload, state)

    proof farm_rules.reaches_next(plan, processors, state)
    goes_on = farm.step(workload, proof_only(state))
    spec state = state.step(plan)
    if not goes_on { break }
  }

  usage = Usage.of_farm(processors, start, farm.now, farm.switching, farm.idle)
  schedule = Schedule { outcomes: (take farm.calendar).into_outcomes(), usage }
  proof farm_rules.time_adds_up(plan, processors, state)

  schedule
}
