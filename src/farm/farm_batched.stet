// Round-robin scheduling on several processors, which goes from one arrival, return or last turn of
// a burst to the next.
//
// While jobs wait, every turn but a burst's last takes a switch and a quantum. So the jobs go round
// in a fixed order, and so do the processors. While none waits, each job runs to its burst's end.
part proofs/farm_batched

import /src/common/calendar { Calendar, finds_first_due, ignores_ready }
import /src/common/schedule { Processors, Schedule, Usage, has_one_schedule }
import /src/common/workload { Workload, max_time }
import /src/rules/farm_rules { State, first_to_end }
import /src/rules/rules { Plan }
import ./busy {
  Busy, Held, Turn, finds_first_ending, finds_first_expiring, finds_next_quantum, renewed_before,
  sooner,
}
import ./circle { Circle, Work, after_turn, after_turns, is_clear, work_of }
import ./farm_plain
import ./turn_ends { TurnEnds, after_end, after_ends }

type Farm {
  calendar: Calendar,

  // It begins with a job for each of `ends`, which is on that processor. The rest are the queue.
  circle: Circle,
  ends: TurnEnds,

  // The other jobs on processors, which are in their last turns or have had a quantum renewed.
  busy: Busy,
  free: Int,
  now: Int,
  ranks: Int = 0,
  switching: Int = 0,
  idle: i128 = 0,

  // How far the rules have got.
  state: ProofOnly<State>,
}

// Whether the farm is at a point that the rules lead to.
spec fn Farm.is_right(self, workload: Workload, processors: Int) -> Bool {
  @has_totals(workload, processors)
    and has_jobs(workload, @state, @calendar, @busy, @circle.tasks(), @ends.times())
    and @circle.quantum == workload.quantum
    and @ends.whole_turn() == whole_turn(workload)
    and @busy.renewed_before <= @now + 1
    and (not @busy.is_behind() or @now <= @busy.renewed_before)
}

spec fn Farm.has_totals(self, workload: Workload, processors: Int) -> Bool {
  @state.is_reached(workload.plan(), processors)
    and (@free == @state.free and @now == @state.now and @ranks == @state.ranks)
    and (@switching == @state.switching and @idle == @state.idle)
}

fn Farm.new(workload: Workload, processors: Processors) -> Farm {
  spec plan = workload.plan()
  claim result.is_right(workload, processors) and not result.state.is_settled
  claim result.now == plan.start().now

  calendar = Calendar(workload)
  proof {
    farm_rules.reaches_by(plan, processors, rules.Steps { count: 0 })
    finds_first_due(calendar, workload, plan.start().jobs)
  }

  Farm {
    now: calendar.next_time() else 0,
    calendar,
    circle: Circle(workload.quantum),
    ends: TurnEnds(workload.quantum, workload.switch_cost),
    busy: Busy(workload),
    free: processors,
    state: proof_only(farm_rules.start(plan, processors)),
  }
}

fn Farm.has_queue(self) -> Bool { @circle.size() > @ends.size() }

// Deals with a job that arrives, returns or ends a burst now. Returns false if none is left to.
fn Farm.settle(edit self, workload: Workload, processors: ProofOnly<Int>) -> Bool {
  spec plan = workload.plan()
  proved require @is_right(workload, processors) and not @state.is_settled
  claim @is_right(workload, processors) and @state.is_settled != result

  spec (state, tasks, ends) = (@state, @circle.tasks(), @ends.times())
  proof {
    farm_rules.steps_soundly(plan, processors, max_time, state)
    finds_first_due(@calendar, workload, state.jobs)
    finds_first_ending(@busy, workload, state, @ranks - ends.size)
  }

  @state = proof_only(state.step(plan))
  if @calendar.next_time() == @now {
    task = @calendar.take_next(workload, proof_only(state.jobs))
    proof admits(workload, processors, state, @busy, tasks, ends, work_of(task))
    @circle.push_back(task)
  } else if @busy.next_burst_end() == @now {
    spec busy = @busy
    task = @busy.take_ending()
    prove @state == state.finish_turn(plan, task.job, false)
    proof ends_burst(workload, processors, state, busy, @busy, tasks, ends, task.job)
    @calendar.end_burst(workload, task, @now, proof_only(state.jobs))
    @free += 1
  } else {
    prove @state == State { ..state, is_settled: true }
    return false
  }

  true
}

// A free processor takes the job at the front of the queue.
fn Farm.switch_in(edit self, workload: Workload, processors: ProofOnly<Int>) {
  spec plan = workload.plan()
  proved require @is_right(workload, processors)
    and @state.is_settled
    and @has_queue()
    and @free > 0
  claim @is_right(workload, processors) and @state.is_settled

  spec (state, busy, tasks, ends) = (@state, @busy, @circle.tasks(), @ends.times())
  proof {
    farm_rules.reached_is_sound(plan, processors, state)
    farm_rules.reaches_switch(plan, processors, state)
  }

  full_turns = @circle.full_turns()
  if full_turns == @ends.size() {
    task = @circle.remove(@ends.size())
    @busy.add(Turn(task, @now + workload.switch_cost, workload.quantum, @ranks))
    proof starts_last_turn(workload, processors, state, busy, @busy, tasks, ends)
  } else {
    proof starts_whole_turn(workload, processors, state, busy, tasks, ends)
    @ends.push_back(@now)
    @ranks += 1
  }

  @free -= 1
  @switching += workload.switch_cost
  @state = proof_only(state.switch_in(plan))
}

// With no queue, the circle's jobs are all on processors. This moves them to `busy`.
fn Farm.leave_circle(edit self, workload: Workload, processors: ProofOnly<Int>) {
  proved require @is_right(workload, processors) and not @has_queue()
  claim @is_right(workload, processors) and @state == old @state and @circle.size() == 0

  proof farm_rules.reached_is_sound(workload.plan(), processors, @state)
  while @ends.size() > 0 {
    invariant @is_right(workload, processors) and @state == old @state and not @has_queue()

    spec (busy, tasks, ends) = (@busy, @circle.tasks(), @ends.times())
    rank = @ranks - @ends.size()
    start = @ends.pop_front() - workload.quantum
    @busy.add(Turn(@circle.remove(0), start, workload.quantum, rank))
    proof leaves_circle(workload, processors, @state, busy, @busy, tasks, ends)
  }
}

// With no queue, runs until a job comes or goes. Returns false if none is left to.
fn Farm.run_on(edit self, workload: Workload, processors: ProofOnly<Int>) -> Bool {
  spec plan = workload.plan()
  proved require @is_right(workload, processors) and @state.is_settled and @circle.size() == 0
  claim if result {
    @is_right(workload, processors) and not @state.is_settled
  } else {
    @has_ended(workload, processors)
  }

  spec (state, busy) = (@state, @busy)
  proof {
    farm_rules.reached_is_sound(plan, processors, state)
    finds_first_due(@calendar, workload, state.jobs)
    holds_every_turn(workload, processors, state, busy)
  }

  time = @busy.run_on(@now, @calendar.next_time()) else return false
  proof runs_on(workload, processors, state, @calendar, busy, @busy, time)
  @idle += i128(@free) * (time - @now)
  @now = time
  @state = proof_only(state.run_on(plan, time))
  true
}

spec fn Farm.has_ended(self, workload: Workload, processors: Int) -> Bool {
  @has_totals(workload, processors)
    and @state.is_over()
    and @calendar.matches(workload, @state.jobs)
}

// Whether jobs are waiting and every processor is in use.
spec fn Farm.is_crowded(self, workload: Workload, processors: Int) -> Bool {
  @is_right(workload, processors)
    and @state.is_settled
    and @has_queue()
    and @free == 0
    and not @busy.is_behind()
}

// Plays the circle's turns that end before `time`, up to one after which a last turn begins. If
// that's the first, it leaves its processor free.
fn Farm.go_round(edit self, workload: Workload, time: Int, processors: ProofOnly<Int>) {
  spec plan = workload.plan()
  proved require @is_crowded(workload, processors) and @ends.size() > 0 and @ends.times()[0] < time
  proved require is_circle_next(@state, @busy, time)
  claim @is_right(workload, processors) and @state.is_settled

  spec (state, tasks, ends) = (@state, @circle.tasks(), @ends.times())
  most = @circle.full_turns() - @ends.size()
  if most == 0 {
    proof preempts_front(workload, processors, state, @calendar, @busy, tasks, ends, time)
    @now = @ends.pop_front()
    @circle.advance(1)
    @free += 1
    @state = proof_only(state.end_quantum(plan))
    return
  }

  (turns, end) = @ends.advance(time, most)
  proof goes_round(workload, processors, state, @calendar, @busy, tasks, ends, time, most, turns)
  @circle.advance(turns)
  @now = end
  @ranks += turns
  @switching += turns * workload.switch_cost
  @state = proof_only(after_preemptions(plan, state, turns))
}

// Preempts the next of the jobs whose quanta were renewed.
fn Farm.join_circle(
  edit self,
  workload: Workload,
  time: ProofOnly<Int>,
  processors: ProofOnly<Int>,
) {
  spec plan = workload.plan()
  proved require @is_crowded(workload, processors) and @state.is_quiet_before(time)
  proved require @busy.first_expiring() is some(first)
    and first.end < time
    and (@ends.size() == 0 or first.end <= @ends.times()[0])
  claim @is_right(workload, processors) and @state.is_settled

  spec (state, busy) = (@state, @busy)
  turn = @busy.take_expiring()
  proof joins_circle(
    workload,
    processors,
    state,
    @calendar,
    busy,
    @busy,
    @circle.tasks(),
    @ends.times(),
    time,
    turn,
  )
  @circle.push_back(turn.preempted())
  @now = turn.end
  @free += 1
  @state = proof_only(state.end_quantum(plan))
}

// Preempts jobs whose quanta end before another comes or goes. Returns false if there are none, and
// has then moved on to that time.
fn Farm.preempt(edit self, workload: Workload, processors: ProofOnly<Int>) -> Bool {
  spec plan = workload.plan()
  proved require @is_crowded(workload, processors)
  claim @is_right(workload, processors) and @state.is_settled == result

  change = sooner(@calendar.next_time(), @busy.next_burst_end())
  limit = max(change else Int.max_value(), @now + 1)

  // In a tie, these go first, since they left the queue before any job in the circle did.
  renewed_end = min(@busy.next_quantum_end() else limit, limit)
  proof finds_limits(
    workload,
    processors,
    @state,
    @calendar,
    @busy,
    @circle.tasks(),
    @ends.times(),
    limit,
    renewed_end,
  )
  if @ends.first() is some(end) and end < renewed_end {
    @go_round(workload, renewed_end, processors)
  } else if renewed_end < limit {
    @join_circle(workload, proof_only(limit), processors)
  } else {
    time = change else panic("some turn ends")
    proof farm_rules.reaches_change(plan, processors, @state, time)
    @now = time
    @state = proof_only(@state.move_to(time))
    return false
  }

  true
}

// Runs until the next time when a job comes or goes. Returns false if none is left to.
fn Farm.run(edit self, workload: Workload, processors: ProofOnly<Int>) -> Bool {
  proved require @is_right(workload, processors) and @state.is_settled
  claim if result {
    @is_right(workload, processors) and not @state.is_settled
  } else {
    @has_ended(workload, processors)
  }

  while @has_queue() {
    if @free > 0 {
      @switch_in(workload, processors)
    } else {
      proof farm_rules.reached_is_sound(workload.plan(), processors, @state)
      @busy.catch_up()
      if not @preempt(workload, processors) { return true }
    }
  }

  @leave_circle(workload, processors)
  @run_on(workload, processors)
}

pub fn simulate(workload: Workload, processors: Processors) -> Schedule {
  spec plan = workload.plan()
  claim result.follows_farm_rules(plan, processors)
  claim if farm_plain.simulate(workload, processors) returns expected { result == expected }

  var farm = Farm(workload, processors)
  start = farm.now
  loop {
    // Every batch ends at a point that the rules lead to.
    invariant farm.is_right(workload, processors) and not farm.state.is_settled

    if farm.settle(workload, proof_only(processors)) { continue }
    if not farm.run(workload, proof_only(processors)) { break }
  }

  spec end = farm.state
  usage = Usage.of_farm(processors, start, farm.now, farm.switching, farm.idle)
  schedule = Schedule { outcomes: (take farm.calendar).into_outcomes(), usage }
  proof farm_rules.time_adds_up(plan, processors, end)

  prove every other: Schedule {
    if other.follows_farm_rules(plan, processors) { other == schedule }
  } by {
    has_one_schedule(plan, processors, other, schedule)
  }

  schedule
}
