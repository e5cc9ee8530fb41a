part of farm_rules

// Whether no job comes or goes after this instant and before `time`.
pub spec fn State.is_quiet_before(self, time: Int) -> Bool {
  time <= @now + 1
    or ((every job in @jobs { job.place is not :away or job.since >= time })
      and every each in @turns {
        if each is some(turn) and turn.rest == 0 { turn.end >= time }
      })
}

// Moves on to the end of the next quantum, and preempts its job or renews it.
pub spec fn State.end_quantum(self, plan: Plan) -> State {
  job = first_to_end(@turns, :quantum) else return self
  turn = @turn(job) else return self
  later = State { ..@move_to(turn.end), is_settled: true }
  if @queue.size > 0 { later.preempt(plan, job) } else { later.renew(plan, job) }
}

pub proof fn reaches_quantum_end(plan: Plan, processors: Int, state: State, time: Int) {
  require state.is_reached(plan, processors),
    state.is_settled,
    state.free == 0 or state.queue.size == 0
  require state.is_quiet_before(time), state.next_end(:quantum) is some(end) and end < time
  claim state.end_quantum(plan).is_reached(plan, processors)

  reached_is_sound(plan, processors, state)
  reaches_next(plan, processors, state)
  if state.next_end(:quantum) is some(end) and end != state.now {
    moved = state.move_to(end)
    prove state.step(plan) == moved
    reaches_next(plan, processors, moved)
    settled = State { ..moved, is_settled: true }
    prove moved.step(plan) == settled
    reaches_next(plan, processors, settled)
  }
}

pub proof fn reaches_switch(plan: Plan, processors: Int, state: State) {
  require state.is_reached(plan, processors), state.is_settled, state.free > 0, state.queue.size > 0
  claim state.switch_in(plan).is_reached(plan, processors)

  reaches_next(plan, processors, state)
}

pub proof fn reaches_change(plan: Plan, processors: Int, state: State, time: Int) {
  require state.is_reached(plan, processors),
    state.is_settled,
    state.free == 0 or state.queue.size == 0
  require state.next_change() == time
  require if state.next_end(:quantum) is some(end) { end >= max(time, state.now + 1) }
  claim state.move_to(time).is_reached(plan, processors)

  reaches_next(plan, processors, state)
}

spec fn rest_of(turn: Turn?) -> Int {
  if turn is some(it) { max(it.rest, 0) } else { 0 }
}

spec fn State.rest(self) -> Int { @turns.sum(turn => rest_of(turn)) }

// Renews the quanta that end now or before `time`, and then moves on to it.
pub spec fn State.run_on(self, plan: Plan, time: Int) -> State {
  opaque

  decreases max(@rest(), 0)

  next = @end_quantum(plan)
  if @next_end(:quantum) is some(end) and end < max(time, @now + 1) and 0 <= next.rest() < @rest() {
    next.run_on(plan, time)
  } else {
    @move_to(time)
  }
}

// Whether a job first comes or goes at `time`, if each keeps its processor.
pub spec fn State.is_next_change(self, time: Int) -> Bool {
  (every job in @jobs { job.place is not :away or job.since >= time })
    and (every each in @turns {
      if each is some(turn) { turn.burst_end() >= time }
    })
    and (@next_due() == time
      or any each in @turns { each is some(turn) and turn.burst_end() == time })
}

// Whether the jobs on processors have only had their quanta before `time` renewed in `later`.
pub spec fn State.is_renewed_in(self, later: State, time: Int, quantum: Int) -> Bool {
  later.queue.size == 0
    and (later.free == @free and later.ranks == @ranks and later.switching == @switching)
    and (later.jobs.size == @jobs.size
      and later.turns.size == @jobs.size
      and @turns.size == @jobs.size)
    and every at, job in @jobs {
      if @turns[at] is some(turn) {
        later.turns[at] == turn.renewed_before(time, quantum)
          and later.jobs[at].burst == job.burst
          and later.jobs[at].preemptions == job.preemptions
      } else {
        later.turns[at] is none and later.jobs[at] == job
      }
    }
}

proof fn renews_one(plan: Plan, processors: Int, state: State, time: Int, job: Int, turn: Turn) {
  require state.is_sound(plan, processors), state.queue.size == 0, state.is_next_change(time)
  require first_to_end(state.turns, :quantum) == job, state.turn(job) == turn
  require turn.end < max(time, state.now + 1)

  spec next = state.end_quantum(plan)
  claim next.is_next_change(time) and 0 <= next.rest() < state.rest()
  claim next.is_settled and next.queue.size == 0 and next.now == turn.end
  claim next.free == state.free and next.ranks == state.ranks and next.switching == state.switching
  claim next.idle == state.idle + state.free * (turn.end - state.now)
  claim next.turns == state.turns.with_item_at(job, turn.renewed(plan.quantum))
  claim next.jobs.size == state.jobs.size
    and next.jobs == state.jobs.with_item_at(job, next.jobs[job])
  claim next.jobs[job].burst == state.jobs[job].burst
    and next.jobs[job].preemptions == state.jobs[job].preemptions

  prove turn.rest > 0 and state.jobs[job].place is :ready and next.jobs[job].place is :ready
  prove next.turns == state.turns.with_item_at(job, turn.renewed(plan.quantum))
  prove next.jobs == state.jobs.with_item_at(job, next.jobs[job])
  if first_due(state.jobs) is some(due) { prove rules.is_first_due(next.jobs, due) }
  prove next.next_due() == state.next_due()
  prove every at, each in state.turns {
    if each is some(was) {
      next.turns[at] is some(it) and it.burst_end() == was.burst_end()
    }
  }
}

pub proof fn runs_on(plan: Plan, processors: Int, state: State, time: Int) {
  require state.is_reached(plan, processors), state.is_settled, state.queue.size == 0
  require state.is_next_change(time)
  decreases max(state.rest(), 0)

  spec later = state.run_on(plan, time)
  claim later.is_reached(plan, processors) and later.now == time and not later.is_settled
  claim later.idle == state.idle + state.free * (time - state.now)
  claim state.is_renewed_in(later, max(time, state.now + 1), plan.quantum)

  reached_is_sound(plan, processors, state)
  limit = max(time, state.now + 1)
  if first_to_end(state.turns, :quantum) is some(job)
      and state.turn(job) is some(turn)
      and turn.end < limit {
    next = state.end_quantum(plan)
    renews_one(plan, processors, state, time, job, turn)
    reaches_quantum_end(plan, processors, state, limit)
    prove later == next.run_on(plan, time) and max(time, next.now + 1) == limit
    runs_on(plan, processors, next, time)
  } else {
    reaches_change(plan, processors, state, time)
  }
}
