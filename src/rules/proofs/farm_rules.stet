part of farm_rules

// What's true of a job at any time, given its turn and how often it's in the queue.
pub spec fn is_placed(job: Progress, turn: Turn?, queued: Int, now: Int, quantum: Int) -> Bool {
  if turn is some(it) {
    job.place is :ready
      and queued == 0
      and it.rest == job.left - min(job.left, quantum)
      and job.since <= it.end - min(job.left, quantum)
      and now <= it.end
  } else if job.place is :ready {
    queued == 1 and job.since <= now
  } else {
    queued == 0 and if job.place is :away { now <= job.since } else { job.since <= now }
  }
}

// This is true of every state that the rules lead to.
pub spec fn State.is_sound(self, plan: Plan, processors: Int) -> Bool {
  plan.is_valid()
    and processors >= 1
    and @jobs.size == plan.jobs.size
    and @turns.size == plan.jobs.size
    and (every job in @queue { 0 <= job < @jobs.size })
    and (every at, job in @jobs { job.adds_up(plan.jobs[at], plan.quantum) })
    and (every at, job in @jobs {
      is_placed(job, @turns[at], @queue.count_of(at), @now, plan.quantum)
    })
    and (every each in @turns {
      if each is some(turn) { turn.rest == 0 or turn.rank < @ranks }
    })
    and @now >= 0
    and @free >= 0
    and @free + @turns.count(turn => turn is not none) == processors
}

proof fn turn_end_is_sound(plan: Plan, processors: Int, state: State, job: Int, turn: Turn) {
  require state.is_sound(plan, processors), state.turn(job) == turn, turn.end == state.now
  claim if turn.rest == 0 {
    state.finish_turn(plan, job, false).is_sound(plan, processors)
  }

  claim if turn.rest != 0 { state.preempt(plan, job).is_sound(plan, processors) }
  claim if turn.rest != 0 { state.renew(plan, job).is_sound(plan, processors) }

  started = turn.end - min(state.jobs[job].left, plan.quantum)
  rules.turn_adds_up(state.jobs[job], plan.jobs[job], plan.quantum, started, false)
}

proof fn step_is_sound(plan: Plan, processors: Int, state: State) {
  require state.is_sound(plan, processors)
  claim state.step(plan).is_sound(plan, processors)

  if state.next_end(:burst) == state.now
      and first_to_end(state.turns, :burst) is some(job)
      and state.turn(job) is some(turn) {
    turn_end_is_sound(plan, processors, state, job, turn)
  }
}

proof fn steps_are_sound(plan: Plan, processors: Int, steps: Int) {
  require plan.is_valid(), processors >= 1
  decreases max(steps, 0)
  claim start(plan, processors).after(plan, steps).is_sound(plan, processors)

  if steps > 0 {
    steps_are_sound(plan, processors, steps - 1)
    step_is_sound(plan, processors, start(plan, processors).after(plan, steps - 1))
  }
}

pub proof fn reached_is_sound(plan: Plan, processors: Int, state: State) {
  require state.is_reached(plan, processors)
  claim state.is_sound(plan, processors)

  prove every steps: Steps {
    start(plan, processors).after(plan, steps.count).is_sound(plan, processors)
  } by {
    steps_are_sound(plan, processors, steps.count)
  }
}

pub proof fn reaches_by(plan: Plan, processors: Int, steps: Steps) {
  require plan.is_valid(), processors >= 1
  claim start(plan, processors).after(plan, steps.count).is_reached(plan, processors)
}

pub proof fn reaches_next(plan: Plan, processors: Int, state: State) {
  require state.is_reached(plan, processors)
  claim state.step(plan).is_reached(plan, processors)

  prove every steps: Steps {
    if start(plan, processors).after(plan, steps.count) == state {
      state.step(plan).is_reached(plan, processors)
    }
  } by {
    reaches_by(plan, processors, Steps { count: max(steps.count, 0) + 1 })
  }
}

proof fn stays_over(plan: Plan, first: State, steps: Int) {
  require first.after(plan, steps).is_over()
  claim every later: Steps {
    later.count < steps or first.after(plan, later.count) == first.after(plan, steps)
  }

  prove first.after(plan, steps).step(plan) == first.after(plan, steps)
}

// When a job that's on a processor began to run there, or else 0.
spec fn turn_start(job: Progress, turn: Turn?) -> Int {
  if turn is some(it) { it.end - (job.left - it.rest) } else { 0 }
}

spec fn State.turn_starts(self) -> Int {
  range_list(0, min(@jobs.size, @turns.size)).sum(at => turn_start(@jobs[at], @turns[at]))
}

// The totals cover a free processor's time until now, and another's until its job began to run.
spec fn State.is_accounted(self, plan: Plan, processors: Int) -> Bool {
  @running == @jobs.sum(job => job.ran)
    and @running + @switching + @idle + processors * plan.start().now
      == @free * @now + @turn_starts()
}

proof fn one_job_changes(before: State, after: State, at: Int) {
  require 0 <= at < before.jobs.size, before.turns.size == before.jobs.size
  require after.jobs.size == before.jobs.size, after.turns.size == before.jobs.size
  require after.jobs == before.jobs.with_item_at(at, after.jobs[at])
  require after.turns == before.turns.with_item_at(at, after.turns[at])
  claim after.turn_starts() - turn_start(after.jobs[at], after.turns[at])
    == before.turn_starts() - turn_start(before.jobs[at], before.turns[at])
  claim after.jobs.sum(job => job.ran) - after.jobs[at].ran
    == before.jobs.sum(job => job.ran) - before.jobs[at].ran
}

proof fn step_is_accounted(plan: Plan, processors: Int, state: State) {
  require state.is_sound(plan, processors), state.is_accounted(plan, processors)
  claim state.step(plan).is_accounted(plan, processors)

  if not state.is_settled {
    if state.next_due() == state.now and first_due(state.jobs) is some(job) {
      one_job_changes(state, state.admit(job), job)
    } else if state.next_end(:burst) == state.now
        and first_to_end(state.turns, :burst) is some(job) {
      one_job_changes(state, state.finish_turn(plan, job, false), job)
    }
  } else if state.free > 0 and state.queue.size > 0 {
    one_job_changes(state, state.switch_in(plan), state.queue[0])
  } else if state.next_end(:quantum) == state.now
      and first_to_end(state.turns, :quantum) is some(job) {
    one_job_changes(state, state.preempt(plan, job), job)
    one_job_changes(state, state.renew(plan, job), job)
  }
}

proof fn steps_are_accounted(plan: Plan, processors: Int, steps: Int) {
  require plan.is_valid(), processors >= 1
  decreases max(steps, 0)
  claim start(plan, processors).after(plan, steps).is_accounted(plan, processors)

  if steps > 0 {
    steps_are_accounted(plan, processors, steps - 1)
    steps_are_sound(plan, processors, steps - 1)
    step_is_accounted(plan, processors, start(plan, processors).after(plan, steps - 1))
  }
}

proof fn reached_is_accounted(plan: Plan, processors: Int, state: State) {
  require state.is_reached(plan, processors)
  claim state.is_accounted(plan, processors)

  prove every steps: Steps {
    start(plan, processors).after(plan, steps.count).is_accounted(plan, processors)
  } by {
    steps_are_accounted(plan, processors, steps.count)
  }
}

pub proof fn renews_in_stages(turn: Turn, early: Int, late: Int, quantum: Int) {
  require early <= late
  decreases max(turn.rest, 0)
  claim turn.renewed_before(early, quantum).renewed_before(late, quantum)
    == turn.renewed_before(late, quantum)

  if turn.rest > 0 and quantum > 0 {
    renews_in_stages(turn.renewed(quantum), early, late, quantum)
  }
}

// What a simulation needs to know of a step that it takes.
pub proof fn steps_soundly(plan: Plan, processors: Int, limit: Int, state: State) {
  require plan.fits(limit), state.is_reached(plan, processors)

  spec next = state.step(plan)
  claim state.is_sound(plan, processors) and next.is_reached(plan, processors)
  claim next.jobs.size == plan.jobs.size and every at, job in next.jobs {
    job.since <= limit and job.adds_up(plan.jobs[at], plan.quantum)
  }

  reaches_next(plan, processors, state)
  stays_within(plan, processors, limit, next)
}

pub proof fn ends_when_nothing_does(plan: Plan, processors: Int, state: State) {
  require state.is_sound(plan, processors), state.is_settled
  claim state.is_over()
    or (state.free > 0 and state.queue.size > 0)
    or sooner(state.next_change(), state.next_end(:quantum)) is not none
}
