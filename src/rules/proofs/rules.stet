part of rules

// What a job has done, and what it has left, add up to the whole job.
pub spec fn Progress.adds_up(self, job: Job, quantum: Int) -> Bool {
  0 <= @burst < job.bursts.size
    and @burst % 2 == 0
    and 0 <= @left <= job.bursts[@burst]
    and (@place is not :away or @left == job.bursts[@burst])
    and (@place is not :finished or (@left == 0 and @burst == job.bursts.size - 1))
    and (job.bursts[@burst] == 0 or @left > 0 or @place is :finished)
    and @since >= job.arrival
    and @waiting >= 0
    and @lone_turns >= 0
    and 0 <= @preemptions <= @since
    and @ran + @left + job.computation(@burst + 2) == job.computation(0)
    and @since + @left + job.bursts[@burst + 1..].sum() == job.arrival + job.bursts.sum() + @waiting
    and @preemptions
        + @lone_turns
        + full_quanta(@left, quantum)
        + job.full_quanta(quantum, @burst + 2)
      == job.full_quanta(quantum, 0)
}

// The queue has each ready job once, and no other.
pub spec fn State.has_whole_queue(self) -> Bool {
  (every job in @queue { 0 <= job < @jobs.size and @jobs[job].place is :ready })
    and (every at, job in @jobs { job.place is not :ready or @queue.has(at) })
    and every later in 0..@queue.size {
      every sooner in 0..later { @queue[sooner] != @queue[later] }
    }
}

// The queue is in the order in which its jobs became ready, and no job that's away is overdue.
spec fn State.is_in_order(self, plan: Plan) -> Bool {
  require @has_whole_queue()

  (every job in @jobs { job.place is not :away or job.since >= @now })
    and (@queue.size == 0 or @jobs[@queue[0]].since <= @now)
    and (every job in @queue { @jobs[job].since <= @turn_end(plan) })
    and (every job in @queue {
      every other in @jobs { other.place is not :away or @jobs[job].since <= other.since }
    })
    and every later in 0..@queue.size {
      every sooner in 0..later { @jobs[@queue[sooner]].since <= @jobs[@queue[later]].since }
    }
}

// This is true of every state that the rules lead to.
pub spec fn State.is_sound(self, plan: Plan) -> Bool {
  plan.is_valid()
    and @jobs.size == plan.jobs.size
    and (every at, job in @jobs { job.adds_up(plan.jobs[at], plan.quantum) })
    and @has_whole_queue()
    and @is_in_order(plan)
    and (every job in @jobs { job.place is not :finished or job.since <= @now })
    and (@queue.size > 0 or not @is_loaded)
    and min(@running, min(@switching, @idle)) >= 0
    and @running + @switching + @idle <= @now
}

pub proof fn start_is_sound(plan: Plan) {
  require plan.is_valid()
  claim plan.start().is_sound(plan)
}

pub proof fn one_quantum_less(burst: Int, quantum: Int) {
  require 1 <= quantum < burst
  claim full_quanta(burst - quantum, quantum) == full_quanta(burst, quantum) - 1
}

pub proof fn turn_adds_up(before: Progress, job: Job, quantum: Int, start: Int, is_alone: Bool) {
  require job.is_valid(), quantum >= 1, before.adds_up(job, quantum)
  require before.place is :ready, before.since <= start
  claim before.after_turn(job, start, start + min(before.left, quantum), is_alone)
    .adds_up(job, quantum)

  if before.left > quantum { one_quantum_less(before.left, quantum) }
}

// The job that has a turn in the next step. There's none if that step admits a job to the queue,
// and the prover seldom needs help with such a step.
spec fn State.next_to_run(self, plan: Plan) -> Int? {
  if first_due(@jobs) is some(job) and @jobs[job].since <= @turn_end(plan) { return none }
  @front(plan)
}

proof fn turn_is_sound(plan: Plan, state: State) {
  require state.is_sound(plan), state.queue.size > 0
  require every job in state.jobs { job.place is not :away or job.since > state.turn_end(plan) }
  claim state.turn(plan).is_sound(plan)

  job = state.queue[0]
  next = state.turn(plan)
  turn_adds_up(
    state.jobs[job],
    plan.jobs[job],
    plan.quantum,
    state.turn_start(plan),
    state.queue.size == 1,
  )
  prove next.has_whole_queue()
}

pub proof fn step_is_sound(plan: Plan, state: State) {
  require state.is_sound(plan)
  claim state.step(plan).is_sound(plan)
  claim state.step(plan).now >= state.now

  unfold state.step(plan)
  if state.next_to_run(plan) is not none { turn_is_sound(plan, state) }
}

pub proof fn steps_are_sound(plan: Plan, state: State, steps: Int) {
  require state.is_sound(plan)
  decreases max(steps, 0)
  claim state.after(plan, steps).is_sound(plan)

  if steps > 0 {
    steps_are_sound(plan, state, steps - 1)
    step_is_sound(plan, state.after(plan, steps - 1))
  }
}

pub proof fn stays_sound(plan: Plan, state: State, later: State) {
  require state.is_sound(plan), state.leads_to(plan, later)
  claim later.is_sound(plan)

  prove every steps: Steps { state.after(plan, steps.count).is_sound(plan) } by {
    steps_are_sound(plan, state, steps.count)
  }
}

pub proof fn leads_by(plan: Plan, state: State, steps: Steps) {
  claim state.leads_to(plan, state.after(plan, steps.count))
}

pub proof fn leads_on(plan: Plan, start: State, state: State) {
  require start.leads_to(plan, state)
  claim start.leads_to(plan, state.step(plan))

  unfold start.leads_to(plan, state)
  prove every steps: Steps {
    if start.after(plan, steps.count) == state { start.leads_to(plan, state.step(plan)) }
  } by {
    leads_by(plan, start, Steps { count: max(steps.count, 0) + 1 })
  }
}

proof fn stays_over(plan: Plan, start: State, steps: Int) {
  require start.after(plan, steps).is_over()
  claim every later: Steps {
    later.count < steps or start.after(plan, later.count) == start.after(plan, steps)
  }
}
