part of rules

// The serial time that a job has yet to start on.
pub spec fn Progress.time_left(self, job: Job, plan: Plan) -> Int {
  if @place is :finished { return 0 }

  slowest(@left, plan.quantum, plan.switch_cost)
    + job.serial_time(plan.quantum, plan.switch_cost, job.bursts.size)
    - job.serial_time(plan.quantum, plan.switch_cost, @burst + 1)
}

// This gets less at each of a job's steps.
pub spec fn Progress.work_left(self, job: Job) -> Int {
  if @place is :finished or not (0 <= @burst < job.bursts.size) { return 0 }

  @left
    + job.bursts[@burst + 1..].sum()
    + job.bursts.size
    - @burst
    + if @place is :away { 1 } else { 0 }
}

spec fn State.time_left(self, plan: Plan) -> Int {
  range_list(0, min(@jobs.size, plan.jobs.size)).sum(at => @jobs[at].time_left(plan.jobs[at], plan))
}

pub spec fn State.work_left(self, plan: Plan) -> Int {
  range_list(0, min(@jobs.size, plan.jobs.size)).sum(at => @jobs[at].work_left(plan.jobs[at]))
}

spec fn State.has_time(self, plan: Plan, limit: Int) -> Bool {
  @now + @time_left(plan) <= limit and every job in @jobs { job.since + @time_left(plan) <= limit }
}

pub proof fn serial_time_grows(job: Job, quantum: Int, switch_cost: Int, from: Int, to: Int) {
  require job.is_valid(), switch_cost >= 0, 0 <= from <= to <= job.bursts.size
  decreases to
  claim job.serial_time(quantum, switch_cost, from) <= job.serial_time(quantum, switch_cost, to)

  if from < to { serial_time_grows(job, quantum, switch_cost, from, to - 1) }
}

proof fn time_is_left(plan: Plan, state: State) {
  require state.is_sound(plan)
  claim state.time_left(plan) >= 0

  prove every at, job in plan.jobs { state.jobs[at].time_left(job, plan) >= 0 } by {
    serial_time_grows(
      job,
      plan.quantum,
      plan.switch_cost,
      state.jobs[at].burst + 1,
      job.bursts.size,
    )
  }
}

pub proof fn turn_spends_time(plan: Plan, job: Job, before: Progress, start: Int, is_alone: Bool) {
  require plan.quantum >= 1, plan.switch_cost >= 0, job.is_valid()
  require before.adds_up(job, plan.quantum), before.place is :ready

  spec after = before.after_turn(job, start, start + min(before.left, plan.quantum), is_alone)
  claim after.since + after.time_left(job, plan)
    == start - plan.switch_cost + before.time_left(job, plan)
  claim after.since >= start + min(before.left, plan.quantum)
  claim 0 <= after.work_left(job) < before.work_left(job)

  if before.left > plan.quantum { one_quantum_less(before.left, plan.quantum) }
}

// A step changes only one job.
proof fn one_job_changes(plan: Plan, before: State, after: State, at: Int) {
  require 0 <= at < plan.jobs.size, before.jobs.size == plan.jobs.size
  require after.jobs.size == plan.jobs.size,
    after.jobs == before.jobs.with_item_at(at, after.jobs[at])

  spec job = plan.jobs[at]
  claim after.time_left(plan) - after.jobs[at].time_left(job, plan)
    == before.time_left(plan) - before.jobs[at].time_left(job, plan)
  claim after.work_left(plan) - after.jobs[at].work_left(job)
    == before.work_left(plan) - before.jobs[at].work_left(job)
}

pub proof fn step_makes_progress(plan: Plan, state: State) {
  require state.is_sound(plan)
  claim state.work_left(plan) >= 0
  claim state.is_over() or state.step(plan).work_left(plan) < state.work_left(plan)

  prove every at, job in plan.jobs { state.jobs[at].work_left(job) >= 0 }

  if first_due(state.jobs) is some(job)
      and (state.queue.size == 0 or state.jobs[job].since <= state.turn_end(plan)) {
    one_job_changes(plan, state, state.admit(job), job)
  } else {
    if state.front(plan) is some(job) {
      turn_spends_time(
        plan,
        plan.jobs[job],
        state.jobs[job],
        state.turn_start(plan),
        state.queue.size == 1,
      )
      one_job_changes(plan, state, state.turn(plan), job)
    }
  }
}

proof fn step_has_time(plan: Plan, limit: Int, state: State) {
  require state.is_sound(plan), state.has_time(plan, limit)
  claim state.step(plan).has_time(plan, limit)

  if state.next_to_run(plan) is some(job) {
    turn_spends_time(
      plan,
      plan.jobs[job],
      state.jobs[job],
      state.turn_start(plan),
      state.queue.size == 1,
    )
    one_job_changes(plan, state, state.turn(plan), job)
  }
}

proof fn steps_have_time(plan: Plan, limit: Int, steps: Int) {
  require plan.is_valid(), plan.fits(limit)
  decreases max(steps, 0)
  claim plan.start().after(plan, steps).has_time(plan, limit)

  if steps > 0 {
    steps_have_time(plan, limit, steps - 1)
    steps_are_sound(plan, plan.start(), steps - 1)
    step_has_time(plan, limit, plan.start().after(plan, steps - 1))
  } else {
    prove every at, job in plan.jobs {
      plan.start().jobs[at].time_left(job, plan)
        == job.serial_time(plan.quantum, plan.switch_cost, job.bursts.size)
    }
  }
}

pub proof fn turn_is_within(plan: Plan, limit: Int, state: State) {
  require plan.is_valid(), plan.fits(limit), plan.start().leads_to(plan, state)
  claim state.turn_end(plan) <= limit

  start_is_sound(plan)
  stays_sound(plan, plan.start(), state)
  end_is_later(plan, state)
  leads_to_end(plan, plan.start(), state)
  stays_within(plan, limit, state.end(plan))
}

// The end is as late as any time before it.
pub proof fn end_is_later(plan: Plan, state: State) {
  require state.is_sound(plan)
  decreases state.work_left(plan)

  spec end = state.end(plan)
  claim end.is_sound(plan) and end.is_over()
  claim state.turn_end(plan) <= end.now and every job in state.jobs { job.since <= end.now }

  step_makes_progress(plan, state)
  unfold state.end(plan)
  if not state.is_over() {
    step_is_sound(plan, state)
    end_is_later(plan, state.step(plan))
    times_only_rise(plan, state)
  }
}

proof fn times_only_rise(plan: Plan, state: State) {
  require state.is_sound(plan)

  spec next = state.step(plan)
  claim next.jobs.size == state.jobs.size
    and every at, job in state.jobs { job.since <= next.jobs[at].since }
  claim state.turn_end(plan) <= next.turn_end(plan)
}

pub proof fn leads_to_end(plan: Plan, start: State, state: State) {
  require state.is_sound(plan), start.leads_to(plan, state)
  decreases state.work_left(plan)
  claim start.leads_to(plan, state.end(plan))

  step_makes_progress(plan, state)
  if not state.is_over() {
    step_is_sound(plan, state)
    leads_on(plan, start, state)
    leads_to_end(plan, start, state.step(plan))
  }
}
