part of farm_rules

// The most time after `clock` that a job may yet spend switching, running or in input/output.
spec fn time_left(progress: Progress, turn: Turn?, job: rules.Job, plan: Plan, clock: Int) -> Int {
  serial = progress.time_left(job, plan)
  if turn is some(it) {
    serial - plan.switch_cost - (progress.left - it.rest) + max(it.end - clock, 0)
  } else {
    serial + if progress.place is :away { max(progress.since - clock, 0) } else { 0 }
  }
}

spec fn State.job_time_left(self, plan: Plan, clock: Int, at: Int) -> Int {
  if not (0 <= at < min(@jobs.size, plan.jobs.size)) { return 0 }
  time_left(@jobs[at], @turn(at), plan.jobs[at], plan, clock)
}

spec fn State.time_left(self, plan: Plan, clock: Int) -> Int {
  range_list(0, plan.jobs.size).sum(at => @job_time_left(plan, clock, at))
}

// Every job has arrived by this time. After it, time only passes while some job uses up its own.
spec fn State.clock(self, plan: Plan, limit: Int) -> Int { max(@now, limit - plan.serial_time()) }

spec fn State.has_time(self, plan: Plan, limit: Int) -> Bool {
  @clock(plan, limit) + @time_left(plan, @clock(plan, limit)) <= limit
}

proof fn time_is_left(plan: Plan, processors: Int, state: State, clock: Int) {
  require state.is_sound(plan, processors), clock >= state.now
  claim state.time_left(plan, clock) >= 0
  claim every job in state.jobs { job.since <= clock + state.time_left(plan, clock) }

  prove every at, job in state.jobs {
    state.job_time_left(plan, clock, at) >= max(job.since - clock, 0)
  }
}

// No job's time left grows, and one has at least `spent` less.
proof fn spends_time(
  plan: Plan,
  before: State,
  clock: Int,
  after: State,
  later: Int,
  job: Int,
  spent: Int,
) {
  require every at in 0..plan.jobs.size {
    after.job_time_left(plan, later, at) <= before.job_time_left(plan, clock, at)
  }

  require 0 <= job < plan.jobs.size
  require after.job_time_left(plan, later, job) + spent <= before.job_time_left(plan, clock, job)
  claim after.time_left(plan, later) + spent <= before.time_left(plan, clock)
}

proof fn turn_end_has_time(
  plan: Plan,
  processors: Int,
  state: State,
  clock: Int,
  job: Int,
  turn: Turn,
) {
  require state.is_sound(plan, processors), state.turn(job) == turn, turn.end == state.now
  require clock >= state.now

  spec before = state.time_left(plan, clock)
  claim state.finish_turn(plan, job, false).time_left(plan, clock) <= before
  claim state.preempt(plan, job).time_left(plan, clock) <= before
  claim turn.rest == 0 or state.renew(plan, job).time_left(plan, clock) <= before

  started = turn.end - min(state.jobs[job].left, plan.quantum)
  rules.turn_spends_time(plan, plan.jobs[job], state.jobs[job], started, true)
  spends_time(plan, state, clock, state.finish_turn(plan, job, false), clock, job, 0)
  if turn.rest != 0 {
    spends_time(plan, state, clock, state.renew(plan, job), clock, job, 0)
  }
}

proof fn move_has_time(plan: Plan, processors: Int, limit: Int, state: State, time: Int, job: Int) {
  require state.is_sound(plan, processors), state.has_time(plan, limit), 0 <= job < plan.jobs.size
  require (state.jobs[job].place is :away and state.jobs[job].since == time)
    or (state.turn(job) is some(turn) and turn.end == time)
  claim state.move_to(time).has_time(plan, limit)

  next = state.move_to(time)
  (clock, later) = (state.clock(plan, limit), next.clock(plan, limit))
  spends_time(plan, state, clock, next, later, job, later - clock)
}

proof fn step_has_time(plan: Plan, processors: Int, limit: Int, state: State) {
  require state.is_sound(plan, processors), state.has_time(plan, limit)
  claim state.step(plan).has_time(plan, limit)

  clock = state.clock(plan, limit)
  if not state.is_settled {
    if state.next_due() == state.now and first_due(state.jobs) is some(job) {
      spends_time(plan, state, clock, state.admit(job), clock, job, 0)
    } else if state.next_end(:burst) == state.now
        and first_to_end(state.turns, :burst) is some(job)
        and state.turn(job) is some(turn) {
      turn_end_has_time(plan, processors, state, clock, job, turn)
    }
  } else if state.free > 0 and state.queue.size > 0 {
    spends_time(plan, state, clock, state.switch_in(plan), clock, state.queue[0], 0)
  } else if state.next_end(:quantum) == state.now
      and first_to_end(state.turns, :quantum) is some(job)
      and state.turn(job) is some(turn) {
    turn_end_has_time(plan, processors, state, clock, job, turn)
  } else if sooner(state.next_change(), state.next_end(:quantum)) is some(time) {
    if state.next_due() == time and first_due(state.jobs) is some(job) {
      move_has_time(plan, processors, limit, state, time, job)
    } else if state.next_end(:burst) == time and first_to_end(state.turns, :burst) is some(job) {
      move_has_time(plan, processors, limit, state, time, job)
    } else if first_to_end(state.turns, :quantum) is some(job) {
      move_has_time(plan, processors, limit, state, time, job)
    }
  }
}

proof fn steps_have_time(plan: Plan, processors: Int, limit: Int, steps: Int) {
  require plan.is_valid(), processors >= 1, plan.fits(limit)
  decreases max(steps, 0)
  claim start(plan, processors).after(plan, steps).has_time(plan, limit)

  first = start(plan, processors)
  if steps > 0 {
    steps_have_time(plan, processors, limit, steps - 1)
    steps_are_sound(plan, processors, steps - 1)
    step_has_time(plan, processors, limit, first.after(plan, steps - 1))
  } else {
    prove every at, job in plan.jobs {
      first.job_time_left(plan, first.clock(plan, limit), at)
        == job.serial_time(plan.quantum, plan.switch_cost, job.bursts.size)
    }
  }
}
