part of rules

pub spec fn Plan.is_followed_by(self, later: Plan) -> Bool {
  @jobs.size > 0
    and later.jobs.size > 0
    and later.quantum == @quantum
    and later.switch_cost == @switch_cost
    and every job in later.jobs { job.arrival > @end().now }
}

spec fn Plan.plus(self, later: Plan) -> Plan { Plan { ..self, jobs: @jobs + later.jobs } }

// A state of the first jobs, with the later ones yet to arrive.
spec fn State.ahead_of(self, later: Plan) -> State {
  State { ..self, jobs: @jobs + later.start().jobs }
}

// A state of the later jobs, with the first ones finished.
spec fn State.behind(self, first: Plan, later: Plan) -> State {
  end = first.end()
  State {
    ..self,
    jobs: end.jobs + @jobs,
    queue: @queue.map(job => job + end.jobs.size),
    running: end.running + @running,
    switching: end.switching + @switching,
    idle: end.idle + (later.start().now - end.now) + @idle,
  }
}

proof fn starts_ahead(first: Plan, later: Plan) {
  require first.is_valid(), first.is_followed_by(later)
  claim first.plus(later).start() == first.start().ahead_of(later)

  end_is_later(first, first.start())
  jobs = first.start().jobs + later.start().jobs
  prove first.plus(later).start().jobs == jobs
}

proof fn steps_ahead(first: Plan, later: Plan, state: State) {
  require state.is_sound(first),
    not state.is_over(),
    state.end(first) == first.end(),
    first.is_followed_by(later)
  claim state.ahead_of(later).step(first.plus(later)) == state.step(first).ahead_of(later)

  (whole, joined) = (first.plus(later), state.ahead_of(later))
  end_is_later(first, state)
  unfold joined.step(whole)
  prove joined.turn_end(whole) == state.turn_end(first)
  if first_due(state.jobs) is some(job) {
    prove first_due(joined.jobs) == job
    prove joined.admit(job) == state.admit(job).ahead_of(later)
  } else {
    prove state.queue.size > 0
  }
}

proof fn runs_ahead(first: Plan, later: Plan, state: State) {
  spec whole = first.plus(later)

  require state.is_sound(first), state.end(first) == first.end(), first.is_followed_by(later)
  require whole.start().leads_to(whole, state.ahead_of(later))
  decreases state.work_left(first)

  claim whole.start().leads_to(whole, first.end().ahead_of(later))

  step_makes_progress(first, state)
  if not state.is_over() {
    step_is_sound(first, state)
    step_makes_progress(first, state.step(first))
    steps_ahead(first, later, state)
    leads_on(whole, whole.start(), state.ahead_of(later))
    runs_ahead(first, later, state.step(first))
  }
}

// The processor idles until the first of the later jobs arrives.
proof fn changes_over(first: Plan, later: Plan) {
  require first.end().is_sound(first), first.end().is_over(), first.is_followed_by(later)
  claim first.end().ahead_of(later).step(first.plus(later))
    == later.start().step(later).behind(first, later)
  claim not later.start().is_over()

  prove later.start().jobs[0].place is :away
}

proof fn steps_behind(first: Plan, later: Plan, state: State) {
  require first.end().is_sound(first),
    first.end().is_over(),
    first.is_followed_by(later),
    state.is_sound(later)
  claim state.behind(first, later).step(first.plus(later)) == state.step(later).behind(first, later)

  (whole, joined, count) = (first.plus(later), state.behind(first, later), first.jobs.size)
  prove joined.turn_end(whole) == state.turn_end(later)
  if first_due(state.jobs) is some(job) {
    prove joined.admit(count + job) == state.admit(job).behind(first, later)
  } else {
    prove first_due(joined.jobs) is none
  }

  prove joined.turn(whole) == state.turn(later).behind(first, later)
}

proof fn runs_behind(first: Plan, later: Plan, state: State) {
  spec whole = first.plus(later)

  require first.end().is_sound(first),
    first.end().is_over(),
    first.is_followed_by(later),
    state.is_sound(later)
  require whole.start().leads_to(whole, state.behind(first, later))
  decreases state.work_left(later)

  claim whole.start().leads_to(whole, state.end(later).behind(first, later))

  step_makes_progress(later, state)
  if not state.is_over() {
    step_is_sound(later, state)
    steps_behind(first, later, state)
    leads_on(whole, whole.start(), state.behind(first, later))
    runs_behind(first, later, state.step(later))
  }
}
