part of rules

// How many times a job has left the processor.
spec fn Progress.departures(self) -> Int { @preemptions + @burst / 2 + Int(@place is :finished) }

spec fn State.switches(self) -> Int { @jobs.sum(job => job.departures()) + Int(@is_loaded) }

// Whether the processor's totals agree with the jobs' and with the clock.
spec fn State.is_accounted(self, plan: Plan) -> Bool {
  @running == @jobs.sum(job => job.ran)
    and @switching == plan.switch_cost * @switches()
    and @now - plan.start().now == @running + @switching + @idle
}

proof fn step_is_accounted(plan: Plan, state: State) {
  require state.is_sound(plan), state.is_accounted(plan)

  spec next = state.step(plan)
  claim next.is_accounted(plan)

  unfold state.step(plan)
  if state.next_to_run(plan) is some(job) {
    prove next.jobs[job].departures() + Int(next.is_loaded) == state.jobs[job].departures() + 1
  }
}

proof fn ends_accounted(plan: Plan, state: State) {
  require state.is_sound(plan), state.is_accounted(plan)
  decreases state.work_left(plan)
  claim state.end(plan).is_accounted(plan)

  step_makes_progress(plan, state)
  if not state.is_over() {
    step_is_sound(plan, state)
    step_is_accounted(plan, state)
    ends_accounted(plan, state.step(plan))
  }
}

proof fn sums_finished(plan: Plan, jobs: [Progress], count: Int) {
  require plan.is_valid(), jobs.size == plan.jobs.size, 0 <= count <= jobs.size
  require every at, job in jobs {
    job.place is :finished and job.adds_up(plan.jobs[at], plan.quantum)
  }

  decreases count
  claim jobs[..count].sum(job => job.ran) == plan.jobs[..count].sum(job => job.computation(0))
  claim jobs[..count].sum(job => job.departures()) + jobs[..count].sum(job => job.lone_turns)
    == plan.jobs[..count].sum(job => job.turns(plan.quantum))

  if count > 0 {
    sums_finished(plan, jobs, count - 1)
    (last, job) = (jobs[count - 1], plan.jobs[count - 1])
    prove last.ran == job.computation(0)
      and last.departures() + last.lone_turns == job.turns(plan.quantum)
  }
}
