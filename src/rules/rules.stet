// The rules of round-robin scheduling, as steps that change a state. None of this is compiled. The
// simulations are proved to give the schedule that it defines.
part proofs/rules, proofs/rules_limit, proofs/rules_stretches, proofs/rules_totals

// A job's bursts alternate between computation and input/output.
pub spec data Job { arrival: Int, bursts: List<Int> }

pub spec data Plan { quantum: Int, switch_cost: Int, jobs: List<Job> }

pub spec fn Job.is_valid(self) -> Bool {
  @arrival >= 0 and @bursts.size % 2 == 1 and every burst in @bursts { burst >= 0 }
}

pub spec fn Plan.is_valid(self) -> Bool {
  @quantum >= 1 and @switch_cost >= 0 and every job in @jobs { job.is_valid() }
}

// A job is away before it arrives, and during input/output.
pub spec type Place = away | ready | finished

pub spec data Progress {
  place: Place,
  since: Int,  // when it became ready or will, or else when it finished
  burst: Int = 0,
  left: Int,  // of that burst
  ran: Int = 0,
  waiting: Int = 0,
  preemptions: Int = 0,
  lone_turns: Int = 0,  // quanta that ended with no other job ready
}

pub spec data State {
  jobs: List<Progress>,
  queue: List<Int> = [],
  now: Int,
  is_loaded: Bool = false,  // The job at the front of the queue is already switched in.
  running: Int = 0,
  switching: Int = 0,
  idle: Int = 0,
}

// The job that's away and becomes ready first. In a tie, that's the earlier one in the file.
pub spec fn first_due(jobs: [Progress]) -> Int? {
  claim (result is none) == every job in jobs { job.place is not :away }
  claim if result is some(first) { is_first_due(jobs, first) }

  last = jobs.last() else return none
  earlier = first_due(jobs[..jobs.size - 1])
  if last.place is not :away { return earlier }
  if earlier is some(at) and jobs[at].since <= last.since { at } else { jobs.size - 1 }
}

pub spec fn is_first_due(jobs: [Progress], first: Int) -> Bool {
  0 <= first < jobs.size and jobs[first].place is :away and every at, job in jobs {
    if job.place is :away {
      jobs[first].since < job.since or (jobs[first].since == job.since and first <= at)
    }
  }
}

// The job at the front of the queue.
pub spec fn State.front(self, plan: Plan) -> Int? {
  if @queue.size > 0 and 0 <= @queue[0] < @jobs.size <= plan.jobs.size { @queue[0] } else { none }
}

// When the front job is switched in, and starts to run.
pub spec fn State.turn_start(self, plan: Plan) -> Int {
  if @is_loaded { @now } else { @now + plan.switch_cost }
}

pub spec fn State.turn_end(self, plan: Plan) -> Int {
  job = @front(plan) else return @now
  @turn_start(plan) + min(@jobs[job].left, plan.quantum)
}

// Puts a job that's due at the back of the queue. If that's empty, the processor idles until then.
pub spec fn State.admit(self, job: Int) -> State {
  require 0 <= job < @jobs.size

  idle = if @queue.size == 0 { max(@jobs[job].since - @now, 0) } else { 0 }
  State {
    ..self,
    jobs: @jobs.with_item_at(job, Progress { ..@jobs[job], place: :ready }),
    queue: @queue + [job],
    now: @now + idle,
    idle: @idle + idle,
  }
}

// A job after a turn in which it ran from `start` to `end`. It was waiting until `start`.
pub spec fn Progress.after_turn(self, job: Job, start: Int, end: Int, is_alone: Bool) -> Progress {
  ran = Progress {
    ..self,
    since: end,
    left: @left - (end - start),
    ran: @ran + (end - start),
    waiting: @waiting + (start - @since),
  }

  if ran.left > 0 and is_alone { return Progress { ..ran, lone_turns: @lone_turns + 1 } }
  if ran.left > 0 { return Progress { ..ran, preemptions: @preemptions + 1 } }
  if not (0 <= @burst < job.bursts.size - 2) { return Progress { ..ran, place: :finished } }

  (input_output, left) = (job.bursts[@burst + 1], job.bursts[@burst + 2])
  Progress { ..ran, place: :away, since: end + input_output, burst: @burst + 2, left }
}

// Runs the front job for a quantum, or to the end of its burst if that's sooner.
pub spec fn State.turn(self, plan: Plan) -> State {
  job = @front(plan) else return self
  (start, end, others) = (@turn_start(plan), @turn_end(plan), @queue[1..])
  progress = @jobs[job].after_turn(plan.jobs[job], start, end, others.size == 0)
  stays = @jobs[job].left > plan.quantum
  State {
    ..self,
    jobs: @jobs.with_item_at(job, progress),
    queue: if stays { others + [job] } else { others },
    now: end,
    is_loaded: stays and others.size == 0,
    running: @running + (end - start),
    switching: @switching + (start - @now),
  }
}

// A job that's due by the end of a turn queues ahead of the one that the turn preempts.
pub spec fn State.step(self, plan: Plan) -> State {
  opaque

  if first_due(@jobs) is some(job) and (@queue.size == 0 or @jobs[job].since <= @turn_end(plan)) {
    @admit(job)
  } else {
    @turn(plan)
  }
}

pub spec fn State.after(self, plan: Plan, steps: Int) -> State {
  decreases max(steps, 0)

  if steps <= 0 { self } else { @after(plan, steps - 1).step(plan) }
}

pub spec fn Job.start(self) -> Progress {
  Progress { place: :away, since: @arrival, left: @bursts.first() else 0 }
}

// The clock starts at the first arrival.
pub spec fn Plan.start(self) -> State {
  jobs = @jobs.map(job => job.start())
  State { jobs, now: if first_due(jobs) is some(first) { jobs[first].since } else { 0 } }
}

pub spec data Steps { count: Int }

pub spec fn State.leads_to(self, plan: Plan, later: State) -> Bool {
  opaque

  any steps: Steps { @after(plan, steps.count) == later }
}

pub spec fn State.is_over(self) -> Bool {
  @queue.size == 0 and every job in @jobs { job.place is :finished }
}

// Whether this is the state in which the plan ends. No other is, as `has_one_end` shows.
pub spec fn Plan.ends_in(self, state: State) -> Bool {
  @start().leads_to(self, state) and state.is_over()
}

// The state after all the remaining steps, each of which leaves less work.
pub spec fn State.end(self, plan: Plan) -> State {
  opaque

  decreases max(@work_left(plan), 0)

  next = @step(plan)
  if not @is_over() and 0 <= next.work_left(plan) < @work_left(plan) {
    next.end(plan)
  } else {
    self
  }
}

pub spec fn Plan.end(self) -> State { @start().end(self) }

// The sum of a job's computation bursts, from `burst` on.
pub spec fn Job.computation(self, burst: Int) -> Int {
  decreases max(@bursts.size - burst, 0)

  if 0 <= burst < @bursts.size { @bursts[burst] + @computation(burst + 2) } else { 0 }
}

// The quanta that a computation burst uses up before the turn in which it ends.
pub spec fn full_quanta(burst: Int, quantum: Int) -> Int {
  claim result >= 0

  if burst <= quantum or quantum <= 0 { 0 } else { (burst - 1) / quantum }
}

// The same, for all of a job's computation from `burst` on.
pub spec fn Job.full_quanta(self, quantum: Int, burst: Int) -> Int {
  decreases max(@bursts.size - burst, 0)
  claim result >= 0

  if not (0 <= burst < @bursts.size) { return 0 }
  full_quanta(@bursts[burst], quantum) + @full_quanta(quantum, burst + 2)
}

// How many turns a job has: one for each whole quantum, and one more for each computation burst.
pub spec fn Job.turns(self, quantum: Int) -> Int {
  @full_quanta(quantum, 0) + (@bursts.size + 1) / 2
}

pub spec fn Plan.turns(self) -> Int { @jobs.sum(job => job.turns(@quantum)) }

pub spec fn Plan.computation(self) -> Int { @jobs.sum(job => job.computation(0)) }

// How long a computation burst takes if it pays for a switch at every turn.
pub spec fn slowest(burst: Int, quantum: Int, switch_cost: Int) -> Int {
  burst + (full_quanta(burst, quantum) + 1) * switch_cost
}

// The same for a job's first `count` bursts, with its input/output.
pub spec fn Job.serial_time(self, quantum: Int, switch_cost: Int, count: Int) -> Int {
  decreases max(count, 0)

  if not (0 < count <= @bursts.size) { return 0 }
  burst = @bursts[count - 1]
  last = if count % 2 == 1 { slowest(burst, quantum, switch_cost) } else { burst }
  @serial_time(quantum, switch_cost, count - 1) + last
}

// How long the jobs would take if no bursts overlapped and every quantum paid for a switch.
pub spec fn Plan.serial_time(self) -> Int {
  @jobs.sum(job => job.serial_time(@quantum, @switch_cost, job.bursts.size))
}

pub spec fn Plan.fits(self, limit: Int) -> Bool {
  @serial_time() <= limit and every job in @jobs { job.arrival + @serial_time() <= limit }
}

// What follows from the rules.

// The processor only idles while no job is ready, and never past the time when one is due. All
// other time goes to a switch or a turn.
pub proof fn never_idles_while_ready(plan: Plan, state: State) {
  require plan.is_valid(), plan.start().leads_to(plan, state)

  spec next = state.step(plan)
  claim if next.idle != state.idle {
    every job in state.jobs {
      job.place is :finished or (job.place is :away and job.since >= next.now)
    }
  }

  claim next.now - state.now
    == (next.idle - state.idle)
      + (next.switching - state.switching)
      + (next.running - state.running)

  stays_sound(plan, plan.start(), state)
}

// No job has its turn ahead of one that became ready before it did.
pub proof fn nobody_is_overtaken(plan: Plan, state: State) {
  require plan.is_valid(), plan.start().leads_to(plan, state)
  claim if state.front(plan) is some(front) {
    every job in state.jobs {
      job.place is :finished or state.jobs[front].since <= job.since
    }
  }

  stays_sound(plan, plan.start(), state)
}

// Each job runs for the sum of its computation bursts. It spends all the rest of its time in
// input/output or waiting, and each quantum that it outlasts is a preemption unless it was alone.
pub proof fn every_job_is_served(plan: Plan, state: State) {
  require plan.is_valid(), plan.ends_in(state)
  claim state.jobs.size == plan.jobs.size and every at, job in plan.jobs {
    progress = state.jobs[at]
    progress.ran == job.computation(0)
      and progress.waiting >= 0
      and progress.since == job.arrival + job.bursts.sum() + progress.waiting
      and progress.preemptions == job.full_quanta(plan.quantum, 0) - progress.lone_turns
  }

  stays_sound(plan, plan.start(), state)
}

// The processor runs for the sum of all the computation bursts, and pays for a switch at every turn
// except one that follows a lone turn. It's idle for the rest of the time.
pub proof fn time_adds_up(plan: Plan) {
  require plan.is_valid()

  spec end = plan.end()
  claim end.running == plan.computation() and not end.is_loaded
  claim end.switching == plan.switch_cost * (plan.turns() - end.jobs.sum(job => job.lone_turns))
  claim end.now - plan.start().now == end.running + end.switching + end.idle

  start_is_sound(plan)
  prove plan.start().is_accounted(plan)
  ends_accounted(plan, plan.start())
  has_an_end(plan)
  sums_finished(plan, end.jobs, plan.jobs.size)
  prove end.jobs[..plan.jobs.size] == end.jobs and plan.jobs[..plan.jobs.size] == plan.jobs
}

// No time in a schedule is later than the last arrival and the serial time together.
pub proof fn stays_within(plan: Plan, limit: Int, state: State) {
  require plan.is_valid(), plan.fits(limit), plan.start().leads_to(plan, state)
  claim state.now <= limit and every job in state.jobs { job.since <= limit }

  unfold plan.start().leads_to(plan, state)
  prove every steps: Steps { plan.start().after(plan, steps.count).has_time(plan, limit) } by {
    steps_have_time(plan, limit, steps.count)
  }

  start_is_sound(plan)
  time_is_left(plan, state)
}

// Jobs that arrive after all the earlier ones have finished can be scheduled by themselves.
pub proof fn ends_apart(first: Plan, later: Plan) {
  require first.is_valid(), later.is_valid(), first.is_followed_by(later)

  spec whole = Plan { ..first, jobs: first.jobs + later.jobs }
  claim whole.end().jobs == first.end().jobs + later.end().jobs
    and whole.end().now == later.end().now

  start_is_sound(first)
  start_is_sound(later)
  has_an_end(first)
  has_an_end(later)
  starts_ahead(first, later)
  leads_by(whole, whole.start(), Steps { count: 0 })
  runs_ahead(first, later, first.start())

  leads_on(whole, whole.start(), first.end().ahead_of(later))
  changes_over(first, later)
  step_is_sound(later, later.start())
  runs_behind(first, later, later.start().step(later))
  step_makes_progress(later, later.start())
  step_makes_progress(later, later.start().step(later))
  unfold later.start().end(later)

  has_an_end(whole)
  has_one_end(whole, whole.end(), later.end().behind(first, later))
}

pub proof fn has_an_end(plan: Plan) {
  require plan.is_valid()
  claim plan.ends_in(plan.end()) and plan.end().is_sound(plan)

  start_is_sound(plan)
  leads_by(plan, plan.start(), Steps { count: 0 })
  end_is_later(plan, plan.start())
  leads_to_end(plan, plan.start(), plan.start())
}

pub proof fn has_one_end(plan: Plan, one: State, other: State) {
  require plan.ends_in(one), plan.ends_in(other)
  claim one == other

  prove every steps: Steps {
    if plan.start().after(plan, steps.count).is_over() {
      every later: Steps {
        later.count < steps.count
          or plan.start().after(plan, later.count) == plan.start().after(plan, steps.count)
      }
    }
  } by {
    stays_over(plan, plan.start(), steps.count)
  }
}
