// For proofs: the batched simulation between its rounds. It's *on course* if stepping through the
// rules gets to the same point, and the lemmas show that a round, a batch or a wait keeps it so.
import /src/rules/rules { State, first_due }
import ./event { Event, are_after, are_sorted, drops_first, first_is_least }
import ./layout { Layout, finds_burst, finds_job }
import ./turns { Done, Ready, Round, are_in, outlast, period_of, skipped }

pub spec data Course {
  now: Int,
  queue: List<Ready>,
  away: List<Event>,
  finishes: List<Done>,
  lone_turns: List<Int>,  // of each job
}

// Where a job's current burst is.
spec fn burst_of(layout: Layout, state: State, job: Int) -> Int {
  layout.place(job, state.jobs.get(job)?.burst else 0)
}

spec fn is_event(layout: Layout, state: State, event: Event) -> Bool {
  job = layout.job_at(event.burst)
  state.jobs.get(job) is some(progress)
    and progress.place is :away
    and event == Event { time: progress.since, burst: burst_of(layout, state, job) }
}

spec fn is_finish(layout: Layout, state: State, done: Done) -> Bool {
  job = layout.job_at(done.slot)
  state.jobs.get(job) is some(progress)
    and progress.place is :finished
    and done == Done { slot: layout.slot(job), time: progress.since }
}

// A job that keeps the processor will be charged for a switch, so the clock is behind by one.
spec fn Course.matches(self, layout: Layout, state: State) -> Bool {
  layout.is_valid()
    and state.is_sound(layout.plan)
    and @now == state.now - (if state.is_loaded { layout.plan.switch_cost } else { 0 })
    and @queue.size == state.queue.size
    and (every at, job in state.queue {
      @queue[at] == Ready { burst: burst_of(layout, state, job), left: state.jobs[job].left }
    })
    and are_sorted(@away)
    and (every event: Event { @away.count_of(event) == Int(is_event(layout, state, event)) })
    and (every done: Done {
      @finishes.count_of(done) == Int(is_finish(layout, state, done))
    })
    and @lone_turns == state.jobs.map(job => job.lone_turns)
}

spec fn Course.is_reached(self, layout: Layout, is_loaded: Bool) -> Bool {
  opaque

  any state: State {
    layout.plan.start().leads_to(layout.plan, state)
      and @matches(layout, state)
      and state.is_loaded == is_loaded
  }
}

pub spec fn Course.is_on(self, layout: Layout) -> Bool {
  opaque

  @is_reached(layout, false) or @is_reached(layout, true)
}

pub spec fn Course.round(self) -> Round { Round { now: @now, away: @away, finishes: @finishes } }

// Partway through a round, with `tasks` still to have their turns.
pub spec fn course_of(round: Round, tasks: [Ready], lone_turns: [Int]) -> Course {
  Course {
    now: round.now,
    queue: tasks + round.next,
    away: round.away,
    finishes: round.finishes,
    lone_turns,
  }
}

pub spec fn with_lone_turns(lone_turns: [Int], layout: Layout, burst: Int, turns: Int) -> [Int] {
  job = layout.job_at(burst)
  if 0 <= job < lone_turns.size {
    lone_turns.with_item_at(job, lone_turns[job] + turns)
  } else {
    lone_turns
  }
}

// After a round in which `tasks` had their turns. `has_all` says that no other job is ready.
pub spec fn course_after(
  played: Round,
  layout: Layout,
  tasks: [Ready],
  lone_turns: [Int],
  has_all: Bool,
) -> Course {
  if not (has_all and played.leaves_alone(layout, tasks)) {
    return course_of(played, [], lone_turns)
  }

  refunded = Round { ..played, now: played.now - layout.plan.switch_cost }
  course_of(refunded, [], with_lone_turns(lone_turns, layout, played.next[0].burst, 1))
}

pub spec fn Course.after_turns(self, layout: Layout, has_all: Bool) -> Course {
  course_after(@round().play(layout, @queue), layout, @queue, @lone_turns, has_all)
}

pub spec fn Course.after_round(self, layout: Layout) -> Course { @after_turns(layout, true) }

// The first turn of those that are left can be taken, once no job is due by its end.
pub proof fn takes_one_turn(
  round: Round,
  layout: Layout,
  tasks: [Ready],
  lone_turns: [Int],
  has_all: Bool,
) {
  require round.is_in(layout),
    are_in(tasks, layout),
    tasks.size > 0,
    are_after(round.away, round.first_end(layout, tasks))

  spec turned = round.turn(layout, tasks[0])
  spec next = course_after(turned, layout, tasks, lone_turns, has_all and tasks.size == 1)
  claim course_after(round.play(layout, tasks), layout, tasks, lone_turns, has_all) == course_after(
    Round { ..turned, now: next.now }.play(layout, tasks[1..]),
    layout,
    tasks[1..],
    next.lone_turns,
    has_all,
  )
}

// How long each round of a batch takes. A job that's alone pays for no switches.
pub spec fn batch_round(layout: Layout, size: Int) -> Int {
  if size == 1 { layout.plan.quantum } else { size * period_of(layout) }
}

// Whether no burst ends, no job arrives and none returns in the next `rounds` rounds.
pub spec fn Course.is_quiet_for(self, layout: Layout, rounds: Int) -> Bool {
  first_end = @now + @queue.size * period_of(layout)
  rounds >= 0
    and outlast(@queue, layout, rounds)
    and (rounds == 0
      or are_after(@away, first_end + (rounds - 1) * batch_round(layout, @queue.size)))
}

pub spec fn Course.after_batch(self, layout: Layout, rounds: Int) -> Course {
  Course {
    ..self,
    now: @now + rounds * batch_round(layout, @queue.size),
    queue: skipped(@queue, layout, rounds),
    lone_turns: if @queue.size == 1 {
      with_lone_turns(@lone_turns, layout, @queue[0].burst, rounds)
    } else {
      @lone_turns
    },
  }
}

// Every job's arrival, in the order of the records.
pub spec fn arrivals_of(layout: Layout) -> [Event] {
  range_list(0, layout.count())
    .map(job => Event { time: layout.plan.jobs[job].arrival, burst: layout.place(job, 0) })
}

proof fn has_bursts(layout: Layout, state: State) {
  require layout.is_valid(), state.is_sound(layout.plan)
  claim every job in 0..layout.count() {
    at = burst_of(layout, state, job)
    layout.job_at(at) == job and layout.starts[job] < at < layout.starts[job + 1]
  } by {
    finds_burst(layout, job, state.jobs[job].burst)
  }
}

// The first event is the job that the rules admit next.
proof fn has_first_due(course: Course, layout: Layout, state: State) {
  require course.matches(layout, state)
  claim if first_due(state.jobs) is some(job) {
    course.away.size > 0
      and course.away[0]
        == Event { time: state.jobs[job].since, burst: burst_of(layout, state, job) }
  } else {
    course.away.size == 0
  }

  has_bursts(layout, state)
  if course.away.size > 0 { prove is_event(layout, state, course.away[0]) }

  if first_due(state.jobs) is some(job) {
    due = Event { time: state.jobs[job].since, burst: burst_of(layout, state, job) }
    prove is_event(layout, state, due)
  }
}

proof fn reaches_next(course: Course, layout: Layout, state: State) {
  require layout.plan.start().leads_to(layout.plan, state),
    course.matches(layout, state.step(layout.plan))
  claim course.is_reached(layout, state.step(layout.plan).is_loaded)

  rules.leads_on(layout.plan, layout.plan.start(), state)
}

// With nothing in the queue, the clock moves on to the job that's admitted.
spec fn Course.admit(self, layout: Layout) -> Course {
  require @away.size > 0

  Course {
    ..self,
    now: if @queue.size == 0 { max(@now, @away[0].time) } else { @now },
    queue: @queue + [turns.ready_for(layout, @away[0].burst)],
    away: @away[1..],
  }
}

spec fn Course.can_admit(self, layout: Layout) -> Bool {
  @away.size > 0 and (@queue.size == 0 or @away[0].time <= @now + @queue[0].turn_length(layout))
}

proof fn admit_matches(course: Course, layout: Layout, state: State) {
  require course.matches(layout, state), course.can_admit(layout)

  spec next = state.step(layout.plan)
  claim course.admit(layout).matches(layout, next) and next.is_loaded == state.is_loaded

  has_first_due(course, layout, state)
  rules.step_is_sound(layout.plan, state)
  job = first_due(state.jobs) else 0
  prove next == state.admit(job)
  finds_burst(layout, job, state.jobs[job].burst)
  drops_first(course.away)
  prove every event: Event {
    is_event(layout, next, event) == (is_event(layout, state, event) and event != course.away[0])
  }

  prove every done: Done {
    is_finish(layout, next, done) == is_finish(layout, state, done)
  }
}

proof fn admits(course: Course, layout: Layout, is_loaded: Bool) {
  require course.is_reached(layout, is_loaded), course.can_admit(layout)
  claim course.admit(layout).is_reached(layout, is_loaded)

  prove every state: State {
    if layout.plan.start().leads_to(layout.plan, state) and course.matches(layout, state) {
      course.admit(layout).is_reached(layout, state.is_loaded)
    }
  } by {
    admit_matches(course, layout, state)
    reaches_next(course.admit(layout), layout, state)
  }
}

spec fn Course.is_lone(self, layout: Layout) -> Bool {
  @queue.size == 1 and @queue[0].stays(layout)
}

spec fn Course.turn(self, layout: Layout) -> Course {
  require @queue.size > 0

  turned = @round().turn(layout, @queue[0])
  if @is_lone(layout) {
    course_after(turned, layout, @queue, @lone_turns, true)
  } else {
    course_of(turned, @queue[1..], @lone_turns)
  }
}

proof fn turn_matches(course: Course, layout: Layout, state: State) {
  require course.matches(layout, state), course.queue.size > 0, not course.can_admit(layout)

  spec next = state.step(layout.plan)
  claim course.turn(layout).matches(layout, next) and next.is_loaded == course.is_lone(layout)

  has_first_due(course, layout, state)
  rules.step_is_sound(layout.plan, state)
  job = state.queue[0]
  (progress, turned) = (state.jobs[job], course.turn(layout))
  prove next == state.turn(layout.plan) by { unfold state.step(layout.plan) }
  prove next.now == course.now + course.queue[0].turn_length(layout)
  finds_burst(layout, job, progress.burst)
  if progress.burst + 1 < layout.plan.jobs[job].bursts.size {
    finds_burst(layout, job, progress.burst + 2)
  }

  prove next.jobs == state.jobs.with_item_at(job, next.jobs[job])
  prove every event: Event {
    turned.away.count_of(event) == Int(is_event(layout, next, event))
  } by {
    prove course.away.count_of(event) == Int(is_event(layout, state, event))
    cases layout.job_at(event.burst) == job
  }

  prove every done: Done {
    turned.finishes.count_of(done) == Int(is_finish(layout, next, done))
  } by {
    prove course.finishes.count_of(done) == Int(is_finish(layout, state, done))
    cases layout.job_at(done.slot) == job
  }

  prove turned.lone_turns == next.jobs.map(each => each.lone_turns)
  prove turned.queue.size == next.queue.size
  prove every at, each in next.queue {
    turned.queue[at] == Ready { burst: burst_of(layout, next, each), left: next.jobs[each].left }
  } by {
    if at + 1 < state.queue.size { prove each == state.queue[at + 1] and each != job }
  }
}

proof fn takes_turn(course: Course, layout: Layout, is_loaded: Bool) {
  require course.is_reached(layout, is_loaded), course.queue.size > 0, not course.can_admit(layout)
  claim course.turn(layout).is_reached(layout, course.is_lone(layout))

  prove every state: State {
    if layout.plan.start().leads_to(layout.plan, state) and course.matches(layout, state) {
      course.turn(layout).is_reached(layout, course.is_lone(layout))
    }
  } by {
    turn_matches(course, layout, state)
    reaches_next(course.turn(layout), layout, state)
  }
}

proof fn plays_on(
  round: Round,
  layout: Layout,
  tasks: [Ready],
  lone_turns: [Int],
  is_loaded: Bool,
) {
  require course_of(round, tasks, lone_turns).is_reached(layout, is_loaded)
  require round.is_in(layout), are_in(tasks, layout)
  decreases (tasks.size, round.away.size)

  spec end = course_after(round.play(layout, tasks), layout, tasks, lone_turns, true)
  claim end.is_on(layout)

  course = course_of(round, tasks, lone_turns)
  if not are_after(round.away, round.first_end(layout, tasks)) {
    admits(course, layout, is_loaded)
    plays_on(round.admit(layout), layout, tasks, lone_turns, is_loaded)
    return
  }

  if tasks.size == 0 { return }

  turned = round.turn(layout, tasks[0])
  takes_turn(course, layout, is_loaded)
  if not course.is_lone(layout) {
    turns.turn_is_in(round, layout, tasks[0])
    plays_on(turned, layout, tasks[1..], lone_turns, false)
  }
}

// A round gives what stepping does.
pub proof fn round_is_on(course: Course, layout: Layout) {
  require course.is_on(layout), course.round().is_in(layout), are_in(course.queue, layout)
  claim course.after_round(layout).is_on(layout)

  plays_on(course.round(), layout, course.queue, course.lone_turns, course.is_reached(layout, true))
}

// So does waiting for the next job, if none is ready.
pub proof fn wait_is_on(course: Course, layout: Layout) {
  require course.is_on(layout),
    course.round().is_in(layout),
    course.queue.size == 0,
    course.away.size > 0

  spec woken = Course { ..course, now: max(course.now, course.away[0].time) }
  claim woken.after_round(layout).is_on(layout)

  admits(course, layout, course.is_reached(layout, true))
  admitted = woken.round().admit(layout)
  plays_on(admitted, layout, course.queue, course.lone_turns, course.is_reached(layout, true))
}

// So does a batch of rounds in which nothing happens.
pub proof fn batch_is_on(course: Course, layout: Layout, rounds: Int) {
  require course.is_on(layout), course.round().is_in(layout), are_in(course.queue, layout)
  require course.is_quiet_for(layout, rounds)
  decreases rounds
  claim course.after_batch(layout, rounds).is_on(layout)

  if rounds == 0 { return }

  size = course.queue.size
  batch_is_on(course, layout, rounds - 1)
  before = course.after_batch(layout, rounds - 1)
  turns.skips_tasks(course.queue, layout, rounds - 1)
  round_is_on(before, layout)
  turns.passes(before.round(), layout, before.queue, size)
  passed = before.round().pass(layout, before.queue[..size])
  prove passed.next == skipped(course.queue, layout, rounds)

  // The batch's last round is an ordinary one.
  prove before.after_round(layout) == course.after_batch(layout, rounds)
}

pub proof fn counts_arrivals(layout: Layout, event: Event) {
  require layout.is_valid()

  spec job = layout.job_at(event.burst)
  claim arrivals_of(layout).count_of(event) == Int(arrivals_of(layout).get(job) == event)

  prove every at, arrival in arrivals_of(layout) { layout.job_at(arrival.burst) == at }
}

pub proof fn starts_on(course: Course, layout: Layout) {
  require layout.is_valid(),
    course.queue.size == 0,
    course.finishes.size == 0,
    are_sorted(course.away)
  require every event: Event {
    course.away.count_of(event) == arrivals_of(layout).count_of(event)
  }

  require course.lone_turns.size == layout.count(), every count in course.lone_turns { count == 0 }
  require course.now == (course.away.first()?.time else 0)
  claim course.is_on(layout)

  start = layout.plan.start()
  prove every event: Event {
    course.away.count_of(event) == Int(is_event(layout, start, event))
  } by {
    counts_arrivals(layout, event)
  }

  has_first_due(Course { ..course, now: start.now }, layout, start)
}

// It doesn't matter in which order the finishes are listed.
pub proof fn reorders(course: Course, layout: Layout, finishes: [Done]) {
  require course.is_on(layout),
    every done: Done { finishes.count_of(done) == course.finishes.count_of(done) }

  spec other = Course { ..course, finishes }
  claim other.is_on(layout)
}

// Whether each job finished once, when and as the rules say.
pub spec fn Course.is_end_of(self, layout: Layout) -> Bool {
  end = layout.plan.end()
  @now == end.now
    and end.jobs.size == layout.count()
    and @lone_turns == end.jobs.map(job => job.lone_turns)
    and every at, job in end.jobs {
      finish = Done { slot: layout.slot(at), time: job.since }
      @finishes.count_of(finish) == 1
        and every done in @finishes { done.slot != finish.slot or done == finish }
    }
}

proof fn end_matches(course: Course, layout: Layout, state: State) {
  require layout.plan.start().leads_to(layout.plan, state), course.matches(layout, state)
  require course.queue.size == 0, course.away.size == 0
  claim course.is_end_of(layout)

  has_first_due(course, layout, state)
  rules.has_an_end(layout.plan)
  rules.has_one_end(layout.plan, state, layout.plan.end())
  prove every at in 0..layout.count() { layout.job_at(layout.slot(at)) == at }

  prove every done in course.finishes { is_finish(layout, state, done) }
}

pub proof fn ends_on(course: Course, layout: Layout) {
  require course.is_on(layout), course.queue.size == 0, course.away.size == 0
  claim course.is_end_of(layout)

  prove every state: State {
    if layout.plan.start().leads_to(layout.plan, state) and course.matches(layout, state) {
      course.is_end_of(layout)
    }
  } by {
    end_matches(course, layout, state)
  }
}
