// The rules for several processors that share one queue, as steps that change a state. None of this
// is compiled. Jobs, and what a turn does to one, are as in rules.stet.
//
// NOTES.md preempts jobs before free processors take any. Here those take theirs first, and then
// again after each preemption. Jobs leave the queue in the same order either way, and it still has
// one just if it held more jobs than there were free processors.
part proofs/farm_rules, proofs/farm_rules_limit, proofs/farm_rules_batches

import ./rules { Plan, Progress, Steps, first_due }

// A job's quantum on a processor, or the end of its burst. It starts after any switch.
pub spec data Turn {
  end: Int,
  rest: Int,  // what the burst has left after it
  rank: Int,  // Jobs that may be preempted are numbered as they leave the queue.
}

pub spec fn turn_from(start: Int, left: Int, quantum: Int, rank: Int) -> Turn {
  Turn { end: start + min(left, quantum), rest: left - min(left, quantum), rank }
}

pub spec fn Turn.renewed(self, quantum: Int) -> Turn { turn_from(@end, @rest, quantum, @rank) }

// When the burst ends, if the job keeps its processor.
pub spec fn Turn.burst_end(self) -> Int { @end + @rest }

// The job's turn once each of its quanta that end before `time` has been renewed.
pub spec fn Turn.renewed_before(self, time: Int, quantum: Int) -> Turn {
  decreases max(@rest, 0)
  claim result.burst_end() == @burst_end() and result.rank == @rank
  claim if @rest >= 0 and quantum >= 1 {
    result.rest == 0 or (result.rest > 0 and result.end >= time)
  }

  if @rest <= 0 or quantum <= 0 or @end >= time { return self }
  @renewed(quantum).renewed_before(time, quantum)
}

pub spec type Limit = burst | quantum

// What brings the turn to an end.
pub spec fn Turn.limit(self) -> Limit {
  if @rest == 0 { :burst } else { :quantum }
}

// Bursts that end together go in the file's order, and quanta in the order of leaving the queue.
pub spec fn Turn.is_before(self, other: Turn) -> Bool {
  @end < other.end or (@end == other.end and @limit() is :quantum and @rank < other.rank)
}

// The job whose burst ends first, or whose quantum does.
pub spec fn first_to_end(turns: [Turn?], limit: Limit) -> Int? {
  claim (result is none) == every turn in turns { not has_limit(turn, limit) }
  claim if result is some(first) { is_first_to_end(turns, limit, first) }

  last = turns.last() else return none
  earlier = first_to_end(turns[..turns.size - 1], limit)
  turn = last else return earlier
  if turn.limit() != limit { return earlier }
  if earlier is some(at) and turns[at] is some(other) and not turn.is_before(other) {
    at
  } else {
    turns.size - 1
  }
}

pub spec fn has_limit(turn: Turn?, limit: Limit) -> Bool {
  turn is some(it) and it.limit() == limit
}

pub spec fn is_first_to_end(turns: [Turn?], limit: Limit, first: Int) -> Bool {
  0 <= first < turns.size
    and turns[first] is some(turn)
    and turn.limit() == limit
    and every at, each in turns {
      if each is some(other) and other.limit() == limit {
        turn.is_before(other) or (first <= at and not other.is_before(turn))
      }
    }
}

pub spec data State {
  jobs: List<Progress>,
  turns: List<Turn?>,  // each job's, while it's on a processor
  queue: List<Int> = [],
  free: Int,  // processors
  now: Int,
  is_settled: Bool = false,  // Every job that comes or goes at this instant has done so.
  ranks: Int = 0,
  running: Int = 0,
  switching: Int = 0,
  idle: Int = 0,
}

// The clock starts at the first arrival.
pub spec fn start(plan: Plan, processors: Int) -> State {
  alone = plan.start()
  State { jobs: alone.jobs, turns: plan.jobs.map(_ => none), free: processors, now: alone.now }
}

pub spec fn State.turn(self, job: Int) -> Turn? {
  if 0 <= job < @turns.size { @turns[job] } else { none }
}

// When the next job arrives or returns.
pub spec fn State.next_due(self) -> Int? { @jobs[try first_due(@jobs)].since }

pub spec fn State.next_end(self, limit: Limit) -> Int? {
  (try @turn(try first_to_end(@turns, limit))).end
}

pub spec fn sooner(one: Int?, other: Int?) -> Int? {
  if one is some(first) and other is some(second) { min(first, second) } else { one else other }
}

// When the next job arrives, returns or ends a burst, among the turns that have begun.
pub spec fn State.next_change(self) -> Int? { sooner(@next_due(), @next_end(:burst)) }

pub spec fn State.admit(self, job: Int) -> State {
  if not (0 <= job < @jobs.size) { return self }
  jobs = @jobs.with_item_at(job, Progress { ..@jobs[job], place: :ready })
  State { ..self, jobs, queue: @queue + [job] }
}

// Counts the job's turn as run, and frees its processor.
pub spec fn State.finish_turn(self, plan: Plan, job: Int, is_renewed: Bool) -> State {
  turn = @turn(job) else return self
  if job >= min(@jobs.size, plan.jobs.size) { return self }

  slice = @jobs[job].left - turn.rest
  progress = @jobs[job].after_turn(plan.jobs[job], turn.end - slice, turn.end, is_renewed)
  State {
    ..self,
    jobs: @jobs.with_item_at(job, progress),
    turns: @turns.with_item_at(job, none),
    free: @free + 1,
    running: @running + slice,
  }
}

pub spec fn State.preempt(self, plan: Plan, job: Int) -> State {
  State { ..@finish_turn(plan, job, false), queue: @queue + [job] }
}

// The job keeps its processor for another quantum, and pays nothing.
pub spec fn State.renew(self, plan: Plan, job: Int) -> State {
  turn = @turn(job) else return self
  turns = @turns.with_item_at(job, turn.renewed(plan.quantum))
  State { ..@finish_turn(plan, job, true), turns, free: @free }
}

// A free processor takes the job at the front of the queue.
pub spec fn State.switch_in(self, plan: Plan) -> State {
  job = @queue.first() else return self
  if not (0 <= job < min(@jobs.size, @turns.size)) { return self }

  turn = turn_from(@now + plan.switch_cost, @jobs[job].left, plan.quantum, @ranks)
  State {
    ..self,
    turns: @turns.with_item_at(job, turn),
    queue: @queue[1..],
    free: @free - 1,
    ranks: @ranks + Int(turn.limit() is :quantum),
    switching: @switching + plan.switch_cost,
  }
}

// If a turn took no time, this begins the same instant again.
pub spec fn State.move_to(self, time: Int) -> State {
  State { ..self, now: time, is_settled: false, idle: @idle + @free * (time - @now) }
}

// A job whose input/output burst is 0 is due at once, so it queues before the next burst ends.
pub spec fn State.step(self, plan: Plan) -> State {
  opaque

  if not @is_settled {
    if @next_due() == @now and first_due(@jobs) is some(job) { return @admit(job) }
    if @next_end(:burst) == @now and first_to_end(@turns, :burst) is some(job) {
      return @finish_turn(plan, job, false)
    }

    return State { ..self, is_settled: true }
  }

  if @free > 0 and @queue.size > 0 { return @switch_in(plan) }
  if @next_end(:quantum) == @now and first_to_end(@turns, :quantum) is some(job) {
    return if @queue.size > 0 { @preempt(plan, job) } else { @renew(plan, job) }
  }

  next = sooner(@next_change(), @next_end(:quantum)) else return self
  @move_to(next)
}

pub spec fn State.after(self, plan: Plan, steps: Int) -> State {
  decreases max(steps, 0)

  if steps <= 0 { self } else { @after(plan, steps - 1).step(plan) }
}

// Whether the rules lead to this state, on that many processors.
pub spec fn State.is_reached(self, plan: Plan, processors: Int) -> Bool {
  opaque

  plan.is_valid()
    and processors >= 1
    and any steps: Steps { start(plan, processors).after(plan, steps.count) == self }
}

// No other state that's reached is over, as `has_one_end` shows.
pub spec fn State.is_over(self) -> Bool {
  @is_settled
    and @queue.size == 0
    and (every turn in @turns { turn is none })
    and every job in @jobs { job.place is :finished }
}

// What follows from the rules.

// As many processors are in use as there are different jobs on them, so no job has two. A job
// that's ready is on a processor or else in the queue, once, so no other processor can take it.
pub proof fn no_job_has_two_processors(plan: Plan, processors: Int, state: State) {
  require state.is_reached(plan, processors)
  claim 0 <= state.free and processors - state.free == state.turns.count(turn => turn is not none)
  claim every at, job in state.jobs {
    state.queue.count_of(at) + Int(state.turn(at) is not none) == Int(job.place is :ready)
  }

  reached_is_sound(plan, processors, state)
}

// Time only passes with a processor free while the queue is empty. It never passes the time when a
// job is due or a turn ends, and never goes back.
pub proof fn never_idles_while_queued(plan: Plan, processors: Int, state: State) {
  require state.is_reached(plan, processors)

  spec next = state.step(plan)
  claim next.now >= state.now and next.idle - state.idle == state.free * (next.now - state.now)
  claim if next.now > state.now { state.free == 0 or state.queue.size == 0 }
  claim every job in state.jobs { job.place is not :away or job.since >= next.now }
  claim every each in state.turns {
    if each is some(turn) { turn.end >= next.now }
  }

  reached_is_sound(plan, processors, state)
}

// Each job runs for the sum of its computation bursts, and spends all the rest of its time in
// input/output or waiting.
pub proof fn every_job_is_served(plan: Plan, processors: Int, end: State) {
  require end.is_reached(plan, processors), end.is_over()
  claim end.jobs.size == plan.jobs.size and every at, job in plan.jobs {
    progress = end.jobs[at]
    progress.ran == job.computation(0)
      and progress.waiting >= 0
      and progress.since == job.arrival + job.bursts.sum() + progress.waiting
  }

  reached_is_sound(plan, processors, end)
}

// The processors run for the sum of all the computation bursts, and switch or idle for the rest of
// their time.
pub proof fn time_adds_up(plan: Plan, processors: Int, end: State) {
  require end.is_reached(plan, processors), end.is_over()
  claim end.running == plan.computation()
  claim end.running + end.switching + end.idle == processors * (end.now - plan.start().now)

  reached_is_sound(plan, processors, end)
  reached_is_accounted(plan, processors, end)
  every_job_is_served(plan, processors, end)
  prove end.free == processors
  prove end.turn_starts() == 0
}

// No time in a schedule is later than the last arrival and the serial time together.
pub proof fn stays_within(plan: Plan, processors: Int, limit: Int, state: State) {
  require plan.fits(limit), state.is_reached(plan, processors)
  claim state.now <= limit and every job in state.jobs { job.since <= limit }

  reached_is_sound(plan, processors, state)
  prove every steps: Steps {
    start(plan, processors).after(plan, steps.count).has_time(plan, limit)
  } by {
    steps_have_time(plan, processors, limit, steps.count)
  }

  time_is_left(plan, processors, state, state.clock(plan, limit))
}

pub proof fn has_one_end(plan: Plan, processors: Int, one: State, other: State) {
  require one.is_reached(plan, processors), one.is_over()
  require other.is_reached(plan, processors), other.is_over()
  claim one == other

  first = start(plan, processors)
  prove every steps: Steps {
    if first.after(plan, steps.count).is_over() {
      every later: Steps {
        later.count < steps.count
          or first.after(plan, later.count) == first.after(plan, steps.count)
      }
    }
  } by {
    stays_over(plan, first, steps.count)
  }
}
