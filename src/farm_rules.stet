// The rules for several processors that share one queue, as steps that change a state. None of this
// is compiled. Jobs, and what a turn does to one, are as in rules.stet.
//
// NOTES.md preempts jobs before free processors take any. Here those take theirs first, and then
// again after each preemption. Jobs leave the queue in the same order either way, and it still has
// one just if it held more jobs than there were free processors.
import ./rules { Plan, Progress, first_due }

// A job's quantum on a processor, or the end of its burst. It starts after any switch.
pub spec data Turn {
  end: Int,
  rest: Int,  // what the burst has left after it
  rank: Int,  // Jobs that may be preempted are numbered as they leave the queue.
}

pub spec fn turn_from(start: Int, left: Int, quantum: Int, rank: Int) -> Turn {
  Turn { end: start + min(left, quantum), rest: left - min(left, quantum), rank }
}

pub spec type Limit = burst | quantum

// What brings the turn to an end.
pub spec fn Turn.limit(self) -> Limit {
  if @rest == 0 { :burst } else { :quantum }
}

// Bursts that end together go in the file's order, and quanta in the order of leaving the queue.
pub spec fn Turn.is_before(self, other: Turn) -> Bool {
  @end < other.end or (@end == other.end and @limit() is :quantum and @rank < other.rank)
}

// The job whose burst ends first, or whose quantum does.
pub spec fn first_to_end(turns: [Turn?], limit: Limit) -> Int? {
  last = turns.last() else return none
  earlier = first_to_end(turns[..turns.size - 1], limit)
  turn = last else return earlier
  if turn.limit() != limit { return earlier }
  if earlier is some(at) and turns[at] is some(other) and not turn.is_before(other) {
    at
  } else {
    turns.size - 1
  }
}

pub spec data State {
  jobs: List<Progress>,
  turns: List<Turn?>,  // each job's, while it's on a processor
  queue: List<Int> = [],
  free: Int,  // processors
  now: Int,
  is_settled: Bool = false,  // Every job that comes or goes at this instant has done so.
  ranks: Int = 0,
  running: Int = 0,
  switching: Int = 0,
  idle: Int = 0,
}

// The clock starts at the first arrival.
pub spec fn start(plan: Plan, processors: Int) -> State {
  alone = plan.start()
  State { jobs: alone.jobs, turns: plan.jobs.map(_ => none), free: processors, now: alone.now }
}

pub spec fn State.turn(self, job: Int) -> Turn? {
  if 0 <= job < @turns.size { @turns[job] } else { none }
}

// When the next job arrives or returns.
pub spec fn State.next_due(self) -> Int? { @jobs[try first_due(@jobs)].since }

pub spec fn State.next_end(self, limit: Limit) -> Int? {
  (try @turn(try first_to_end(@turns, limit))).end
}

pub spec fn sooner(one: Int?, other: Int?) -> Int? {
  if one is some(first) and other is some(second) { min(first, second) } else { one else other }
}

// When the next job arrives, returns or ends a burst, among the turns that have begun.
pub spec fn State.next_change(self) -> Int? { sooner(@next_due(), @next_end(:burst)) }

pub spec fn State.admit(self, job: Int) -> State {
  if not (0 <= job < @jobs.size) { return self }
  jobs = @jobs.with_item_at(job, Progress { ..@jobs[job], place: :ready })
  State { ..self, jobs, queue: @queue + [job] }
}

// Counts the job's turn as run, and frees its processor.
pub spec fn State.finish_turn(self, plan: Plan, job: Int, is_renewed: Bool) -> State {
  turn = @turn(job) else return self
  if job >= min(@jobs.size, plan.jobs.size) { return self }

  slice = @jobs[job].left - turn.rest
  progress = @jobs[job].after_turn(plan.jobs[job], turn.end - slice, turn.end, is_renewed)
  State {
    ..self,
    jobs: @jobs.with_item_at(job, progress),
    turns: @turns.with_item_at(job, none),
    free: @free + 1,
    running: @running + slice,
  }
}

pub spec fn State.preempt(self, plan: Plan, job: Int) -> State {
  State { ..@finish_turn(plan, job, false), queue: @queue + [job] }
}

// The job keeps its processor for another quantum, and pays nothing.
pub spec fn State.renew(self, plan: Plan, job: Int) -> State {
  turn = @turn(job) else return self
  turns = @turns.with_item_at(job, turn_from(turn.end, turn.rest, plan.quantum, turn.rank))
  State { ..@finish_turn(plan, job, true), turns, free: @free }
}

// A free processor takes the job at the front of the queue.
pub spec fn State.switch_in(self, plan: Plan) -> State {
  job = @queue.first() else return self
  if not (0 <= job < min(@jobs.size, @turns.size)) { return self }

  turn = turn_from(@now + plan.switch_cost, @jobs[job].left, plan.quantum, @ranks)
  State {
    ..self,
    turns: @turns.with_item_at(job, turn),
    queue: @queue[1..],
    free: @free - 1,
    ranks: @ranks + Int(turn.limit() is :quantum),
    switching: @switching + plan.switch_cost,
  }
}

// If a turn took no time, this begins the same instant again.
pub spec fn State.move_to(self, time: Int) -> State {
  State { ..self, now: time, is_settled: false, idle: @idle + @free * (time - @now) }
}

// A job whose input/output burst is 0 is due at once, so it queues before the next burst ends.
pub spec fn State.step(self, plan: Plan) -> State {
  opaque

  if not @is_settled {
    if @next_due() == @now and first_due(@jobs) is some(job) { return @admit(job) }
    if @next_end(:burst) == @now and first_to_end(@turns, :burst) is some(job) {
      return @finish_turn(plan, job, false)
    }

    return State { ..self, is_settled: true }
  }

  if @free > 0 and @queue.size > 0 { return @switch_in(plan) }
  if @next_end(:quantum) == @now and first_to_end(@turns, :quantum) is some(job) {
    return if @queue.size > 0 { @preempt(plan, job) } else { @renew(plan, job) }
  }

  next = sooner(@next_change(), @next_end(:quantum)) else return self
  @move_to(next)
}
