part of farm_batched

spec fn whole_turn(workload: Workload) -> Int { workload.switch_cost + workload.quantum }

// Whether the task is as far on as the rules have its job, before any turn that it's in.
spec fn is_task(workload: Workload, state: State, task: Work) -> Bool {
  0 <= task.job < min(state.jobs.size, workload.jobs.size)
    and task.burst == workload.jobs[task.job].first_burst + state.jobs[task.job].burst
    and task.left == state.jobs[task.job].left
    and task.preemptions == state.jobs[task.job].preemptions
}

// Whether the tasks are the jobs that last took processors for whole turns, and then the queue.
spec fn has_circle(workload: Workload, state: State, tasks: [Work], ends: [Int]) -> Bool {
  first_rank = state.ranks - ends.size
  tasks.size == ends.size + state.queue.size
    and (every task in tasks { is_task(workload, state, task) })
    and (every at in ends.size..tasks.size { tasks[at].job == state.queue[at - ends.size] })
    and (every at, end in ends {
      tasks[at].left > workload.quantum
        and state.turn(tasks[at].job)
          == farm_rules.Turn { end, rest: tasks[at].left - workload.quantum, rank: first_rank + at }
    })
    and (every job, each in state.turns {
      if each is some(turn) and turn.rest != 0 and turn.rank >= first_rank {
        turn.rank < state.ranks and tasks[turn.rank - first_rank].job == job
      }
    })
    and (every end in ends { end <= state.now + whole_turn(workload) })
    and are_in_order(ends)
}

spec fn are_in_order(ends: [Int]) -> Bool {
  every later in 0..ends.size {
    every sooner in 0..later { ends[sooner] <= ends[later] }
  }
}

spec fn has_ready(
  workload: Workload,
  state: State,
  busy: Busy,
  tasks: [Work],
  ends: [Int],
) -> Bool {
  busy.matches(workload, state, state.ranks - ends.size)
    and has_circle(workload, state, tasks, ends)
}

spec fn has_jobs(
  workload: Workload,
  state: State,
  calendar: Calendar,
  busy: Busy,
  tasks: [Work],
  ends: [Int],
) -> Bool {
  calendar.matches(workload, state.jobs) and has_ready(workload, state, busy, tasks, ends)
}

// Each task is ready, and is a different job.
proof fn has_each_once(
  workload: Workload,
  processors: Int,
  state: State,
  tasks: [Work],
  ends: [Int],
) {
  require state.is_sound(workload.plan(), processors), has_circle(workload, state, tasks, ends)
  claim every at, task in tasks {
    state.jobs[task.job].place is :ready
      and task.left >= 0
      and (state.turns[task.job] is none) == (at >= ends.size)
  }

  claim every at in ends.size + 1..tasks.size { tasks[at].job != tasks[ends.size].job }

  if state.queue.size > 0 { prove state.queue == [state.queue[0]] + state.queue[1..] }
}

proof fn admits(
  workload: Workload,
  processors: Int,
  state: State,
  busy: Busy,
  tasks: [Work],
  ends: [Int],
  task: Work,
) {
  require state.is_sound(workload.plan(), processors), has_ready(workload, state, busy, tasks, ends)
  require is_task(workload, state, task), state.jobs[task.job].place is :away
  claim has_ready(workload, state.admit(task.job), busy, tasks + [task], ends) and task.left >= 0
}

// Whether `later` is the same but for one job.
spec fn is_changed(busy: Busy, later: Busy, job: Int, held: Held?) -> Bool {
  later.quantum == busy.quantum
    and 0 <= job < busy.jobs.size
    and later.jobs == busy.jobs.with_item_at(job, held)
}

proof fn ends_burst(
  workload: Workload,
  processors: Int,
  state: State,
  busy: Busy,
  later: Busy,
  tasks: [Work],
  ends: [Int],
  job: Int,
) {
  require state.is_sound(workload.plan(), processors), has_ready(workload, state, busy, tasks, ends)
  require state.turn(job) is some(turn) and turn.rest == 0, is_changed(busy, later, job, none)
  claim has_ready(workload, state.finish_turn(workload.plan(), job, false), later, tasks, ends)

  has_each_once(workload, processors, state, tasks, ends)
}

proof fn starts_last_turn(
  workload: Workload,
  processors: Int,
  state: State,
  busy: Busy,
  later: Busy,
  tasks: [Work],
  ends: [Int],
) {
  require state.is_sound(workload.plan(), processors), has_ready(workload, state, busy, tasks, ends)
  require tasks.size > ends.size

  spec task = tasks[ends.size]
  spec turn =
    farm_rules.turn_from(state.now + workload.switch_cost, task.left, workload.quantum, state.ranks)

  require task.left <= workload.quantum
  require is_changed(busy, later, task.job, Held {
    burst: task.burst,
    preemptions: task.preemptions,
    turn,
  })

  claim has_ready(workload, state.switch_in(workload.plan()), later, tasks.without(ends.size), ends)
}

proof fn starts_whole_turn(
  workload: Workload,
  processors: Int,
  state: State,
  busy: Busy,
  tasks: [Work],
  ends: [Int],
) {
  require state.is_sound(workload.plan(), processors), has_ready(workload, state, busy, tasks, ends)
  require tasks.size > ends.size, tasks[ends.size].left > workload.quantum

  spec next = state.switch_in(workload.plan())
  claim has_ready(workload, next, busy, tasks, ends + [state.now + whole_turn(workload)])
  claim next.ranks == state.ranks + 1
    and next.jobs == state.jobs
    and next.now == state.now
    and next.is_settled == state.is_settled
  claim next.free == state.free - 1
    and next.idle == state.idle
    and next.switching == state.switching + workload.switch_cost
  claim every time: Int {
    if state.is_quiet_before(time) { next.is_quiet_before(time) }
  }
}

proof fn leaves_circle(
  workload: Workload,
  processors: Int,
  state: State,
  busy: Busy,
  later: Busy,
  tasks: [Work],
  ends: [Int],
) {
  require state.is_sound(workload.plan(), processors), has_ready(workload, state, busy, tasks, ends)
  require ends.size > 0

  spec task = tasks[0]
  spec turn = farm_rules.Turn {
    end: ends[0],
    rest: task.left - workload.quantum,
    rank: state.ranks - ends.size,
  }

  require is_changed(busy, later, task.job, Held {
    burst: task.burst,
    preemptions: task.preemptions,
    turn,
  })

  claim has_ready(workload, state, later, tasks.without(0), ends[1..])
}

proof fn holds_every_turn(workload: Workload, processors: Int, state: State, busy: Busy) {
  require state.is_sound(workload.plan(), processors), busy.matches(workload, state, state.ranks)
  claim every job, turn in state.turns { turn == busy.jobs[job].map(held => held.turn) }
  claim every job, held in busy.jobs { state.turns[job] == held.map(it => it.turn) }
}

proof fn runs_on(
  workload: Workload,
  processors: Int,
  state: State,
  calendar: Calendar,
  busy: Busy,
  later: Busy,
  time: Int,
) {
  spec plan = workload.plan()
  spec next = state.run_on(plan, time)

  require state.is_reached(plan, processors), state.is_settled, state.is_next_change(time)
  require has_jobs(workload, state, calendar, busy, [], [])
  require later.quantum == busy.quantum,
    later.jobs == renewed_before(busy.jobs, max(time, state.now + 1), busy.quantum)

  claim has_jobs(workload, next, calendar, later, [], []) and time >= state.now
  claim next.is_reached(plan, processors) and next.now == time and not next.is_settled
  claim next.free == state.free and next.ranks == state.ranks and next.switching == state.switching
  claim next.idle == state.idle + state.free * (time - state.now)

  farm_rules.reached_is_sound(plan, processors, state)
  farm_rules.runs_on(plan, processors, state, time)
  farm_rules.reached_is_sound(plan, processors, next)
  ignores_ready(calendar, workload, state.jobs, next.jobs)
  prove later.matches(workload, next, next.ranks)
}

// Whether nothing happens before `time` but the ends of the circle's turns.
spec fn is_circle_next(state: State, busy: Busy, time: Int) -> Bool {
  state.is_quiet_before(time) and every each in busy.jobs {
    if each is some(held) and held.turn.rest != 0 { held.turn.end >= time }
  }
}

spec fn is_crowded(workload: Workload, processors: Int, state: State) -> Bool {
  state.is_reached(workload.plan(), processors)
    and state.is_settled
    and state.free == 0
    and state.queue.size > 0
}

// Whether a job has been preempted in `next`, at the time `end`.
spec fn has_preempted(
  workload: Workload,
  processors: Int,
  state: State,
  next: State,
  end: Int,
) -> Bool {
  next.is_reached(workload.plan(), processors)
    and (next.is_settled and next.free == 1 and next.now == end and end >= state.now)
    and (next.ranks == state.ranks
      and next.switching == state.switching
      and next.idle == state.idle)
}

// What a preemption changes.
proof fn preempts(
  workload: Workload,
  processors: Int,
  state: State,
  calendar: Calendar,
  time: Int,
  job: Int,
  turn: farm_rules.Turn,
) {
  spec plan = workload.plan()
  spec next = state.end_quantum(plan)

  require is_crowded(workload, processors, state), calendar.matches(workload, state.jobs)
  require first_to_end(state.turns, :quantum) == job, state.turn(job) == turn
  require state.is_quiet_before(time), turn.end < time

  claim has_preempted(workload, processors, state, next, turn.end) and next.is_quiet_before(time)
  claim calendar.matches(workload, next.jobs)
  claim next.queue == state.queue + [job] and next.turns == state.turns.with_item_at(job, none)
  claim next.jobs.size == state.jobs.size
    and 0 <= job < state.jobs.size
    and next.jobs == state.jobs.with_item_at(job, next.jobs[job])
  claim next.jobs[job].left == turn.rest
    and next.jobs[job].burst == state.jobs[job].burst
    and next.jobs[job].preemptions == state.jobs[job].preemptions + 1

  farm_rules.reached_is_sound(plan, processors, state)
  farm_rules.reaches_quantum_end(plan, processors, state, time)
  prove turn.rest > 0 and state.jobs[job].place is :ready and next.jobs[job].place is :ready
}

proof fn front_is_first(
  workload: Workload,
  processors: Int,
  state: State,
  busy: Busy,
  tasks: [Work],
  ends: [Int],
  time: Int,
) {
  require state.is_sound(workload.plan(), processors), has_ready(workload, state, busy, tasks, ends)
  require is_circle_next(state, busy, time), ends.size > 0, ends[0] < time
  claim first_to_end(state.turns, :quantum) == tasks[0].job
}

proof fn preempts_front(
  workload: Workload,
  processors: Int,
  state: State,
  calendar: Calendar,
  busy: Busy,
  tasks: [Work],
  ends: [Int],
  time: Int,
) {
  spec next = state.end_quantum(workload.plan())

  require is_crowded(workload, processors, state),
    has_jobs(workload, state, calendar, busy, tasks, ends)
  require is_circle_next(state, busy, time), ends.size > 0, ends[0] < time

  claim has_preempted(workload, processors, state, next, ends[0]) and next.is_quiet_before(time)
  claim has_jobs(workload, next, calendar, busy, after_turn(tasks, workload.quantum), ends[1..])

  farm_rules.reached_is_sound(workload.plan(), processors, state)
  front_is_first(workload, processors, state, busy, tasks, ends, time)
  has_each_once(workload, processors, state, tasks, ends)
  turn = farm_rules.Turn {
    end: ends[0],
    rest: tasks[0].left - workload.quantum,
    rank: state.ranks - ends.size,
  }

  preempts(workload, processors, state, calendar, time, tasks[0].job, turn)
  prove busy.matches(workload, next, next.ranks - ends.size + 1)
  prove every task in after_turn(tasks, workload.quantum) { is_task(workload, next, task) }
}

proof fn joins_circle(
  workload: Workload,
  processors: Int,
  state: State,
  calendar: Calendar,
  busy: Busy,
  later: Busy,
  tasks: [Work],
  ends: [Int],
  time: Int,
  turn: Turn,
) {
  spec next = state.end_quantum(workload.plan())
  spec task = Work { ..work_of(turn.task), preemptions: turn.task.preemptions + 1 }

  require is_crowded(workload, processors, state),
    has_jobs(workload, state, calendar, busy, tasks, ends)
  require not busy.is_behind(),
    busy.first_expiring() == turn,
    is_changed(busy, later, turn.task.job, none)
  require state.is_quiet_before(time), turn.end < time, ends.size == 0 or turn.end <= ends[0]

  claim has_preempted(workload, processors, state, next, turn.end) and task.left >= 0
  claim has_jobs(workload, next, calendar, later, tasks + [task], ends)

  first_rank = state.ranks - ends.size
  farm_rules.reached_is_sound(workload.plan(), processors, state)
  finds_next_quantum(busy, workload, state, first_rank)
  has_each_once(workload, processors, state, tasks, ends)
  preempts(workload, processors, state, calendar, time, task.job, turn.held().turn)
  prove later.matches(workload, next, first_rank)
  prove every other in tasks + [task] { is_task(workload, next, other) }
}

proof fn circle_ends_later(workload: Workload, state: State, tasks: [Work], ends: [Int]) {
  require has_circle(workload, state, tasks, ends)

  spec first_rank = state.ranks - ends.size
  claim every each in state.turns {
    if each is some(turn) and turn.rest != 0 and turn.rank >= first_rank {
      ends.size > 0 and ends[0] <= turn.end
    }
  }
}

// What the next job to come or go, and the next quantum to end outside the circle, put a limit on.
proof fn finds_limits(
  workload: Workload,
  processors: Int,
  state: State,
  calendar: Calendar,
  busy: Busy,
  tasks: [Work],
  ends: [Int],
  limit: Int,
  renewed_end: Int,
) {
  spec change = farm_rules.sooner(calendar.next_time(), busy.burst_end())

  require is_crowded(workload, processors, state),
    has_jobs(workload, state, calendar, busy, tasks, ends)
  require not busy.is_behind(), if change is some(time) { limit == max(time, state.now + 1) }
  require renewed_end <= limit, if busy.first_expiring() is some(first) { renewed_end <= first.end }

  claim change == state.next_change() and if change is some(time) { time >= state.now }
  claim state.is_quiet_before(limit) and is_circle_next(state, busy, renewed_end)
  claim if state.next_end(:quantum) is some(end) {
    end >= renewed_end or (ends.size > 0 and ends[0] <= end)
  }

  farm_rules.reached_is_sound(workload.plan(), processors, state)
  finds_first_due(calendar, workload, state.jobs)
  finds_first_ending(busy, workload, state, state.ranks - ends.size)
  finds_first_expiring(busy)
  circle_ends_later(workload, state, tasks, ends)
}

// The state after that many preemptions, each followed by a switch.
spec fn after_preemptions(plan: Plan, state: State, turns: Int) -> State {
  opaque

  decreases max(turns, 0)

  if turns <= 0 { return state }
  after_preemptions(plan, state, turns - 1).end_quantum(plan).switch_in(plan)
}

proof fn ends_rise(ends: [Int], lap: Int, turns: Int) {
  require ends.size > 0,
    lap >= 0,
    turns >= 0,
    are_in_order(ends),
    ends[ends.size - 1] <= ends[0] + lap
  decreases turns

  spec later = after_ends(ends, lap, turns)
  claim are_in_order(later) and later[ends.size - 1] <= later[0] + lap
  claim turns == 0 or after_ends(ends, lap, turns - 1)[0] <= later[0]

  if turns > 0 { ends_rise(ends, lap, turns - 1) }
}

// Whether the circle is going round, with `most` more turns before a last one begins.
spec fn is_going_round(
  workload: Workload,
  processors: Int,
  state: State,
  calendar: Calendar,
  busy: Busy,
  tasks: [Work],
  ends: [Int],
  time: Int,
  most: Int,
) -> Bool {
  opaque

  is_crowded(workload, processors, state)
    and has_jobs(workload, state, calendar, busy, tasks, ends)
    and is_circle_next(state, busy, time)
    and is_clear(tasks, workload.quantum, ends.size + most)
}

proof fn has_one_turn(
  workload: Workload,
  processors: Int,
  state: State,
  calendar: Calendar,
  busy: Busy,
  tasks: [Work],
  ends: [Int],
  time: Int,
  most: Int,
) {
  spec plan = workload.plan()
  spec next = state.end_quantum(plan).switch_in(plan)

  require is_going_round(workload, processors, state, calendar, busy, tasks, ends, time, most)
  require ends.size > 0, ends[0] < time, most >= 1

  claim is_going_round(
    workload,
    processors,
    next,
    calendar,
    busy,
    after_turn(tasks, workload.quantum),
    after_end(ends, whole_turn(workload)),
    time,
    most - 1,
  )
  claim next.now == ends[0]
    and next.now >= state.now
    and next.ranks == state.ranks + 1
    and next.idle == state.idle
  claim next.switching == state.switching + workload.switch_cost

  (preempted, later) = (state.end_quantum(plan), after_turn(tasks, workload.quantum))
  preempts_front(workload, processors, state, calendar, busy, tasks, ends, time)
  circle.stays_clear(tasks, workload.quantum, ends.size + most)
  farm_rules.reached_is_sound(plan, processors, preempted)
  farm_rules.reaches_switch(plan, processors, preempted)
  starts_whole_turn(workload, processors, preempted, busy, later, ends[1..])
}

proof fn has_turns(
  workload: Workload,
  processors: Int,
  state: State,
  calendar: Calendar,
  busy: Busy,
  tasks: [Work],
  ends: [Int],
  time: Int,
  most: Int,
  turns: Int,
) {
  spec lap = whole_turn(workload)
  spec next = after_preemptions(workload.plan(), state, turns)

  require is_going_round(workload, processors, state, calendar, busy, tasks, ends, time, most)
  require ends.size > 0, are_in_order(ends), ends[ends.size - 1] <= ends[0] + lap
  require 0 <= turns <= most, turns == 0 or after_ends(ends, lap, turns - 1)[0] < time
  decreases turns

  claim is_going_round(
    workload,
    processors,
    next,
    calendar,
    busy,
    after_turns(tasks, workload.quantum, turns),
    after_ends(ends, lap, turns),
    time,
    most - turns,
  )
  claim turns == 0 or next.now == after_ends(ends, lap, turns - 1)[0]
  claim next.now >= state.now and next.ranks == state.ranks + turns and next.idle == state.idle
  claim next.switching == state.switching + turns * workload.switch_cost

  if turns > 0 {
    ends_rise(ends, lap, turns - 1)
    has_turns(workload, processors, state, calendar, busy, tasks, ends, time, most, turns - 1)
    has_one_turn(
      workload,
      processors,
      after_preemptions(workload.plan(), state, turns - 1),
      calendar,
      busy,
      after_turns(tasks, workload.quantum, turns - 1),
      after_ends(ends, lap, turns - 1),
      time,
      most - turns + 1,
    )
  }
}

// A batch takes the farm to the point that the rules get to by that many preemptions and switches.
proof fn goes_round(
  workload: Workload,
  processors: Int,
  state: State,
  calendar: Calendar,
  busy: Busy,
  tasks: [Work],
  ends: [Int],
  time: Int,
  most: Int,
  turns: Int,
) {
  spec lap = whole_turn(workload)
  spec next = after_preemptions(workload.plan(), state, turns)

  require is_crowded(workload, processors, state),
    has_jobs(workload, state, calendar, busy, tasks, ends)
  require is_circle_next(state, busy, time), is_clear(tasks, workload.quantum, ends.size + most)
  require ends.size > 0, 1 <= turns <= most, after_ends(ends, lap, turns - 1)[0] < time

  claim is_crowded(workload, processors, next)
  claim has_jobs(
    workload,
    next,
    calendar,
    busy,
    after_turns(tasks, workload.quantum, turns),
    after_ends(ends, lap, turns),
  )
  claim next.now == after_ends(ends, lap, turns - 1)[0] and next.now >= state.now
  claim next.ranks == state.ranks + turns and next.idle == state.idle
  claim next.switching == state.switching + turns * workload.switch_cost

  farm_rules.reached_is_sound(workload.plan(), processors, state)
  has_turns(workload, processors, state, calendar, busy, tasks, ends, time, most, turns)
}
