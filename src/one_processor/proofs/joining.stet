// For proofs: what a run of turns comes to, worked out for each turn by itself. That's how the
// turn sorter plays them, and how a preview knows what an arc will do.
import ./event { Event, agree_until, are_after, are_sorted, drops_first, first_is_least }
import ./layout { Layout }
import ./turns { Done, Ready, Round, are_in, ready_for, turn_is_in }

// Orders from here on belong to turns, and lower ones to bursts.
pub const first_turn_order = 1 << 60

// A task that joins the back of the queue at `time`.
pub spec data Join { time: Int, order: Int, task: Ready }

pub spec fn Join.is_before(self, other: Join) -> Bool {
  @time < other.time or (@time == other.time and @order < other.order)
}

pub spec fn Join.later_by(self, time: Int) -> Join { Join { ..self, time: @time + time } }

pub spec fn Join.event(self) -> Event { Event { time: @time, burst: @order } }

pub spec fn join_for(layout: Layout, event: Event) -> Join {
  Join { time: event.time, order: event.burst, task: ready_for(layout, event.burst) }
}

// How long the first `count` turns take.
pub spec fn elapsed(layout: Layout, tasks: [Ready], count: Int) -> Int {
  decreases max(count, 0)

  if 0 < count <= tasks.size {
    elapsed(layout, tasks, count - 1) + tasks[count - 1].turn_length(layout)
  } else {
    0
  }
}

pub spec fn is_finishing(layout: Layout, task: Ready) -> Bool {
  not task.stays(layout) and layout.burst(task.burst).is_last
}

// When a task joins the queue again, counted from the start of the turns.
pub spec fn join_at(layout: Layout, tasks: [Ready], at: Int) -> Join? {
  task = tasks.get(at) else return none
  (time, burst) = (elapsed(layout, tasks, at + 1), layout.burst(task.burst))
  if task.stays(layout) {
    return Join {
      time,
      order: first_turn_order + at,
      task: Ready { ..task, left: task.left - layout.plan.quantum },
    }
  }

  if burst.is_last { return none }
  order = if burst.input_output == 0 { first_turn_order + at } else { burst.next }
  Join { time: time + burst.input_output, order, task: ready_for(layout, burst.next) }
}

// How many of the turns from `from` on lead to this.
pub spec fn joins(layout: Layout, tasks: [Ready], from: Int, join: Join) -> Int {
  decreases max(tasks.size - from, 0)
  claim result >= 0

  if not (0 <= from < tasks.size) { return 0 }
  Int(join_at(layout, tasks, from) == join) + joins(layout, tasks, from + 1, join)
}

// How many of those turns have their jobs come back as this event, if they begin at `start`.
pub spec fn comebacks(layout: Layout, tasks: [Ready], from: Int, start: Int, event: Event) -> Int {
  joins(layout, tasks, from, join_for(layout, Event { ..event, time: event.time - start }))
}

// The jobs that finish in the first `count` turns.
pub spec fn finishes_in(layout: Layout, tasks: [Ready], start: Int, count: Int) -> [Done] {
  decreases max(count, 0)

  if not (0 < count <= tasks.size) { return [] }
  earlier = finishes_in(layout, tasks, start, count - 1)
  task = tasks[count - 1]
  if not is_finishing(layout, task) { return earlier }
  earlier
    + [Done { slot: layout.burst(task.burst).end, time: start + elapsed(layout, tasks, count) }]
}

pub proof fn time_passes(layout: Layout, tasks: [Ready]) {
  require layout.is_valid(), are_in(tasks, layout)
  claim every later in 0..tasks.size + 1 {
    every sooner in 0..later + 1 {
      elapsed(layout, tasks, sooner) <= elapsed(layout, tasks, later)
    }
  }
}

// The clock, the finishes and the jobs that are away after the turns from `from` on.
pub proof fn sums_up(
  round: Round,
  layout: Layout,
  tasks: [Ready],
  from: Int,
  start: Int,
  earlier: [Done],
) {
  require round.is_in(layout), are_in(tasks, layout), 0 <= from <= tasks.size
  require round.now == start + elapsed(layout, tasks, from)
  require round.finishes == earlier + finishes_in(layout, tasks, start, from)
  decreases (tasks.size - from, round.away.size)

  spec played = round.play(layout, tasks[from..])
  spec end = start + elapsed(layout, tasks, tasks.size)
  claim played.now == end
    and played.finishes == earlier + finishes_in(layout, tasks, start, tasks.size)
  claim every event: Event {
    played.away.count_of(event)
      == if event.time > end {
        round.away.count_of(event) + comebacks(layout, tasks, from, start, event)
      } else {
        0
      }
  }

  time_passes(layout, tasks)
  if not are_after(round.away, round.first_end(layout, tasks[from..])) {
    prove round.away[0].time <= end by {
      if from < tasks.size { prove elapsed(layout, tasks, from + 1) <= end - start }
    }

    sums_up(round.admit(layout), layout, tasks, from, start, earlier)
    return
  }

  if from == tasks.size { return }

  turned = round.turn(layout, tasks[from])
  turn_is_in(round, layout, tasks[from])
  sums_up(turned, layout, tasks, from + 1, start, earlier)
}

// The next queue doesn't depend on the jobs that are due after the turns, or on those already in
// it.
pub proof fn ignores_later(
  part: Round,
  whole: Round,
  layout: Layout,
  tasks: [Ready],
  from: Int,
  start: Int,
  ahead: [Ready],
) {
  require layout.is_valid(), are_in(tasks, layout), 0 <= from <= tasks.size
  require are_sorted(part.away), are_sorted(whole.away), whole.next == ahead + part.next
  require part.now == start + elapsed(layout, tasks, from), whole.now == part.now
  require agree_until(part.away, whole.away, start + elapsed(layout, tasks, tasks.size))
  decreases (tasks.size - from, whole.away.size)
  claim whole.play(layout, tasks[from..]).next == ahead + part.play(layout, tasks[from..]).next

  limit = whole.first_end(layout, tasks[from..])

  if not are_after(whole.away, limit) { first_is_least(part.away, whole.away[0]) }

  if not are_after(part.away, limit) { first_is_least(whole.away, part.away[0]) }

  if not are_after(whole.away, limit) {
    ignores_later(part.admit(layout), whole.admit(layout), layout, tasks, from, start, ahead)
  } else {
    if from < tasks.size {
      ignores_later(
        part.turn(layout, tasks[from]),
        whole.turn(layout, tasks[from]),
        layout,
        tasks,
        from + 1,
        start,
        ahead,
      )
    }
  }
}

// No later turn leads to a job that joins sooner than this turn's end allows.
pub proof fn joins_late(layout: Layout, tasks: [Ready], from: Int, join: Join) {
  require layout.is_valid(), are_in(tasks, layout), joins(layout, tasks, from, join) > 0
  decreases max(tasks.size - from, 0)

  spec time = elapsed(layout, tasks, from + 1)
  claim 0 <= from < tasks.size and join.time >= time
  claim join.time > time
    or join.order > first_turn_order + from
    or join_at(layout, tasks, from) == join
  claim join.time > time or join.order >= first_turn_order + from

  if join_at(layout, tasks, from) != join { joins_late(layout, tasks, from + 1, join) }
}

pub spec fn are_in_order(joined: [Join]) -> Bool {
  every later in 0..joined.size {
    every sooner in 0..later { not joined[later].is_before(joined[sooner]) }
  }
}

// How many of the jobs that are away, or have yet to have their turns, will join the queue so.
pub spec fn will_join(
  round: Round,
  layout: Layout,
  tasks: [Ready],
  from: Int,
  start: Int,
  join: Join,
) -> Int {
  away = if join == join_for(layout, join.event()) { round.away.count_of(join.event()) } else { 0 }
  away + joins(layout, tasks, from, join.later_by(-start))
}

// Whether these are, in order, all the jobs that will join the queue by the end of the turns.
pub spec fn are_joining(
  joined: [Join],
  round: Round,
  layout: Layout,
  tasks: [Ready],
  from: Int,
  start: Int,
) -> Bool {
  are_in_order(joined) and every join: Join {
    is_in_time = join.time <= start + elapsed(layout, tasks, tasks.size)
    joined.count_of(join)
      == if is_in_time { will_join(round, layout, tasks, from, start, join) } else { 0 }
  }
}

// If one job is to join, then the first to join is one that's away or one from a turn.
proof fn has_first_join(
  joined: [Join],
  round: Round,
  layout: Layout,
  tasks: [Ready],
  from: Int,
  start: Int,
  join: Join,
) {
  require round.is_in(layout),
    are_in(tasks, layout),
    are_joining(joined, round, layout, tasks, from, start)
  require join.time <= start + elapsed(layout, tasks, tasks.size),
    will_join(round, layout, tasks, from, start, join) > 0
  claim joined.size > 0 and not join.is_before(joined[0])
  claim (joined[0] == join_for(layout, joined[0].event())
      and round.away.size > 0
      and not joined[0].event().is_before(round.away[0]))
    or joins(layout, tasks, from, joined[0].later_by(-start)) > 0
  claim every other: Join {
    joined[1..].count_of(other) == joined.count_of(other) - Int(other == joined[0])
  }
}

proof fn arrival_joins_first(
  joined: [Join],
  round: Round,
  layout: Layout,
  tasks: [Ready],
  from: Int,
  start: Int,
) {
  require round.is_in(layout),
    are_in(tasks, layout),
    0 <= from <= tasks.size,
    layout.size() <= first_turn_order
  require round.now == start + elapsed(layout, tasks, from),
    are_joining(joined, round, layout, tasks, from, start)
  require not are_after(round.away, round.first_end(layout, tasks[from..]))
  claim joined.size > 0
    and joined[0] == join_for(layout, round.away[0])
    and are_joining(joined[1..], round.admit(layout), layout, tasks, from, start)

  if from < tasks.size {
    prove round.away[0].time <= start + elapsed(layout, tasks, from + 1)
  }

  has_first_join(joined, round, layout, tasks, from, start, join_for(layout, round.away[0]))
  if joins(layout, tasks, from, joined[0].later_by(-start)) > 0 {
    joins_late(layout, tasks, from, joined[0].later_by(-start))
  }
}

// The round after a turn, and after its job is back if its input/output takes no time.
spec fn after_turn(round: Round, layout: Layout, task: Ready) -> Round {
  turned = round.turn(layout, task)
  if are_after(turned.away, turned.now) { turned } else { turned.admit(layout) }
}

proof fn turn_joins_first(
  joined: [Join],
  round: Round,
  layout: Layout,
  tasks: [Ready],
  from: Int,
  start: Int,
) {
  require round.is_in(layout), are_in(tasks, layout), 0 <= from < tasks.size
  require round.now == start + elapsed(layout, tasks, from),
    are_joining(joined, round, layout, tasks, from, start)
  require are_after(round.away, start + elapsed(layout, tasks, from + 1))

  spec next = after_turn(round, layout, tasks[from])
  spec count = next.next.size - round.next.size
  claim 0 <= count <= min(1, joined.size)
    and next.next == round.next + joined[..count].map(join => join.task)
    and are_joining(joined[count..], next, layout, tasks, from + 1, start)

  (task, burst) = (tasks[from], layout.burst(tasks[from].burst))
  if join_at(layout, tasks, from) is some(own) and (task.stays(layout) or burst.input_output == 0) {
    has_first_join(joined, round, layout, tasks, from, start, own.later_by(start))
    joins_late(layout, tasks, from, joined[0].later_by(-start))
    prove every join: Join {
      will_join(next, layout, tasks, from + 1, start, join)
        == will_join(round, layout, tasks, from, start, join) - Int(join == joined[0])
    }
  }
}

// Sorting the jobs by when they join gives the queue that playing the turns one by one does.
pub proof fn joins_in_order(
  joined: [Join],
  round: Round,
  layout: Layout,
  tasks: [Ready],
  from: Int,
  start: Int,
) {
  require round.is_in(layout),
    are_in(tasks, layout),
    0 <= from <= tasks.size,
    layout.size() <= first_turn_order
  require round.now == start + elapsed(layout, tasks, from),
    are_joining(joined, round, layout, tasks, from, start)
  decreases (tasks.size - from, round.away.size)
  claim round.play(layout, tasks[from..]).next == round.next + joined.map(join => join.task)

  if not are_after(round.away, round.first_end(layout, tasks[from..])) {
    arrival_joins_first(joined, round, layout, tasks, from, start)
    joins_in_order(joined[1..], round.admit(layout), layout, tasks, from, start)
    return
  }

  if from == tasks.size {
    if joined.size > 0 { first_is_least(round.away, joined[0].event()) }

    return
  }

  (turned, next) = (round.turn(layout, tasks[from]), after_turn(round, layout, tasks[from]))
  count = next.next.size - round.next.size
  turn_is_in(round, layout, tasks[from])
  turn_joins_first(joined, round, layout, tasks, from, start)

  joins_in_order(joined[count..], next, layout, tasks, from + 1, start)
}
