// For proofs: the turns of a round, one by one, as the batched simulation sees them. Each kind of
// ready queue is proved to do what `play` does, and course.stet ties that to rules.stet.
import /src/rules/rules { full_quanta }
import ./event { Event, are_after, are_sorted, with_event }
import ./layout { Layout, goes_on }

// A job in the ready queue, with the position of its burst.
pub spec data Ready { burst: Int, left: Int }

// A job that finished at `time`, and where its slot is.
pub spec data Done { slot: Int, time: Int }

// A round in progress. `next` is the queue for the round after it.
pub spec data Round { now: Int, next: List<Ready> = [], away: List<Event>, finishes: List<Done> }

// What a burst has left for its last turn.
pub spec fn last_part(left: Int, quantum: Int) -> Int {
  left - full_quanta(left, quantum) * quantum
}

pub spec fn Ready.is_in(self, layout: Layout) -> Bool {
  quantum = layout.plan.quantum
  layout.has_burst(@burst)
    and @left >= 0
    and last_part(@left, quantum) == last_part(layout.burst(@burst).length, quantum)
}

pub spec fn are_in(tasks: [Ready], layout: Layout) -> Bool {
  every task in tasks { task.is_in(layout) }
}

pub spec fn Round.is_in(self, layout: Layout) -> Bool {
  layout.is_valid()
    and are_in(@next, layout)
    and are_sorted(@away)
    and every event in @away { layout.has_burst(event.burst) }
}

// Whether its burst outlasts its next turn.
pub spec fn Ready.stays(self, layout: Layout) -> Bool { @left > layout.plan.quantum }

// Every turn here pays for a switch. A job that's left alone gets that back at the round's end.
pub spec fn Ready.turn_length(self, layout: Layout) -> Int {
  layout.plan.switch_cost + min(@left, layout.plan.quantum)
}

pub spec fn ready_for(layout: Layout, burst: Int) -> Ready {
  Ready { burst, left: layout.burst(burst).length }
}

pub spec fn Round.admit(self, layout: Layout) -> Round {
  require @away.size > 0

  Round { ..self, next: @next + [ready_for(layout, @away[0].burst)], away: @away[1..] }
}

pub spec fn Round.turn(self, layout: Layout, task: Ready) -> Round {
  (now, burst) = (@now + task.turn_length(layout), layout.burst(task.burst))
  if task.stays(layout) {
    Round { ..self, now, next: @next + [Ready { ..task, left: task.left - layout.plan.quantum }] }
  } else if burst.is_last {
    Round { ..self, now, finishes: @finishes + [Done { slot: burst.end, time: now }] }
  } else {
    Round {
      ..self,
      now,
      away: with_event(@away, Event { time: now + burst.input_output, burst: burst.next }),
    }
  }
}

// When the first of these turns ends, or now if there's none.
pub spec fn Round.first_end(self, layout: Layout, tasks: [Ready]) -> Int {
  if tasks.size == 0 { @now } else { @now + tasks[0].turn_length(layout) }
}

// Gives each task its turn, and queues each job that's due by the end of a turn ahead of its task.
pub spec fn Round.play(self, layout: Layout, tasks: [Ready]) -> Round {
  opaque

  decreases (tasks.size, @away.size)

  if not are_after(@away, @first_end(layout, tasks)) { return @admit(layout).play(layout, tasks) }
  if tasks.size == 0 { self } else { @turn(layout, tasks[0]).play(layout, tasks[1..]) }
}

// The same round, with more jobs at the front of its next queue and more earlier finishes.
pub spec fn Round.behind(self, ahead: [Ready], earlier: [Done]) -> Round {
  Round { ..self, next: ahead + @next, finishes: earlier + @finishes }
}

// Whether the last task still has the processor after the round, since no other is ready.
pub spec fn Round.leaves_alone(self, layout: Layout, tasks: [Ready]) -> Bool {
  @next.size == 1 and tasks.size > 0 and tasks[tasks.size - 1].stays(layout)
}

// The tasks after some whole rounds.
pub spec fn skipped(tasks: [Ready], layout: Layout, rounds: Int) -> [Ready] {
  tasks.map(task => Ready { ..task, left: task.left - rounds * layout.plan.quantum })
}

// Whether no burst ends in the next `rounds` rounds.
pub spec fn outlast(tasks: [Ready], layout: Layout, rounds: Int) -> Bool {
  every task in tasks { full_quanta(task.left, layout.plan.quantum) >= rounds }
}

// The length of a whole turn.
pub spec fn period_of(layout: Layout) -> Int { layout.plan.switch_cost + layout.plan.quantum }

// Gives whole turns to some tasks, in one step.
pub spec fn Round.pass(self, layout: Layout, tasks: [Ready]) -> Round {
  Round {
    ..self,
    now: @now + tasks.size * period_of(layout),
    next: @next + skipped(tasks, layout, 1),
  }
}

pub proof fn quanta_fit(left: Int, quantum: Int) {
  require quantum >= 1, left >= 0
  claim 0 <= last_part(left, quantum) <= quantum
  claim (full_quanta(left, quantum) == 0) == (left <= quantum)
  claim left == 0 or last_part(left, quantum) > 0
}

pub proof fn skips_quanta(left: Int, quantum: Int, rounds: Int) {
  require quantum >= 1, left >= 0, 0 <= rounds <= full_quanta(left, quantum)
  decreases rounds

  spec rest = left - rounds * quantum
  claim rest >= 0 and full_quanta(rest, quantum) == full_quanta(left, quantum) - rounds
  claim last_part(rest, quantum) == last_part(left, quantum)

  if rounds > 0 { skips_quanta(left, quantum, rounds - 1) }
}

pub proof fn skips_tasks(tasks: [Ready], layout: Layout, rounds: Int) {
  require are_in(tasks, layout), rounds >= 0, outlast(tasks, layout, rounds)

  spec quantum = layout.plan.quantum
  claim every at, task in skipped(tasks, layout, rounds) {
    task.is_in(layout)
      and full_quanta(task.left, quantum) == full_quanta(tasks[at].left, quantum) - rounds
  }
}

pub proof fn turn_is_in(round: Round, layout: Layout, task: Ready) {
  require round.is_in(layout), task.is_in(layout)
  claim round.turn(layout, task).is_in(layout)

  goes_on(layout, task.burst)
  if task.stays(layout) { skips_quanta(task.left, layout.plan.quantum, 1) }
}

pub proof fn play_is_in(round: Round, layout: Layout, tasks: [Ready]) {
  require round.is_in(layout), are_in(tasks, layout)
  decreases (tasks.size, round.away.size)

  spec played = round.play(layout, tasks)
  claim played.is_in(layout) and are_after(played.away, played.now) and played.now >= round.now
  claim played.next.size >= round.next.size + tasks.count(task => task.stays(layout))

  if not are_after(round.away, round.first_end(layout, tasks)) {
    play_is_in(round.admit(layout), layout, tasks)
  } else {
    if tasks.size > 0 {
      turn_is_in(round, layout, tasks[0])
      play_is_in(round.turn(layout, tasks[0]), layout, tasks[1..])
    }
  }
}

// Turns can be played in several goes.
pub proof fn plays_in_two(round: Round, layout: Layout, first: [Ready], second: [Ready]) {
  require layout.is_valid(), every task in second { task.left >= 0 }
  decreases (first.size, round.away.size)
  claim round.play(layout, first).play(layout, second) == round.play(layout, first + second)

  if not are_after(round.away, round.first_end(layout, first)) {
    plays_in_two(round.admit(layout), layout, first, second)
  } else {
    if first.size > 0 {
      plays_in_two(round.turn(layout, first[0]), layout, first[1..], second)
    }
  }
}

// Turns don't depend on what the next queue already has, or on who has finished.
pub proof fn plays_behind(
  round: Round,
  layout: Layout,
  tasks: [Ready],
  ahead: [Ready],
  earlier: [Done],
) {
  decreases (tasks.size, round.away.size)
  claim round.behind(ahead, earlier).play(layout, tasks)
    == round.play(layout, tasks).behind(ahead, earlier)

  unfold round.behind(ahead, earlier).play(layout, tasks)
  if not are_after(round.away, round.first_end(layout, tasks)) {
    plays_behind(round.admit(layout), layout, tasks, ahead, earlier)
  } else if tasks.size > 0 {
    plays_behind(round.turn(layout, tasks[0]), layout, tasks[1..], ahead, earlier)
  }
}

// The first `count` turns can be taken in one step, if no burst ends and no job is due in them.
pub proof fn passes(round: Round, layout: Layout, tasks: [Ready], count: Int) {
  require layout.is_valid(),
    0 <= count <= tasks.size,
    every at in 0..count { tasks[at].stays(layout) }
  require count == 0 or are_after(round.away, round.now + count * period_of(layout))
  decreases count
  claim round.play(layout, tasks) == round.pass(layout, tasks[..count]).play(layout, tasks[count..])

  if count > 0 {
    passes(round, layout, tasks, count - 1)
    before = round.pass(layout, tasks[..count - 1])
    unfold before.play(layout, tasks[count - 1..])
  }
}
