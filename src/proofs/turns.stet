part of turns

pub proof fn quanta_fit(left: Int, quantum: Int) {
  require quantum >= 1, left >= 0
  claim 0 <= last_part(left, quantum) <= quantum
  claim (full_quanta(left, quantum) == 0) == (left <= quantum)
  claim left == 0 or last_part(left, quantum) > 0
}

pub proof fn skips_quanta(left: Int, quantum: Int, rounds: Int) {
  require quantum >= 1, left >= 0, 0 <= rounds <= full_quanta(left, quantum)
  decreases rounds

  spec rest = left - rounds * quantum
  claim rest >= 0 and full_quanta(rest, quantum) == full_quanta(left, quantum) - rounds
  claim last_part(rest, quantum) == last_part(left, quantum)

  if rounds > 0 { skips_quanta(left, quantum, rounds - 1) }
}

pub proof fn skips_tasks(tasks: [Ready], layout: Layout, rounds: Int) {
  require are_in(tasks, layout), rounds >= 0, outlast(tasks, layout, rounds)

  spec quantum = layout.plan.quantum
  claim every at, task in skipped(tasks, layout, rounds) {
    task.is_in(layout)
      and full_quanta(task.left, quantum) == full_quanta(tasks[at].left, quantum) - rounds
  }
}

pub proof fn turn_is_in(round: Round, layout: Layout, task: Ready) {
  require round.is_in(layout), task.is_in(layout)
  claim round.turn(layout, task).is_in(layout)

  goes_on(layout, task.burst)
  if task.stays(layout) { skips_quanta(task.left, layout.plan.quantum, 1) }
}

pub proof fn play_is_in(round: Round, layout: Layout, tasks: [Ready]) {
  require round.is_in(layout), are_in(tasks, layout)
  decreases (tasks.size, round.away.size)

  spec played = round.play(layout, tasks)
  claim played.is_in(layout) and are_after(played.away, played.now) and played.now >= round.now
  claim played.next.size >= round.next.size + tasks.count(task => task.stays(layout))

  if not are_after(round.away, round.first_end(layout, tasks)) {
    play_is_in(round.admit(layout), layout, tasks)
  } else {
    if tasks.size > 0 {
      turn_is_in(round, layout, tasks[0])
      play_is_in(round.turn(layout, tasks[0]), layout, tasks[1..])
    }
  }
}

// Turns can be played in several goes.
pub proof fn plays_in_two(round: Round, layout: Layout, first: [Ready], second: [Ready]) {
  require layout.is_valid(), every task in second { task.left >= 0 }
  decreases (first.size, round.away.size)
  claim round.play(layout, first).play(layout, second) == round.play(layout, first + second)

  if not are_after(round.away, round.first_end(layout, first)) {
    plays_in_two(round.admit(layout), layout, first, second)
  } else {
    if first.size > 0 {
      plays_in_two(round.turn(layout, first[0]), layout, first[1..], second)
    }
  }
}

// Turns don't depend on what the next queue already has, or on who has finished.
pub proof fn plays_behind(
  round: Round,
  layout: Layout,
  tasks: [Ready],
  ahead: [Ready],
  earlier: [Done],
) {
  decreases (tasks.size, round.away.size)
  claim round.behind(ahead, earlier).play(layout, tasks)
    == round.play(layout, tasks).behind(ahead, earlier)

  unfold round.behind(ahead, earlier).play(layout, tasks)
  if not are_after(round.away, round.first_end(layout, tasks)) {
    plays_behind(round.admit(layout), layout, tasks, ahead, earlier)
  } else if tasks.size > 0 {
    plays_behind(round.turn(layout, tasks[0]), layout, tasks[1..], ahead, earlier)
  }
}

// The first `count` turns can be taken in one step, if no burst ends and no job is due in them.
pub proof fn passes(round: Round, layout: Layout, tasks: [Ready], count: Int) {
  require layout.is_valid(),
    0 <= count <= tasks.size,
    every at in 0..count { tasks[at].stays(layout) }
  require count == 0 or are_after(round.away, round.now + count * period_of(layout))
  decreases count
  claim round.play(layout, tasks) == round.pass(layout, tasks[..count]).play(layout, tasks[count..])

  if count > 0 {
    passes(round, layout, tasks, count - 1)
    before = round.pass(layout, tasks[..count - 1])
    unfold before.play(layout, tasks[count - 1..])
  }
}
