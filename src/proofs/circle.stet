part of circle

// The whole quanta that an entry has left.
spec fn quanta_of(entry: Entry, at: Int, round: Int, front: Int) -> Int {
  entry.last_round - round - Int(at < front)
}

// Whether a burst can end with this slice, after that many whole quanta.
spec fn is_last_turn(slice: Int, quanta: Int, quantum: Int) -> Bool {
  quanta >= 0 and 0 <= slice <= quantum and (slice > 0 or quanta == 0)
}

spec fn work_before(last: Task, quanta: Int, quantum: Int) -> Work {
  Work {
    ..work_of(last),
    left: last.left + quanta * quantum,
    preemptions: last.preemptions - quanta,
  }
}

spec fn place_of(ahead: Int, front: Int, size: Int) -> Int {
  if front + ahead < size { front + ahead } else { front + ahead - size }
}

spec fn task_at(entries: [Entry], quantum: Int, round: Int, front: Int, at: Int) -> Work {
  if not (0 <= at < entries.size) { return Work { job: 0, burst: 0, left: 0, preemptions: 0 } }
  work_before(entries[at].task, quanta_of(entries[at], at, round, front), quantum)
}

spec fn tasks_of(entries: [Entry], quantum: Int, round: Int, front: Int) -> [Work] {
  range_list(0, entries.size).map(ahead => {
    task_at(entries, quantum, round, front, place_of(ahead, front, entries.size))
  })
}

proof fn leaves_last_turn(left: Int, quantum: Int) {
  require left >= 0, quantum >= 1

  spec quanta = rules.full_quanta(left, quantum)
  claim is_last_turn(left - quanta * quantum, quanta, quantum)
}

proof fn has_full_quanta(slice: Int, quanta: Int, quantum: Int) {
  require quantum >= 1, is_last_turn(slice, quanta, quantum)
  decreases quanta
  claim rules.full_quanta(slice + quanta * quantum, quantum) == quanta

  if quanta > 0 {
    has_full_quanta(slice, quanta - 1, quantum)
    rules.one_quantum_less(slice + quanta * quantum, quantum)
  }
}

// How many turns come before the last one of the entry at `at`.
spec fn Circle.turns_before(self, last_round: Int, at: Int) -> Int {
  (last_round - @round) * @size() + at - @front
}

proof fn counts_turns(circle: Circle, ahead: Int) {
  require 0 <= ahead < circle.size()

  spec at = place_of(ahead, circle.front, circle.size())
  claim circle.turns_before(circle.row.entries()[at].last_round, at)
    == ahead + rules.full_quanta(circle.tasks()[ahead].left, circle.quantum) * circle.size()

  entry = circle.row.entries()[at]
  quanta = quanta_of(entry, at, circle.round, circle.front)
  has_full_quanta(entry.task.left, quanta, circle.quantum)
  prove rules.full_quanta(circle.tasks()[ahead].left, circle.quantum) == quanta
}

proof fn comes_later(round: Int, at: Int, later_round: Int, later: Int, size: Int) {
  require 0 <= at < size,
    0 <= later < size,
    round < later_round or (round == later_round and at <= later)
  claim round * size + at <= later_round * size + later
}

proof fn ends_first(circle: Circle) {
  require circle.size() > 0

  spec turns = circle.turns_before(circle.row.first.last_round, circle.row.first.at)
  claim turns >= 0 and is_clear(circle.tasks(), circle.quantum, turns)
  claim turns >= circle.size() or circle.tasks()[turns].left <= circle.quantum

  (first, size) = (circle.row.first, circle.size())
  prove every ahead, task in circle.tasks() {
    ahead + rules.full_quanta(task.left, circle.quantum) * size >= turns
  } by {
    counts_turns(circle, ahead)
    at = place_of(ahead, circle.front, size)
    comes_later(first.last_round, first.at, circle.row.entries()[at].last_round, at, size)
  }

  first_ahead = place_of(first.at, size - circle.front, size)
  counts_turns(circle, first_ahead)
  quanta = rules.full_quanta(circle.tasks()[first_ahead].left, circle.quantum)
  prove turns == first_ahead + quanta * size
  if quanta > 0 { prove turns >= size } else { prove turns == first_ahead }
}

proof fn has_one_turn(entries: [Entry], quantum: Int, round: Int, front: Int) {
  require 0 <= front < entries.size
  claim after_turn(tasks_of(entries, quantum, round, front), quantum)
    == tasks_of(entries, quantum, round, front + 1)
}

proof fn starts_round(entries: [Entry], quantum: Int, round: Int) {
  claim tasks_of(entries, quantum, round, entries.size) == tasks_of(entries, quantum, round + 1, 0)
}

proof fn goes_round(
  entries: [Entry],
  quantum: Int,
  round: Int,
  front: Int,
  rounds: Int,
  place: Int,
) {
  require 0 <= front <= entries.size, 0 <= place <= entries.size, rounds >= 0
  require entries.size > 0, rounds > 0 or place >= front
  decreases (rounds, place)
  claim after_turns(
    tasks_of(entries, quantum, round, front),
    quantum,
    rounds * entries.size + place - front,
  ) == tasks_of(entries, quantum, round + rounds, place)

  if rounds > 0 and place == 0 {
    goes_round(entries, quantum, round, front, rounds - 1, entries.size)
    starts_round(entries, quantum, round + rounds - 1)
  } else if rounds > 0 or place > front {
    goes_round(entries, quantum, round, front, rounds, place - 1)
    has_one_turn(entries, quantum, round + rounds, place - 1)
    prove rounds * entries.size + place - front > 0
  }
}

proof fn keeps_last_turns(circle: Circle, turns: Int, rounds: Int, place: Int) {
  require is_clear(circle.tasks(), circle.quantum, turns), turns >= 0
  require 0 <= place < circle.size(),
    rounds >= 0,
    circle.front + turns == rounds * circle.size() + place
  claim every at, entry in circle.row.entries() {
    is_last_turn(
      entry.task.left,
      quanta_of(entry, at, circle.round + rounds, place),
      circle.quantum,
    )
  } by {
    ahead = place_of(at, circle.size() - circle.front, circle.size())
    counts_turns(circle, ahead)
    prove circle.turns_before(entry.last_round, at) >= turns
    if quanta_of(entry, at, circle.round + rounds, place) < 0 {
      comes_later(entry.last_round - circle.round, at, rounds, place, circle.size())
    }
  }
}

pub proof fn stays_clear(tasks: [Work], quantum: Int, turns: Int) {
  require quantum >= 1, turns >= 1, is_clear(tasks, quantum, turns)
  claim is_clear(after_turn(tasks, quantum), quantum, turns - 1)

  if tasks.first() is some(front) {
    prove rules.full_quanta(front.left, quantum) * tasks.size >= turns
    rules.one_quantum_less(front.left, quantum)
  }
}

pub proof fn has_whole_turn(tasks: [Work], quantum: Int, turns: Int, ahead: Int) {
  require is_clear(tasks, quantum, turns), 0 <= ahead < min(turns, tasks.size)
  claim tasks[ahead].left > quantum
}
