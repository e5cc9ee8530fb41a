part of circle

// The whole quanta that an entry has left.
spec fn quanta_of(entry: Entry, at: Int, round: Int, front: Int) -> Int {
  entry.last_round - round - Int(at < front)
}

// Whether a burst can end with this slice, after that many whole quanta.
spec fn is_last_turn(slice: Int, quanta: Int, quantum: Int) -> Bool {
  quanta >= 0 and 0 <= slice <= quantum and (slice > 0 or quanta == 0)
}

spec fn work_before(last: Task, quanta: Int, quantum: Int) -> Work {
  Work {
    ..work_of(last),
    left: last.left + quanta * quantum,
    preemptions: last.preemptions - quanta,
  }
}

spec fn place_of(ahead: Int, front: Int, size: Int) -> Int {
  if front + ahead < size { front + ahead } else { front + ahead - size }
}

spec fn task_at(entries: [Entry], quantum: Int, round: Int, front: Int, at: Int) -> Work {
  if not (0 <= at < entries.size) { return Work { job: 0, burst: 0, left: 0, preemptions: 0 } }
  work_before(entries[at].task, quanta_of(entries[at], at, round, front), quantum)
}

spec fn tasks_of(entries: [Entry], quantum: Int, round: Int, front: Int) -> [Work] {
  range_list(0, entries.size).map(ahead => {
    task_at(entries, quantum, round, front, place_of(ahead, front, entries.size))
  })
}

// How many turns come before the last one of the entry at `at`.
spec fn Circle.turns_before(self, last_round: Int, at: Int) -> Int {
  (last_round - @round) * @size() + at - @front
}

proof fn counts_turns(circle: Circle, ahead: Int) {
  require 0 <= ahead < circle.size()

  spec at = place_of(ahead, circle.front, circle.size())
  claim circle.turns_before(circle.row.entries()[at].last_round, at)
    == ahead + rules.full_quanta(circle.tasks()[ahead].left, circle.quantum) * circle.size()
}

proof fn goes_round(
  entries: [Entry],
  quantum: Int,
  round: Int,
  front: Int,
  rounds: Int,
  place: Int,
) {
  require 0 <= front <= entries.size, 0 <= place <= entries.size, rounds >= 0
  require entries.size > 0, rounds > 0 or place >= front
  decreases (rounds, place)
  claim after_turns(
    tasks_of(entries, quantum, round, front),
    quantum,
    rounds * entries.size + place - front,
  ) == tasks_of(entries, quantum, round + rounds, place)

  if rounds > 0 and place == 0 {
    goes_round(entries, quantum, round, front, rounds - 1, entries.size)
  } else if rounds > 0 or place > front {
    goes_round(entries, quantum, round, front, rounds, place - 1)
  }
}

proof fn keeps_last_turns(circle: Circle, turns: Int, rounds: Int, place: Int) {
  require is_clear(circle.tasks(), circle.quantum, turns), turns >= 0
  require 0 <= place < circle.size(),
    rounds >= 0,
    circle.front + turns == rounds * circle.size() + place
  claim every at, entry in circle.row.entries() {
    is_last_turn(
      entry.task.left,
      quanta_of(entry, at, circle.round + rounds, place),
      circle.quantum,
    )
  } by {
    ahead = place_of(at, circle.size() - circle.front, circle.size())
    counts_turns(circle, ahead)
  }
}

pub proof fn stays_clear(tasks: [Work], quantum: Int, turns: Int) {
  require quantum >= 1, turns >= 1, is_clear(tasks, quantum, turns)
  claim is_clear(after_turn(tasks, quantum), quantum, turns - 1)

  if tasks.first() is some(front) { rules.one_quantum_less(front.left, quantum) }
}
