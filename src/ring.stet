// A ready queue that can go through any number of turns in one step.
//
// Its tasks stay where they are, in a circle, and a cursor goes around them once in each round.
// A task doesn't store what it has left, but the round in which its burst ends. So adding to
// `round` takes that many quanta from every task at once.
part proofs/ring

import ./calendar { Task }
import ./queue_model { Queued, after_turns, preempted, queued, turns_alone }
import ./tree { Entry, Tree }
import ./workload { Quantum, full_quanta }

pub type Ring {
  pub readonly quantum: Quantum,
  entries: Tree,
  cursor: Size = 0,  // The front of the queue. The entries before it have had this round's turn.
  round: Int = 0,
}
  claim @cursor < @entries.summary.size or @cursor == 0
  claim every at, entry in @entries.items() {
    is_pending(entry, @quantum, if at < @cursor { @round + 1 } else { @round })
  }

// An entry whose next turn is in `round` has some of its burst left for each of its turns.
spec fn is_pending(entry: Entry, quantum: Int, round: Int) -> Bool {
  round <= entry.last_round
    and entry.task.left <= quantum
    and (round == entry.last_round or entry.task.left > 0)
}

// An entry's task at the start of its turn in `round`.
spec fn in_round(entry: Entry, quantum: Int, round: Int) -> Queued {
  quanta = entry.last_round - round
  task = queued(entry.task)
  Queued { ..task, left: task.left + quanta * quantum, preemptions: task.preemptions - quanta }
}

spec fn queue_of(entries: [Entry], quantum: Int, round: Int, cursor: Int) -> [Queued] {
  require 0 <= cursor <= entries.size
  claim result.size == entries.size

  entries[cursor..].map(entry => in_round(entry, quantum, round))
    + entries[..cursor].map(entry => in_round(entry, quantum, round + 1))
}

// The plain queue that the ring stands for, from front to back.
pub spec fn Ring.items(self) -> [Queued] {
  claim result.size == @size()

  queue_of(@entries.items(), @quantum, @round, @cursor)
}

// How many places the cursor has to go to the entry that ends first, in the round when it does.
pub spec fn Ring.distance_to_end(self) -> Int {
  first = @entries.summary
  (first.first_round - @round) * first.size + first.first_at - @cursor
}

pub fn Ring.new(quantum: Quantum) -> Ring {
  claim result.size() == 0 and result.quantum == quantum

  Ring { quantum, entries: Tree() }
}

pub fn Ring.size(self) -> Size { @entries.summary.size }

pub fn Ring.front(self) -> Task {
  proved require @size() > 0
  claim queued(result) == @items()[0]

  entry = @entries.get(@cursor)
  quanta = entry.last_round - @round
  Task {
    ..entry.task,
    left: entry.task.left + quanta * @quantum,
    preemptions: entry.task.preemptions - quanta,
  }
}

// A round ends when the cursor has passed the last entry.
fn wrap(edit cursor: Size, edit round: Int, size: Size) {
  if cursor == size {
    cursor = 0
    round += 1
  }
}

// The back of the queue is just behind the cursor, so the task's first turn is in the next round.
pub fn Ring.push_back(edit self, task: Task) {
  claim @items() == old @items() + [queued(task)] and @quantum == old @quantum

  quanta = full_quanta(task.left, @quantum)
  at_last_turn = Task {
    ..task,
    left: task.left - quanta * @quantum,
    preemptions: task.preemptions + quanta,
  }

  @entries.insert(@cursor, Entry { last_round: @round + 1 + quanta, task: at_last_turn })
  @cursor += 1
  wrap(edit @cursor, edit @round, @entries.summary.size)
}

pub fn Ring.drop_front(edit self) {
  proved require @size() > 0
  claim @items() == (old @items())[1..] and @quantum == old @quantum

  @entries.remove(@cursor)
  wrap(edit @cursor, edit @round, @entries.summary.size)
}

// How many turns from now use a whole quantum, before the first one that ends a burst.
pub fn Ring.full_turns(self) -> Int {
  proved require @size() > 0
  claim result >= 0 and result == @distance_to_end()
  claim every turn in 0..result { after_turns(@items(), @quantum, turn)[0].left > @quantum } by {
    turn_is_full(self, turn)
  }

  claim if result == 0 { @items()[0].left <= @quantum }

  first = @entries.summary
  (first.first_round - @round) * first.size + first.first_at - @cursor
}

// In each turn the front task runs for a quantum, is preempted, and goes to the back.
pub fn Ring.rotate(edit self, turns: Int) {
  proved require @size() > 1 and 0 <= turns <= @distance_to_end()
  claim @items() == after_turns(old @items(), @quantum, turns) and @quantum == old @quantum

  position = @cursor + turns
  size = @size()
  @round += position / size
  @cursor = position % size
  proof many_turns(@entries.items(), @quantum, old @round, old @cursor, @round, @cursor, turns)
}
