// A ready queue that can go through any number of turns in one step.
//
// Its tasks stay where they are, in a circle, and a cursor goes around them once in each round.
// A task doesn't store what it has left, but the round in which its burst ends. So adding to
// `round` takes that many quanta from every task at once.
import ./calendar { Task }
import ./tree { Entry, Tree }
import ./workload { Quantum, full_quanta }

pub type Ring {
  pub readonly quantum: Quantum,
  entries: Tree,
  cursor: Size = 0,  // The front of the queue. The entries before it have had this round's turn.
  round: Int = 0,
}

pub fn Ring.new(quantum: Quantum) -> Ring { Ring { quantum, entries: Tree() } }

pub fn Ring.size(self) -> Size { @entries.summary.size }

pub fn Ring.front(self) -> Task {
  entry = @entries.get(@cursor)
  quanta = entry.last_round - @round
  Task {
    ..entry.task,
    left: entry.task.left + quanta * @quantum,
    preemptions: entry.task.preemptions - quanta,
  }
}

fn Ring.wrap_cursor(edit self) {
  if @cursor == @size() {
    @cursor = 0
    @round += 1
  }
}

// The back of the queue is just behind the cursor, so the task's first turn is in the next round.
pub fn Ring.push_back(edit self, task: Task) {
  quanta = full_quanta(task.left, @quantum)
  at_last_turn = Task {
    ..task,
    left: task.left - quanta * @quantum,
    preemptions: task.preemptions + quanta,
  }

  @entries.insert(@cursor, Entry { last_round: @round + 1 + quanta, task: at_last_turn })
  @cursor += 1
  @wrap_cursor()
}

pub fn Ring.drop_front(edit self) {
  @entries.remove(@cursor)
  @wrap_cursor()
}

// How many turns from now use a whole quantum, before the first one that ends a burst.
pub fn Ring.full_turns(self) -> Int {
  first = @entries.summary
  (first.first_round - @round) * first.size + first.first_at - @cursor
}

// In each turn the front task runs for a quantum, is preempted, and goes to the back.
pub fn Ring.rotate(edit self, turns: Int) {
  position = @cursor + turns
  @round += position / @size()
  @cursor = position % @size()
}
