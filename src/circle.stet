// Tasks that take turns in a fixed order, and can go through any number of them in one step.
//
// The tasks stay where they are in a row, and each stores the round in which its last turn comes.
// So a turn only moves the place where the circle begins.
import ./calendar { Task }
import ./task_tree { Entry, Tree }
import ./workload { Quantum, full_quanta }

pub type Circle {
  pub readonly quantum: Quantum,
  row: Tree = Tree(),
  round: Int = 0,
  front: Int = 0,  // The tasks before this place in the row have had their turns in this round.
}

pub fn Circle.new(quantum: Quantum) -> Circle { Circle { quantum } }

pub fn Circle.size(self) -> Int { @row.size }

pub fn Circle.push_back(edit self, task: Task) {
  quanta = full_quanta(task.left, @quantum)
  last = Task {
    ..task,
    left: task.left - quanta * @quantum,
    preemptions: task.preemptions + quanta,
  }

  @row.insert(@front, Entry { last_round: @round + 1 + quanta, task: last })
  @front += 1
}

// Removes the task that has `ahead` others ahead of it.
pub fn Circle.remove(edit self, ahead: Int) -> Task {
  has_had_turn = @front + ahead >= @size()
  Entry { last_round, task } = @row.remove(@front + ahead - if has_had_turn { @size() } else { 0 })
  @front -= Int(has_had_turn)
  quanta = last_round - @round - Int(has_had_turn)
  Task { ..task, left: task.left + quanta * @quantum, preemptions: task.preemptions - quanta }
}

// How many turns come before the first one that ends a burst.
pub fn Circle.full_turns(self) -> Int {
  (@row.first.last_round - @round) * @size() + @row.first.at - @front
}

// In each turn, the task at the front uses up a quantum, is preempted and goes to the back.
pub fn Circle.advance(edit self, turns: Int) {
  place = @front + turns
  @round += place / @size()
  @front = place % @size()
}
