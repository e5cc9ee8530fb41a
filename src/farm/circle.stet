// Tasks that take turns in a fixed order, and can go through any number of them in one step.
//
// The tasks stay where they are in a row, and each stores the round in which its last turn comes.
// So a turn only moves the place where the circle begins.
part proofs/circle

import /src/common/calendar { Task }
import /src/common/workload { Quantum, full_quanta }
import /src/rules/rules
import ./task_tree { Entry, Tree }

// A task, with numbers of any size.
pub spec data Work { job: Int, burst: Int, left: Int, preemptions: Int }

pub spec fn work_of(task: Task) -> Work {
  Work { job: task.job, burst: task.burst, left: task.left, preemptions: task.preemptions }
}

// The task at the front uses up a quantum, is preempted and goes to the back.
pub spec fn after_turn(tasks: [Work], quantum: Int) -> [Work] {
  front = tasks.first() else return tasks
  tasks[1..] + [Work { ..front, left: front.left - quantum, preemptions: front.preemptions + 1 }]
}

pub spec fn after_turns(tasks: [Work], quantum: Int, turns: Int) -> [Work] {
  decreases max(turns, 0)
  claim result.size == tasks.size

  if turns <= 0 { tasks } else { after_turn(after_turns(tasks, quantum, turns - 1), quantum) }
}

// Whether no burst ends in the next `turns` turns.
pub spec fn is_clear(tasks: [Work], quantum: Int, turns: Int) -> Bool {
  every ahead, task in tasks {
    ahead + rules.full_quanta(task.left, quantum) * tasks.size >= turns
  }
}

pub type Circle {
  pub readonly quantum: Quantum,
  row: Tree = Tree(),
  round: Int = 0,
  front: Int = 0,  // The tasks before this place in the row have had their turns in this round.
}
  claim 0 <= @front <= @row.size
  claim every at, entry in @row.entries() {
    is_last_turn(entry.task.left, quanta_of(entry, at, @round, @front), @quantum)
  }

// The tasks from front to back.
pub spec fn Circle.tasks(self) -> [Work] {
  claim result.size == @size()

  tasks_of(@row.entries(), @quantum, @round, @front)
}

pub fn Circle.new(quantum: Quantum) -> Circle {
  claim result.quantum == quantum and result.size() == 0

  Circle { quantum }
}

pub fn Circle.size(self) -> Int { @row.size }

pub fn Circle.push_back(edit self, task: Task) {
  proved require task.left >= 0
  claim @quantum == old @quantum and @tasks() == (old self).tasks() + [work_of(task)]

  quanta = full_quanta(task.left, @quantum)
  last = Task {
    ..task,
    left: task.left - quanta * @quantum,
    preemptions: task.preemptions + quanta,
  }

  @row.insert(@front, Entry { last_round: @round + 1 + quanta, task: last })
  @front += 1
}

// Removes the task that has `ahead` others ahead of it.
pub fn Circle.remove(edit self, ahead: Int) -> Task {
  proved require 0 <= ahead < @size()
  claim @quantum == old @quantum and work_of(result) == (old self).tasks()[ahead]
  claim @tasks() == (old self).tasks().without(ahead)

  has_had_turn = @front + ahead >= @size()
  Entry { last_round, task } = @row.remove(@front + ahead - if has_had_turn { @size() } else { 0 })
  @front -= Int(has_had_turn)
  quanta = last_round - @round - Int(has_had_turn)
  Task { ..task, left: task.left + quanta * @quantum, preemptions: task.preemptions - quanta }
}

// How many turns come before the first one that ends a burst.
pub fn Circle.full_turns(self) -> Int {
  proved require @size() > 0
  claim result >= 0 and is_clear(@tasks(), @quantum, result)
  claim result >= @size() or @tasks()[result].left <= @quantum

  (@row.first.last_round - @round) * @size() + @row.first.at - @front
}

pub fn Circle.advance(edit self, turns: Int) {
  proved require @size() > 0 and turns >= 0 and is_clear(@tasks(), @quantum, turns)
  claim @quantum == old @quantum and @tasks() == after_turns((old self).tasks(), @quantum, turns)

  place = @front + turns
  proof {
    goes_round(@row.entries(), @quantum, @round, @front, place / @size(), place % @size())
    keeps_last_turns(self, turns, place / @size(), place % @size())
  }

  (@round, @front) = (@round + place / @size(), place % @size())
}
