import random

test "matches a queue that has one turn at a time" (seed: u64) {
  var rng = random.new(seed), queue = Deque<Task>()
  quantum = 1 + rng.below(3)
  var circle = Circle(quantum)
  for job in 0..200 {
    if queue.is_empty() or rng.below(200) >= job {
      task = Task { job, burst: job, left: rng.below(30), preemptions: rng.below(5) }
      circle.push_back(task)
      queue.push_back(task)
      continue
    }

    // Plays some of the turns before the next burst ends, or all of them.
    full_turns = circle.full_turns()
    turns = [full_turns, rng.below(full_turns + 1)][rng.below(2)]
    circle.advance(turns)
    for _ in 0..turns {
      task = queue.remove(0)
      expect task.left > quantum
      queue.push_back(Task { ..task, left: task.left - quantum, preemptions: task.preemptions + 1 })
    }

    expect (queue[0].left <= quantum) == (turns == full_turns)
    ahead = rng.below(queue.size)
    expect circle.remove(ahead) == queue.remove(ahead)
  }
}
