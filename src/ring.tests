import random

fn task(job: Size, left: Int) -> Task { Task { job, burst: 0, left, preemptions: 0 } }

test "a trillion rounds pass in one step" {
  var ring = Ring(10)
  ring.push_back(task(0, 20_000_000_000_000))
  ring.push_back(task(1, 10_000_000_000_003))
  expect ring.full_turns() == 2_000_000_000_001

  ring.rotate(ring.full_turns())
  expect ring.front() == Task { job: 1, burst: 0, left: 3, preemptions: 1_000_000_000_000 }
}

test "agrees with a plain queue that turns one task at a time" (seed: u64) {
  var rng = random.new(seed), ring = Ring(3), queue = List<Task>()
  for job in 0..60 {
    if queue.is_empty() or rng.below(3) == 0 {
      queue.push(task(job, rng.below(20)))
      ring.push_back(queue[queue.size - 1])
      continue
    }

    full_turns = ring.full_turns()
    turns = min(rng.below(30), full_turns)
    ring.rotate(turns)
    for _ in 0..turns {
      front = queue.remove(0)
      expect front.left > 3
      queue.push(Task { ..front, left: front.left - 3, preemptions: front.preemptions + 1 })
    }

    expect ring.size() == queue.size and ring.front() == queue[0]
    expect (queue[0].left <= 3) == (turns == full_turns)
    if turns == full_turns {
      _ = queue.remove(0)
      ring.drop_front()
    }
  }
}
