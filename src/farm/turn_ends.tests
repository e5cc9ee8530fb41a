import random

test "matches a queue that ends one turn at a time" (seed: u64) {
  var rng = random.new(seed), queue = Deque<Int>(), now = 0
  (quantum, switch_cost) = (1 + rng.below(9), rng.below(3))
  var ends = TurnEnds(quantum, switch_cost)
  for _ in 0..100 {
    expect ends.first() == queue.first()
    if queue.is_empty() or rng.below(2) == 0 {
      now += rng.below((queue.first() else now + 50) - now + 1)
      ends.push_back(now)
      queue.push_back(now + switch_cost + quantum)
    } else if rng.below(2) == 0 {
      now = ends.pop_front()
      expect now == queue.pop_front()
    } else {
      (time, most) = (queue[0] + 1 + rng.below(40), 1 + rng.below(40))
      var turns = 0
      while turns < most and queue[0] < time {
        now = queue.remove(0)
        queue.push_back(now + switch_cost + quantum)
        turns += 1
      }

      expect ends.advance(time, most) == (turns, now)
    }
  }
}
