import random

test "agrees with a heap as it fills and empties, whether many times tie or few" {
  times = each(3, 100_000)
  size = each(5, max_soon + 1, 5 * max_soon)
  var rng = random.new(1), queue = DueQueue(), heap = Heap<Due>()
  for is_filling in [true, false, true, false] {
    while if is_filling { heap.size < size } else { heap.size > 0 } {
      if heap.is_empty() or (rng.below(4) > 0) == is_filling {
        due = Due { time: rng.below(times), burst: rng.below(1000) }
        queue.push(due)
        heap.push(due, Due.is_before)
      } else {
        queue.drop_first()
        heap.pop(Due.is_before)
      }

      expect queue.first() == (heap.peek() else not_due)
    }
  }
}
