import random

data Listed { burst: Int, quanta: Int }

// A queue beside a plain list of the same entries, and a source of new ones.
type Pair {
  queue: ReadyQueue<u16, u32>,
  list: List<Listed> = [],
  rng: random.Rng,
  bursts: Int = 0,
  most_branches: Int = 0,
}

// Goes through a round in which a burst ends, by either way of changing the queue. `pushes` entries
// come at random moments.
fn Pair.run_round(edit self, pushes: Int, most_quanta: Int) {
  skipped = @list.map(entry => entry.quanta).min() else 0
  if @list.size > 0 { expect @queue.full_rounds() == skipped }
  @queue.advance(skipped)

  is_together = @rng.below(2) == 0
  var moments = List.filled_by(pushes, _ => @rng.below(@list.size + 1)).sorted().reversed()
  var endings = List<Ending>(), next = List<Listed>(), seen = 0, passed = 0
  taken = if is_together { @queue.take_endings(edit endings) } else { 0 }
  for turn in 0..=@list.size {
    while moments.last() == turn {
      moments.pop()
      @bursts += 1
      entry = Listed { burst: @bursts, quanta: @rng.below(most_quanta + 1) }
      if is_together {
        @queue.push_back(passed, entry.burst, entry.quanta)
      } else {
        @queue.insert(next.size, entry.burst, entry.quanta)
      }

      next.push(entry)
    }

    entry = @list.get(turn) else break
    if entry.quanta > skipped {
      next.push(Listed { ..entry, quanta: entry.quanta - skipped - 1 })
      passed += 1
    } else if is_together {
      expect seen < taken and (endings[seen].passed, endings[seen].burst) == (passed, entry.burst)
      seen += 1
    } else {
      expect @queue.take_next_ending() == (next.size, entry.burst)
    }
  }

  expect seen == taken and @queue.size == next.size
  expect @queue.take_next_ending() is none
  @queue.advance(1)
  @list = next
  @most_branches = max(@most_branches, @queue.trunk.ids.size)
}

fn pair(seed: u64, most_quanta: Int) -> Pair {
  Pair { queue: ReadyQueue(most_quanta), rng: random.new(seed) }
}

test "agrees with a plain list, through many rebasings" (seed: u64, pushes: u8) {
  var both = pair(seed, 32_000)
  for _ in 0..30 {
    both.run_round(both.rng.below(1 + pushes % 16), [0, 3, 32_000][both.rng.below(3)])
  }

  while both.list.size > 0 { both.run_round(0, 0) }
}

test "agrees with a plain list as branches split and empty" {
  most_quanta = each(0, 2, 20)
  var both = pair(each(u64(1), 2, 3), most_quanta)
  for round in 0..30 {
    both.run_round(if round < 4 { 10_000 } else { 3 }, most_quanta)
  }

  while both.list.size > 0 { both.run_round(0, 0) }
  expect both.most_branches > 2 and both.queue.trunk.ids.size == 1
}

test "a queue can be moved into a new one, a leaf at a time" {
  var both = pair(1, 20)
  for _ in 0..4 { both.run_round(4000, 20) }
  original = replace(edit both.queue, ReadyQueue(20))
  for id in original.leaf_order() { both.queue.push_leaf(original.moved_leaf(id)) }
  expect both.queue.trunk.ids.size > 2

  both.run_round(3000, 20)
  while both.list.size > 0 { both.run_round(0, 0) }
}

test "agrees with a plain list when there's more than one group of branches" {
  set_time_limit(120s)
  var both = pair(1, 3)
  for pushes in [250_000, 3000, 3000, 3, 3000, 0] { both.run_round(pushes, 3) }
  expect both.most_branches > capacity
}
