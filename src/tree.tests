import random

fn entry(last_round: Int, job: Size) -> Entry {
  Entry { last_round, task: Task { job, burst: 0, left: 0, preemptions: 0 } }
}

fn Tree.depth(self) -> Int {
  if @contents is :children(children) {
    1 + (children.map(child => child.depth()).max() else 0)
  } else {
    1
  }
}

fn expect_same(tree: Tree, list: [Entry], probe: Size) {
  expect tree.summary.size == list.size
  first_at = list.find_min_by(each => each.last_round) else return
  expect tree.summary.first_at == first_at
  expect tree.summary.first_round == list[first_at].last_round
  expect tree.get(probe % list.size) == list[probe % list.size]
}

// Grows a tree to `size` entries and empties it, beside a plain list. Returns its greatest depth.
fn grow_and_empty(seed: u64, size: Size, rounds: Int) -> Int {
  var rng = random.new(seed), tree = Tree(), list = List<Entry>(), step = 0, depth = 1
  for is_growing in [true, false] {
    while if is_growing { list.size < size } else { list.size > 0 } {
      step += 1
      if list.is_empty() or (rng.below(5) > 0) == is_growing {
        at = rng.below(list.size + 1)
        list.insert(at, entry(rng.below(rounds), step))
        tree.insert(at, list[at])
      } else {
        at = if rng.below(2) == 0 { tree.summary.first_at } else { rng.below(list.size) }
        _ = list.remove(at)
        tree.remove(at)
      }

      expect_same(tree, list, rng.below(size))
    }

    for at in 0..list.size { expect tree.get(at) == list[at] }
    depth = max(depth, tree.depth())
  }

  depth
}

test "agrees with a plain list, whether many rounds tie or few" (seed: u64, size: u8, rounds: u8) {
  _ = grow_and_empty(seed, size, Int(rounds) + 1)
}

test "a tree of three levels agrees with a plain list" {
  expect grow_and_empty(1, 1500, each(3, 100_000)) == 3
}

test "inserting at one end keeps the tree shallow" {
  var tree = Tree()
  is_at_front = each(true, false)
  for job in 0..5000 {
    tree.insert(if is_at_front { 0 } else { job }, entry(job, job))
  }

  expect tree.depth() == 3
}
