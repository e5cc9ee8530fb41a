import random

fn entry_of(last_round: Int, job: Size) -> Entry {
  Entry { last_round, task: Task { job, burst: 0, left: 1, preemptions: 0 } }
}

fn depth(tree: Tree) -> Int {
  if tree.node is :fork(left, right) { 1 + max(depth(left), depth(right)) } else { 0 }
}

test "matches a list as it grows and shrinks" (seed: u64) {
  var rng = random.new(seed), tree = Tree(), list = List<Entry>()
  rounds = [1, 5, 1000][rng.below(3)]
  for step in 0..1200 {
    if list.is_empty() or rng.below(1200) >= step {
      (at, entry) = (rng.below(list.size + 1), entry_of(rng.below(rounds), step))
      tree.insert(at, entry)
      list.insert(at, entry)
    } else {
      at = rng.below(list.size)
      expect tree.remove(at) == list.remove(at)
    }

    expect tree.size == list.size
    if list.find_min_by(entry => entry.last_round) is some(at) {
      expect tree.first == First { last_round: list[at].last_round, at }
    }
  }
}

// Only the speed depends on this.
test "stays shallow wherever entries come and go" {
  (insert_percent, remove_percent) = (each(0, 30, 50, 100), each(0, 50, 100))
  var tree = Tree()
  for job in 0..20_000 {
    tree.insert(tree.size * insert_percent / 100, entry_of(0, job))
  }

  expect depth(tree) <= 20

  for job in 0..20_000 {
    _ = tree.remove((tree.size - 1) * remove_percent / 100)
    tree.insert(tree.size * insert_percent / 100, entry_of(0, job))
  }

  expect depth(tree) <= 20
  while tree.size > 100 { _ = tree.remove((tree.size - 1) * remove_percent / 100) }
  expect depth(tree) <= 8
}
