// Facts about lists that several proofs use.

// The last of the first `count` starts that isn't past `at`.
pub spec fn locate(starts: [Int], count: Int, at: Int) -> Int {
  opaque

  decreases max(count, 0)
  claim if 0 <= count < starts.size and starts[0] <= at < starts[count] {
    0 <= result < count and starts[result] <= at < starts[result + 1]
  }

  if not (0 < count < starts.size) { return 0 }
  if starts[count - 1] <= at { count - 1 } else { locate(starts, count - 1, at) }
}

pub spec fn joined<T: Exact>(lists: [[T]]) -> [T] { lists.flat_map(list => list) }

pub proof fn splits<T: Exact>(lists: [[T]], at: Int) {
  require 0 <= at < lists.size
  claim joined(lists[at..]) == lists[at] + joined(lists[at + 1..])
  claim joined(lists[..at + 1]) == joined(lists[..at]) + lists[at]
  claim joined(lists) == joined(lists[..at]) + lists[at] + joined(lists[at + 1..])
}
