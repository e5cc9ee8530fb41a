// A row of tasks that knows which one ends first. One can be added or removed anywhere, in
// logarithmic time.
import /src/common/calendar { Task }

// The task is as it will be when it starts its last turn, which it does in `last_round`.
pub data Entry { last_round: Int, task: Task }

// The leftmost entry of those with the earliest last round.
pub data First { last_round: Int, at: Int }

const max_leaf = 32

// A side may be this many times the size of the other.
const max_skew = 3

type Node = leaf(List<Entry>) | fork(Tree, Tree)

pub type Tree { pub readonly size: Int, pub readonly first: First, node: Node }
  claim @size == @node.entries().size and @first.is_of(@node.entries())

pub spec fn First.is_of(self, entries: [Entry]) -> Bool {
  if entries.size == 0 { return @last_round == Int.max_value() }

  0 <= @at < entries.size
    and entries[@at].last_round == @last_round
    and every at, entry in entries {
      @last_round < entry.last_round or (@last_round == entry.last_round and @at <= at)
    }
}

spec fn Node.entries(self) -> [Entry] {
  match self {
    :leaf(entries) => entries
    :fork(left, right) => left.node.entries() + right.node.entries()
  }
}

pub spec fn Tree.entries(self) -> [Entry] { @node.entries() }

fn Node.size(self) -> Int {
  claim result == @entries().size

  match self {
    :leaf(entries) => entries.size
    :fork(left, right) => left.size + right.size
  }
}

fn first_of(entries: [Entry]) -> First {
  claim result.is_of(entries)

  var first = First { last_round: Int.max_value(), at: 0 }
  for at, entry in entries {
    if entry.last_round < first.last_round { first = First { last_round: entry.last_round, at } }
  }

  first
}

fn Node.first(self) -> First {
  claim result.is_of(@entries())

  match self {
    :leaf(entries) => first_of(entries)
    :fork(left, right) if left.size > 0 and left.first.last_round <= right.first.last_round =>
      left.first
    :fork(left, right) => First { ..right.first, at: left.size + right.first.at }
  }
}

fn tree_of(take node: Node) -> Tree { Tree { size: node.size(), first: node.first(), node } }

fn joined(take left: Tree, take right: Tree) -> Tree { tree_of(:fork(left, right)) }

pub fn Tree.new() -> Tree {
  claim result.size == 0

  tree_of(:leaf([]))
}

// Moves part of the left side to the right.
fn leaning_right(take left: Tree, take right: Tree) -> Node {
  claim result.entries() == (old left).entries() + (old right).entries()

  match take left.node {
    :fork(outer, inner) if inner.size <= 2 * outer.size => :fork(outer, joined(inner, right))
    :fork(outer, inner) => match take inner.node {
      :fork(one, other) => :fork(joined(outer, one), joined(other, right))
      :leaf(entries) => :fork(outer, joined(tree_of(:leaf(entries)), right))
    }
    :leaf(entries) => :fork(tree_of(:leaf(entries)), right)
  }
}

fn leaning_left(take left: Tree, take right: Tree) -> Node {
  claim result.entries() == (old left).entries() + (old right).entries()

  match take right.node {
    :fork(inner, outer) if inner.size <= 2 * outer.size => :fork(joined(left, inner), outer)
    :fork(inner, outer) => match take inner.node {
      :fork(one, other) => :fork(joined(left, one), joined(other, outer))
      :leaf(entries) => :fork(joined(left, tree_of(:leaf(entries))), outer)
    }
    :leaf(entries) => :fork(left, tree_of(:leaf(entries)))
  }
}

fn Node.is_balanced(self) -> Bool {
  match self {
    :leaf(entries) => entries.size <= max_leaf
    :fork(left, right) => max(left.size, right.size) <= max_skew * min(left.size, right.size)
  }
}

fn balanced(take node: Node) -> Node {
  claim result.entries() == (old node).entries()

  match take node {
    :leaf(entries) => {
      half = entries.size / 2
      :fork(tree_of(:leaf(copy entries[..half])), tree_of(:leaf(copy entries[half..])))
    }
    :fork(left, right) => {
      if left.node is :leaf(some_entries) and right.node is :leaf(others) {
        return :leaf(some_entries + others)
      }

      if left.size > right.size { leaning_right(left, right) } else { leaning_left(left, right) }
    }
  }
}

inline fn Node.rebalance(edit self) {
  claim @entries() == (old self).entries()

  if not @is_balanced() { self = balanced(replace(edit self, :leaf([]))) }
}

pub fn Tree.insert(edit self, at: Int, entry: Entry) {
  proved require 0 <= at <= @size
  claim @entries() == (old self).entries()[..at] + [entry] + (old self).entries()[at..]

  match edit @node {
    :leaf(entries) => entries.insert(at, entry)
    :fork(left, right) => {
      if at <= left.size { left.insert(at, entry) } else { right.insert(at - left.size, entry) }
    }
  }

  @node.rebalance()
  if @size == 0 or (entry.last_round, at) <= (@first.last_round, @first.at) {
    @first = First { last_round: entry.last_round, at }
  } else if at <= @first.at {
    @first.at += 1
  }

  @size += 1
}

pub fn Tree.remove(edit self, at: Int) -> Entry {
  proved require 0 <= at < @size
  claim result == (old self).entries()[at] and @entries() == (old self).entries().without(at)

  entry = match edit @node {
    :leaf(entries) => entries.remove(at)
    :fork(left, right) => if at < left.size {
      left.remove(at)
    } else {
      right.remove(at - left.size)
    }
  }

  @node.rebalance()
  if at == @first.at { @first = @node.first() } else if at < @first.at { @first.at -= 1 }
  @size -= 1
  entry
}
