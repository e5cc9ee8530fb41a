// A list of entries that always knows which of them ends first. It's a B-tree that's indexed by
// position, so reading, inserting or removing an entry takes logarithmic time.
import ./calendar { Task }

// A task as it will be at the start of its burst's last turn, and the round in which that comes.
pub data Entry { last_round: Int, task: Task }

// How many entries there are, the least of their last rounds, and the first entry that has it.
pub data Summary { size: Size = 0, first_round: Int = Int.max_value(), first_at: Size = 0 }

// A node with more entries or children than this is split. Nodes are dropped once they're empty,
// and never merged, so the depth is logarithmic in the number of insertions.
const max_width = 32

type Contents = entries(List<Entry>) | children(List<Tree>)

pub type Tree { pub readonly summary: Summary, contents: Contents }

fn summarize_entries(entries: [Entry]) -> Summary {
  var first_round = Int.max_value(), first_at: Size = 0
  for at, entry in entries {
    if entry.last_round < first_round { (first_round, first_at) = (entry.last_round, at) }
  }

  Summary { size: entries.size, first_round, first_at }
}

fn summarize_children(children: [Tree]) -> Summary {
  var size = 0, first_round = Int.max_value(), first_at = 0
  for child in children {
    part = child.summary
    if part.first_round < first_round {
      (first_round, first_at) = (part.first_round, size + part.first_at)
    }

    size += part.size
  }

  Summary { size, first_round, first_at }
}

fn Summary.with_inserted(self, at: Size, round: Int) -> Summary {
  if round < @first_round or (round == @first_round and at <= @first_at) {
    Summary { size: @size + 1, first_round: round, first_at: at }
  } else {
    Summary { ..self, size: @size + 1, first_at: @first_at + Int(at <= @first_at) }
  }
}

fn leaf(take entries: List<Entry>) -> Tree {
  Tree { summary: summarize_entries(entries), contents: :entries(entries) }
}

fn branch(take children: List<Tree>) -> Tree {
  Tree { summary: summarize_children(children), contents: :children(children) }
}

pub fn Tree.new() -> Tree { leaf([]) }

// The child that holds position `at`, and the position within that child. The position just past
// the end belongs to the last child.
fn locate(children: [Tree], at: Size) -> (Size, Size) {
  var child: Size = 0, within = at
  while child + 1 < children.size and within >= children[child].summary.size {
    within -= children[child].summary.size
    child += 1
  }

  (child, within)
}

// A large tree doesn't fit in the cache, and this has a node's misses overlap.
fn prefetch_all<T>(items: [T]) {
  for at in 0..items.size { items.prefetch(at) }
}

// An entry is read just before it's removed, so this also loads the nodes that `remove` will scan.
pub fn Tree.get(self, at: Size) -> Entry {
  match @contents {
    :entries(entries) => {
      prefetch_all(entries)
      entries[at]
    }
    :children(children) => {
      prefetch_all(children)
      (child, within) = locate(children, at)
      children[child].get(within)
    }
  }
}

fn Tree.is_overfull(self) -> Bool {
  match @contents {
    :entries(entries) => entries.size > max_width
    :children(children) => children.size > max_width
  }
}

// Removes and returns the second half of an overfull node.
fn Tree.split(edit self) -> Tree {
  match edit @contents {
    :entries(entries) => {
      second = entries.split_off(max_width / 2)
      @summary = summarize_entries(entries)
      leaf(second)
    }
    :children(children) => {
      second = children.split_off(max_width / 2)
      @summary = summarize_children(children)
      branch(second)
    }
  }
}

// May leave this node overfull, for its parent to split.
fn Tree.insert_below(edit self, at: Size, entry: Entry) {
  match edit @contents {
    :entries(entries) => entries.insert(at, entry)
    :children(children) => {
      (child, within) = locate(children, at)
      children[child].insert_below(within, entry)
      if children[child].is_overfull() {
        second = children[child].split()
        children.insert(child + 1, second)
      }
    }
  }

  @summary = @summary.with_inserted(at, entry.last_round)
}

pub fn Tree.insert(edit self, at: Size, entry: Entry) {
  @insert_below(at, entry)
  if @is_overfull() {
    second = @split()
    first = replace(edit self, Tree())
    self = branch([first, second])
  }
}

// May leave this node empty, for its parent to drop.
fn Tree.remove_below(edit self, at: Size) {
  match edit @contents {
    :entries(entries) => {
      _ = entries.remove(at)
      @summary = summarize_entries(entries)
    }
    :children(children) => {
      (child, within) = locate(children, at)
      children[child].remove_below(within)
      if children[child].summary.size == 0 and children.size > 1 { _ = children.remove(child) }
      @summary = summarize_children(children)
    }
  }
}

pub fn Tree.remove(edit self, at: Size) {
  @remove_below(at)

  // A root with one child gives way to it, so a queue that has shrunk is quick again.
  if edit @contents is :children(children) and children.size == 1 { self = children.remove(0) }
}
