// A list of entries that always knows which of them ends first. It's a B-tree that's indexed by
// position, so reading, inserting or removing an entry takes logarithmic time.
part proofs/tree

import ./calendar { Task }

// A task as it will be at the start of its burst's last turn, and the round in which that comes.
pub data Entry { last_round: Int, task: Task }

// How many entries there are, the least of their last rounds, and the first entry that has it.
pub data Summary { size: Size = 0, first_round: Int = Int.max_value(), first_at: Size = 0 }

// A node with more entries or children than this is split. Nodes are dropped once they're empty,
// and never merged, so the depth is logarithmic in the number of insertions.
const max_width = 32

type Contents = entries(List<Entry>) | children(List<Tree>)

pub type Tree { pub readonly summary: Summary, contents: Contents }
  claim summarizes(@summary, entries_in(@contents))
  claim if @contents is :children(children) { children.size > 0 }

spec fn entries_in(contents: Contents) -> [Entry] {
  match contents {
    :entries(entries) => entries
    :children(children) => children.flat_map(child => entries_in(child.contents))
  }
}

spec fn entries_below(children: [Tree]) -> [Entry] {
  children.flat_map(child => entries_in(child.contents))
}

// The list that the tree stands for.
pub spec fn Tree.items(self) -> [Entry] {
  claim summarizes(@summary, result)

  entries_in(@contents)
}

pub spec fn summarizes(summary: Summary, entries: [Entry]) -> Bool {
  describes(summary.size, summary.first_round, summary.first_at, entries)
}

// The same of a summary's parts, while a loop is still working them out.
pub spec fn describes(size: Int, first_round: Int, first_at: Int, entries: [Entry]) -> Bool {
  size == entries.size
    and (every i in 0..entries.size { entries[i].last_round >= first_round })
    and if entries.size == 0 {
      first_round == Int.max_value() and first_at == 0
    } else {
      first_at < entries.size
        and entries[first_at].last_round == first_round
        and every i in 0..first_at { entries[i].last_round > first_round }
    }
}

fn summarize_entries(entries: [Entry]) -> Summary {
  claim summarizes(result, entries)

  var first_round = Int.max_value(), first_at: Size = 0
  for at, entry in entries {
    if entry.last_round < first_round { (first_round, first_at) = (entry.last_round, at) }
  }

  Summary { size: entries.size, first_round, first_at }
}

fn summarize_children(children: [Tree]) -> Summary {
  claim summarizes(result, entries_below(children))

  var size = 0, first_round = Int.max_value(), first_at = 0
  for at, child in children {
    invariant describes(size, first_round, first_at, entries_below(children[..at]))

    part = child.summary
    if part.first_round < first_round {
      (first_round, first_at) = (part.first_round, size + part.first_at)
    }

    size += part.size
  }

  Summary { size, first_round, first_at }
}

fn Summary.with_inserted(self, at: Size, round: Int) -> Summary {
  if round < @first_round or (round == @first_round and at <= @first_at) {
    Summary { size: @size + 1, first_round: round, first_at: at }
  } else {
    Summary { ..self, size: @size + 1, first_at: @first_at + Int(at <= @first_at) }
  }
}

fn leaf(take entries: List<Entry>) -> Tree {
  Tree { summary: summarize_entries(entries), contents: :entries(entries) }
}

fn branch(take children: List<Tree>) -> Tree {
  proved require children.size > 0

  Tree { summary: summarize_children(children), contents: :children(children) }
}

pub fn Tree.new() -> Tree {
  claim result.items().size == 0

  leaf([])
}

// The child that holds position `at`, and the position within that child. The position just past
// the end belongs to the last child.
fn locate(children: [Tree], at: Size) -> (Size, Size) {
  proved require children.size > 0 and at <= entries_below(children).size
  claim result.0 < children.size and at == entries_below(children[..result.0]).size + result.1
  claim result.1 <= children[result.0].items().size
  claim result.1 < children[result.0].items().size or at == entries_below(children).size

  var child: Size = 0, within = at
  while child + 1 < children.size and within >= children[child].summary.size {
    // The children that were passed over make up the difference.
    invariant at == entries_below(children[..child]).size + within

    within -= children[child].summary.size
    child += 1
  }

  (child, within)
}

// A large tree doesn't fit in the cache, and this has a node's misses overlap.
fn prefetch_all<T>(items: [T]) {
  for at in 0..items.size { items.prefetch(at) }
}

// An entry is read just before it's removed, so this also loads the nodes that `remove` will scan.
pub fn Tree.get(self, at: Size) -> Entry {
  proved require at < @items().size
  claim result == @items()[at]

  match @contents {
    :entries(entries) => {
      prefetch_all(entries)
      entries[at]
    }
    :children(children) => {
      prefetch_all(children)
      (child, within) = locate(children, at)
      children[child].get(within)
    }
  }
}

fn Tree.is_overfull(self) -> Bool {
  match @contents {
    :entries(entries) => entries.size > max_width
    :children(children) => children.size > max_width
  }
}

// Removes and returns the second half of an overfull node.
fn Tree.split(edit self) -> Tree {
  proved require @is_overfull()
  claim @items() + result.items() == old @items()

  match edit @contents {
    :entries(entries) => {
      second = entries.split_off(max_width / 2)
      @summary = summarize_entries(entries)
      leaf(second)
    }
    :children(children) => {
      second = children.split_off(max_width / 2)
      @summary = summarize_children(children)
      branch(second)
    }
  }
}

// May leave this node overfull, for its parent to split.
fn Tree.insert_below(edit self, at: Size, entry: Entry) {
  proved require at <= @items().size
  claim @items() == (old @items())[..at] + [entry] + (old @items())[at..]

  match edit @contents {
    :entries(entries) => entries.insert(at, entry)
    :children(children) => {
      (child, within) = locate(children, at)
      proof around_child(children, child)
      spec before = entries_below(children[..child])
      spec after = entries_below(children[child + 1..])
      children[child].insert_below(within, entry)
      spec grown = children[child].items()
      proof around_child(children, child)
      prove entries_below(children) == before + grown + after
      if children[child].is_overfull() {
        second = children[child].split()
        spec halves = [children[child], second]
        spec others = children
        children.insert(child + 1, second)
        prove children == others[..child] + halves + others[child + 1..]
        prove entries_below(children) == before + grown + after
      }

      prove entries_below(children) == (old @items())[..at] + [entry] + (old @items())[at..]
    }
  }

  proof summary_with_inserted(@summary, old @items(), at, entry)
  @summary = @summary.with_inserted(at, entry.last_round)
}

pub fn Tree.insert(edit self, at: Size, entry: Entry) {
  proved require at <= @items().size
  claim @items() == (old @items())[..at] + [entry] + (old @items())[at..]

  @insert_below(at, entry)
  if @is_overfull() {
    second = @split()
    first = replace(edit self, Tree())
    self = branch([first, second])
  }
}

// May leave this node empty, for its parent to drop.
fn Tree.remove_below(edit self, at: Size) {
  proved require at < @items().size
  claim @items() == (old @items()).without(at)

  match edit @contents {
    :entries(entries) => {
      _ = entries.remove(at)
      @summary = summarize_entries(entries)
    }
    :children(children) => {
      (child, within) = locate(children, at)
      proof around_child(children, child)
      children[child].remove_below(within)
      proof around_child(children, child)
      if children[child].summary.size == 0 and children.size > 1 { _ = children.remove(child) }
      @summary = summarize_children(children)
    }
  }
}

pub fn Tree.remove(edit self, at: Size) {
  proved require at < @items().size
  claim @items() == (old @items()).without(at)

  @remove_below(at)

  // A root with one child gives way to it, so a queue that has shrunk is quick again.
  if edit @contents is :children(children) and children.size == 1 { self = children.remove(0) }
}
