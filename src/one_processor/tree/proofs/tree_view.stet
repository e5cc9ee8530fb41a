// A ready queue's tree without its ids for branches, and the list of entries that it stands for.
// Each lemma follows one kind of change to it.
import ../../proofs/lists { locate }
import ../branch { Branch, max_children }
import ../leaf { rebased_round }
import ../width { Width }
import ./entry { Entry, endings_between, endings_in, rebased, staying, staying_part, with_entry }

pub spec data View<R: Width> {
  row: List<Branch<R>>,
  starts: List<Int>,            // the trunk's
  first_rounds: List<R>,        // the trunk's
  contents: List<List<Entry>>,  // of each leaf, by its id
}

pub spec fn View.is_aligned(self) -> Bool {
  @starts.size == @row.size + 1 and @first_rounds.size >= @row.size
}

pub spec fn View.has(self, place: Int, child: Int) -> Bool {
  @is_aligned() and 0 <= place < @row.size and 0 <= child < @row[place].children
}

// How many entries come before a child, which may be the one after the last.
pub spec fn View.start(self, place: Int, child: Int) -> Int {
  require @is_aligned(), 0 <= place < @row.size, 0 <= child <= max_children

  @starts[place] + @row[place].starts[child]
}

pub spec fn View.leaf(self, place: Int, child: Int) -> Int {
  require @has(place, child)

  @row[place].leaves[child]
}

pub spec fn View.has_sizes(self, size: Int) -> Bool {
  @is_aligned()
    and @starts[0] == 0
    and @starts[@row.size] == size
    and (every place, parent in @row { @starts[place + 1] == @starts[place] + parent.size() })
    and every later in 0..@starts.size {
      every sooner in 0..later { @starts[sooner] <= @starts[later] }
    }
}

// No leaf is in two places.
pub spec fn View.is_unshared(self) -> Bool {
  opaque

  every place, parent in @row {
    every child in 0..Int(parent.children) {
      every other_place, other in @row {
        every other_child in 0..Int(other.children) {
          parent.leaves[child] != other.leaves[other_child]
            or (place == other_place and child == other_child)
        }
      }
    }
  }
}

// A leaf has its part of the entries, and none of them ends before its branch says.
pub spec fn View.has_part(self, entries: [Entry], place: Int, child: Int) -> Bool {
  require @has(place, child)

  (from, to) = (@start(place, child), @start(place, child + 1))
  @leaf(place, child) < @contents.size
    and 0 <= from <= to <= entries.size
    and @contents[@leaf(place, child)] == entries[from..to]
    and every at in from..to {
      @row[place].first_rounds[child].int() <= entries[at].last_round
    }
}

pub spec fn View.has_parts(self, entries: [Entry]) -> Bool {
  opaque

  @is_aligned() and every place, parent in @row {
    every child in 0..Int(parent.children) { @has_part(entries, place, child) }
  }
}

pub spec fn View.has_first_rounds(self) -> Bool {
  @is_aligned() and every place, parent in @row {
    every round in parent.first_rounds { @first_rounds[place] <= round }
  }
}

pub spec fn View.holds(self, entries: [Entry]) -> Bool {
  @has_sizes(entries.size) and @is_unshared() and @has_parts(entries) and @has_first_rounds()
}

pub proof fn look_at<R: Width>(view: View<R>, entries: [Entry], place: Int, child: Int) {
  require view.has_parts(entries), view.has(place, child)
  claim view.has_part(entries, place, child)
}

pub proof fn leaves_differ<R: Width>(view: View<R>, place: Int, child: Int) {
  require view.is_unshared(), view.has(place, child)
  claim every other_place, other in view.row {
    every other_child in 0..Int(other.children) {
      view.leaf(place, child) != other.leaves[other_child]
        or (place == other_place and child == other_child)
    }
  }
}

// The place and the child of the leaf that has an entry.
pub spec fn View.find(self, at: Int) -> (Int, Int) {
  opaque

  require @is_aligned(), @has_sizes(@starts[@row.size]), 0 <= at < @starts[@row.size]
  claim @has(result.0, result.1)
    and @start(result.0, result.1) <= at < @start(result.0, result.1 + 1)

  place = locate(@starts, @row.size, at)
  starts = @row[place].starts[..].map(start => Int(start))
  (place, locate(starts, @row[place].children, at - @starts[place]))
}

// Leaves are in the order of their places, and then of their children.
pub proof fn comes_before<R: Width>(view: View<R>, size: Int, place: Int, child: Int) {
  require view.has_sizes(size), view.has(place, child)
  claim every other_place in 0..view.row.size {
    every other_child in 0..max_children + 1 {
      if other_place < place or (other_place == place and other_child <= child) {
        view.start(other_place, other_child) <= view.start(place, child)
      } else {
        view.start(other_place, other_child) >= view.start(place, child + 1)
      }
    }
  }
}

// No entry before a leaf ends in `round`, if no earlier branch or child does.
pub proof fn none_end_before<R: Width>(
  view: View<R>,
  entries: [Entry],
  round: Int,
  place: Int,
  child: Int,
) {
  require view.holds(entries), view.has(place, child)
  require every earlier in 0..place { view.first_rounds[earlier].int() > round }
  require every earlier in 0..child { view.row[place].first_rounds[earlier].int() > round }
  claim every at in 0..view.start(place, child) {
    at < entries.size and entries[at].last_round > round
  } by {
    found = view.find(at)
    look_at(view, entries, found.0, found.1)
  }
}

pub proof fn none_end_sooner<R: Width>(view: View<R>, entries: [Entry], round: Int) {
  require view.holds(entries), every first in view.first_rounds { first.int() >= round }
  claim every at in 0..entries.size { entries[at].last_round >= round } by {
    found = view.find(at)
    look_at(view, entries, found.0, found.1)
  }
}

// Whether the same leaves are in the same places.
pub spec fn View.has_shape_of(self, other: View<R>) -> Bool {
  @row.size == other.row.size
    and @contents.size == other.contents.size
    and every place, parent in @row {
      parent.children == other.row[place].children and parent.leaves == other.row[place].leaves
    }
}

pub proof fn keeps_unshared<R: Width>(before: View<R>, after: View<R>) {
  require before.is_unshared(), after.has_shape_of(before)
  claim after.is_unshared()
}

// Whether only one child differs from `before`, and has `change` more entries.
pub spec fn View.resizes(self, before: View<R>, place: Int, child: Int, change: Int) -> Bool {
  before.has(place, child)
    and @is_aligned()
    and @row.size == before.row.size
    and @row == before.row.with_item_at(place, @row[place])
    and (every at, start in @starts {
      start == before.starts[at] + if at > place { change } else { 0 }
    })
    and (every k, start in @row[place].starts {
      start == before.row[place].starts[k] + if k > child { change } else { 0 }
    })
    and (every k, round in @row[place].first_rounds {
      k == child or round == before.row[place].first_rounds[k]
    })
    and @row[place].children == before.row[place].children
    and @row[place].leaves == before.row[place].leaves
}

// One leaf's entries are replaced by `part`.
pub proof fn edits_leaf<R: Width>(
  before: View<R>,
  after: View<R>,
  entries: [Entry],
  edited: [Entry],
  place: Int,
  child: Int,
  part: [Entry],
) {
  require before.holds(entries), before.has(place, child), before.has_part(entries, place, child)

  spec from = before.start(place, child)
  spec to = before.start(place, child + 1)

  require after.resizes(before, place, child, part.size - (to - from))
  require after.contents == before.contents.with_item_at(before.leaf(place, child), part)
  require edited == entries[..from] + part + entries[to..]
  require every entry in part {
    after.row[place].first_rounds[child].int() <= entry.last_round
  }

  claim after.has_sizes(edited.size) and after.is_unshared() and after.has_parts(edited)

  comes_before(before, entries.size, place, child)
  prove every other_place, other in after.row {
    every other_child in 0..Int(other.children) { after.has_part(edited, other_place, other_child) }
  } by {
    look_at(before, entries, other_place, other_child)
  }
}

// The entries of a leaf from `kept` on move to a new one, which comes next.
pub proof fn splits_leaf<R: Width>(
  before: View<R>,
  after: View<R>,
  entries: [Entry],
  place: Int,
  child: Int,
  kept: Int,
) {
  require before.holds(entries), before.has(place, child), before.has_part(entries, place, child)
  require after.has(place, child + 1), after.row.size == before.row.size

  spec (was, now) = (before.row[place], after.row[place])
  spec whole = before.contents[before.leaf(place, child)]

  require 0 <= kept <= whole.size, after.starts == before.starts
  require after.row == before.row.with_item_at(place, now), now.children == was.children + 1
  require after.contents
    == before.contents.with_item_at(before.leaf(place, child), whole[..kept]) + [whole[kept..]]
  require now.leaves[child + 1] == before.contents.size,
    now.starts[child + 1] == now.starts[child] + kept
  require every k in 0..child + 1 {
    now.leaves[k] == was.leaves[k] and now.starts[k] == was.starts[k]
  }

  require every k in 0..child { now.first_rounds[k] == was.first_rounds[k] }
  require every k in child + 2..now.children + 1 { now.starts[k] == was.starts[k - 1] }
  require every k in child + 2..Int(now.children) {
    now.leaves[k] == was.leaves[k - 1] and now.first_rounds[k] == was.first_rounds[k - 1]
  }

  require every entry in whole[..kept] { now.first_rounds[child].int() <= entry.last_round }
  require every entry in whole[kept..] { now.first_rounds[child + 1].int() <= entry.last_round }

  claim after.has_sizes(entries.size) and after.is_unshared() and after.has_parts(entries)

  prove now.size() == was.size()
  leaves_differ(before, place, child)
  prove every other_place, other in after.row {
    every other_child in 0..Int(other.children) {
      after.has_part(entries, other_place, other_child)
    }
  } by {
    if other_place != place or other_child <= child {
      look_at(before, entries, other_place, other_child)
    }
  }

  ids_are_in_range(before, entries)
}

proof fn ids_are_in_range<R: Width>(view: View<R>, entries: [Entry]) {
  require view.has_parts(entries)
  claim every parent in view.row {
    every child in 0..Int(parent.children) { parent.leaves[child] < view.contents.size }
  }
}

// The children of a branch from `kept` on move to a new one, which comes next.
pub proof fn splits_branch<R: Width>(
  before: View<R>,
  after: View<R>,
  entries: [Entry],
  place: Int,
  kept: Int,
) {
  require before.holds(entries), before.has(place, kept), after.has_sizes(entries.size)
  require after.row.size == before.row.size + 1, after.contents == before.contents

  spec (left, right) = (after.row[place], after.row[place + 1])

  require after.row == before.row[..place] + [left, right] + before.row[place + 1..]
  require left.children == kept, left.copies(before.row[place], 0)
  require right.children == before.row[place].children - kept, right.copies(before.row[place], kept)
  require every at in 0..place + 1 { after.starts[at] == before.starts[at] }
  require every at in place + 2..after.starts.size { after.starts[at] == before.starts[at - 1] }

  claim after.is_unshared() and after.has_parts(entries)

  prove every other_place, other in after.row {
    every other_child in 0..Int(other.children) {
      after.has_part(entries, other_place, other_child)
    }
  } by {
    was_place = if other_place <= place { other_place } else { other_place - 1 }
    was_child = if other_place == place + 1 { other_child + kept } else { other_child }
    look_at(before, entries, was_place, was_child)
  }
}

// A branch with no children is added at the end.
pub proof fn adds_branch<R: Width>(
  before: View<R>,
  after: View<R>,
  entries: [Entry],
  added: Branch<R>,
) {
  require before.holds(entries), after.is_aligned(), added.children == 0
  require after.row == before.row + [added], after.contents == before.contents
  require after.starts == before.starts + [entries.size]
  claim after.has_sizes(entries.size) and after.is_unshared() and after.has_parts(entries)
}

// A leaf is added at the end of the last branch.
pub proof fn adds_leaf<R: Width>(before: View<R>, after: View<R>, entries: [Entry], part: [Entry]) {
  spec place = before.row.size - 1

  require before.holds(entries), place >= 0, after.is_aligned(), after.row.size == before.row.size

  spec (was, now) = (before.row[place], after.row[place])

  require after.row == before.row.with_item_at(place, now), now.children == was.children + 1
  require after.starts == before.starts.with_item_at(place + 1, entries.size + part.size)
  require after.contents == before.contents + [part],
    now.leaves[was.children] == before.contents.size
  require every k, start in now.starts {
    start == was.starts[k] + if k > was.children { part.size } else { 0 }
  }

  require every k in 0..Int(was.children) {
    now.leaves[k] == was.leaves[k] and now.first_rounds[k] == was.first_rounds[k]
  }

  require every entry in part { now.first_rounds[was.children].int() <= entry.last_round }

  claim after.has_sizes(entries.size + part.size)
    and after.is_unshared()
    and after.has_parts(entries + part)

  prove every other_place, other in after.row {
    every other_child in 0..Int(other.children) {
      after.has_part(entries + part, other_place, other_child)
    }
  }

  ids_are_in_range(before, entries)
}

// All the rounds are counted from `origin`.
pub proof fn rebases<R: Width>(before: View<R>, after: View<R>, entries: [Entry], origin: Int) {
  require before.holds(entries),
    after.has_shape_of(before),
    after.starts == before.starts,
    origin >= 0
  require every id, part in after.contents { part == rebased(before.contents[id], origin) }
  require every part in before.contents {
    every entry in part { entry.last_round < R.largest().int() }
  }

  require every place, parent in after.row {
    parent.starts == before.row[place].starts and every k, round in parent.first_rounds {
      round.int() == rebased_round(before.row[place].first_rounds[k], origin)
    }
  }

  require after.first_rounds.size == before.first_rounds.size
  require every place, round in after.first_rounds {
    round.int() == rebased_round(before.first_rounds[place], origin)
  }

  claim after.holds(rebased(entries, origin))

  keeps_unshared(before, after)
  prove every place, parent in after.row {
    every child in 0..Int(parent.children) {
      after.has_part(rebased(entries, origin), place, child)
    }
  } by {
    look_at(before, entries, place, child)
  }
}

// How many entries stay among the first `count`, if the endings before `done` have been taken.
pub spec fn left_of(entries: [Entry], round: Int, done: Int, count: Int) -> Int {
  count - endings_in(entries, round, min(count, done))
}

// A leaf has lost its endings, unless its first round still says that it has some.
spec fn View.is_leaf_taking(self, before: View<R>, round: Int, place: Int, child: Int) -> Bool {
  require @has(place, child), @has_shape_of(before), before.has(place, child)

  (id, first) = (@leaf(place, child), @row[place].first_rounds[child])
  id < @contents.size
    and if first.int() == round {
      @contents[id] == before.contents[id] and before.row[place].first_rounds[child] == first
    } else {
      @contents[id] == staying(before.contents[id], round)
        and first.int() > round
        and every entry in @contents[id] { first.int() <= entry.last_round }
    }
}

// Partway through taking a round's endings: the branches count those before `done` as gone.
pub spec fn View.is_taking(self, before: View<R>, entries: [Entry], round: Int, done: Int) -> Bool {
  opaque

  @is_aligned()
    and before.is_aligned()
    and @has_shape_of(before)
    and (every place, parent in @row {
      every k, start in parent.starts {
        start
          == left_of(entries, round, done, before.start(place, k))
            - left_of(entries, round, done, before.starts[place])
      }
    })
    and every place, parent in @row {
      every child in 0..Int(parent.children) { @is_leaf_taking(before, round, place, child) }
    }
}

pub proof fn starts_taking<R: Width>(view: View<R>, entries: [Entry], round: Int) {
  require view.holds(entries), every first in view.first_rounds { first.int() >= round }
  claim view.is_taking(view, entries, round, 0)

  prove every place, parent in view.row {
    every child in 0..Int(parent.children) { view.is_leaf_taking(view, round, place, child) }
  } by {
    look_at(view, entries, place, child)
    unfold staying(view.contents[view.leaf(place, child)], round)
  }
}

// What's known of a leaf that's next to have its endings taken.
pub proof fn reaches_leaf<R: Width>(
  before: View<R>,
  view: View<R>,
  entries: [Entry],
  round: Int,
  done: Int,
  place: Int,
  child: Int,
) {
  require before.holds(entries),
    view.is_taking(before, entries, round, done),
    view.has(place, child)
  require before.has(place, child), view.row[place].first_rounds[child].int() == round

  spec (from, to) = (before.start(place, child), before.start(place, child + 1))

  require 0 <= done <= from, endings_in(entries, round, done) == endings_in(entries, round, from)

  claim view.has_shape_of(before)
    and before.has_part(entries, place, child)
    and view.contents[view.leaf(place, child)] == entries[from..to]
  claim view.row[place].child_size(child) == to - from
  claim view.row[place].starts[child] + left_of(entries, round, entries.size, before.starts[place])
    == from - endings_in(entries, round, from)

  unfold view.is_taking(before, entries, round, done)
  if before.starts[place] >= done { endings_between(entries, round, done, before.starts[place]) }
}

pub proof fn takes_leaf<R: Width>(
  before: View<R>,
  view: View<R>,
  after: View<R>,
  entries: [Entry],
  round: Int,
  done: Int,
  place: Int,
  child: Int,
) {
  require before.holds(entries),
    view.is_taking(before, entries, round, done),
    view.has(place, child)
  require before.has(place, child), after.has(place, child), before.has_part(entries, place, child)

  spec (from, to) = (before.start(place, child), before.start(place, child + 1))
  spec (was, now) = (view.row[place], after.row[place])
  spec part = staying(entries[from..to], round)

  require 0 <= done <= from, endings_in(entries, round, done) == endings_in(entries, round, from)
  require after.row == view.row.with_item_at(place, now),
    view.has_shape_of(before),
    after.has_shape_of(before)
  require after.contents == view.contents.with_item_at(before.leaf(place, child), part)
  require every k, start in now.starts {
    taken = endings_in(entries, round, to) - endings_in(entries, round, from)
    start == was.starts[k] - if k > child { taken } else { 0 }
  }

  require every k, first in now.first_rounds { k == child or first == was.first_rounds[k] }
  require now.first_rounds[child].int() > round
  require every entry in part { now.first_rounds[child].int() <= entry.last_round }

  claim after.is_taking(before, entries, round, to)

  unfold view.is_taking(before, entries, round, done)
  leaves_differ(before, place, child)
  prove every at in done..from + 1 {
    endings_in(entries, round, at) == endings_in(entries, round, done)
  } by {
    endings_between(entries, round, at, from)
  }

  prove every other_place, parent in after.row {
    every k, start in parent.starts {
      start
        == left_of(entries, round, to, before.start(other_place, k))
          - left_of(entries, round, to, before.starts[other_place])
    }
  }
}

// Once the trunk has caught up with the branches, the tree has the entries that stay.
pub proof fn ends_taking<R: Width>(
  before: View<R>,
  view: View<R>,
  after: View<R>,
  entries: [Entry],
  round: Int,
  done: Int,
) {
  require before.holds(entries),
    view.is_taking(before, entries, round, done),
    0 <= done <= entries.size
  require endings_in(entries, round, done) == endings_in(entries, round, entries.size)
  require after.row == view.row, after.contents == view.contents, after.is_aligned()
  require after.has_sizes(after.starts[after.row.size])
  require every parent in view.row {
    every first in parent.first_rounds { first.int() != round }
  }

  claim after.has_sizes(staying(entries, round).size) and after.is_unshared()
  claim after.has_parts(staying(entries, round))
  claim after.starts.size == before.starts.size and every place, start in after.starts {
    start == before.starts[place] - endings_in(entries, round, before.starts[place])
  }

  unfold view.is_taking(before, entries, round, done)
  prove every at in 0..entries.size + 1 {
    left_of(entries, round, done, at) == at - endings_in(entries, round, at)
  } by {
    if at >= done { endings_between(entries, round, at, entries.size) }
  }

  prove every place in 0..after.starts.size {
    after.starts[place] == left_of(entries, round, done, before.starts[place])
  } by {
    if place > 0 {
      prove before.start(place - 1, max_children) == before.starts[place]
    }
  }

  entry.staying_size(entries, round, entries.size)
  prove every place, parent in after.row {
    every child in 0..Int(parent.children) { after.has_part(staying(entries, round), place, child) }
  } by {
    look_at(before, entries, place, child)
    (from, to) = (before.start(place, child), before.start(place, child + 1))
    staying_part(entries, round, from, to)
  }
}

// There's no ending to take from `done` to `next`.
pub proof fn passes_on<R: Width>(
  before: View<R>,
  view: View<R>,
  entries: [Entry],
  round: Int,
  done: Int,
  next: Int,
) {
  require before.holds(entries),
    view.is_taking(before, entries, round, done),
    0 <= done <= next <= entries.size
  require endings_in(entries, round, done) == endings_in(entries, round, next)
  claim view.is_taking(before, entries, round, next)

  prove every at in 0..entries.size + 1 {
    left_of(entries, round, done, at) == left_of(entries, round, next, at)
  }
}

pub proof fn inserts<R: Width>(
  before: View<R>,
  after: View<R>,
  entries: [Entry],
  place: Int,
  child: Int,
  rank: Int,
  added: Entry,
) {
  require before.holds(entries),
    after.resizes(before, place, child, 1),
    before.has_part(entries, place, child)

  spec whole = before.contents[before.leaf(place, child)]
  spec edited = with_entry(entries, before.start(place, child) + rank, added)

  require 0 <= rank <= whole.size
  require after.contents
    == before.contents.with_item_at(before.leaf(place, child), with_entry(whole, rank, added))
  require after.row[place].first_rounds[child].int()
    <= min(added.last_round, before.row[place].first_rounds[child].int())

  claim after.has_sizes(edited.size) and after.is_unshared() and after.has_parts(edited)

  edits_leaf(before, after, entries, edited, place, child, with_entry(whole, rank, added))
}

pub proof fn removes<R: Width>(
  before: View<R>,
  after: View<R>,
  entries: [Entry],
  place: Int,
  child: Int,
  rank: Int,
) {
  require before.holds(entries),
    after.resizes(before, place, child, -1),
    before.has_part(entries, place, child)

  spec whole = before.contents[before.leaf(place, child)]
  spec edited = entries.without(before.start(place, child) + rank)

  require 0 <= rank < whole.size
  require after.contents
    == before.contents.with_item_at(before.leaf(place, child), whole.without(rank))
  require every entry in whole.without(rank) {
    after.row[place].first_rounds[child].int() <= entry.last_round
  }

  claim after.has_sizes(edited.size) and after.is_unshared() and after.has_parts(edited)

  edits_leaf(before, after, entries, edited, place, child, whole.without(rank))
}
