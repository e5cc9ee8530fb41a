part of ready_queue

spec fn ReadyQueue.has_ids(self) -> Bool {
  @trunk.ids.size == @branches.size
    and (every id in @trunk.ids { id < @branches.size })
    and every later in 0..@trunk.ids.size {
      every sooner in 0..later { @trunk.ids[sooner] != @trunk.ids[later] }
    }
}

// The branches in order.
spec fn ReadyQueue.row(self) -> [Branch<R>] {
  require @has_ids()

  @trunk.ids.map(id => @branches[id])
}

spec fn ReadyQueue.contents(self) -> [[Entry]] { @leaves.map(leaf => leaf.entries) }

inline spec fn ReadyQueue.view_with(self, contents: [[Entry]]) -> View<R> {
  require @has_ids()

  View { row: @row(), starts: @trunk.starts(), first_rounds: @trunk.first_rounds, contents }
}

inline spec fn ReadyQueue.view(self) -> View<R> {
  require @has_ids()

  @view_with(@contents())
}

// Whether the trunk and the branches would be right for leaves with these contents.
spec fn ReadyQueue.indexes(self, contents: [[Entry]]) -> Bool {
  @has_ids()
    and @trunk.ids.size > 0
    and @view_with(contents).holds(@stored)
    and @round >= 0
    and @trunk.is_clear_before(@round)
    and every part in contents { part.size <= capacity }
}

pub spec fn ReadyQueue.is_tree(self) -> Bool { @indexes(@contents()) }

spec fn ReadyQueue.has_children(self) -> Bool {
  @has_ids() and every parent in @row() { parent.children > 0 }
}

// No entry before the branch of the last `insert` is yet to be taken.
spec fn ReadyQueue.has_cursor(self) -> Bool {
  @trunk.has_branch(@inserted)
    and (@additions.size == 0 or (@inserted == Cursor {} and @trunk.is_clear_before(@round + 1)))
    and 0 <= @inserted.start <= @stored.size
    and every at in 0..@inserted.start { @stored[at].last_round > @round }
}

spec fn ReadyQueue.is_full_at(self, place: Int, offset: Int) -> Bool {
  @has_children()
    and 0 <= place < @trunk.ids.size
    and 0 <= offset <= @row()[place].size()
    and every child in 0..Int(@row()[place].children) {
      parent = @row()[place]
      is_its_child = offset <= parent.starts[child + 1]
        and (parent.starts[child] < offset or (offset == 0 and child == 0))
      not is_its_child or parent.child_size(child) == capacity
    }
}

// Whether it's `before` with at most the branch at `place`, or one of its leaves, split.
spec fn ReadyQueue.is_split_from(self, before: ReadyQueue<R, P>, place: Int) -> Bool {
  @is_tree()
    and @has_children()
    and 0 <= place < before.trunk.ids.size <= @trunk.ids.size
    and @trunk.starts()[place] == before.trunk.starts()[place]
    and (@trunk.ids.size > before.trunk.ids.size or @trunk.starts() == before.trunk.starts())
    and (@trunk.is_clear_before(@round + 1) or not before.trunk.is_clear_before(@round + 1))
}

// Moving leaves to another queue.

pub spec fn ReadyQueue.remaining_of(self, id: Int) -> [Entry] {
  if 0 <= id < @leaves.size { rebased(@leaves[id].entries, @round) } else { [] }
}

pub spec fn ReadyQueue.remaining_in(self, ids: [u32]) -> [Entry] {
  ids.flat_map(id => @remaining_of(id))
}

pub spec fn ReadyQueue.can_move(self, id: Int) -> Bool {
  @round >= 0 and every entry in @remaining_of(id) { entry.last_round >= 0 }
}

// Adding entries together.

spec fn Addition.entry(self) -> Entry { Entry { last_round: @last_round, burst: @burst } }

// Whether putting it in its leaf changes the leaves' contents in this way.
spec fn Addition.turns(self, before: [[Entry]], after: [[Entry]]) -> Bool {
  @leaf < before.size
    and @rank <= before[@leaf].size < capacity
    and after == before.with_item_at(@leaf, with_entry(before[@leaf], @rank, @entry()))
}

// The tree has the additions before `first`, and the others follow one by one.
spec fn ReadyQueue.are_pending(self, first: Int) -> Bool {
  0 <= first <= @additions.size
    and (first == 0 or @stored == @additions[first - 1].after)
    and every at in first..@additions.size {
      added = @additions[at]
      before = if at == 0 { @stored } else { @additions[at - 1].after }
      0 <= added.position <= before.size
        and added.after == with_entry(before, added.position, added.entry())
        and added.last_round > @round
        and (at == 0 or @additions[at - 1].position < added.position)
    }
}

spec fn ReadyQueue.has_additions_of(self, other: ReadyQueue<R, P>) -> Bool {
  @additions.size == other.additions.size and every at, added in @additions {
    was = other.additions[at]
    added.position == was.position and added.entry() == was.entry() and added.after == was.after
  }
}

// Each addition from `first` to `end` knows its place and its offset, as they'll be in its turn.
spec fn ReadyQueue.are_placed(self, first: Int, end: Int) -> Bool {
  0 <= first <= end <= @additions.size and every at in first..end {
    added = @additions[at]
    (starts, run_start) = (@trunk.starts(), max(added.run_start, first))
    added.place < @trunk.ids.size
      and run_start <= at
      and added.position == starts[added.place] + (run_start - first) + added.offset
      and added.offset <= starts[added.place + 1] - starts[added.place] + (at - run_start)
      and every earlier in first..at {
        if earlier < run_start {
          @additions[earlier].place < added.place
        } else {
          @additions[earlier].place == added.place
        }
      }
  }
}

proof fn sizes_rise<R: Width, P: Width>(queue: ReadyQueue<R, P>, first: Int) {
  require queue.are_pending(first)
  claim every at in first..queue.additions.size {
    queue.additions[at].after.size == queue.stored.size + at + 1 - first
  }
}

proof fn positions_rise<R: Width, P: Width>(queue: ReadyQueue<R, P>, first: Int) {
  require queue.are_pending(first)
  claim every at in first..queue.additions.size {
    0 <= queue.additions[at].position - (at - first) <= queue.stored.size
  }

  sizes_rise(queue, first)
}

// Taking endings together.

spec fn Visit.is_before(self, place: Int, child: Int) -> Bool {
  @place < place or (@place == place and @child < child)
}

spec fn ReadyQueue.has_visit(self, visit: Visit) -> Bool {
  @has_ids()
    and visit.place < @trunk.ids.size
    and visit.branch == @trunk.ids[visit.place]
    and visit.child < @row()[visit.place].children
    and visit.leaf == @row()[visit.place].leaves[visit.child]
}

// Whether these are, in order, all the leaves with endings that come before a child.
spec fn ReadyQueue.are_visits(
  self,
  visits: [Visit],
  round: R,
  end_place: Int,
  end_child: Int,
) -> Bool {
  @has_ids()
    and (every visit in visits {
      @has_visit(visit)
        and visit.is_before(end_place, end_child)
        and @row()[visit.place].first_rounds[visit.child] == round
    })
    and (every later in 0..visits.size {
      every sooner in 0..later {
        visits[sooner].is_before(visits[later].place, visits[later].child)
      }
    })
    and every place, parent in @row() {
      every child, first in parent.first_rounds {
        if first == round and (place < end_place or (place == end_place and child < end_child)) {
          any visit in visits { visit.place == place and visit.child == child }
        }
      }
    }
}

// Where the leaves of the first `count` visits end.
spec fn visited_to<R: Width>(view: View<R>, visits: [Visit], count: Int) -> Int {
  last = visits.get(count - 1) else return 0
  if view.has(last.place, last.child) { view.start(last.place, last.child + 1) } else { 0 }
}

// No entry ends between one visit's leaf and the next one's.
proof fn skips_no_ending<R: Width, P: Width>(queue: ReadyQueue<R, P>, at: Int) {
  require queue.is_tree(), queue.round < R.largest().int(), 0 <= at <= queue.visits.size
  require queue.are_visits(queue.visits, R.from_int(queue.round), queue.trunk.ids.size, 0)

  spec (view, visits, entries) = (queue.view(), queue.visits, queue.stored)
  spec from = visited_to(view, visits, at)
  spec to = if at < visits.size {
    view.start(visits[at].place, visits[at].child)
  } else {
    entries.size
  }

  claim 0 <= from <= to <= entries.size
    and endings_in(entries, queue.round, from) == endings_in(entries, queue.round, to)

  if at > 0 {
    tree_view.comes_before(view, entries.size, visits[at - 1].place, visits[at - 1].child)
  }

  if at < visits.size {
    tree_view.comes_before(view, entries.size, visits[at].place, visits[at].child)
  }

  prove 0 <= from <= to <= entries.size
  prove every between in from..to { entries[between].last_round != queue.round } by {
    (place, child) = view.find(between)
    tree_view.look_at(view, entries, place, child)
    tree_view.comes_before(view, entries.size, place, child)
    prove every visit in visits { visit.place != place or visit.child != child }
    prove view.row[place].first_rounds[child].int() > queue.round
  }

  entry.endings_between(entries, queue.round, from, to)
}

// An ending that has been taken from its leaf, and counts only the entries of its own branch.
spec fn ReadyQueue.was_taken(self, ending: Ending, index: Int, before: View<R>) -> Bool {
  ending.place < min(@trunk.ids.size, before.starts.size)
    and ending.leaf < @leaves.size
    and ending.slot < capacity
    and is_ending(
      @stored,
      @round,
      index,
      before.starts[ending.place]
        - endings_in(@stored, @round, before.starts[ending.place])
        + ending.passed
        + index,
      @leaves[ending.leaf].slot_bursts()[ending.slot],
    )
}

spec fn ReadyQueue.were_taken(
  self,
  endings: [Ending],
  count: Int,
  before: View<R>,
  last_place: Int,
) -> Bool {
  0 <= count <= endings.size and every at in 0..count {
    @was_taken(endings[at], at, before)
      and endings[at].place <= last_place
      and (at == 0 or endings[at - 1].place <= endings[at].place)
  }
}
