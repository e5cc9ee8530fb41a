// A ready queue that can go through any number of turns in one step.
//
// Its entries stay where they are, in a row, and have their turns from left to right in each round.
// An entry doesn't store what it has left, but the round in which its burst ends. So adding to
// `round` takes that many quanta from every entry at once.
//
// The row is a tree: a trunk that lists the branches, their leaves, and the leaves' entries. A new
// entry's first turn is in the next round, so the bursts that end in this one are known as it
// begins, and new entries can wait until it ends. In a long queue, both are handled together, a
// level at a time, which has their cache misses overlap.
part proofs/ready_queue

import masks
import cpu/simd512
import ./branch { Branch, max_children }
import ./leaf { Ending, Leaf, capacity, rebased_round }
import ./proofs/entry { Entry, endings_in, rebased, staying, with_entry }
import ./proofs/tree_view { View }
import ./trunk { Cursor, Trunk }
import ./width { Width }

// A leaf that has entries that end in this round.
data Visit { place: u32, branch: u32, leaf: u32, child: u32 }

// A new entry, which goes behind `position` others. The rest says where that is, once it's found.
data Addition {
  position: Int,
  last_round: Int,
  burst: Int,
  place: u32 = 0,
  offset: u32 = 0,
  leaf: u32 = 0,
  rank: u32 = 0,
  after: ProofOnly<List<Entry>>,              // the queue's entries once it's added
  run_start: ProofOnly<Int> = proof_only(0),  // the first addition that goes in the same branch
}

const nearly_full = capacity - capacity / 8

// A queue is compacted when its leaves, apart from the spare ones, have this few entries on
// average. They then have 28 or more, so many have to go before it's done again.
const sparse_leaf = 20
const spare_leaves = 16

const max_additions = 256

// How many leaves ahead are loaded into the cache.
const lookahead = 12

pub type ReadyQueue<R: Width, P: Width> {
  pub readonly size: Int = 0,
  pub readonly round: Int = 0,
  most_quanta: Int where it >= 0,
  pub readonly added: Int = 0,   // by `push_back` in this round
  inserted: Cursor = Cursor {},  // the branch of this round's last `insert`
  trunk: Trunk<R>,
  branches: List<Branch<R>> = [],
  leaves: List<Leaf<R, P>> = [],
  ending_places: List<Int> = [],
  visits: List<Visit> = [],
  additions: List<Addition> = [],
  stored: ProofOnly<List<Entry>> = proof_only([]),  // the entries that the tree has
}

// The plain list that the queue stands for.
pub spec fn ReadyQueue.entries(self) -> [Entry] {
  if @additions.size == 0 { @stored } else { @additions[@additions.size - 1].after }
}

// The same, with the rounds counted from this one.
pub spec fn ReadyQueue.remaining(self) -> [Entry] { rebased(@entries(), @round) }

pub spec fn ReadyQueue.is_valid(self) -> Bool {
  @is_tree()
    and @has_children()
    and @are_pending(0)
    and @has_cursor()
    and @size == @entries().size
    and @round < R.largest().int()
}

// No entry has been added in this round.
pub spec fn ReadyQueue.is_fresh(self) -> Bool {
  @additions.size == 0 and @added == 0 and @inserted == Cursor {}
}

// Whether the queue knows that no burst ends in the next `rounds` rounds.
pub spec fn ReadyQueue.is_clear_for(self, rounds: Int) -> Bool {
  @trunk.is_clear_before(@round + rounds) and (rounds <= 1 or @additions.size == 0)
}

// A round changes the queue either an entry at a time, or all together. Each way takes new entries
// in order, and these say whether one may go at `position`.
pub spec fn ReadyQueue.can_insert(self, position: Int) -> Bool {
  @additions.size == 0 and @inserted.start <= position
}

pub spec fn ReadyQueue.can_push(self, position: Int) -> Bool {
  @inserted == Cursor {}
    and @is_clear_for(1)
    and every added in @additions { added.position < position }
}

// Returns the node's id. Nodes are only freed by compacting the whole queue.
inline fn store<T: Plain>(edit nodes: List<T>, node: T) -> u32 {
  nodes.push(node)
  u32(nodes.size - 1)
}

// No burst may have more than `most_quanta` whole quanta before its last turn.
pub fn ReadyQueue.new(most_quanta: Int) -> ReadyQueue<R, P> {
  claim result.is_valid() and result.is_fresh() and result.round == 0 and result.entries().size == 0

  var queue = ReadyQueue<R, P> { most_quanta, trunk: Trunk() }
  var first = Branch<R>()
  first.push(store(edit queue.leaves, Leaf()), 0, R.largest())
  queue.add_branch(0, first)

  queue
}

fn ReadyQueue.add_branch(edit self, place: Int, added: Branch<R>) {
  proved require @has_ids()
  claim @has_ids() and 0 <= place < @trunk.ids.size and @trunk.ids.size == old @trunk.ids.size + 1
  claim @row() == (old self).row()[..place] + [added] + (old self).row()[place..]
  claim every at, start in @trunk.starts() {
    was = (old self).trunk.starts()
    start == if at > place { was[at - 1] + added.size() } else { was[at] }
  }

  claim @trunk.first_rounds
    == (old @trunk.first_rounds)[..place]
      + [added.first_round()]
      + (old @trunk.first_rounds)[place..]

  @trunk.insert(place, store(edit @branches, added), added.size(), added.first_round())
}

// How many rounds pass before one in which a burst ends.
pub inline fn ReadyQueue.full_rounds(self) -> Int {
  proved require @is_valid() and @is_fresh()
  claim @is_clear_for(result) and every entry in @remaining() { entry.last_round >= result }

  first = @trunk.first_round()
  proof tree_view.none_end_sooner(@view(), @stored, first.int())
  first.int() - @round
}

// The burst of the one entry in the queue.
pub inline fn ReadyQueue.only_burst(self) -> Int {
  proved require @is_valid() and @is_fresh()
  claim @entries().size > 0 and result == @entries()[0].burst

  place = @trunk.first_in_use() else panic("the queue has one entry")
  parent = @branches[@trunk.ids[place]]
  child = parent.child_for(1)
  proof tree_view.look_at(@view(), @stored, place, child)
  @leaves[parent.leaves[child]].first_burst()
}

// Goes to the start of this round or a later one. No burst may end before it.
pub inline fn ReadyQueue.advance(edit self, rounds: Int) {
  proved require @is_valid() and rounds >= 0 and @is_clear_for(rounds)
  claim @is_valid() and @is_fresh() and @remaining() == rebased((old self).remaining(), rounds)

  if not @additions.is_empty() { @finish_additions() }
  @round += rounds
  (@added, @inserted) = (0, Cursor {})
  prove @is_tree() and @remaining() == rebased((old self).remaining(), rounds)
  if @leaves.size > spare_leaves + @size / sparse_leaf { @compact() }

  // The longest burst's last round has to stay below the largest R.
  if @round > R.largest().int() - 2 - @most_quanta { @rebase() }
}

// Moves the entries into as few leaves as it can, and frees the rest.
simd fn ReadyQueue.compact(edit self) {
  proved require @is_tree() and @is_fresh()
  claim @is_valid() and @is_fresh() and @round == 0 and @entries() == (old self).remaining()

  sparse = replace(edit self, ReadyQueue(@most_quanta))
  order = sparse.leaf_order()
  for at, id in order {
    invariant @entries() == sparse.remaining_in(order[..at])

    @push_leaf(sparse.moved_leaf(id))
  }
}

// Makes this round 0.
simd fn ReadyQueue.rebase(edit self) {
  proved require @is_tree() and @has_children() and @is_fresh()
  claim @is_tree() and @has_children() and @round == 0 and @stored == (old self).remaining()

  spec before = self
  @trunk.rebase(@round)
  for id in 0..@branches.size {
    invariant @branches.size == before.branches.size and every at, parent in @branches {
      if at < id {
        parent.is_rebased(before.branches[at], @round)
      } else {
        parent == before.branches[at]
      }
    }

    @branches[id].rebase(@round)
  }

  for id in 0..@leaves.size {
    invariant @leaves.size == before.leaves.size and every at, child in @leaves {
      was = before.leaves[at].entries
      child.entries == if at < id { rebased(was, @round) } else { was }
    }

    @leaves[id].rebase(@round)
  }

  proof tree_view.rebases(before.view(), @view(), @stored, @round)
  @stored = proof_only(rebased(@stored, @round))
  @round = 0
}

// The ids of the leaves that have entries, in order.
pub fn ReadyQueue.leaf_order(self) -> List<u32> {
  proved require @is_tree() and @is_fresh()
  claim @remaining_in(result) == @remaining()
  claim every id in result { @can_move(id) }

  proof tree_view.none_end_sooner(@view(), @stored, @round)
  var order = List<u32>()
  for place, id in @trunk.ids {
    invariant @remaining_in(order) == @remaining()[..@trunk.starts()[place]]
    invariant every moved in order { @can_move(moved) }

    parent = @branches[id]
    prove parent == @view().row[place]
    for child in 0..Int(parent.children) {
      invariant @remaining_in(order) == @remaining()[..@view().start(place, child)]

      proof tree_view.look_at(@view(), @stored, place, child)
      prove @remaining_of(parent.leaves[child])
        == @remaining()[@view().start(place, child)..@view().start(place, child + 1)]
      if parent.child_size(child) > 0 { order.push(parent.leaves[child]) }
    }
  }

  order
}

// One of those leaves, with its rounds counted from this one.
pub inline fn ReadyQueue.moved_leaf(self, id: u32) -> Leaf<R, P> {
  proved require @can_move(id)
  claim result.entries == @remaining_of(id)
    and every entry in result.entries { entry.last_round >= 0 }

  var moved = copy @leaves[id]
  moved.rebase(@round)
  moved
}

// Adds such a leaf at the end of a queue that hasn't had a round yet.
pub inline fn ReadyQueue.push_leaf(edit self, added: Leaf<R, P>) {
  require @round == 0
  proved require @is_valid()
    and @is_fresh()
    and every entry in added.entries { entry.last_round >= 0 }
  claim @is_valid() and @is_fresh() and @entries() == (old self).entries() + added.entries

  size = added.size()
  last = @branches[@trunk.ids[@trunk.ids.size - 1]]
  prove last == @view().row[@trunk.ids.size - 1]
  if last.child_size(last.children - 1) + size <= nearly_full {
    @join_last_leaf(added, size)
  } else {
    if last.children == nearly_full {
      spec before = @view()
      empty = Branch<R>()
      @add_branch(@trunk.ids.size, empty)
      proof tree_view.adds_branch(before, @view(), @stored, empty)
    }

    @add_last_leaf(added, size)
  }

  @size += size
}

inline fn ReadyQueue.join_last_leaf(edit self, added: Leaf<R, P>, size: Int) {
  proved require @is_tree() and @has_children() and size == added.entries.size
  proved require every entry in added.entries { entry.last_round >= @round }
  proved require @row()[@trunk.ids.size - 1].child_size(@row()[@trunk.ids.size - 1].children - 1)
      + size
    <= capacity
  claim @is_tree() and @has_children() and @stored == old @stored + added.entries

  spec before = @view()
  (place, first_round) = (@trunk.ids.size - 1, added.first_round())
  edit parent = @branches[@trunk.ids[place]]
  prove parent == before.row[place]
  child = Int(parent.children) - 1
  proof tree_view.look_at(before, @stored, place, child)
  @leaves[parent.leaves[child]].append(added)
  parent.resize_child(child, size)
  parent.lower_first_round(child, first_round)
  @trunk.grow(place, u16(size), first_round)
  spec part = before.contents[before.leaf(place, child)] + added.entries
  proof tree_view.edits_leaf(before, @view(), @stored, @stored + added.entries, place, child, part)
  @stored = proof_only(@stored + added.entries)
}

inline fn ReadyQueue.add_last_leaf(edit self, added: Leaf<R, P>, size: Int) {
  proved require @is_tree() and size == added.entries.size
  proved require every place in 0..@trunk.ids.size - 1 { @row()[place].children > 0 }
  proved require every entry in added.entries { entry.last_round >= @round }
  claim @is_tree() and @has_children() and @stored == old @stored + added.entries

  spec before = @view()
  (place, first_round) = (@trunk.ids.size - 1, added.first_round())
  @branches[@trunk.ids[place]].push(store(edit @leaves, added), size, first_round)
  @trunk.grow(place, u16(size), first_round)
  proof tree_view.adds_leaf(before, @view(), @stored, added.entries)
  @stored = proof_only(@stored + added.entries)
}

inline fn ReadyQueue.find_ending_leaves(edit self, round: R) {
  proved require @is_tree() and round.int() == @round and round != R.largest()
  proved require @trunk.are_endings(@ending_places, round, @trunk.ids.size)
  claim @are_visits(@visits, round, @trunk.ids.size, 0)

  @visits.clear()
  for at, place in @ending_places {
    invariant @are_visits(@visits, round, if at == 0 { 0 } else { @ending_places[at - 1] + 1 }, 0)

    id = @trunk.ids[place]
    parent = @branches[id]
    prove parent == @row()[place]
    var ending = masks.bitmask_x64(k => parent.first_rounds[k] == round)
    spec var done = 0
    while ending != 0 {
      invariant 0 <= done <= capacity and @are_visits(@visits, round, place, done)
      invariant every k in 0..capacity {
        has_bit(ending, k) == (k >= done and parent.first_rounds[k] == round)
      }

      child = masks.first_set_bit(ending)
      ending = masks.clear_first_set_bit(ending)
      @visits.push(Visit {
        place: u32(place),
        branch: id,
        leaf: parent.leaves[child],
        child: u32(child),
      })

      spec done = child + 1
    }
  }
}

// Takes the endings of one leaf, which come after `count` others. Returns how many there are now.
inline fn ReadyQueue.take_from_leaf(
  edit self,
  visit: Visit,
  edit endings: List<Ending>,
  count: Int,
  before: ProofOnly<View<R>>,
) -> Int {
  spec place = Int(visit.place)
  spec child = Int(visit.child)
  proved require @has_ids() and 0 <= @round < R.largest().int() and before.holds(@stored)
  proved require every entry in @stored { entry.last_round >= @round }
  proved require before.has(place, child)
    and @view().is_taking(before, @stored, @round, before.start(place, child))
  proved require @has_visit(visit) and @row()[place].first_rounds[child].int() == @round

  proved require count == endings_in(@stored, @round, before.start(place, child))
  proved require @were_taken(endings, count, before, place)
  claim @has_ids() and @view().is_taking(before, @stored, @round, before.start(place, child + 1))
  claim result == endings_in(@stored, @round, before.start(place, child + 1))
  claim @were_taken(endings, result, before, place) and @view().has_shape_of((old self).view())
  claim @row() == (old self).row().with_item_at(place, @row()[place])
  claim every k, first in @row()[place].first_rounds {
    if k == child { first.int() > @round } else { first == (old self).row()[place].first_rounds[k] }
  }

  spec view = @view()
  spec (from, to) = (before.start(place, child), before.start(place, child + 1))
  proof tree_view.reaches_leaf(before, view, @stored, @round, from, place, child)
  if endings.size < count + capacity { endings.grow_by(capacity, Ending {}) }
  edit parent = @branches[visit.branch]
  edit visited = @leaves[visit.leaf]
  spec was = visited
  prove parent == view.row[place] and was.entries == @stored[from..to]
  prove every rank in 0..to - from + 1 {
    count + endings_in(was.entries, @round, rank) == endings_in(@stored, @round, from + rank)
  } by {
    entry.endings_of_part(@stored, @round, from, to, rank)
  }

  first = Ending { passed: parent.starts[visit.child], place: visit.place, leaf: visit.leaf }
  taken = visited.take_ending(R.from_int(@round), first, edit endings[count..count + capacity])
  prove every entry in visited.entries { entry.last_round > @round } by {
    unfold staying(was.entries, @round)
  }

  parent.set_first_round(visit.child, visited.first_round())
  parent.resize_child(visit.child, -taken)
  proof tree_view.takes_leaf(before, view, @view(), @stored, @round, from, place, child)
  prove every at in count..count + taken { was.had(@round, first, at - count, endings[at]) }
  prove every at in count..count + taken { @was_taken(endings[at], at, before) }
  prove every at in 0..count { @was_taken(endings[at], at, before) } by {
    prove (old self).was_taken((old endings)[at], at, before)
  }

  count + taken
}

// Takes the endings of all the visits' leaves. The trunk isn't told.
inline fn ReadyQueue.take_from_leaves(edit self, edit endings: List<Ending>) -> Int {
  spec before = (old self).view()
  proved require @is_tree() and @round < R.largest().int()
  proved require @are_visits(@visits, R.from_int(@round), @trunk.ids.size, 0)
  claim @has_ids() and @view().is_taking(before, @stored, @round, @stored.size)
  claim result == endings_in(@stored, @round, @stored.size) and @view().has_shape_of(before)
  claim @were_taken(endings, result, before, @trunk.ids.size)
  claim every place, parent in @row() {
    (@trunk.first_rounds[place].int() == @round or parent == before.row[place])
      and every first in parent.first_rounds { first.int() > @round }
  }

  for visit in @visits.first_items(lookahead) { @leaves[visit.leaf].prefetch() }

  proof {
    tree_view.starts_taking(before, @stored, @round)
    tree_view.none_end_sooner(before, @stored, @round)
  }

  var count = 0
  spec var done = 0
  for at in 0..@visits.size {
    invariant @has_ids()
      and @view().has_shape_of(before)
      and done == visited_to(before, @visits, at)
    invariant @view().is_taking(before, @stored, @round, done)
      and count == endings_in(@stored, @round, done)
    invariant @were_taken(endings, count, before, if at == 0 { 0 } else { @visits[at - 1].place })
    invariant every place, parent in @row() {
      @trunk.first_rounds[place].int() == @round or parent == before.row[place]
    }

    invariant every place, parent in @row() {
      every child, first in parent.first_rounds {
        if at > 0 and not @visits[at - 1].is_before(place, child) {
          first.int() > @round
        } else {
          first == before.row[place].first_rounds[child]
        }
      }
    }

    if @visits.get(at + lookahead) is some(later) { @leaves[later.leaf].prefetch() }
    visit = copy @visits[at]
    proof skips_no_ending(old self, at)
    proof tree_view.passes_on(
      before,
      @view(),
      @stored,
      @round,
      done,
      before.start(visit.place, visit.child),
    )
    count = @take_from_leaf(visit, edit endings, count, proof_only(before))
    spec done = before.start(visit.place, visit.child + 1)
  }

  proof {
    skips_no_ending(old self, @visits.size)
    tree_view.passes_on(before, @view(), @stored, @round, done, @stored.size)
  }

  count
}

// Tells the trunk about the branches that have lost entries.
inline fn ReadyQueue.recount(edit self, before: ProofOnly<View<R>>) {
  proved require @has_ids() and @view().has_shape_of(before) and before.holds(@stored)
  proved require @view().starts == before.starts and @view().first_rounds == before.first_rounds
  proved require @view().is_taking(before, @stored, @round, @stored.size)
    and 0 <= @round < R.largest().int()
  proved require @trunk.is_clear_before(@round) and @trunk.ids.size > 0
  proved require @trunk.are_endings(@ending_places, R.from_int(@round), @trunk.ids.size)
  proved require every place, parent in @row() {
    (@trunk.first_rounds[place].int() == @round or parent == before.row[place])
      and every first in parent.first_rounds { first.int() > @round }
  }

  claim @is_tree()
    and @trunk.is_clear_before(@round + 1)
    and @stored == staying(old @stored, @round)
  claim @row() == (old self).row() and @trunk.ids == old @trunk.ids
  claim every place, start in @trunk.starts() {
    start == before.starts[place] - endings_in(old @stored, @round, before.starts[place])
  }

  for at, place in @ending_places {
    invariant @trunk.ids == old @trunk.ids and every other, parent in (old self).row() {
      (size, first) =
        (@trunk.starts()[other + 1] - @trunk.starts()[other], @trunk.first_rounds[other])
      if before.first_rounds[other].int() == @round
          and (at == 0 or other > @ending_places[at - 1]) {
        true
      } else {
        size == parent.size()
          and first.int() > @round
          and every round in parent.first_rounds { first <= round }
      }
    }

    parent = @branches[@trunk.ids[place]]
    @trunk.set(place, parent.size(), parent.first_round())
  }

  proof tree_view.ends_taking(before, (old self).view(), @view(), @stored, @round, @stored.size)
  @stored = proof_only(staying(@stored, @round))
}

// Whether these are the entries that end in `round`, in order, each with the entries before it that
// stay.
pub spec fn are_endings(endings: [Ending], entries: [Entry], round: Int) -> Bool {
  endings.size == endings_in(entries, round, entries.size) and every index, ending in endings {
    is_ending(entries, round, index, ending.passed + index, ending.burst)
  }
}

pub spec fn is_ending(entries: [Entry], round: Int, index: Int, at: Int, burst: Int) -> Bool {
  0 <= at < entries.size
    and entries[at] == Entry { last_round: round, burst }
    and endings_in(entries, round, at) == index
}

// Removes the entries that end in this round, and puts them in order at the start of `endings`.
// Returns how many there are. This has to come before the round's new entries.
pub simd fn ReadyQueue.take_endings(edit self, edit endings: List<Ending>) -> Int {
  spec entries = (old self).entries()
  proved require @is_valid() and @is_fresh()
  claim @is_valid() and @is_fresh() and @is_clear_for(1) and @entries() == staying(entries, @round)
  claim 0 <= result <= endings.size and are_endings(endings[..result], entries, @round)

  simd512.enable()
  round = R.from_int(@round)
  spec before = @view()
  @trunk.find_endings(round, edit @ending_places)
  if @ending_places.is_empty() {
    proof tree_view.none_end_sooner(before, entries, @round + 1)

    return 0
  }

  for place in @ending_places { @branches[@trunk.ids[place]].prefetch() }
  @find_ending_leaves(round)
  count = @take_from_leaves(edit endings)
  spec (taken, taker) = (endings, self)
  @recount(proof_only(before))
  @trunk.summarize()
  var group = Cursor {}
  for at in 0..count {
    invariant @trunk.has_group(group) and (at == count or group.index * capacity <= taken[at].place)

    edit ending = endings[at]
    ending.passed += @trunk.start_of(edit group, ending.place)
    ending.burst = @leaves[ending.leaf].burst(ending.slot)
  }

  @size -= count
  count
}

// Adds an entry at the back of the queue, at a time when `passed` of the entries that stay have had
// this round's turn. Its burst has `quanta` whole quanta before its last turn.
pub inline fn ReadyQueue.push_back(edit self, passed: Int, burst: Int, quanta: Int) {
  spec position = passed + old @added
  spec entry = Entry { last_round: old @round + 1 + quanta, burst }
  proved require @is_valid() and @can_push(position) and 0 <= position <= @size and quanta >= 0
  claim @is_valid() and @can_push(position + 1) and @added == old @added + 1
  claim @entries() == with_entry((old self).entries(), position, entry)

  @additions.push(Addition {
    position: passed + @added,
    last_round: @round + 1 + quanta,
    burst,
    after: proof_only(with_entry(@entries(), position, entry)),
  })

  @added += 1
  @size += 1
  if @additions.size == max_additions { @finish_additions() }
}

// Notes the branches that the additions from `first` on go in, and their offsets there.
inline fn ReadyQueue.find_branches(edit self, first: Int) {
  proved require @is_tree() and @has_children() and @are_pending(first)
  claim @is_tree()
    and @has_children()
    and @are_pending(first)
    and @are_placed(first, @additions.size)
  claim @has_additions_of(old self) and @trunk.first_rounds == old @trunk.first_rounds

  @trunk.summarize()
  proof positions_rise(old self, first)
  var group = Cursor {}, last_place = -1, in_branch = 0
  for at in first..@additions.size {
    invariant @has_additions_of(old self) and @are_placed(first, at) and @trunk.has_group(group)
    invariant if at == first {
      last_place == -1 and group == Cursor {}
    } else {
      last = @additions[at - 1]
      position = last.position - (at - 1 - first)
      last_place == last.place
        and in_branch == at - 1 - last.run_start
        and last.run_start >= first
        and group.is_before(position)
        and (last_place == 0 or @trunk.starts()[last_place] < position)
    }

    edit added = @additions[at]
    position = added.position - (at - first)
    found = @trunk.branch_for(edit group, position)
    in_branch = if found.index == last_place { in_branch + 1 } else { 0 }
    last_place = found.index
    added.place = u32(found.index)
    added.offset = u32(position - found.start + in_branch)
    added.run_start = proof_only(at - in_branch)
  }
}

// Counts an addition in its branch, and notes where it goes in the leaves. Returns false instead if
// its leaf is full. `contents` is what the leaves would have if they weren't behind.
inline fn ReadyQueue.place_addition(
  edit self,
  at: Int,
  edit contents: ProofOnly<List<List<Entry>>>,
) -> Bool {
  proved require @indexes(contents) and @has_children() and @trunk.is_clear_before(@round + 1)
  proved require at < @additions.size and @are_pending(at) and @are_placed(at, @additions.size)
  spec next = if result { at + 1 } else { at }
  claim @indexes(contents) and @has_children() and @trunk.is_clear_before(@round + 1)
  claim @has_additions_of(old self) and @are_pending(next) and @are_placed(next, @additions.size)
  claim every earlier in 0..at { @additions[earlier] == (old @additions)[earlier] }
  claim if result {
    @additions[at].turns(old contents, contents)
  } else {
    contents == old contents and @is_full_at(@additions[at].place, @additions[at].offset)
  }

  spec before = @view_with(contents)
  edit added = @additions[at]
  edit parent = @branches[@trunk.ids[added.place]]
  prove parent == before.row[added.place]
  child = parent.child_for(u16(added.offset))
  if parent.child_size(child) == capacity { return false }

  added.leaf = parent.leaves[child]
  added.rank = added.offset - parent.starts[child]
  proof tree_view.look_at(before, @stored, added.place, child)
  @leaves[added.leaf].prefetch_ranks()
  last_round = R.from_int(added.last_round)
  parent.resize_child(child, 1)
  parent.lower_first_round(child, last_round)
  @trunk.grow(added.place, 1, last_round)
  spec part = with_entry(contents[added.leaf], added.rank, added.entry())
  contents = proof_only(contents.with_item_at(added.leaf, part))
  proof tree_view.inserts(
    before,
    @view_with(contents),
    @stored,
    added.place,
    child,
    added.rank,
    added.entry(),
  )
  @stored = added.after
  true
}

// Adds the additions from `first` on. Stops at one whose leaf is full, and returns how far it got.
inline fn ReadyQueue.add_until_full(edit self, first: Int) -> Int {
  proved require @is_tree() and @has_children() and @trunk.is_clear_before(@round + 1)
  proved require @are_pending(first) and @are_placed(first, @additions.size)
  claim @is_tree() and @has_children() and @trunk.is_clear_before(@round + 1)
  claim @has_additions_of(old self)
    and @are_pending(result)
    and @are_placed(result, @additions.size)
  claim result == @additions.size
    or @is_full_at(@additions[result].place, @additions[result].offset)

  var at = first, contents: ProofOnly<List<List<Entry>>> = proof_only(@contents())
  spec var history: List<List<List<Entry>>> = [@contents()]
  while at < @additions.size {
    invariant @indexes(contents) and @has_children() and @trunk.is_clear_before(@round + 1)
    invariant @has_additions_of(old self) and @are_pending(at) and @are_placed(at, @additions.size)
    invariant first <= at and history.size == at - first + 1
    invariant history[0] == @contents() and history[at - first] == contents
    invariant every done in first..at {
      @additions[done].turns(history[done - first], history[done - first + 1])
    }

    if not @place_addition(at, edit contents) { break }
    spec history = history + [contents]
    at += 1
  }

  for done in first..at {
    invariant @contents() == history[done - first]

    added = @additions[done]
    prove added.turns(@contents(), history[done - first + 1])
    @leaves[added.leaf].insert(added.rank, R.from_int(added.last_round), P.from_int(added.burst))
  }

  prove @view() == @view_with(contents)
  at
}

simd fn ReadyQueue.finish_additions(edit self) {
  proved require @is_valid() and @additions.size > 0
  claim @is_valid()
    and @additions.size == 0
    and @is_clear_for(1)
    and @entries() == (old self).entries()

  simd512.enable()
  @find_branches(0)
  var done = 0
  loop {
    invariant @is_tree() and @has_children() and @trunk.is_clear_before(@round + 1)

    done = @add_until_full(done)
    if done == @additions.size { break }
    branches = @trunk.ids.size
    @make_room(@additions[done].place, @additions[done].offset)
    if @trunk.ids.size > branches { @find_branches(done) }
  }

  @additions.clear()
}

// A queue that fits in the cache is quicker to change an entry at a time, by the next two. A round
// uses either them, or `take_endings` and `push_back`.

// Removes the next entry that ends in this round, and returns its position and its burst.
pub simd fn ReadyQueue.take_next_ending(edit self) -> (Int, Int)? {
  spec entries = (old self).entries()
  proved require @is_valid() and @can_insert(@size)
  claim @is_valid()
    and every position: Int { @can_insert(position) == (old self).can_insert(position) }
  claim if result is some((position, burst)) {
    0 <= position < entries.size
      and entries[position] == Entry { last_round: @round, burst }
      and @entries() == entries.without(position)
  } else {
    @entries() == entries and @is_clear_for(1)
  }

  claim every at in 0..(result?.0 else entries.size) { entries[at].last_round > @round }

  simd512.enable()
  round = R.from_int(@round)
  spec before = @view()
  Cursor { index: place, start } = @trunk.first_ending(round) else {
    proof tree_view.none_end_sooner(before, @stored, @round + 1)
    return none
  }

  edit parent = @branches[@trunk.ids[place]]
  prove parent == before.row[place]
  child = masks.first_set_bit(masks.bitmask_x64(k => parent.first_rounds[k] == round))
  edit visited = @leaves[parent.leaves[child]]
  proof {
    tree_view.none_end_before(before, @stored, @round, place, child)
    tree_view.none_end_sooner(before, @stored, @round)
  }

  (rank, burst) = visited.take_first_ending(round)
  position = start + parent.starts[child] + rank

  // The other children's first round doesn't have to wait for the leaf's.
  parent.set_first_round(child, R.largest())
  first_round = visited.first_round()
  parent.resize_child(child, -1)
  @trunk.set(place, parent.size(), min(parent.first_round(), first_round))
  parent.set_first_round(child, first_round)
  @size -= 1
  proof tree_view.removes(before, @view(), @stored, place, child, rank)
  prove position >= @inserted.start and place >= @inserted.index
  @stored = proof_only(@stored.without(position))
  (position, burst)
}

// Adds an entry behind `position` others, which are those that have had this round's turn.
pub simd fn ReadyQueue.insert(edit self, position: Int, burst: Int, quanta: Int) {
  spec entry = Entry { last_round: old @round + 1 + quanta, burst }
  proved require @is_valid() and @can_insert(position) and position <= @size and quanta >= 0
  proved require every at in 0..position { @entries()[at].last_round > @round }
  claim @is_valid()
    and @can_insert(position)
    and (@is_clear_for(1) or not (old self).is_clear_for(1))
  claim @entries() == with_entry((old self).entries(), position, entry)

  simd512.enable()
  last_round = R.from_int(@round + 1 + quanta)
  loop {
    invariant @is_tree()
      and @has_children()
      and (@is_clear_for(1) or not (old self).is_clear_for(1))

    @trunk.seek(edit @inserted, position)
    (place, offset) = (@inserted.index, position - @inserted.start)
    spec before = @view()
    edit parent = @branches[@trunk.ids[place]]
    prove parent == before.row[place]
    child = parent.child_for(u16(offset))
    if parent.child_size(child) == capacity {
      @make_room(place, offset)
      continue
    }

    proof tree_view.look_at(before, @stored, place, child)
    rank = offset - parent.starts[child]
    @leaves[parent.leaves[child]].insert(rank, last_round, P.from_int(burst))
    parent.resize_child(child, 1)
    parent.lower_first_round(child, last_round)
    @trunk.grow(place, 1, last_round)
    proof tree_view.inserts(before, @view(), @stored, place, child, rank, entry)
    @stored = proof_only(with_entry(@stored, position, entry))
    @size += 1
    return
  }
}

// When many jobs arrive in one round, a node fills at the cursor, which then moves on. So a node is
// split there, to leave it nearly full.
fn split_point(cursor: Int) -> Int { cursor.clamp(capacity / 2, nearly_full) }

// Splits the full leaf at `offset` in the branch at `place`, or first the branch if that's full
// too.
simd fn ReadyQueue.make_room(edit self, place: Int, offset: Int) {
  proved require @is_tree() and @has_children() and @is_full_at(place, offset)
  claim @is_split_from(old self, place)

  spec before = @view()
  edit parent = @branches[@trunk.ids[place]]
  prove parent == before.row[place]
  child = parent.child_for(u16(offset))
  if parent.children == max_children { return @split_branch(place, split_point(child)) }

  proof tree_view.look_at(before, @stored, place, child)
  kept = split_point(offset - parent.starts[child])
  edit full = @leaves[parent.leaves[child]]
  prove every entry in full.entries { entry.last_round >= @trunk.first_rounds[place].int() }
  rest = full.split_off(kept)
  parent.set_first_round(child, full.first_round())
  parent.split_child(child, kept, store(edit @leaves, rest))
  parent.set_first_round(child + 1, rest.first_round())
  proof tree_view.splits_leaf(before, @view(), @stored, place, child, kept)
}

fn ReadyQueue.split_branch(edit self, place: Int, kept_children: Int) {
  proved require @is_tree()
    and @has_children()
    and @view().has(place, kept_children)
    and kept_children > 0
  claim @is_split_from(old self, place)

  spec before = @view()
  full = copy @branches[@trunk.ids[place]]
  prove full == before.row[place]
  (kept, moved) = (full.slice(0, kept_children), full.slice(kept_children, full.children))
  @branches[@trunk.ids[place]] = kept
  @trunk.set(place, kept.size(), kept.first_round())
  prove @row() == before.row.with_item_at(place, kept)
  @add_branch(place + 1, moved)
  prove kept.size() + moved.size() == full.size()
  prove kept.first_round() >= before.first_rounds[place]
    and moved.first_round() >= before.first_rounds[place]
  proof tree_view.splits_branch(before, @view(), @stored, place, kept_children)
}
