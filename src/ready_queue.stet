// A ready queue that can go through any number of turns in one step.
//
// Its entries stay where they are, in a row, and have their turns from left to right in each round.
// An entry doesn't store what it has left, but the round in which its burst ends. So adding to
// `round` takes that many quanta from every entry at once.
//
// The row is a tree: a trunk that lists the branches, their leaves, and the leaves' entries. A new
// entry's first turn is in the next round, so the bursts that end in this one are known as it
// begins, and new entries can wait until it ends. In a long queue, both are handled together, a
// level at a time, which has their cache misses overlap.
import masks
import cpu/simd512
import ./branch { Branch, max_children }
import ./leaf { Ending, Leaf, capacity }
import ./trunk { Cursor, Trunk }
import ./width { Width }

// A leaf that has entries that end in this round.
data Visit { place: u32, branch: u32, leaf: u32, child: u32 }

// A new entry, which goes behind `position` others. The rest says where that is, once it's found.
data Addition {
  position: Int,
  last_round: Int,
  burst: Int,
  place: u32 = 0,
  offset: u32 = 0,
  leaf: u32 = 0,
  rank: u32 = 0,
}

const nearly_full = capacity - capacity / 8

// A queue is compacted when its leaves, apart from the spare ones, have this few entries on
// average. They then have 28 or more, so many have to go before it's done again.
const sparse_leaf = 20
const spare_leaves = 16

const max_additions = 256

// How many leaves ahead are loaded into the cache.
const lookahead = 12

pub type ReadyQueue<R: Width, P: Width> {
  pub readonly size: Int = 0,
  round: Int = 0,
  most_quanta: Int,
  added: Int = 0,                // by `push_back` in this round
  inserted: Cursor = Cursor {},  // the branch of this round's last `insert`
  trunk: Trunk<R>,
  branches: List<Branch<R>> = [],
  leaves: List<Leaf<R, P>> = [],
  ending_places: List<Int> = [],
  visits: List<Visit> = [],
  additions: List<Addition> = [],
}

// Returns the node's id. Nodes are only freed by compacting the whole queue.
inline fn store<T: Plain>(edit nodes: List<T>, node: T) -> u32 {
  nodes.push(node)
  u32(nodes.size - 1)
}

// No burst may have more than `most_quanta` whole quanta before its last turn.
pub fn ReadyQueue.new(most_quanta: Int) -> ReadyQueue<R, P> {
  var queue = ReadyQueue<R, P> { most_quanta, trunk: Trunk() }
  var first = Branch<R>()
  first.push(store(edit queue.leaves, Leaf()), 0, R.largest())
  queue.add_branch(0, first)
  queue
}

fn ReadyQueue.add_branch(edit self, place: Int, added: Branch<R>) {
  @trunk.insert(place, store(edit @branches, added), added.size(), added.first_round())
}

// How many rounds pass before one in which a burst ends.
pub inline fn ReadyQueue.full_rounds(self) -> Int { @trunk.first_round().int() - @round }

// The burst of the one entry in the queue.
pub inline fn ReadyQueue.only_burst(self) -> Int {
  parent = @branches[@trunk.ids[@trunk.first_in_use() else panic("the queue has one entry")]]
  @leaves[parent.leaves[parent.child_for(1)]].first_burst()
}

// Goes to the start of this round or a later one. No burst may end before it.
pub inline fn ReadyQueue.advance(edit self, rounds: Int) {
  if not @additions.is_empty() { @finish_additions() }
  @round += rounds
  (@added, @inserted) = (0, Cursor {})
  if @leaves.size > spare_leaves + @size / sparse_leaf { @compact() }

  // The longest burst's last round has to stay below the largest R.
  if @round > R.largest().int() - 2 - @most_quanta { @rebase() }
}

// Moves the entries into as few leaves as it can, and frees the rest.
simd fn ReadyQueue.compact(edit self) {
  sparse = replace(edit self, ReadyQueue(@most_quanta))
  sparse.into_leaves(moved => @push_leaf(moved))
}

// Makes this round 0.
simd fn ReadyQueue.rebase(edit self) {
  @trunk.rebase(@round)
  for id in @trunk.ids {
    edit parent = @branches[id]
    parent.rebase(@round)
    for child in parent.leaves[..parent.children] { @leaves[child].rebase(@round) }
  }

  @round = 0
}

// Passes on its entries in order, a leaf at a time, with their rounds counted from this one.
pub inline fn ReadyQueue.into_leaves(take self, add: fn(Leaf<R, P>)) {
  for id in @trunk.ids {
    parent = @branches[id]
    for child in 0..Int(parent.children) {
      if parent.child_size(child) == 0 { continue }
      var moved = copy @leaves[parent.leaves[child]]
      moved.rebase(@round)
      add(moved)
    }
  }
}

// Adds such a leaf at the end of a queue that hasn't had a round yet.
pub inline fn ReadyQueue.push_leaf(edit self, added: Leaf<R, P>) {
  require @round == 0

  size = added.size()
  last = @branches[@trunk.ids[@trunk.ids.size - 1]]
  fits = last.child_size(last.children - 1) + size <= nearly_full
  if not fits and last.children == nearly_full { @add_branch(@trunk.ids.size, Branch()) }

  place = @trunk.ids.size - 1
  first_round = added.first_round()
  edit parent = @branches[@trunk.ids[place]]
  if fits {
    child = Int(parent.children) - 1
    @leaves[parent.leaves[child]].append(added)
    parent.resize_child(child, size)
    parent.lower_first_round(child, first_round)
  } else {
    parent.push(store(edit @leaves, added), size, first_round)
  }

  @trunk.grow(place, u16(size), first_round)
  @size += size
}

inline fn ReadyQueue.find_ending_branches(edit self, round: R) {
  @trunk.find_endings(round, edit @ending_places)
  for place in @ending_places { @branches[@trunk.ids[place]].prefetch() }
}

inline fn ReadyQueue.find_ending_leaves(edit self, round: R) {
  @visits.clear()
  for place in @ending_places {
    id = @trunk.ids[place]
    parent = @branches[id]
    var ending = masks.bitmask_x64(k => parent.first_rounds[k] == round)
    while ending != 0 {
      child = masks.first_set_bit(ending)
      ending = masks.clear_first_set_bit(ending)
      @visits.push(Visit {
        place: u32(place),
        branch: id,
        leaf: parent.leaves[child],
        child: u32(child),
      })
    }
  }
}

// Removes the entries that end in this round, and puts them in order at the start of `endings`.
// Returns how many there are. This has to come before the round's new entries.
pub simd fn ReadyQueue.take_endings(edit self, edit endings: List<Ending>) -> Int {
  simd512.enable()
  round = R.from_int(@round)
  @find_ending_branches(round)
  if @ending_places.is_empty() { return 0 }

  @find_ending_leaves(round)
  for visit in @visits.first_items(lookahead) { @leaves[visit.leaf].prefetch() }

  var count = 0
  for at, visit in @visits {
    if @visits.get(at + lookahead) is some(later) { @leaves[later.leaf].prefetch() }
    if endings.size < count + capacity { endings.grow_by(capacity, Ending {}) }
    edit parent = @branches[visit.branch]
    edit visited = @leaves[visit.leaf]
    first = Ending { passed: parent.starts[visit.child], place: visit.place, leaf: visit.leaf }
    taken = visited.take_ending(round, first, edit endings[count..count + capacity])
    parent.set_first_round(visit.child, visited.first_round())
    parent.resize_child(visit.child, -taken)
    count += taken
  }

  for place in @ending_places {
    parent = @branches[@trunk.ids[place]]
    @trunk.set(place, parent.size(), parent.first_round())
  }

  @trunk.summarize()
  var group = Cursor {}
  for edit ending in endings[..count] {
    ending.passed += @trunk.start_of(edit group, ending.place)
    ending.burst = @leaves[ending.leaf].burst(ending.slot)
  }

  @size -= count
  count
}

// Adds an entry at the back of the queue, at a time when `passed` of the entries that stay have had
// this round's turn. Its burst has `quanta` whole quanta before its last turn.
pub inline fn ReadyQueue.push_back(edit self, passed: Int, burst: Int, quanta: Int) {
  @additions.push(Addition { position: passed + @added, last_round: @round + 1 + quanta, burst })
  @added += 1
  @size += 1
  if @additions.size == max_additions { @finish_additions() }
}

// Notes the branches that the additions from `first` on go in, and their offsets there.
inline fn ReadyQueue.find_branches(edit self, first: Int) {
  @trunk.summarize()
  var group = Cursor {}, last_place = -1, in_branch = 0
  for earlier, edit added in @additions[first..] {
    found = @trunk.branch_for(edit group, added.position - earlier)
    in_branch = if found.index == last_place { in_branch + 1 } else { 0 }
    last_place = found.index
    added.place = u32(found.index)
    added.offset = u32(added.position - earlier - found.start + in_branch)
  }
}

// Counts them in those branches, and notes where they go in the leaves. Stops at one whose leaf is
// full, and returns how far it got.
inline fn ReadyQueue.place_additions(edit self, first: Int) -> Int {
  var at = first
  while at < @additions.size {
    edit added = @additions[at]
    edit parent = @branches[@trunk.ids[added.place]]
    child = parent.child_for(u16(added.offset))
    added.leaf = parent.leaves[child]
    added.rank = added.offset - parent.starts[child]
    if parent.child_size(child) == capacity { break }

    @leaves[added.leaf].prefetch_ranks()
    last_round = R.from_int(added.last_round)
    parent.resize_child(child, 1)
    parent.lower_first_round(child, last_round)
    @trunk.grow(added.place, 1, last_round)
    at += 1
  }

  at
}

simd fn ReadyQueue.finish_additions(edit self) {
  simd512.enable()
  @find_branches(0)
  var done = 0
  loop {
    placed = @place_additions(done)
    for added in @additions[done..placed] {
      @leaves[added.leaf].insert(added.rank, R.from_int(added.last_round), P.from_int(added.burst))
    }

    if placed == @additions.size { break }
    branches = @trunk.ids.size
    @make_room(@additions[placed].place, @additions[placed].offset)
    if @trunk.ids.size > branches { @find_branches(placed) }
    done = placed
  }

  @additions.clear()
}

// A queue that fits in the cache is quicker to change an entry at a time, by the next two. A round
// uses either them, or `take_endings` and `push_back`.

// Removes the next entry that ends in this round, and returns its position and its burst.
pub simd fn ReadyQueue.take_next_ending(edit self) -> (Int, Int)? {
  simd512.enable()
  round = R.from_int(@round)
  Cursor { index: place, start } = try @trunk.first_ending(round)
  edit parent = @branches[@trunk.ids[place]]
  child = masks.first_set_bit(masks.bitmask_x64(k => parent.first_rounds[k] == round))
  edit visited = @leaves[parent.leaves[child]]
  (rank, burst) = visited.take_first_ending(round)
  position = start + parent.starts[child] + rank

  // The other children's first round doesn't have to wait for the leaf's.
  parent.set_first_round(child, R.largest())
  first_round = visited.first_round()
  parent.resize_child(child, -1)
  @trunk.set(place, parent.size(), min(parent.first_round(), first_round))
  parent.set_first_round(child, first_round)
  @size -= 1
  (position, burst)
}

// Adds an entry behind `position` others, which are those that have had this round's turn.
pub simd fn ReadyQueue.insert(edit self, position: Int, burst: Int, quanta: Int) {
  simd512.enable()
  last_round = R.from_int(@round + 1 + quanta)
  loop {
    @trunk.seek(edit @inserted, position)
    (place, offset) = (@inserted.index, position - @inserted.start)
    edit parent = @branches[@trunk.ids[place]]
    child = parent.child_for(u16(offset))
    if parent.child_size(child) == capacity {
      @make_room(place, offset)
      continue
    }

    @leaves[parent.leaves[child]].insert(
      offset - parent.starts[child],
      last_round,
      P.from_int(burst),
    )
    parent.resize_child(child, 1)
    parent.lower_first_round(child, last_round)
    break
  }

  @trunk.grow(@inserted.index, 1, last_round)
  @size += 1
}

// When many jobs arrive in one round, a node fills at the cursor, which then moves on. So a node is
// split there, to leave it nearly full.
fn split_point(cursor: Int) -> Int { cursor.clamp(capacity / 2, nearly_full) }

// Splits the full leaf at `offset` in the branch at `place`, or first the branch if that's full
// too.
simd fn ReadyQueue.make_room(edit self, place: Int, offset: Int) {
  edit parent = @branches[@trunk.ids[place]]
  child = parent.child_for(u16(offset))
  if parent.children == max_children { return @split_branch(place, split_point(child)) }

  kept = split_point(offset - parent.starts[child])
  edit full = @leaves[parent.leaves[child]]
  rest = full.split_off(kept)
  parent.set_first_round(child, full.first_round())
  parent.split_child(child, kept, store(edit @leaves, rest))
  parent.set_first_round(child + 1, rest.first_round())
}

fn ReadyQueue.split_branch(edit self, place: Int, kept_children: Int) {
  full = copy @branches[@trunk.ids[place]]
  kept = full.slice(0, kept_children)
  @branches[@trunk.ids[place]] = kept
  @trunk.set(place, kept.size(), kept.first_round())
  @add_branch(place + 1, full.slice(kept_children, full.children))
}
