// A ready queue that can go through any number of turns in one step.
//
// Its entries stay where they are, in a row, and have their turns from left to right in each round.
// An entry doesn't store what it has left, but the round in which its burst ends. So adding to
// `round` takes that many quanta from every entry at once.
//
// The row is a tree of three levels: a list of branches, their leaves, and the leaves' entries. A
// new entry's first turn is in the next round, so the bursts that end in this one are known as it
// begins, and new entries can wait until it ends. Both are handled together, a level at a time,
// which has their cache misses overlap.
import hint
import masks
import cpu/simd512
import ./branch { Branch, max_children }
import ./leaf { Leaf, capacity }
import ./width { Width }

// An entry whose burst ends in this round, after the turns of `passed` entries that stay.
pub type Ending {
  pub passed: Int = 0,
  pub burst: Int = 0,
  place: u32 = 0,
  leaf: u32 = 0,
  slot: u32 = 0,
}

// A leaf that has such entries.
data Visit { place: u32, branch: u32, leaf: u32, child: u32 }

// A new entry, which goes behind `passed` of the entries that stay from this round.
data Addition { passed: Int, last_round: Int, burst: Int, leaf: u32 = 0, rank: u32 = 0 }

// Where the last new entry went, and how many there have been in this round. `start` counts the
// entries before the branch at `place`, and the branches from `untouched` on have no new ones.
data Cursor { place: Int = 0, start: Int = 0, untouched: Int = 1, added: Int = 0 }

const nearly_full = capacity - capacity / 8

// A queue is compacted when its leaves, apart from the spare ones, have this few entries on
// average. They then have 28 or more, so many have to go before it's done again.
const sparse_leaf = 20
const spare_leaves = 16

const max_additions = 256

// How many leaves ahead are loaded into the cache.
const lookahead = 12

// How many branches' starts are searched at once.
const starts_at_once = 16

pub type ReadyQueue<R: Width, P: Width> {
  pub readonly size: Int = 0,
  round: Int = 0,
  most_quanta: Int,
  cursor: Cursor = Cursor {},

  // The list of branches, with each one's first round to end a burst, and how many entries come
  // before it. Those two are padded with the largest number, to be read a row at a time.
  order: List<u32> = [],
  sizes: List<u16> = [],
  first_rounds: List<R>,
  starts: List<Int>,
  has_starts: Bool = true,  // No entry has come or gone since they were counted.

  branches: List<Branch<R>> = [],
  leaves: List<Leaf<R, P>> = [],
  ending_places: List<Int> = [],
  visits: List<Visit> = [],
  additions: List<Addition> = [],
}

// Returns the node's id. Nodes are only freed by compacting the whole queue.
inline fn store<T: Plain>(edit nodes: List<T>, node: T) -> u32 {
  nodes.push(node)
  u32(nodes.size - 1)
}

// No burst may have more than `most_quanta` whole quanta before its last turn.
pub fn ReadyQueue.new(most_quanta: Int) -> ReadyQueue<R, P> {
  var queue = ReadyQueue<R, P> {
    most_quanta,
    first_rounds: List.filled(capacity, R.largest()),
    starts: List.filled(starts_at_once, Int.max_value()),
  }

  var first = Branch<R>()
  first.push(store(edit queue.leaves, Leaf()), 0, R.largest())
  queue.add_branch(0, first)
  queue
}

fn ReadyQueue.add_branch(edit self, place: Int, added: Branch<R>) {
  @order.insert(place, store(edit @branches, added))
  @first_rounds.insert(place, added.first_round())
  @sizes.insert(place, added.size())
  @starts.insert(place, 0)
}

// How many rounds pass before one in which a burst ends.
pub inline fn ReadyQueue.full_rounds(self) -> Int {
  var first = @first_rounds[0]
  if @order.size <= 4 {
    for place in 1..@order.size { first = min(first, @first_rounds[place]) }
    return first.int() - @round
  }

  for place in 0..@order.size by capacity {
    row = @first_rounds[place..place + capacity]
    for k in 0..capacity { first = min(first, row[k]) }
  }

  first.int() - @round
}

// The burst of the one entry in the queue.
pub inline fn ReadyQueue.only_burst(self) -> Int {
  parent = @branches[@order[@sizes.find(1) else panic("the queue has one entry")]]
  @leaves[parent.leaves[parent.child_for(1)]].first_burst()
}

// Goes to the start of this round or a later one. No burst may end before it.
pub inline fn ReadyQueue.advance(edit self, rounds: Int) {
  if not @additions.is_empty() { @finish_additions() }
  @round += rounds
  @cursor = Cursor {}
  if @leaves.size > spare_leaves + @size / sparse_leaf { @compact() }

  // The longest burst's last round has to stay below the largest R.
  if @round > R.largest().int() - 2 - @most_quanta { @rebase() }
}

// Moves the entries into as few leaves as it can, and frees the rest.
simd fn ReadyQueue.compact(edit self) {
  hint.no_inline()
  sparse = replace(edit self, ReadyQueue(@most_quanta))
  sparse.into_leaves(moved => @push_leaf(moved))
}

// Makes this round 0.
simd fn ReadyQueue.rebase(edit self) {
  leaf.rebase(edit @first_rounds, @round)
  for id in @order {
    edit parent = @branches[id]
    leaf.rebase(edit parent.first_rounds, @round)
    for child in parent.leaves[..parent.children] { @leaves[child].rebase(@round) }
  }

  @round = 0
}

// Passes on its entries in order, a leaf at a time, with their rounds counted from this one.
pub inline fn ReadyQueue.into_leaves(take self, add: fn(Leaf<R, P>)) {
  for id in @order {
    parent = @branches[id]
    for child in 0..Int(parent.children) {
      if parent.child_size(child) == 0 { continue }
      var moved = copy @leaves[parent.leaves[child]]
      moved.rebase(@round)
      add(moved)
    }
  }
}

// Adds such a leaf at the end of a queue that hasn't had a round yet.
pub inline fn ReadyQueue.push_leaf(edit self, added: Leaf<R, P>) {
  require @round == 0

  size = added.size()
  last = @branches[@order[@order.size - 1]]
  fits = last.child_size(last.children - 1) + size <= nearly_full
  if not fits and last.children == nearly_full { @add_branch(@order.size, Branch()) }

  place = @order.size - 1
  first_round = leaf.least(added.last_rounds)
  edit parent = @branches[@order[place]]
  if fits {
    child = Int(parent.children) - 1
    @leaves[parent.leaves[child]].append(added)
    parent.resize_child(child, size)
    parent.lower_first_round(child, first_round)
  } else {
    parent.push(store(edit @leaves, added), size, first_round)
  }

  @first_rounds[place] = min(@first_rounds[place], first_round)
  @sizes[place] = parent.size()
  @size += size
  @has_starts = false
}

inline fn ReadyQueue.count_starts(edit self) {
  var start = 0
  for place, size in @sizes {
    @starts[place] = start
    start += size
  }

  @has_starts = true
}

inline fn ReadyQueue.find_ending_branches(edit self, round: R) {
  @ending_places.clear()
  for first in 0..@order.size by capacity {
    row = @first_rounds[first..first + capacity]
    var ending = masks.bitmask_x64(k => row[k] == round)
    while ending != 0 {
      place = first + masks.first_set_bit(ending)
      ending = masks.clear_first_set_bit(ending)
      @branches[@order[place]].prefetch()
      @ending_places.push(place)
    }
  }
}

inline fn ReadyQueue.find_ending_leaves(edit self, round: R) {
  @visits.clear()
  for place in @ending_places {
    id = @order[place]
    parent = @branches[id]
    var ending = masks.bitmask_x64(k => parent.first_rounds[k] == round)
    while ending != 0 {
      child = masks.first_set_bit(ending)
      ending = masks.clear_first_set_bit(ending)
      @visits.push(Visit {
        place: u32(place),
        branch: id,
        leaf: parent.leaves[child],
        child: u32(child),
      })
    }
  }
}

// Removes the entries that end in this round, and puts them in order at the start of `endings`.
// Returns how many there are. This has to come before the round's new entries.
pub simd fn ReadyQueue.take_endings(edit self, edit endings: List<Ending>) -> Int {
  hint.no_inline()
  simd512.enable()
  round = R.from_int(@round)
  @find_ending_branches(round)
  if @ending_places.is_empty() { return 0 }

  @find_ending_leaves(round)
  for visit in @visits.first_items(lookahead) { @leaves[visit.leaf].prefetch() }

  var count = 0
  for at, visit in @visits {
    if @visits.get(at + lookahead) is some(later) { @leaves[later.leaf].prefetch() }
    if endings.size < count + capacity { endings.grow_by(capacity, Ending {}) }
    edit parent = @branches[visit.branch]
    edit visited = @leaves[visit.leaf]
    start = Int(parent.starts[visit.child])
    taken = visited.take_ending(round, (earlier, rank, slot) => {
      endings[count + earlier] = Ending {
        passed: start + rank - earlier,
        place: visit.place,
        leaf: visit.leaf,
        slot: u32(slot),
      }
    })

    parent.set_first_round(visit.child, leaf.least(visited.last_rounds))
    parent.resize_child(visit.child, -taken)
    count += taken
  }

  for place in @ending_places {
    parent = @branches[@order[place]]
    @first_rounds[place] = parent.first_round()
    @sizes[place] = parent.size()
  }

  @count_starts()
  for edit ending in endings[..count] {
    ending.passed += @starts[ending.place]
    ending.burst = @leaves[ending.leaf].burst(ending.slot)
  }

  @size -= count
  count
}

// Adds an entry at the back of the queue, at a time when `passed` of the entries that stay have had
// this round's turn. Its burst has `quanta` whole quanta before its last turn.
pub inline fn ReadyQueue.push_back(edit self, passed: Int, burst: Int, quanta: Int) {
  @additions.push(Addition { passed, last_round: @round + 1 + quanta, burst })
  @size += 1
  if @additions.size == max_additions { @finish_additions() }
}

// Moves the cursor to the branch that a new entry goes in, and returns its position there.
inline fn ReadyQueue.seek(self, edit cursor: Cursor, passed: Int) -> Int {
  while @starts[cursor.untouched] < passed {
    row = @starts[cursor.untouched..cursor.untouched + starts_at_once]
    cursor.untouched += masks.bitmask_x16(k => row[k] < passed).count_ones()
    cursor.place = cursor.untouched - 1
    cursor.start = @starts[cursor.place] + cursor.added
  }

  // It may be in the second half of a branch that has split.
  while passed + cursor.added - cursor.start > @sizes[cursor.place] {
    cursor.start += @sizes[cursor.place]
    cursor.place += 1
  }

  passed + cursor.added - cursor.start
}

// Counts the additions from `first` on in their branches, and notes where they go in the leaves.
// Stops at one whose leaf is full, and returns how far it got.
inline fn ReadyQueue.place_additions(edit self, first: Int) -> Int {
  var cursor = @cursor, at = first
  while at < @additions.size {
    offset = @seek(edit cursor, @additions[at].passed)
    edit parent = @branches[@order[cursor.place]]
    child = parent.child_for(u16(offset))
    edit added = @additions[at]
    added.leaf = parent.leaves[child]
    added.rank = u32(offset - parent.starts[child])
    if parent.child_size(child) == capacity { break }

    @leaves[added.leaf].prefetch_ranks()
    last_round = R.from_int(added.last_round)
    parent.resize_child(child, 1)
    parent.lower_first_round(child, last_round)
    @first_rounds[cursor.place] = min(@first_rounds[cursor.place], last_round)
    @sizes[cursor.place] += 1
    cursor.added += 1
    at += 1
  }

  @cursor = cursor
  at
}

simd fn ReadyQueue.finish_additions(edit self) {
  hint.no_inline()
  simd512.enable()
  if @cursor.added == 0 and not @has_starts { @count_starts() }
  @has_starts = false

  var done = 0
  loop {
    placed = @place_additions(done)
    for added in @additions[done..placed] {
      @leaves[added.leaf].insert(added.rank, R.from_int(added.last_round), P.from_int(added.burst))
    }

    if placed == @additions.size { break }
    branches = @order.size
    @make_room(@cursor.place, @additions[placed].passed + @cursor.added - @cursor.start)
    @cursor.untouched += @order.size - branches
    done = placed
  }

  @additions.clear()
}

// A queue that fits in the cache is quicker to change an entry at a time, by the next two. A round
// uses either them, or `take_endings` and `push_back`.

// Removes the next entry that ends in this round, and returns its position and its burst.
pub simd fn ReadyQueue.take_next_ending(edit self) -> (Int, Int)? {
  hint.no_inline()
  simd512.enable()
  round = R.from_int(@round)
  var place = 0, start = 0
  while @first_rounds[place] != round {
    start += @sizes[place]
    place += 1
    if place == @sizes.size { return none }
  }

  edit parent = @branches[@order[place]]
  child = masks.first_set_bit(masks.bitmask_x64(k => parent.first_rounds[k] == round))
  edit visited = @leaves[parent.leaves[child]]
  (rank, burst) = visited.take_first_ending(round)
  position = start + parent.starts[child] + rank

  // The other children's first round doesn't have to wait for the leaf's.
  parent.set_first_round(child, R.largest())
  first_round = leaf.least(visited.last_rounds)
  @first_rounds[place] = min(parent.first_round(), first_round)
  parent.set_first_round(child, first_round)
  parent.resize_child(child, -1)
  @sizes[place] -= 1
  @size -= 1
  @has_starts = false
  (position, burst)
}

// Adds an entry behind `position` others, which are those that have had this round's turn.
pub simd fn ReadyQueue.insert(edit self, position: Int, burst: Int, quanta: Int) {
  hint.no_inline()
  simd512.enable()
  last_round = R.from_int(@round + 1 + quanta)
  var place = 0, offset = position
  loop {
    while offset > @sizes[place] {
      offset -= @sizes[place]
      place += 1
    }

    edit parent = @branches[@order[place]]
    child = parent.child_for(u16(offset))
    if parent.child_size(child) == capacity {
      @make_room(place, offset)
      continue
    }

    @leaves[parent.leaves[child]].insert(
      offset - parent.starts[child],
      last_round,
      P.from_int(burst),
    )
    parent.resize_child(child, 1)
    parent.lower_first_round(child, last_round)
    break
  }

  @first_rounds[place] = min(@first_rounds[place], last_round)
  @sizes[place] += 1
  @size += 1
  @has_starts = false
}

// When many jobs arrive in one round, a node fills at the cursor, which then moves on. So a node is
// split there, to leave it nearly full.
fn split_point(cursor: Int) -> Int { cursor.clamp(capacity / 2, nearly_full) }

// Splits the full leaf at `offset` in the branch at `place`, or first the branch if that's full
// too.
simd fn ReadyQueue.make_room(edit self, place: Int, offset: Int) {
  hint.no_inline()
  edit parent = @branches[@order[place]]
  child = parent.child_for(u16(offset))
  if parent.children == max_children { return @split_branch(place, split_point(child)) }

  kept = split_point(offset - parent.starts[child])
  edit full = @leaves[parent.leaves[child]]
  rest = full.split_off(kept)
  parent.set_first_round(child, leaf.least(full.last_rounds))
  parent.split_child(child, kept, store(edit @leaves, rest))
  parent.set_first_round(child + 1, leaf.least(rest.last_rounds))
}

fn ReadyQueue.split_branch(edit self, place: Int, kept_children: Int) {
  full = copy @branches[@order[place]]
  kept = full.filter(child => child < kept_children)
  @branches[@order[place]] = kept
  @first_rounds[place] = kept.first_round()
  @sizes[place] = kept.size()
  @add_branch(place + 1, full.filter(child => child >= kept_children))
}
