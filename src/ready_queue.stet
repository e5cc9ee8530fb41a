// A ready queue that can go through any number of turns in one step.
//
// Its entries stay where they are, in a row, and have their turns from left to right in each round.
// An entry doesn't store what it has left, but the round in which its burst ends. So adding to
// `round` takes that many quanta from every entry at once.
//
// The row is a tree of three levels: a list of branches, their leaves, and the leaves' entries. A
// new entry's first turn is in the next round, so the bursts that end in this one are known as it
// begins, and new entries can wait until it ends. Both are handled together, a level at a time,
// which has their cache misses overlap.
import hint
import masks
import cpu/simd512
import ./branch { Branch, max_children }
import ./leaf { Leaf, capacity }
import ./width { Width }

// An entry whose burst ends in this round, after `turn` other turns.
pub type Ending { pub turn: Int = 0, pub burst: Int = 0, leaf: u32 = 0, slot: u32 = 0 }

// A leaf that has such entries, and the turn of its first entry.
data Visit { branch: u32, leaf: u32, child: Int, turn: Int }

// A new entry, which goes behind `passed` of the entries that stay from this round.
data Addition { passed: Int, last_round: Int, burst: Int, leaf: u32 = 0, rank: u32 = 0 }

// Where the last new entry went, and how many there have been in this round. `start` counts the
// entries before the branch at `place`, and the branches from `untouched` on have no new ones.
data Cursor { place: Int = 0, start: Int = 0, untouched: Int = 1, added: Int = 0 }

const nearly_full = capacity - capacity / 8

const max_additions = 256

// How many leaves ahead are loaded into the cache.
const lookahead = 12

// How many branches' starts are searched at once.
const starts_at_once = 16

pub type ReadyQueue<R: Width, P: Width> {
  pub readonly size: Int = 0,
  round: Int = 0,
  last_safe_round: Int,  // After this, the longest burst's last round might not fit in an R.
  cursor: Cursor = Cursor {},
  has_emptied: Bool = false,  // A branch has been empty in this round.

  // The list of branches, with each one's first round to end a burst, and how many entries come
  // before it. Those two are padded with the largest number, to be read a row at a time.
  order: List<u32> = [],
  sizes: List<u16> = [],
  first_rounds: List<R>,
  starts: List<Int>,  // only up to date while a round's entries are taken out and added

  branches: Pool<Branch<R>> = Pool {},
  leaves: Pool<Leaf<R, P>> = Pool {},
  ending_places: List<Int> = [],
  visits: List<Visit> = [],
  additions: List<Addition> = [],
}

type Pool<T: Plain> { items: List<T> = [], unused: List<u32> = [] }

fn Pool.add(edit self, item: T) -> u32 {
  if @unused.pop() is some(id) {
    @items[id] = item
    return id
  }

  @items.push(item)
  u32(@items.size - 1)
}

// No burst may have more than `most_quanta` whole quanta before its last turn.
pub fn ReadyQueue.new(most_quanta: Int) -> ReadyQueue<R, P> {
  var queue = ReadyQueue<R, P> {
    last_safe_round: R.largest().int() - 2 - most_quanta,
    first_rounds: List.filled(capacity, R.largest()),
    starts: List.filled(starts_at_once, Int.max_value()),
  }

  var first = Branch<R>()
  first.push(queue.leaves.add(Leaf()), 0, R.largest())
  queue.add_branch(0, first)
  queue
}

fn ReadyQueue.add_branch(edit self, place: Int, added: Branch<R>) {
  @order.insert(place, @branches.add(added))
  @first_rounds.insert(place, added.first_round())
  @sizes.insert(place, added.size())
  @starts.insert(place, 0)
}

// How many rounds pass before one in which a burst ends.
pub inline fn ReadyQueue.full_rounds(self) -> Int {
  var first = R.largest()
  for place in 0..@order.size by capacity {
    row = @first_rounds[place..place + capacity]
    for k in 0..capacity { first = min(first, row[k]) }
  }

  first.int() - @round
}

// The burst of the one entry in the queue.
pub inline fn ReadyQueue.only_burst(self) -> Int {
  parent = @branches.items[@order[0]]
  @leaves.items[parent.leaves[parent.child_for(1)]].first_burst()
}

// Goes to the start of this round or a later one. No burst may end before it.
pub inline fn ReadyQueue.advance(edit self, rounds: Int) {
  if not @additions.is_empty() { @finish_additions() }
  @round += rounds
  @cursor = Cursor {}
  if @has_emptied { @drop_empty_branches() }
  if @round > @last_safe_round { @rebase() }
}

// The list always keeps one branch, for new entries to go in.
fn ReadyQueue.drop_empty_branches(edit self) {
  @has_emptied = false
  var kept = 0
  for place in 0..@order.size {
    id = @order[place]
    if @sizes[place] > 0 or (kept == 0 and place == @order.size - 1) {
      (@order[kept], @first_rounds[kept], @sizes[kept]) = (id, @first_rounds[place], @sizes[place])
      kept += 1
    } else {
      @leaves.unused.extend(@branches.items[id].leaves[..@branches.items[id].children])
      @branches.unused.push(id)
    }
  }

  @first_rounds.remove_range(kept, @order.size)
  @sizes.remove_range(kept, @order.size)
  @starts.remove_range(kept, @order.size)
  @order.truncate(kept)
}

// Makes this round 0.
simd fn ReadyQueue.rebase(edit self) {
  leaf.rebase(edit @first_rounds, @round)
  for id in @order {
    edit parent = @branches.items[id]
    leaf.rebase(edit parent.first_rounds, @round)
    for child in parent.leaves[..parent.children] { @leaves.items[child].rebase(@round) }
  }

  @round = 0
}

// Passes on its entries in order, a leaf at a time, with their rounds counted from this one.
pub inline fn ReadyQueue.into_leaves(take self, add: fn(Leaf<R, P>)) {
  for id in @order {
    parent = @branches.items[id]
    for child in 0..Int(parent.children) {
      if parent.child_size(child) == 0 { continue }
      var moved = copy @leaves.items[parent.leaves[child]]
      moved.rebase(@round)
      add(moved)
    }
  }
}

// Adds such a leaf at the end of a queue that hasn't had a round yet.
pub inline fn ReadyQueue.push_leaf(edit self, added: Leaf<R, P>) {
  require @round == 0

  if @branches.items[@order[@order.size - 1]].children == nearly_full {
    @add_branch(@order.size, Branch())
  }

  place = @order.size - 1
  edit parent = @branches.items[@order[place]]
  parent.push(@leaves.add(added), added.size(), leaf.least(added.last_rounds))
  @first_rounds[place] = parent.first_round()
  @sizes[place] = parent.size()
  @size += added.size()
}

inline fn ReadyQueue.count_starts(edit self) {
  var start = 0
  for place, size in @sizes {
    @starts[place] = start
    start += size
  }
}

inline fn ReadyQueue.find_ending_branches(edit self, round: R) {
  @ending_places.clear()
  for first in 0..@order.size by capacity {
    row = @first_rounds[first..first + capacity]
    var ending = masks.bitmask_x64(k => row[k] == round)
    while ending != 0 {
      place = first + masks.first_set_bit(ending)
      ending = masks.clear_first_set_bit(ending)
      @branches.items[@order[place]].prefetch()
      @ending_places.push(place)
    }
  }
}

inline fn ReadyQueue.find_ending_leaves(edit self, round: R) {
  @visits.clear()
  for place in @ending_places {
    id = @order[place]
    parent = @branches.items[id]
    var ending = masks.bitmask_x64(k => parent.first_rounds[k] == round)
    while ending != 0 {
      child = masks.first_set_bit(ending)
      ending = masks.clear_first_set_bit(ending)
      turn = @starts[place] + parent.starts[child]
      @visits.push(Visit { branch: id, leaf: parent.leaves[child], child, turn })
    }
  }
}

// Removes the entries that end in this round, and puts them in order at the start of `endings`.
// Returns how many there are. Each round has to begin with this.
pub simd fn ReadyQueue.take_endings(edit self, edit endings: List<Ending>) -> Int {
  hint.no_inline()
  simd512.enable()
  round = R.from_int(@round)
  @find_ending_branches(round)
  @count_starts()
  if @ending_places.is_empty() { return 0 }

  @find_ending_leaves(round)
  for visit in @visits.first_items(lookahead) { @leaves.items[visit.leaf].prefetch() }

  var count = 0
  for at, visit in @visits {
    if @visits.get(at + lookahead) is some(later) { @leaves.items[later.leaf].prefetch() }
    if endings.size < count + capacity { endings.grow_by(capacity, Ending {}) }
    edit visited = @leaves.items[visit.leaf]
    taken = visited.take_ending(round, (earlier, rank, slot) => {
      endings[count + earlier] = Ending {
        turn: visit.turn + rank,
        leaf: visit.leaf,
        slot: u32(slot),
      }
    })

    edit parent = @branches.items[visit.branch]
    parent.set_first_round(visit.child, leaf.least(visited.last_rounds))
    parent.resize_child(visit.child, -taken)
    count += taken
  }

  for place in @ending_places {
    parent = @branches.items[@order[place]]
    @first_rounds[place] = parent.first_round()
    @sizes[place] = parent.size()
    if parent.size() == 0 { @has_emptied = true }
  }

  for edit ending in endings[..count] {
    ending.burst = @leaves.items[ending.leaf].burst(ending.slot)
  }

  @count_starts()
  @size -= count
  count
}

// Adds an entry at the back of the queue, at a time when `passed` of the entries that stay have had
// this round's turn. Its burst has `quanta` whole quanta before its last turn.
pub inline fn ReadyQueue.push_back(edit self, passed: Int, burst: Int, quanta: Int) {
  @additions.push(Addition { passed, last_round: @round + 1 + quanta, burst })
  @size += 1
  if @additions.size == max_additions { @finish_additions() }
}

// Moves the cursor to the branch that a new entry goes in, and returns its position there.
inline fn ReadyQueue.seek(self, edit cursor: Cursor, passed: Int) -> Int {
  while @starts[cursor.untouched] < passed {
    row = @starts[cursor.untouched..cursor.untouched + starts_at_once]
    cursor.untouched += masks.bitmask_x16(k => row[k] < passed).count_ones()
    cursor.place = cursor.untouched - 1
    cursor.start = @starts[cursor.place] + cursor.added
  }

  // It may be in the second half of a branch that has split.
  while passed + cursor.added - cursor.start > @sizes[cursor.place] {
    cursor.start += @sizes[cursor.place]
    cursor.place += 1
  }

  passed + cursor.added - cursor.start
}

// Counts the additions from `first` on in their branches, and notes where they go in the leaves.
// Stops at one whose leaf is full, and returns how far it got.
inline fn ReadyQueue.place_additions(edit self, first: Int) -> Int {
  var cursor = @cursor, at = first
  while at < @additions.size {
    offset = @seek(edit cursor, @additions[at].passed)
    edit parent = @branches.items[@order[cursor.place]]
    child = parent.child_for(u16(offset))
    edit added = @additions[at]
    added.leaf = parent.leaves[child]
    added.rank = u32(offset - parent.starts[child])
    if parent.child_size(child) == capacity { break }

    @leaves.items[added.leaf].prefetch_ranks()
    last_round = R.from_int(added.last_round)
    parent.resize_child(child, 1)
    parent.lower_first_round(child, last_round)
    @first_rounds[cursor.place] = min(@first_rounds[cursor.place], last_round)
    @sizes[cursor.place] += 1
    cursor.added += 1
    at += 1
  }

  @cursor = cursor
  at
}

simd fn ReadyQueue.finish_additions(edit self) {
  hint.no_inline()
  simd512.enable()
  var done = 0
  loop {
    placed = @place_additions(done)
    for added in @additions[done..placed] {
      @leaves.items[added.leaf].insert(
        added.rank,
        R.from_int(added.last_round),
        P.from_int(added.burst),
      )
    }

    if placed == @additions.size { break }
    @make_room(@additions[placed].passed + @cursor.added - @cursor.start)
    done = placed
  }

  @additions.clear()
}

// When many jobs arrive in one round, a node fills at the cursor, which then moves on. So a node is
// split there, to leave it nearly full.
fn split_point(cursor: Int) -> Int { cursor.clamp(capacity / 2, nearly_full) }

// Splits the full leaf at `offset` in the cursor's branch, or else makes room there for doing so.
simd fn ReadyQueue.make_room(edit self, offset: Int) {
  hint.no_inline()
  edit parent = @branches.items[@order[@cursor.place]]
  child = parent.child_for(u16(offset))
  if parent.children == max_children { return @make_room_for_child(child) }

  kept = split_point(offset - parent.starts[child])
  edit full = @leaves.items[parent.leaves[child]]
  rest = full.split_off(kept)
  parent.set_first_round(child, leaf.least(full.last_rounds))
  parent.split_child(child, kept, @leaves.add(rest))
  parent.set_first_round(child + 1, leaf.least(rest.last_rounds))
}

// Drops the empty leaves of the cursor's branch, or splits it if there are none.
fn ReadyQueue.make_room_for_child(edit self, cursor_child: Int) {
  place = @cursor.place
  id = @order[place]
  full = copy @branches.items[id]
  var kept = full.filter(child => full.child_size(child) > 0)
  for child in 0..max_children {
    if full.child_size(child) == 0 { @leaves.unused.push(full.leaves[child]) }
  }

  if kept.children == max_children {
    kept = full.filter(child => child < split_point(cursor_child))
    @add_branch(place + 1, full.filter(child => child >= split_point(cursor_child)))
    @first_rounds[place] = kept.first_round()
    @sizes[place] = kept.size()
    @cursor.untouched += 1
  }

  @branches.items[id] = kept
}
