// A ready queue that can go through any number of turns in one step.
//
// Its entries stay where they are, in a row, and a cursor goes along them once in each round. An
// entry doesn't store what it has left, but the round in which its burst ends. So adding to `round`
// takes that many quanta from every entry at once.
//
// The row is a tree of three levels: a list of branches, their leaves, and the leaves' entries. A
// new entry's first turn is in the next round, so the bursts that end in this one are known as it
// begins. They're taken out together, a level at a time, which has their cache misses overlap.
import masks
import ./branch { Branch, max_children }
import ./leaf { Leaf, capacity }
import ./width { Width }

// The cursor comes after `offset` entries, counted from the start of the branch at `place` in the
// list. The offset may reach into later branches.
data Cursor { place: Int = 0, offset: Int = 0 }

// An entry whose burst ends in this round, after `turn` other turns. The turns are counted from
// where the cursor was when it was taken out.
pub type Ending { pub turn: Int = 0, pub burst: Int = 0, cursor: Cursor = Cursor {} }

// A branch or a leaf that has such entries, and the turn of its first entry.
data BranchVisit { place: Int, turn: Int }
data LeafVisit { place: Int, branch: u32, leaf: u32, child: Int, turn: Int }

// How many leaves ahead are loaded into the cache.
const lookahead = 8

pub type ReadyQueue<R: Width, P: Width> {
  pub readonly size: Int = 0,
  round: Int = 0,
  last_safe_round: Int,   // After this, the longest burst's last round might not fit in an R.
  branches_at_once: Int,  // This bounds the memory for a round in which many bursts end.
  cursor: Cursor = Cursor {},
  has_split: Bool = false,    // A branch has split, so the endings' cursors are out of date.
  has_emptied: Bool = false,  // A branch has been empty in this round.

  // The list of branches. The last two have `capacity` more items, which stand for empty ones.
  order: List<u32> = [],
  first_rounds: List<R>,
  sizes: List<u16>,

  branches: Pool<Branch<R>>,
  leaves: Pool<Leaf<R, P>>,
  branch_visits: List<BranchVisit> = [],
  leaf_visits: List<LeafVisit> = [],
}

type Pool<T: Plain> { items: List<T> = [], unused: List<u32> = [] }

fn Pool.add(edit self, item: T) -> u32 {
  if @unused.pop() is some(id) {
    @items[id] = item
    return id
  }

  @items.push(item)
  u32(@items.size - 1)
}

// No burst may have more than `most_quanta` whole quanta before its last turn.
pub fn ReadyQueue.new(most_quanta: Int, branches_at_once: Int = 256) -> ReadyQueue<R, P> {
  var queue = ReadyQueue<R, P> {
    last_safe_round: R.largest().int() - 2 - most_quanta,
    branches_at_once,
    first_rounds: List.filled(capacity, R.largest()),
    sizes: List.filled(capacity, u16(0)),
    branches: Pool {},
    leaves: Pool {},
  }

  var first = Branch<R>()
  first.push(queue.leaves.add(Leaf()), 0, R.largest())
  queue.add_branch(0, first)
  queue
}

fn ReadyQueue.add_branch(edit self, place: Int, added: Branch<R>) {
  @order.insert(place, @branches.add(added))
  @first_rounds.insert(place, added.first_round())
  @sizes.insert(place, added.size())
}

// How many rounds pass before one in which a burst ends. The cursor has to be at the start.
pub inline fn ReadyQueue.full_rounds(self) -> Int {
  var first = R.largest()
  for place in 0..@order.size by capacity {
    row = @first_rounds[place..place + capacity]
    for k in 0..capacity { first = min(first, row[k]) }
  }

  first.int() - @round
}

// The burst of the one entry in the queue.
pub inline fn ReadyQueue.only_burst(self) -> Int {
  parent = @branches.items[@order[0]]
  @leaves.items[parent.leaves[parent.child_for(1)]].first_burst()
}

// Goes to the start of this round or a later one. No burst may end before it.
pub inline fn ReadyQueue.advance(edit self, rounds: Int) {
  @round += rounds
  @cursor = Cursor {}
  if @has_emptied { @drop_empty_branches() }
  if @round > @last_safe_round { @rebase() }
}

// The list always keeps one branch, for new entries to go in.
fn ReadyQueue.drop_empty_branches(edit self) {
  @has_emptied = false
  var kept = 0
  for place in 0..@order.size {
    id = @order[place]
    if @sizes[place] > 0 or (kept == 0 and place == @order.size - 1) {
      (@order[kept], @first_rounds[kept], @sizes[kept]) = (id, @first_rounds[place], @sizes[place])
      kept += 1
    } else {
      @leaves.unused.extend(@branches.items[id].leaves[..@branches.items[id].children])
      @branches.unused.push(id)
    }
  }

  @first_rounds.remove_range(kept, @order.size)
  @sizes.remove_range(kept, @order.size)
  @order.truncate(kept)
}

// Makes this round 0.
simd fn ReadyQueue.rebase(edit self) {
  leaf.rebase(edit @first_rounds, @round)
  for id in @order {
    edit parent = @branches.items[id]
    leaf.rebase(edit parent.first_rounds, @round)
    for child in parent.leaves[..parent.children] { @leaves.items[child].rebase(@round) }
  }

  @round = 0
}

// How many entries are in the `count` branches from `place` on.
inline fn ReadyQueue.entries_in(self, place: Int, count: u8) -> Int {
  row = @sizes[place..place + capacity]
  var entries: u32 = 0
  for k in 0..capacity {
    entries +%= if u16(k) < u16(count) { u32(row[k]) } else { 0 }
  }

  entries
}

// Returns whether it got to the end of the list.
inline fn ReadyQueue.find_ending_branches(edit self, round: R) -> Bool {
  @branch_visits.clear()
  var place = @cursor.place, turn = -@cursor.offset
  while place < @order.size and @branch_visits.size < @branches_at_once {
    row = @first_rounds[place..place + capacity]
    passed = masks.first_set_bit(masks.bitmask_x64(k => row[k] == round))
    if passed > 0 { turn += @entries_in(place, u8(passed)) }
    place += passed
    if passed < capacity {
      @branch_visits.push(BranchVisit { place, turn })
      turn += @sizes[place]
      place += 1
    }
  }

  place >= @order.size
}

inline fn ReadyQueue.find_ending_leaves(edit self, round: R) {
  @leaf_visits.clear()
  for visit in @branch_visits {
    id = @order[visit.place]
    parent = @branches.items[id]
    var ending = masks.bitmask_x64(k => parent.first_rounds[k] == round)
    while ending != 0 {
      child = masks.first_set_bit(ending)
      ending = masks.clear_first_set_bit(ending)
      turn = visit.turn + parent.starts[child]
      @leaf_visits.push(LeafVisit {
        place: visit.place,
        branch: id,
        leaf: parent.leaves[child],
        child,
        turn,
      })
    }
  }
}

pub data Taken { count: Int, is_last_of_round: Bool }

// Removes the next entries that end in this round, and puts them in order at the start of
// `endings`.
pub inline fn ReadyQueue.take_endings(edit self, edit endings: List<Ending>) -> Taken {
  round = R.from_int(@round)
  is_last_of_round = @find_ending_branches(round)
  @find_ending_leaves(round)
  for visit in @leaf_visits.first_items(lookahead) { @leaves.items[visit.leaf].prefetch() }

  var count = 0
  for at, visit in @leaf_visits {
    if @leaf_visits.get(at + lookahead) is some(later) { @leaves.items[later.leaf].prefetch() }
    if endings.size < count + capacity { endings.grow_by(capacity, Ending {}) }
    edit parent = @branches.items[visit.branch]
    edit visited = @leaves.items[visit.leaf]
    start = Int(parent.starts[visit.child])
    taken = visited.take_ending(round, (earlier, rank, burst) => {
      cursor = Cursor { place: visit.place, offset: start + rank - earlier }
      endings[count + earlier] = Ending { turn: visit.turn + rank, burst, cursor }
    })

    parent.first_rounds[visit.child] = leaf.least(visited.last_rounds)
    parent.resize_child(visit.child, -taken)
    count += taken
  }

  for visit in @branch_visits {
    parent = @branches.items[@order[visit.place]]
    @first_rounds[visit.place] = parent.first_round()
    @sizes[visit.place] = parent.size()
    if parent.size() == 0 { @has_emptied = true }
  }

  @size -= count
  @has_split = false
  Taken { count, is_last_of_round }
}

// Moves the cursor past `turns` entries, which brings it to where `ending` was.
pub inline fn ReadyQueue.pass_to(edit self, ending: Ending, turns: Int) {
  // Going straight to its branch saves adding up the sizes of those in between.
  can_jump = (ending.cursor.place > @cursor.place) & (not @has_split)
  @cursor.offset = if can_jump { ending.cursor.offset } else { @cursor.offset + turns }
  @cursor.place = if can_jump { ending.cursor.place } else { @cursor.place }
}

// Moves the cursor past `turns` entries, and adds one behind it, which is the back of the queue.
// Its burst has `quanta` whole quanta before its last turn.
pub inline fn ReadyQueue.pass_and_push(edit self, turns: Int, burst: Int, quanta: Int) {
  last_round = R.from_int(@round + 1 + quanta)
  @cursor.offset += turns
  loop {
    if @cursor.offset > @sizes[@cursor.place] { @find_cursor_branch() }
    edit parent = @branches.items[@order[@cursor.place]]
    child = parent.child_for(u16(@cursor.offset))
    if parent.child_size(child) == capacity {
      @make_room(child)
      continue
    }

    rank = @cursor.offset - parent.starts[child]
    @leaves.items[parent.leaves[child]].insert(rank, last_round, P.from_int(burst))
    parent.resize_child(child, 1)
    parent.first_rounds[child] = min(parent.first_rounds[child], last_round)
    break
  }

  @first_rounds[@cursor.place] = min(@first_rounds[@cursor.place], last_round)
  @sizes[@cursor.place] += 1
  @cursor.offset += 1
  @size += 1
}

inline fn ReadyQueue.find_cursor_branch(edit self) {
  while @cursor.offset > capacity * capacity {
    entries = @entries_in(@cursor.place, capacity)
    if @cursor.offset <= entries { break }
    @cursor = Cursor { place: @cursor.place + capacity, offset: @cursor.offset - entries }
  }

  while @cursor.offset > @sizes[@cursor.place] {
    @cursor = Cursor { place: @cursor.place + 1, offset: @cursor.offset - @sizes[@cursor.place] }
  }
}

// Splits a full child of the cursor's branch, or else makes room in that branch for doing so.
simd fn ReadyQueue.make_room(edit self, child: Int) {
  edit parent = @branches.items[@order[@cursor.place]]
  if parent.children == max_children { return @make_room_for_child() }

  kept = capacity / 2
  edit full = @leaves.items[parent.leaves[child]]
  rest = full.split_off(kept)
  parent.first_rounds[child] = leaf.least(full.last_rounds)
  parent.split_child(child, kept, @leaves.add(rest))
  parent.first_rounds[child + 1] = leaf.least(rest.last_rounds)
}

// Drops the empty leaves of the cursor's branch, or splits it if there are none.
fn ReadyQueue.make_room_for_child(edit self) {
  place = @cursor.place
  id = @order[place]
  full = copy @branches.items[id]
  var kept = full.filter(child => full.child_size(child) > 0)
  for child in 0..max_children {
    if full.child_size(child) == 0 { @leaves.unused.push(full.leaves[child]) }
  }

  if kept.children == max_children {
    kept = full.filter(child => child < capacity / 2)
    @add_branch(place + 1, full.filter(child => child >= capacity / 2))
    @first_rounds[place] = kept.first_round()
    @sizes[place] = kept.size()
    @has_split = true
  }

  @branches.items[id] = kept
}
