// The list of a ready queue's branches, with each one's size and its first round to end a burst.
// There may be thousands, so each group of 64 has a summary, which is only made when it's needed.
import masks
import ./leaf { capacity }
import ./width { Width }

data Group<R: Width> {
  starts: [u32; capacity] = [0; capacity],  // how many of its entries come before each branch
  size: u32 = 0,
  first_round: R,
  is_stale: Bool = true,
}

// A group or a branch, and how many entries come before it. A search goes on from there.
pub data Cursor { index: Int = 0, start: Int = 0 }

pub type Trunk<R: Width> {
  pub readonly ids: List<u32> = [],
  sizes: List<u16> = [],
  first_rounds: List<R>,  // padded with the largest round, to be read a group at a time
  groups: List<Group<R>> = [],
}

pub fn Trunk.new() -> Trunk<R> { Trunk { first_rounds: List.filled(capacity, R.largest()) } }

pub fn Trunk.insert(edit self, place: Int, id: u32, size: u16, first_round: R) {
  @ids.insert(place, id)
  @sizes.insert(place, size)
  @first_rounds.insert(place, first_round)
  @groups.grow_to(@ids.size.ceil_div(capacity), Group { first_round })
  for edit group in @groups[place / capacity..] { group.is_stale = true }
}

pub inline fn Trunk.set(edit self, place: Int, size: u16, first_round: R) {
  @sizes[place] = size
  @first_rounds[place] = first_round
  @groups[place / capacity].is_stale = true
}

// Counts `added` more entries in a branch, of which the first to end does so in `first_round`.
pub inline fn Trunk.grow(edit self, place: Int, added: u16, first_round: R) {
  @set(place, @sizes[place] + added, min(@first_rounds[place], first_round))
}

pub inline fn Trunk.rebase(edit self, origin: Int) {
  leaf.rebase(edit @first_rounds, origin)
  for edit group in @groups { group.is_stale = true }
}

inline fn Trunk.first_round_of(self, group: Int) -> R {
  if not @groups[group].is_stale { return @groups[group].first_round }

  row = @first_rounds[group * capacity..(group + 1) * capacity]
  var found = R.largest()
  for k in 0..capacity { found = min(found, row[k]) }
  found
}

pub inline fn Trunk.first_round(self) -> R {
  var found = @first_rounds[0]
  if @ids.size <= 4 {
    for place in 1..@ids.size { found = min(found, @first_rounds[place]) }
  } else {
    for group in 0..@groups.size { found = min(found, @first_round_of(group)) }
  }

  found
}

// The first branch that has an entry.
pub inline fn Trunk.first_in_use(self) -> Int? { @sizes.find_where(size => size > 0) }

// The first branch in which a burst ends in `round`.
pub inline fn Trunk.first_ending(self, round: R) -> Cursor? {
  var start = 0
  for place, size in @sizes {
    if @first_rounds[place] == round { return Cursor { index: place, start } }
    start += size
  }

  none
}

// Moves on to the branch that a new entry at `position` goes in.
pub inline fn Trunk.seek(self, edit branch: Cursor, position: Int) {
  while position - branch.start > @sizes[branch.index] {
    branch.start += @sizes[branch.index]
    branch.index += 1
  }
}

// Passes on the place of each branch in which a burst ends in `round`.
pub inline fn Trunk.each_ending(self, round: R, found: fn(Int)) {
  for index, group in @groups {
    if not group.is_stale and group.first_round != round { continue }
    first = index * capacity
    row = @first_rounds[first..first + capacity]
    var ending = masks.bitmask_x64(k => row[k] == round)
    while ending != 0 {
      found(first + masks.first_set_bit(ending))
      ending = masks.clear_first_set_bit(ending)
    }
  }
}

// The last two functions need this to follow any change.
pub simd fn Trunk.summarize(edit self) {
  for index in 0..@groups.size {
    if not @groups[index].is_stale { continue }
    first_round = @first_round_of(index)
    edit group = @groups[index]
    sizes = @sizes[index * capacity..].first_items(capacity)
    var start: u32 = 0
    for k, size in sizes {
      group.starts[k] = start
      start += size
    }

    for k in sizes.size..capacity { group.starts[k] = start }
    (group.size, group.first_round, group.is_stale) = (start, first_round, false)
  }
}

// How many entries come before a branch.
pub inline fn Trunk.start_of(self, edit group: Cursor, place: Int) -> Int {
  while group.index < place / capacity {
    group.start += @groups[group.index].size
    group.index += 1
  }

  group.start + @groups[group.index].starts[place % capacity]
}

// The branch that a new entry at `position` goes in.
pub inline fn Trunk.branch_for(self, edit group: Cursor, position: Int) -> Cursor {
  while position - group.start > @groups[group.index].size {
    group.start += @groups[group.index].size
    group.index += 1
  }

  starts = @groups[group.index].starts
  offset = u32(position - group.start)
  var before = 0
  for first in 0..capacity by 16 {
    before += masks.bitmask_x16(k => starts[first + k] < offset).count_ones()
  }

  index = max(before - 1, 0)
  Cursor { index: group.index * capacity + index, start: group.start + starts[index] }
}
