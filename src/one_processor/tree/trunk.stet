// The list of a ready queue's branches, with each one's size and its first round to end a burst.
// There may be thousands, so each group of 64 has a summary, which is only made when it's needed.
import masks
import ./leaf { capacity, rebased_round }
import ./proofs/bits
import ./width { Width }

data Group<R: Width> {
  starts: [u32; capacity] = [0; capacity],  // how many of its entries come before each branch
  size: u32 = 0,
  first_round: R,
  is_stale: Bool = true,
}

// A group or a branch, and how many entries come before it. A search goes on from there.
pub data Cursor { index: Int = 0, start: Int = 0 }

// At a boundary, a position belongs to the earlier side.
pub spec fn Cursor.is_before(self, position: Int) -> Bool {
  @start < position or (@index == 0 and position == 0)
}

spec data Counts { starts: List<Int> }

pub type Trunk<R: Width> {
  pub readonly ids: List<u32> = [],
  sizes: List<u16> = [],
  // padded with the largest round, to be read a group at a time
  pub readonly first_rounds: List<R>,
  groups: List<Group<R>> = [],
  counted: ProofOnly<Counts> = proof_only(Counts { starts: [0] }),
}
  claim @sizes.size == @ids.size
    and @counted.starts.size == @ids.size + 1
    and @counted.starts[0] == 0
  claim every place, size in @sizes { @counted.starts[place + 1] == @counted.starts[place] + size }
  claim every later in 0..@counted.starts.size {
    every sooner in 0..later { @counted.starts[sooner] <= @counted.starts[later] }
  }
  claim @first_rounds.size == @ids.size + capacity
  claim every place in @ids.size..@first_rounds.size { @first_rounds[place] == R.largest() }
  claim (@groups.size - 1) * capacity < @ids.size <= @groups.size * capacity
  claim every index, group in @groups {
    group.is_stale
      or (group.has_starts(index * capacity, @counted.starts)
        and is_least(group.first_round, index * capacity, @first_rounds))
  }

// How many entries come before each branch, and then how many there are in all.
pub inline spec fn Trunk.starts(self) -> [Int] { @counted.starts }

// Keeps the starts up to `place`, and follows them with those from `from` on, changed by `change`.
spec fn Counts.moved(self, place: Int, from: Int, change: Int) -> Counts {
  require 0 <= place <= from <= @starts.size, place < @starts.size

  Counts { starts: @starts[..place + 1] + @starts[from..].map(start => start + change) }
}

// How many entries come before a place, which may be past the last branch.
spec fn start_at(starts: [Int], place: Int) -> Int {
  if starts.size == 0 { 0 } else { starts[min(max(place, 0), starts.size - 1)] }
}

spec fn Group.has_starts(self, first: Int, starts: [Int]) -> Bool {
  @size == start_at(starts, first + capacity) - start_at(starts, first)
    and every k, start in @starts {
      start == start_at(starts, first + k) - start_at(starts, first)
    }
}

// Whether `round` is the least in the group that begins at `first`.
spec fn is_least<R: Width>(round: R, first: Int, rounds: [R]) -> Bool {
  0 <= first <= rounds.size - capacity
    and (every place in first..first + capacity { round <= rounds[place] })
    and any place in first..first + capacity { round == rounds[place] }
}

pub spec fn Trunk.is_summarized(self) -> Bool {
  every group in @groups { not group.is_stale }
}

// Whether no burst ends before `round`.
pub spec fn Trunk.is_clear_before(self, round: Int) -> Bool {
  every first in @first_rounds { first.int() >= round }
}

// Whether it has the same branches as `other`, and only the one at `place` may differ.
pub spec fn Trunk.is_like(self, other: Trunk<R>, place: Int, size: Int, first_round: R) -> Bool {
  0 <= place < @ids.size
    and @ids == other.ids
    and @first_rounds == other.first_rounds.with_item_at(place, first_round)
    and every at, start in @starts() {
      change = size - (other.starts()[place + 1] - other.starts()[place])
      start == other.starts()[at] + if at > place { change } else { 0 }
    }
}

pub fn Trunk.new() -> Trunk<R> {
  claim result.ids.size == 0

  Trunk { first_rounds: List.filled(capacity, R.largest()) }
}

pub fn Trunk.insert(edit self, place: Int, id: u32, size: u16, first_round: R) {
  claim 0 <= place < @ids.size and @ids == (old @ids)[..place] + [id] + (old @ids)[place..]
  claim @first_rounds == (old @first_rounds)[..place] + [first_round] + (old @first_rounds)[place..]
  claim every at, start in @starts() {
    start == if at > place { (old self).starts()[at - 1] + size } else { (old self).starts()[at] }
  }

  @ids.insert(place, id)
  @counted = proof_only(@counted.moved(place, place, size))
  @sizes.insert(place, size)
  @first_rounds.insert(place, first_round)
  @groups.grow_to(@ids.size.ceil_div(capacity), Group { first_round })
  for edit group in @groups[place / capacity..] { group.is_stale = true }
}

pub inline fn Trunk.set(edit self, place: Int, size: u16, first_round: R) {
  claim @is_like(old self, place, size, first_round)

  spec change = size - (@sizes.get(place) else 0)
  @sizes[place] = size
  @counted = proof_only(@counted.moved(place, place + 1, change))
  @first_rounds[place] = first_round
  @groups[place / capacity].is_stale = true
}

// Counts `added` more entries in a branch, of which the first to end does so in `first_round`.
pub inline fn Trunk.grow(edit self, place: Int, added: u16, first_round: R) {
  claim 0 <= place < old @ids.size
    and @is_like(
      old self,
      place,
      (old self).starts()[place + 1] - (old self).starts()[place] + added,
      min((old @first_rounds)[place], first_round),
    )

  @set(place, @sizes[place] + added, min(@first_rounds[place], first_round))
}

pub inline fn Trunk.rebase(edit self, origin: Int) {
  claim every place, round in @first_rounds {
    round.int() == rebased_round((old @first_rounds)[place], origin)
  }

  leaf.rebase(edit @first_rounds, origin)
  for edit group in @groups { group.is_stale = true }
}

inline fn Trunk.first_round_of(self, group: Int) -> R {
  claim is_least(result, group * capacity, @first_rounds)

  if not @groups[group].is_stale { return @groups[group].first_round }

  row = @first_rounds[group * capacity..(group + 1) * capacity]
  var found = R.largest()
  for k in 0..capacity {
    invariant if k == 0 {
      found == R.largest()
    } else {
      any at in 0..k { row[at] == found }
    }

    found = min(found, row[k])
  }

  found
}

pub inline fn Trunk.first_round(self) -> R {
  claim @is_clear_before(result.int())

  var found = @first_rounds[0]
  if @ids.size <= 4 {
    for place in 1..@ids.size { found = min(found, @first_rounds[place]) }
  } else {
    for group in 0..@groups.size {
      invariant every place in 0..group * capacity { found <= @first_rounds[place] }

      found = min(found, @first_round_of(group))
    }
  }

  found
}

pub spec fn Trunk.has_branch(self, branch: Cursor) -> Bool {
  0 <= branch.index < @ids.size and branch.start == @starts()[branch.index]
}

pub spec fn Trunk.has_group(self, group: Cursor) -> Bool {
  0 <= group.index * capacity < @ids.size and group.start == @starts()[group.index * capacity]
}

// The first branch that has an entry.
pub inline fn Trunk.first_in_use(self) -> Int? {
  claim if result is some(place) {
    0 <= place < @ids.size and @starts()[place] == 0 and @starts()[place + 1] > 0
  }

  found = @sizes.find_where(size => size > 0)
  found
}

// The first branch in which a burst ends in `round`.
pub inline fn Trunk.first_ending(self, round: R) -> Cursor? {
  claim if result is some(branch) { @has_branch(branch) and @first_rounds[branch.index] == round }
  claim every place in 0..(result?.index else @ids.size) { @first_rounds[place] != round }

  var start = 0
  for place, size in @sizes {
    if @first_rounds[place] == round { return Cursor { index: place, start } }
    start += size
  }

  none
}

// Moves on to the branch that a new entry at `position` goes in.
pub inline fn Trunk.seek(self, edit branch: Cursor, position: Int) {
  proved require @has_branch(branch) and branch.start <= position <= @starts()[@ids.size]
  claim @has_branch(branch) and branch.start <= position <= @starts()[branch.index + 1]

  while position - branch.start > @sizes[branch.index] {
    branch.start += @sizes[branch.index]
    branch.index += 1
  }
}

// Whether these are, in order, the places before `end` of the branches that end a burst in `round`.
pub spec fn Trunk.are_endings(self, places: [Int], round: R, end: Int) -> Bool {
  (every place in places {
    0 <= place < min(end, @ids.size) and @first_rounds[place] == round
  })
    and (every place in 0..min(end, @ids.size) {
      @first_rounds[place] != round or places.has(place)
    })
    and every later in 0..places.size {
      every sooner in 0..later { places[sooner] < places[later] }
    }
}

// Lists the place of each branch in which a burst ends in `round`.
pub inline fn Trunk.find_endings(self, round: R, edit places: List<Int>) {
  proved require @is_clear_before(round.int()) and round != R.largest()
  claim @are_endings(places, round, @ids.size)

  places.clear()
  for index, group in @groups {
    if not group.is_stale and group.first_round != round { continue }
    first = index * capacity
    row = @first_rounds[first..first + capacity]
    var ending = masks.bitmask_x64(k => row[k] == round)
    spec var done = 0
    while ending != 0 {
      invariant 0 <= done <= capacity and @are_endings(places, round, first + done)
      invariant every bit in 0..capacity {
        has_bit(ending, bit) == (bit >= done and @first_rounds[first + bit] == round)
      }

      next = masks.first_set_bit(ending)
      places.push(first + next)
      ending = masks.clear_first_set_bit(ending)
      spec done = next + 1
    }
  }
}

// The last two functions need this to follow any change.
pub simd fn Trunk.summarize(edit self) {
  claim @is_summarized()

  for index in 0..@groups.size {
    invariant every done in 0..index { not @groups[done].is_stale }

    if not @groups[index].is_stale { continue }
    first_round = @first_round_of(index)
    edit group = @groups[index]
    sizes = @sizes[index * capacity..].first_items(capacity)
    var start: u32 = 0
    spec first = index * capacity
    for k, size in sizes {
      invariant start == @starts()[first + k] - @starts()[first]
      invariant every done in 0..k {
        group.starts[done] == @starts()[first + done] - @starts()[first]
      }

      group.starts[k] = start
      start += size
    }

    for k in sizes.size..capacity { group.starts[k] = start }
    (group.size, group.first_round, group.is_stale) = (start, first_round, false)
  }
}

// How many entries come before a branch.
pub inline fn Trunk.start_of(self, edit group: Cursor, place: Int) -> Int {
  proved require @is_summarized()
    and @has_group(group)
    and group.index * capacity <= place < @ids.size
  claim result == @starts()[place] and @has_group(group) and group.index * capacity <= place

  while group.index < place / capacity {
    invariant @has_group(group) and group.index * capacity <= place

    group.start += @groups[group.index].size
    group.index += 1
  }

  group.start + @groups[group.index].starts[place % capacity]
}

// The branch that a new entry at `position` goes in.
pub inline fn Trunk.branch_for(self, edit group: Cursor, position: Int) -> Cursor {
  proved require @is_summarized() and @has_group(group) and group.is_before(position)
  proved require position <= @starts()[@ids.size]
  claim @has_group(group) and group.is_before(position)
  claim @has_branch(result)
    and result.is_before(position)
    and position <= @starts()[result.index + 1]

  while position - group.start > @groups[group.index].size {
    group.start += @groups[group.index].size
    group.index += 1
  }

  starts = @groups[group.index].starts
  offset = u32(position - group.start)
  var before = 0
  prove every later in 0..capacity {
    every sooner in 0..later { starts[sooner] <= starts[later] }
  }

  for part in 0..capacity / 16 {
    invariant 0 <= before <= 16 * part
    invariant every k in 0..16 * part { (starts[k] < offset) == (k < before) }

    earlier = u64(masks.bitmask_x16(k => starts[16 * part + k] < offset))

    before += earlier.count_ones()
  }

  index = max(before - 1, 0)
  Cursor { index: group.index * capacity + index, start: group.start + starts[index] }
}
