// Up to 64 consecutive entries of the ready queue. An entry stays in one slot and has its rank in
// the queue beside it, so adding or removing one takes a few vector instructions and moves nothing.
part proofs/leaf

import masks
import ./proofs/bits
import ./proofs/entry {
  Entry, endings_between, endings_differ, endings_in, rebased, stayers, staying, with_entry,
}
import ./width { Width }

pub const capacity = 64

const free: i8 = -1

// R is the type of a round, and P of a position in the records. A free slot has the largest round,
// which no entry does.
pub type Leaf<R: Width, P: Width> {
  last_rounds: [R; capacity],  // when each entry's burst ends
  ranks: [i8; capacity],
  bursts: [P; capacity],
  pub readonly entries: ProofOnly<List<Entry>> = proof_only([]),
  slots: ProofOnly<List<Int>> = proof_only([]),  // where each of those is
}
  claim @entries.size == @slots.size and @slots.size <= capacity
  claim every rank, slot in @slots { 0 <= slot < capacity and @ranks[slot] == rank }
  claim every rank, entry in @entries {
    entry.last_round == @last_rounds[@slots[rank]].int()
      and entry.last_round < R.largest().int()
      and entry.burst == @bursts[@slots[rank]].int()
  }
  claim every slot, rank in @ranks {
    if rank == free {
      @last_rounds[slot] == R.largest()
    } else {
      0 <= rank < @slots.size and @slots[rank] == slot
    }
  }

// An entry whose burst ends in this round, after the turns of `passed` entries that stay. The last
// three say where it was in the tree.
pub data Ending { passed: Int = 0, burst: Int = 0, place: u32 = 0, leaf: u32 = 0, slot: u32 = 0 }

pub fn Leaf.new() -> Leaf<R, P> {
  claim result.entries.size == 0

  Leaf {
    last_rounds: [R.largest(); capacity],
    ranks: [free; capacity],
    bursts: [P.largest(); capacity],
  }
}

pub inline fn least<R: Width>(rounds: [R; capacity]) -> R {
  claim rounds.has(result) and every round in rounds { result <= round }

  var found = R.largest()
  for k in 0..capacity {
    invariant if k == 0 {
      found == R.largest()
    } else {
      any at in 0..k { rounds[at] == found }
    }

    found = min(found, rounds[k])
  }

  found
}

// The first round in which one of its entries ends, or the largest if it has none.
pub inline fn Leaf.first_round(self) -> R {
  claim every entry in @entries { result.int() <= entry.last_round }
  claim result == R.largest() or any entry in @entries { result.int() == entry.last_round }

  least(@last_rounds)
}

pub spec fn rebased_round<R: Width>(round: R, origin: Int) -> Int {
  if round == R.largest() { round.int() } else { round.int() - origin }
}

// Counts the rounds from `origin`, which none of them is before.
pub inline fn rebase<R: Width>(edit rounds: [R], origin: Int) {
  claim every at, round in rounds { round.int() == rebased_round((old rounds)[at], origin) }

  for edit round in rounds {
    round = if round == R.largest() { round } else { R.from_int(round.int() - origin) }
  }
}

pub inline fn Leaf.rebase(edit self, origin: Int) {
  proved require origin >= 0
  claim @entries == rebased(old @entries, origin)

  rebase(edit @last_rounds, origin)
  @entries = proof_only(rebased(@entries, origin))
}

// Starts to load what `take_ending` looks at first.
pub inline fn Leaf.prefetch(self) {
  @last_rounds.prefetch(0)
  @last_rounds.prefetch(capacity / 2)
  @ranks.prefetch(0)
}

pub inline fn Leaf.size(self) -> Int {
  claim result == @entries.size

  used = masks.bitmask_x64(k => @ranks[k] >= 0)
  proof counts_ranks(@ranks, @slots, used, @slots.size)
  used.count_ones()
}

pub inline fn Leaf.prefetch_ranks(self) { @ranks.prefetch(0) }

// A slot's burst can still be read after `take_ending`, until the next `insert`.
pub inline fn Leaf.burst(self, slot: Int) -> Int {
  claim 0 <= slot < capacity and result == @slot_bursts()[slot]

  @bursts[slot].int()
}

pub inline fn Leaf.first_burst(self) -> Int {
  claim @entries.size > 0 and result == @entries[0].burst

  @bursts[masks.first_set_bit(masks.bitmask_x64(k => @ranks[k] == 0))].int()
}

// The leaf mustn't be full.
pub inline fn Leaf.insert(edit self, at: Int, last_round: R, burst: P) {
  spec entry = Entry { last_round: last_round.int(), burst: burst.int() }
  require last_round != R.largest()
  proved require 0 <= at <= @entries.size < capacity
  claim @entries == with_entry(old @entries, at, entry)

  rank = i8(at)
  slot = masks.first_set_bit(masks.bitmask_x64(k => @ranks[k] < 0))

  // Writes miss the cache one at a time, unless they're announced.
  @last_rounds.prefetch(slot)
  @bursts.prefetch(slot)
  @last_rounds[slot] = last_round
  @bursts[slot] = burst
  for k in 0..capacity {
    @ranks[k] = if i8(k) == i8(slot) { rank } else { @ranks[k] + i8(@ranks[k] >= rank) }
  }

  @slots = proof_only(@slots[..at] + [slot] + @slots[at..])
  @entries = proof_only(with_entry(@entries, at, entry))
}

// The entry that an ending was, given its place among its leaf's endings.
pub spec fn Leaf.had(self, round: Int, first: Ending, index: Int, ending: Ending) -> Bool {
  rank = ending.passed - first.passed + index
  ending.place == first.place
    and ending.leaf == first.leaf
    and 0 <= rank < @entries.size
    and @entries[rank].last_round == round
    and endings_in(@entries, round, rank) == index
    and ending.slot < capacity
    and @slot_bursts()[ending.slot] == @entries[rank].burst
}

pub spec fn Leaf.slot_bursts(self) -> [Int] {
  claim result.size == capacity

  @bursts[..].map(burst => burst.int())
}

// Removes the entries that end in `round`, puts them in order at the start of `endings`, and
// returns how many there were. Each is like `first`, with its own slot and the entries it passed.
pub inline fn Leaf.take_ending(edit self, round: R, first: Ending, edit endings: [Ending]) -> Int {
  proved require round != R.largest() and endings.size >= capacity
  claim result == endings_in(old @entries, round.int(), old @entries.size)
  claim @entries == staying(old @entries, round.int())
    and @slot_bursts() == (old self).slot_bursts()
  claim result <= capacity
    and every at in 0..result { (old self).had(round.int(), first, at, endings[at]) }

  ending = masks.bitmask_x64(k => @last_rounds[k] == round)
  var ranks = @ranks, unvisited = ending
  spec var gone = u64(0)
  while unvisited != 0 {
    invariant every k in 0..capacity {
      has_bit(gone, k) == (has_bit(ending, k) and not has_bit(unvisited, k))
        and (has_bit(ending, k) or not has_bit(unvisited, k))
    }

    invariant every k in 0..capacity {
      ranks[k]
        == if @ranks[k] == free or has_bit(gone, k) {
          Int(free)
        } else {
          @ranks[k] - marked(@slots, gone, @ranks[k])
        }
    }

    invariant every rank, slot in @slots {
      index = endings_in(@entries, round.int(), rank)
      if has_bit(gone, slot) { endings[index].is_like(first, rank - index, slot) }
    }

    slot = masks.first_set_bit(unvisited)
    unvisited = masks.clear_first_set_bit(unvisited)
    @bursts.prefetch(slot)
    rank = @ranks[slot]

    // Usually just one ends, and this needn't wait for the count.
    earlier = if masks.clear_first_set_bit(ending) == 0 {
      proof endings_between(@entries, round.int(), 0, rank)
      0
    } else {
      before = ending & masks.bitmask_x64(k => @ranks[k] < rank)
      proof counts_endings(self, round, before, rank)
      before.count_ones()
    }

    prove earlier == endings_in(@entries, round.int(), rank)
    proof endings_differ(@entries, round.int(), rank)
    endings[earlier] = Ending { ..first, passed: first.passed + rank - earlier, slot: u32(slot) }
    spec was_gone = gone
    spec gone = gone | (u64(1) <<% slot)
    proof set_bit_if(was_gone, slot, true)
    prove every count in 0..@slots.size + 1 {
      marked(@slots, gone, count) == marked(@slots, was_gone, count) + Int(count > rank)
    }

    for k in 0..capacity {
      ranks[k] = if @ranks[k] == rank {
        free
      } else if @ranks[k] > rank and ranks[k] >= 0 {
        ranks[k] - 1
      } else {
        ranks[k]
      }
    }
  }

  spec kept = stayers(@entries, round.int(), @entries.size)
  proof {
    counts_endings(self, round, ending, @slots.size)
    takes_endings(self, round, gone, first, endings)
  }

  @ranks = ranks
  for k in 0..capacity {
    @last_rounds[k] = if @last_rounds[k] == round { R.largest() } else { @last_rounds[k] }
  }

  @slots = proof_only(kept.map(rank => @slots[rank]))
  @entries = proof_only(staying(@entries, round.int()))
  ending.count_ones()
}

// Removes the first entry that ends in `round`, and returns its rank and its burst.
pub inline fn Leaf.take_first_ending(edit self, round: R) -> (Int, Int) {
  proved require round != R.largest()
  claim 0 <= result.0 < old @entries.size and @entries == (old @entries).without(result.0)
  claim (old @entries)[result.0] == Entry { last_round: round.int(), burst: result.1 }
  claim every rank in 0..result.0 { (old @entries)[rank].last_round != round.int() }

  var ending = masks.bitmask_x64(k => @last_rounds[k] == round)
  var slot = masks.first_set_bit(ending)
  while masks.clear_first_set_bit(ending) != 0 {
    // `ending` has every entry that ends before the one in `slot`.
    invariant slot == capacity or (0 <= slot < capacity and @last_rounds[slot] == round)
    invariant ending == 0 or slot == masks.first_set_bit(ending)
    invariant every k in 0..capacity {
      if @last_rounds[k] == round {
        slot < capacity and (has_bit(ending, k) or @ranks[k] >= @ranks[slot])
      } else {
        not has_bit(ending, k)
      }
    }

    rival = @ranks[slot]
    ending &= masks.bitmask_x64(k => @ranks[k] < rival)
    if ending != 0 { slot = masks.first_set_bit(ending) }
  }

  rank = @ranks[slot]
  freed = u16(slot)
  for k in 0..capacity {
    @last_rounds[k] = if u16(k) == freed { R.largest() } else { @last_rounds[k] }
  }

  for k in 0..capacity {
    @ranks[k] = if @ranks[k] == rank {
      free
    } else if @ranks[k] > rank {
      @ranks[k] - 1
    } else {
      @ranks[k]
    }
  }

  @slots = proof_only(@slots.without(rank))
  @entries = proof_only(@entries.without(rank))
  (rank, @bursts[slot].int())
}

// Adds the entries of `later` after its own, which have to leave room for them.
pub inline fn Leaf.append(edit self, later: Leaf<R, P>) {
  proved require @entries.size + later.entries.size <= capacity
  claim @entries == old @entries + later.entries

  first_rank = i8(@size())
  var free_slots = masks.bitmask_x64(k => @ranks[k] < 0)
  var moving = masks.bitmask_x64(k => later.ranks[k] >= 0)
  spec var moved_to = later.slots
  while moving != 0 {
    invariant moved_to.size == later.slots.size
    invariant every k in 0..capacity { not has_bit(moving, k) or later.ranks[k] >= 0 }
    invariant every rank, slot in later.slots {
      has_bit(moving, slot)
        or (0 <= moved_to[rank] < capacity
          and @ranks[moved_to[rank]] == first_rank + rank
          and @last_rounds[moved_to[rank]] == later.last_rounds[slot]
          and @bursts[moved_to[rank]] == later.bursts[slot])
    }

    invariant every k in 0..capacity {
      rank = @ranks[k] - first_rank
      if (old @ranks)[k] != free or has_bit(free_slots, k) {
        @ranks[k] == (old @ranks)[k]
          and @last_rounds[k] == (old @last_rounds)[k]
          and @bursts[k] == (old @bursts)[k]
          and has_bit(free_slots, k) == (@ranks[k] == free)
      } else {
        0 <= rank < moved_to.size and moved_to[rank] == k and not has_bit(moving, later.slots[rank])
      }
    }

    (from, to) = (masks.first_set_bit(moving), masks.first_set_bit(free_slots))
    @last_rounds[to] = later.last_rounds[from]
    @ranks[to] = first_rank + later.ranks[from]
    @bursts[to] = later.bursts[from]
    moving = masks.clear_first_set_bit(moving)
    free_slots = masks.clear_first_set_bit(free_slots)
    spec moved_to = moved_to.with_item_at(later.ranks[from], to)
  }

  @slots = proof_only(@slots + moved_to)
  @entries = proof_only(@entries + later.entries)
}

// Removes and returns the entries from rank `at` on.
pub inline fn Leaf.split_off(edit self, at: Int) -> Leaf<R, P> {
  require at >= 0
  proved require at <= @entries.size
  claim @entries == (old @entries)[..at] and result.entries == (old @entries)[at..]

  first_moved = i8(at)
  var rest = copy self
  for k in 0..capacity {
    rest.last_rounds[k] = if @ranks[k] >= first_moved { @last_rounds[k] } else { R.largest() }
  }

  for k in 0..capacity {
    @last_rounds[k] = if @ranks[k] >= first_moved { R.largest() } else { @last_rounds[k] }
  }

  for k in 0..capacity {
    rest.ranks[k] = if @ranks[k] >= first_moved { @ranks[k] - first_moved } else { free }
    @ranks[k] = if @ranks[k] >= first_moved { free } else { @ranks[k] }
  }

  (rest.slots, rest.entries) = (proof_only(@slots[at..]), proof_only(@entries[at..]))
  (@slots, @entries) = (proof_only(@slots[..at]), proof_only(@entries[..at]))
  rest
}
