// Up to 64 consecutive entries of the ready queue. An entry stays in one slot and has its rank in
// the queue beside it, so adding or removing one takes a few vector instructions and moves nothing.
import masks
import ./width { Width }

pub const capacity = 64

const free: i8 = -1

// R is the type of a round, and P of a position in the records. A free slot has the largest round,
// which no entry does.
pub type Leaf<R: Width, P: Width> {
  pub readonly last_rounds: [R; capacity],  // when each entry's burst ends
  ranks: [i8; capacity],
  bursts: [P; capacity],
}

pub fn Leaf.new() -> Leaf<R, P> {
  Leaf {
    last_rounds: [R.largest(); capacity],
    ranks: [free; capacity],
    bursts: [P.largest(); capacity],
  }
}

pub inline fn least<R: Width>(rounds: [R; capacity]) -> R {
  var found = R.largest()
  for k in 0..capacity { found = min(found, rounds[k]) }
  found
}

// Counts the rounds from `origin`, which none of them is before.
pub inline fn rebase<R: Width>(edit rounds: [R], origin: Int) {
  for edit round in rounds {
    round = if round == R.largest() { round } else { R.from_int(round.int() - origin) }
  }
}

pub inline fn Leaf.rebase(edit self, origin: Int) { rebase(edit @last_rounds, origin) }

// Starts to load what `take_ending` looks at first.
pub inline fn Leaf.prefetch(self) {
  @last_rounds.prefetch(0)
  @last_rounds.prefetch(capacity / 2)
  @ranks.prefetch(0)
}

pub inline fn Leaf.size(self) -> Int { masks.bitmask_x64(k => @ranks[k] >= 0).count_ones() }

pub inline fn Leaf.prefetch_ranks(self) { @ranks.prefetch(0) }

// A slot's burst can still be read after `take_ending`, until the next `insert`.
pub inline fn Leaf.burst(self, slot: Int) -> Int { @bursts[slot].int() }

pub inline fn Leaf.first_burst(self) -> Int {
  @bursts[masks.first_set_bit(masks.bitmask_x64(k => @ranks[k] == 0))].int()
}

// The leaf mustn't be full.
pub inline fn Leaf.insert(edit self, at: Int, last_round: R, burst: P) {
  rank = i8(at)
  slot = masks.first_set_bit(masks.bitmask_x64(k => @ranks[k] < 0))

  // Writes miss the cache one at a time, unless they're announced.
  @last_rounds.prefetch(slot)
  @bursts.prefetch(slot)
  @last_rounds[slot] = last_round
  @bursts[slot] = burst
  for k in 0..capacity {
    @ranks[k] = if i8(k) == i8(slot) { rank } else { @ranks[k] + i8(@ranks[k] >= rank) }
  }
}

// Removes the entries that end in `round`, and returns how many there were. In no set order, each
// is passed to `visit` with its place among those that end, its rank in the leaf, and its slot.
pub inline fn Leaf.take_ending(edit self, round: R, visit: fn(Int, Int, Int)) -> Int {
  ending = masks.bitmask_x64(k => @last_rounds[k] == round)
  var ranks = @ranks, unvisited = ending
  while unvisited != 0 {
    slot = masks.first_set_bit(unvisited)
    unvisited = masks.clear_first_set_bit(unvisited)
    @bursts.prefetch(slot)
    rank = @ranks[slot]
    if masks.clear_first_set_bit(ending) == 0 {
      visit(0, rank, slot)  // Usually just one ends, and this needn't wait for the count.
    } else {
      visit((ending & masks.bitmask_x64(k => @ranks[k] < rank)).count_ones(), rank, slot)
    }

    for k in 0..capacity {
      ranks[k] = if @ranks[k] == rank {
        free
      } else if @ranks[k] > rank and ranks[k] >= 0 {
        ranks[k] - 1
      } else {
        ranks[k]
      }
    }
  }

  @ranks = ranks
  for k in 0..capacity {
    @last_rounds[k] = if @last_rounds[k] == round { R.largest() } else { @last_rounds[k] }
  }

  ending.count_ones()
}

// Removes the first entry that ends in `round`, and returns its rank and its burst.
pub inline fn Leaf.take_first_ending(edit self, round: R) -> (Int, Int) {
  var ending = masks.bitmask_x64(k => @last_rounds[k] == round)
  var slot = masks.first_set_bit(ending)
  while masks.clear_first_set_bit(ending) != 0 {
    rival = @ranks[slot]
    ending &= masks.bitmask_x64(k => @ranks[k] < rival)
    if ending != 0 { slot = masks.first_set_bit(ending) }
  }

  rank = @ranks[slot]
  freed = u16(slot)
  for k in 0..capacity {
    @last_rounds[k] = if u16(k) == freed { R.largest() } else { @last_rounds[k] }
  }

  for k in 0..capacity {
    @ranks[k] = if @ranks[k] == rank {
      free
    } else if @ranks[k] > rank {
      @ranks[k] - 1
    } else {
      @ranks[k]
    }
  }

  (rank, @burst(slot))
}

// Adds the entries of `later` after its own, which have to leave room for them.
pub inline fn Leaf.append(edit self, later: Leaf<R, P>) {
  first_rank = i8(@size())
  var free_slots = masks.bitmask_x64(k => @ranks[k] < 0)
  var moving = masks.bitmask_x64(k => later.ranks[k] >= 0)
  while moving != 0 {
    (from, to) = (masks.first_set_bit(moving), masks.first_set_bit(free_slots))
    @last_rounds[to] = later.last_rounds[from]
    @ranks[to] = first_rank + later.ranks[from]
    @bursts[to] = later.bursts[from]
    moving = masks.clear_first_set_bit(moving)
    free_slots = masks.clear_first_set_bit(free_slots)
  }
}

// Removes and returns the entries from rank `at` on.
pub inline fn Leaf.split_off(edit self, at: Int) -> Leaf<R, P> {
  require at >= 0

  first_moved = i8(at)
  var rest = copy self
  for k in 0..capacity {
    rest.last_rounds[k] = if @ranks[k] >= first_moved { @last_rounds[k] } else { R.largest() }
  }

  for k in 0..capacity {
    @last_rounds[k] = if @ranks[k] >= first_moved { R.largest() } else { @last_rounds[k] }
  }

  for k in 0..capacity {
    rest.ranks[k] = if @ranks[k] >= first_moved { @ranks[k] - first_moved } else { free }
    @ranks[k] = if @ranks[k] >= first_moved { free } else { @ranks[k] }
  }

  rest
}
