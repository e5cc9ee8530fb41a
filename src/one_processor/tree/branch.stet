// Up to 63 consecutive leaves of the ready queue, with each one's first round to end a burst.
import masks
import ./leaf { capacity, least, rebased_round }
import ./proofs/bits
import ./width { Width }

// This leaves room for the start of the child after the last, which is the branch's size.
pub const max_children = capacity - 1

// A child that isn't in use is empty, and an empty child has the largest round.
pub type Branch<R: Width> {
  pub readonly first_rounds: [R; capacity],
  pub readonly starts: [u16; capacity],  // how many entries come before each child
  pub readonly leaves: [u32; max_children],
  pub readonly children: u32,
}
  claim @children <= max_children and @starts[0] == 0
  claim every later in 0..capacity {
    every sooner in 0..later { @starts[sooner] <= @starts[later] }
  }
  claim every unused in Int(@children)..capacity {
    @starts[unused] == @starts[max_children] and @first_rounds[unused] == R.largest()
  }

pub fn Branch.new() -> Branch<R> {
  claim result.children == 0

  Branch {
    first_rounds: [R.largest(); capacity],
    starts: [0; capacity],
    leaves: [0; max_children],
    children: 0,
  }
}

pub inline fn Branch.prefetch(self) {
  @first_rounds.prefetch(0)
  @first_rounds.prefetch(capacity / 2)
  @starts.prefetch(0)
  @starts.prefetch(capacity / 2)
}

pub inline fn Branch.size(self) -> u16 { @starts[max_children] }

pub inline fn Branch.first_round(self) -> R {
  claim @first_rounds.has(result) and every round in @first_rounds { result <= round }

  least(@first_rounds)
}

pub spec fn Branch.is_rebased(self, before: Branch<R>, origin: Int) -> Bool {
  @starts == before.starts
    and @leaves == before.leaves
    and @children == before.children
    and every child, round in @first_rounds {
      round.int() == rebased_round(before.first_rounds[child], origin)
    }
}

pub inline fn Branch.rebase(edit self, origin: Int) {
  claim @is_rebased(old self, origin)

  leaf.rebase(edit @first_rounds, origin)
}

pub inline fn Branch.child_size(self, child: Int) -> Int { @starts[child + 1] - @starts[child] }

// The child that a new entry at position `at` goes in. At a boundary, that's the earlier one.
pub inline fn Branch.child_for(self, at: u16) -> Int {
  proved require @children > 0 and at <= @size()
  claim 0 <= result < @children and at <= @starts[result + 1]
  claim @starts[result] < at or (at == 0 and result == 0)

  earlier = masks.bitmask_x64(k => @starts[k] < at) >> 1
  prove every k in 0..capacity {
    has_bit(earlier, k) == (k < max_children and @starts[k + 1] < at)
  }

  proof bits.counts_run(earlier)
  earlier.count_ones()
}

pub inline fn Branch.resize_child(edit self, child: Int, change: Int) {
  proved require 0 <= child < @children and @child_size(child) + change >= 0
  claim every k, start in @starts {
    start == (old @starts)[k] + if k > child { change } else { 0 }
  }

  last_kept = u16(child)
  (added, removed) = (u16(max(change, 0)), u16(max(-change, 0)))
  for k in 0..capacity {
    @starts[k] += if u16(k) > last_kept { added } else { 0 }
    @starts[k] -= if u16(k) > last_kept { removed } else { 0 }
  }
}

// This and the next write the whole row, since reading it just after a narrower write would stall.
pub inline fn Branch.set_first_round(edit self, child: Int, round: R) {
  proved require 0 <= child < @children
  claim every k, first in @first_rounds {
    first == if k == child { round } else { (old @first_rounds)[k] }
  }

  changed = u16(child)
  for k in 0..capacity {
    @first_rounds[k] = if u16(k) == changed { round } else { @first_rounds[k] }
  }
}

pub inline fn Branch.lower_first_round(edit self, child: Int, round: R) {
  proved require 0 <= child < @children
  claim every k, first in @first_rounds {
    first == if k == child { min(round, (old @first_rounds)[k]) } else { (old @first_rounds)[k] }
  }

  changed = u16(child)
  for k in 0..capacity {
    @first_rounds[k] = min(@first_rounds[k], if u16(k) == changed { round } else { R.largest() })
  }
}

pub fn Branch.push(edit self, leaf: u32, size: Int, first_round: R) {
  spec last = Int(old @children)
  proved require size >= 0
  claim @children == last + 1 and @leaves[..] == (old @leaves)[..].with_item_at(last, leaf)
  claim @first_rounds[..] == (old @first_rounds)[..].with_item_at(last, first_round)
  claim every k, start in @starts {
    start == (old @starts)[k] + if k > last { size } else { 0 }
  }

  child = Int(@children)
  @leaves[child] = leaf
  @first_rounds[child] = first_round
  @children += 1
  @resize_child(child, size)
}

// Adds a child after `child`, which keeps only `kept` of its entries and gives the new one the
// rest. The caller sets the first rounds of both.
pub fn Branch.split_child(edit self, child: Int, kept: Int, leaf: u32) {
  proved require 0 <= child < @children < max_children and 0 <= kept <= @child_size(child)
  claim @children == old @children + 1 and @size() == (old self).size()
  claim @leaves[child + 1] == leaf and @starts[child + 1] == @starts[child] + kept
  claim every k in 0..child + 1 {
    @leaves[k] == (old @leaves)[k]
      and @starts[k] == (old @starts)[k]
      and @first_rounds[k] == (old @first_rounds)[k]
  }

  claim every k in child + 2..@children + 1 { @starts[k] == (old @starts)[k - 1] }
  claim every k in child + 2..Int(@children) {
    @leaves[k] == (old @leaves)[k - 1] and @first_rounds[k] == (old @first_rounds)[k - 1]
  }

  moved = @children - child - 1
  @leaves.copy_items(child + 1, child + 2, moved)
  @first_rounds.copy_items(child + 1, child + 2, moved)
  @starts.copy_items(child + 1, child + 2, moved + 1)
  @leaves[child + 1] = leaf
  @starts[child + 1] = @starts[child] + u16(kept)
  @children += 1
}

// A branch of some consecutive children.
pub fn Branch.slice(self, from: Int, to: Int) -> Branch<R> {
  proved require 0 <= from <= to <= @children
  claim result.children == to - from and result.copies(self, from)

  var kept = Branch<R>()
  for child in from..to {
    invariant kept.children == child - from and kept.copies(self, from)

    kept.push(@leaves[child], @child_size(child), @first_rounds[child])
  }

  kept
}

// Whether its children are those of `whole`, starting at `from`.
pub spec fn Branch.copies(self, whole: Branch<R>, from: Int) -> Bool {
  0 <= from <= whole.children - @children
    and (every k in 0..@children + 1 { @starts[k] == whole.starts[from + k] - whole.starts[from] })
    and every k in 0..Int(@children) {
      @leaves[k] == whole.leaves[from + k] and @first_rounds[k] == whole.first_rounds[from + k]
    }
}
