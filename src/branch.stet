// Up to 63 consecutive leaves of the ready queue, with each one's first round to end a burst.
import masks
import ./leaf { capacity, least }
import ./width { Width }

// This leaves room for the start of the child after the last, which is the branch's size.
pub const max_children = capacity - 1

// A child that isn't in use is empty, and an empty child has the largest round.
pub type Branch<R: Width> {
  pub first_rounds: [R; capacity],
  pub readonly starts: [u16; capacity],  // how many entries come before each child
  pub readonly leaves: [u32; max_children],
  pub readonly children: u32,
}

pub fn Branch.new() -> Branch<R> {
  Branch {
    first_rounds: [R.largest(); capacity],
    starts: [0; capacity],
    leaves: [0; max_children],
    children: 0,
  }
}

pub inline fn Branch.prefetch(self) {
  @first_rounds.prefetch(0)
  @first_rounds.prefetch(capacity / 2)
  @starts.prefetch(0)
  @starts.prefetch(capacity / 2)
}

pub inline fn Branch.size(self) -> u16 { @starts[max_children] }

pub inline fn Branch.first_round(self) -> R { least(@first_rounds) }

pub inline fn Branch.child_size(self, child: Int) -> Int { @starts[child + 1] - @starts[child] }

// The child that a new entry at position `at` goes in. At a boundary, that's the earlier one.
pub inline fn Branch.child_for(self, at: u16) -> Int {
  (masks.bitmask_x64(k => @starts[k] < at) >> 1).count_ones()
}

pub inline fn Branch.resize_child(edit self, child: Int, change: Int) {
  last_kept = u16(child)
  (added, removed) = (u16(max(change, 0)), u16(max(-change, 0)))
  for k in 0..capacity {
    @starts[k] += if u16(k) > last_kept { added } else { 0 }
    @starts[k] -= if u16(k) > last_kept { removed } else { 0 }
  }
}

// This and the next write the whole row, since reading it just after a narrower write would stall.
pub inline fn Branch.set_first_round(edit self, child: Int, round: R) {
  changed = u16(child)
  for k in 0..capacity {
    @first_rounds[k] = if u16(k) == changed { round } else { @first_rounds[k] }
  }
}

pub inline fn Branch.lower_first_round(edit self, child: Int, round: R) {
  changed = u16(child)
  for k in 0..capacity {
    @first_rounds[k] = min(@first_rounds[k], if u16(k) == changed { round } else { R.largest() })
  }
}

pub fn Branch.push(edit self, leaf: u32, size: Int, first_round: R) {
  child = Int(@children)
  @leaves[child] = leaf
  @first_rounds[child] = first_round
  @resize_child(child, size)
  @children += 1
}

// Adds a child after `child`, which keeps only `kept` of its entries and gives the new one the
// rest. The caller sets the first rounds of both.
pub fn Branch.split_child(edit self, child: Int, kept: Int, leaf: u32) {
  moved = @children - child - 1
  @leaves.copy_items(child + 1, child + 2, moved)
  @first_rounds.copy_items(child + 1, child + 2, moved)
  @starts.copy_items(child + 1, child + 2, moved + 1)
  @leaves[child + 1] = leaf
  @starts[child + 1] = @starts[child] + u16(kept)
  @children += 1
}

// A branch of the children that are wanted.
pub fn Branch.filter(self, is_wanted: fn(Int) -> Bool) -> Branch<R> {
  var kept = Branch<R>()
  for child in 0..Int(@children) {
    if is_wanted(child) {
      kept.push(@leaves[child], @child_size(child), @first_rounds[child])
    }
  }

  kept
}
