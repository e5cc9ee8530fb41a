part of leaf

// How many of the first `count` entries have their slots in `mask`.
spec fn marked(slots: [Int], mask: u64, count: Int) -> Int {
  decreases max(count, 0)
  claim 0 <= result <= max(count, 0)

  if not (0 < count <= slots.size) { return 0 }
  marked(slots, mask, count - 1) + Int(has_bit(mask, slots[count - 1]))
}

spec fn Ending.is_like(self, first: Ending, passed: Int, slot: Int) -> Bool {
  @passed == first.passed + passed
    and @slot == slot
    and @place == first.place
    and @leaf == first.leaf
}

spec fn are_inverse(ranks: [i8], slots: [Int]) -> Bool {
  ranks.size == capacity
    and (every rank, slot in slots { 0 <= slot < capacity and ranks[slot] == rank })
    and every slot, rank in ranks {
      rank == free or (0 <= rank < slots.size and slots[rank] == slot)
    }
}

// Counting by slots gives the same as counting by ranks.
proof fn counts_slots(ranks: [i8], slots: [Int], mask: u64, count: Int) {
  require are_inverse(ranks, slots), 0 <= count <= slots.size
  decreases count
  claim range_list(0, 64).count(k => has_bit(mask, k) and 0 <= ranks[k] < count)
    == marked(slots, mask, count)

  if count > 0 {
    counts_slots(ranks, slots, mask, count - 1)
    count_differs_at(
      range_list(0, 64),
      slots[count - 1],
      k => 0 <= k < 64 and has_bit(mask, k) and 0 <= ranks[k] < count,
      k => 0 <= k < 64 and has_bit(mask, k) and 0 <= ranks[k] < count - 1,
    )
  }
}

proof fn counts_marked(ranks: [i8], slots: [Int], mask: u64, count: Int) {
  require are_inverse(ranks, slots), 0 <= count <= slots.size
  require every k in 0..64 { not has_bit(mask, k) or 0 <= ranks[k] < count }
  claim mask.count_ones() == marked(slots, mask, count)

  counts_slots(ranks, slots, mask, count)
  bits.counts_set_bits(mask)
  count_same(
    range_list(0, 64),
    k => has_bit(mask, k),
    k => 0 <= k < 64 and has_bit(mask, k) and 0 <= ranks[k] < count,
  )
}

proof fn counts_ranks(ranks: [i8], slots: [Int], mask: u64, count: Int) {
  require are_inverse(ranks, slots), 0 <= count <= slots.size
  require every k in 0..64 { has_bit(mask, k) == (0 <= ranks[k] < count) }
  claim mask.count_ones() == count

  counts_marked(ranks, slots, mask, count)
  prove every rank in 0..count + 1 { marked(slots, mask, rank) == rank }
}

proof fn marks_endings(entries: [Entry], slots: [Int], round: Int, mask: u64, count: Int) {
  require 0 <= count <= slots.size, slots.size == entries.size
  require every rank in 0..count {
    has_bit(mask, slots[rank]) == (entries[rank].last_round == round)
  }

  decreases count
  claim marked(slots, mask, count) == endings_in(entries, round, count)

  if count > 0 { marks_endings(entries, slots, round, mask, count - 1) }
}

proof fn counts_endings<R: Width, P: Width>(leaf: Leaf<R, P>, round: R, mask: u64, count: Int) {
  require round != R.largest(), 0 <= count <= leaf.slots.size
  require every k in 0..64 {
    has_bit(mask, k) == (leaf.last_rounds[k] == round and leaf.ranks[k] < count)
  }

  claim mask.count_ones() == endings_in(leaf.entries, round.int(), count)

  counts_marked(leaf.ranks, leaf.slots, mask, count)
  marks_endings(leaf.entries, leaf.slots, round.int(), mask, count)
}

// What `take_ending` knows once all the endings are `gone`.
proof fn takes_endings<R: Width, P: Width>(
  leaf: Leaf<R, P>,
  round: R,
  gone: u64,
  first: Ending,
  endings: [Ending],
) {
  spec entries = leaf.entries
  spec now = round.int()

  require round != R.largest(), endings.size >= capacity
  require every k in 0..64 { has_bit(gone, k) == (leaf.last_rounds[k] == round) }
  require every rank, slot in leaf.slots {
    index = endings_in(entries, now, rank)
    if has_bit(gone, slot) { endings[index].is_like(first, rank - index, slot) }
  }

  claim every at in 0..endings_in(entries, now, entries.size) {
    leaf.had(now, first, at, endings[at])
  } by {
    rank = entry.enders(entries, now, entries.size)[at]
    prove has_bit(gone, leaf.slots[rank])
  }

  claim staying(entries, now).size == stayers(entries, now, entries.size).size by {
    entry.staying_size(entries, now, entries.size)
  }

  claim every moved, rank in stayers(entries, now, entries.size) {
    moved < staying(entries, now).size
      and staying(entries, now)[moved] == entries[rank]
      and moved == rank - marked(leaf.slots, gone, rank)
  } by {
    entry.stays_at(entries, now, rank)
    marks_endings(entries, leaf.slots, now, gone, rank)
  }

  claim every rank, slot in leaf.slots {
    moved = rank - marked(leaf.slots, gone, rank)
    kept = stayers(entries, now, entries.size)
    has_bit(gone, slot) or (moved < kept.size and kept[moved] == rank)
  } by {
    marks_endings(entries, leaf.slots, now, gone, rank)
    if not has_bit(gone, slot) { entry.is_stayer(entries, now, entries.size, rank) }
  }
}
