// How many bits of a mask are set.

pub spec fn set_bits(mask: u64, count: Int) -> Int {
  range_list(0, count).count(k => has_bit(mask, k))
}

pub proof fn counts_set_bits(mask: u64) { claim mask.count_ones() == set_bits(mask, 64) }

// If the set bits all come first, their count is where they end.
pub proof fn counts_run(mask: u64) {
  require every k in 1..64 { not has_bit(mask, k) or has_bit(mask, k - 1) }
  claim every k in 0..64 { has_bit(mask, k) == (k < mask.count_ones()) }

  prove every count in 0..65 {
    set_bits(mask, count) <= count
      and every k in 0..count { has_bit(mask, k) == (k < set_bits(mask, count)) }
  }
}
