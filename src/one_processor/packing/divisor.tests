import /src/common/workload { full_quanta, max_time }

test "agrees with dividing, around the multiples of any divisor" (bits: u64, shift: u8, near: u32) {
  value = 1 + Int((bits >> 2) >> (shift % 62))
  for around in [0, Int(near), small - 1, small, max_time] {
    for multiple in [around, around - around % value] {
      for number in multiple - 1..=multiple + 2 {
        expect Divisor(value).times_below(number) == full_quanta(number, value)
      }
    }
  }
}

test "the smallest and the largest divisors" {
  value = each(1, 2, 3, small - 1, small, small + 1, 2 * small + 1, max_time)
  for number in [0, 1, 2, small - 1, small, small + 1, small + 2, max_time] {
    expect Divisor(value).times_below(number) == full_quanta(number, value)
  }
}
