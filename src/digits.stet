// Reads decimal numbers eight digits at a time, with a digit in each byte of a u64. The
// first digit is in the lowest byte, and the arithmetic that wraps works on all the bytes at once.
import hint

const zeros: u64 = 0x3030_3030_3030_3030
const high_bits: u64 = 0x8080_8080_8080_8080

const powers_of_ten: [Int; 9] = [
  1, 10, 100, 1000, 10_000, 100_000, 1_000_000, 10_000_000, 100_000_000,
]

// How many bytes are digits before the first that isn't. A carry only reaches bytes after that one.
inline fn digit_count(values: u64) -> Int {
  ((values | (values +% 0x7676_7676_7676_7676)) & high_bits).trailing_zeros() >> 3
}

// The number in the first `count` bytes.
inline fn value_of(values: u64, count: Int) -> Int {
  require 1 <= count <= 8

  singles = values <<% (64 - 8 * count)
  pairs = ((singles *% (10 * 256 + 1)) >> 8) & 0x00ff_00ff_00ff_00ff
  fours = ((pairs *% (100 * 65_536 + 1)) >> 16) & 0x0000_ffff_0000_ffff
  Int((fours *% (10_000 * (1 << 32) + 1)) >> 32)
}

// `read` looks at no more than this many bytes.
pub const read_bytes = 24

pub data Digits { value: Int, count: Int }

// The digits at `at`, of which it takes at most 18, so that the value is always a valid time.
pub inline fn read(text: [u8], at: Int) -> Digits {
  window = text[at..at + read_bytes]
  first = window.load_le64(0) ^ zeros
  count = digit_count(first)
  if count == 0 { return Digits { value: 0, count: 0 } }

  // Both are tested in one branch, so that eight digits are as predictable as fewer.
  value = value_of(first, count)
  if count + Int(window[8] -% '0' < 10) <= 8 { return Digits { value, count } }

  second = window.load_le64(8) ^ zeros
  more = digit_count(second)
  longer = value * powers_of_ten[more] + value_of(second, more)
  if more + Int(window[16] -% '0' < 10) <= 8 { return Digits { value: longer, count: 8 + more } }

  hint.cold_path()
  third = window.load_le64(16) ^ zeros
  last = min(digit_count(third), 2)
  Digits { value: longer * powers_of_ten[last] + value_of(third, last), count: 16 + last }
}
