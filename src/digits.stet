// Reads and writes decimal numbers eight digits at a time, with a digit in each byte of a u64. The
// first digit is in the lowest byte, and the arithmetic that wraps works on all the bytes at once.
import hint

const zeros: u64 = 0x3030_3030_3030_3030
const high_bits: u64 = 0x8080_8080_8080_8080

const powers_of_ten: [Int; 9] = [
  1, 10, 100, 1000, 10_000, 100_000, 1_000_000, 10_000_000, 100_000_000,
]

// How many bytes are digits before the first that isn't. A carry only reaches bytes after that one.
inline fn digit_count(values: u64) -> Int {
  ((values | (values +% 0x7676_7676_7676_7676)) & high_bits).trailing_zeros() >> 3
}

// The number in the first `count` bytes.
inline fn value_of(values: u64, count: Int) -> Int {
  require 1 <= count <= 8

  singles = values <<% (64 - 8 * count)
  pairs = ((singles *% (10 * 256 + 1)) >> 8) & 0x00ff_00ff_00ff_00ff
  fours = ((pairs *% (100 * 65_536 + 1)) >> 16) & 0x0000_ffff_0000_ffff
  Int((fours *% (10_000 * (1 << 32) + 1)) >> 32)
}

// `read` looks at no more than this many bytes.
pub const read_bytes = 24

pub data Digits { value: Int, count: Int }

// The digits at `at`, of which it takes at most 18, so that the value is always a valid time.
pub inline fn read(text: [u8], at: Int) -> Digits {
  window = text[at..at + read_bytes]
  first = window.load_le64(0) ^ zeros
  count = digit_count(first)
  if count == 0 { return Digits { value: 0, count: 0 } }

  // Both are tested in one branch, so that eight digits are as predictable as fewer.
  value = value_of(first, count)
  if count + Int(window[8] -% '0' < 10) <= 8 { return Digits { value, count } }

  second = window.load_le64(8) ^ zeros
  more = digit_count(second)
  longer = value * powers_of_ten[more] + value_of(second, more)
  if more + Int(window[16] -% '0' < 10) <= 8 { return Digits { value: longer, count: 8 + more } }

  hint.cold_path()
  third = window.load_le64(16) ^ zeros
  last = min(digit_count(third), 2)
  Digits { value: longer * powers_of_ten[last] + value_of(third, last), count: 16 + last }
}

const spaces: u64 = 0x2020_2020_2020_2020
const group_limit: u64 = 100_000_000

// The digits of a number below 10^8, with leading zeros. Each step halves the groups of digits,
// and divides by multiplying.
inline fn values_of(number: u64) -> u64 {
  high = number / 10_000
  fours = high | ((number -% high *% 10_000) <<% 32)
  hundreds = ((fours *% 10_486) >> 20) & 0x0000_007f_0000_007f
  pairs = hundreds | ((fours -% hundreds *% 100) <<% 16)
  tens = ((pairs *% 103) >> 10) & 0x000f_000f_000f_000f
  tens | ((pairs -% tens *% 10) <<% 8)
}

// The text of a group, which has spaces for leading zeros, up to the first byte set in `shown`.
inline fn text_of(values: u64, shown: u64) -> u64 {
  marked = values | shown
  from_first = marked | (0 -% marked)  // Every bit is set from the lowest one up.
  spaces | values | (from_first & 0x1010_1010_1010_1010)
}

// Fills `cell` with spaces and then the number, which has to fit.
pub inline fn write(edit cell: [u8], number: Int) {
  require 8 < cell.size <= 24

  above_low = u64(number) / group_limit
  low = values_of(u64(number) -% above_low *% group_limit)
  if cell.size <= 16 {
    middle = if above_low == 0 { spaces } else { text_of(values_of(above_low), 0) }
    cell.store_le64(0, middle >> (8 * (16 - cell.size)))
  } else {
    high = above_low / group_limit
    top = if high == 0 { spaces } else { text_of(values_of(high), 0) }
    cell.store_le64(0, top >> (8 * (24 - cell.size)))
    cell.store_le64(
      cell.size - 16,
      text_of(values_of(above_low -% high *% group_limit), u64(high > 0)),
    )
  }

  cell.store_le64(cell.size - 8, text_of(low, (1 << 56) | u64(above_low > 0)))
}
