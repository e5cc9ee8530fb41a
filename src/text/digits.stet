// Reads and writes decimal numbers eight digits at a time, with a digit in each byte of a u64. The
// first digit is in the lowest byte, and the arithmetic that wraps works on all the bytes at once.
part proofs/digits

const zeros: u64 = 0x3030_3030_3030_3030

// The digits in the first `count` bytes of some text, with zeros before them.
inline fn singles_of(word: u64, count: Int) -> u64 {
  require 1 <= count <= 8
  claim every k in 0..8 {
    byte_of(result, k) == if k < 8 - count { 0 } else { byte_of(word, k + count - 8) ^ '0' }
  } by bits

  (word ^ zeros) <<% (64 - 8 * count)
}

inline fn join_singles(singles: u64) -> u32 {
  claim if every k in 0..8 { byte_of(singles, k) <= 9 } { result == number_in(singles, 8) }

  pairs = ((singles *% (10 * 256 + 1)) >> 8) & 0x00ff_00ff_00ff_00ff
  quads = ((pairs *% (100 * 65_536 + 1)) >> 16) & 0x0000_ffff_0000_ffff
  u32((quads *% (10_000 * (1 << 32) + 1)) >> 32)
}

// The number in the `count` digits at `at`.
inline fn value_of(text: [u8], at: Int, count: Int) -> u32 {
  require 1 <= count <= 8
  claim if are_digits(text[at..at + count]) { result == value_of_digits(text[at..at + count], 10) }

  singles = singles_of(text.load_le64(at), count)
  proof {
    loaded_word_has_bytes(text, at)
    if are_digits(text[at..at + count]) { spells(singles, text[at..at + count], 8) }
  }

  join_singles(singles)
}

// Any number of this many digits is a valid time.
pub const max_read = 18

// The number in the first `count` bytes, which have to be digits. Others may be looked at.
pub inline fn read(text: [u8], count: Int) -> Int {
  require 1 <= count <= max_read, text.size >= max_read
  claim if text[..count].parse_digits(10) is some(number) { result == number }

  proof {
    if count > 8 { splits_off_eight(text[..count]) }
    if count > 16 { splits_off_eight(text[..count - 8]) }
  }

  // Nine digits take no branch of their own, since that's about as common as eight.
  if count <= 9 {
    ninth = Int(count == 9)
    return ninth * Int(text[0] & 15) * 100_000_000 + value_of(text, ninth, count - ninth)
  }

  low = Int(value_of(text, count - 8, 8))
  if count <= 16 { return Int(value_of(text, 0, count - 8)) * 100_000_000 + low }

  high = Int(value_of(text, 0, count - 16)) * 100_000_000 + value_of(text, count - 16, 8)
  high * 100_000_000 + low
}

const spaces: u64 = 0x2020_2020_2020_2020
const group_limit: u64 = 100_000_000

// The digits of each number below 10^4.
const fours: List<u32> = List.filled_by(10_000, n => {
  u32((n / 1000) | ((n / 100 % 10) << 8) | ((n / 10 % 10) << 16) | ((n % 10) << 24))
})

inline fn four_values_of(number: u32) -> u64 {
  require number < 10_000
  claim result == four_digits(number)

  fours[number]
}

// The digits of a number below 10^8, with leading zeros.
inline fn values_of(number: u64) -> u64 {
  require number < group_limit
  claim has_values(result, number)

  group = u32(number)
  (high, low) = (four_values_of(group / 10_000), four_values_of(group % 10_000))
  high | (low << 32)
}

// The text of a group, which has spaces for leading zeros, up to the first byte set in `shown`.
inline fn text_of(values: u64, shown: u64) -> u64 {
  claim if every k in 0..8 { byte_of(values, k) <= 9 and byte_of(shown, k) <= 1 } {
    is_text_of(result, values, shown)
  } by bits

  marked = values | shown
  from_first = marked | (0 -% marked)  // Every bit is set from the lowest one up.
  spaces | values | (from_first & 0x1010_1010_1010_1010)
}

// Starts `cell` with the last `count` bytes of a group's text, and overwrites up to seven more.
inline fn write_end(edit cell: [u8], text: u64, count: Int) {
  require 1 <= count <= 8
  claim every at in 0..count { cell[at] == byte_of(text, at + 8 - count) }

  cell.store_le64(0, text >> (8 * (8 - count)))
}

// Fills `cell` with spaces and then the number, which has to fit.
pub inline fn write(edit cell: [u8], number: Int) {
  require 8 < cell.size <= 24
  claim every at, byte in cell { byte == char_at(number, cell.size - 1 - at) }

  above_low = u64(number) / group_limit
  low = values_of(u64(number) % group_limit)
  proof drops_groups(number)
  if cell.size <= 16 {
    middle = if above_low == 0 { spaces } else { text_of(values_of(above_low), 0) }
    proof shows_group(middle, values_of(above_low), 0, number, 8)
    write_end(edit cell, middle, cell.size - 8)
  } else {
    high = above_low / group_limit
    top = if high == 0 { spaces } else { text_of(values_of(high), 0) }
    proof shows_group(top, values_of(high), 0, number, 16)
    write_end(edit cell, top, cell.size - 16)

    middle = text_of(values_of(above_low % group_limit), u64(high > 0))
    proof shows_group(middle, values_of(above_low % group_limit), u64(high > 0), number, 8)
    cell.store_le64(cell.size - 16, middle)
    proof loaded_word_has_bytes(cell, cell.size - 16)
  }

  last = text_of(low, (1 << 56) | u64(above_low > 0))
  proof shows_group(last, low, (1 << 56) | u64(above_low > 0), number, 0)
  cell.store_le64(cell.size - 8, last)
  proof loaded_word_has_bytes(cell, cell.size - 8)
}
