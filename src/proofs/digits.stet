part of digits

spec fn are_digits(text: [u8]) -> Bool {
  every byte in text { '0' <= byte <= '9' }
}

// The number that has a digit in each of the first `count` bytes of a word.
spec fn number_in(singles: u64, count: Int) -> Int {
  require 0 <= count <= 8
  decreases count

  if count == 0 {
    0
  } else {
    10 * number_in(singles, count - 1) + byte_of(singles, count - 1)
  }
}

// Leading zeros don't change a number.
proof fn spells(singles: u64, text: [u8], count: Int) {
  require text.size <= count <= 8, are_digits(text)
  require every k in 0..count {
    byte_of(singles, k) == if k < count - text.size { 0 } else { text[k + text.size - count] - '0' }
  }

  decreases count
  claim number_in(singles, count) == value_of_digits(text, 10)

  if count > 0 { spells(singles, text[..max(text.size - 1, 0)], count - 1) }
}

proof fn splits_off_eight(text: [u8]) {
  require text.size >= 8

  spec (high, low) = (text[..text.size - 8], text[text.size - 8..])
  claim value_of_digits(text, 10)
    == value_of_digits(high, 10) * 100_000_000 + value_of_digits(low, 10)

  unfold value_of_digits(text, 10) 8
  unfold value_of_digits(low, 10) 9
}
