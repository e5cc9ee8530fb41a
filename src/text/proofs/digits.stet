part of digits

spec fn are_digits(text: [u8]) -> Bool {
  every byte in text { '0' <= byte <= '9' }
}

// The number that has a digit in each of the first `count` bytes of a word.
spec fn number_in(singles: u64, count: Int) -> Int {
  require 0 <= count <= 8
  decreases count

  if count == 0 {
    0
  } else {
    10 * number_in(singles, count - 1) + byte_of(singles, count - 1)
  }
}

// Leading zeros don't change a number.
proof fn spells(singles: u64, text: [u8], count: Int) {
  require text.size <= count <= 8, are_digits(text)
  require every k in 0..count {
    byte_of(singles, k) == if k < count - text.size { 0 } else { text[k + text.size - count] - '0' }
  }

  decreases count
  claim number_in(singles, count) == value_of_digits(text, 10)

  if count > 0 { spells(singles, text[..max(text.size - 1, 0)], count - 1) }
}

proof fn splits_off_eight(text: [u8]) {
  require text.size >= 8

  spec (high, low) = (text[..text.size - 8], text[text.size - 8..])
  claim value_of_digits(text, 10)
    == value_of_digits(high, 10) * 100_000_000 + value_of_digits(low, 10)
}

// A number without its last `count` digits.
spec fn shortened(number: Int, count: Int) -> Int {
  decreases max(count, 0)

  if count <= 0 { number } else { shortened(number, count - 1) / 10 }
}

// The character that's `place` from the right, when a number is written after some spaces.
spec fn char_at(number: Int, place: Int) -> Int {
  rest = shortened(number, place)
  if place > 0 and rest == 0 { ' ' } else { '0' + rest % 10 }
}

spec fn four_digits(number: Int) -> Int {
  number / 1000
    + (number / 100 % 10) * 0x100
    + (number / 10 % 10) * 0x1_0000
    + (number % 10) * 0x100_0000
}

// Whether a word has a number's last eight digits.
spec fn has_values(values: u64, number: Int) -> Bool {
  every k in 0..8 { byte_of(values, k) == shortened(number, 7 - k) % 10 }
}

spec fn is_text_of(text: u64, values: u64, shown: u64) -> Bool {
  every k in 0..8 {
    is_blank = every j in 0..8 {
      j > k or (byte_of(values, j) == 0 and byte_of(shown, j) == 0)
    }

    byte_of(text, k) == if is_blank { ' ' } else { '0' + byte_of(values, k) }
  }
}

proof fn shortens_twice(number: Int, first: Int, count: Int) {
  require first >= 0, count >= 0
  decreases count
  claim shortened(number, first + count) == shortened(shortened(number, first), count)

  if count > 0 { shortens_twice(number, first, count - 1) }
}

proof fn drops_groups(number: Int) {
  require number >= 0
  claim shortened(number, 8) == number / group_limit
  claim shortened(number, 16) == number / group_limit / group_limit
}

// A group's leading zeros are shown if digits come before it, and so is the units' digit.
proof fn shows_group(text: u64, values: u64, shown: u64, number: Int, place: Int) {
  spec rest = shortened(number, place)

  require rest >= 0, place >= 0, has_values(values, rest % group_limit)
  require is_text_of(text, values, shown), every k in 1..7 { byte_of(shown, k) == 0 }
  require (byte_of(shown, 0) != 0) == (rest >= group_limit),
    (byte_of(shown, 7) != 0) == (place == 0)

  claim every k in 0..8 { byte_of(text, k) == char_at(number, place + 7 - k) } by {
    shortens_twice(number, place, 7 - k)
    cases k
  }

  unfold shortened(rest, 7) 8
  unfold shortened(rest % group_limit, 7) 8
}
