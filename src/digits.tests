fn plain_read(text: [u8]) -> Digits {
  count = min(text.skip(0, ascii_set("0123456789")), 18)
  Digits { value: text[..count].parse_digits(10) else 0, count }
}

test "any count of digits is read, up to any other byte" {
  for count in 0..=20 {
    for byte in 0..256 {
      text = concat(["98765432109876543210"[..count], [u8(byte)], "9".repeat(read_bytes)])
      expect read(text, 0) == plain_read(text)
    }
  }
}

test "any number is read" (number: u64, shift: u8, leading_zeros: u8) {
  text = "x{"0".repeat(leading_zeros % 4)}{number >> (shift % 64)} 1".pad_end(1 + read_bytes)
  expect read(text, 1) == plain_read(text.bytes[1..])
}

fn expect_written(number: Int) {
  for size in max("{number}".size, 9)..=24 {
    var cell = List.filled(size, u8('x'))
    write(edit cell, number)
    expect cell == "{number}".pad_start(size)
  }
}

test "any number is written" (number: u64, shift: u8) {
  expect_written(Int((number >> 1) >> (shift % 64)))
}

test "the numbers around each power of ten are written" {
  for power in 0..=18 {
    for number in [Int(10).pow(power) - 1, Int(10).pow(power), 9 * Int(10).pow(power)] {
      expect_written(number)
    }
  }
}

test "every group of four digits is written, in either half" {
  for four in 0..10_000 {
    expect (values_of(u64(four * 10_000 + 9999 - four)) | zeros).le_bytes()[..]
      == "{four.zero_pad(4)}{(9999 - four).zero_pad(4)}".bytes
  }
}
