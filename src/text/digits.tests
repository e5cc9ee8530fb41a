test "any count of digits is read, whatever follows them" {
  for count in 1..=max_read {
    for byte in 0..256 {
      number = "987654321098765432"[..count]
      expect read(concat([number, [u8(byte); max_read]]), count) == number.to_int()
    }
  }
}

test "any digits are read" (number: u64, count: u8) {
  text = number.zero_pad(20).bytes[2..]
  expect read(text, 1 + count % max_read) == text[..1 + count % max_read].to_int()
}

fn expect_written(number: Int) {
  for size in max("{number}".size, 9)..=24 {
    var cell = List.filled(size, u8('x'))
    write(edit cell, number)
    expect cell == "{number}".pad_start(size)
  }
}

test "any number is written" (number: u64, shift: u8) {
  expect_written(Int((number >> 1) >> (shift % 64)))
}

test "the numbers around each power of ten are written" {
  for power in 0..=18 {
    for number in [Int(10).pow(power) - 1, Int(10).pow(power), 9 * Int(10).pow(power)] {
      expect_written(number)
    }
  }
}

test "every group of four digits is written, in either half" {
  for four in 0..10_000 {
    expect (values_of(u64(four * 10_000 + 9999 - four)) | zeros).le_bytes()[..]
      == "{four.zero_pad(4)}{(9999 - four).zero_pad(4)}".bytes
  }
}
