fn plain_read(text: [u8]) -> Digits {
  count = min(text.skip(0, ascii_set("0123456789")), 18)
  Digits { value: text[..count].parse_digits(10) else 0, count }
}

test "any count of digits is read, up to any other byte" {
  for count in 0..=20 {
    for byte in 0..256 {
      text = concat(["98765432109876543210"[..count], [u8(byte)], "9".repeat(read_bytes)])
      expect read(text, 0) == plain_read(text)
    }
  }
}

test "any number is read" (number: u64, shift: u8, leading_zeros: u8) {
  text = "x{"0".repeat(leading_zeros % 4)}{number >> (shift % 64)} 1".pad_end(1 + read_bytes)
  expect read(text, 1) == plain_read(text.bytes[1..])
}
