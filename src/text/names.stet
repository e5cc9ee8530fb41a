// The names of a block of jobs. Names in a log mostly begin alike, so each is kept as how many
// bytes it shares with the one before, how many others it has, and those others.
import masks

// A name is read and written this many bytes at a time, so that many have to follow it.
pub const row_bytes = 32

// In place of a count of other bytes, this says that the count is in the next eight.
const long_count = 255

pub type Names {
  bytes: List<u8> = [],
  pub readonly longest: Int = 0,  // in characters
  pub readonly is_ascii: Bool = true,
  last_row: [u8; row_bytes] = [0; row_bytes],
  last_size: Int = 0,
}

pub fn Names.new() -> Names { Names {} }

pub fn char_count(name: [u8]) -> Int { name.count(byte => byte & 0xc0 != 0x80) }

// Adds the name of `size` bytes and `chars` characters that `text` starts with.
pub inline fn Names.add(edit self, text: [u8], size: Int, chars: Int) {
  row = text[..row_bytes]
  same = (~masks.bitmask_x32(k => row[k] == @last_row[k])).trailing_zeros()
  shared = min(same, min(size, @last_size))
  count = size - shared
  if count <= 6 {
    // All that's needed fits in one write, and the rest of that is dropped.
    end = @bytes.size + 2 + count
    @bytes.put_le64(u64(shared) | (u64(count) << 8) | (text.load_le64(shared) <<% 16))
    @bytes.truncate(end)
  } else {
    @bytes.put_le16(u16(shared) | (u16(min(count, long_count)) << 8))
    if count >= long_count { @bytes.put_le64(u64(count)) }
    @bytes.extend(text[shared..size])
  }

  for k in 0..row_bytes { @last_row[k] = row[k] }
  @last_size = size
  @longest = max(@longest, chars)
  if chars != size { @is_ascii = false }
}

// Call this after the last name. It leaves the spare row that reading needs, and no more.
pub fn Names.finish(edit self) {
  @bytes.grow_by(row_bytes, 0)
  @bytes.shrink_to_fit()
}

// Packs names that are each followed by a line feed, `block_names` to a block.
pub fn in_blocks(lines: [u8], block_names: Int) -> List<Names> {
  var blocks = List<Names>(), padded = List<u8>(), count = 0
  for name in lines.words() {
    if count % block_names == 0 { blocks.push(Names()) }
    padded.clear()
    padded.extend(name)
    padded.grow_by(row_bytes, 0)
    blocks[count / block_names].add(padded, name.size, char_count(name))
    count += 1
  }

  for edit block in blocks { block.finish() }
  blocks
}

// How far the names have been read.
pub type Reader { at: Int = 0, last_row: [u8; row_bytes] = [0; row_bytes] }

pub fn Reader.new() -> Reader { Reader {} }

// No more than this is needed to write all `count` names.
pub fn Names.most_bytes(self, count: Int) -> Int { @bytes.size + count * row_bytes }

// Writes the next name at the start of `out`, and returns its size. It may write up to a row more.
pub inline fn Reader.write_next(edit self, names: Names, edit out: [u8]) -> Int {
  shared = Int(names.bytes[@at])
  var count = Int(names.bytes[@at + 1]), start = @at + 2
  if count == long_count {
    count = Int(names.bytes.load_le64(start))
    start += 8
  }

  // This row has the name's other bytes in their places.
  others = names.bytes[start - shared..start - shared + row_bytes]
  first_other = u8(shared)
  for k in 0..row_bytes {
    @last_row[k] = if u8(k) < first_other { @last_row[k] } else { others[k] }
  }

  out[..row_bytes].copy_from(@last_row)
  if shared + count > row_bytes {
    out[shared..shared + count].copy_from(names.bytes[start..start + count])
  }

  @at = start + count
  shared + count
}
