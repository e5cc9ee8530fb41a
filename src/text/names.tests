import random

fn round_trip(list: [List<u8>]) -> List<List<u8>> {
  var names = Names(), reader = Reader()
  for name in list {
    names.add(name + "a".repeat(row_bytes).bytes, name.size, char_count(name))
  }

  names.finish()
  expect names.longest == (list.map(char_count).max() else 0)
  expect list.sum(name => name.size) <= names.most_bytes(list.size)

  var out = List.filled(1000, u8(0))
  list.map(_ => {
    size = reader.write_next(names, edit out)
    copy out[..size]
  })
}

test "names read back the same, whatever their sizes and however much they share" (seed: u64) {
  var rng = random.new(seed)
  sizes = [1, 2, 13, 31, 32, 33, 254, 255, 256, 286, 287, 288]
  list = List.filled_by(20, _ => {
    List.filled_by(sizes[rng.below(sizes.size)], _ => if rng.below(30) == 0 {
      u8('b')
    } else {
      'a'
    })
  })

  expect round_trip(list) == list
}

test "a name that's like the one before takes three bytes" {
  var names = Names()
  for job in 0..10 {
    names.add("build-123456{job}".pad_end(2 * row_bytes), 13, 13)
  }

  expect names.bytes.size == 15 + 9 * 3 and names.is_ascii

  names.add("é".pad_end(2 * row_bytes), 2, 1)
  expect not names.is_ascii
}
