// How a job is packed into 32-bit words. All that a simulation needs of a job is in one short
// record, so the end of a burst costs one cache miss. A record has these parts:
//
// - The arrival time. If it takes one word, it's counted from the arrival in the record before.
// - The bursts, of which the last is marked.
// - A slot of two words. Until the job finishes, that has the time when it would finish if it
//   never waited, and from then on it has the time that it waited.
//
// A number takes one word if it's below 2^30, and otherwise three.
import masks
import ./workload { Time }

const last_mark: u32 = 1 << 31
const long_mark: u32 = 1 << 30
const low_31_bits = (1 << 31) - 1

pub const slot_words = 2

// `end` is the position just after the number.
pub data Number { value: Int, is_last: Bool, end: Int }

// Only a first word can have the last mark, so a record's end can be found without decoding it.
fn push_long(edit words: List<u32>, value: Time, mark: u32) {
  words.push(mark | long_mark | u32(value >> 62))
  words.push(u32((value >> 31) & low_31_bits))
  words.push(u32(value & low_31_bits))
}

pub inline fn push_arrival(edit words: List<u32>, arrival: Time, previous: Time?) {
  if previous is some(time) and 0 <= arrival - time < long_mark {
    words.push(u32(arrival - time))
  } else {
    push_long(edit words, arrival, 0)
  }
}

fn push_burst(edit words: List<u32>, burst: Time, is_last: Bool) {
  mark = u32(is_last) << 31
  if burst < long_mark { words.push(mark | u32(burst)) } else { push_long(edit words, burst, mark) }
}

// None of them is longer than `longest`.
pub inline fn push_bursts(edit words: List<u32>, bursts: [Time], longest: Int) {
  if longest >= long_mark {
    for at, burst in bursts { push_burst(edit words, burst, at == bursts.size - 1) }
    return
  }

  for burst in bursts { words.push(u32(burst)) }
  words[words.size - 1] |= last_mark
}

pub inline fn push_slot(edit words: List<u32>, time: Time) {
  words.push(u32.wrap(time))
  words.push(u32(time >> 32))
}

pub inline fn burst_at(words: [u32], at: Int) -> Number {
  word = words[at]
  is_last = word & last_mark != 0
  if word & long_mark == 0 {
    return Number { value: word & (long_mark - 1), is_last, end: at + 1 }
  }

  value = (Int(word & 1) << 62) | (Int(words[at + 1]) << 31) | Int(words[at + 2])
  Number { value, is_last, end: at + 3 }
}

// `previous` is the arrival time in the record before the one at `at`.
pub inline fn arrival_at(words: [u32], at: Int, previous: Int) -> Number {
  number = burst_at(words, at)
  if words[at] & long_mark == 0 {
    Number { ..number, value: previous + number.value }
  } else {
    number
  }
}

pub inline fn slot_at(words: [u32], at: Int) -> Int { Int(words[at]) | (Int(words[at + 1]) << 32) }

pub inline fn set_slot(edit words: [u32], at: Int, time: Time) {
  words[at + 1] = u32(time >> 32)
  words[at] = u32.wrap(time)
}

// Starts to load a burst, and the next two bursts or the slot.
pub inline fn prefetch(words: [u32], burst: Int) {
  words.prefetch(burst)
  words.prefetch(burst + 2)
}

// Where the next record starts, given the position of any burst in this one.
pub inline fn next_record(words: [u32], burst: Int) -> Int {
  var at = burst
  while at <= words.size - 16 {
    row = words[at..at + 16]
    marks = masks.bitmask_x16(k => row[k] >= last_mark)
    at += marks.trailing_zeros()
    if marks != 0 { break }
  }

  while words[at] < last_mark { at += 1 }
  burst_at(words, at).end + slot_words
}
