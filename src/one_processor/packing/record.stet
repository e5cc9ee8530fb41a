// How a job is packed into 32-bit words. All that a simulation needs of a job is in one short
// record, so the end of a burst costs one cache miss. A record has these parts:
//
// - The arrival time. If it takes one word, it's counted from the arrival in the record before.
// - The bursts, of which the last is marked.
// - A slot of two words. Until the job finishes, that has the time when it would finish if it
//   never waited, and from then on it has the time that it waited.
//
// A number takes one word if it's below 2^30, and otherwise three.
part proofs/record

import masks
import /src/common/workload { Time }
import /src/rules/rules { Job }

const last_mark: u32 = 1 << 31
const long_mark: u32 = 1 << 30
const low_31_bits = (1 << 31) - 1

pub const slot_words = 2

// `end` is the position just after the number.
pub data Number { value: Int, is_last: Bool, end: Int }

// Only a first word can have the last mark, so a record's end can be found without decoding it.
fn push_long(edit words: List<u32>, value: Time, mark: u32) {
  proved require mark == 0 or mark == last_mark
  claim words.size == old words.size + 3 and words[..old words.size] == old words
  claim has_long(words, old words.size, value, mark != 0)

  words.push(mark | long_mark | u32(value >> 62))
  words.push(u32((value >> 31) & low_31_bits))
  words.push(u32(value & low_31_bits))
}

pub inline fn push_arrival(edit words: List<u32>, arrival: Time, previous: Time?) {
  claim words.size > old words.size and words[..old words.size] == old words
  claim has_arrival(words, old words.size, words.size, arrival, previous else 0)
  claim previous is not none or words.size == old words.size + 3

  if previous is some(time) and 0 <= arrival - time < long_mark {
    words.push(u32(arrival - time))
  } else {
    push_long(edit words, arrival, 0)
  }
}

fn push_burst(edit words: List<u32>, burst: Time, is_last: Bool) {
  claim words.size == old words.size + size_of(burst) and words[..old words.size] == old words
  claim has_number(words, old words.size, burst, is_last)

  mark = u32(is_last) << 31
  if burst < long_mark { words.push(mark | u32(burst)) } else { push_long(edit words, burst, mark) }
}

// None of them is longer than `longest`.
pub inline fn push_bursts(edit words: List<u32>, bursts: [Time], longest: Int) {
  spec first = old words.size
  spec values = bursts.map(burst => Int(burst))
  proved require bursts.size > 0 and every burst in bursts { burst <= longest }
  claim words.size == first + offset(values, values.size) and words[..first] == old words
  claim has_bursts(words, first, values)

  if longest >= long_mark {
    for at, burst in bursts {
      invariant words.size == first + offset(values, at) and words[..first] == old words
      invariant every done in 0..at {
        has_number(words, first + offset(values, done), values[done], done == values.size - 1)
      }

      push_burst(edit words, burst, at == bursts.size - 1)
    }

    return
  }

  for at, burst in bursts {
    invariant words.size == first + at and words[..first] == old words
    invariant every done in 0..at { words[first + done] == values[done] }

    words.push(u32(burst))
  }

  words[words.size - 1] |= last_mark
}

pub inline fn push_slot(edit words: List<u32>, time: Time) {
  claim words.size == old words.size + slot_words and words[..old words.size] == old words
  claim slot_value(words, old words.size) == time

  words.push(u32.wrap(time))
  words.push(u32(time >> 32))
}

pub inline fn burst_at(words: [u32], at: Int) -> Number {
  claim result.view() == number_at(words, at)

  word = words[at]
  is_last = word & last_mark != 0
  if word & long_mark == 0 {
    return Number { value: word & (long_mark - 1), is_last, end: at + 1 }
  }

  value = (Int(word & 1) << 62) | (Int(words[at + 1]) << 31) | Int(words[at + 2])
  Number { value, is_last, end: at + 3 }
}

// `previous` is the arrival time in the record before the one at `at`.
pub inline fn arrival_at(words: [u32], at: Int, previous: Int) -> Number {
  claim result.end == number_at(words, at).end
  claim result.value == number_at(words, at).value + if result.end == at + 1 { previous } else { 0 }

  number = burst_at(words, at)
  if words[at] & long_mark == 0 {
    Number { ..number, value: previous + number.value }
  } else {
    number
  }
}

pub inline fn slot_at(words: [u32], at: Int) -> Int {
  claim result == slot_value(words, at)

  Int(words[at]) | (Int(words[at + 1]) << 32)
}

pub inline fn set_slot(edit words: [u32], at: Int, time: Time) {
  claim slot_value(words, at) == time
  claim every other, word in words { at <= other < at + slot_words or word == (old words)[other] }

  words[at + 1] = u32(time >> 32)
  words[at] = u32.wrap(time)
}

// Starts to load a burst, and the next two bursts or the slot.
pub inline fn prefetch(words: [u32], burst: Int) {
  words.prefetch(burst)
  words.prefetch(burst + 2)
}

// Where the next record starts, given the position of the first burst in this one.
pub inline fn next_record(words: [u32], burst: Int) -> Int {
  claim result == number_at(words, first_mark(words, burst)).end + slot_words

  var at = burst
  while at <= words.size - 16 {
    row = words[at..at + 16]
    marks = masks.bitmask_x16(k => row[k] >= last_mark)
    at += marks.trailing_zeros()
    if marks != 0 { break }
  }

  while words[at] < last_mark {
    invariant at >= burst
      and every skipped in burst..at { 0 <= skipped < words.size and words[skipped] < last_mark }

    at += 1
  }

  burst_at(words, at).end + slot_words
}
