part of record

// A `Number`, for proofs.
pub spec data Read { value: Int, is_last: Bool, end: Int }

pub spec fn Number.view(self) -> Read { Read { value: @value, is_last: @is_last, end: @end } }

spec fn word_at(words: [u32], at: Int) -> Int { Int(words.get(at) else 0) }

pub spec fn number_at(words: [u32], at: Int) -> Read {
  opaque

  word = word_at(words, at)
  is_last = word >= last_mark
  if word % last_mark < long_mark {
    return Read { value: word % long_mark, is_last, end: at + 1 }
  }

  Read {
    value: long_value(words.get(at) else 0, words.get(at + 1) else 0, words.get(at + 2) else 0),
    is_last,
    end: at + 3,
  }
}

spec fn long_value(high: u32, middle: u32, low: u32) -> Int {
  (Int(high & 1) << 62) | (Int(middle) << 31) | Int(low)
}

pub spec fn slot_value(words: [u32], at: Int) -> Int {
  word_at(words, at) + word_at(words, at + 1) * (1 << 32)
}

spec fn has_long(words: [u32], at: Int, value: Int, is_last: Bool) -> Bool {
  0 <= at < words.size - 2
    and 0 <= words[at] - long_mark - (if is_last { last_mark } else { 0 }) <= 1
    and words[at + 1] < last_mark
    and words[at + 2] < last_mark
    and value == long_value(words[at], words[at + 1], words[at + 2])
}

pub spec fn size_of(value: Int) -> Int {
  if value < long_mark { 1 } else { 3 }
}

spec fn has_number(words: [u32], at: Int, value: Int, is_last: Bool) -> Bool {
  if value >= long_mark { return has_long(words, at, value, is_last) }

  0 <= at < words.size and value >= 0 and words[at] == value + if is_last { last_mark } else { 0 }
}

// Whether an arrival time is in the words from `at` to `end`.
pub spec fn has_arrival(words: [u32], at: Int, end: Int, arrival: Int, previous: Int) -> Bool {
  if end == at + 3 { return has_long(words, at, arrival, false) }

  end == at + 1
    and arrival - previous < long_mark
    and has_number(words, at, arrival - previous, false)
}

// How many words a job's first `count` bursts take.
pub spec fn offset(bursts: [Int], count: Int) -> Int {
  decreases max(count, 0)
  claim result >= 0

  if 0 < count <= bursts.size { offset(bursts, count - 1) + size_of(bursts[count - 1]) } else { 0 }
}

pub proof fn offsets_rise(bursts: [Int]) {
  claim every later in 0..bursts.size + 1 {
    every sooner in 0..later {
      offset(bursts, sooner) + size_of(bursts[sooner]) <= offset(bursts, later)
    }
  }
}

pub spec fn has_bursts(words: [u32], first: Int, bursts: [Int]) -> Bool {
  every at, burst in bursts {
    has_number(words, first + offset(bursts, at), burst, at == bursts.size - 1)
  }
}

// Whether the words from `start` to `end` are a record of this job, whatever its slot has.
pub spec fn has_record(
  words: [u32],
  start: Int,
  first: Int,
  end: Int,
  job: Job,
  previous: Int,
) -> Bool {
  opaque

  claim not result
    or (0 <= start < first
      and first + offset(job.bursts, job.bursts.size) + slot_words == end
      and end <= words.size)

  has_arrival(words, start, first, job.arrival, previous)
    and has_bursts(words, first, job.bursts)
    and first + offset(job.bursts, job.bursts.size) + slot_words == end
    and end <= words.size
}

pub proof fn makes_record(
  head: [u32],
  body: [u32],
  words: [u32],
  start: Int,
  job: Job,
  previous: Int,
) {
  require has_arrival(head, start, head.size, job.arrival, previous),
    has_bursts(body, head.size, job.bursts)
  require body.size == head.size + offset(job.bursts, job.bursts.size),
    words.size == body.size + slot_words
  require body[..head.size] == head, words[..body.size] == body
  claim has_record(words, start, head.size, words.size, job, previous)
}

// A record can be copied `shift` words on. One that has its whole arrival time can follow any
// other.
pub proof fn moves_record(
  words: [u32],
  moved: [u32],
  shift: Int,
  start: Int,
  first: Int,
  end: Int,
  job: Job,
  previous: Int,
  now_previous: Int,
) {
  require has_record(words, start, first, end, job, previous),
    0 <= start + shift,
    end + shift <= moved.size
  require every at in start..end - slot_words { moved[at + shift] == words[at] }
  require previous == now_previous or first == start + 3
  claim has_record(moved, start + shift, first + shift, end + shift, job, now_previous)
}

// The first word from `at` on that has the last mark.
pub spec fn first_mark(words: [u32], at: Int) -> Int {
  opaque

  decreases max(words.size - at, 0)

  if 0 <= at < words.size and words[at] < last_mark { first_mark(words, at + 1) } else { at }
}

pub proof fn finds_end(words: [u32], start: Int, first: Int, end: Int, job: Job, previous: Int) {
  require has_record(words, start, first, end, job, previous), job.bursts.size > 0
  claim number_at(words, first_mark(words, first)).end + slot_words == end

  last = job.bursts.size - 1
  prove every count in 0..last + 1 {
    every at in first..first + offset(job.bursts, count) {
      at < words.size and words[at] < last_mark
    }
  }
}
