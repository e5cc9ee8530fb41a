// The ready queue's entries as a plain list, which its tree is proved to stand for.

// A job whose `burst` ends in `last_round`.
pub spec data Entry { last_round: Int, burst: Int }

// How many of the first `count` entries end in `round`.
pub spec fn endings_in(entries: [Entry], round: Int, count: Int) -> Int {
  opaque

  decreases max(count, 0)
  claim 0 <= result <= max(count, 0)

  if not (0 < count <= entries.size) { return 0 }
  endings_in(entries, round, count - 1) + Int(entries[count - 1].last_round == round)
}

// The entries that don't end in `round`.
pub spec fn staying(entries: [Entry], round: Int) -> [Entry] {
  opaque

  entries.filter(entry => entry.last_round != round)
}

// The entries with their rounds counted from `origin`.
pub spec fn rebased(entries: [Entry], origin: Int) -> [Entry] {
  entries.map(entry => Entry { ..entry, last_round: entry.last_round - origin })
}

pub spec fn with_entry(entries: [Entry], at: Int, entry: Entry) -> [Entry] {
  if 0 <= at <= entries.size { entries[..at] + [entry] + entries[at..] } else { entries }
}

pub proof fn endings_between(entries: [Entry], round: Int, from: Int, to: Int) {
  require 0 <= from <= to <= entries.size
  decreases to

  spec between = endings_in(entries, round, to) - endings_in(entries, round, from)
  claim 0 <= between <= to - from
  claim (between == 0) == every at in from..to { entries[at].last_round != round }

  if from < to { endings_between(entries, round, from, to - 1) }
}

pub proof fn endings_step(entries: [Entry], round: Int, at: Int) {
  require 0 <= at < entries.size
  claim endings_in(entries, round, at + 1)
    == endings_in(entries, round, at) + Int(entries[at].last_round == round)
}

pub proof fn endings_of_part(entries: [Entry], round: Int, from: Int, to: Int, count: Int) {
  require 0 <= from <= to <= entries.size, 0 <= count <= to - from
  decreases count
  claim endings_in(entries, round, from) + endings_in(entries[from..to], round, count)
    == endings_in(entries, round, from + count)

  if count > 0 { endings_of_part(entries, round, from, to, count - 1) }
}

pub proof fn staying_size(entries: [Entry], round: Int, count: Int) {
  require 0 <= count <= entries.size
  decreases count
  claim staying(entries[..count], round).size == count - endings_in(entries, round, count)

  if count > 0 { staying_size(entries, round, count - 1) }
}

// Those that stay from a part of the list are a part of those that stay.
pub proof fn staying_part(entries: [Entry], round: Int, from: Int, to: Int) {
  require 0 <= from <= to <= entries.size

  spec start = from - endings_in(entries, round, from)
  spec end = to - endings_in(entries, round, to)
  claim 0 <= start <= end <= staying(entries, round).size
    and staying(entries, round)[start..end] == staying(entries[from..to], round)

  staying_size(entries, round, to)
}

// An entry that stays moves up by the endings before it.
pub proof fn stays_at(entries: [Entry], round: Int, at: Int) {
  require 0 <= at < entries.size, entries[at].last_round != round

  spec moved = at - endings_in(entries, round, at)
  claim moved < staying(entries, round).size and staying(entries, round)[moved] == entries[at]

  staying_part(entries, round, at, at + 1)
}

// Where each entry that stays used to be.
pub spec fn stayers(entries: [Entry], round: Int, count: Int) -> [Int] {
  opaque

  decreases max(count, 0)
  claim not (0 <= count <= entries.size) or result.size == count - endings_in(entries, round, count)
  claim every moved, at in result {
    0 <= at < min(count, entries.size)
      and entries[at].last_round != round
      and moved == at - endings_in(entries, round, at)
  }

  if not (0 < count <= entries.size) { return [] }
  proof endings_step(entries, round, count - 1)
  earlier = stayers(entries, round, count - 1)
  if entries[count - 1].last_round == round { earlier } else { earlier + [count - 1] }
}

// No two endings have the same number of others before them.
pub proof fn endings_differ(entries: [Entry], round: Int, at: Int) {
  require 0 <= at < entries.size, entries[at].last_round == round
  claim every other, entry in entries {
    if entry.last_round == round and other != at {
      endings_in(entries, round, other) != endings_in(entries, round, at)
    }
  }
}

// Where each entry that ends was.
pub spec fn enders(entries: [Entry], round: Int, count: Int) -> [Int] {
  opaque

  decreases max(count, 0)
  claim result.size == endings_in(entries, round, count)
  claim every index, at in result {
    0 <= at < min(count, entries.size)
      and entries[at].last_round == round
      and index == endings_in(entries, round, at)
  }

  if not (0 < count <= entries.size) { return [] }
  proof endings_step(entries, round, count - 1)
  earlier = enders(entries, round, count - 1)
  if entries[count - 1].last_round == round { earlier + [count - 1] } else { earlier }
}

pub proof fn is_stayer(entries: [Entry], round: Int, count: Int, at: Int) {
  require 0 <= at < count <= entries.size, entries[at].last_round != round
  decreases count

  spec moved = at - endings_in(entries, round, at)
  claim moved < stayers(entries, round, count).size and stayers(entries, round, count)[moved] == at

  if at < count - 1 { is_stayer(entries, round, count - 1, at) }
}
