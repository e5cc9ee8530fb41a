import /src/common/workload { max_time }

const edges: List<Time> = [0, 1, (1 << 30) - 1, 1 << 30, 1 << 31, (1 << 32) - 1, 1 << 62, max_time]

test "a record reads back the same, whatever the size of its numbers" {
  previous = each(none, Time(0), 1 << 30, max_time)
  for arrival in edges {
    for burst in edges {
      var words = List<u32>()
      push_arrival(edit words, arrival, previous)
      push_burst(edit words, burst, false)
      push_burst(edit words, arrival, true)
      push_slot(edit words, burst)

      start = arrival_at(words, 0, previous else 77)
      first = burst_at(words, start.end)
      last = burst_at(words, first.end)
      expect (start.value, first.value, last.value) == (arrival, burst, arrival)
      expect not first.is_last and last.is_last
      expect slot_at(words, last.end) == burst
      set_slot(edit words, last.end, arrival)
      expect slot_at(words, last.end) == arrival
    }
  }
}

test "the next record is found after any number of bursts" {
  burst = each(Time(5), (1 << 62) - 1)
  words_after = each(0, 20)
  for count in 1..40 {
    var words = List<u32>()
    for left in reverse 0..count { push_burst(edit words, burst, left == 0) }
    push_slot(edit words, (1 << 62) - 1)
    end = words.size
    words.grow_by(words_after, last_mark)
    expect next_record(words, 0) == end
  }
}
