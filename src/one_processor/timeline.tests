import /src/common/samples { workload_of }
import ./packing/packed

test "arrivals and returns come in order of time, and then in the file's order" {
  workload = workload_of(4, 0, [(9, [1]), (0, [2, 7, 3]), (9, [4]), (5, [6])])
  jobs = packed.pack(workload, 3)
  var words = jobs.words, timeline = Timeline(words, jobs.layout, 0, false)
  first = record.burst_at(words, timeline.take_next(words))
  timeline.end_burst(words, first, 2)

  var order = List<(Int, Int)>()
  while not timeline.is_empty() {
    time = timeline.next_time
    order.push((time, record.burst_at(words, timeline.take_next(words)).value))
  }

  expect order == [(5, 6), (9, 1), (9, 3), (9, 4)]
}

test "sorted arrivals are all found, though they're read a few at a time" {
  count = each(0, 1, arrivals_at_once, arrivals_at_once + 1, 3 * arrivals_at_once)
  var workload = workload_of(4, 0, [])
  for job in 0..count { workload.add(10 * job, [job]) }
  jobs = packed.pack(workload, 100)
  words = jobs.words
  var timeline = Timeline(words, jobs.layout, 0, true)
  for job in 0..count {
    expect timeline.next_time == 10 * job
    expect record.burst_at(words, timeline.take_next(words)).value == job
  }

  expect timeline.is_empty()
}

test "a finished job's slot has its waiting time, which leaves out its bursts" {
  jobs = packed.pack(workload_of(4, 0, [(10, [2, 7, 3])]), 1)
  var words = jobs.words, timeline = Timeline(words, jobs.layout, 0, true)
  for end in [13, 27] {
    burst = record.burst_at(words, timeline.take_next(words))
    timeline.end_burst(words, burst, end)
  }

  timeline.record_waits(edit words)
  expect record.slot_at(words, words.size - record.slot_words) == 5
  expect timeline.finish(27) == Findings { start: 10, end: 27, longest_wait: 5 }
}

// The times and the bursts of the jobs that are due by `end`.
fn Timeline.take_until(edit self, words: [u32], end: Int) -> List<(Int, Int)> {
  var taken = List<(Int, Int)>()
  while @next_time <= end { taken.push((@next_time, @take_next(words))) }
  taken
}

test "jobs that are handed over come out as they would have, however many there are at once" {
  is_sorted = each(true, false)
  step = each(1, 3, 42, 43, 200, 1000)
  var workload = workload_of(4, 0, [])
  for job in 0..600 {
    workload.add(if is_sorted { job / 3 } else { job * 7 % 200 }, [1])
  }

  jobs = packed.pack(workload, 50)
  var whole =
    Timeline(jobs.words, jobs.layout, 0, is_sorted, jobs.block_bounds[..jobs.block_count()])
  for burst in 0..200 {
    whole.add_return(Due { time: burst * 13 % 150, burst: 10_000 + burst })
  }

  var divided = copy whole, part = Timeline.for_part(jobs.layout)
  for end in 0..200 + step by step {
    divided.hand_over(jobs.words, end, edit part)
    expect part.take_until(jobs.words, end) == whole.take_until(jobs.words, end)
    expect divided.next_time == whole.next_time
    part.add_return(Due { time: end + 1, burst: 0 })  // It's dropped at the next handover.
  }

  expect divided.is_empty()
}
