// Plays a few hundred turns of a list at once. Taken one by one, each turn has several choices that
// the processor can't predict. So this notes when each job joins the back of the queue, almost
// without branching, and then sorts them by that time.
//
// To pick some items without a branch, a loop here writes every item at the end of those it has
// kept, and only counts the ones it wants.
part proofs/turn_sorter

import ../due_queue { Due }
import ../packing/packed { Settings }
import ../packing/record
import ../proofs/event { Event, drops_first, sorted_are_equal }
import ../proofs/joining {
  Join, elapsed, finishes_in, first_turn_order, is_finishing, join_at, join_for, joins,
}
import ../proofs/layout { Layout, reads }
import ../proofs/turns { Done, Ready, Round, are_in, play_is_in }
import ../timeline { Finish, Timeline, dones_of }

// A job in the computation burst at position `burst` in the records.
pub data Task { burst: Int = 0, left: Int = 0 }

pub spec fn Task.ready(self) -> Ready { Ready { burst: @burst, left: @left } }

pub spec fn ready_of(tasks: [Task]) -> [Ready] { tasks.map(task => task.ready()) }

// A task that joins the queue at `time`. Of those that join together, arrivals and returns go
// first, and their `order` is their burst. The others are ordered by their turns.
data Joining { time: Int = 0, order: Int = 0, task: Task = Task {} }

inline fn Joining.is_before(self, other: Joining) -> Bool {
  @time <= other.time and (@time < other.time or @order < other.order)
}

// A burst's last turn, which ends at `time`. `next` is a position in its record.
data LastTurn { time: Int = 0, turn: Int = 0, next: Int = 0 }

pub const max_turns = 256

// Sorting by buckets is quick for about as many jobs as there are turns.
const max_buckets = 2 * max_turns
const max_bucketed = 4 * max_turns

// Between calls of `play` it holds the jobs in `away`, and the other lists are only scratch space.
pub type TurnSorter {
  away: List<Joining> = [],
  away_count: Int = 0,
  joining: List<Joining> = [],
  sorted: List<Joining> = [],
  last_turns: List<LastTurn> = [],
  finishes: List<Finish> = [],
}

pub fn TurnSorter.new() -> TurnSorter { TurnSorter {} }

pub spec fn TurnSorter.is_empty(self) -> Bool { @away_count == 0 }

// Whether a round is as far on as this. The jobs that are away are in the sorter or the timeline.
pub spec fn TurnSorter.is_at(self, round: Round, timeline: Timeline, next: [Task]) -> Bool {
  round.is_in(timeline.layout)
    and round.next == ready_of(next)
    and round.finishes == timeline.finished()
    and 0 <= @away_count <= @away.size
    and (every job in @away[..@away_count] { job.is_return(timeline.layout) })
    and every event: Event {
      round.away.count_of(event)
        == timeline.away.count_of(event)
          + times_in(@away[..@away_count], join_for(timeline.layout, event))
    }
}

data Turns { end: Int, preempted: Int, ended: Int }

inline fn take_turns(
  settings: Settings,
  tasks: [Task],
  words: [u32],
  start: Int,
  edit joining: [Joining],
  edit last_turns: [LastTurn],
  layout: ProofOnly<Layout>,
) -> Turns {
  spec ready = ready_of(tasks)
  proved require settings.are_for(layout)
  claim result.end == start + elapsed(layout, ready, tasks.size)
  claim 0 <= result.preempted <= joining.size and 0 <= result.ended <= last_turns.size
  claim are_turns(
    joining[..result.preempted],
    last_turns[..result.ended],
    layout,
    ready,
    start,
    tasks.size,
  )

  var now = start, preempted = 0
  for turn, task in tasks {
    invariant now == start + elapsed(layout, ready, turn)

    spec (stayed, ended) = (joining[..preempted], last_turns[..turn - preempted])
    record.prefetch(words, task.burst)
    left = task.left - settings.quantum
    now += settings.switch_cost + min(task.left, settings.quantum)
    joining[preempted] = Joining {
      time: now,
      order: first_turn_order + turn,
      task: Task { ..task, left },
    }

    last_turns[turn - preempted] = LastTurn { time: now, turn, next: task.burst }
    proof adds_turn(
      stayed,
      ended,
      joining[preempted],
      last_turns[turn - preempted],
      layout,
      ready,
      start,
      turn,
    )
    preempted += Int(left > 0)
  }

  Turns { end: now, preempted, ended: tasks.size - preempted }
}

// Keeps the turns whose jobs go on to input/output, and returns how many those are.
inline fn split_finishes(
  words: [u32],
  edit last_turns: [LastTurn],
  edit finishes: [Finish],
  layout: ProofOnly<Layout>,
  tasks: ProofOnly<List<Ready>>,
  start: Int,
) -> Int {
  spec all = old last_turns
  proved require layout.fits(words) and are_in(tasks, layout)
  proved require every last in all {
    last.is_of(layout, tasks, start) and last.next == tasks[last.turn].burst
  }

  claim 0 <= result <= all.size and all.size - result <= finishes.size
  claim dones_of(finishes[..all.size - result]) == finishes_of(all, layout, tasks)
  claim every finish in finishes[..all.size - result] { layout.has_slot(finish.slot) }
  claim every last in last_turns[..result] { last.blocks(layout, tasks, start) }
  claim every join: Join {
    leading_to(last_turns[..result], layout, tasks, join) == leading_to(all, layout, tasks, join)
  }

  var finished = 0
  for at in 0..last_turns.size {
    invariant dones_of(finishes[..finished]) == finishes_of(all[..at], layout, tasks)
    invariant every join: Join {
      leading_to(last_turns[..at - finished], layout, tasks, join)
        == leading_to(all[..at], layout, tasks, join)
    }

    last = copy last_turns[at]
    proof reads(layout, words, last.next)
    burst = record.burst_at(words, last.next)
    finishes[finished] = Finish { slot: burst.end, time: last.time }
    last_turns[at - finished] = LastTurn { ..last, next: burst.end }
    finished += Int(burst.is_last)
    prove all[..at + 1] == all[..at] + [last]
  }

  last_turns.size - finished
}

inline fn find_returns(
  words: [u32],
  blocked: [LastTurn],
  edit comebacks: [Joining],
  layout: ProofOnly<Layout>,
  tasks: ProofOnly<List<Ready>>,
  start: Int,
) {
  proved require layout.fits(words) and are_in(tasks, layout)
  proved require every last in blocked { last.blocks(layout, tasks, start) }
  claim blocked.size <= comebacks.size
    and every at, last in blocked { comebacks[at].follows(last, layout, tasks, start) }

  for at, last in blocked {
    proof {
      reads(layout, words, tasks[last.turn].burst)
      reads(layout, words, layout.burst(tasks[last.turn].burst).next)
    }

    input_output = record.burst_at(words, last.next)
    burst = input_output.end

    // A job that returns at once queues behind those that were ready when its turn ended.
    order = if input_output.value == 0 { first_turn_order + last.turn } else { burst }
    task = Task { burst, left: record.burst_at(words, burst).value }
    comebacks[at] = Joining { time: last.time + input_output.value, order, task }
  }
}

// Moves the jobs that return by `end` to `returned`, and says how many they are.
inline fn split_returned(edit away: [Joining], end: Int, edit returned: [Joining]) -> Int {
  spec all = old away
  claim 0 <= result <= min(all.size, returned.size)
  claim returned[..result] == all.filter(job => job.time <= end)
  claim away[..all.size - result] == all.filter(job => job.time > end)

  var count = 0
  for at in 0..away.size {
    invariant 0 <= count <= min(at, returned.size)
      and every later in at..all.size { away[later] == all[later] }

    // Each job is written to both lists, and only counted in one.
    invariant returned[..count] == all[..at].filter(job => job.time <= end)
      and away[..at - count] == all[..at].filter(job => job.time > end)

    job = copy away[at]
    returned[count] = job
    away[at - count] = job
    count += Int(job.time <= end)
  }

  count
}

// Their times are from `start` to `end`.
inline fn sort(jobs: [Joining], start: Int, end: Int, edit sorted: [Joining]) {
  proved require sorted.size == jobs.size and every job in jobs { job.time <= end }
  claim is_permutation(sorted, jobs) and are_in_order(sorted)

  if jobs.size > max_bucketed {
    sorted.copy_from(jobs)
    return sorted.sort_with(Joining.is_before)
  }

  put_in_buckets(jobs, start, end, edit sorted)

  // Only a few share a bucket.
  for at in 1..sorted.size {
    invariant is_permutation(sorted, jobs) and (at > sorted.size or are_in_order(sorted[..at]))

    var back = at
    while back > 0 and sorted[back].is_before(sorted[back - 1]) {
      invariant 0 <= back <= at and is_permutation(sorted, jobs) and every later in 0..at + 1 {
        every sooner in 0..later { later == back or not sorted[later].is_before(sorted[sooner]) }
      }

      sorted.swap(back, back - 1)
      back -= 1
    }
  }
}

// Sorts them roughly, by the high bits of their times.
inline fn put_in_buckets(jobs: [Joining], start: Int, end: Int, edit sorted: [Joining]) {
  proved require sorted.size == jobs.size and every job in jobs { job.time <= end }
  claim is_permutation(sorted, jobs)

  shift = ((end - start) / max_buckets).bit_width()
  last = (end - start) >> shift
  spec buckets = jobs.map(job => bucket_of(job.time - start, shift))
  var places = [u16(0); max_buckets], place: u16 = 0
  for at, job in jobs {
    invariant every k in 0..at { 0 <= buckets[k] <= last }
    invariant every bucket, count in places { count == buckets[..at].count_of(bucket) }

    proof keeps_order(job.time - start, end - start, shift)
    places[(job.time - start) >> shift] += 1
    prove buckets[..at + 1] == buckets[..at] + [buckets[at]]
  }

  proof counts_below(buckets)
  for bucket in 0..last + 1 {
    invariant place == below(buckets, bucket) and bucket <= max_buckets
    invariant every k, count in places {
      count == if k < bucket { below(buckets, k) } else { buckets.count_of(k) }
    }

    place += replace(edit places[bucket], place)
  }

  spec var placed: List<Joining?> = jobs.map(_ => none)
  for at, job in jobs {
    invariant every bucket in 0..last + 1 {
      places[bucket] == below(buckets, bucket) + buckets[..at].count_of(bucket)
    }

    invariant placed.size == jobs.size and placed.count(each => each is none) == jobs.size - at
    invariant every k, each in placed { each is none or each == sorted[k] }
    invariant every each: Joining {
      placed.count(other => other == each) == jobs[..at].count_of(each)
    }

    invariant every bucket in 0..last + 1 {
      every k in Int(places[bucket])..below(buckets, bucket + 1) {
        k < placed.size and placed[k] is none
      }
    }

    prove buckets[..at + 1] == buckets[..at] + [buckets[at]]
      and jobs[..at + 1] == jobs[..at] + [job]
    prove buckets[..at + 1].count_of(buckets[at]) <= buckets.count_of(buckets[at])
    edit next = places[(job.time - start) >> shift]
    prove next < below(buckets, buckets[at] + 1) and placed[next] is none
    sorted[next] = job
    spec placed = placed.with_item_at(next, job)
    next += 1
  }

  prove every k, each in placed { each == sorted[k] }
  prove every each: Joining {
    sorted.count_of(each) == placed.count(other => other == each)
  }
}

// Gives the tasks their turns, and notes in `joining` the ones that are back in the queue by the
// end of the last. Returns that time, and how many they are.
inline fn TurnSorter.run_turns(
  edit self,
  settings: Settings,
  tasks: [Task],
  edit timeline: Timeline,
  words: [u32],
  start: Int,
) -> (Int, Int) {
  spec layout = old timeline.layout
  spec ready = ready_of(tasks)
  proved require timeline.is_valid()
    and layout.fits(words)
    and settings.are_for(layout)
    and are_in(ready, layout)
  proved require 0 <= @away_count <= @away.size
    and every job in @away[..@away_count] { job.is_return(layout) }
  claim timeline.follows(old timeline) and timeline.lone_turns() == (old timeline).lone_turns()
  claim timeline.away == old timeline.away
    and result.0 == start + elapsed(layout, ready, tasks.size)
  claim timeline.finished()
    == (old timeline).finished() + finishes_in(layout, ready, start, tasks.size)
  claim 0 <= @away_count <= @away.size and 0 <= result.1 <= @joining.size
  claim every job in @away[..@away_count] { job.is_return(layout) }
  claim every join: Join {
    all = times_in((old @away)[..old @away_count], join)
      + joins(layout, ready, 0, join.later_by(-start))
    times_in(@joining[..result.1], join) == (if join.time <= result.0 { all } else { 0 })
      and times_in(@away[..@away_count], join) == if join.time > result.0 { all } else { 0 }
  }

  spec was_away = @away[..@away_count]
  @away.grow_to(2 * max_turns, Joining {})
  @joining.grow_to(3 * max_turns, Joining {})
  @last_turns.grow_to(max_turns, LastTurn {})
  @finishes.grow_to(max_turns, Finish { slot: 0, time: 0 })

  turns =
    take_turns(settings, tasks, words, start, edit @joining, edit @last_turns, timeline.layout)
  spec (stayed, ended) = (@joining[..turns.preempted], @last_turns[..turns.ended])
  blocked = split_finishes(
    words,
    edit @last_turns[..turns.ended],
    edit @finishes,
    timeline.layout,
    proof_only(ready),
    start,
  )
  timeline.add_finishes(@finishes[..turns.ended - blocked])
  find_returns(
    words,
    @last_turns[..blocked],
    edit @away[@away_count..],
    timeline.layout,
    proof_only(ready),
    start,
  )
  spec gone = @away[@away_count..@away_count + blocked]
  spec all_away = @away[..@away_count + blocked]
  prove all_away == was_away + gone
  proof counts_turns(stayed, ended, @last_turns[..blocked], gone, layout, ready, start)
  returned =
    split_returned(edit @away[..@away_count + blocked], turns.end, edit @joining[turns.preempted..])
  @away_count += blocked - returned
  prove @joining[..turns.preempted + returned]
    == stayed + all_away.filter(job => job.time <= turns.end)
  proof splits_by_time(all_away, turns.end)
  (turns.end, turns.preempted + returned)
}

// Adds the timeline's jobs that are due by `end` to the `first` in `joining`. Returns how many it
// has then.
inline fn TurnSorter.take_due(
  edit self,
  edit timeline: Timeline,
  words: [u32],
  end: Int,
  first: Int,
) -> Int {
  spec layout = old timeline.layout
  proved require timeline.is_valid() and layout.fits(words) and 0 <= first <= @joining.size
  claim timeline.has_log_of(old timeline) and 0 <= result <= @joining.size
  claim every event: Event {
    timeline.away.count_of(event)
      == if event.time > end { (old timeline.away).count_of(event) } else { 0 }
  }

  claim every join: Join {
    times_in(@joining[..result], join) - times_in((old @joining)[..first], join)
      == taken_from(old timeline.away, timeline.away, layout, join)
  }

  var count = first
  while timeline.next_time <= end {
    invariant every event: Event {
      event.time <= end or timeline.away.count_of(event) == (old timeline.away).count_of(event)
    }

    spec (away, joined) = (timeline.away, @joining[..count])
    time = timeline.next_time
    burst = timeline.take_next(words)
    proof reads(layout, words, burst)

    if count == @joining.size { @joining.grow_by(count, Joining {}) }
    @joining[count] = Joining {
      time,
      order: burst,
      task: Task { burst, left: record.burst_at(words, burst).value },
    }

    prove @joining[..count + 1] == joined + [@joining[count]]
      and @joining[count].join() == join_for(layout, away[0])
    count += 1
  }

  count
}

// Gives the tasks their turns from `start` on, and returns when the last one ends. Some other job
// has to be waiting, so that none of them is ever alone.
pub simd fn TurnSorter.play(
  edit self,
  settings: Settings,
  tasks: [Task],
  edit next: List<Task>,
  edit timeline: Timeline,
  words: [u32],
  start: Int,
  round: ProofOnly<Round>,
) -> Int {
  spec layout = old timeline.layout
  spec ready = ready_of(tasks)
  spec played = round.play(layout, ready)
  require tasks.size <= max_turns
  proved require timeline.is_valid()
    and layout.fits(words)
    and settings.are_for(layout)
    and are_in(ready, layout)
  proved require @is_at(round, timeline, next) and round.now == start
  claim timeline.follows(old timeline) and timeline.lone_turns() == (old timeline).lone_turns()
  claim @is_at(played, timeline, next) and played.now == result

  if @away_count > max_turns { @release(edit timeline, round, proof_only(next)) }
  spec was_away = @away[..@away_count]
  (end, back) = @run_turns(settings, tasks, edit timeline, words, start)
  count = @take_due(edit timeline, words, end, back)
  prove every join: Join {
    times_in(@joining[..count], join)
      == if join.time <= end { joining.will_join(round, layout, ready, 0, start, join) } else { 0 }
  } by {
    counts_returns(was_away, layout, join)
  }

  prove every job in @joining[..count] { job.time <= end } by {
    prove times_in(@joining[..count], job.join()) > 0
  }

  @sorted.grow_to(count, Joining {})
  sort(@joining[..count], start, end, edit @sorted[..count])
  for at, job in @sorted[..count] {
    invariant ready_of(next) == round.next + joins_of(@sorted[..at]).map(join => join.task)

    next.push(job.task)
  }

  proof {
    keeps_counts(@sorted[..count], @joining[..count])
    joining.joins_in_order(joins_of(@sorted[..count]), round, layout, ready, 0, start)
    joining.sums_up(round, layout, ready, 0, start, round.finishes)
    play_is_in(round, layout, ready)
    prove ready[0..] == ready
  }

  end
}

// Gives the timeline the jobs that are still in input/output. This has to follow the last `play`.
pub fn TurnSorter.release(
  edit self,
  edit timeline: Timeline,
  round: ProofOnly<Round>,
  next: ProofOnly<List<Task>>,
) {
  proved require timeline.is_valid() and @is_at(round, timeline, next)
  claim timeline.has_log_of(old timeline) and timeline.away == round.away and @is_empty()

  for at, job in @away[..@away_count] {
    invariant timeline.has_log_of(old timeline) and every event: Event {
      timeline.away.count_of(event)
        == (old timeline.away).count_of(event)
          + times_in(@away[..at], join_for(timeline.layout, event))
    }

    prove @away[..at + 1] == @away[..at] + [job]
    timeline.add_return(Due { time: job.time, burst: job.task.burst })
  }

  proof sorted_are_equal(timeline.away, round.away)
  @away_count = 0
}
