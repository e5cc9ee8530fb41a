// Plays a few hundred turns of a list at once. Taken one by one, each turn has several choices that
// the processor can't predict. So this notes when each job joins the back of the queue, almost
// without branching, and then sorts them by that time.
//
// To pick some items without a branch, a loop here writes every item at the end of those it has
// kept, and only counts the ones it wants.
import ./due_queue { Due }
import ./packed { Settings }
import ./record
import ./timeline { Finish, Timeline }

// A job in the computation burst at position `burst` in the records.
pub data Task { burst: Int = 0, left: Int = 0 }

// A task that joins the queue at `time`. Of those that join together, arrivals and returns go
// first, and their `order` is their burst. The others are ordered by their turns.
data Joining { time: Int = 0, order: Int = 0, task: Task = Task {} }

const first_turn_order = 1 << 60

inline fn Joining.is_before(self, other: Joining) -> Bool {
  @time <= other.time and (@time < other.time or @order < other.order)
}

// A burst's last turn, which ends at `time`. `next` is a position in its record.
data LastTurn { time: Int = 0, turn: Int = 0, next: Int = 0 }

pub const max_turns = 256

// Sorting by buckets is quick for about as many jobs as there are turns.
const max_buckets = 2 * max_turns
const max_bucketed = 4 * max_turns

// Between calls of `play` it holds the jobs in `away`, and the other lists are only scratch space.
pub type TurnSorter {
  away: List<Joining> = [],
  away_count: Int = 0,
  joining: List<Joining> = [],
  sorted: List<Joining> = [],
  last_turns: List<LastTurn> = [],
  finishes: List<Finish> = [],
}

pub fn TurnSorter.new() -> TurnSorter { TurnSorter {} }

data Turns { end: Int, preempted: Int, ended: Int }

inline fn take_turns(
  settings: Settings,
  tasks: [Task],
  words: [u32],
  start: Int,
  edit joining: [Joining],
  edit last_turns: [LastTurn],
) -> Turns {
  var now = start, preempted = 0
  for turn, task in tasks {
    record.prefetch(words, task.burst)
    left = task.left - settings.quantum
    now += settings.switch_cost + min(task.left, settings.quantum)
    joining[preempted] = Joining {
      time: now,
      order: first_turn_order + turn,
      task: Task { ..task, left },
    }

    last_turns[turn - preempted] = LastTurn { time: now, turn, next: task.burst }
    preempted += Int(left > 0)
  }

  Turns { end: now, preempted, ended: tasks.size - preempted }
}

// Keeps the turns whose jobs go on to input/output, and returns how many those are.
inline fn split_finishes(
  words: [u32],
  edit last_turns: [LastTurn],
  edit finishes: [Finish],
) -> Int {
  var finished = 0
  for at in 0..last_turns.size {
    last = copy last_turns[at]
    burst = record.burst_at(words, last.next)
    finishes[finished] = Finish { slot: burst.end, time: last.time }
    last_turns[at - finished] = LastTurn { ..last, next: burst.end }
    finished += Int(burst.is_last)
  }

  last_turns.size - finished
}

inline fn find_returns(words: [u32], blocked: [LastTurn], edit returns: [Joining]) {
  for at, last in blocked {
    input_output = record.burst_at(words, last.next)
    burst = input_output.end

    // A job that returns at once queues behind those that were ready when its turn ended.
    order = if input_output.value == 0 { first_turn_order + last.turn } else { burst }
    task = Task { burst, left: record.burst_at(words, burst).value }
    returns[at] = Joining { time: last.time + input_output.value, order, task }
  }
}

// Moves the jobs that return by `end` to `returned`, and says how many they are.
inline fn split_returned(edit away: [Joining], end: Int, edit returned: [Joining]) -> Int {
  var count = 0
  for at in 0..away.size {
    job = copy away[at]
    returned[count] = job
    away[at - count] = job
    count += Int(job.time <= end)
  }

  count
}

// Their times are from `start` to `end`.
inline fn sort(jobs: [Joining], start: Int, end: Int, edit sorted: [Joining]) {
  if jobs.size > max_bucketed {
    sorted.copy_from(jobs)
    return sorted.sort_with(Joining.is_before)
  }

  shift = ((end - start) / max_buckets).bit_width()
  var places = [u16(0); max_buckets], place: u16 = 0
  for job in jobs { places[(job.time - start) >> shift] += 1 }
  for edit count in places[..((end - start) >> shift) + 1] { place += replace(edit count, place) }
  for job in jobs {
    edit next = places[(job.time - start) >> shift]
    sorted[next] = job
    next += 1
  }

  // Only a few share a bucket.
  for at in 1..sorted.size {
    var back = at
    while back > 0 and sorted[back].is_before(sorted[back - 1]) {
      sorted.swap(back, back - 1)
      back -= 1
    }
  }
}

// Gives the tasks their turns from `start` on, and returns when the last one ends. Some other job
// has to be waiting, so that none of them is ever alone.
pub simd fn TurnSorter.play(
  edit self,
  settings: Settings,
  tasks: [Task],
  edit next: List<Task>,
  edit timeline: Timeline,
  words: [u32],
  start: Int,
) -> Int {
  require tasks.size <= max_turns

  if @away_count > max_turns { @release(edit timeline) }
  @away.grow_to(2 * max_turns, Joining {})
  @joining.grow_to(3 * max_turns, Joining {})
  @last_turns.grow_to(max_turns, LastTurn {})
  @finishes.grow_to(max_turns, Finish { slot: 0, time: 0 })

  turns = take_turns(settings, tasks, words, start, edit @joining, edit @last_turns)
  blocked = split_finishes(words, edit @last_turns[..turns.ended], edit @finishes)
  timeline.add_finishes(@finishes[..turns.ended - blocked])
  find_returns(words, @last_turns[..blocked], edit @away[@away_count..])
  returned =
    split_returned(edit @away[..@away_count + blocked], turns.end, edit @joining[turns.preempted..])
  @away_count += blocked - returned

  var count = turns.preempted + returned
  while timeline.next_time <= turns.end {
    time = timeline.next_time
    burst = timeline.take_next(words)
    if count == @joining.size { @joining.grow_by(count, Joining {}) }
    @joining[count] = Joining {
      time,
      order: burst,
      task: Task { burst, left: record.burst_at(words, burst).value },
    }

    count += 1
  }

  @sorted.grow_to(count, Joining {})
  sort(@joining[..count], start, turns.end, edit @sorted[..count])
  for job in @sorted[..count] { next.push(job.task) }
  turns.end
}

// Gives the timeline the jobs that are still in input/output. This has to follow the last `play`.
pub fn TurnSorter.release(edit self, edit timeline: Timeline) {
  for job in @away[..@away_count] {
    timeline.add_return(Due { time: job.time, burst: job.task.burst })
  }

  @away_count = 0
}
