// Keeps the packed jobs that aren't ready to run, as calendar.stet does for the plain simulation.
// Its methods take the jobs' records as `words`, and know a job by its current burst's position.
import ./due_queue { Due, DueQueue, not_due }
import ./record

// Turns of a burst that weren't preemptions, since no other job was ready when they ended.
pub data LoneTurns { burst: Int, turns: Int }

// What a simulation finds, besides the waiting times that it leaves in the records.
pub data Findings {
  start: Int = 0,  // the first arrival
  end: Int = 0,
  idle: Int = 0,
  longest_wait: Int = 0,
  lone_turns: List<LoneTurns> = [],
}

// Adds the findings of a later stretch, whose positions are counted from `start`.
pub fn Findings.append(edit self, later: Findings, start: Int) {
  require later.start > @end  // Otherwise its jobs would have met the earlier ones.

  @idle += later.start - @end + later.idle
  @end = later.end
  @longest_wait = max(@longest_wait, later.longest_wait)
  for lone in later.lone_turns {
    @lone_turns.push(LoneTurns { ..lone, burst: start + lone.burst })
  }
}

// A job that finished at `time`, and where its slot is.
pub data Finish { slot: Int, time: Int }

const finishes_at_once = 1024

// How many finishes ahead a slot is loaded into the cache.
const lookahead = 16

// Records that are in order of arrival are read this many at a time, so they stay in the cache.
const arrivals_at_once = 128

pub type Timeline {
  // The time of the next arrival or return from input/output, or `not_due`'s if none is left.
  pub readonly next_time: Int = 0,
  arrivals: List<Due> = [],
  next_arrival: Int = 0,  // an index into `arrivals`
  unread: Int = 0,        // where the first record that hasn't been in `arrivals` begins
  last_read_arrival: Int = 0,
  block_starts: List<Int> = [],  // Reading can skip to these records. The next is last.
  returns: DueQueue = DueQueue(),
  passing: List<Due> = [],      // only kept for its memory
  finishes: List<Finish> = [],  // whose waiting times have yet to be recorded
  findings: Findings = Findings {},
}

// `previous_arrival` is that of the record before these, and `block_starts` are the positions of
// some records that have their whole arrival time.
pub fn Timeline.new(
  words: [u32],
  previous_arrival: Int,
  is_sorted: Bool,
  block_starts: [Int] = [],
) -> Timeline {
  var timeline = Timeline {
    last_read_arrival: previous_arrival,
    block_starts: block_starts.reversed(),
  }

  timeline.read_arrivals(words, if is_sorted { arrivals_at_once } else { words.size })
  if not is_sorted { timeline.arrivals.sort_by_int(due => due.time) }
  timeline.next_time = timeline.arrivals[0].time
  timeline.findings.start = timeline.next_time
  timeline
}

// Ends the list with `not_due` if there are no more.
simd fn Timeline.read_arrivals(edit self, words: [u32], count: Int) {
  @arrivals.clear()
  @next_arrival = 0
  var at = @unread, time = @last_read_arrival
  while at < words.size and @arrivals.size < count {
    arrival = record.arrival_at(words, at, time)
    time = arrival.value
    @arrivals.push(Due { time, burst: arrival.end })
    at = record.next_record(words, arrival.end)
  }

  if at == words.size { @arrivals.push(not_due) }
  @unread = at
  @last_read_arrival = time
}

pub inline fn Timeline.is_empty(self) -> Bool { @next_time == not_due.time }

// Waits from `now` until a job is due, and returns that time.
pub inline fn Timeline.idle(edit self, now: Int) -> Int {
  @findings.idle += max(@next_time - now, 0)
  max(now, @next_time)
}

// Removes the job that becomes ready at `next_time`, and returns its burst.
pub inline fn Timeline.take_next(edit self, words: [u32]) -> Int {
  var due = @arrivals[@next_arrival]
  if due.is_before(@returns.first()) {
    @next_arrival += 1
    if @next_arrival == @arrivals.size { @read_arrivals(words, arrivals_at_once) }
  } else {
    due = @returns.first()
    @returns.drop_first()
  }

  @find_next_time()
  due.burst
}

inline fn Timeline.find_next_time(edit self) {
  @next_time = min(@arrivals[@next_arrival].time, @returns.first().time)
}

pub inline fn Timeline.add_return(edit self, due: Due) {
  @returns.push(due)
  @next_time = min(@next_time, due.time)
}

// Takes back a job whose `burst` ended at `now`. It starts input/output, or has finished.
pub inline fn Timeline.end_burst(edit self, words: [u32], burst: record.Number, now: Int) {
  if burst.is_last { return @finishes.push(Finish { slot: burst.end, time: now }) }

  input_output = record.burst_at(words, burst.end)
  @add_return(Due { time: now + input_output.value, burst: input_output.end })
}

pub fn Timeline.add_finishes(edit self, finishes: [Finish]) { @finishes.extend(finishes) }

pub inline fn Timeline.has_much_to_record(self) -> Bool { @finishes.size >= finishes_at_once }

// Writes the finished jobs' waiting times in their slots.
pub fn Timeline.record_waits(edit self, edit words: [u32]) {
  var longest = @findings.longest_wait
  for at, finish in @finishes {
    if @finishes.get(at + lookahead) is some(later) { words.prefetch(later.slot) }
    waiting = finish.time - record.slot_at(words, finish.slot)
    record.set_slot(edit words, finish.slot, waiting)
    longest = max(longest, waiting)
  }

  @findings.longest_wait = longest
  @finishes.clear()
}

pub fn Timeline.add_lone_turns(edit self, burst: Int, turns: Int) {
  if edit @findings.lone_turns.last() is some(last) and last.burst == burst {
    last.turns += turns
  } else {
    @findings.lone_turns.push(LoneTurns { burst, turns })
  }
}

// A timeline for part of a round, which has nothing until it's handed some jobs.
pub fn Timeline.for_part() -> Timeline { Timeline {} }

// Moves the jobs that are due by `end` to `part`, in place of those it had. It may get later
// arrivals too, which it mustn't take.
pub fn Timeline.hand_over(edit self, words: [u32], end: Int, edit part: Timeline) {
  unused = @arrivals[@next_arrival..]
  due = unused.partition_point(arrival => arrival.time <= end)
  part.arrivals.clear()
  part.arrivals.extend(unused.first_items(due + 1))
  part.next_arrival = 0
  if due < unused.size {
    @next_arrival += due
  } else {
    // The part reads the rest for itself, since there may be millions.
    (part.unread, part.last_read_arrival) = (@unread, @last_read_arrival)
    @skip_arrivals(words, end)
  }

  while @returns.first().time <= end {
    @passing.push(@returns.first())
    @returns.drop_first()
  }

  part.returns.clear()
  while @passing.pop() is some(latest) { part.returns.push(latest) }
  part.find_next_time()
  @find_next_time()
}

// Goes past the unread records that arrive by `end`.
simd fn Timeline.skip_arrivals(edit self, words: [u32], end: Int) {
  while @block_starts.last() is some(start) and record.arrival_at(words, start, 0).value <= end {
    @unread = max(@unread, start)
    @block_starts.pop()
  }

  var at = @unread, time = @last_read_arrival
  while at < words.size {
    arrival = record.arrival_at(words, at, time)
    if arrival.value > end { break }
    time = arrival.value
    at = record.next_record(words, arrival.end)
  }

  (@unread, @last_read_arrival) = (at, time)
  @read_arrivals(words, arrivals_at_once)
}

// Records the waiting times of the jobs that finished in a part.
pub fn Timeline.record_waits_of(edit self, edit part: Timeline, edit words: [u32]) {
  part.record_waits(edit words)
  @findings.longest_wait = max(@findings.longest_wait, part.findings.longest_wait)
}

// The last job finished at `end`. The lone turns are put in the order of the records.
pub fn Timeline.finish(take self, end: Int) -> Findings {
  var findings = take @findings
  findings.end = end
  findings.lone_turns.sort_by_int(lone => lone.burst)
  findings
}
