// Keeps the packed jobs that aren't ready to run, as calendar.stet does for the plain simulation.
// Its methods take the jobs' records as `words`, and know a job by its current burst's position.
part proofs/timeline

import /src/common/workload { max_time }
import /src/rules/rules
import ./due_queue { Due, DueQueue, count_in, not_due }
import ./packing/record { slot_value }
import ./proofs/course { Course, arrivals_of, with_lone_turns }
import ./proofs/event {
  Event, agree_until, are_after, are_sorted, drops_first, first_is_least, later_than, with_event,
}
import ./proofs/layout { Layout, finds_burst, finds_job, reads_record, writes_slot }
import ./proofs/turns { Done, Ready, Round }

// Turns of a burst that weren't preemptions, since no other job was ready when they ended.
pub data LoneTurns { burst: Int, turns: Int }

// What a simulation finds, besides the waiting times that it leaves in the records.
pub data Findings {
  start: Int = 0,  // the first arrival
  end: Int = 0,
  idle: Int = 0,
  longest_wait: Int = 0,
  lone_turns: List<LoneTurns> = [],
}

// Whether they're what the rules give for these jobs.
pub spec fn Findings.are_of(self, layout: Layout) -> Bool {
  end = layout.plan.end()
  (every job in layout.plan.jobs { @start <= job.arrival })
    and @end == end.now
    and @has_lone_turns(layout, end.jobs.map(job => job.lone_turns))
}

// Adds the findings of a later stretch, whose positions are counted from `start`.
pub fn Findings.append(edit self, later: Findings, start: Int) {
  require later.start > @end  // Otherwise its jobs would have met the earlier ones.
  claim later.start > old @end and @end == later.end
  claim @lone_turns == old @lone_turns + moved_by(later.lone_turns, start)

  @idle += later.start - @end + later.idle
  @end = later.end
  @longest_wait = max(@longest_wait, later.longest_wait)
  for lone in later.lone_turns {
    @lone_turns.push(LoneTurns { ..lone, burst: start + lone.burst })
  }
}

// A job that finished at `time`, and where its slot is.
pub data Finish { slot: Int, time: Int }

pub spec fn dones_of(finishes: [Finish]) -> [Done] {
  finishes.map(finish => Done { slot: finish.slot, time: finish.time })
}

const finishes_at_once = 1024

// How many finishes ahead a slot is loaded into the cache.
const lookahead = 16

// Records that are in order of arrival are read this many at a time, so they stay in the cache.
const arrivals_at_once = 128

pub type Timeline {
  // The time of the next arrival or return from input/output, or `not_due`'s if none is left.
  pub readonly next_time: Int = 0,
  arrivals: List<Due> = [],
  next_arrival: Int = 0,  // an index into `arrivals`
  unread: Int = 0,        // where the first record that hasn't been in `arrivals` begins
  last_read_arrival: Int = 0,
  block_starts: List<Int> = [],  // Reading can skip to these records. The next is last.
  returns: DueQueue = DueQueue(),
  passing: List<Due> = [],      // only kept for its memory
  finishes: List<Finish> = [],  // whose waiting times have yet to be recorded
  findings: Findings = Findings {},
  pub readonly layout: ProofOnly<Layout>,
  pub readonly away: ProofOnly<List<Event>> = proof_only([]),  // every arrival and return, in order
  // the finishes that the slots have
  pub readonly recorded: ProofOnly<List<Done>> = proof_only([]),
}

pub spec fn Timeline.is_valid(self) -> Bool {
  opaque

  claim not result
    or (@has_log()
      and are_sorted(@away)
      and every event in @away { @layout.has_burst(event.burst) })
  claim not result
    or (@next_time == (@away.first()?.time else not_due.time)
      and (@away.size == 0 or @next_time < not_due.time))

  @has_log()
    and @has_events()
    and @next_time == (@away.first()?.time else not_due.time)
    and (@away.size == 0 or @next_time < not_due.time)
}

// Every job that has finished, whether or not that's been recorded.
pub spec fn Timeline.finished(self) -> [Done] { @recorded + dones_of(@finishes) }

// Each job's lone turns.
pub spec fn Timeline.lone_turns(self) -> [Int] { lone_turns_of(@layout, @findings.lone_turns) }

pub spec fn Timeline.start(self) -> Int { @findings.start }

pub spec fn Timeline.round(self, now: Int, next: [Ready]) -> Round {
  Round { now, next, away: @away, finishes: @finished() }
}

pub spec fn Timeline.course(self, now: Int, queue: [Ready]) -> Course {
  Course { now, queue, away: @away, finishes: @finished(), lone_turns: @lone_turns() }
}

// Whether it's a valid successor of `before`, in which nothing more has been recorded.
pub spec fn Timeline.follows(self, before: Timeline) -> Bool {
  @is_valid()
    and @layout == before.layout
    and @recorded == before.recorded
    and @start() == before.start()
}

// The same, when only the jobs that are away may have changed.
pub spec fn Timeline.has_log_of(self, before: Timeline) -> Bool {
  @follows(before) and @finished() == before.finished() and @lone_turns() == before.lone_turns()
}

// Whether the slots have the waiting times of the jobs that have been recorded.
pub spec fn Timeline.is_shown_by(self, words: [u32]) -> Bool { shows(@layout, words, @recorded) }

// Whether every job has yet to arrive.
pub spec fn Timeline.is_new(self, words: [u32]) -> Bool {
  @is_valid()
    and @is_shown_by(words)
    and (every event: Event {
      @away.count_of(event) == arrivals_of(@layout).count_of(event)
    })
    and @finished().size == 0
    and @start() == @next_time
    and @lone_turns().size == @layout.count()
    and every turns in @lone_turns() { turns == 0 }
}

// `previous_arrival` is that of the record before these, and `block_starts` are the positions of
// some records that have their whole arrival time.
pub fn Timeline.new(
  words: [u32],
  layout: ProofOnly<Layout>,
  previous_arrival: Int,
  is_sorted: Bool,
  block_starts: [Int] = [],
) -> Timeline {
  proved require layout.is_new(words)
    and (layout.is_sorted() or not is_sorted)
    and arrive_in_time(layout)
  proved require previous_arrival == layout.previous or layout.has_whole_record(0)
  proved require every start in block_starts { layout.has_whole_record(start) }
  claim result.is_new(words) and result.layout == layout

  var timeline = Timeline {
    last_read_arrival: previous_arrival,
    block_starts: block_starts.reversed(),
    layout,
  }

  proof {
    finds_job(layout, 0, 0)
    has_arrivals(layout)
    unfold shows(layout, words, [])
  }

  timeline.read_arrivals(words, if is_sorted { arrivals_at_once } else { words.size })
  prove timeline.coming() == arrivals_of(layout)
  if not is_sorted { timeline.sort_arrivals() }
  timeline.away = proof_only(timeline.coming())
  prove every event in timeline.away { arrivals_of(layout).count_of(event) > 0 }
  timeline.find_next_time()
  timeline.findings.start = timeline.next_time
  timeline
}

// Sorts all the arrivals, which have been read.
fn Timeline.sort_arrivals(edit self) {
  proved require @has_buffer() and @is_all_read() and @next_arrival == 0
  proved require every later in 0..@arrivals.size - 1 {
    every sooner in 0..later { @arrivals[sooner].burst < @arrivals[later].burst }
  }

  claim @has_buffer() and are_sorted(@coming())
  claim every event: Event {
    @coming().count_of(event) == (old self).coming().count_of(event)
  }

  _ = @arrivals.pop()
  spec unsorted = @arrivals
  @arrivals.sort_by_int(due => due.time)
  spec sorted = @arrivals
  @arrivals.push(not_due)
  prove @coming() == events_of(sorted) and (old self).coming() == events_of(unsorted)
}

// Ends the list with `not_due` if there are no more.
simd fn Timeline.read_arrivals(edit self, words: [u32], count: Int) {
  spec all = arrivals_of(old @layout)
  spec first = (old @layout).job_at(old @unread)
  proved require @layout.fits(words) and @can_read() and (count > 0 or count == words.size)
  claim @has_buffer() and @coming() == all[first..] and @next_arrival == 0
  claim count < words.size or @is_all_read()

  @arrivals.clear()
  @next_arrival = 0
  var at = @unread, time = @last_read_arrival
  spec var job = first
  while at < words.size and @arrivals.size < count {
    invariant 0 <= first <= job <= @layout.count()
      and at == @layout.starts[job]
      and @arrivals.size <= at
    invariant events_of(@arrivals) == all[first..job] and resumes(@layout, job, time)

    proof reads_record(@layout, words, job)
    spec job = job + 1
    arrival = record.arrival_at(words, at, time)
    time = arrival.value
    @arrivals.push(Due { time, burst: arrival.end })
    at = record.next_record(words, arrival.end)
  }

  proof finds_job(@layout, job, at)
  prove every index, due in @arrivals { due.event() == all[first + index] }
  if at == words.size { @arrivals.push(not_due) }
  @unread = at
  @last_read_arrival = time
}

pub inline fn Timeline.is_empty(self) -> Bool { @next_time == not_due.time }

// Waits from `now` until a job is due, and returns that time.
pub inline fn Timeline.idle(edit self, now: Int) -> Int {
  proved require @is_valid()
  claim @has_log_of(old self) and @away == old @away and result == max(now, @next_time)

  @findings.idle += max(@next_time - now, 0)
  max(now, @next_time)
}

// Removes the job that becomes ready at `next_time`, and returns its burst.
pub inline fn Timeline.take_next(edit self, words: [u32]) -> Int {
  proved require @is_valid() and @layout.fits(words)
  claim old @away.size > 0 and result == (old @away)[0].burst and @away == (old @away)[1..]
  claim @has_log_of(old self)

  proof has_first(self)
  var due = @arrivals[@next_arrival]
  if due.is_before(@returns.first()) {
    @next_arrival += 1
    if @next_arrival == @arrivals.size { @read_arrivals(words, arrivals_at_once) }
    prove @coming() == (old self).coming()[1..]
  } else {
    due = @returns.first()
    @returns.drop_first()
  }

  @away = proof_only(@away[1..])
  @find_next_time()
  due.burst
}

inline fn Timeline.find_next_time(edit self) {
  proved require @has_events() and @has_log()
  claim @is_valid()

  proof has_first(self)
  @next_time = min(@arrivals[@next_arrival].time, @returns.first().time)
}

pub inline fn Timeline.add_return(edit self, due: Due) {
  proved require @is_valid() and @layout.has_burst(due.burst)
  claim @has_log_of(old self) and @away == with_event(old @away, due.event())

  @returns.push(due)
  @away = proof_only(with_event(@away, due.event()))
  @next_time = min(@next_time, due.time)
}

// Takes back a job whose `burst` ended at `now`. It starts input/output, or has finished.
pub inline fn Timeline.end_burst(edit self, words: [u32], burst: record.Number, now: Int) {
  spec blocked = record.number_at(words, burst.end)
  proved require @is_valid()
    and if burst.is_last { @layout.has_slot(burst.end) } else { @layout.has_burst(blocked.end) }
  claim @follows(old self) and @lone_turns() == (old self).lone_turns()
  claim if burst.is_last {
    @away == old @away
      and @finished() == (old self).finished() + [Done { slot: burst.end, time: now }]
  } else {
    @away == with_event(old @away, Event { time: now + blocked.value, burst: blocked.end })
      and @finished() == (old self).finished()
  }

  if burst.is_last { return @finishes.push(Finish { slot: burst.end, time: now }) }

  input_output = record.burst_at(words, burst.end)
  @add_return(Due { time: now + input_output.value, burst: input_output.end })
}

pub fn Timeline.add_finishes(edit self, finishes: [Finish]) {
  proved require @is_valid() and every finish in finishes { @layout.has_slot(finish.slot) }
  claim @follows(old self) and @lone_turns() == (old self).lone_turns() and @away == old @away
  claim @finished() == (old self).finished() + dones_of(finishes)

  @finishes.extend(finishes)
}

pub inline fn Timeline.has_much_to_record(self) -> Bool { @finishes.size >= finishes_at_once }

// Writes the finished jobs' waiting times in their slots, and returns the longest.
fn write_waits(
  finishes: [Finish],
  edit words: [u32],
  layout: ProofOnly<Layout>,
  recorded: ProofOnly<List<Done>>,
) -> Int {
  proved require shows(layout, words, recorded)
    and every finish in finishes { layout.has_slot(finish.slot) }
  claim shows(layout, words, recorded + dones_of(finishes))

  var longest = 0
  for at, finish in finishes {
    invariant shows(layout, words, recorded + dones_of(finishes[..at]))

    if finishes.get(at + lookahead) is some(later) { words.prefetch(later.slot) }
    spec before = words[..]
    waiting = finish.time - record.slot_at(words, finish.slot)
    record.set_slot(edit words, finish.slot, waiting)
    longest = max(longest, waiting)
    spec done = Done { slot: finish.slot, time: finish.time }
    proof shows_finish(layout, before, words, recorded + dones_of(finishes[..at]), done)
  }

  longest
}

pub spec fn Timeline.has_recorded(self, before: Timeline, words: [u32]) -> Bool {
  @is_valid()
    and @layout == before.layout
    and @away == before.away
    and @start() == before.start()
    and @lone_turns() == before.lone_turns()
    and @is_shown_by(words)
}

pub fn Timeline.record_waits(edit self, edit words: [u32]) {
  proved require @is_valid() and @is_shown_by(words)
  claim @has_recorded(old self, words)
    and @finished() == (old self).finished()
    and @recorded == @finished()

  longest = write_waits(@finishes, edit words, @layout, @recorded)
  @findings.longest_wait = max(@findings.longest_wait, longest)
  @recorded = proof_only(@recorded + dones_of(@finishes))
  @finishes.clear()
}

pub fn Timeline.add_lone_turns(edit self, burst: Int, turns: Int) {
  proved require @is_valid() and @layout.has_burst(burst)
  claim @follows(old self) and @away == old @away and @finished() == (old self).finished()
  claim @lone_turns() == with_lone_turns((old self).lone_turns(), @layout, burst, turns)

  if edit @findings.lone_turns.last() is some(last) and last.burst == burst {
    last.turns += turns
  } else {
    @findings.lone_turns.push(LoneTurns { burst, turns })
  }
}

// A timeline for part of a round, which has nothing until it's handed some jobs.
pub fn Timeline.for_part(layout: ProofOnly<Layout>) -> Timeline {
  proved require layout.is_valid()
  claim result.is_part_of(layout) and result.finished().size == 0

  Timeline { layout }
}

// A part's finishes are recorded by the whole timeline.
pub spec fn Timeline.is_part_of(self, layout: Layout) -> Bool {
  @layout == layout and @has_log() and @recorded.size == 0
}

// Moves the jobs that are due by `end` to `part`, in place of those it had. It may get later
// arrivals too, which it mustn't take.
pub fn Timeline.hand_over(edit self, words: [u32], end: Int, edit part: Timeline) {
  require end < not_due.time
  proved require @is_valid() and @layout.fits(words) and part.is_part_of(@layout)
  claim @has_log_of(old self) and @away == later_than(old @away, end)
  claim part.has_log_of(old part) and agree_until(part.away, old @away, end)

  @hand_over_arrivals(words, end, edit part)
  @hand_over_returns(end, edit part)
  @away = proof_only(later_than(@away, end))
  part.away = proof_only(handed(part.coming(), events_of(@passing)))
  prove every event in part.away { (old @away).count_of(event) > 0 } by {
    prove part.away.count_of(event) > 0
  }

  part.find_next_time()
  @find_next_time()
}

inline fn Timeline.hand_over_arrivals(edit self, words: [u32], end: Int, edit part: Timeline) {
  spec coming = (old self).coming()
  proved require @has_buffer() and are_sorted(coming) and @layout.fits(words)
  proved require part.layout == @layout and end < not_due.time
  claim @has_buffer() and @coming() == later_than(coming, end)
  claim part.has_buffer() and are_sorted(part.coming()) and agree_until(part.coming(), coming, end)
  claim every event: Event { part.coming().count_of(event) <= coming.count_of(event) }

  unused = @arrivals[@next_arrival..]
  prove every at in 0..unused.size - Int(@is_all_read()) { unused[at].event() == coming[at] }
  due = unused.partition_point(arrival => arrival.time <= end)
  part.arrivals.clear()
  part.arrivals.extend(unused[..due])
  part.next_arrival = 0
  part.block_starts.clear()
  if due < unused.size {
    part.arrivals.push(not_due)
    part.unread = words.size
    @next_arrival += due
    proof splits_at(coming, due, end)
    prove part.coming() == coming[..due] and @coming() == coming[due..]
  } else {
    // The part reads the rest for itself, since there may be millions.
    (part.unread, part.last_read_arrival) = (@unread, @last_read_arrival)
    prove part.coming() == coming
      and coming[due..] == arrivals_of(@layout)[@layout.job_at(@unread)..]
    @skip_arrivals(words, end)
    proof later_of_rest(coming, due, end)
  }
}

// Leaves the returns that were moved in `passing`.
inline fn Timeline.hand_over_returns(edit self, end: Int, edit part: Timeline) {
  proved require end < not_due.time
  claim every event: Event {
    had = (old @returns).count(event)
    @returns.count(event) == (if event.time > end { had } else { 0 })
      and part.returns.count(event) == had - @returns.count(event)
      and part.returns.count(event) == count_in(@passing, event)
  }

  @passing.clear()
  while @returns.first().time <= end {
    invariant every event: Event {
      @returns.count(event) + count_in(@passing, event) == (old @returns).count(event)
        and (event.time <= end or count_in(@passing, event) == 0)
    }

    @passing.push(@returns.first())
    @returns.drop_first()
  }

  part.returns.clear()
  for at, latest in reverse @passing {
    invariant every event: Event { part.returns.count(event) == count_in(@passing[at..], event) }

    part.returns.push(latest)
  }
}

// Goes past the unread records that arrive by `end`.
simd fn Timeline.skip_arrivals(edit self, words: [u32], end: Int) {
  spec all = arrivals_of(old @layout)
  spec first = (old @layout).job_at(old @unread)
  proved require @layout.fits(words) and @can_read() and are_sorted(all[first..])
  claim @has_buffer() and @coming() == later_than(all[first..], end)

  while @block_starts.last() is some(start) {
    invariant @can_read() and @layout.job_at(@unread) >= first

    proof reads_record(@layout, words, @layout.job_at(start))
    if record.arrival_at(words, start, 0).value > end { break }
    prove every skipped in first..@layout.job_at(start) { all[skipped].time <= end } by {
      prove all[first..][skipped - first].time <= all[first..][@layout.job_at(start) - first].time
    }

    @unread = max(@unread, start)
    @block_starts.pop()
  }

  var at = @unread, time = @last_read_arrival
  spec var job = @layout.job_at(at)
  while at < words.size {
    invariant 0 <= first <= job <= @layout.count()
      and at == @layout.starts[job]
      and resumes(@layout, job, time)

    proof reads_record(@layout, words, job)
    arrival = record.arrival_at(words, at, time)
    if arrival.value > end { break }
    time = arrival.value
    at = record.next_record(words, arrival.end)
    spec job = job + 1
  }

  proof splits_at(all[first..], job - first, end)

  (@unread, @last_read_arrival) = (at, time)
  @read_arrivals(words, arrivals_at_once)
}

// Records the waiting times of the jobs that finished in a part.
pub fn Timeline.record_waits_of(edit self, edit part: Timeline, edit words: [u32]) {
  proved require @is_valid() and @is_shown_by(words) and part.is_part_of(@layout)
  claim @has_recorded(old self, words) and part.is_part_of(@layout) and part.finished().size == 0
  claim every done: Done {
    @finished().count_of(done)
      == (old self).finished().count_of(done) + (old part).finished().count_of(done)
  }

  longest = write_waits(part.finishes, edit words, @layout, @recorded)
  @findings.longest_wait = max(@findings.longest_wait, longest)
  @recorded = proof_only(@recorded + dones_of(part.finishes))
  part.finishes.clear()
}

// The last job finished at `end`. The lone turns are put in the order of the records.
pub fn Timeline.finish(take self, end: Int) -> Findings {
  proved require @is_valid()
  claim result.start == @start()
    and result.end == end
    and result.has_lone_turns(@layout, @lone_turns())

  var findings = take @findings
  findings.end = end
  findings.lone_turns.sort_by_int(lone => lone.burst)
  findings
}
