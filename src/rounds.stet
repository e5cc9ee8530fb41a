// The batched simulation, a round at a time.
//
// A long ready queue is divided into arcs, which can play their parts of a round side by side. How
// long an arc's turns take doesn't depend on when they start, or on the jobs that join it
// meanwhile, since those wait for the next round. So a preview of each arc is enough to tell when
// the next one starts, and which arc each arrival or return goes to.
import ./due_queue { Due }
import ./packed { Settings }
import ./record
import ./timeline { Findings, Timeline }

// What an arc's turns in the next round will do.
pub data Preview {
  length: Int = 0,
  staying: Int = 0,  // how many jobs will be preempted
  visits: Int = 0,   // how many jobs `play` will have to look at

  // The jobs that will still be in input/output at the end, with their times counted from then.
  late_returns: List<Due> = [],
}

// Notes a burst that ends `time_after` before its arc's last turn does.
pub inline fn Preview.add_ending(edit self, words: [u32], burst: record.Number, time_after: Int) {
  if burst.is_last { return }

  input_output = record.burst_at(words, burst.end)
  if input_output.value > time_after {
    @late_returns.push(Due { time: input_output.value - time_after, burst: input_output.end })
  }
}

// Some consecutive ready jobs. A job that's added first runs in the next round.
pub trait Arc: Owned + Copy {
  size(self) -> Int

  // How many rounds pass before one in which a burst ends.
  full_rounds(self) -> Int

  // Takes a quantum from every job for each round. No burst may end in them.
  skip(edit self, rounds: Int)

  // The burst of its one job.
  only_burst(self) -> Int

  // If it finds that a burst ends, the round has to be played before the arc is dealt.
  preview(edit self, words: [u32], edit found: Preview)

  // Gives each job its turn from `start` on, and queues the jobs that are due by the end of the
  // last one. Returns that time, less a switch if the last job keeps the processor. That can only
  // be so if `has_all`, which says that no other arc has a job.
  play(edit self, edit timeline: Timeline, words: [u32], start: Int, has_all: Bool) -> Int

  // Adds its jobs to new arcs, each of which is filled to about `size` before the next.
  deal(take self, edit arcs: [Self], size: Int)
}

// When it pays to use several cores. This never changes a schedule.
pub data Sharing {
  arcs: Int where it >= 1,
  least_jobs: Int where it >= 4,  // to divide the queue. It's joined again at half of this.
  least_visits: Int,              // to play a round's arcs side by side
}

// An arc, and what it needs to play by itself.
data Part<A: Arc> { arc: A, preview: Preview = Preview {}, timeline: Timeline, start: Int = 0 }

// How many of the next `full_rounds` rounds end before a job is due. Each takes `length`, and the
// first ends at `first_end`.
fn batch_size(full_rounds: Int, due: Int, first_end: Int, length: Int) -> Int {
  require full_rounds > 0, length > 0, first_end >= 0

  // A batch skips no event, and one more round would have an event in it.
  claim 0 <= result <= full_rounds
  claim result == 0 or first_end + (result - 1) * length < due
  claim result == full_rounds or due <= first_end + result * length

  if due <= first_end { return 0 }
  if first_end + (full_rounds - 1) * length < due { return full_rounds }
  1 + (due - first_end - 1) / length
}

// Advances all the whole rounds that come before the next event, and returns the time they take.
//
// A job that's alone keeps the processor, so it pays for one switch and not one in each round. That
// switch is left out of the batch's time, and is charged to its next turn like any other's.
inline fn batch<A: Arc>(settings: Settings, edit arc: A, edit timeline: Timeline, now: Int) -> Int {
  full_rounds = arc.full_rounds()
  if full_rounds == 0 { return 0 }

  size = arc.size()
  first_length = size * (settings.switch_cost + settings.quantum)
  length = if size == 1 { settings.quantum } else { first_length }
  rounds = batch_size(full_rounds, timeline.next_time, now + first_length, length)
  if size == 1 and rounds > 0 { timeline.add_lone_turns(arc.only_burst(), rounds) }
  arc.skip(rounds)
  rounds * length
}

// Plays rounds until all the jobs have finished, or the queue is long enough to divide.
simd fn play_whole<A: Arc>(
  settings: Settings,
  edit arc: A,
  edit words: [u32],
  edit timeline: Timeline,
  sharing: Sharing,
  start: Int,
) -> Int {
  var now = start
  while arc.size() < sharing.least_jobs or sharing.arcs == 1 {
    if arc.size() > 0 {
      now += batch(settings, edit arc, edit timeline, now)
    } else {
      if timeline.is_empty() { break }
      now = timeline.idle(now)
    }

    now = arc.play(edit timeline, words, now, true)
    if timeline.has_much_to_record() { timeline.record_waits(edit words) }
  }

  now
}

// The same as `batch`, for a queue of several arcs. That always has several jobs.
inline fn batch_divided<A: Arc>(
  settings: Settings,
  edit parts: [Part<A>],
  due: Int,
  now: Int,
) -> Int {
  var full_rounds = Int.max_value()
  for part in parts {
    if part.arc.size() > 0 { full_rounds = min(full_rounds, part.arc.full_rounds()) }
    if full_rounds == 0 { return 0 }
  }

  length = jobs_in(parts) * (settings.switch_cost + settings.quantum)
  rounds = batch_size(full_rounds, due, now + length, length)
  for edit part in parts { part.arc.skip(rounds) }
  rounds * length
}

inline fn jobs_in<A: Arc>(parts: [Part<A>]) -> Int { parts.sum(part => part.arc.size()) }

// Many jobs have to come or go before this changes, which pays for dealing them all again.
inline fn is_well_divided<A: Arc>(parts: [Part<A>], sharing: Sharing) -> Bool {
  size = jobs_in(parts)
  size >= sharing.least_jobs / 2 and parts.all(part => 4 * parts.size * part.arc.size() <= 5 * size)
}

fn divide<A: Arc>(
  edit parts: List<Part<A>>,
  edit words: [u32],
  edit timeline: Timeline,
  empty: A,
  sharing: Sharing,
) {
  size = jobs_in(parts)
  var arcs = List.filled(if size < sharing.least_jobs / 2 { 1 } else { sharing.arcs }, empty)
  size_each = size.ceil_div(arcs.size)
  for edit part in parts { timeline.record_waits_of(edit part.timeline, edit words) }
  dealt = parts.take()
  for part in take dealt {
    Part { arc, .. } = take part
    arc.deal(edit arcs, size_each)
  }

  for arc in take arcs {
    parts.push(Part { arc, timeline: Timeline.for_part(timeline.layout) })
  }
}

// A job that's left alone takes less time than its preview says, so two have to stay.
fn can_share_round<A: Arc>(parts: [Part<A>], sharing: Sharing) -> Bool {
  parts.sum(part => part.preview.staying) >= 2
    and parts.sum(part => part.preview.visits) >= sharing.least_visits
}

// Gives each part its start and the jobs that are due during it. Returns the end of the round.
fn plan_round<A: Arc>(
  edit parts: [Part<A>],
  words: [u32],
  edit timeline: Timeline,
  start: Int,
) -> Int {
  var now = start
  for edit part in parts {
    part.start = now
    now += part.preview.length
    timeline.hand_over(words, now, edit part.timeline)
    for due in part.preview.late_returns {
      timeline.add_return(Due { ..due, time: now + due.time })
    }
  }

  now
}

// Plays one round, and then the next ones for as long as they're worth sharing. Returns their end.
fn play_divided<A: Arc>(
  edit parts: [Part<A>],
  edit words: [u32],
  edit timeline: Timeline,
  sharing: Sharing,
  start: Int,
) -> Int {
  var now = start
  for edit part in parts { part.arc.preview(words, edit part.preview) }
  while can_share_round(parts, sharing) {
    goes_on = is_well_divided(parts, sharing)
    now = plan_round(edit parts, words, edit timeline, now)
    parts.parallel_each((_, edit part) => {
      _ = part.arc.play(edit part.timeline, words, part.start, false)
      if goes_on { part.arc.preview(words, edit part.preview) }
    })

    for edit part in parts {
      if part.timeline.has_much_to_record() {
        timeline.record_waits_of(edit part.timeline, edit words)
      }
    }

    // A round in which no burst ends may begin a batch.
    if not goes_on or parts.all(part => part.preview.staying == part.arc.size()) { return now }
  }

  for at in 0..parts.size {
    has_all = parts[at].arc.size() == jobs_in(parts)
    now = parts[at].arc.play(edit timeline, words, now, has_all)
  }

  now
}

pub simd fn simulate<A: Arc>(
  settings: Settings,
  edit words: [u32],
  take start: Timeline,
  empty: A,
  sharing: Sharing,
) -> Findings {
  var timeline = start
  var parts: List<Part<A>> = [Part { arc: empty, timeline: Timeline.for_part(timeline.layout) }]
  var now = timeline.next_time
  loop {
    now = play_whole(settings, edit parts[0].arc, edit words, edit timeline, sharing, now)
    if parts[0].arc.size() == 0 { break }

    loop {
      if parts.size == 1 or not is_well_divided(parts, sharing) {
        divide(edit parts, edit words, edit timeline, empty, sharing)
      }

      if parts.size == 1 { break }

      now += batch_divided(settings, edit parts, timeline.next_time, now)
      now = play_divided(edit parts, edit words, edit timeline, sharing, now)
      if timeline.has_much_to_record() { timeline.record_waits(edit words) }
    }
  }

  timeline.record_waits(edit words)
  timeline.finish(now)
}

expect [15, 16, 25, 26, 99].map(due => batch_size(3, due, 15, 10)) == [0, 1, 1, 2, 3]
