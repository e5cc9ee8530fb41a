// The batched simulation, a round at a time. It works with either kind of ready queue.
import ./packed { Settings }
import ./timeline { Findings, Timeline }

// Ready jobs, in the order of their turns. A job that's added first runs in the next round.
pub trait Arc: Owned {
  size(self) -> Int

  // How many rounds pass before one in which a burst ends.
  full_rounds(self) -> Int

  // Takes a quantum from every job for each round. No burst may end in them.
  skip(edit self, rounds: Int)

  // The burst of its one job.
  only_burst(self) -> Int

  // Gives each job its turn from `start` on, and queues the jobs that are due by the end of the
  // last one. Returns that time.
  play(edit self, edit timeline: Timeline, words: [u32], start: Int) -> Int
}

// How many of the next `full_rounds` rounds end before a job is due. Each takes `length`, and the
// first ends at `first_end`.
fn batch_size(full_rounds: Int, due: Int, first_end: Int, length: Int) -> Int {
  require full_rounds > 0, length > 0, first_end >= 0

  // A batch skips no event, and one more round would have an event in it.
  claim 0 <= result <= full_rounds
  claim result == 0 or first_end + (result - 1) * length < due
  claim result == full_rounds or due <= first_end + result * length

  if due <= first_end { return 0 }
  if first_end + (full_rounds - 1) * length < due { return full_rounds }
  1 + (due - first_end - 1) / length
}

// Advances all the whole rounds that come before the next event, and returns the time they take.
//
// A job that's alone keeps the processor, so it pays for one switch and not one in each round. That
// switch is left out of the batch's time, and is charged to its next turn like any other's.
inline fn batch<A: Arc>(settings: Settings, edit arc: A, edit timeline: Timeline, now: Int) -> Int {
  full_rounds = arc.full_rounds()
  if full_rounds == 0 { return 0 }

  size = arc.size()
  first_length = size * (settings.switch_cost + settings.quantum)
  length = if size == 1 { settings.quantum } else { first_length }
  rounds = batch_size(full_rounds, timeline.next_time, now + first_length, length)
  if size == 1 and rounds > 0 { timeline.add_lone_turns(arc.only_burst(), rounds) }
  arc.skip(rounds)
  rounds * length
}

pub simd fn simulate<A: Arc>(
  settings: Settings,
  edit words: [u32],
  take start: Timeline,
  take empty: A,
) -> Findings {
  var timeline = start, arc = empty, now = 0
  loop {
    if arc.size() > 0 {
      now += batch(settings, edit arc, edit timeline, now)
    } else {
      if timeline.is_empty() { break }
      now = max(now, timeline.next_time)
    }

    now = arc.play(edit timeline, words, now)
    if timeline.has_much_to_record() { timeline.record_waits(edit words) }
  }

  timeline.record_waits(edit words)
  timeline.finish(now)
}

expect [15, 16, 25, 26, 99].map(due => batch_size(3, due, 15, 10)) == [0, 1, 1, 2, 3]
