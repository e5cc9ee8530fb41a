// What the batched simulation needs of a ready queue.
import ./due_queue { Due, count_in }
import ./packing/record
import ./proofs/course { Course }
import ./proofs/event { Event }
import ./proofs/joining { comebacks, elapsed, time_passes }
import ./proofs/layout { Layout, reads }
import ./proofs/turns { Ready, are_in, outlast, skipped }
import ./timeline { Timeline }

// What an arc's turns in the next round will do.
pub data Preview {
  length: Int = 0,
  staying: Int = 0,  // how many jobs will be preempted
  visits: Int = 0,   // how many jobs `play` will have to look at

  // The jobs that will still be in input/output at the end, with their times counted from then.
  late_returns: List<Due> = [],
}

// Whether these are the late returns of the turns from `from` on.
pub spec fn are_late(late: [Due], layout: Layout, tasks: [Ready], from: Int) -> Bool {
  start = -elapsed(layout, tasks, tasks.size)
  (every due in late { layout.has_burst(due.burst) }) and every event: Event {
    count_in(late, event)
      == if event.time > 0 { comebacks(layout, tasks, from, start, event) } else { 0 }
  }
}

pub spec fn Preview.is_of(self, layout: Layout, tasks: [Ready]) -> Bool {
  @length == elapsed(layout, tasks, tasks.size)
    and @staying == tasks.count(task => task.stays(layout))
    and are_late(@late_returns, layout, tasks, 0)
}

// How long the turns after the first `count` take.
pub spec fn time_after_turns(layout: Layout, tasks: [Ready], count: Int) -> Int {
  elapsed(layout, tasks, tasks.size) - elapsed(layout, tasks, count)
}

// Notes that the turn `at` ends a burst, `time_after` before its arc's last turn ends.
pub inline fn Preview.add_ending(
  edit self,
  words: [u32],
  burst: record.Number,
  time_after: Int,
  layout: ProofOnly<Layout>,
  tasks: ProofOnly<List<Ready>>,
  at: Int,
) {
  proved require layout.fits(words) and are_in(tasks, layout) and 0 <= at < tasks.size
  proved require not tasks[at].stays(layout)
    and burst.view() == record.number_at(words, tasks[at].burst)
  proved require time_after == time_after_turns(layout, tasks, at + 1)
    and are_late(@late_returns, layout, tasks, at + 1)
  claim are_late(@late_returns, layout, tasks, at)

  proof reads(layout, words, tasks[at].burst)

  if burst.is_last { return }

  input_output = record.burst_at(words, burst.end)
  if input_output.value > time_after {
    @late_returns.push(Due { time: input_output.value - time_after, burst: input_output.end })
  }
}

// Turns whose jobs are back by the end add no late returns.
pub proof fn are_back(late: [Due], layout: Layout, tasks: [Ready], from: Int, to: Int) {
  require layout.is_valid(),
    are_in(tasks, layout),
    0 <= from <= to <= tasks.size,
    are_late(late, layout, tasks, to)
  require every at in from..to {
    burst = layout.burst(tasks[at].burst)
    tasks[at].stays(layout)
      or burst.is_last
      or burst.input_output <= time_after_turns(layout, tasks, to)
  }

  decreases to - from
  claim are_late(late, layout, tasks, from)

  if from < to {
    are_back(late, layout, tasks, from + 1, to)
    time_passes(layout, tasks)
  }
}

// Some consecutive ready jobs. A job that's added first runs in the next round.
//
// Each kind of arc forwards these to its own methods, whose claims are in the terms below. If those
// were written here, a tree's would have to hold for any `Width`, and not just for integers.
pub trait Arc: Owned + Copy {
  spec layout(self) -> Layout
  spec tasks(self) -> [Ready]
  spec is_valid(self) -> Bool

  // Whether no preview has begun the next round.
  spec is_at_rest(self) -> Bool

  spec can_skip(self, rounds: Int) -> Bool

  size(self) -> Int

  // How many rounds pass before one in which a burst ends.
  full_rounds(self) -> Int

  // Takes a quantum from every job for each round. No burst may end in them.
  skip(edit self, rounds: Int)

  // The burst of its one job.
  only_burst(self) -> Int

  // If it finds that a burst ends, the round has to be played before the arc is dealt.
  preview(edit self, words: [u32], edit found: Preview)

  // Gives each job its turn from `start` on, and queues the jobs that are due by the end of the
  // last one. Returns that time, less a switch if the last job keeps the processor. That can only
  // be so if `has_all`, which says that no other arc has a job.
  play(edit self, edit timeline: Timeline, words: [u32], start: Int, has_all: Bool) -> Int

  // Adds its jobs to new arcs, each of which is filled to about `size` before the next.
  deal(take self, edit arcs: [Self], size: Int)
}

pub spec fn is_in<A: Arc>(arc: A, layout: Layout) -> Bool {
  arc.is_valid() and arc.layout() == layout
}

pub spec fn rests<A: Arc>(arc: A, layout: Layout) -> Bool {
  is_in(arc, layout) and arc.is_at_rest()
}

// Whether any number of rounds up to `most` can be skipped.
pub spec fn can_skip<A: Arc>(arc: A, most: Int) -> Bool {
  outlast(arc.tasks(), arc.layout(), most) and every rounds in 0..most + 1 { arc.can_skip(rounds) }
}

pub spec fn has_skipped<A: Arc>(arc: A, before: A, rounds: Int) -> Bool {
  rests(arc, before.layout()) and arc.tasks() == skipped(before.tasks(), before.layout(), rounds)
}

pub spec fn has_previewed<A: Arc>(arc: A, before: A, found: Preview) -> Bool {
  is_in(arc, before.layout())
    and arc.tasks() == before.tasks()
    and found.is_of(arc.layout(), arc.tasks())
    and (arc.is_at_rest() or found.staying < arc.tasks().size)
}

pub spec fn can_play<A: Arc>(arc: A, timeline: Timeline, words: [u32]) -> Bool {
  is_in(arc, timeline.layout) and timeline.is_valid() and timeline.layout.fits(words)
}

// What playing an arc has to come to.
pub spec fn after_playing<A: Arc>(arc: A, timeline: Timeline, start: Int, has_all: Bool) -> Course {
  timeline.course(start, arc.tasks()).after_turns(arc.layout(), has_all)
}

pub spec fn can_deal<A: Arc>(arc: A, arcs: [A], size: Int) -> Bool {
  rests(arc, arc.layout())
    and are_filling(arcs, arc.layout(), size)
    and tasks_in(arcs).size + arc.tasks().size <= arcs.size * size
}

pub spec fn has_dealt<A: Arc>(arc: A, arcs: [A], before: [A], size: Int) -> Bool {
  are_filling(arcs, arc.layout(), size) and tasks_in(arcs) == tasks_in(before) + arc.tasks()
}

pub spec fn tasks_in<A: Arc>(arcs: [A]) -> [Ready] { arcs.flat_map(arc => arc.tasks()) }

// Whether no arc has been given a job before the earlier ones were full.
pub spec fn are_filling<A: Arc>(arcs: [A], layout: Layout, size: Int) -> Bool {
  (every arc in arcs { rests(arc, layout) }) and every later in 0..arcs.size {
    every sooner in 0..later {
      arcs[later].tasks().size == 0 or arcs[sooner].tasks().size >= size
    }
  }
}

// Adding jobs to the arc `at` adds them to the end, if it isn't full.
pub proof fn fills<A: Arc>(
  before: [A],
  arcs: [A],
  layout: Layout,
  size: Int,
  at: Int,
  added: [Ready],
) {
  require are_filling(before, layout, size), 0 <= at < arcs.size, arcs.size == before.size
  require every other, arc in arcs { other == at or identical(arc, before[other]) }
  require arcs[at].tasks() == before[at].tasks() + added,
    added.size == 0 or before[at].tasks().size < size
  claim tasks_in(arcs) == tasks_in(before) + added

  prove arcs == before[..at] + [arcs[at]] + before[at + 1..]

  if added.size > 0 { prove tasks_in(before[at + 1..]).size == 0 }
}

pub proof fn are_full<A: Arc>(arcs: [A], size: Int) {
  require every arc in arcs { arc.tasks().size >= size }
  decreases arcs.size
  claim tasks_in(arcs).size >= arcs.size * size

  if arcs.size > 0 { are_full(arcs[1..], size) }
}
