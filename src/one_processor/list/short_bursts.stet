// The ready queue for bursts of a few quanta. Most rounds then have many bursts that end, so it's
// quickest to keep the jobs in a list, and to visit every one in such a round.
import ../arc {
  after_playing, can_deal, can_play, can_skip, has_dealt, has_previewed, has_skipped, rests, Arc,
  Preview, are_back, are_filling, are_full, are_late, fills, tasks_in, time_after_turns,
}
import ../packing/packed { Settings }
import ../packing/record
import ../proofs/course { course_after }
import ../proofs/event { are_after }
import ../proofs/joining { elapsed }
import ../proofs/layout { Layout, blocks_briefly, reads }
import ../proofs/turns {
  Ready, Round, are_in, play_is_in, plays_in_two, quanta_fit, skipped, skips_tasks, turn_is_in,
}
import ../timeline { Timeline }
import ./turn_sorter { Task, TurnSorter, max_turns, ready_of }

// `spare` is only kept for its memory.
pub type ListArc {
  settings: Settings,
  longest_input_output: Int,
  tasks: List<Task> = [],
  spare: List<Task> = [],
  sorter: TurnSorter = TurnSorter(),
  layout: ProofOnly<Layout>,
}

pub fn ListArc.new(
  settings: Settings,
  longest_input_output: Int,
  layout: ProofOnly<Layout>,
) -> ListArc {
  proved require layout.is_valid()
    and settings.are_for(layout)
    and layout.blocks_within(longest_input_output)
  claim rests(result, layout) and Arc.tasks(result).size == 0

  ListArc { settings, longest_input_output, layout }
}

// Fewer turns than this are quicker one by one.
const least_sorted_turns = 32

// Queues the jobs that are due by `end`, when the first of the turns that are left ends.
inline fn admit_due(
  edit queue: List<Task>,
  edit timeline: Timeline,
  words: [u32],
  end: Int,
  now: ProofOnly<Int>,
  tasks: ProofOnly<List<Ready>>,
) {
  spec layout = old timeline.layout
  spec before = (old timeline).round(now, ready_of(old queue))
  proved require timeline.is_valid()
    and layout.fits(words)
    and before.is_in(layout)
    and end == before.first_end(layout, tasks)
  claim timeline.has_log_of(old timeline)
    and are_after(timeline.away, end)
    and are_in(ready_of(queue), layout)
  claim timeline.round(now, ready_of(queue)).play(layout, tasks) == before.play(layout, tasks)

  while timeline.next_time <= end {
    // Queueing a job that's due doesn't change what the round comes to.
    invariant timeline.round(now, ready_of(queue)).play(layout, tasks) == before.play(layout, tasks)

    spec round = timeline.round(now, ready_of(queue))
    burst = timeline.take_next(words)
    proof reads(layout, words, burst)
    queue.push(Task { burst, left: record.burst_at(words, burst).value })
    prove timeline.round(now, ready_of(queue)) == round.admit(layout)
  }
}

simd fn play_one_by_one(
  settings: Settings,
  tasks: [Task],
  edit next: List<Task>,
  edit timeline: Timeline,
  words: [u32],
  start: Int,
  has_all: Bool,
) -> Int {
  spec layout = old timeline.layout
  spec ready = ready_of(tasks)
  spec played = (old timeline).round(start, ready_of(old next)).play(layout, ready)
  spec end = course_after(played, layout, ready, (old timeline).lone_turns(), has_all)
  proved require timeline.is_valid() and layout.fits(words) and settings.are_for(layout)
  proved require are_in(ready, layout) and are_in(ready_of(next), layout)
  claim timeline.follows(old timeline)
    and timeline.course(result, ready_of(next)) == end
    and are_in(ready_of(next), layout)

  quantum = settings.quantum
  var now = start
  for at, task in tasks {
    invariant timeline.follows(old timeline) and are_in(ready_of(next), layout)
    invariant course_after(
      timeline.round(now, ready_of(next)).play(layout, ready[at..]),
      layout,
      ready[at..],
      timeline.lone_turns(),
      has_all,
    ) == end

    spec began = now
    now += settings.switch_cost + min(task.left, quantum)
    admit_due(edit next, edit timeline, words, now, proof_only(began), proof_only(ready[at..]))
    spec (round, lone_turns) = (timeline.round(began, ready_of(next)), timeline.lone_turns())
    proof {
      turn_is_in(round, layout, ready[at])
      course.takes_one_turn(round, layout, ready[at..], lone_turns, has_all)
      prove ready[at..][1..] == ready[at + 1..]
    }

    if task.left <= quantum {
      proof reads(layout, words, task.burst)
      timeline.end_burst(words, record.burst_at(words, task.burst), now)
      prove timeline.round(now, ready_of(next)) == round.turn(layout, ready[at])
      continue
    }

    if next.is_empty() and at == tasks.size - 1 and has_all {
      // The others have all left, so its next turn mustn't pay for a switch.
      timeline.add_lone_turns(task.burst, 1)
      now -= settings.switch_cost
    }

    next.push(Task { ..task, left: task.left - quantum })
    prove ready_of(next) == round.turn(layout, ready[at]).next
  }

  admit_due(edit next, edit timeline, words, now, proof_only(now), proof_only(ready[tasks.size..]))
  proof {
    unfold timeline.round(now, ready_of(next)).play(layout, ready[tasks.size..])
  }

  now
}

simd fn preview_turns(
  settings: Settings,
  tasks: [Task],
  edit found: Preview,
  layout: ProofOnly<Layout>,
) {
  spec ready = ready_of(tasks)
  proved require settings.are_for(layout)
  claim found.length == elapsed(layout, ready, tasks.size)
    and found.staying == ready.count(task => task.stays(layout))

  var running = 0, staying = 0
  for at, task in tasks {
    invariant running + at * settings.switch_cost == elapsed(layout, ready, at)
    invariant staying == ready[..at].count(each => each.stays(layout))

    running += min(task.left, settings.quantum)
    staying += Int(task.left > settings.quantum)
  }

  found.length = running + tasks.size * settings.switch_cost
  (found.staying, found.visits) = (staying, tasks.size)
}

fn ListArc.full_rounds(self) -> Int {
  proved require rests(self, @layout)
  claim can_skip(self, result)

  var least_left = Int.max_value()
  for at, task in @tasks {
    invariant every earlier in 0..at { least_left <= @tasks[earlier].left }

    if task.left <= @settings.quantum { return 0 }
    least_left = min(least_left, task.left)
  }

  @settings.full_quanta(least_left)
}

fn ListArc.skip(edit self, rounds: Int) {
  proved require rests(self, @layout) and rounds >= 0 and can_skip(self, rounds)
  claim has_skipped(self, old self, rounds)

  proof skips_tasks(ready_of(@tasks), @layout, rounds)
  for edit task in @tasks { task.left -= rounds * @settings.quantum }
  prove ready_of(@tasks) == skipped(ready_of(old @tasks), @layout, rounds)
}

fn ListArc.preview(edit self, words: [u32], edit found: Preview) {
  proved require rests(self, @layout) and @layout.fits(words)
  claim has_previewed(self, old self, found)

  spec ready = ready_of(@tasks)
  preview_turns(@settings, @tasks, edit found, @layout)
  found.late_returns.clear()
  var time_after = 0
  spec var unseen = @tasks.size
  for at, task in reverse @tasks {
    invariant unseen == at
      and time_after == time_after_turns(@layout, ready, at)
      and are_late(found.late_returns, @layout, ready, at)

    if time_after >= @longest_input_output { break }
    if task.left <= @settings.quantum {
      burst = record.burst_at(words, task.burst)
      found.add_ending(words, burst, time_after, @layout, proof_only(ready), at)
    }

    time_after += @settings.switch_cost + min(task.left, @settings.quantum)
    spec unseen = at
  }

  prove every at in 0..unseen {
    burst = @layout.burst(ready[at].burst)
    burst.is_last or burst.input_output <= time_after
  } by {
    blocks_briefly(@layout, @longest_input_output, ready[at].burst)
  }

  proof are_back(found.late_returns, @layout, ready, 0, unseen)
}

fn ListArc.play(
  edit self,
  edit timeline: Timeline,
  words: [u32],
  start: Int,
  has_all: Bool,
) -> Int {
  proved require can_play(self, timeline, words)
  claim rests(self, old @layout) and timeline.follows(old timeline)
  claim timeline.course(result, ready_of(@tasks))
    == after_playing(old self, old timeline, start, has_all)

  spec (ready, first) = (ready_of(@tasks), timeline.round(start, []))
  @spare.clear()

  // The last job is the only one that could be left alone.
  var now = start, played = 0
  spec var round = first
  while @tasks.size - played > least_sorted_turns {
    invariant @sorter.is_at(round, timeline, @spare) and round.now == now
    invariant if played == 0 {
      @sorter.is_empty() and timeline.away == round.away
    } else {
      0 < played < ready.size
    }

    invariant round.play(@layout, ready[played..]) == first.play(@layout, ready)

    turns = @tasks[played..min(played + max_turns, @tasks.size - 1)]
    now = @sorter.play(@settings, turns, edit @spare, edit timeline, words, now, proof_only(round))
    proof plays_in_two(round, @layout, ready_of(turns), ready[played + turns.size..])
    prove ready_of(turns) + ready[played + turns.size..] == ready[played..]
    spec round = round.play(@layout, ready_of(turns))
    played += turns.size
  }

  if played > 0 {
    @sorter.release(edit timeline, proof_only(round), proof_only(@spare))
  }

  prove timeline.round(now, ready_of(@spare)) == round
    and ready_of(@tasks[played..]) == ready[played..]
  end = play_one_by_one(
    @settings,
    @tasks[played..],
    edit @spare,
    edit timeline,
    words,
    now,
    has_all,
  )
  swap(edit @tasks, edit @spare)
  end
}

fn ListArc.deal(take self, edit arcs: [ListArc], size: Int) {
  proved require can_deal(self, arcs, size)
  claim has_dealt(old self, arcs, old arcs, size)

  spec before = arcs[..]
  var rest = @tasks[..]
  for at, edit arc in arcs {
    invariant are_filling(arcs, @layout, size) and are_in(ready_of(rest), @layout)
    invariant tasks_in(arcs) + ready_of(rest) == tasks_in(before) + ready_of(@tasks)
    invariant rest.size == 0 or every sooner in 0..at { arcs[sooner].tasks.size >= size }

    spec earlier = arcs[..]
    moved = min(rest.size, size - arc.tasks.size)
    arc.tasks.extend(rest[..moved])
    proof fills(earlier, arcs, @layout, size, at, ready_of(rest[..moved]))
    rest = rest[moved..]
  }

  proof {
    if rest.size > 0 { are_full(arcs, size) }
  }
}

pub ListArc is Arc {
  spec fn layout(self) -> Layout { @layout }

  spec fn tasks(self) -> [Ready] { ready_of(@tasks) }

  spec fn is_valid(self) -> Bool {
    @layout.is_valid()
      and @settings.are_for(@layout)
      and @layout.blocks_within(@longest_input_output)
      and are_in(ready_of(@tasks), @layout)
      and @sorter.is_empty()
  }

  spec fn is_at_rest(self) -> Bool { true }

  spec fn can_skip(self, _rounds: Int) -> Bool { true }

  inline fn size(self) -> Int { @tasks.size }

  inline fn full_rounds(self) -> Int { @full_rounds() }

  inline fn skip(edit self, rounds: Int) { @skip(rounds) }

  inline fn only_burst(self) -> Int { @tasks[0].burst }

  inline fn preview(edit self, words: [u32], edit found: Preview) { @preview(words, edit found) }

  inline fn play(
    edit self,
    edit timeline: Timeline,
    words: [u32],
    start: Int,
    has_all: Bool,
  ) -> Int {
    @play(edit timeline, words, start, has_all)
  }

  inline fn deal(take self, edit arcs: [ListArc], size: Int) { @deal(edit arcs, size) }
}
