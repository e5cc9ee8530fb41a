// The ready queue for bursts of any length. Within a round it goes from each event straight to the
// next, so it batches the turns between them too.
part proofs/long_bursts

import /src/rules/rules
import ../arc {
  after_playing, can_deal, can_play, can_skip, has_dealt, has_previewed, has_skipped, rests, Arc,
  Preview, are_back, are_filling, are_late, fills, tasks_in, time_after_turns,
}
import ../packing/divisor { Divisor }
import ../packing/packed { Settings }
import ../packing/record
import ../proofs/joining { elapsed }
import ../proofs/layout { Layout, reads }
import ../proofs/turns {
  Ready, Round, are_in, last_part, period_of, play_is_in, skipped, skips_tasks,
}
import ../timeline { Timeline }
import ./leaf { Ending }
import ./proofs/entry { Entry, endings_between, endings_in, endings_step, rebased }
import ./proofs/streak { Streak, admits, ends, entries_of, is_played }
import ./ready_queue { ReadyQueue, are_endings }
import ./width { Width }

pub type TreeArc<R: Width, P: Width> {
  settings: Settings,
  period: Int,  // The length of a whole turn.
  by_period: Divisor,
  queue: ReadyQueue<R, P>,
  endings: List<Ending> = [],
  ended: Int = 0,  // how many of those have left the queue, and have yet to have their turns
  layout: ProofOnly<Layout>,
  tasks: ProofOnly<List<Ready>> = proof_only([]),
}

// No burst may have more than `most_quanta` whole quanta before its last turn, and a whole turn's
// length has to fit in an Int.
pub fn TreeArc.new(
  settings: Settings,
  most_quanta: Int,
  layout: ProofOnly<Layout>,
) -> TreeArc<R, P> {
  proved require layout.is_valid() and settings.are_for(layout)
  claim rests(result, layout) and Arc.tasks(result).size == 0

  period = settings.switch_cost + settings.quantum
  TreeArc { settings, period, by_period: Divisor(period), queue: ReadyQueue(most_quanta), layout }
}

// A queue of this size stays in the cache, along with its jobs' records.
const most_cached_jobs = 16_384

// How many endings ahead a job's record is loaded into the cache.
const lookahead = 16

// The length of a burst's last turn.
inline fn last_turn(settings: Settings, burst: Int) -> Int {
  claim result == settings.switch_cost + last_part(burst, settings.quantum)

  settings.switch_cost + (burst - settings.full_quanta(burst) * settings.quantum)
}

// Queues the jobs that are due by `end`. At `now`, `passed` of the jobs that stay in the queue have
// had their turn, and `turns` more come next. A job goes behind those that end before it's due.
inline fn TreeArc.admit_due(
  edit self,
  edit timeline: Timeline,
  words: [u32],
  now: Int,
  passed: Int,
  turns: Int,
  end: Int,
  first: ProofOnly<Streak>,
  later: ProofOnly<List<Entry>>,
) {
  spec played = first.played(old @layout)
  proved require @can_use(timeline, words)
    and @is_at(first, timeline, later)
    and first.is_from(now, turns, end)
  proved require first.round.next.size == passed + @queue.added
    and @queue.can_push(first.round.next.size)
  claim timeline.has_log_of(old timeline)
    and @has_next(played, timeline, later)
    and @queue.round == old @queue.round
  claim played.next.size == passed + turns + @queue.added and @queue.can_push(played.next.size)

  spec var streak: Streak = first
  while timeline.next_time <= end {
    invariant timeline.has_log_of(old timeline)
      and @is_at(streak, timeline, later)
      and @queue.round == old @queue.round
    invariant streak.follows(first, @layout)
    invariant streak.round.next.size == passed + streak.passed + @queue.added
      and @queue.can_push(streak.round.next.size)

    ended = min(turns, @by_period.times_below(timeline.next_time - now))
    burst = timeline.take_next(words)
    proof {
      admits(streak, @layout, @queue.round)
      reads(@layout, words, burst)
    }

    quanta = @settings.full_quanta(record.burst_at(words, burst).value)
    spec streak = streak.admit(@layout)
    prove ended == streak.passed
    @queue.push_back(passed + ended, burst, quanta)
  }

  proof ends(streak, @layout, @queue.round)
}

// Takes this round's endings out of the queue, unless that's been done.
inline fn TreeArc.take_endings(edit self) {
  proved require @has_tasks()
  claim @has_tasks() and @has_taken_endings()

  if @ended == 0 { @ended = @queue.take_endings(edit @endings) }
  proof counts_staying(@tasks, @layout, @queue.round)
}

simd fn TreeArc.preview(edit self, words: [u32], edit found: Preview) {
  proved require rests(self, @layout) and @layout.fits(words)
  claim has_previewed(self, old self, found)

  @take_endings()
  endings = @endings[..@ended]
  for ending in endings.last_items(lookahead) { record.prefetch(words, ending.burst) }

  found.late_returns.clear()
  var length = 0, later_passed = @queue.size
  proof counts_staying(@tasks, @layout, @queue.round)
  for at, ending in reverse endings {
    invariant @is_ending_at(later_passed + at, at)
    invariant length == time_after_turns(@layout, @tasks, later_passed + at)

    // It has the late returns of all the later turns.
    invariant are_late(found.late_returns, @layout, @tasks, later_passed + at)

    spec turn = ending.passed + at
    proof {
      finds_ending(@tasks, @layout, @queue.round, turn)
      finds_streak(@tasks, @layout, @queue.round, turn + 1, later_passed + at + 1)
      reads(@layout, words, ending.burst)
    }

    if at >= lookahead { record.prefetch(words, endings[at - lookahead].burst) }
    length += (later_passed - ending.passed) * @period
    burst = record.burst_at(words, ending.burst)
    found.add_ending(words, burst, length, @layout, @tasks, ending.passed + at)
    length += last_turn(@settings, burst.value)
    later_passed = ending.passed
  }

  proof {
    finds_streak(@tasks, @layout, @queue.round, 0, later_passed)
    are_back(found.late_returns, @layout, @tasks, 0, later_passed)
  }

  (found.length, found.staying, found.visits) =
    (length + later_passed * @period, @queue.size, @ended)
}

data RoundEnd { time: Int, last_was_preempted: Bool }

simd fn TreeArc.play_together(
  edit self,
  edit timeline: Timeline,
  words: [u32],
  start: Int,
) -> RoundEnd {
  spec played = (old timeline).round(start, []).play(old @layout, old @tasks)
  proved require @has_tasks() and @can_use(timeline, words)
  claim @has_played(played, timeline, result)
    and timeline.follows(old timeline)
    and timeline.lone_turns() == (old timeline).lone_turns()

  @take_endings()
  spec entries = entries_of(@tasks, @layout, @queue.round)
  proof counts_staying(@tasks, @layout, @queue.round)
  staying = @queue.size
  ended = replace(edit @ended, 0)
  for ending in @endings[..min(lookahead, ended)] { record.prefetch(words, ending.burst) }

  var now = start, passed = 0
  spec var round = timeline.round(start, [])
  spec this_round = @queue.round
  for at in 0..ended {
    invariant timeline.follows(old timeline)
      and timeline.lone_turns() == (old timeline).lone_turns()
      and @queue.round == this_round
    invariant @is_partway(round, timeline, now, passed + at, played)
      and endings_in(entries, this_round, passed + at) == at
    invariant @has_next(round, timeline, entry.staying(entries[passed + at..], this_round))
    invariant round.next.size == passed + @queue.added and @queue.can_push(round.next.size)

    if at + lookahead < ended { record.prefetch(words, @endings[at + lookahead].burst) }
    spec turn = @endings[at].passed + at
    proof {
      finds_ending(@tasks, @layout, this_round, turn)
      finds_streak(@tasks, @layout, this_round, passed + at, turn)
      reads(@layout, words, @endings[at].burst)
    }

    turns = @endings[at].passed - passed
    burst = record.burst_at(words, @endings[at].burst)
    end = now + turns * @period + last_turn(@settings, burst.value)
    spec streak = streak_of(round, @layout, @tasks, passed + at, turn)
    proof plays_streak(round, @layout, @tasks, passed + at, turn)
    @admit_due(
      edit timeline,
      words,
      now,
      passed,
      turns,
      end,
      proof_only(streak),
      proof_only(entry.staying(entries[turn + 1..], this_round)),
    )
    timeline.end_burst(words, burst, end)
    spec round = streak.played(@layout).turn(@layout, @tasks[turn])
    (now, passed) = (end, passed + turns)
  }

  spec streak = streak_of(round, @layout, @tasks, passed + ended, @tasks.size)
  proof {
    finds_streak(@tasks, @layout, this_round, passed + ended, @tasks.size)
    plays_streak(round, @layout, @tasks, passed + ended, @tasks.size)
  }

  end = now + (staying - passed) * @period
  @admit_due(
    edit timeline,
    words,
    now,
    passed,
    staying - passed,
    end,
    proof_only(streak),
    proof_only([]),
  )
  RoundEnd { time: end, last_was_preempted: passed < staying }
}

// The same for `play_one_by_one`, where `position` counts all the jobs in the next queue.
inline fn TreeArc.insert_due(
  edit self,
  edit timeline: Timeline,
  words: [u32],
  now: Int,
  edit position: Int,
  turns: Int,
  end: Int,
  first: ProofOnly<Streak>,
  later: ProofOnly<List<Entry>>,
) {
  spec played = first.played(old @layout)
  proved require @can_use(timeline, words)
    and @is_at(first, timeline, later)
    and first.is_from(now, turns, end)
  proved require first.round.next.size == position and @queue.can_insert(position)
  claim timeline.has_log_of(old timeline)
    and @has_next(played, timeline, later)
    and @queue.round == old @queue.round
  claim played.next.size == position + turns and @queue.can_insert(played.next.size)
  claim @queue.is_clear_for(1) or not (old @queue).is_clear_for(1)

  spec var streak: Streak = first
  while timeline.next_time <= end {
    invariant timeline.has_log_of(old timeline)
      and @is_at(streak, timeline, later)
      and @queue.round == old @queue.round
    invariant streak.follows(first, @layout)
      and (@queue.is_clear_for(1) or not (old @queue).is_clear_for(1))
    invariant streak.round.next.size == position + streak.passed
      and @queue.can_insert(streak.round.next.size)

    ended = min(turns, @by_period.times_below(timeline.next_time - now))
    due = timeline.take_next(words)
    proof {
      admits(streak, @layout, @queue.round)
      outlasts_round(streak, @layout, @queue.round)
      reads(@layout, words, due)
    }

    spec streak = streak.admit(@layout)
    prove ended == streak.passed
    @queue.insert(position + ended, due, @settings.full_quanta(record.burst_at(words, due).value))
    position += 1
  }

  proof ends(streak, @layout, @queue.round)
}

// Does the same as `play_together`, with each change made to the queue as it comes.
inline fn TreeArc.play_one_by_one(
  edit self,
  edit timeline: Timeline,
  words: [u32],
  start: Int,
) -> RoundEnd {
  spec played = (old timeline).round(start, []).play(old @layout, old @tasks)
  proved require @has_tasks() and @ended == 0 and @can_use(timeline, words)
  claim @has_played(played, timeline, result)
    and timeline.follows(old timeline)
    and timeline.lone_turns() == (old timeline).lone_turns()

  var now = start, position = 0
  spec var round = timeline.round(start, [])
  spec var done = 0
  spec this_round = @queue.round
  loop {
    invariant timeline.follows(old timeline)
      and timeline.lone_turns() == (old timeline).lone_turns()
      and @queue.round == this_round
    invariant @is_partway(round, timeline, now, done, played)
    invariant @has_next(round, timeline, entries_of(@tasks[done..], @layout, this_round))
    invariant round.next.size == position and @queue.can_insert(position)

    ending = @queue.take_next_ending()
    turns = (ending?.0 else @queue.size) - position
    spec turn = done + turns
    spec streak = streak_of(round, @layout, @tasks, done, turn)
    spec later = entries_of(@tasks[min(turn + 1, @tasks.size)..], @layout, this_round)
    proof {
      takes_ending(round.next, @tasks, @layout, this_round, done, position + turns)
      plays_streak(round, @layout, @tasks, done, turn)
    }

    var end = now + turns * @period, burst = record.Number { value: 0, is_last: false, end: 0 }
    if ending is some((_, at)) {
      proof reads(@layout, words, at)
      burst = record.burst_at(words, at)
      end += last_turn(@settings, burst.value)
    }

    @insert_due(
      edit timeline,
      words,
      now,
      edit position,
      turns,
      end,
      proof_only(streak),
      proof_only(later),
    )
    if ending is none { return RoundEnd { time: end, last_was_preempted: turns > 0 } }
    timeline.end_burst(words, burst, end)
    spec round = streak.played(@layout).turn(@layout, @tasks[turn])
    spec done = turn + 1
    (now, position) = (end, position + turns)
  }
}

fn TreeArc.size(self) -> Int {
  claim result == @tasks.size or not @has_tasks()

  proof {
    if @has_tasks() { counts_staying(@tasks, @layout, @queue.round) }
  }

  @queue.size + @ended
}

inline fn TreeArc.full_rounds(self) -> Int {
  proved require rests(self, @layout)
  claim can_skip(self, result)

  @queue.full_rounds()
}

inline fn TreeArc.skip(edit self, rounds: Int) {
  proved require rests(self, @layout) and rounds >= 0 and can_skip(self, rounds)
  claim has_skipped(self, old self, rounds)

  proof skips_tasks(@tasks, @layout, rounds)
  @queue.advance(rounds)
  @tasks = proof_only(skipped(@tasks, @layout, rounds))
  proof advances(
    (old @queue).entries(),
    old @queue.round,
    rounds,
    @queue.entries(),
    @queue.round,
    @tasks,
    @layout,
  )
}

fn TreeArc.only_burst(self) -> Int {
  proved require rests(self, @layout) and @tasks.size == 1
  claim result == @tasks[0].burst

  @queue.only_burst()
}

inline fn TreeArc.play(
  edit self,
  edit timeline: Timeline,
  words: [u32],
  start: Int,
  has_all: Bool,
) -> Int {
  proved require can_play(self, timeline, words)
  claim rests(self, old @layout) and timeline.follows(old timeline)
  claim timeline.course(result, @tasks) == after_playing(old self, old timeline, start, has_all)

  spec played = timeline.round(start, []).play(@layout, @tasks)
  proof play_is_in(timeline.round(start, []), @layout, @tasks)
  end = if @ended == 0 and @queue.size <= most_cached_jobs {
    @play_one_by_one(edit timeline, words, start)
  } else {
    @play_together(edit timeline, words, start)
  }

  spec (entries, round) = (@queue.entries(), @queue.round)
  @queue.advance(1)
  @tasks = proof_only(played.next)
  proof advances(entries, round, 1, @queue.entries(), @queue.round, @tasks, @layout)
  if @queue.size > 1 or not end.last_was_preempted or not has_all { return end.time }

  // The others left before the last job's turn ended, so its next one mustn't pay for a switch.
  timeline.add_lone_turns(@queue.only_burst(), 1)
  end.time - @settings.switch_cost
}

fn TreeArc.deal(take self, edit arcs: [TreeArc<R, P>], size: Int) {
  proved require can_deal(self, arcs, size)
  claim has_dealt(old self, arcs, old arcs, size)

  deal_leaves(take @queue, edit arcs, size, @layout, @tasks)
}

pub TreeArc<R: Width, P: Width> is Arc {
  spec fn layout(self) -> Layout { @layout }

  spec fn tasks(self) -> [Ready] { @tasks }

  spec fn is_valid(self) -> Bool { @has_tasks() }

  spec fn is_at_rest(self) -> Bool { @ended == 0 }

  spec fn can_skip(self, rounds: Int) -> Bool { @queue.is_clear_for(rounds) }

  inline fn size(self) -> Int { @size() }

  inline fn full_rounds(self) -> Int { @full_rounds() }

  inline fn skip(edit self, rounds: Int) { @skip(rounds) }

  inline fn only_burst(self) -> Int { @only_burst() }

  inline fn preview(edit self, words: [u32], edit found: Preview) { @preview(words, edit found) }

  inline fn play(
    edit self,
    edit timeline: Timeline,
    words: [u32],
    start: Int,
    has_all: Bool,
  ) -> Int {
    @play(edit timeline, words, start, has_all)
  }

  inline fn deal(take self, edit arcs: [TreeArc<R, P>], size: Int) { @deal(edit arcs, size) }
}

simd fn deal_leaves<R: Width, P: Width>(
  take queue: ReadyQueue<R, P>,
  edit arcs: [TreeArc<R, P>],
  size: Int,
  layout: ProofOnly<Layout>,
  tasks: ProofOnly<List<Ready>>,
) {
  proved require queue.is_valid()
    and queue.is_fresh()
    and queue.entries() == entries_of(tasks, layout, queue.round)
  proved require are_in(tasks, layout) and are_filling(arcs, layout, size)
  claim are_filling(arcs, layout, size) and tasks_in(arcs) == tasks_in(old arcs) + tasks

  proof rebases(tasks, layout, queue.round)
  order = queue.leaf_order()
  var at = 0
  spec var done = 0
  for index, id in order {
    invariant are_filling(arcs, layout, size)
      and 0 <= at <= arcs.size
      and every sooner in 0..at { arcs[sooner].tasks.size >= size }
    invariant done == queue.remaining_in(order[..index]).size
      and done <= tasks.size
      and tasks_in(arcs) == tasks_in(old arcs) + tasks[..done]

    while arcs[at].queue.size >= size {
      invariant 0 <= at <= arcs.size and every sooner in 0..at { arcs[sooner].tasks.size >= size }

      at += 1
    }

    spec (earlier, count) = (arcs[..], queue.remaining_of(id).size)
    prove order == order[..index] + [id] + order[index + 1..]
      and order[..index + 1] == order[..index] + [id]
    prove queue.remaining_of(id) == entries_of(tasks[done..done + count], layout, 0)
    arcs[at].queue.push_leaf(queue.moved_leaf(id))
    arcs[at].tasks = proof_only(arcs[at].tasks + tasks[done..done + count])
    prove rests(arcs[at], layout)
    proof fills(earlier, arcs, layout, size, at, tasks[done..done + count])
    spec done = done + count
  }
}
