// The ready queue for bursts of any length. Within a round it goes from each event straight to the
// next, so it batches the turns between them too.
import ./divisor { Divisor }
import ./leaf { Ending }
import ./packed { Settings }
import ./ready_queue { ReadyQueue }
import ./record
import ./rounds { Arc, Preview }
import ./timeline { Timeline }
import ./width { Width }

pub type TreeArc<R: Width, P: Width> {
  settings: Settings,
  period: Int,  // The length of a whole turn.
  by_period: Divisor,
  queue: ReadyQueue<R, P>,
  endings: List<Ending> = [],
  ended: Int = 0,  // how many of those have left the queue, and have yet to have their turns
}

// No burst may have more than `most_quanta` whole quanta before its last turn.
pub fn TreeArc.new(settings: Settings, most_quanta: Int) -> TreeArc<R, P> {
  // If a whole turn is too long for an Int, no workload that was accepted has one.
  period = settings.switch_cost.saturating_add(settings.quantum)
  TreeArc { settings, period, by_period: Divisor(period), queue: ReadyQueue(most_quanta) }
}

// A queue of this size stays in the cache, along with its jobs' records.
const most_cached_jobs = 16_384

// How many endings ahead a job's record is loaded into the cache.
const lookahead = 16

// The length of a burst's last turn.
inline fn last_turn(settings: Settings, burst: Int) -> Int {
  settings.switch_cost + (burst - settings.full_quanta(burst) * settings.quantum)
}

// Queues the jobs that are due by `end`. At `now`, `passed` of the jobs that stay in the queue have
// had their turn, and `turns` more come next. A job goes behind those that end before it's due.
inline fn TreeArc.admit_due(
  edit self,
  edit timeline: Timeline,
  words: [u32],
  now: Int,
  passed: Int,
  turns: Int,
  end: Int,
) {
  while timeline.next_time <= end {
    ended = min(turns, @by_period.times_below(timeline.next_time - now))
    burst = timeline.take_next(words)
    quanta = @settings.full_quanta(record.burst_at(words, burst).value)
    @queue.push_back(passed + ended, burst, quanta)
  }
}

// Takes this round's endings out of the queue, unless that's been done.
inline fn TreeArc.take_endings(edit self) {
  if @ended == 0 { @ended = @queue.take_endings(edit @endings) }
}

simd fn TreeArc.preview_round(edit self, words: [u32], edit found: Preview) {
  @take_endings()
  endings = @endings[..@ended]
  for ending in endings.last_items(lookahead) { record.prefetch(words, ending.burst) }

  found.late_returns.clear()
  var length = 0, later_passed = @queue.size
  for at, ending in reverse endings {
    if at >= lookahead { record.prefetch(words, endings[at - lookahead].burst) }
    length += (later_passed - ending.passed) * @period
    burst = record.burst_at(words, ending.burst)
    found.add_ending(words, burst, length)
    length += last_turn(@settings, burst.value)
    later_passed = ending.passed
  }

  (found.length, found.staying, found.visits) =
    (length + later_passed * @period, @queue.size, @ended)
}

data RoundEnd { time: Int, last_was_preempted: Bool }

simd fn TreeArc.play_together(
  edit self,
  edit timeline: Timeline,
  words: [u32],
  start: Int,
) -> RoundEnd {
  @take_endings()
  staying = @queue.size
  ended = replace(edit @ended, 0)
  for ending in @endings[..min(lookahead, ended)] { record.prefetch(words, ending.burst) }

  var now = start, passed = 0
  for at in 0..ended {
    if at + lookahead < ended { record.prefetch(words, @endings[at + lookahead].burst) }
    turns = @endings[at].passed - passed
    burst = record.burst_at(words, @endings[at].burst)
    end = now + turns * @period + last_turn(@settings, burst.value)
    @admit_due(edit timeline, words, now, passed, turns, end)
    timeline.end_burst(words, burst, end)
    (now, passed) = (end, passed + turns)
  }

  end = now + (staying - passed) * @period
  @admit_due(edit timeline, words, now, passed, staying - passed, end)
  RoundEnd { time: end, last_was_preempted: passed < staying }
}

// Does the same as `play_together`, with each change made to the queue as it comes.
inline fn TreeArc.play_one_by_one(
  edit self,
  edit timeline: Timeline,
  words: [u32],
  start: Int,
) -> RoundEnd {
  var now = start, position = 0
  loop {
    ending = @queue.take_next_ending()
    turns = (ending?.0 else @queue.size) - position
    var end = now + turns * @period, burst = record.Number { value: 0, is_last: false, end: 0 }
    if ending is some((_, at)) {
      burst = record.burst_at(words, at)
      end += last_turn(@settings, burst.value)
    }

    while timeline.next_time <= end {
      ended = min(turns, @by_period.times_below(timeline.next_time - now))
      due = timeline.take_next(words)
      @queue.insert(position + ended, due, @settings.full_quanta(record.burst_at(words, due).value))
      position += 1
    }

    if ending is none { return RoundEnd { time: end, last_was_preempted: turns > 0 } }
    timeline.end_burst(words, burst, end)
    (now, position) = (end, position + turns)
  }
}

pub TreeArc<R: Width, P: Width> is Arc {
  fn size(self) -> Int { @queue.size + @ended }

  inline fn full_rounds(self) -> Int { @queue.full_rounds() }

  inline fn skip(edit self, rounds: Int) { @queue.advance(rounds) }

  fn only_burst(self) -> Int { @queue.only_burst() }

  fn preview(edit self, words: [u32], edit found: Preview) { @preview_round(words, edit found) }

  inline fn play(
    edit self,
    edit timeline: Timeline,
    words: [u32],
    start: Int,
    has_all: Bool,
  ) -> Int {
    end = if @ended == 0 and @queue.size <= most_cached_jobs {
      @play_one_by_one(edit timeline, words, start)
    } else {
      @play_together(edit timeline, words, start)
    }

    @queue.advance(1)
    if @queue.size > 1 or not end.last_was_preempted or not has_all { return end.time }

    // The others left before the last job's turn ended, so its next one mustn't pay for a switch.
    timeline.add_lone_turns(@queue.only_burst(), 1)
    end.time - @settings.switch_cost
  }

  fn deal(take self, edit arcs: [TreeArc<R, P>], size: Int) {
    deal_leaves(take @queue, edit arcs, size)
  }
}

simd fn deal_leaves<R: Width, P: Width>(
  take queue: ReadyQueue<R, P>,
  edit arcs: [TreeArc<R, P>],
  size: Int,
) {
  var at = 0
  for id in queue.leaf_order() {
    while arcs[at].queue.size >= size { at += 1 }
    arcs[at].queue.push_leaf(queue.moved_leaf(id))
  }
}
