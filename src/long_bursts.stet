// The ready queue for bursts of any length. Within a round it goes from each event straight to the
// next, so it batches the turns between them too.
import ./packed { Settings }
import ./ready_queue { Ending, ReadyQueue }
import ./record
import ./rounds { Arc }
import ./timeline { Timeline }
import ./width { Width }
import ./workload { full_quanta }

pub type TreeArc<R: Width, P: Width> {
  settings: Settings,
  period: Int,  // The length of a whole turn.
  queue: ReadyQueue<R, P>,
  endings: List<Ending> = [],
}

// No burst may have more than `most_quanta` whole quanta before its last turn.
pub fn TreeArc.new(settings: Settings, most_quanta: Int) -> TreeArc<R, P> {
  // If a whole turn is too long for an Int, no workload that was accepted has one.
  period = settings.switch_cost.saturating_add(settings.quantum)
  TreeArc { settings, period, queue: ReadyQueue(most_quanta) }
}

// How many endings ahead a job's record is loaded into the cache.
const lookahead = 16

// The length of a burst's last turn.
inline fn last_turn(settings: Settings, burst: Int) -> Int {
  settings.switch_cost + (burst - full_quanta(burst, settings.quantum) * settings.quantum)
}

// Queues the jobs that are due by `end`. At `now`, `passed` of the jobs that stay in the queue have
// had their turn, and `turns` more come next. A job goes behind those that end before it's due.
inline fn TreeArc.admit_due(
  edit self,
  edit timeline: Timeline,
  words: [u32],
  now: Int,
  passed: Int,
  turns: Int,
  end: Int,
) {
  while timeline.next_time <= end {
    ended = min(turns, max(timeline.next_time - now - 1, 0) / @period)
    burst = timeline.take_next(words)
    quanta = full_quanta(record.burst_at(words, burst).value, @settings.quantum)
    @queue.push_back(passed + ended, burst, quanta)
  }
}

simd fn TreeArc.play_round(edit self, edit timeline: Timeline, words: [u32], start: Int) -> Int {
  size = @queue.size
  ended = @queue.take_endings(edit @endings)
  for ending in @endings[..min(lookahead, ended)] { record.prefetch(words, ending.burst) }

  var now = start, next_turn = 0
  for at in 0..ended {
    if at + lookahead < ended { record.prefetch(words, @endings[at + lookahead].burst) }
    turns = @endings[at].turn - next_turn
    burst = record.burst_at(words, @endings[at].burst)
    end = now + turns * @period + last_turn(@settings, burst.value)
    @admit_due(edit timeline, words, now, next_turn - at, turns, end)
    timeline.end_burst(words, burst, end)
    (now, next_turn) = (end, next_turn + turns + 1)
  }

  turns = size - next_turn
  end = now + turns * @period
  @admit_due(edit timeline, words, now, next_turn - ended, turns, end)
  @queue.advance(1)
  if @queue.size > 1 or turns == 0 { return end }

  // The others left before the last job's turn ended, so its next one mustn't pay for a switch.
  timeline.add_lone_turns(@queue.only_burst(), 1)
  end - @settings.switch_cost
}

pub TreeArc<R: Width, P: Width> is Arc {
  fn size(self) -> Int { @queue.size }

  fn full_rounds(self) -> Int { @queue.full_rounds() }

  fn skip(edit self, rounds: Int) { @queue.advance(rounds) }

  fn only_burst(self) -> Int { @queue.only_burst() }

  fn play(edit self, edit timeline: Timeline, words: [u32], start: Int) -> Int {
    @play_round(edit timeline, words, start)
  }
}
