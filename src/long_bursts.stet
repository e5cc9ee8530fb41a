// The batched simulation for bursts of any length. It goes from each event straight to the next,
// so it batches whole rounds, and also the turns between two events in one round.
import ./packed { Settings }
import ./ready_queue { Ending, ReadyQueue }
import ./record
import ./rounds
import ./timeline { Findings, Timeline }
import ./width { Width }
import ./workload { full_quanta }

// How many endings ahead a job's record is loaded into the cache.
const lookahead = 16

// Queues the jobs that are due by `end`. At `now`, `passed` of the jobs that stay in the queue have
// had their turn, and `turns` more come next. A job goes behind those that end before it's due.
inline fn admit_due<R: Width, P: Width>(
  edit queue: ReadyQueue<R, P>,
  edit timeline: Timeline,
  words: [u32],
  settings: Settings,
  now: Int,
  passed: Int,
  turns: Int,
  end: Int,
) {
  while timeline.next_time <= end {
    ended = min(turns, max(timeline.next_time - now - 1, 0) / period(settings))
    burst = timeline.take_next(words)
    quanta = full_quanta(record.burst_at(words, burst).value, settings.quantum)
    queue.push_back(passed + ended, burst, quanta)
  }
}

// The length of a whole turn. If that's too large for an Int, no accepted workload has such a turn.
inline fn period(settings: Settings) -> Int {
  settings.switch_cost.saturating_add(settings.quantum)
}

pub simd fn simulate<R: Width, P: Width>(
  settings: Settings,
  edit words: [u32],
  take start: Timeline,
  take empty: ReadyQueue<R, P>,
) -> Findings {
  var timeline = start, queue = empty, now = 0, endings = List<Ending>()
  loop {
    if queue.size == 0 {
      if timeline.is_empty() { break }
      now = max(now, timeline.next_time)
      admit_due(edit queue, edit timeline, words, settings, now, 0, 0, now)
      queue.advance(1)
    }

    full_rounds = queue.full_rounds()
    if full_rounds > 0 {
      batch = rounds.next_batch(settings, queue.size, full_rounds, now, timeline.next_time)
      if queue.size == 1 and batch.rounds > 0 {
        timeline.add_lone_turns(queue.only_burst(), batch.rounds)
      }

      now += batch.time
      queue.advance(batch.rounds)
    }

    // This round has an event in it.
    size = queue.size
    ended = queue.take_endings(edit endings)
    for ending in endings[..min(lookahead, ended)] { record.prefetch(words, ending.burst) }

    var next_turn = 0
    for at, ending in endings[..ended] {
      if at + lookahead < ended { record.prefetch(words, endings[at + lookahead].burst) }
      turns = ending.turn - next_turn
      burst = record.burst_at(words, ending.burst)
      last_slice = burst.value - full_quanta(burst.value, settings.quantum) * settings.quantum
      end = now + turns * period(settings) + settings.switch_cost + last_slice
      admit_due(edit queue, edit timeline, words, settings, now, next_turn - at, turns, end)
      next_turn = ending.turn + 1
      now = end
      timeline.end_burst(edit words, burst, now)
    }

    turns_left = size - next_turn

    // If all but the round's last job have left, it may be alone, so its turn starts a batch.
    if queue.size == 1 and turns_left == 1 and ended > 0 {
      queue.advance(0)
      continue
    }

    end = now + turns_left * period(settings)
    admit_due(edit queue, edit timeline, words, settings, now, next_turn - ended, turns_left, end)
    now = end
    queue.advance(1)
  }

  timeline.finish(now)
}
