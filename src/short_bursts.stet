// The batched simulation for bursts of a few quanta. Most rounds then have many bursts that end, so
// it's quickest to keep the ready queue in a list, and to visit every job in such a round.
import ./packed { Settings }
import ./record
import ./rounds
import ./timeline { Findings, Timeline }
import ./workload { full_quanta }

// A job in the computation burst at position `burst` in the records.
data Task { burst: Int, left: Int }

// How many turns ahead a job's record is loaded into the cache.
const lookahead = 16

inline fn admit(edit timeline: Timeline, words: [u32], edit queue: List<Task>) {
  burst = timeline.take_next(words)
  queue.push(Task { burst, left: record.burst_at(words, burst).value })
}

// Advances all the whole rounds that come before the next event, and returns the time they take.
fn batch(settings: Settings, edit timeline: Timeline, edit queue: [Task], now: Int) -> Int {
  var least_left = Int.max_value()
  for task in queue {
    if task.left <= settings.quantum { return 0 }
    least_left = min(least_left, task.left)
  }

  full_rounds = full_quanta(least_left, settings.quantum)
  skipped = rounds.next_batch(settings, queue.size, full_rounds, now, timeline.next_time)
  for edit task in queue { task.left -= skipped.rounds * settings.quantum }
  if queue.size == 1 and skipped.rounds > 0 {
    timeline.add_lone_turns(queue[0].burst, skipped.rounds)
  }

  skipped.time
}

pub fn simulate(settings: Settings, edit words: [u32], take start: Timeline) -> Findings {
  quantum = settings.quantum
  var timeline = start, now = 0, this_round = List<Task>(), next_round = List<Task>()
  loop {
    if next_round.is_empty() {
      if timeline.is_empty() { break }
      now = max(now, timeline.next_time)
      admit(edit timeline, words, edit next_round)
    }

    swap(edit this_round, edit next_round)
    next_round.clear()
    now += batch(settings, edit timeline, edit this_round, now)
    for at, task in this_round {
      if this_round.get(at + lookahead) is some(later) { record.prefetch(words, later.burst) }
      now += settings.switch_cost + min(task.left, quantum)
      while timeline.next_time <= now { admit(edit timeline, words, edit next_round) }
      if task.left <= quantum {
        timeline.end_burst(edit words, record.burst_at(words, task.burst), now)
        continue
      }

      if next_round.is_empty() and at == this_round.size - 1 {
        // The others have all left, so its next turn mustn't pay for a switch.
        timeline.add_lone_turns(task.burst, 1)
        now -= settings.switch_cost
      }

      next_round.push(Task { ..task, left: task.left - quantum })
    }
  }

  timeline.finish(now)
}
