// The ready queue for bursts of a few quanta. Most rounds then have many bursts that end, so it's
// quickest to keep the jobs in a list, and to visit every one in such a round.
import ./packed { Settings }
import ./record
import ./rounds { Arc, Preview }
import ./timeline { Timeline }
import ./turn_sorter { Task, TurnSorter, max_turns }

// `spare` is only kept for its memory.
pub type ListArc {
  settings: Settings,
  longest_input_output: Int,
  tasks: List<Task> = [],
  spare: List<Task> = [],
  sorter: TurnSorter = TurnSorter(),
}

pub fn ListArc.new(settings: Settings, longest_input_output: Int) -> ListArc {
  ListArc { settings, longest_input_output }
}

// Fewer turns than this are quicker one by one.
const least_sorted_turns = 32

inline fn admit_due(edit queue: List<Task>, edit timeline: Timeline, words: [u32], now: Int) {
  while timeline.next_time <= now {
    burst = timeline.take_next(words)
    queue.push(Task { burst, left: record.burst_at(words, burst).value })
  }
}

simd fn play_one_by_one(
  settings: Settings,
  tasks: [Task],
  edit next: List<Task>,
  edit timeline: Timeline,
  words: [u32],
  start: Int,
  has_all: Bool,
) -> Int {
  quantum = settings.quantum
  var now = start
  for at, task in tasks {
    now += settings.switch_cost + min(task.left, quantum)
    admit_due(edit next, edit timeline, words, now)
    if task.left <= quantum {
      timeline.end_burst(words, record.burst_at(words, task.burst), now)
      continue
    }

    if next.is_empty() and at == tasks.size - 1 and has_all {
      // The others have all left, so its next turn mustn't pay for a switch.
      timeline.add_lone_turns(task.burst, 1)
      now -= settings.switch_cost
    }

    next.push(Task { ..task, left: task.left - quantum })
  }

  admit_due(edit next, edit timeline, words, now)
  now
}

simd fn preview_turns(settings: Settings, tasks: [Task], edit found: Preview) {
  var running = 0, staying = 0
  for task in tasks {
    running += min(task.left, settings.quantum)
    staying += Int(task.left > settings.quantum)
  }

  found.length = running + tasks.size * settings.switch_cost
  (found.staying, found.visits) = (staying, tasks.size)
}

pub ListArc is Arc {
  fn size(self) -> Int { @tasks.size }

  fn full_rounds(self) -> Int {
    var least_left = Int.max_value()
    for task in @tasks {
      if task.left <= @settings.quantum { return 0 }
      least_left = min(least_left, task.left)
    }

    @settings.full_quanta(least_left)
  }

  fn skip(edit self, rounds: Int) {
    for edit task in @tasks { task.left -= rounds * @settings.quantum }
  }

  fn only_burst(self) -> Int { @tasks[0].burst }

  fn preview(edit self, words: [u32], edit found: Preview) {
    preview_turns(@settings, @tasks, edit found)
    found.late_returns.clear()
    var time_after = 0
    for task in reverse @tasks {
      if time_after >= @longest_input_output { break }
      if task.left <= @settings.quantum {
        found.add_ending(words, record.burst_at(words, task.burst), time_after)
      }

      time_after += @settings.switch_cost + min(task.left, @settings.quantum)
    }
  }

  fn play(edit self, edit timeline: Timeline, words: [u32], start: Int, has_all: Bool) -> Int {
    @spare.clear()

    // The last job is the only one that could be left alone.
    var now = start, played = 0
    while @tasks.size - played > least_sorted_turns {
      turns = @tasks[played..min(played + max_turns, @tasks.size - 1)]
      now = @sorter.play(
        @settings,
        turns,
        edit @spare,
        edit timeline,
        words,
        now,
        proof_only(timeline.round(now, [])),
      )
      played += turns.size
    }

    if played > 0 {
      @sorter.release(edit timeline, proof_only(timeline.round(now, [])), proof_only(@spare))
    }

    end = play_one_by_one(
      @settings,
      @tasks[played..],
      edit @spare,
      edit timeline,
      words,
      now,
      has_all,
    )
    swap(edit @tasks, edit @spare)
    end
  }

  fn deal(take self, edit arcs: [ListArc], size: Int) {
    var rest = @tasks[..]
    for edit arc in arcs {
      moved = min(rest.size, size - arc.tasks.size)
      arc.tasks.extend(rest[..moved])
      rest = rest[moved..]
    }
  }
}
