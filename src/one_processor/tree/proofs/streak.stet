// For proofs: consecutive turns in which no burst ends. A tree takes them in one step, and works
// out where in the queue each job goes that's due meanwhile.
import /src/rules/rules { full_quanta }
import ../../proofs/event { are_after }
import ../../proofs/layout { Layout }
import ../../proofs/turns { Ready, Round, are_in, passes, period_of, quanta_fit, skipped }
import ./entry { Entry, with_entry }

// The entries of some tasks that have their next turns in `round`.
pub spec fn entries_of(tasks: [Ready], layout: Layout, round: Int) -> [Entry] {
  tasks.map(task => Entry {
    last_round: round + full_quanta(task.left, layout.plan.quantum),
    burst: task.burst,
  })
}

// `passed` of its tasks have had their turns. It queues the jobs that are due by `end`, when the
// turn after its last one ends.
pub spec data Streak { round: Round, tasks: List<Ready>, start: Int, end: Int, passed: Int = 0 }

pub spec fn Streak.is_in(self, layout: Layout) -> Bool {
  @round.is_in(layout)
    and are_in(@tasks, layout)
    and (every task in @tasks { task.stays(layout) })
    and 0 <= @passed <= @tasks.size
    and @round.now == @start + @passed * period_of(layout)
    and @end >= @start + @tasks.size * period_of(layout)
    and (@passed == 0 or are_after(@round.away, @round.now))
}

pub spec fn Streak.is_from(self, start: Int, turns: Int, end: Int) -> Bool {
  @passed == 0 and @start == start and @tasks.size == turns and @end == end
}

// Whether it's the same streak further on.
pub spec fn Streak.follows(self, first: Streak, layout: Layout) -> Bool {
  @start == first.start
    and @tasks == first.tasks
    and @end == first.end
    and @played(layout) == first.played(layout)
}

// The next queue, and then its tasks that have yet to have their turns in `round`.
pub spec fn Streak.entries(self, layout: Layout, round: Int) -> [Entry] {
  require 0 <= @passed <= @tasks.size

  entries_of(@round.next, layout, round + 1) + entries_of(@tasks[@passed..], layout, round)
}

// How many of its turns end before `time`.
pub spec fn Streak.turns_before(self, layout: Layout, time: Int) -> Int {
  min(@tasks.size, full_quanta(time - @start, period_of(layout)))
}

spec fn Streak.pass_to(self, layout: Layout, count: Int) -> Streak {
  if not (0 <= @passed <= count <= @tasks.size) { return self }
  Streak { ..self, round: @round.pass(layout, @tasks[@passed..count]), passed: count }
}

pub spec fn Streak.admit(self, layout: Layout) -> Streak {
  require @round.away.size > 0

  ahead = @pass_to(layout, @turns_before(layout, @round.away[0].time))
  Streak { ..ahead, round: ahead.round.admit(layout) }
}

// The round after its turns.
pub spec fn Streak.played(self, layout: Layout) -> Round {
  opaque

  decreases @round.away.size

  if are_after(@round.away, @end) {
    @pass_to(layout, @tasks.size).round
  } else {
    @admit(layout).played(layout)
  }
}

// Whole turns leave the entries as they are.
proof fn keeps_entries(streak: Streak, layout: Layout, count: Int, round: Int) {
  require streak.is_in(layout), streak.passed <= count <= streak.tasks.size

  spec ahead = streak.pass_to(layout, count)
  claim ahead.entries(layout, round) == streak.entries(layout, round) and ahead.round.is_in(layout)
  claim ahead.round.now == streak.start + count * period_of(layout)

  passing = streak.tasks[streak.passed..count]

  turns.skips_tasks(passing, layout, 1)
}

// A job goes behind the tasks whose turns end before it's due.
pub proof fn admits(streak: Streak, layout: Layout, round: Int) {
  require streak.is_in(layout), not are_after(streak.round.away, streak.end)

  spec next = streak.admit(layout)
  spec due = streak.round.away[0]
  claim next.is_in(layout)
    and next.played(layout) == streak.played(layout)
    and next.round.away == streak.round.away[1..]
  claim streak.passed <= next.passed and next.passed == streak.turns_before(layout, due.time)
  claim next.round.next.size - next.passed == streak.round.next.size - streak.passed + 1
  claim next.entries(layout, round)
    == with_entry(streak.entries(layout, round), next.round.next.size - 1, Entry {
      last_round: round + 1 + full_quanta(layout.burst(due.burst).length, layout.plan.quantum),
      burst: due.burst,
    })

  keeps_entries(streak, layout, streak.turns_before(layout, due.time), round)
}

// Once no job is due, the rest of its turns change no entry.
pub proof fn ends(streak: Streak, layout: Layout, round: Int) {
  require streak.is_in(layout), are_after(streak.round.away, streak.end)

  spec played = streak.played(layout)
  claim entries_of(played.next, layout, round + 1) == streak.entries(layout, round)
    and played.away == streak.round.away

  keeps_entries(streak, layout, streak.tasks.size, round)
}

// It comes to the same as its turns do one by one, if `rest` have theirs next.
pub proof fn is_played(streak: Streak, layout: Layout, rest: [Ready]) {
  require streak.is_in(layout)
  require streak.end
    == streak.start
      + streak.tasks.size * period_of(layout)
      + (rest.first()?.turn_length(layout) else 0)
  decreases streak.round.away.size

  spec played = streak.played(layout)
  claim played.is_in(layout) and played.finishes == streak.round.finishes
  claim played.first_end(layout, rest) == streak.end and are_after(played.away, streak.end)
  claim played.play(layout, rest) == streak.round.play(layout, streak.tasks[streak.passed..] + rest)

  is_over = are_after(streak.round.away, streak.end)
  count = if is_over {
    streak.tasks.size
  } else {
    streak.turns_before(layout, streak.round.away[0].time)
  }

  (all, ahead) = (streak.tasks[streak.passed..] + rest, streak.pass_to(layout, count))
  keeps_entries(streak, layout, count, 0)
  passes(streak.round, layout, all, count - streak.passed)
  if not is_over {
    admits(streak, layout, 0)
    is_played(streak.admit(layout), layout, rest)
  }
}
