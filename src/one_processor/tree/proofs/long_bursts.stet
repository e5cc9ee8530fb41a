part of long_bursts

spec fn TreeArc.has_settings(self) -> Bool {
  @layout.is_valid()
    and @settings.are_for(@layout)
    and @period == period_of(@layout)
    and @by_period.value == @period
}

spec fn TreeArc.has_taken_endings(self) -> Bool {
  entries = entries_of(@tasks, @layout, @queue.round)
  @queue.is_clear_for(1)
    and @queue.entries() == entry.staying(entries, @queue.round)
    and 0 <= @ended <= @endings.size
    and are_endings(@endings[..@ended], entries, @queue.round)
}

// Whether the queue and the endings stand for its tasks.
spec fn TreeArc.has_tasks(self) -> Bool {
  @has_settings()
    and are_in(@tasks, @layout)
    and @queue.is_valid()
    and @queue.is_fresh()
    and if @ended == 0 {
      @queue.entries() == entries_of(@tasks, @layout, @queue.round)
    } else {
      @has_taken_endings()
    }
}

spec fn TreeArc.can_use(self, timeline: Timeline, words: [u32]) -> Bool {
  @has_settings() and timeline.is_valid() and timeline.layout == @layout and @layout.fits(words)
}

// Whether the queue has a round's next queue and then `later`, and the timeline has its events.
spec fn TreeArc.has_next(self, round: Round, timeline: Timeline, later: [Entry]) -> Bool {
  @queue.is_valid()
    and @queue.entries() == entries_of(round.next, @layout, @queue.round + 1) + later
    and timeline.away == round.away
}

spec fn TreeArc.is_at(self, streak: Streak, timeline: Timeline, later: [Entry]) -> Bool {
  streak.is_in(@layout)
    and @queue.is_valid()
    and @queue.entries() == streak.entries(@layout, @queue.round) + later
    and timeline.away == streak.round.away
}

// Whether `done` tasks have had their turns, the last of which ended a burst, and the rest will
// lead to `played`.
spec fn TreeArc.is_partway(
  self,
  round: Round,
  timeline: Timeline,
  now: Int,
  done: Int,
  played: Round,
) -> Bool {
  round.is_in(@layout)
    and round.now == now
    and round.finishes == timeline.finished()
    and 0 <= done <= @tasks.size
    and (done == 0 or not @tasks[done - 1].stays(@layout))
    and round.play(@layout, @tasks[done..]) == played
}

spec fn TreeArc.has_played(self, played: Round, timeline: Timeline, end: RoundEnd) -> Bool {
  @has_next(played, timeline, [])
    and @ended == 0
    and @queue.is_clear_for(1)
    and played.now == end.time
    and played.finishes == timeline.finished()
    and end.last_was_preempted == (@tasks.size > 0 and @tasks[@tasks.size - 1].stays(@layout))
}

// Whether `count` bursts end before the turn `at`, and it ends one too or is past the last.
spec fn TreeArc.is_ending_at(self, at: Int, count: Int) -> Bool {
  entries = entries_of(@tasks, @layout, @queue.round)
  0 <= at <= @tasks.size
    and endings_in(entries, @queue.round, at) == count
    and (at == @tasks.size or entries[at].last_round == @queue.round)
}

// The turns from `from` on, up to the one at `to` that ends a burst or to the end of the round.
spec fn streak_of(round: Round, layout: Layout, tasks: [Ready], from: Int, to: Int) -> Streak {
  Streak {
    round,
    tasks: if 0 <= from <= to <= tasks.size { tasks[from..to] } else { [] },
    start: round.now,
    end: round.now + (to - from) * period_of(layout) + (tasks.get(to)?.turn_length(layout) else 0),
  }
}

proof fn plays_streak(round: Round, layout: Layout, tasks: [Ready], from: Int, to: Int) {
  require round.is_in(layout), are_in(tasks, layout), 0 <= from <= to <= tasks.size
  require every at in from..to { tasks[at].stays(layout) }

  spec streak = streak_of(round, layout, tasks, from, to)
  spec played = streak.played(layout)
  claim streak.is_in(layout) and played.finishes == round.finishes
  claim if to == tasks.size {
    played == round.play(layout, tasks[from..]) and played.now == streak.end
  } else {
    turned = played.turn(layout, tasks[to])
    turned.is_in(layout)
      and turned.now == streak.end
      and turned.play(layout, tasks[to + 1..]) == round.play(layout, tasks[from..])
  }

  is_played(streak, layout, tasks[to..])
  if to < tasks.size { turns.turn_is_in(played, layout, tasks[to]) }
}

// A task's entry is for this round just if its burst ends in it.
proof fn marks_endings(tasks: [Ready], layout: Layout, round: Int) {
  require are_in(tasks, layout)
  claim every at, each in entries_of(tasks, layout, round) {
    each.last_round >= round and (each.last_round > round) == tasks[at].stays(layout)
  }
}

proof fn outlasts_round(streak: Streak, layout: Layout, round: Int) {
  require streak.is_in(layout)
  claim every each in streak.entries(layout, round) { each.last_round > round }
}

proof fn counts_staying(tasks: [Ready], layout: Layout, round: Int) {
  require are_in(tasks, layout)

  spec entries = entries_of(tasks, layout, round)
  spec staying = entry.staying(entries, round)
  claim staying.size == tasks.size - endings_in(entries, round, tasks.size)
  claim staying.size == tasks.count(task => task.stays(layout))
  claim staying.size < tasks.size or staying == entries

  marks_endings(tasks, layout, round)
  entry.staying_size(entries, round, tasks.size)
}

proof fn finds_ending(tasks: [Ready], layout: Layout, round: Int, at: Int) {
  spec entries = entries_of(tasks, layout, round)

  require are_in(tasks, layout), 0 <= at < tasks.size, entries[at].last_round == round

  claim not tasks[at].stays(layout)
    and endings_in(entries, round, at + 1) == endings_in(entries, round, at) + 1
}

proof fn takes_whole_turns(tasks: [Ready], layout: Layout, from: Int, to: Int) {
  require 0 <= from <= to <= tasks.size, every at in from..to { tasks[at].stays(layout) }
  decreases to
  claim elapsed(layout, tasks, to) == elapsed(layout, tasks, from) + (to - from) * period_of(layout)

  if from < to { takes_whole_turns(tasks, layout, from, to - 1) }
}

// Between one ending and the next, every task stays.
proof fn finds_streak(tasks: [Ready], layout: Layout, round: Int, from: Int, to: Int) {
  spec entries = entries_of(tasks, layout, round)

  require are_in(tasks, layout), 0 <= from <= tasks.size, 0 <= to <= tasks.size
  require endings_in(entries, round, from) == endings_in(entries, round, to),
    to == tasks.size or entries[to].last_round == round

  claim from <= to and every at in from..to { tasks[at].stays(layout) }
  claim elapsed(layout, tasks, to) == elapsed(layout, tasks, from) + (to - from) * period_of(layout)
  claim entry.staying(entries[from..], round)
    == entries_of(tasks[from..to], layout, round)
      + if to < tasks.size { entry.staying(entries[to + 1..], round) } else { [] }

  endings_between(entries, round, min(from, to), max(from, to))
  takes_whole_turns(tasks, layout, from, to)
  prove entries[from..to].filter(each => each.last_round != round)
    == entries_of(tasks[from..to], layout, round)
}

// The first entry that ends is that of the first task that doesn't stay.
proof fn takes_ending(
  next: [Ready],
  tasks: [Ready],
  layout: Layout,
  round: Int,
  done: Int,
  position: Int,
) {
  require are_in(tasks, layout), 0 <= done <= tasks.size

  spec ahead = entries_of(next, layout, round + 1)
  spec entries = ahead + entries_of(tasks[done..], layout, round)
  spec turn = done + position - next.size

  require 0 <= position <= entries.size, every at in 0..position { entries[at].last_round > round }
  require position == entries.size or entries[position].last_round == round

  claim done <= turn <= tasks.size and every at in done..turn { tasks[at].stays(layout) }
  claim if position < entries.size {
    not tasks[turn].stays(layout)
      and entries[position].burst == tasks[turn].burst
      and entries.without(position)
        == ahead
          + entries_of(tasks[done..turn], layout, round)
          + entries_of(tasks[turn + 1..], layout, round)
  }
}

proof fn rebases(tasks: [Ready], layout: Layout, round: Int) {
  claim rebased(entries_of(tasks, layout, round), round) == entries_of(tasks, layout, 0)
}

// When the queue advances, it may count its rounds from a new origin.
proof fn advances(
  before: [Entry],
  was: Int,
  rounds: Int,
  after: [Entry],
  round: Int,
  tasks: [Ready],
  layout: Layout,
) {
  require before == entries_of(tasks, layout, was + rounds),
    rebased(after, round) == rebased(rebased(before, was), rounds)
  claim after == entries_of(tasks, layout, round)
}
