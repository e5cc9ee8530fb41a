part of rounds

// Whether a timeline is a valid successor of `first`, and the slots show what it has recorded.
spec fn keeps(timeline: Timeline, first: Timeline, words: [u32]) -> Bool {
  timeline.is_valid()
    and timeline.is_shown_by(words)
    and timeline.layout == first.layout
    and timeline.start() == first.start()
}

proof fn starts_first(timeline: Timeline, words: [u32]) {
  require timeline.is_new(words)
  claim every at, job in timeline.layout.plan.jobs { timeline.start() <= job.arrival } by {
    arrivals = course.arrivals_of(timeline.layout)
    event.first_is_least(timeline.away, arrivals[at])
  }
}

// Batches.

spec data Rounds { count: Int }

// Whether `after` is some whole rounds on, in which no burst ends, no job arrives and none returns.
spec fn is_batch(before: Course, after: Course, layout: Layout) -> Bool {
  opaque

  any rounds: Rounds {
    before.is_quiet_for(layout, rounds.count) and after == before.after_batch(layout, rounds.count)
  }
}

proof fn batches(before: Course, after: Course, layout: Layout, rounds: Rounds) {
  require before.is_quiet_for(layout, rounds.count),
    after == before.after_batch(layout, rounds.count)
  claim is_batch(before, after, layout)
}

proof fn batches_nothing(before: Course, layout: Layout) { claim is_batch(before, before, layout) }

proof fn stays_on(before: Course, after: Course, layout: Layout) {
  require before.is_on(layout),
    before.round().is_in(layout),
    are_in(before.queue, layout),
    is_batch(before, after, layout)
  claim after.is_on(layout)

  prove every rounds: Rounds {
    if before.is_quiet_for(layout, rounds.count) {
      before.after_batch(layout, rounds.count).is_on(layout)
    }
  } by {
    batch_is_on(before, layout, rounds.count)
  }
}

// An arc that has no jobs isn't asked to skip.
spec fn may_skip<A: Arc>(arc: A, most: Int) -> Bool { arc.tasks().size == 0 or can_skip(arc, most) }

proof fn skips_all(queues: [[Ready]], after: [[Ready]], layout: Layout, rounds: Int) {
  require after.size == queues.size,
    every at, queue in queues {
      outlast(queue, layout, rounds) and after[at] == skipped(queue, layout, rounds)
    }

  decreases queues.size
  claim outlast(joined(queues), layout, rounds)
    and joined(after) == skipped(joined(queues), layout, rounds)

  if queues.size > 0 { skips_all(queues[1..], after[1..], layout, rounds) }
}

// A divided queue.

spec fn queues_of<A: Arc>(parts: [Part<A>]) -> [[Ready]] { parts.map(part => part.arc.tasks()) }

spec fn tasks_of<A: Arc>(parts: [Part<A>]) -> [Ready] { joined(queues_of(parts)) }

// The finishes that each part holds.
spec fn logs_of<A: Arc>(parts: [Part<A>]) -> [[Done]] {
  parts.map(part => part.timeline.finished())
}

spec fn finishes_of<A: Arc>(parts: [Part<A>], timeline: Timeline) -> [Done] {
  joined(logs_of(parts)) + timeline.finished()
}

spec fn course_of<A: Arc>(parts: [Part<A>], timeline: Timeline, now: Int) -> Course {
  Course { ..timeline.course(now, tasks_of(parts)), finishes: finishes_of(parts, timeline) }
}

spec fn Part.is_in(self, layout: Layout) -> Bool {
  @arc.is_valid() and @arc.layout() == layout and @timeline.is_part_of(layout)
}

spec fn all_rest<A: Arc>(parts: [Part<A>], layout: Layout) -> Bool {
  every part in parts { part.is_in(layout) and part.arc.is_at_rest() }
}

spec fn Part.is_previewed(self, layout: Layout) -> Bool {
  @is_in(layout) and @preview.is_of(layout, @arc.tasks())
}

spec fn Part.is_between_rounds(self, layout: Layout, is_previewed: Bool) -> Bool {
  @is_in(layout)
    and (@is_previewed(layout) or not is_previewed)
    and (@arc.is_at_rest() or (is_previewed and @preview.staying < @arc.tasks().size))
}

spec fn Part.has_arc_of(self, before: Part<A>, layout: Layout) -> Bool {
  identical(@arc, before.arc) and @preview == before.preview and @timeline.is_part_of(layout)
}

// What its turns come to, with the jobs that it has been handed.
spec fn Part.played(self) -> Round {
  @timeline.round(@start, []).play(@timeline.layout, @arc.tasks())
}

spec fn Part.is_planned(self, layout: Layout, next: [Ready], finishes: [Done]) -> Bool {
  @is_in(layout)
    and @timeline.is_valid()
    and @played().next == next
    and @played().finishes == finishes
}

spec fn Part.has_played(self, planned: Part<A>, layout: Layout, is_previewed: Bool) -> Bool {
  @is_between_rounds(layout, is_previewed)
    and @arc.tasks() == planned.played().next
    and @timeline.finished() == planned.played().finishes
}

proof fn empties(logs: [[Done]], after: [[Done]], at: Int) {
  require 0 <= at < logs.size, after.size == logs.size, after[at].size == 0
  require every other, log in logs { other == at or after[other] == log }
  claim every done: Done {
    joined(after).count_of(done) == joined(logs).count_of(done) - logs[at].count_of(done)
  }

  splits(logs, at)
  splits(after, at)
}

proof fn all_are_in(queues: [[Ready]], layout: Layout) {
  require every queue in queues { are_in(queue, layout) }
  decreases queues.size
  claim are_in(joined(queues), layout)

  if queues.size > 0 { all_are_in(queues[1..], layout) }
}

proof fn counts_tasks<A: Arc>(parts: [Part<A>]) {
  decreases parts.size
  claim tasks_of(parts).size == parts.sum(part => part.arc.tasks().size)

  if parts.size > 0 { counts_tasks(parts[1..]) }
}

proof fn counts_staying<A: Arc>(parts: [Part<A>], layout: Layout) {
  require every part in parts { part.is_previewed(layout) }
  decreases parts.size
  claim tasks_of(parts).count(task => task.stays(layout)) == parts.sum(part => part.preview.staying)

  if parts.size > 0 {
    counts_staying(parts[1..], layout)
    prove queues_of(parts) == [parts[0].arc.tasks()] + queues_of(parts[1..])
  }
}

proof fn is_whole<A: Arc>(parts: [Part<A>], timeline: Timeline, now: Int) {
  require parts.size == 1
  claim joined(logs_of(parts)) == parts[0].timeline.finished()
  claim parts[0].timeline.finished().size > 0
    or course_of(parts, timeline, now) == timeline.course(now, parts[0].arc.tasks())
}

// Arcs that play side by side.

// Whether `away` has the events of `before` that are later than `end`, and these late returns.
spec fn has_returns(away: [Event], before: [Event], late: [Due], end: Int) -> Bool {
  every event: Event {
    away.count_of(event)
      == later_than(before, end).count_of(event)
        + count_in(late, Event { ..event, time: event.time - end })
  }
}

// Whether some turns add to a round what they add to a part that had only `held`.
spec fn adds_as(played: Round, round: Round, own: Round, held: [Done]) -> Bool {
  played.next == round.next + own.next and every done: Done {
    played.finishes.count_of(done) - round.finishes.count_of(done)
      == own.finishes.count_of(done) - held.count_of(done)
  }
}

// A part needs only the jobs that are due during it, and its preview says what it leaves to others.
proof fn plays_apart(
  whole: Round,
  own: Round,
  layout: Layout,
  tasks: [Ready],
  preview: Preview,
  away: [Event],
) {
  spec end = whole.now + preview.length

  require whole.is_in(layout),
    own.is_in(layout),
    are_in(tasks, layout),
    preview.is_of(layout, tasks)
  require own.now == whole.now, own.next.size == 0, agree_until(own.away, whole.away, end)
  require event.are_sorted(away), has_returns(away, whole.away, preview.late_returns, end)

  spec played = whole.play(layout, tasks)
  claim played.now == end
    and played.away == away
    and adds_as(played, whole, own.play(layout, tasks), own.finishes)

  joining.ignores_later(own, whole, layout, tasks, 0, whole.now, whole.next)
  joining.sums_up(whole, layout, tasks, 0, whole.now, whole.finishes)
  joining.sums_up(own, layout, tasks, 0, whole.now, own.finishes)
  play_is_in(whole, layout, tasks)
  sorted_are_equal(played.away, away)
}

// Arcs that play in turn.

// The end of a round in which `tasks` have yet to have their turns. The queue is the next round's.
spec fn after_rest(partway: Course, layout: Layout, held: [Done], tasks: [Ready]) -> Course {
  played = partway.round().behind(partway.queue, held).play(layout, tasks)
  course_after(played, layout, tasks, partway.lone_turns, true)
}

proof fn rests_there(partway: Course, layout: Layout, held: [Done]) {
  require are_after(partway.away, partway.now)
  claim after_rest(partway, layout, held, [])
    == Course { ..partway, finishes: held + partway.finishes }
}

// An arc can play as if it were the whole queue, so long as it knows whether it's the only one.
proof fn plays_part(before: Course, layout: Layout, held: [Done], ahead: [Ready], rest: [Ready]) {
  require before.round().is_in(layout), are_in(before.queue, layout), are_in(rest, layout)

  spec own = before.after_turns(layout, ahead.size == 0 and rest.size == 0)
  spec partway = Course { ..own, queue: ahead + own.queue }
  claim are_after(own.away, own.now)
  claim after_rest(partway, layout, held, rest)
    == after_rest(Course { ..before, queue: ahead }, layout, held, before.queue + rest)

  play_is_in(before.round(), layout, before.queue)
  turns.plays_behind(before.round(), layout, before.queue, ahead, held)
  if rest.size > 0 {
    plays_in_two(before.round().behind(ahead, held), layout, before.queue, rest)
  }
}
