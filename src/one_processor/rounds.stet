// The batched simulation, a round at a time.
//
// A long ready queue is divided into arcs, which can play their parts of a round side by side. How
// long an arc's turns take doesn't depend on when they start, or on the jobs that join it
// meanwhile, since those wait for the next round. So a preview of each arc is enough to tell when
// the next one starts, and which arc each arrival or return goes to.
part proofs/rounds

import ./arc { Arc, Preview, are_filling, can_skip, rests, tasks_in }
import ./due_queue { Due, count_in }
import ./packing/packed { Settings }
import ./proofs/course {
  Course, batch_is_on, course_after, ends_on, reorders, round_is_on, starts_on, wait_is_on,
}
import ./proofs/event { Event, agree_until, are_after, later_than, sorted_are_equal }
import ./proofs/joining { elapsed }
import ./proofs/layout { Layout }
import ./proofs/lists { joined, splits }
import ./proofs/turns { Done, Ready, Round, are_in, outlast, play_is_in, plays_in_two, skipped }
import ./timeline { Findings, Timeline, has_waits, shows_waits }

// When it pays to use several cores. This never changes a schedule.
pub data Sharing {
  arcs: Int where it >= 1,
  least_jobs: Int where it >= 4,  // to divide the queue. It's joined again at half of this.
  least_visits: Int,              // to play a round's arcs side by side
}

// An arc, and what it needs to play by itself.
data Part<A: Arc> { arc: A, preview: Preview = Preview {}, timeline: Timeline, start: Int = 0 }

// How many of the next `full_rounds` rounds end before a job is due. Each takes `length`, and the
// first ends at `first_end`.
fn batch_size(full_rounds: Int, due: Int, first_end: Int, length: Int) -> Int {
  require full_rounds > 0, length > 0, first_end >= 0

  // A batch skips no event, and one more round would have an event in it.
  claim 0 <= result <= full_rounds
  claim result == 0 or first_end + (result - 1) * length < due
  claim result == full_rounds or due <= first_end + result * length

  if due <= first_end { return 0 }
  if first_end + (full_rounds - 1) * length < due { return full_rounds }
  1 + (due - first_end - 1) / length
}

// Advances all the whole rounds that come before the next event, and returns the time they take.
//
// A job that's alone keeps the processor, so it pays for one switch and not one in each round. That
// switch is left out of the batch's time, and is charged to its next turn like any other's.
inline fn batch<A: Arc>(settings: Settings, edit arc: A, edit timeline: Timeline, now: Int) -> Int {
  spec layout = old timeline.layout
  spec before = (old timeline).course(now, (old arc).tasks())
  proved require timeline.is_valid() and settings.are_for(layout) and rests(arc, layout)
  claim timeline.follows(old timeline) and rests(arc, layout)
  claim is_batch(before, timeline.course(now + result, arc.tasks()), layout)

  full_rounds = arc.full_rounds()
  if full_rounds == 0 { return 0 }

  size = arc.size()
  first_length = size * (settings.switch_cost + settings.quantum)
  length = if size == 1 { settings.quantum } else { first_length }
  rounds = batch_size(full_rounds, timeline.next_time, now + first_length, length)
  if size == 1 and rounds > 0 { timeline.add_lone_turns(arc.only_burst(), rounds) }
  arc.skip(rounds)

  rounds * length
}

// Plays rounds until all the jobs have finished, or the queue is long enough to divide.
simd fn play_whole<A: Arc>(
  settings: Settings,
  edit arc: A,
  edit words: [u32],
  edit timeline: Timeline,
  sharing: Sharing,
  start: Int,
) -> Int {
  spec layout = old timeline.layout
  proved require settings.are_for(layout)
    and rests(arc, layout)
    and keeps(timeline, timeline, words)
  proved require timeline.course(start, arc.tasks()).is_on(layout)
  claim rests(arc, layout) and keeps(timeline, old timeline, words)
  claim timeline.course(result, arc.tasks()).is_on(layout)
    and (arc.tasks().size > 0 or timeline.away.size == 0)

  var now = start
  while arc.size() < sharing.least_jobs or sharing.arcs == 1 {
    invariant timeline.course(now, arc.tasks()).is_on(layout)

    spec before = timeline.course(now, arc.tasks())
    if arc.size() > 0 {
      now += batch(settings, edit arc, edit timeline, now)
      proof {
        stays_on(before, timeline.course(now, arc.tasks()), layout)
        round_is_on(timeline.course(now, arc.tasks()), layout)
      }
    } else {
      if timeline.is_empty() { break }
      now = timeline.idle(now)
      proof wait_is_on(before, layout)
    }

    now = arc.play(edit timeline, words, now, true)
    if timeline.has_much_to_record() { timeline.record_waits(edit words) }
  }

  now
}

// The same as `batch`, for a queue of several arcs. That always has several jobs.
inline fn batch_divided<A: Arc>(
  settings: Settings,
  edit parts: [Part<A>],
  timeline: Timeline,
  now: Int,
) -> Int {
  spec layout = timeline.layout
  spec before = course_of(old parts, timeline, now)
  proved require timeline.is_valid()
    and settings.are_for(layout)
    and all_rest(parts, layout)
    and tasks_of(parts).size >= 2
  claim all_rest(parts, layout)
    and is_batch(before, course_of(parts, timeline, now + result), layout)

  proof batches_nothing(before, layout)
  var full_rounds = Int.max_value()
  for at, part in parts {
    invariant every sooner in 0..at { may_skip(parts[sooner].arc, full_rounds) }

    if part.arc.size() > 0 { full_rounds = min(full_rounds, part.arc.full_rounds()) }
    if full_rounds == 0 { return 0 }
  }

  length = jobs_in(parts) * (settings.switch_cost + settings.quantum)
  rounds = batch_size(full_rounds, timeline.next_time, now + length, length)
  spec (queues, held) = (queues_of(parts), logs_of(parts))
  prove every queue in queues { outlast(queue, layout, rounds) }
  for at, edit part in parts {
    invariant all_rest(parts, layout) and logs_of(parts) == held
    invariant every sooner in 0..at {
      parts[sooner].arc.tasks() == skipped(queues[sooner], layout, rounds)
    }

    invariant every later in at..parts.size {
      parts[later].arc.tasks() == queues[later] and may_skip(parts[later].arc, rounds)
    }

    if part.arc.size() > 0 { part.arc.skip(rounds) }
  }

  proof {
    skips_all(queues, queues_of(parts), layout, rounds)
    batches(before, course_of(parts, timeline, now + rounds * length), layout, Rounds {
      count: rounds,
    })
  }

  rounds * length
}

inline fn jobs_in<A: Arc>(parts: [Part<A>]) -> Int {
  proved require every part in parts { part.arc.is_valid() }
  claim result == tasks_of(parts).size

  proof counts_tasks(parts)
  parts.sum(part => part.arc.size())
}

// Many jobs have to come or go before this changes, which pays for dealing them all again.
inline fn is_well_divided<A: Arc>(parts: [Part<A>], sharing: Sharing) -> Bool {
  proved require every part in parts { part.arc.is_valid() }
  claim not result or tasks_of(parts).size >= 2

  size = jobs_in(parts)
  size >= sharing.least_jobs / 2 and parts.all(part => 4 * parts.size * part.arc.size() <= 5 * size)
}

// Records the waiting times that the parts hold: all of them, or those of a part that has many.
inline fn record_waits<A: Arc>(
  edit parts: [Part<A>],
  edit words: [u32],
  edit timeline: Timeline,
  wants_all: Bool,
) {
  spec layout = old timeline.layout
  proved require keeps(timeline, timeline, words)
    and every part in parts { part.timeline.is_part_of(layout) }
  claim timeline.has_recorded(old timeline, words)
    and is_permutation(finishes_of(parts, timeline), finishes_of(old parts, old timeline))
  claim every at, part in parts {
    part.has_arc_of((old parts)[at], layout)
      and (part.timeline.finished().size == 0 or not wants_all)
  }

  for at, edit part in parts {
    invariant timeline.has_recorded(old timeline, words)
      and is_permutation(finishes_of(parts, timeline), finishes_of(old parts, old timeline))
    invariant every other, each in parts { each.has_arc_of((old parts)[other], layout) }
    invariant every sooner in 0..at { parts[sooner].timeline.finished().size == 0 or not wants_all }

    if wants_all or part.timeline.has_much_to_record() {
      spec logs = logs_of(parts)
      timeline.record_waits_of(edit part.timeline, edit words)
      proof empties(logs, logs_of(parts), at)
    }
  }
}

fn divide<A: Arc>(
  edit parts: List<Part<A>>,
  edit words: [u32],
  edit timeline: Timeline,
  empty: A,
  sharing: Sharing,
) {
  spec layout = old timeline.layout
  proved require keeps(timeline, timeline, words)
    and all_rest(parts, layout)
    and rests(empty, layout)
    and empty.tasks().size == 0
  claim timeline.has_recorded(old timeline, words)
    and all_rest(parts, layout)
    and tasks_of(parts) == tasks_of(old parts)
  claim is_permutation(timeline.finished(), finishes_of(old parts, old timeline))
    and joined(logs_of(parts)).size == 0
  claim parts.size == 1 or (parts.size > 1 and tasks_of(parts).size >= 2)

  size = jobs_in(parts)
  var arcs = List.filled(if size < sharing.least_jobs / 2 { 1 } else { sharing.arcs }, empty)
  size_each = size.ceil_div(arcs.size)
  record_waits(edit parts, edit words, edit timeline, true)
  spec (queues, count) = (queues_of(parts), arcs.size)
  prove queues == queues_of(old parts) and joined(logs_of(parts)).size == 0
  dealt = parts.take()
  for at, part in take dealt {
    invariant arcs.size == count
      and are_filling(arcs, layout, size_each)
      and tasks_in(arcs) == joined(queues[..at])

    proof splits(queues, at)
    Part { arc, .. } = take part
    arc.deal(edit arcs, size_each)
  }

  spec filled = arcs[..]
  for at, arc in take arcs {
    invariant parts.size == at
      and all_rest(parts, layout)
      and tasks_of(parts) == tasks_in(filled[..at])
    invariant every part in parts { part.timeline.finished().size == 0 }

    spec earlier = queues_of(parts)
    parts.push(Part { arc, timeline: Timeline.for_part(timeline.layout) })
    prove queues_of(parts) == earlier + [filled[at].tasks()]
      and filled[..at + 1] == filled[..at] + [filled[at]]
  }
}

// A job that's left alone takes less time than its preview says, so two have to stay.
fn can_share_round<A: Arc>(parts: [Part<A>], sharing: Sharing) -> Bool {
  claim not result or parts.sum(part => part.preview.staying) >= 2

  parts.sum(part => part.preview.staying) >= 2
    and parts.sum(part => part.preview.visits) >= sharing.least_visits
}

// Gives a part its start, and the jobs that are due during it. Returns its end.
inline fn Part.plan(
  edit self,
  words: [u32],
  edit timeline: Timeline,
  start: Int,
  round: ProofOnly<Round>,
) -> Int {
  spec layout = old timeline.layout
  spec played = round.play(layout, (old @arc).tasks())
  proved require timeline.is_valid() and layout.fits(words) and @is_previewed(layout)
  proved require round.is_in(layout) and round.now == start and round.away == timeline.away
  claim timeline.has_log_of(old timeline) and timeline.away == played.away and result == played.now
  claim @has_arc_of(old self, layout) and @timeline.has_log_of(old @timeline)
  claim adds_as(played, round, @played(), @timeline.finished())

  @start = start
  end = start + @preview.length
  timeline.hand_over(words, end, edit @timeline)
  for at, due in @preview.late_returns {
    // The whole timeline ends up as if the part's turns had been played on it.
    invariant timeline.has_log_of(old timeline)
      and has_returns(timeline.away, round.away, @preview.late_returns[..at], end)

    timeline.add_return(Due { ..due, time: end + due.time })
  }

  proof plays_apart(
    round,
    @timeline.round(start, []),
    layout,
    @arc.tasks(),
    @preview,
    timeline.away,
  )
  end
}

// Plans each part's turns, and returns the end of the round.
fn plan_round<A: Arc>(
  edit parts: [Part<A>],
  words: [u32],
  edit timeline: Timeline,
  start: Int,
) -> Int {
  spec layout = old timeline.layout
  spec first = course_of(old parts, old timeline, start).round()
  spec played = first.play(layout, tasks_of(old parts))
  proved require timeline.is_valid()
    and layout.fits(words)
    and parts.size > 0
    and every part in parts { part.is_previewed(layout) }
  claim timeline.has_log_of(old timeline) and timeline.away == played.away and result == played.now
  claim every part in parts { part.is_in(layout) and part.timeline.is_valid() }
  claim played.next == joined(parts.map(part => part.played().next))
  claim is_permutation(
    played.finishes,
    joined(parts.map(part => part.played().finishes)) + timeline.finished(),
  )

  spec (queues, logs) = (queues_of(parts), logs_of(parts))
  spec var round = first
  spec var nexts: List<List<Ready>> = []
  spec var finishes: List<List<Done>> = []
  var now = start
  prove queues[0..] == queues and logs[0..] == logs
  for at, edit part in parts {
    invariant timeline.has_log_of(old timeline)
      and round.is_in(layout)
      and round.now == now
      and round.away == timeline.away
    invariant round.play(layout, joined(queues[at..])) == played
      and (at == 0 or are_after(round.away, now))
    invariant nexts.size == at and finishes.size == at and round.next == joined(nexts)
    invariant is_permutation(
      round.finishes,
      joined(finishes) + joined(logs[at..]) + timeline.finished(),
    )
    invariant every later in at..parts.size { identical(parts[later], (old parts)[later]) }
    invariant every sooner in 0..at {
      parts[sooner].is_planned(layout, nexts[sooner], finishes[sooner])
    }

    now = part.plan(words, edit timeline, now, proof_only(round))
    proof {
      splits(queues, at)
      splits(logs, at)
      all_are_in(queues[at + 1..], layout)
      plays_in_two(round, layout, queues[at], joined(queues[at + 1..]))
      play_is_in(round, layout, queues[at])
    }

    spec round = round.play(layout, queues[at])
    spec nexts = nexts + [part.played().next]
    spec finishes = finishes + [part.played().finishes]
  }

  proof { unfold round.play(layout, joined(queues[parts.size..])) }
  prove nexts == parts.map(part => part.played().next)
    and finishes == parts.map(part => part.played().finishes)
  now
}

// Plays the turns that were planned, and previews the next ones if the sharing `goes_on`.
inline fn Part.play(edit self, words: [u32], goes_on: Bool) {
  spec layout = old @timeline.layout
  proved require @is_in(layout) and @timeline.is_valid() and layout.fits(words)
  claim @has_played(old self, layout, goes_on)

  _ = @arc.play(edit @timeline, words, @start, false)
  if goes_on { @arc.preview(words, edit @preview) }
}

// Plays a round's arcs side by side, and returns its end.
inline fn share_round<A: Arc>(
  edit parts: [Part<A>],
  words: [u32],
  edit timeline: Timeline,
  start: Int,
  goes_on: Bool,
) -> Int {
  spec layout = old timeline.layout
  proved require timeline.is_valid()
    and layout.fits(words)
    and every part in parts { part.is_previewed(layout) }
  proved require parts.sum(part => part.preview.staying) >= 2
    and course_of(parts, timeline, start).is_on(layout)
  claim timeline.has_log_of(old timeline) and course_of(parts, timeline, result).is_on(layout)
  claim every part in parts { part.is_between_rounds(layout, goes_on) }

  spec before = course_of(parts, timeline, start)
  proof {
    counts_staying(parts, layout)
    all_are_in(queues_of(parts), layout)
    play_is_in(before.round(), layout, before.queue)
    round_is_on(before, layout)
  }

  end = plan_round(edit parts, words, edit timeline, start)
  spec planned = parts[..]
  parts.parallel_each((at, edit part) => {
    invariant every sooner in 0..at { parts[sooner].has_played(planned[sooner], layout, goes_on) }
    invariant every later in at..parts.size { identical(parts[later], planned[later]) }

    part.play(words, goes_on)
  })

  prove queues_of(parts) == planned.map(part => part.played().next)
    and logs_of(parts) == planned.map(part => part.played().finishes)
  proof reorders(before.after_round(layout), layout, finishes_of(parts, timeline))
  end
}

// Plays a round's arcs one after another, and returns its end.
inline fn play_in_turn<A: Arc>(
  edit parts: [Part<A>],
  words: [u32],
  edit timeline: Timeline,
  start: Int,
) -> Int {
  spec layout = old timeline.layout
  spec end = course_of(old parts, old timeline, start).after_round(layout)
  proved require timeline.is_valid()
    and layout.fits(words)
    and parts.size > 0
    and every part in parts { part.is_in(layout) }
  claim timeline.follows(old timeline)
    and all_rest(parts, layout)
    and course_of(parts, timeline, result) == end

  spec (queues, logs) = (queues_of(parts), logs_of(parts))
  spec var played: List<List<Ready>> = []
  var now = start
  prove queues[0..] == queues
  for at in 0..parts.size {
    invariant timeline.follows(old timeline)
      and logs_of(parts) == logs
      and played.size == at
      and queues_of(parts) == played + queues[at..]
    invariant (every part in parts { part.is_in(layout) })
      and every sooner in 0..at { parts[sooner].arc.is_at_rest() }
    invariant after_rest(
      timeline.course(now, joined(played)),
      layout,
      joined(logs),
      joined(queues[at..]),
    ) == end
    invariant at == 0 or are_after(timeline.away, now)

    proof {
      splits(queues, at)
      prove queues_of(parts)[at] == queues[at]
      all_are_in(queues[at + 1..], layout)
      plays_part(
        timeline.course(now, queues[at]),
        layout,
        joined(logs),
        joined(played),
        joined(queues[at + 1..]),
      )
    }

    has_all = parts[at].arc.size() == jobs_in(parts)
    prove has_all == (joined(played).size == 0 and joined(queues[at + 1..]).size == 0)
    now = parts[at].arc.play(edit timeline, words, now, has_all)
    spec played = played + [parts[at].arc.tasks()]
  }

  proof {
    rests_there(timeline.course(now, joined(played)), layout, joined(logs))
    prove joined(queues[parts.size..]) == [] and queues_of(parts) == played
  }

  now
}

// Plays one round, and then the next ones for as long as they're worth sharing. Returns their end.
fn play_divided<A: Arc>(
  edit parts: [Part<A>],
  edit words: [u32],
  edit timeline: Timeline,
  sharing: Sharing,
  start: Int,
) -> Int {
  spec layout = old timeline.layout
  proved require keeps(timeline, timeline, words) and parts.size > 0 and all_rest(parts, layout)
  proved require course_of(parts, timeline, start).is_on(layout)
  claim keeps(timeline, old timeline, words)
    and all_rest(parts, layout)
    and course_of(parts, timeline, result).is_on(layout)

  var now = start
  for at, edit part in parts {
    invariant queues_of(parts) == queues_of(old parts) and logs_of(parts) == logs_of(old parts)
    invariant every other, each in parts { each.is_between_rounds(layout, other < at) }

    part.arc.preview(words, edit part.preview)
  }

  while can_share_round(parts, sharing) {
    invariant keeps(timeline, old timeline, words) and course_of(parts, timeline, now).is_on(layout)
    invariant every part in parts { part.is_between_rounds(layout, true) }

    goes_on = is_well_divided(parts, sharing)
    now = share_round(edit parts, words, edit timeline, now, goes_on)
    spec (shared, queues) = (course_of(parts, timeline, now), queues_of(parts))
    record_waits(edit parts, edit words, edit timeline, false)
    prove queues_of(parts) == queues
    proof reorders(shared, layout, finishes_of(parts, timeline))

    // A round in which no burst ends may begin a batch.
    if not goes_on or parts.all(part => part.preview.staying == part.arc.size()) { return now }
  }

  proof {
    all_are_in(queues_of(parts), layout)
    round_is_on(course_of(parts, timeline, now), layout)
  }

  play_in_turn(edit parts, words, edit timeline, now)
}

// Leaves in the records the waiting times that stepping through the rules gives.
pub simd fn simulate<A: Arc>(
  settings: Settings,
  edit words: [u32],
  take start: Timeline,
  empty: A,
  sharing: Sharing,
) -> Findings {
  spec layout = old start.layout
  proved require start.is_new(words) and settings.are_for(layout)
  proved require rests(empty, layout) and empty.tasks().size == 0
  claim has_waits(layout, words) and result.are_of(layout)

  spec first = start
  var timeline = start
  var parts: List<Part<A>> = [Part { arc: empty, timeline: Timeline.for_part(timeline.layout) }]
  var now = if timeline.is_empty() { 0 } else { timeline.next_time }
  proof {
    starts_on(timeline.course(now, empty.tasks()), layout)
    starts_first(timeline, words)
  }

  loop {
    invariant keeps(timeline, first, words)
      and parts.size == 1
      and all_rest(parts, layout)
      and parts[0].timeline.finished().size == 0

    // Stepping through the rules gets to this same point.
    invariant timeline.course(now, parts[0].arc.tasks()).is_on(layout)

    now = play_whole(settings, edit parts[0].arc, edit words, edit timeline, sharing, now)
    if parts[0].arc.size() == 0 { break }

    loop {
      invariant keeps(timeline, first, words)
        and parts.size > 0
        and all_rest(parts, layout)
        and course_of(parts, timeline, now).is_on(layout)

      if parts.size == 1 or not is_well_divided(parts, sharing) {
        spec undivided = course_of(parts, timeline, now)
        divide(edit parts, edit words, edit timeline, empty, sharing)
        proof reorders(undivided, layout, finishes_of(parts, timeline))
      }

      if parts.size == 1 { break }

      spec before = course_of(parts, timeline, now)
      proof all_are_in(queues_of(parts), layout)
      now += batch_divided(settings, edit parts, timeline, now)
      proof stays_on(before, course_of(parts, timeline, now), layout)
      now = play_divided(edit parts, edit words, edit timeline, sharing, now)
      if timeline.has_much_to_record() { timeline.record_waits(edit words) }
    }

    proof is_whole(parts, timeline, now)
  }

  timeline.record_waits(edit words)
  proof {
    ends_on(timeline.course(now, parts[0].arc.tasks()), layout)
    shows_waits(layout, words, timeline.course(now, parts[0].arc.tasks()))
  }

  timeline.finish(now)
}

expect [15, 16, 25, 26, 99].map(due => batch_size(3, due, 15, 10)) == [0, 1, 1, 2, 3]
