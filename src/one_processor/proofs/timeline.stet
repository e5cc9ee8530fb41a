part of timeline

spec fn events_of(dues: [Due]) -> [Event] {
  claim every event: Event { result.count_of(event) == count_in(dues, event) }

  dues.map(due => due.event())
}

pub spec fn arrive_in_time(layout: Layout) -> Bool {
  every job in layout.plan.jobs { job.arrival <= max_time }
}

// Whether reading can go on at this job, after an arrival at `time`.
spec fn resumes(layout: Layout, job: Int, time: Int) -> Bool {
  require layout.is_valid(), 0 <= job <= layout.count()

  job == layout.count()
    or time == layout.arrival_before(job)
    or layout.firsts[job] == layout.starts[job] + 3
}

spec fn Timeline.can_read(self) -> Bool {
  @layout.is_valid()
    and arrive_in_time(@layout)
    and 0 <= @layout.job_at(@unread) <= @layout.count()
    and @layout.has_bound(@unread)
    and resumes(@layout, @layout.job_at(@unread), @last_read_arrival)
    and every start in @block_starts { @layout.has_whole_record(start) }
}

spec fn Timeline.is_all_read(self) -> Bool { @unread == @layout.size() }

// `arrivals` has the next arrival, and ends with `not_due` once there's no more to read.
spec fn Timeline.has_buffer(self) -> Bool {
  @can_read()
    and 0 <= @next_arrival < @arrivals.size
    and every at in @next_arrival..@arrivals.size {
      if at == @arrivals.size - 1 and @is_all_read() {
        @arrivals[at] == not_due
      } else {
        @arrivals[at].time < not_due.time
      }
    }
}

// The arrivals that haven't been taken, whether or not they've been read.
spec fn Timeline.coming(self) -> [Event] {
  require @has_buffer()

  events_of(@arrivals[@next_arrival..@arrivals.size - Int(@is_all_read())])
    + arrivals_of(@layout)[@layout.job_at(@unread)..]
}

spec fn Timeline.has_events(self) -> Bool {
  @has_buffer()
    and are_sorted(@coming())
    and are_sorted(@away)
    and (every event in @away { @layout.has_burst(event.burst) })
    and every event: Event {
      @away.count_of(event) == @coming().count_of(event) + @returns.count(event)
    }
}

pub spec fn Timeline.has_log(self) -> Bool {
  @layout.is_valid()
    and (every finish in @finishes { @layout.has_slot(finish.slot) })
    and every lone in @findings.lone_turns { 0 <= lone.burst < @layout.size() }
}

// The first event is the next arrival or the next return, whichever comes first.
proof fn has_first(timeline: Timeline) {
  require timeline.has_events()

  spec arrival = timeline.arrivals[timeline.next_arrival]
  spec back = timeline.returns.first()
  spec first = if arrival.is_before(back) { arrival } else { back }
  claim if timeline.away.size == 0 {
    first == not_due
  } else {
    timeline.away[0] == first.event() and first.time < not_due.time
  }

  claim if arrival == not_due {
    timeline.coming().size == 0
  } else {
    timeline.coming().first() == arrival.event()
  }

  due_queue.has_least_first(timeline.returns)
  if timeline.coming().size > 0 { first_is_least(timeline.away, timeline.coming()[0]) }

  if back != not_due { first_is_least(timeline.away, back.event()) }
  if timeline.away.size > 0 {
    if timeline.coming().count_of(timeline.away[0]) > 0 {
      first_is_least(timeline.coming(), timeline.away[0])
    }
  }
}

proof fn has_arrivals(layout: Layout) {
  require layout.is_valid()

  spec all = arrivals_of(layout)
  claim every job, event in all {
    layout.has_burst(event.burst) and event.burst == layout.firsts[job]
  }

  claim every later in 0..all.size {
    every sooner in 0..later { all[sooner].burst < all[later].burst }
  }
}

// The first `count` events are those that are due by `end`.
proof fn splits_at(events: [Event], count: Int, end: Int) {
  require are_sorted(events), 0 <= count <= events.size, are_after(events[count..], end)
  require every at in 0..count { events[at].time <= end }
  claim later_than(events, end) == events[count..] and agree_until(events[..count], events, end)
  claim every event: Event { events[..count].count_of(event) <= events.count_of(event) }

  prove events == events[..count] + events[count..]
  prove every event in events[count..] { event.time > end }

  unfold later_than(events, end)
}

proof fn later_of_rest(events: [Event], count: Int, end: Int) {
  require 0 <= count <= events.size, every at in 0..count { events[at].time <= end }
  claim later_than(events, end) == later_than(events[count..], end)

  prove events == events[..count] + events[count..]

  unfold later_than(events, end)
  unfold later_than(events[count..], end)
}

// Some sorted arrivals with some returns among them.
spec fn handed(arrivals: [Event], others: [Event]) -> [Event] {
  opaque

  claim if are_sorted(arrivals) { are_sorted(result) }
  claim every event: Event {
    result.count_of(event) == arrivals.count_of(event) + others.count_of(event)
  }

  last = others.last() else return arrivals
  prove others == others[..others.size - 1] + [last]
  with_event(handed(arrivals, others[..others.size - 1]), last)
}

// Lone turns.

pub spec fn lone_between(lone_turns: [LoneTurns], from: Int, to: Int) -> Int {
  lone_turns.sum(lone => if from <= lone.burst < to { lone.turns } else { 0 })
}

pub proof fn splits_lone_turns(lone_turns: [LoneTurns], from: Int, middle: Int, to: Int) {
  require from <= middle <= to
  claim lone_between(lone_turns, from, to)
    == lone_between(lone_turns, from, middle) + lone_between(lone_turns, middle, to)
}

pub spec fn moved_by(lone_turns: [LoneTurns], start: Int) -> [LoneTurns] {
  lone_turns.map(lone => LoneTurns {
    ..lone,
    burst: (start + lone.burst).clamp(Int.min_value(), Int.max_value()),
  })
}

pub spec fn lone_turns_of(layout: Layout, lone_turns: [LoneTurns]) -> [Int] {
  range_list(0, layout.starts.size - 1)
    .map(job => lone_between(lone_turns, layout.starts[job], layout.starts[job + 1]))
}

// Whether its lone turns are in the order of the records, and add up to these for each job.
pub spec fn Findings.has_lone_turns(self, layout: Layout, counts: [Int]) -> Bool {
  lone_turns_of(layout, @lone_turns) == counts and are_in_order(@lone_turns, layout.size())
}

// Whether they're in the order of the records, and all before the position `end`.
pub spec fn are_in_order(lone_turns: [LoneTurns], end: Int) -> Bool {
  (every lone in lone_turns { 0 <= lone.burst < end }) and every later in 0..lone_turns.size {
    every sooner in 0..later { lone_turns[sooner].burst <= lone_turns[later].burst }
  }
}

// Slots.

// A slot is as it was packed, or has the waiting time of the one finish that was recorded in it.
spec fn shows_job(layout: Layout, words: [u32], recorded: [Done], job: Int) -> Bool {
  (slot, soonest) = (layout.slot(job), layout.soonest(job))
  count = recorded.count(done => done.slot == slot)
  (count != 0 or slot_value(words, slot) == soonest) and every done in recorded {
    count != 1 or done.slot != slot or slot_value(words, slot) == done.time - soonest
  }
}

pub spec fn shows(layout: Layout, words: [u32], recorded: [Done]) -> Bool {
  opaque

  claim not result or layout.fits(words)

  layout.fits(words) and every job in 0..layout.count() { shows_job(layout, words, recorded, job) }
}

proof fn shows_finish(layout: Layout, words: [u32], written: [u32], recorded: [Done], done: Done) {
  require shows(layout, words, recorded), layout.has_slot(done.slot), written.size == words.size
  require every at, word in written {
    done.slot <= at < done.slot + record.slot_words or word == words[at]
  }

  require slot_value(written, done.slot) == done.time - slot_value(words, done.slot)
  claim shows(layout, written, recorded + [done])

  writes_slot(layout, words, written, layout.job_at(done.slot))
}

// Whether each slot has the waiting time that the rules give.
pub spec fn has_waits(layout: Layout, words: [u32]) -> Bool {
  layout.fits(words)
    and layout.plan.end().jobs.size == layout.count()
    and every at, job in layout.plan.end().jobs {
      slot_value(words, layout.slot(at)) == job.waiting
    }
}

pub proof fn shows_waits(layout: Layout, words: [u32], end: Course) {
  require shows(layout, words, end.finishes), end.is_end_of(layout)
  claim has_waits(layout, words)

  unfold shows(layout, words, end.finishes)
  rules.has_an_end(layout.plan)
  prove every at, job in layout.plan.end().jobs {
    slot_value(words, layout.slot(at)) == job.waiting
  }
}
