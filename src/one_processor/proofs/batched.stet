part of batched

// The jobs whose records are between two positions.
spec fn between(layout: Layout, from: Int, to: Int) -> Layout {
  require are_bounds(layout, from, to)

  layout.part(layout.job_at(from), layout.job_at(to))
}

spec fn are_bounds(layout: Layout, from: Int, to: Int) -> Bool {
  layout.is_valid()
    and 0 <= from <= to <= layout.size()
    and layout.has_bound(from)
    and layout.has_bound(to)
}

// Whether these words are the records between two positions, as they were packed.
spec fn is_fresh(layout: Layout, words: [u32], from: Int, to: Int) -> Bool {
  opaque

  are_bounds(layout, from, to) and between(layout, from, to).is_new(words)
}

proof fn has_stretch(layout: Layout, words: [u32], from: Int, to: Int) {
  require layout.is_new(words), are_bounds(layout, from, to)
  claim is_fresh(layout, words[from..to], from, to)

  has_part(layout, words, layout.job_at(from), layout.job_at(to))
}

// The same, once they've been simulated by themselves.
spec fn has_run(layout: Layout, words: [u32], found: Findings, from: Int, to: Int) -> Bool {
  opaque

  are_bounds(layout, from, to)
    and has_waits(between(layout, from, to), words)
    and found.are_of(between(layout, from, to))
}

spec fn is_simulated(layout: Layout, words: [u32], found: Findings, from: Int, to: Int) -> Bool {
  are_bounds(layout, from, to)
    and to <= words.size <= Size.max_items()
    and has_run(layout, words[from..to], found, from, to)
}

// Whether a stretch can go from `start` to `end`.
spec fn is_stretch(layout: Layout, start: Start, end: Int) -> Bool {
  are_bounds(layout, start.at, end)
    and ((start.is_in(layout) and start.at < end) or (start == Start {} and layout.previous == 0))
}

spec fn first_jobs(layout: Layout, count: Int) -> Plan {
  Plan { ..layout.plan, jobs: layout.plan.jobs[..count.clamp(0, layout.count())] }
}

// Whether the records before `to` have what the rules give when there are no others.
spec fn is_right_until(layout: Layout, words: [u32], found: Findings, to: Int) -> Bool {
  opaque

  end = first_jobs(layout, layout.job_at(to)).end()
  are_bounds(layout, 0, to)
    and found.end == end.now
    and end.jobs.size == layout.job_at(to)
    and timeline.are_in_order(found.lone_turns, to)
    and every at, job in end.jobs { is_right_for(layout, words, found, at, job) }
}

spec fn is_right_for(
  layout: Layout,
  words: [u32],
  found: Findings,
  at: Int,
  job: Progress,
) -> Bool {
  layout.is_valid()
    and 0 <= at < layout.count()
    and layout.has_job(words, at)
    and slot_value(words, layout.slot(at)) == job.waiting
    and lone_between(found.lone_turns, layout.starts[at], layout.starts[at + 1]) == job.lone_turns
}

// What a stretch's simulation found, with positions counted in all the words.
proof fn is_in_place(layout: Layout, words: [u32], found: Findings, from: Int, to: Int) {
  require is_simulated(layout, words, found, from, to), words.size == layout.size()

  spec part = between(layout, from, to)
  spec moved = Findings { lone_turns: moved_by(found.lone_turns, from) }
  claim part.is_valid()
    and found.are_of(part)
    and part.size() == to - from
    and part.plan.end().jobs.size == part.count()
  claim every at, job in part.plan.end().jobs {
    is_right_for(layout, words, moved, layout.job_at(from) + at, job)
  } by {
    unfold has_run(layout, words[from..to], found, from, to)
    is_in_whole(layout, words, layout.job_at(from), layout.job_at(to), layout.job_at(from) + at)
    moves_turns(found.lone_turns, from, to - from, part.starts[at], part.starts[at + 1])
  }
}

proof fn moves_turns(lone_turns: [LoneTurns], start: Int, size: Int, from: Int, to: Int) {
  require timeline.are_in_order(lone_turns, size), 0 <= start, start + size <= Int.max_value()
  decreases lone_turns.size
  claim lone_between(moved_by(lone_turns, start), start + from, start + to)
    == lone_between(lone_turns, from, to)

  if lone_turns.size > 0 { moves_turns(lone_turns[1..], start, size, from, to) }
}

proof fn starts_right(layout: Layout, words: [u32], found: Findings, to: Int) {
  require is_simulated(layout, words, found, 0, to), words.size == layout.size()
  claim is_right_until(layout, words, found, to)

  is_in_place(layout, words, found, 0, to)
}

proof fn stays_right(
  layout: Layout,
  words: [u32],
  before: Findings,
  found: Findings,
  after: Findings,
  from: Int,
  to: Int,
) {
  require is_right_until(layout, words, before, from), is_simulated(layout, words, found, from, to)
  require words.size == layout.size(),
    0 < from < to,
    found.start > before.end,
    after.end == found.end
  require after.lone_turns == before.lone_turns + moved_by(found.lone_turns, from)
  claim is_right_until(layout, words, after, to)

  unfold is_right_until(layout, words, before, from)
  is_in_place(layout, words, found, from, to)
  (count, part, moved) =
    (layout.job_at(from), between(layout, from, to), moved_by(found.lone_turns, from))
  (first, whole) = (first_jobs(layout, count), first_jobs(layout, layout.job_at(to)))
  rules.ends_apart(first, part.plan)
  prove whole == Plan { ..first, jobs: first.jobs + part.plan.jobs }
  prove every lone in moved { from <= lone.burst < to }
  prove timeline.are_in_order(after.lone_turns, to)
  prove every at, job in whole.end().jobs { is_right_for(layout, words, after, at, job) } by {
    (start, end) = (layout.starts[at], layout.starts[at + 1])
    prove lone_between(after.lone_turns, start, end)
      == lone_between(before.lone_turns, start, end) + lone_between(moved, start, end)
    if at >= count {
      prove job == part.plan.end().jobs[at - count]
        and lone_between(before.lone_turns, start, end) == 0
    }
  }
}

proof fn ends_right(layout: Layout, words: [u32], found: Findings) {
  require is_right_until(layout, words, found, words.size), words.size == layout.size()
  claim has_waits(layout, words) and found.end == layout.plan.end().now
  claim found.has_lone_turns(layout, layout.plan.end().jobs.map(job => job.lone_turns))

  unfold is_right_until(layout, words, found, words.size)
}
