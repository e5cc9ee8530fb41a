// For proofs: which jobs a list of words has, and where each one's record is (see record.stet).
import ./proofs/lists { locate }
import ./record { has_record, offset, slot_value, slot_words }
import ./rules { Job, Plan }

pub spec data Layout {
  plan: Plan,
  starts: List<Int> = [0],  // where each record begins, and then where the last one ends
  firsts: List<Int> = [],   // where each one's first burst is
  previous: Int = 0,        // the arrival time in the record before these
}

pub spec fn Layout.count(self) -> Int { @plan.jobs.size }

pub spec fn Layout.is_valid(self) -> Bool {
  @plan.is_valid()
    and @starts.size == @count() + 1
    and @firsts.size == @count()
    and @starts[0] == 0
    and (every job, each in @plan.jobs {
      @starts[job] < @firsts[job]
        and @firsts[job] + offset(each.bursts, each.bursts.size) + slot_words == @starts[job + 1]
    })
    and every later in 0..@starts.size {
      every sooner in 0..later { @starts[sooner] < @starts[later] }
    }
}

pub spec fn Layout.size(self) -> Int { @starts.last() else 0 }

pub spec fn Layout.arrival_before(self, job: Int) -> Int {
  @plan.jobs.get(job - 1)?.arrival else @previous
}

pub spec fn Layout.has_job(self, words: [u32], job: Int) -> Bool {
  require @is_valid(), 0 <= job < @count()

  has_record(
    words,
    @starts[job],
    @firsts[job],
    @starts[job + 1],
    @plan.jobs[job],
    @arrival_before(job),
  )
}

// Whether the words are these records, whatever their slots have.
pub spec fn Layout.fits(self, words: [u32]) -> Bool {
  opaque

  claim not result or (@is_valid() and words.size == @size())

  @is_valid() and words.size == @size() and every job in 0..@count() { @has_job(words, job) }
}

pub spec fn Layout.slot(self, job: Int) -> Int { (@starts.get(job + 1) else 0) - slot_words }

// When a job would finish if it never waited.
pub spec fn Layout.soonest(self, job: Int) -> Int {
  if @plan.jobs.get(job) is some(each) { each.arrival + each.bursts.sum() } else { 0 }
}

// Whether the words are these records, and none of their jobs has been simulated.
pub spec fn Layout.is_new(self, words: [u32]) -> Bool {
  @fits(words) and every job in 0..@count() { slot_value(words, @slot(job)) == @soonest(job) }
}

// The job whose record has this position. It's their count at the end.
pub spec fn Layout.job_at(self, at: Int) -> Int {
  claim if @is_valid() and 0 <= at < @size() {
    0 <= result < @count() and @starts[result] <= at < @starts[result + 1]
  }

  if at >= @size() { @count() } else { locate(@starts, @count(), at) }
}

// Whether a record begins here, or the last one ends.
pub spec fn Layout.has_bound(self, at: Int) -> Bool { @starts.get(@job_at(at)) == at }

// Whether a record begins here that doesn't depend on the one before.
pub spec fn Layout.has_whole_record(self, at: Int) -> Bool {
  @has_bound(at) and @firsts.get(@job_at(at)) == at + 3
}

pub spec fn Layout.is_sorted(self) -> Bool {
  every later in 0..@count() {
    every sooner in 0..later { @plan.jobs[sooner].arrival <= @plan.jobs[later].arrival }
  }
}

// Whether no input/output takes longer than this.
pub spec fn Layout.blocks_within(self, longest: Int) -> Bool {
  every job in @plan.jobs {
    every at, burst in job.bursts { at % 2 == 0 or burst <= longest }
  }
}

// These jobs, and then later ones whose first record is whole.
pub spec fn Layout.join(self, later: Layout) -> Layout {
  Layout {
    ..self,
    plan: Plan { ..@plan, jobs: @plan.jobs + later.plan.jobs },
    starts: @starts + later.starts[min(1, later.starts.size)..].map(at => at + @size()),
    firsts: @firsts + later.firsts.map(at => at + @size()),
  }
}

// Some consecutive jobs, with their positions counted from the first.
pub spec fn Layout.part(self, from: Int, to: Int) -> Layout {
  require @is_valid(), 0 <= from <= to <= @count()

  Layout {
    plan: Plan { ..@plan, jobs: @plan.jobs[from..to] },
    starts: @starts[from..to + 1].map(at => at - @starts[from]),
    firsts: @firsts[from..to].map(at => at - @starts[from]),
    previous: @arrival_before(from),
  }
}

pub spec fn Layout.with_job(self, job: Job, first: Int, end: Int) -> Layout {
  Layout {
    ..self,
    plan: Plan { ..@plan, jobs: @plan.jobs + [job] },
    starts: @starts + [end],
    firsts: @firsts + [first],
  }
}

pub proof fn has_its_job(layout: Layout, words: [u32], job: Int) {
  require layout.fits(words), 0 <= job < layout.count()
  claim layout.has_job(words, job)

  unfold layout.fits(words)
}

pub proof fn finds_job(layout: Layout, job: Int, at: Int) {
  require layout.is_valid(), 0 <= job <= layout.count(), layout.starts[job] <= at
  require if job == layout.count() { at == layout.size() } else { at < layout.starts[job + 1] }
  claim layout.job_at(at) == job
}

// A job's record is still there if its words have been copied, apart from its slot.
proof fn moves_job(
  layout: Layout,
  words: [u32],
  job: Int,
  other: Layout,
  moved: [u32],
  place: Int,
) {
  require layout.fits(words),
    0 <= job < layout.count(),
    other.is_valid(),
    0 <= place < other.count()

  spec shift = other.starts[place] - layout.starts[job]

  require moved.size == other.size(), other.plan.jobs[place] == layout.plan.jobs[job]
  require other.firsts[place] == layout.firsts[job] + shift
  require other.arrival_before(place) == layout.arrival_before(job)
    or layout.firsts[job] == layout.starts[job] + 3
  require every at in layout.starts[job]..layout.slot(job) { moved[at + shift] == words[at] }

  claim other.has_job(moved, place)

  has_its_job(layout, words, job)
  record.moves_record(
    words,
    moved,
    shift,
    layout.starts[job],
    layout.firsts[job],
    layout.starts[job + 1],
    layout.plan.jobs[job],
    layout.arrival_before(job),
    other.arrival_before(place),
  )
}

pub proof fn starts_empty(plan: Plan) {
  require plan.is_valid(), plan.jobs.size == 0
  claim Layout { plan }.is_new([])

  unfold Layout { plan }.fits([])
}

pub proof fn adds_job(layout: Layout, words: [u32], longer: [u32], job: Job, first: Int) {
  require layout.is_new(words),
    job.is_valid(),
    longer.size >= words.size,
    longer[..words.size] == words
  require has_record(
    longer,
    words.size,
    first,
    longer.size,
    job,
    layout.arrival_before(layout.count()),
  )
  require slot_value(longer, longer.size - slot_words) == job.arrival + job.bursts.sum()

  spec added = layout.with_job(job, first, longer.size)
  claim added.is_new(longer)

  prove added.is_valid()
  prove every at in 0..layout.count() { added.has_job(longer, at) } by {
    moves_job(layout, words, at, added, longer, at)
  }

  unfold added.fits(longer)
}

pub proof fn joins(layout: Layout, words: [u32], later: Layout, later_words: [u32]) {
  require layout.is_new(words), later.is_new(later_words), later.has_whole_record(0)

  spec joined = layout.join(later)
  spec all = words + later_words
  claim joined.is_new(all)

  finds_job(later, 0, 0)
  prove joined.is_valid()
  prove every at in 0..joined.count() {
    joined.has_job(all, at) and slot_value(all, joined.slot(at)) == joined.soonest(at)
  } by {
    if at < layout.count() {
      moves_job(layout, words, at, joined, all, at)
    } else {
      moves_job(later, later_words, at - layout.count(), joined, all, at)
      prove slot_value(all, joined.slot(at))
        == slot_value(later_words, later.slot(at - layout.count()))
    }
  }

  unfold joined.fits(all)
}

pub proof fn has_part(layout: Layout, words: [u32], from: Int, to: Int) {
  require layout.is_new(words), 0 <= from <= to <= layout.count()

  spec part = layout.part(from, to)
  spec its_words = words[layout.starts[from]..layout.starts[to]]
  claim part.is_new(its_words)

  prove part.is_valid()
  prove every at in 0..to - from {
    part.has_job(its_words, at) and slot_value(its_words, part.slot(at)) == part.soonest(at)
  } by {
    moves_job(layout, words, from + at, part, its_words, at)
    prove slot_value(its_words, part.slot(at)) == slot_value(words, layout.slot(from + at))
  }

  unfold part.fits(its_words)
}

// A record that a part of the words has is in the whole too.
pub proof fn is_in_whole(layout: Layout, words: [u32], from: Int, to: Int, job: Int) {
  require layout.is_valid(), words.size == layout.size(), 0 <= from <= job < to <= layout.count()

  spec its_words = words[layout.starts[from]..layout.starts[to]]

  require layout.part(from, to).fits(its_words)

  claim layout.has_job(words, job)

  moves_job(layout.part(from, to), its_words, job - from, layout, words, job)
}

// Writing a job's slot leaves everything else as it was.
pub proof fn writes_slot(layout: Layout, words: [u32], written: [u32], job: Int) {
  require layout.fits(words), 0 <= job < layout.count(), written.size == words.size
  require every at, word in written {
    layout.slot(job) <= at < layout.slot(job) + slot_words or word == words[at]
  }

  claim layout.fits(written)
  claim every other in 0..layout.count() {
    other == job or slot_value(written, layout.slot(other)) == slot_value(words, layout.slot(other))
  }

  prove every other in 0..layout.count() { layout.has_job(written, other) } by {
    moves_job(layout, words, other, layout, written, other)
  }

  unfold layout.fits(written)
}
