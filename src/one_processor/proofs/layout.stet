// For proofs: which jobs a list of words has, and where each one's record is (see record.stet).
import /src/rules/rules { Job, Plan }
import ../packing/record { Read, has_record, number_at, offset, slot_value, slot_words }
import ./lists { locate }

pub spec data Layout {
  plan: Plan,
  starts: List<Int> = [0],  // where each record begins, and then where the last one ends
  firsts: List<Int> = [],   // where each one's first burst is
  previous: Int = 0,        // the arrival time in the record before these
}

pub spec fn Layout.count(self) -> Int { @plan.jobs.size }

pub spec fn Layout.is_valid(self) -> Bool {
  @plan.is_valid()
    and @starts.size == @count() + 1
    and @firsts.size == @count()
    and @starts[0] == 0
    and (every job, each in @plan.jobs {
      @starts[job] < @firsts[job]
        and @firsts[job] + offset(each.bursts, each.bursts.size) + slot_words == @starts[job + 1]
    })
    and every later in 0..@starts.size {
      every sooner in 0..later { @starts[sooner] < @starts[later] }
    }
}

pub spec fn Layout.size(self) -> Int { @starts.last() else 0 }

pub spec fn Layout.arrival_before(self, job: Int) -> Int {
  @plan.jobs.get(job - 1)?.arrival else @previous
}

pub spec fn Layout.has_job(self, words: [u32], job: Int) -> Bool {
  require @is_valid(), 0 <= job < @count()

  has_record(
    words,
    @starts[job],
    @firsts[job],
    @starts[job + 1],
    @plan.jobs[job],
    @arrival_before(job),
  )
}

// Whether the words are these records, whatever their slots have.
pub spec fn Layout.fits(self, words: [u32]) -> Bool {
  opaque

  claim not result or (@is_valid() and words.size == @size())

  @is_valid() and words.size == @size() and every job in 0..@count() { @has_job(words, job) }
}

pub spec fn Layout.slot(self, job: Int) -> Int { (@starts.get(job + 1) else 0) - slot_words }

// When a job would finish if it never waited.
pub spec fn Layout.soonest(self, job: Int) -> Int {
  if @plan.jobs.get(job) is some(each) { each.arrival + each.bursts.sum() } else { 0 }
}

// Whether the words are these records, and none of their jobs has been simulated.
pub spec fn Layout.is_new(self, words: [u32]) -> Bool {
  @fits(words) and every job in 0..@count() { slot_value(words, @slot(job)) == @soonest(job) }
}

// The job whose record has this position. It's their count at the end.
pub spec fn Layout.job_at(self, at: Int) -> Int {
  claim if @is_valid() and 0 <= at < @size() {
    0 <= result < @count() and @starts[result] <= at < @starts[result + 1]
  }

  if at >= @size() { @count() } else { locate(@starts, @count(), at) }
}

// Whether a record begins here, or the last one ends.
pub spec fn Layout.has_bound(self, at: Int) -> Bool { @starts.get(@job_at(at)) == at }

// Whether a record begins here that doesn't depend on the one before.
pub spec fn Layout.has_whole_record(self, at: Int) -> Bool {
  @has_bound(at) and @firsts.get(@job_at(at)) == at + 3
}

pub spec fn Layout.is_sorted(self) -> Bool {
  every later in 0..@count() {
    every sooner in 0..later { @plan.jobs[sooner].arrival <= @plan.jobs[later].arrival }
  }
}

// Whether no input/output takes longer than this.
pub spec fn Layout.blocks_within(self, longest: Int) -> Bool {
  every job in @plan.jobs {
    every at, burst in job.bursts { at % 2 == 0 or burst <= longest }
  }
}

// Where one of a job's bursts is. After the last comes its slot.
pub spec fn Layout.place(self, job: Int, index: Int) -> Int {
  (@firsts.get(job) else 0)
    + if @plan.jobs.get(job) is some(each) { offset(each.bursts, index) } else { 0 }
}

// Which of its job's bursts is here.
spec fn Layout.index_at(self, at: Int) -> Int {
  job = @job_at(at)
  count = @plan.jobs.get(job)?.bursts.size else 0
  locate(range_list(0, count + 1).map(index => @place(job, index)), count, at)
}

// Whether a computation burst is here. The batched simulation knows a job by such a position.
pub spec fn Layout.has_burst(self, at: Int) -> Bool {
  opaque

  claim not result or (@is_valid() and 0 <= at < @size())

  @is_valid()
    and 0 <= at < @size()
    and 0 <= @index_at(at) < @plan.jobs[@job_at(at)].bursts.size
    and @index_at(at) % 2 == 0
    and @place(@job_at(at), @index_at(at)) == at
}

pub spec fn Layout.has_slot(self, at: Int) -> Bool {
  0 <= at < @size() and @slot(@job_at(at)) == at
}

// A computation burst. After `end` comes its job's slot if it's the last, and otherwise some
// input/output and the burst at `next`.
pub spec data Burst { length: Int, is_last: Bool, end: Int, input_output: Int, next: Int }

spec fn Layout.burst_of(self, job: Int, index: Int) -> Burst {
  bursts = @plan.jobs.get(job)?.bursts else []
  Burst {
    length: max(bursts.get(index) else 0, 0),
    is_last: index == bursts.size - 1,
    end: @place(job, index + 1),
    input_output: max(bursts.get(index + 1) else 0, 0),
    next: @place(job, index + 2),
  }
}

pub spec fn Layout.burst(self, at: Int) -> Burst {
  opaque

  claim result.length >= 0 and result.input_output >= 0

  @burst_of(@job_at(at), @index_at(at))
}

// These jobs, and then later ones whose first record is whole.
pub spec fn Layout.join(self, later: Layout) -> Layout {
  Layout {
    ..self,
    plan: Plan { ..@plan, jobs: @plan.jobs + later.plan.jobs },
    starts: @starts + later.starts[min(1, later.starts.size)..].map(at => at + @size()),
    firsts: @firsts + later.firsts.map(at => at + @size()),
  }
}

// Some consecutive jobs, with their positions counted from the first.
pub spec fn Layout.part(self, from: Int, to: Int) -> Layout {
  require @is_valid(), 0 <= from <= to <= @count()

  Layout {
    plan: Plan { ..@plan, jobs: @plan.jobs[from..to] },
    starts: @starts[from..to + 1].map(at => at - @starts[from]),
    firsts: @firsts[from..to].map(at => at - @starts[from]),
    previous: @arrival_before(from),
  }
}

pub spec fn Layout.with_job(self, job: Job, first: Int, end: Int) -> Layout {
  Layout {
    ..self,
    plan: Plan { ..@plan, jobs: @plan.jobs + [job] },
    starts: @starts + [end],
    firsts: @firsts + [first],
  }
}

pub proof fn has_its_job(layout: Layout, words: [u32], job: Int) {
  require layout.fits(words), 0 <= job < layout.count()
  claim layout.has_job(words, job)
}

pub proof fn finds_job(layout: Layout, job: Int, at: Int) {
  require layout.is_valid(), 0 <= job <= layout.count(), layout.starts[job] <= at
  require if job == layout.count() { at == layout.size() } else { at < layout.starts[job + 1] }
  claim layout.job_at(at) == job
}

// A job's record is still there if its words have been copied, apart from its slot.
proof fn moves_job(
  layout: Layout,
  words: [u32],
  job: Int,
  other: Layout,
  moved: [u32],
  place: Int,
) {
  require layout.fits(words),
    0 <= job < layout.count(),
    other.is_valid(),
    0 <= place < other.count()

  spec shift = other.starts[place] - layout.starts[job]

  require moved.size == other.size(), other.plan.jobs[place] == layout.plan.jobs[job]
  require other.firsts[place] == layout.firsts[job] + shift
  require other.arrival_before(place) == layout.arrival_before(job)
    or layout.firsts[job] == layout.starts[job] + 3
  require every at in layout.starts[job]..layout.slot(job) { moved[at + shift] == words[at] }

  claim other.has_job(moved, place)

  record.moves_record(
    words,
    moved,
    shift,
    layout.starts[job],
    layout.firsts[job],
    layout.starts[job + 1],
    layout.plan.jobs[job],
    layout.arrival_before(job),
    other.arrival_before(place),
  )
}

pub proof fn adds_job(layout: Layout, words: [u32], longer: [u32], job: Job, first: Int) {
  require layout.is_new(words),
    job.is_valid(),
    longer.size >= words.size,
    longer[..words.size] == words
  require has_record(
    longer,
    words.size,
    first,
    longer.size,
    job,
    layout.arrival_before(layout.count()),
  )
  require slot_value(longer, longer.size - slot_words) == job.arrival + job.bursts.sum()

  spec added = layout.with_job(job, first, longer.size)
  claim added.is_new(longer)

  prove every at in 0..layout.count() { added.has_job(longer, at) } by {
    moves_job(layout, words, at, added, longer, at)
  }
}

pub proof fn joins(layout: Layout, words: [u32], later: Layout, later_words: [u32]) {
  require layout.is_new(words), later.is_new(later_words), later.has_whole_record(0)

  spec joined = layout.join(later)
  spec all = words + later_words
  claim joined.is_new(all)

  finds_job(later, 0, 0)
  prove joined.is_valid()
  prove every at in 0..joined.count() {
    joined.has_job(all, at) and slot_value(all, joined.slot(at)) == joined.soonest(at)
  } by {
    if at < layout.count() {
      moves_job(layout, words, at, joined, all, at)
    } else {
      moves_job(later, later_words, at - layout.count(), joined, all, at)
      prove slot_value(all, joined.slot(at))
        == slot_value(later_words, later.slot(at - layout.count()))
    }
  }
}

pub proof fn has_part(layout: Layout, words: [u32], from: Int, to: Int) {
  require layout.is_new(words), 0 <= from <= to <= layout.count()

  spec part = layout.part(from, to)
  spec its_words = words[layout.starts[from]..layout.starts[to]]
  claim part.is_new(its_words)

  prove every at in 0..to - from {
    part.has_job(its_words, at) and slot_value(its_words, part.slot(at)) == part.soonest(at)
  } by {
    moves_job(layout, words, from + at, part, its_words, at)
    prove slot_value(its_words, part.slot(at)) == slot_value(words, layout.slot(from + at))
  }
}

// A record that a part of the words has is in the whole too.
pub proof fn is_in_whole(layout: Layout, words: [u32], from: Int, to: Int, job: Int) {
  require layout.is_valid(), words.size == layout.size(), 0 <= from <= job < to <= layout.count()

  spec its_words = words[layout.starts[from]..layout.starts[to]]

  require layout.part(from, to).fits(its_words)

  claim layout.has_job(words, job)

  moves_job(layout.part(from, to), its_words, job - from, layout, words, job)
}

// Writing a job's slot leaves everything else as it was.
pub proof fn writes_slot(layout: Layout, words: [u32], written: [u32], job: Int) {
  require layout.fits(words), 0 <= job < layout.count(), written.size == words.size
  require every at, word in written {
    layout.slot(job) <= at < layout.slot(job) + slot_words or word == words[at]
  }

  claim layout.fits(written)
  claim every other in 0..layout.count() {
    other == job or slot_value(written, layout.slot(other)) == slot_value(words, layout.slot(other))
  }

  prove every other in 0..layout.count() { layout.has_job(written, other) } by {
    moves_job(layout, words, other, layout, written, other)
  }
}

pub proof fn finds_burst(layout: Layout, job: Int, index: Int) {
  require layout.is_valid(), 0 <= job < layout.count()

  spec bursts = layout.plan.jobs[job].bursts
  spec at = layout.place(job, index)

  require 0 <= index < bursts.size, index % 2 == 0

  claim layout.has_burst(at)
    and layout.job_at(at) == job
    and layout.starts[job] < at < layout.slot(job)
  claim layout.burst(at).length == bursts[index]
    and layout.burst(at).is_last == (index == bursts.size - 1)
  claim if index == bursts.size - 1 {
    layout.burst(at).end == layout.slot(job)
      and layout.has_slot(layout.slot(job))
      and layout.job_at(layout.slot(job)) == job
  } else {
    layout.burst(at).input_output == bursts[index + 1]
      and layout.burst(at).next == layout.place(job, index + 2)
  }

  claim layout.burst(at).end == layout.place(job, index + 1)

  record.offsets_rise(bursts)
  prove at < layout.slot(job)
  finds_job(layout, job, at)
  places = range_list(0, bursts.size + 1).map(each => layout.place(job, each))
  prove places[0] <= at < places[bursts.size]
}

// A burst leads to a slot or another burst.
pub proof fn goes_on(layout: Layout, at: Int) {
  require layout.has_burst(at)

  spec burst = layout.burst(at)
  claim if burst.is_last { layout.has_slot(burst.end) } else { layout.has_burst(burst.next) }

  if not burst.is_last {
    finds_burst(layout, layout.job_at(at), layout.index_at(at) + 2)
  }
}

pub proof fn blocks_briefly(layout: Layout, longest: Int, at: Int) {
  require layout.has_burst(at), layout.blocks_within(longest), not layout.burst(at).is_last
  claim layout.burst(at).input_output <= longest
}

// The words have a burst, and what follows it.
pub proof fn reads(layout: Layout, words: [u32], at: Int) {
  require layout.fits(words), layout.has_burst(at)

  spec burst = layout.burst(at)
  claim number_at(words, at) == Read { value: burst.length, is_last: burst.is_last, end: burst.end }
  claim if burst.is_last {
    layout.has_slot(burst.end)
  } else {
    number_at(words, burst.end)
        == Read { value: burst.input_output, is_last: false, end: burst.next }
      and layout.has_burst(burst.next)
  }

  goes_on(layout, at)
  (job, index) = (layout.job_at(at), layout.index_at(at))
  reads_number(layout, words, job, index)
}

pub proof fn reads_number(layout: Layout, words: [u32], job: Int, index: Int) {
  require layout.fits(words), 0 <= job < layout.count()

  spec bursts = layout.plan.jobs[job].bursts

  require 0 <= index < bursts.size

  claim number_at(words, layout.place(job, index)) == Read {
    value: bursts[index],
    is_last: index == bursts.size - 1,
    end: layout.place(job, index + 1),
  }

  has_its_job(layout, words, job)
}

// The words have a job's arrival time, and its record can be skipped.
pub proof fn reads_record(layout: Layout, words: [u32], job: Int) {
  require layout.fits(words), 0 <= job < layout.count()

  spec start = layout.starts[job]
  spec first = layout.firsts[job]
  spec number = number_at(words, start)
  claim number.end == first and not number.is_last and (first == start + 1 or first == start + 3)
  claim layout.plan.jobs[job].arrival
    == number.value + if first == start + 1 { layout.arrival_before(job) } else { 0 }
  claim number_at(words, record.first_mark(words, first)).end + slot_words == layout.starts[job + 1]

  (end, each, previous) =
    (layout.starts[job + 1], layout.plan.jobs[job], layout.arrival_before(job))
  record.finds_end(words, start, first, end, each, previous)
}
