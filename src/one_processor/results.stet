// Works out each job's row and the processor's totals from packed jobs that have been simulated.
// A simulation only has to note the waiting times and the lone turns, since the rest follows.
import parallel
import /src/common/schedule { Outcome, Schedule, Usage, follow_rules }
import /src/printing/stats { Stats }
import /src/rules/rules { Progress }
import ./packing/packed { Packed }
import ./packing/record
import ./proofs/layout { Layout, finds_job, reads_number, reads_record }
import ./timeline { Findings, LoneTurns, has_waits, lone_between, lone_turns_of }

pub data Results { jobs: Packed, findings: Findings }

// Whether the slots, the lone turns and the end are those that the rules give.
pub spec fn Results.are_right(self) -> Bool {
  end = @jobs.plan().end()
  @jobs.is_indexed()
    and has_waits(@jobs.layout, @jobs.words)
    and @findings.end == end.now
    and @findings.has_lone_turns(@jobs.layout, end.jobs.map(job => job.lone_turns))
}

// What a job's record says about it. `end` is where its slot is.
data Summary { arrival: Int, length: Int, full_quanta: Int, end: Int }

inline fn summary_at(jobs: Packed, at: Int, previous_arrival: Int) -> Summary {
  spec layout = jobs.layout
  spec index = layout.job_at(at)
  spec job = layout.plan.jobs[index]
  proved require layout.fits(jobs.words)
    and jobs.settings.are_for(layout)
    and 0 <= at < layout.size()
    and layout.has_bound(at)
  proved require previous_arrival == layout.arrival_before(index) or layout.has_whole_record(at)
  claim result.arrival == job.arrival and result.length == job.bursts.sum()
  claim result.full_quanta == job.full_quanta(layout.plan.quantum, 0)
    and result.end == layout.slot(index)

  proof reads_record(layout, jobs.words, index)
  var number = record.arrival_at(jobs.words, at, previous_arrival), length = 0, full_quanta = 0
  arrival = number.value
  spec var read = 0
  loop {
    invariant 0 <= read < job.bursts.size
      and read % 2 == 0
      and number.end == layout.place(index, read)
    invariant length == job.bursts[..read].sum()
    invariant full_quanta + job.full_quanta(layout.plan.quantum, read)
      == job.full_quanta(layout.plan.quantum, 0)

    proof reads_number(layout, jobs.words, index, read)
    number = record.burst_at(jobs.words, number.end)
    length += number.value
    full_quanta += jobs.settings.full_quanta(number.value)
    prove length == job.bursts[..read + 1].sum()
    if number.is_last { break }

    proof reads_number(layout, jobs.words, index, read + 1)
    number = record.burst_at(jobs.words, number.end)
    length += number.value
    spec read = read + 2
  }

  Summary { arrival, length, full_quanta, end: number.end }
}

// Adds up the lone turns from `next` on that are before the position `end`, and goes past them.
inline fn take_lone_turns(lone_turns: [LoneTurns], edit next: Int, start: Int, end: Int) -> Int {
  proved require start <= end and divides_at(lone_turns, next, start)
  claim divides_at(lone_turns, next, end) and result == lone_between(lone_turns, start, end)

  var turns = 0
  while next < lone_turns.size and lone_turns[next].burst < end {
    invariant turns == lone_between(lone_turns[..next], start, end)

    turns += lone_turns[next].turns
    next += 1
  }

  turns
}

// Whether they're in order, and the first `count` are those before a position.
spec fn divides_at(lone_turns: [LoneTurns], count: Int, position: Int) -> Bool {
  0 <= count <= lone_turns.size
    and timeline.are_in_order(lone_turns, Int.max_value())
    and every at, lone in lone_turns { (at < count) == (lone.burst < position) }
}

// The outcomes of one block's jobs.
pub fn Results.outcomes(self, block: Int) -> List<Outcome> {
  spec first = @jobs.jobs_before(block)
  proved require @are_right()
  claim follow_rules(result, @jobs.plan(), first)
    and first + result.size == @jobs.jobs_before(block + 1)

  spec (layout, plan) = (@jobs.layout, @jobs.plan())
  var at = @jobs.block_bounds[block], arrival = 0, outcomes = List<Outcome>()
  end = @jobs.block_bounds[block + 1]
  var lone = @findings.lone_turns.partition_point(turns => turns.burst < at)
  outcomes.reserve(@jobs.first_jobs[block + 1] - @jobs.first_jobs[block])
  proof {
    finds_job(layout, layout.count(), layout.size())
    rules.has_an_end(plan)
    rules.every_job_is_served(plan, plan.end())
  }

  while at < end {
    invariant follow_rules(outcomes, plan, first)
      and at == layout.starts[first + outcomes.size]
      and at <= end
    invariant outcomes.size == 0 or arrival == layout.arrival_before(first + outcomes.size)

    spec index = first + outcomes.size
    proof finds_job(layout, index, at)
    job = summary_at(@jobs, at, arrival)
    next = job.end + record.slot_words
    preemptions = job.full_quanta - take_lone_turns(@findings.lone_turns, edit lone, at, next)
    waiting = record.slot_at(@jobs.words, job.end)
    prove lone_turns_of(layout, @findings.lone_turns)[index] == plan.end().jobs[index].lone_turns
    outcomes.push(Outcome { completion: job.arrival + job.length + waiting, waiting, preemptions })
    (at, arrival) = (next, job.arrival)
  }

  outcomes
}

// The arrival times of one block's jobs.
fn Results.arrivals(self, block: Int) -> List<Int> {
  spec first = @jobs.jobs_before(block)
  proved require @are_right()
  claim 0 <= first and first + result.size == @jobs.jobs_before(block + 1)
  claim every index, arrival in result { @jobs.plan().jobs.get(first + index)?.arrival == arrival }

  spec layout = @jobs.layout
  var at = @jobs.block_bounds[block], arrivals = List<Int>()
  end = @jobs.block_bounds[block + 1]
  while at < end {
    invariant first + arrivals.size <= layout.count()
      and at == layout.starts[first + arrivals.size]
      and at <= end

    job = summary_at(@jobs, at, arrivals.last() else 0)
    arrivals.push(job.arrival)
    at = job.end + record.slot_words
  }

  arrivals
}

fn Results.block_stats(self, block: Int) -> Stats {
  spec plan = @jobs.plan()
  proved require @are_right()
  claim result.are_of_part(
    plan,
    plan.end().jobs,
    @jobs.jobs_before(block),
    @jobs.jobs_before(block + 1),
  )

  Stats.of(@arrivals(block), @outcomes(block))
}

// The blocks are summed up on all cores.
pub fn Results.stats(self) -> Stats {
  spec plan = @jobs.plan()
  proved require @are_right()
  claim result.are_of(plan, plan.end().jobs)

  proof {
    rules.has_an_end(plan)
    finds_job(@jobs.layout, @jobs.layout.count(), @jobs.layout.size())
  }

  var whole = Stats {}
  for block, own in parallel.filled_by(@jobs.block_count(), block => @block_stats(block)) {
    invariant whole.are_of_part(plan, plan.end().jobs, 0, @jobs.jobs_before(block))

    whole = whole.plus(own)
  }

  whole
}

proof fn sums_lone_turns(layout: Layout, findings: Findings, jobs: [Progress]) {
  require layout.is_valid(), findings.has_lone_turns(layout, jobs.map(job => job.lone_turns))
  claim findings.lone_turns.sum(lone => lone.turns) == jobs.sum(job => job.lone_turns)

  prove every count in 0..jobs.size + 1 {
    lone_between(findings.lone_turns, 0, layout.starts[count])
      == jobs[..count].sum(job => job.lone_turns)
  } by {
    if count > 0 {
      timeline.splits_lone_turns(
        findings.lone_turns,
        0,
        layout.starts[count - 1],
        layout.starts[count],
      )
    }
  }
}

proof fn starts_at_earliest(jobs: Packed) {
  require jobs.is_indexed()

  spec start = jobs.plan().start()
  claim if jobs.totals.jobs == 0 {
    start.now == 0 and jobs.plan().end() == start
  } else {
    start.now == jobs.totals.earliest_arrival
  }
}

// The running time comes from the simulation's clock, so it shows if a quantum was lost or
// repeated, or if time passed that was neither a turn nor idle.
pub fn Results.usage(self) -> Usage {
  proved require @are_right()
  claim result.follows_rules(@jobs.plan())

  proof {
    rules.time_adds_up(@jobs.plan())
    sums_lone_turns(@jobs.layout, @findings, @jobs.plan().end().jobs)
    starts_at_earliest(@jobs)
  }

  totals = @jobs.totals
  if totals.jobs == 0 { return Usage { processors: 1, start: 0, end: 0 } }

  // Every turn begins with a switch, except one that follows a lone turn.
  switches = totals.turns - @findings.lone_turns.sum(lone => lone.turns)
  switching = switches * @jobs.settings.switch_cost
  (start, end, idle) = (totals.earliest_arrival, @findings.end, @findings.idle)
  running = end - start - idle - switching
  if running != totals.running {
    panic("the jobs ran for the sum of their computation bursts")
  }

  Usage { processors: 1, start, end, running, switching, idle }
}

pub fn Results.schedule(self) -> Schedule {
  proved require @are_right()
  claim result.follows_rules(@jobs.plan())

  var outcomes = List<Outcome>()
  for block in 0..@jobs.block_count() {
    invariant follow_rules(outcomes, @jobs.plan(), 0) and outcomes.size == @jobs.jobs_before(block)

    outcomes.append(@outcomes(block))
  }

  Schedule { outcomes, usage: @usage() }
}
