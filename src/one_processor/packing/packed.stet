// A workload as one list of records (see record.stet). It's built from blocks of jobs, which can be
// packed side by side.
import /src/common/workload { Quantum, Refusal, Time, Workload, job_of, max_time }
import /src/rules/rules { Plan }
import ../proofs/layout { Layout }
import ./divisor { Divisor }
import ./record

pub type Settings {
  pub readonly quantum: Quantum,
  pub readonly switch_cost: Time,
  by_quantum: Divisor,
}
  claim @by_quantum.value == @quantum

pub fn Settings.new(quantum: Quantum, switch_cost: Time) -> Settings {
  Settings { quantum, switch_cost, by_quantum: Divisor(quantum) }
}

// The quanta that a computation burst uses up before the turn in which it ends.
pub inline fn Settings.full_quanta(self, burst: Int) -> Int {
  claim result == rules.full_quanta(burst, @quantum)

  @by_quantum.times_below(burst)
}

// Whether a layout's jobs are scheduled with these settings.
pub spec fn Settings.are_for(self, layout: Layout) -> Bool {
  layout.plan.quantum == @quantum and layout.plan.switch_cost == @switch_cost
}

spec fn Settings.no_jobs(self) -> Layout {
  Layout { plan: Plan { quantum: @quantum, switch_cost: @switch_cost, jobs: [] } }
}

// What's known of some consecutive jobs without simulating them.
pub data Totals {
  jobs: Int = 0,
  bursts: Int = 0,  // of computation
  turns: Int = 0,
  running: Int = 0,
  longest_burst: Int = 0,  // of computation
  longest_input_output: Int = 0,
  earliest_arrival: Time = max_time,
  latest_arrival: Time = 0,
  is_sorted: Bool = true,  // by arrival

  // How long the jobs would take if no bursts overlapped and every quantum paid for a switch.
  serial_time: Time = 0,
}

// What a simulation relies on the totals for.
pub spec fn Totals.cover(self, layout: Layout) -> Bool {
  (every job in layout.plan.jobs { @earliest_arrival <= job.arrival <= @latest_arrival })
    and layout.blocks_within(@longest_input_output)
    and (layout.is_sorted() or not @is_sorted)
}

// Whether they're exactly the totals of these jobs, which can't take the clock past `max_time`.
pub spec fn Totals.are_of(self, plan: Plan) -> Bool {
  @jobs == plan.jobs.size
    and @turns == plan.turns()
    and @running == plan.computation()
    and @serial_time == plan.serial_time()
    and @latest_arrival + @serial_time <= max_time
    and (@earliest_arrival == max_time or any job in plan.jobs { job.arrival == @earliest_arrival })
}

// Whether these jobs and some later ones can't take the clock past `max_time`.
pub inline fn Totals.has_room_for(self, later: Totals) -> Bool {
  later.serial_time <= max_time - max(@latest_arrival, later.latest_arrival) - @serial_time
}

inline fn Totals.plus(self, later: Totals) -> Totals {
  if not @has_room_for(later) { fail Refusal.too_long }

  Totals {
    jobs: @jobs + later.jobs,
    bursts: @bursts + later.bursts,
    turns: @turns + later.turns,
    running: @running + later.running,
    longest_burst: max(@longest_burst, later.longest_burst),
    longest_input_output: max(@longest_input_output, later.longest_input_output),
    earliest_arrival: min(@earliest_arrival, later.earliest_arrival),
    latest_arrival: max(@latest_arrival, later.latest_arrival),
    is_sorted: @is_sorted & later.is_sorted & (@latest_arrival <= later.earliest_arrival),
    serial_time: @serial_time + later.serial_time,
  }
}

// The start of a record, and the arrival time in the one before.
//
// A job's lead is its arrival time less the serial time of all the jobs before it. If no earlier
// job's lead is as great, then the earlier jobs have all finished when it arrives, since until they
// do, one of them is always using up serial time. So in sorted jobs, a simulation can start there.
pub data Start { at: Int = 0, previous_arrival: Int = 0, lead: Int = Int.min_value() }

pub spec fn Start.is_in(self, layout: Layout) -> Bool {
  0 <= @at < layout.size()
    and layout.has_bound(@at)
    and (@previous_arrival == layout.arrival_before(layout.job_at(@at))
      or layout.has_whole_record(@at))
}

pub spec fn are_in_order(starts: [Start]) -> Bool {
  every later in 0..starts.size {
    every sooner in 0..later { starts[sooner].at < starts[later].at }
  }
}

pub type Block {
  pub readonly settings: Settings,
  pub readonly totals: Totals = Totals {},
  words: List<u32> = [],
  last_arrival: Time? = none,
  greatest_lead: Start = Start {},  // counted within the block
  pub readonly layout: ProofOnly<Layout>,
}
  claim @layout.is_new(@words) and @totals.cover(@layout) and @layout.previous == 0
  claim @settings.are_for(@layout) and @totals.are_of(@layout.plan)
  claim @last_arrival == @layout.plan.jobs.last()?.arrival
  claim @layout.count() == 0 or @layout.firsts[0] == 3
  claim if @layout.count() == 0 { @greatest_lead.at == 0 } else { @greatest_lead.is_in(@layout) }

pub fn Block.new(settings: Settings) -> Block {
  claim result.layout.count() == 0

  Block { settings, layout: proof_only(settings.no_jobs()) }
}

// Refuses the same jobs as `Workload.add`.
pub inline fn Block.add(edit self, arrival: Time, bursts: [Time]) {
  spec added = job_of(arrival, bursts)
  claim if succeeds { @layout.plan.jobs == old @layout.plan.jobs + [added] }

  if bursts.size % 2 == 0 { fail Refusal.unpaired_bursts }

  var running = bursts[0], turns = @settings.full_quanta(bursts[0]) + 1, length = bursts[0]
  var longest_burst = bursts[0], longest_input_output = 0
  for pair in 0..bursts.size / 2 {
    invariant length == added.bursts[..2 * pair + 1].sum()
    invariant running + added.computation(2 * pair + 2) == added.computation(0)
    invariant turns - pair - 1 + added.full_quanta(@settings.quantum, 2 * pair + 2)
      == added.full_quanta(@settings.quantum, 0)
    invariant length + turns * @settings.switch_cost
      == added.serial_time(@settings.quantum, @settings.switch_cost, 2 * pair + 1)
    invariant every at in 0..2 * pair + 1 {
      bursts[at] <= if at % 2 == 0 { longest_burst } else { longest_input_output }
    }

    prove added.bursts[..2 * pair + 3].sum() == length + bursts[2 * pair + 1] + bursts[2 * pair + 2]
    (input_output, burst) = (bursts[2 * pair + 1], bursts[2 * pair + 2])
    if burst > max_time - length - input_output { fail Refusal.too_long }
    length += input_output + burst
    running += burst
    turns += @settings.full_quanta(burst) + 1
    longest_burst = max(longest_burst, burst)
    longest_input_output = max(longest_input_output, input_output)
  }

  switching = turns.checked_mul(@settings.switch_cost) else fail Refusal.too_long
  if switching > max_time - length { fail Refusal.too_long }

  job = Totals {
    jobs: 1,
    bursts: bursts.size / 2 + 1,
    turns,
    running,
    longest_burst,
    longest_input_output,
    earliest_arrival: arrival,
    latest_arrival: arrival,
    serial_time: length + switching,
  }

  prove running == added.computation(0) and turns == added.turns(@settings.quantum)
  prove job.serial_time == added.serial_time(@settings.quantum, @settings.switch_cost, bursts.size)
  lead = arrival - @totals.serial_time
  @totals = @totals.plus(job)
  if lead > @greatest_lead.lead {
    @greatest_lead = Start { at: @words.size, previous_arrival: @last_arrival else 0, lead }
  }

  record.push_arrival(edit @words, arrival, @last_arrival)
  spec head = @words
  record.push_bursts(edit @words, bursts, max(longest_burst, longest_input_output))
  spec body = @words
  record.push_slot(edit @words, arrival + length)
  spec longer = @layout.with_job(added, head.size, @words.size)
  proof {
    record.makes_record(head, body, @words, old @words.size, added, @last_arrival else 0)
    layout.adds_job(@layout, old @words, @words, added, head.size)
    layout.finds_job(longer, @layout.job_at(@greatest_lead.at), @greatest_lead.at)
    layout.finds_job(@layout, 0, 0)
  }

  @layout = proof_only(longer)
  @last_arrival = arrival
}

pub data Packed {
  settings: Settings,
  totals: Totals = Totals {},
  words: List<u32> = [],

  // Where each block's records begin, and then where the last block's end.
  block_bounds: List<Int> = [0],

  // The same, counted in jobs.
  first_jobs: List<Int> = [0],

  // In each block, the last job that has a greater lead than all before it, if there's one.
  leaders: List<Start> = [],
  layout: ProofOnly<Layout>,
}

pub fn Packed.new(settings: Settings) -> Packed {
  claim result.is_new() and result.settings == settings and result.layout.count() == 0

  Packed { settings, layout: proof_only(settings.no_jobs()) }
}

// The jobs that it has, as the rules take them.
pub spec fn Packed.plan(self) -> Plan { @layout.plan }

pub spec fn are_block_bounds(bounds: [Int], layout: Layout) -> Bool {
  bounds.size > 0
    and bounds[0] == 0
    and bounds[bounds.size - 1] == layout.size()
    and (every block in 0..bounds.size - 1 { layout.has_whole_record(bounds[block]) })
    and every later in 0..bounds.size {
      every sooner in 0..later { bounds[sooner] < bounds[later] }
    }
}

// How many jobs come before a block.
pub spec fn Packed.jobs_before(self, block: Int) -> Int {
  @layout.job_at(@block_bounds.get(block) else 0)
}

// Whether all that it notes about its jobs is right.
pub spec fn Packed.is_indexed(self) -> Bool {
  claim not result or @plan().fits(max_time)

  @layout.is_valid()
    and @layout.previous == 0
    and @settings.are_for(@layout)
    and @totals.cover(@layout)
    and @totals.are_of(@plan())
    and are_block_bounds(@block_bounds, @layout)
    and (every leader in @leaders { leader.is_in(@layout) })
    and are_in_order(@leaders)
}

// Whether its jobs are ready to be simulated.
pub spec fn Packed.is_new(self) -> Bool { @is_indexed() and @layout.is_new(@words) }

pub fn Packed.append(edit self, block: Block) {
  require block.words.size > 0
  require block.settings.quantum == @settings.quantum,
    block.settings.switch_cost == @settings.switch_cost
  proved require @is_new()
  claim @is_new() and @settings == old @settings
  claim if succeeds {
    @plan().jobs == (old self).plan().jobs + block.layout.plan.jobs
  }

  earlier_time = @totals.serial_time
  @totals = @totals.plus(block.totals)
  leader = block.greatest_lead
  lead = leader.lead - earlier_time
  if lead > (@leaders.last()?.lead else Int.min_value()) {
    @leaders.push(Start { ..leader, at: @words.size + leader.at, lead })
  }

  spec joined = @layout.join(block.layout)
  proof {
    layout.finds_job(block.layout, 0, 0)
    layout.joins(@layout, @words, block.layout, block.words)
  }

  prove every at in 0..joined.size() {
    joined.job_at(at)
      == if at < @words.size {
        @layout.job_at(at)
      } else {
        @layout.count() + block.layout.job_at(at - @words.size)
      }
  }

  prove @totals.cover(joined) and @totals.are_of(joined.plan)
  @layout = proof_only(joined)
  @words.extend(block.words)
  @block_bounds.push(@words.size)
  @first_jobs.push(@totals.jobs)
}

pub fn Packed.block_count(self) -> Int { @block_bounds.size - 1 }

// Where the records divide into stretches of time that don't affect each other.
pub fn Packed.stretch_starts(self) -> List<Start> {
  proved require @is_indexed()
  claim result.first() == Start {} and are_in_order(result)
  claim every at, start in result { at == 0 or start.is_in(@layout) }

  if @totals.is_sorted { [Start {}] + @leaders.filter(leader => leader.at > 0) } else { [Start {}] }
}

pub fn pack(workload: Workload, block_jobs: Int) -> Packed {
  require block_jobs > 0
  claim result.is_new() and result.plan() == workload.plan()

  settings = Settings(workload.quantum, workload.switch_cost)
  var packed = Packed(settings), done = 0
  {
    while done < workload.jobs.size {
      invariant packed.is_new() and packed.settings == settings and done <= workload.jobs.size
      invariant packed.plan().jobs == workload.plan().jobs[..done]

      var block = Block(settings)
      for at, job in workload.jobs[done..].first_items(block_jobs) {
        invariant block.layout.plan.jobs == workload.plan().jobs[done..done + at]

        block.add(job.arrival, workload.bursts_of(job))
      }

      packed.append(block)
      done += min(block_jobs, workload.jobs.size - done)
    }
  } catch _ {
    panic("a workload's jobs were accepted once")
  }

  packed
}
