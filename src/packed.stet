// A workload as one list of records (see record.stet). It's built from blocks of jobs, which can be
// packed side by side.
import ./divisor { Divisor }
import ./record
import ./workload { Quantum, Refusal, Time, Workload, max_time }

pub type Settings {
  pub readonly quantum: Quantum,
  pub readonly switch_cost: Time,
  by_quantum: Divisor,
}

pub fn Settings.new(quantum: Quantum, switch_cost: Time) -> Settings {
  Settings { quantum, switch_cost, by_quantum: Divisor(quantum) }
}

// The quanta that a computation burst uses up before the turn in which it ends.
pub inline fn Settings.full_quanta(self, burst: Int) -> Int { @by_quantum.times_below(burst) }

// What's known of some consecutive jobs without simulating them.
pub data Totals {
  jobs: Int = 0,
  bursts: Int = 0,  // of computation
  turns: Int = 0,
  running: Int = 0,
  longest_burst: Int = 0,  // of computation
  longest_input_output: Int = 0,
  earliest_arrival: Time = max_time,
  latest_arrival: Time = 0,
  is_sorted: Bool = true,  // by arrival

  // How long the jobs would take if no bursts overlapped and every quantum paid for a switch.
  serial_time: Time = 0,
}

// Whether these jobs and some later ones can't take the clock past `max_time`.
pub inline fn Totals.has_room_for(self, later: Totals) -> Bool {
  later.serial_time <= max_time - max(@latest_arrival, later.latest_arrival) - @serial_time
}

inline fn Totals.plus(self, later: Totals) -> Totals {
  if not @has_room_for(later) { fail Refusal.too_long }

  Totals {
    jobs: @jobs + later.jobs,
    bursts: @bursts + later.bursts,
    turns: @turns + later.turns,
    running: @running + later.running,
    longest_burst: max(@longest_burst, later.longest_burst),
    longest_input_output: max(@longest_input_output, later.longest_input_output),
    earliest_arrival: min(@earliest_arrival, later.earliest_arrival),
    latest_arrival: max(@latest_arrival, later.latest_arrival),
    is_sorted: @is_sorted & later.is_sorted & (@latest_arrival <= later.earliest_arrival),
    serial_time: @serial_time + later.serial_time,
  }
}

// The start of a record, and the arrival time in the one before.
//
// A job's lead is its arrival time less the serial time of all the jobs before it. If no earlier
// job's lead is as great, then the earlier jobs have all finished when it arrives, since until they
// do, one of them is always using up serial time. So in sorted jobs, a simulation can start there.
pub data Start { at: Int = 0, previous_arrival: Int = 0, lead: Int = Int.min_value() }

pub type Block {
  pub readonly settings: Settings,
  pub readonly totals: Totals = Totals {},
  words: List<u32> = [],
  last_arrival: Time? = none,
  greatest_lead: Start = Start {},  // counted within the block
}

// A block that starts with the totals of earlier jobs only serves to find the job that's too long.
pub fn Block.new(settings: Settings, after: Totals = Totals {}) -> Block {
  Block { settings, totals: after }
}

// Refuses the same jobs as `Workload.add`.
pub inline fn Block.add(edit self, arrival: Time, bursts: [Time]) {
  if bursts.size % 2 == 0 { fail Refusal.unpaired_bursts }

  var running = bursts[0], turns = @settings.full_quanta(bursts[0]) + 1, length = bursts[0]
  var longest_burst = bursts[0], longest_input_output = 0
  for pair in 0..bursts.size / 2 {
    (input_output, burst) = (bursts[2 * pair + 1], bursts[2 * pair + 2])
    if burst > max_time - length - input_output { fail Refusal.too_long }
    length += input_output + burst
    running += burst
    turns += @settings.full_quanta(burst) + 1
    longest_burst = max(longest_burst, burst)
    longest_input_output = max(longest_input_output, input_output)
  }

  switching = turns.checked_mul(@settings.switch_cost) else fail Refusal.too_long
  if switching > max_time - length { fail Refusal.too_long }

  job = Totals {
    jobs: 1,
    bursts: bursts.size / 2 + 1,
    turns,
    running,
    longest_burst,
    longest_input_output,
    earliest_arrival: arrival,
    latest_arrival: arrival,
    serial_time: length + switching,
  }

  lead = arrival - @totals.serial_time
  @totals = @totals.plus(job)
  if lead > @greatest_lead.lead {
    @greatest_lead = Start { at: @words.size, previous_arrival: @last_arrival else 0, lead }
  }

  record.push_arrival(edit @words, arrival, @last_arrival)
  record.push_bursts(edit @words, bursts, max(longest_burst, longest_input_output))
  record.push_slot(edit @words, arrival + length)
  @last_arrival = arrival
}

pub data Packed {
  settings: Settings,
  totals: Totals = Totals {},
  words: List<u32> = [],

  // Where each block's records begin, and then where the last block's end.
  block_bounds: List<Int> = [0],

  // The same, counted in jobs.
  first_jobs: List<Int> = [0],

  // In each block, the last job that has a greater lead than all before it, if there's one.
  leaders: List<Start> = [],
}

pub fn Packed.append(edit self, block: Block) {
  require block.totals.jobs > 0

  earlier_time = @totals.serial_time
  @totals = @totals.plus(block.totals)
  leader = block.greatest_lead
  lead = leader.lead - earlier_time
  if lead > (@leaders.last()?.lead else Int.min_value()) {
    @leaders.push(Start { ..leader, at: @words.size + leader.at, lead })
  }

  @words.extend(block.words)
  @block_bounds.push(@words.size)
  @first_jobs.push(@totals.jobs)
}

pub fn Packed.block_count(self) -> Int { @block_bounds.size - 1 }

// Where the records divide into stretches of time that don't affect each other.
pub fn Packed.stretch_starts(self) -> List<Start> {
  if @totals.is_sorted { [Start {}] + @leaders.filter(leader => leader.at > 0) } else { [Start {}] }
}

pub fn pack(workload: Workload, block_jobs: Int) -> Packed {
  settings = Settings(workload.quantum, workload.switch_cost)
  var packed = Packed { settings }
  {
    for jobs in workload.jobs.chunks(block_jobs) {
      var block = Block(settings)
      for job in jobs { block.add(job.arrival, workload.bursts_of(job)) }
      packed.append(block)
    }
  } catch _ {
    panic("a workload's jobs were accepted once")
  }

  packed
}
