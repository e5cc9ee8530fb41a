// The jobs to be scheduled, and the scheduler's two settings.
import ./rules { Plan }

// No simulation passes this time, which leaves a little room below the largest Int.
pub const max_time = 9_000_000_000_000_000_000

pub type Time = Int where 0 <= it <= max_time
pub type Quantum = Int where 1 <= it <= max_time

// A job's bursts are those from `first_burst` to `last_burst` in its workload's list. They
// alternate between computation and input/output, and the first and the last are computation.
pub data Job { arrival: Time, first_burst: Size, last_burst: Size }

pub type Workload {
  pub readonly quantum: Quantum,
  pub readonly switch_cost: Time,
  pub readonly jobs: List<Job> = [],
  pub readonly bursts: List<Time> = [],
  latest_arrival: Time = 0,

  // How long the jobs would take if no bursts overlapped and every quantum paid for a switch.
  serial_time: Time = 0,
}
  claim every job in @jobs {
    job.first_burst <= job.last_burst < @bursts.size and (job.last_burst - job.first_burst) % 2 == 0
  }

// The workload as the rules take it.
pub spec fn Workload.plan(self) -> Plan {
  claim result.is_valid()

  jobs = @jobs.map(job => rules.Job {
    arrival: job.arrival,
    bursts: @bursts[job.first_burst..job.last_burst + 1].map(burst => Int(burst)),
  })

  Plan { quantum: @quantum, switch_cost: @switch_cost, jobs }
}

pub type Refusal = unpaired_bursts | too_long

pub fn Workload.new(quantum: Quantum, switch_cost: Time) -> Workload {
  Workload { quantum, switch_cost }
}

// The quanta that a computation burst uses up before the turn in which it ends.
pub fn full_quanta(burst: Int, quantum: Quantum) -> Int {
  if burst <= quantum { 0 } else { (burst - 1) / quantum }
}

// Refuses a job that could take the clock past `max_time`, so that no simulation overflows.
pub fn Workload.add(edit self, arrival: Time, bursts: [Time]) {
  if bursts.size % 2 == 0 { fail Refusal.unpaired_bursts }

  latest_arrival = max(@latest_arrival, arrival)
  var serial_time = i128(@serial_time)
  for at, burst in bursts {
    turns = if at % 2 == 0 { full_quanta(burst, @quantum) + 1 } else { 0 }
    serial_time += i128(burst) + i128(turns) * i128(@switch_cost)
    if serial_time > max_time - latest_arrival { fail Refusal.too_long }
  }

  first_burst = @bursts.size
  @bursts.extend(bursts)
  @jobs.push(Job { arrival, first_burst, last_burst: @bursts.size - 1 })
  @latest_arrival = latest_arrival
  @serial_time = Int(serial_time)
}

pub fn Workload.bursts_of(self, job: Job) -> [Time] { @bursts[job.first_burst..job.last_burst + 1] }
