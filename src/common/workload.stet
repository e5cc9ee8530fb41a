// The jobs to be scheduled, and the scheduler's two settings.
import /src/rules/rules { Plan }

// No simulation passes this time, which leaves a little room below the largest Int.
pub const max_time = 9_000_000_000_000_000_000

pub type Time = Int where 0 <= it <= max_time
pub type Quantum = Int where 1 <= it <= max_time

// A job's bursts are those from `first_burst` to `last_burst` in its workload's list. They
// alternate between computation and input/output, and the first and the last are computation.
pub data Job { arrival: Time, first_burst: Size, last_burst: Size }

pub type Workload {
  pub readonly quantum: Quantum,
  pub readonly switch_cost: Time,
  pub readonly jobs: List<Job> = [],
  pub readonly bursts: List<Time> = [],
  latest_arrival: Time = 0,

  // How long the jobs would take if no bursts overlapped and every quantum paid for a switch.
  serial_time: Time = 0,
}
  claim every job in @jobs {
    job.first_burst <= job.last_burst < @bursts.size and (job.last_burst - job.first_burst) % 2 == 0
  }
  claim every job in @jobs { job.arrival <= @latest_arrival }
  claim @latest_arrival == 0 or any job in @jobs { job.arrival == @latest_arrival }
  claim @serial_time == plan_of(@quantum, @switch_cost, @jobs, @bursts).serial_time()
  claim @latest_arrival + @serial_time <= max_time

pub spec fn job_of(arrival: Int, bursts: [Time]) -> rules.Job {
  rules.Job { arrival, bursts: bursts.map(burst => Int(burst)) }
}

spec fn plan_of(quantum: Int, switch_cost: Int, jobs: [Job], bursts: [Time]) -> Plan {
  require every job in jobs { job.first_burst <= job.last_burst < bursts.size }

  described = jobs.map(job => job_of(job.arrival, bursts[job.first_burst..job.last_burst + 1]))
  Plan { quantum, switch_cost, jobs: described }
}

// The workload as the rules take it.
pub spec fn Workload.plan(self) -> Plan {
  claim result.is_valid() and result.fits(max_time)

  plan_of(@quantum, @switch_cost, @jobs, @bursts)
}

pub type Refusal = unpaired_bursts | too_long

pub fn Workload.new(quantum: Quantum, switch_cost: Time) -> Workload {
  Workload { quantum, switch_cost }
}

// The quanta that a computation burst uses up before the turn in which it ends.
pub fn full_quanta(burst: Int, quantum: Quantum) -> Int {
  claim result == rules.full_quanta(burst, quantum)

  if burst <= quantum { 0 } else { (burst - 1) / quantum }
}

// Refuses a job that could take the clock past `max_time`, so that no simulation overflows.
pub fn Workload.add(edit self, arrival: Time, bursts: [Time]) {
  spec job = job_of(arrival, bursts)
  spec longer = Plan { ..(old self).plan(), jobs: (old self).plan().jobs + [job] }
  claim if succeeds { @plan() == longer } else { identical(self, old self) }
  claim succeeds == (job.is_valid() and longer.fits(max_time))

  if bursts.size % 2 == 0 { fail Refusal.unpaired_bursts }

  latest_arrival = max(@latest_arrival, arrival)
  var serial_time = i128(@serial_time)
  for at, burst in bursts {
    invariant serial_time == @serial_time + job.serial_time(@quantum, @switch_cost, at)
    invariant at == 0 or serial_time <= max_time - latest_arrival

    proof rules.serial_time_grows(job, @quantum, @switch_cost, at + 1, bursts.size)
    turns = if at % 2 == 0 { full_quanta(burst, @quantum) + 1 } else { 0 }
    serial_time += i128(burst) + i128(turns) * i128(@switch_cost)
    if serial_time > max_time - latest_arrival { fail Refusal.too_long }
  }

  first_burst = @bursts.size
  @bursts.extend(bursts)
  @jobs.push(Job { arrival, first_burst, last_burst: @bursts.size - 1 })
  @latest_arrival = latest_arrival
  @serial_time = Int(serial_time)
  prove plan_of(@quantum, @switch_cost, @jobs, @bursts).jobs == longer.jobs
}

pub fn Workload.bursts_of(self, job: Job) -> [Time] { @bursts[job.first_burst..job.last_burst + 1] }
