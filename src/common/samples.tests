// Workloads for the tests of other modules.
import random
import /src/one_processor/packing/packed { Packed }
import /src/one_processor/packing/record
import ./workload { Quantum, Time, Workload, max_time }

// Each job is its arrival time and its bursts.
pub fn workload_of(quantum: Quantum, switch_cost: Time, jobs: [(Time, List<Time>)]) -> Workload {
  var workload = Workload(quantum, switch_cost)
  for (arrival, bursts) in jobs { workload.add(arrival, bursts) }
  workload
}

// The scales vary with the seed, so some workloads are crowded, some sparse and some full of ties.
pub fn random_workload(seed: u64, job_count: Size) -> Workload {
  var rng = random.new(seed)
  arrivals = [1, 10, 100, 1000][rng.below(4)]
  longest = [[3, 12, 60][rng.below(3)], [2, 10, 200][rng.below(3)]]  // computation, input/output
  var workload = Workload(1 + rng.below(5), rng.below(3))
  for _ in 0..job_count {
    var bursts = List<Time>()
    for at in 0..1 + 2 * rng.below(3) { bursts.push(rng.below(longest[at % 2])) }
    workload.add(rng.below(arrivals), bursts)
  }

  workload
}

// A time of any size up to the limit.
pub fn any_time(edit rng: random.Rng) -> Time {
  scales = [2, 1000, 1_000_000_000, 1 << 32, max_time / 100, max_time / 4, max_time]
  rng.below(scales[rng.below(scales.size)])
}

// As many of 40 jobs as fit under the limit, most of them far too long to step through.
pub fn huge_workload(seed: u64) -> Workload {
  var rng = random.new(seed)
  var workload = Workload(1 + any_time(edit rng), any_time(edit rng))
  for _ in 0..40 {
    times = List.filled_by(4, _ => any_time(edit rng))
    workload.add(times[0], times[1..]) catch :too_long { continue }
  }

  workload
}

// The same jobs, as late as the file's limit allows. That's where an overflow is likeliest.
pub fn delayed(early: Workload) -> Workload {
  totals = packed.pack(early, 7).totals
  delay = max_time - totals.latest_arrival - totals.serial_time
  var workload = Workload(early.quantum, early.switch_cost)
  for job in early.jobs { workload.add(job.arrival + delay, early.bursts_of(job)) }
  workload
}

// Jobs in order of arrival, at about the rate at which they can be served.
pub fn sorted_workload(seed: u64, job_count: Size) -> Workload {
  var rng = random.new(seed), arrival = 0
  shuffled = random_workload(seed, job_count)
  var workload = Workload(shuffled.quantum, shuffled.switch_cost)
  longest_gap = 1 + rng.below(6 * shuffled.bursts.sum() / (1 + job_count) + 1)
  for job in shuffled.jobs {
    arrival += rng.below(longest_gap)
    workload.add(arrival, shuffled.bursts_of(job))
  }

  workload
}

// The workload that was packed, as the plain simulation takes it.
pub fn unpack(jobs: Packed) -> Workload {
  var workload = Workload(jobs.settings.quantum, jobs.settings.switch_cost)
  var at = 0, arrival = 0, bursts = List<Time>()
  while at < jobs.words.size {
    var number = record.arrival_at(jobs.words, at, arrival)
    arrival = number.value
    bursts.clear()
    while not number.is_last {
      number = record.burst_at(jobs.words, number.end)
      bursts.push(number.value)
    }

    workload.add(arrival, bursts) catch _ { panic("the packed jobs were accepted once") }
    at = number.end + record.slot_words
  }

  workload
}

// The workload as a file of jobs. `name_of` is given each job's position.
pub fn file_of(workload: Workload, name_of: fn(Int) -> Text) -> Text {
  var text = "quantum {workload.quantum}\nswitch {workload.switch_cost}\n"
  for at, job in workload.jobs {
    bursts = workload.bursts_of(job).map(burst => "{burst}").join(" ")
    text.add("{name_of(at)} {job.arrival} {bursts}\n")
  }

  text
}
