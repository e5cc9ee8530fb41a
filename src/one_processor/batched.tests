import random
import /src/common/samples { delayed, huge_workload, random_workload, sorted_workload, workload_of }
import /src/common/schedule { Outcome, Usage }
import /src/common/workload { Time, max_time }
import ./round_model

const unshared = Sharing { arcs: 1, least_jobs: 4, least_visits: 0 }

// The second shares even the smallest rounds, and the third only some.
const sharings = [
  unshared,
  Sharing { ..unshared, arcs: 3 },
  Sharing { arcs: 4, least_jobs: 10, least_visits: 8 },
]

fn simulate_by(method: Method, workload: Workload, sharing: Sharing = unshared) -> Schedule {
  results = run_by(method, sharing, packed.pack(workload, 7))
  schedule = results.schedule()

  // The width of a column depends on this, and no claim covers it.
  expect results.findings.longest_wait == (schedule.outcomes.map(job => job.waiting).max() else 0)
  schedule
}

fn usable(methods: [Method], workload: Workload) -> List<Method> {
  settings = Settings(workload.quantum, workload.switch_cost)
  methods.filter(method => method is :short_bursts or can_use_tree(settings))
}

fn expect_plain_schedule(workload: Workload) {
  expected = plain.simulate(workload)
  expect simulate(workload) == expected
  for method in usable(Method.all, workload) {
    for sharing in sharings { expect simulate_by(method, workload, sharing) == expected }
  }
}

test "matches the plain simulation" (seed: u64, job_count: u8) {
  workload = random_workload(seed, job_count % 50)
  expect_plain_schedule(workload)
}

// A tree is dealt out by leaves, so it takes this many jobs for each arc to have some.
test "matches the plain simulation when several trees share the rounds" (seed: u64) {
  workload = random_workload(seed, 250)
  expected = plain.simulate(workload)
  for sharing in sharings[1..] {
    expect simulate_by(:rounds_16, workload, sharing) == expected
  }
}

test "matches the plain simulation with thousands of jobs in the queue" {
  workload = random_workload(each(u64(1), 2, 3), 2000)
  expect_plain_schedule(workload)
}

test "matches the plain simulation when it's cut into stretches" (seed: u64, job_count: u8) {
  expect_plain_schedule(sorted_workload(seed, job_count % 50))
}

test "a stretch only starts once the earlier jobs are sure to have finished" {
  switch_cost = each(0, 1)
  for arrival in 0..20 {
    workload = workload_of(3, switch_cost, [(0, [4, 5, 0]), (arrival, [2]), (arrival, [0])])
    jobs = packed.pack(workload, 1)
    expect jobs.stretch_starts().size == if arrival > 9 + 3 * switch_cost { 2 } else { 1 }
    expect run(jobs, 1).schedule() == plain.simulate(workload)
  }
}

test "an arrival or a return at any moment of a batch is seen on time" {
  switch_cost = each(0, 1)
  for time in 0..70 {
    for others in 0..3 {
      var workload = workload_of(3, switch_cost, [(time, [4]), (0, [1, time, 5])])
      for _ in 0..others { workload.add(0, [20]) }
      expect_plain_schedule(workload)
    }
  }
}

// Stepping through these would take years, so they're worked out by hand.
test "bursts of a quadrillion quanta" {
  quanta = 1_000_000_000_000_000
  burst = Time(3 * quanta)
  schedule = simulate(workload_of(3, 1, [(0, [burst]), (0, [burst])]))
  expect schedule.outcomes == [
    Outcome { completion: 8 * quanta - 4, waiting: 5 * quanta - 4, preemptions: quanta - 1 },
    Outcome { completion: 8 * quanta, waiting: 5 * quanta, preemptions: quanta - 1 },
  ]
}

test "the clock can reach its limit" {
  workload = workload_of(each(1, 7, max_time), 0, [(0, [max_time - 1]), (0, [0, 0, 0, 0, 1])])
  expect simulate(workload).usage
    == Usage { processors: 1, start: 0, end: max_time, running: max_time }
}

// No proof says that a simulation finishes, so this looks for an overflow.
test "huge workloads that are accepted finish, and their time adds up" (seed: u64) {
  workload = huge_workload(seed)
  var computation = 0
  for job in workload.jobs {
    for at in job.first_burst..=job.last_burst by 2 { computation += workload.bursts[at] }
  }

  schedule = simulate(workload)
  usage = schedule.usage
  start = workload.jobs.map(job => job.arrival).min() else 0
  expect usage.running == computation
  expect start + usage.running + usage.switching + usage.idle == usage.end
  expect usage.end <= max_time
  expect schedule.outcomes.all(job => job.waiting >= 0 and job.completion <= usage.end)
}

test "the model that skips rounds matches the plain simulation" (seed: u64, job_count: u8) {
  workload = random_workload(seed, job_count % 20)
  expect round_model.simulate(workload) == plain.simulate(workload)
}

// For workloads that stepping can't finish. The model counts each kind of time as it passes.
fn expect_model_schedule(workload: Workload) {
  expected = round_model.simulate(workload)
  expect simulate(workload) == expected
  for method in usable([:rounds_64, :short_bursts], workload) {
    for sharing in sharings { expect simulate_by(method, workload, sharing) == expected }
  }
}

test "the list and the tree agree with that model on huge workloads" (seed: u64) {
  expect_model_schedule(huge_workload(seed))
}

test "they agree too when a workload is moved right up to the limit" (seed: u64) {
  expect_model_schedule(delayed(huge_workload(seed)))
}

test "a quantum and a switch may be too long for an Int together" {
  workload = workload_of(max_time, max_time / 2, [(0, [3])])
  expect_plain_schedule(workload)
}

test "bursts at the limits of each size of round" {
  longest = each(1 << 15, (1 << 15) + 1, 1 << 31, (1 << 31) + 1, 1 << 40)
  var rng = random.new(1), workload = Workload(1, 1)
  for job in 0..60 {
    workload.add(job * longest, [longest, rng.below(3 * longest), longest - rng.below(job + 1)])
  }

  jobs = packed.pack(workload, 7)
  expect method_for(jobs) is not :short_bursts
  expect run(jobs, 1).schedule() == simulate_by(:short_bursts, workload)
  expect run(jobs, 1).schedule() == round_model.simulate(workload)
}
