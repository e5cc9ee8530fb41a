import /src/common/samples { delayed, huge_workload, random_workload, sorted_workload, workload_of }
import /src/common/schedule { Outcome }
import /src/common/workload { Time, max_time }
import /src/one_processor/batched
import /src/one_processor/packing/packed
import ./farm_plain

fn expect_plain_schedule(workload: Workload, counts: [Processors]) {
  for processors in counts {
    expect simulate(workload, processors) == farm_plain.simulate(workload, processors)
  }
}

test "matches the plain simulation" (seed: u64, job_count: u8) {
  expect_plain_schedule(random_workload(seed, job_count % 50), [1, 2, 3, 5, 8, 20, 4096])
}

test "matches the plain simulation when the queue keeps emptying" (seed: u64, job_count: u8) {
  expect_plain_schedule(sorted_workload(seed, job_count % 50), [1, 2, 3])
}

test "matches the plain simulation with thousands of jobs in the queue" {
  expect_plain_schedule(random_workload(each(u64(1), 2, 3), 3000), [2, 64, 1000])
}

test "an arrival or a return at any moment of a batch is seen on time" {
  switch_cost = each(0, 1)
  for time in 0..70 {
    for others in 0..6 {
      var workload = workload_of(3, switch_cost, [(time, [4]), (0, [1, time, 0, 0, 5])])
      for other in 0..others { workload.add(other / 2, [30]) }
      expect_plain_schedule(workload, [2, 3, 4])
    }
  }
}

// Stepping through these would take years, so they're worked out by hand.
test "bursts of a quadrillion quanta, with a processor each" {
  burst = Time(3_000_000_000_000_000)
  schedule = simulate(workload_of(3, 1, [(0, [burst]), (1, [burst])]), 2)
  expect schedule.outcomes == [
    Outcome { completion: burst + 1, waiting: 1, preemptions: 0 },
    Outcome { completion: burst + 2, waiting: 1, preemptions: 0 },
  ]
}

test "bursts of a quadrillion quanta, with two jobs for each processor" {
  quanta = 1_000_000_000_000_000
  schedule = simulate(workload_of(3, 1, List.filled(4, (0, [Time(3 * quanta)]))), 2)
  first = Outcome { completion: 8 * quanta - 4, waiting: 5 * quanta - 4, preemptions: quanta - 1 }
  second = Outcome { completion: 8 * quanta, waiting: 5 * quanta, preemptions: quanta - 1 }
  expect schedule.outcomes == [first, first, second, second]
}

test "the clock can reach its limit, and the idle time can pass it" {
  workload = workload_of(each(1, 7, max_time), 0, [(0, [max_time - 1]), (0, [0, 0, 0, 0, 1])])
  usage = simulate(workload, 4096).usage
  expect usage.running == max_time and usage.idle == i128(max_time - 1) * 4095 - 1
  expect simulate(workload, 1).usage.end == max_time
}

test "a quantum and a switch may be too long for an Int together" {
  expect_plain_schedule(workload_of(max_time, max_time / 4, [(0, [3]), (0, [1]), (1, [2])]), [2])
}

test "one processor gives the schedule that it always did, on huge workloads" (seed: u64) {
  for workload in [huge_workload(seed), delayed(huge_workload(seed))] {
    expect simulate(workload, 1) == batched.simulate(workload)
  }
}

// Each copy of a job keeps in step with the others, so together they use the processors like one.
test "a copy of every job for each processor has the schedule of one" (seed: u64, size: u8) {
  (whole, copies) = (huge_workload(seed), 2 + Int(size % 3))
  var one = Workload(whole.quantum, whole.switch_cost), many = copy one
  for job in whole.jobs {
    // After a burst of 0, a copy could queue again before the next had left.
    bursts = whole.bursts_of(job).map(burst => Time(1 + burst / 8))
    var more = copy many
    {
      for _ in 0..copies { more.add(job.arrival, bursts) }
    } catch :too_long {
      continue
    }

    many = more
    one.add(job.arrival, bursts)
  }

  expected = batched.simulate(one).outcomes.flat_map(job => List.filled(copies, job))
  expect simulate(many, copies).outcomes == expected
}

// No proof says that a simulation finishes, so this looks for an overflow.
test "huge workloads finish, and run for the sum of their computation bursts" (seed: u64) {
  for workload in [huge_workload(seed), delayed(huge_workload(seed))] {
    computation = packed.pack(workload, 7).totals.running
    for processors in [2, 3, 7, 4096] {
      schedule = simulate(workload, processors)
      expect schedule.usage.running == computation
      expect schedule.outcomes.all(job => job.waiting >= 0 and job.completion <= schedule.usage.end)
    }
  }
}
