// batched.tests compares whole schedules. These are the cases that its small workloads don't reach.
import random
import /src/common/workload { Workload }
import ../batched
import ../plain

fn expect_plain_schedule(workload: Workload) {
  expect batched.simulate(workload) == plain.simulate(workload)
}

test "turns and input/output that take no time keep their order" (seed: u64) {
  var rng = random.new(seed), workload = Workload(2, rng.below(2))
  for _ in 0..100 {
    workload.add(rng.below(20), List.filled_by(5, _ => rng.below(3) * rng.below(3)))
  }

  expect_plain_schedule(workload)
}

test "more jobs arrive during the turns than can be sorted by buckets" {
  var workload = Workload(4, 1)
  for job in 0..100 { workload.add(0, [5, job % 7, 2]) }
  for job in 0..2 * max_bucketed { workload.add(50 + job % 3, [3]) }
  expect_plain_schedule(workload)
}

test "more jobs are in input/output than the sorter holds" {
  var workload = Workload(4, 1)
  for job in 0..5 * max_turns { workload.add(0, [3, 2000 + job * 37 % 1000, 6]) }
  expect_plain_schedule(workload)
}
