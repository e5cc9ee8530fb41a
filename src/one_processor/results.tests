import /src/common/samples { huge_workload, random_workload, sorted_workload }
import /src/common/workload { Workload }
import ./batched
import ./plain
import ./round_model

fn packed_stats(workload: Workload, block_jobs: Int) -> Stats {
  batched.run(packed.pack(workload, block_jobs), 1).stats()
}

// An arrival is packed as a step from the one before, unless it's earlier or begins a block.
test "packed jobs give the same stats as stepping, in blocks of any size" (seed: u64, count: u8) {
  for workload in [random_workload(seed, count % 30), sorted_workload(seed, count % 30)] {
    expected = Stats.of_workload(workload, plain.simulate(workload).outcomes)
    for block_jobs in [1, 7, 30] { expect packed_stats(workload, block_jobs) == expected }
  }
}

test "so do packed jobs whose times reach the limit" (seed: u64) {
  workload = huge_workload(seed)
  expected = Stats.of_workload(workload, round_model.simulate(workload).outcomes)
  expect packed_stats(workload, 3) == expected
}
