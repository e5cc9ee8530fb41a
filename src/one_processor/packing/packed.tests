import random
import /src/common/samples { any_time, huge_workload, random_workload, unpack, workload_of }

test "a workload unpacks the same, however it's cut into blocks" (seed: u64, block_jobs: u8) {
  for workload in [random_workload(seed, 30), huge_workload(seed)] {
    packed = pack(workload, 1 + block_jobs % 40)
    expect unpack(packed) == workload
    expect packed.totals == pack(workload, 1).totals
    expect packed.totals.is_sorted == workload.jobs.is_sorted_by(job => job.arrival)
  }
}

test "the totals count computation, and the serial time counts everything" {
  expect pack(workload_of(4, 10, [(7, [9, 20, 0]), (3, [4])]), 2).totals == Totals {
    jobs: 2,
    bursts: 3,
    turns: 5,
    running: 13,
    longest_burst: 9,
    longest_input_output: 20,
    earliest_arrival: 3,
    latest_arrival: 7,
    is_sorted: false,
    serial_time: 83,
  }
}

fn refusal(add: fn() fails Refusal) -> Refusal? {
  add() catch reason { return reason }
  none
}

test "a block refuses the jobs that a workload does" (seed: u64) {
  var rng = random.new(seed)
  settings = Settings(1 + any_time(edit rng), any_time(edit rng))
  var workload = Workload(settings.quantum, settings.switch_cost), block = Block(settings)
  for _ in 0..40 {
    times = List.filled_by(1 + rng.below(6), _ => any_time(edit rng))
    expect refusal(() => block.add(times[0], times[1..]))
      == refusal(() => workload.add(times[0], times[1..]))
  }
}

test "the limit is exact, within a block and between blocks" {
  settings = Settings(4, 10)
  var first = Block(settings), second = Block(settings), packed = Packed(settings)
  first.add(max_time - 100, [9, 20, 1])  // These bursts take 30, and their switches 40.
  packed.append(first)
  expect first.add(max_time - 97, [8]) fails :too_long
  first.add(max_time - 98, [8])
  second.add(0, [9])
  expect packed.append(second) fails :too_long
}
