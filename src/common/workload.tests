expect [0, 1, 4, 5, 8, 9].map(burst => full_quanta(burst, 4)) == [0, 0, 0, 1, 1, 2]

test "each job keeps its own bursts" {
  var workload = Workload(4, 1)
  workload.add(7, [5, 2, 3])
  workload.add(0, [9])
  expect workload.jobs.map(job => job.arrival) == [7, 0]
  expect workload.bursts_of(workload.jobs[0]) == [5, 2, 3]
  expect workload.bursts_of(workload.jobs[1]) == [9]
}

test "a job begins and ends with computation" {
  var workload = Workload(4, 1)
  expect workload.add(0, []) fails :unpaired_bursts
  expect workload.add(0, [5, 2]) fails :unpaired_bursts
  expect workload.jobs.is_empty()
}

test "the latest arrival, the bursts and the switches all count toward the time limit" {
  var workload = Workload(4, 10)
  workload.add(max_time - 100, [9, 20, 1])  // These bursts take 30, and their switches 40.
  expect workload.add(0, [9]) fails :too_long
  expect workload.add(max_time - 97, [8]) fails :too_long
  workload.add(max_time - 98, [8])
}

test "the largest numbers are refused without overflowing" {
  var workload = Workload(1, max_time)
  expect workload.add(max_time, [max_time, max_time, max_time]) fails :too_long
}
