import ./packed
import ./plain { Schedule }
import ./results { Results }
import ./samples { random_workload, workload_of }
import ./workload { Workload }

fn schedule(workload: Workload) -> Schedule {
  var jobs = packed.pack(workload, 7)
  timeline = Timeline(jobs.words, 0, jobs.totals.is_sorted)
  findings = simulate(jobs.settings, edit jobs.words, timeline)
  Results { jobs, findings }.schedule()
}

test "matches the plain simulation" (seed: u64, job_count: u8) {
  workload = random_workload(seed, job_count % 50)
  expect schedule(workload) == plain.simulate(workload)
}

test "matches the plain simulation with thousands of jobs in the queue" {
  workload = random_workload(each(u64(1), 2, 3), 2000)
  expect schedule(workload) == plain.simulate(workload)
}

test "whole rounds are batched here too" {
  burst = 3_000_000_000_000_000
  expect schedule(workload_of(3, 1, [(0, [burst]), (0, [burst + 30])])).processor.now
    == 8_000_000_000_000_030
}
