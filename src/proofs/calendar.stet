part of calendar

// A job's first burst and the computation after it are all of its computation.
proof fn all_computation(workload: Workload, job: Int) {
  require 0 <= job < workload.jobs.size
  claim workload.bursts[workload.jobs[job].first_burst]
      + computation_after(workload, job, workload.jobs[job].first_burst)
    == workload.computation(workload.jobs[job])

  first = workload.jobs[job].first_burst
  prove every done in 0..(workload.jobs[job].last_burst - first) / 2 + 1 {
    range_list(0, done + 1).sum(n => workload.bursts.get(first + 2 * n) else 0)
        + computation_after(workload, job, first + 2 * done)
      == workload.bursts[first] + computation_after(workload, job, first)
  }
}
