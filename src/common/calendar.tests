import ./samples { workload_of }

// Only proofs look at this.
fn any_jobs(workload: Workload) -> ProofOnly<List<Progress>> {
  proof_only(workload.plan().start().jobs)
}

test "arrivals and returns come in order of time, and then in the workload's order" {
  workload = workload_of(4, 0, [(9, [1]), (0, [2, 7, 3]), (9, [4]), (5, [6])])
  var calendar = Calendar(workload)
  first = calendar.take_next(workload, any_jobs(workload))
  calendar.end_burst(workload, Task { ..first, left: 0 }, 2, any_jobs(workload))

  var order = List<(Int, Int, Int)>()
  while calendar.next_time() is some(time) {
    task = calendar.take_next(workload, any_jobs(workload))
    order.push((time, task.job, task.left))
  }

  expect order == [(5, 3, 6), (9, 0, 1), (9, 1, 3), (9, 2, 4)]
}

test "a job's waiting time leaves out its computation and its input/output" {
  workload = workload_of(4, 0, [(10, [2, 7, 3])])
  var calendar = Calendar(workload)
  first = calendar.take_next(workload, any_jobs(workload))
  calendar.end_burst(workload, Task { ..first, left: 0, preemptions: 6 }, 13, any_jobs(workload))
  expect calendar.has_job_due_by(20) and not calendar.has_job_due_by(19)

  second = calendar.take_next(workload, any_jobs(workload))
  calendar.end_burst(workload, Task { ..second, left: 0 }, 27, any_jobs(workload))
  expect calendar.next_time() is none
  expect calendar.into_outcomes() == [Outcome { completion: 27, waiting: 5, preemptions: 6 }]
}
