import /src/common/samples { random_workload, workload_of }
import /src/common/schedule { Outcome }

// Each job's completion time, waiting time and preemptions.
fn rows(workload: Workload) -> List<(Int, Int, Int)> {
  simulate(workload).outcomes.map(job => (job.completion, job.waiting, job.preemptions))
}

test "the textbook's example: bursts of 24, 3 and 3, with a quantum of 4" {
  workload = workload_of(4, 0, [(0, [24]), (0, [3]), (0, [3])])
  expect rows(workload) == [(30, 6, 1), (7, 4, 0), (10, 7, 0)]
}

test "a job that's alone pays for one switch, and is never preempted" {
  expect rows(workload_of(4, 1, [(5, [40])])) == [(46, 1, 0)]
}

test "a job that arrives as a quantum ends goes ahead of the preempted job" {
  expect rows(workload_of(4, 0, [(0, [8]), (4, [1])])) == [(9, 1, 1), (5, 0, 0)]
  expect rows(workload_of(4, 0, [(0, [8]), (5, [1])])) == [(8, 0, 0), (9, 3, 0)]
}

test "a burst that ends with its quantum isn't a preemption" {
  expect rows(workload_of(4, 0, [(0, [4]), (0, [4])])) == [(4, 0, 0), (8, 4, 0)]
}

test "idle time is counted from the first arrival, and leaves out switches" {
  usage = simulate(workload_of(4, 1, [(100, [2, 10, 3]), (130, [1])])).usage
  expect usage == Usage { processors: 1, start: 100, end: 132, running: 6, switching: 3, idle: 23 }
}

test "no jobs take no time" {
  expect simulate(Workload(1, 0))
    == Schedule { outcomes: [], usage: Usage { processors: 1, start: 0, end: 0 } }
}

data ModelJob {
  bursts: List<Int>,  // What's left of them, starting with the current one.
  ready_at: Int?,
  outcome: Outcome = Outcome { completion: 0, waiting: 0, preemptions: 0 },
}

// The job on the processor.
data Turn { job: Size, switch_left: Int, quantum_left: Int }

// A model that steps one unit of time at a time, and counts waiting as it happens.
fn tick_by_tick(workload: Workload) -> Schedule {
  var jobs = workload.jobs.map(job => {
    ModelJob { bursts: workload.bursts_of(job).map(burst => Int(burst)), ready_at: job.arrival }
  })

  var queue = List<Size>(), current: Turn? = none
  start = workload.jobs.map(job => job.arrival).min() else 0
  var usage = Usage { processors: 1, start, end: start }
  while jobs.any(job => not job.bursts.is_empty()) {
    for at in 0..jobs.size {
      if jobs[at].ready_at == usage.end {
        jobs[at].ready_at = none
        queue.push(at)
      }
    }

    if current is some(turn) {
      edit job = jobs[turn.job]
      if turn.switch_left > 0 {
        current = Turn { ..turn, switch_left: turn.switch_left - 1 }
        job.outcome.waiting += 1
        usage.switching += 1
      } else if job.bursts[0] == 0 {
        _ = job.bursts.remove(0)
        if job.bursts.is_empty() {
          job.outcome.completion = usage.end
        } else {
          job.ready_at = usage.end + job.bursts.remove(0)
        }

        current = none
        continue
      } else if turn.quantum_left > 0 {
        current = Turn { ..turn, quantum_left: turn.quantum_left - 1 }
        job.bursts[0] -= 1
        usage.running += 1
      } else if queue.is_empty() {
        current = Turn { ..turn, quantum_left: workload.quantum }
        continue
      } else {
        job.outcome.preemptions += 1
        queue.push(turn.job)
        current = none
        continue
      }
    } else if queue.is_empty() {
      usage.idle += 1
    } else {
      job = queue.remove(0)
      current = Turn { job, switch_left: workload.switch_cost, quantum_left: workload.quantum }
      continue
    }

    for at in queue { jobs[at].outcome.waiting += 1 }
    usage.end += 1
  }

  Schedule { outcomes: jobs.map(job => job.outcome), usage }
}

test "matches a model that steps one unit of time at a time" (seed: u64, job_count: u8) {
  workload = random_workload(seed, job_count % 12)
  expect simulate(workload) == tick_by_tick(workload)
}
