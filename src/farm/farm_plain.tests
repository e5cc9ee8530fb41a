import /src/common/samples { random_workload, workload_of }
import /src/common/schedule { Outcome }
import /src/one_processor/plain

// Each job's completion time, waiting time and preemptions.
fn rows(workload: Workload, processors: Processors) -> List<(Int, Int, Int)> {
  simulate(workload, processors).outcomes.map(job => (job.completion, job.waiting, job.preemptions))
}

test "a job can't use more than one processor" {
  schedule = simulate(workload_of(4, 1, [(5, [40])]), 3)
  expect schedule.outcomes == [Outcome { completion: 46, waiting: 1, preemptions: 0 }]
  expect schedule.usage
    == Usage { processors: 3, start: 5, end: 46, running: 40, switching: 1, idle: 82 }
}

test "every quantum that ends is preempted, even if just one job is waiting" {
  workload = workload_of(2, 1, [(0, [6]), (0, [6]), (0, [6])])
  expect rows(workload, 2) == [(12, 6, 2), (12, 6, 2), (15, 9, 2)]
}

test "nobody is preempted for a job that a free processor can take" {
  workload = workload_of(4, 1, [(0, [10]), (0, [4, 0, 4]), (10, [3])])
  expect rows(workload, 2) == [(11, 1, 0), (10, 2, 0), (14, 1, 0)]
}

test "preempted jobs queue in the order in which they last left, and not in the file's" {
  workload = workload_of(2, 0, [(2, [3]), (0, [5]), (3, [2])])
  expect rows(workload, 2) == [(6, 1, 1), (5, 0, 1), (6, 1, 0)]
}

test "a turn that takes no time repeats the instant" {
  workload = workload_of(2, 0, [(0, [5]), (0, [2, 0, 0, 0, 1]), (2, [0, 0, 3]), (1, [6])])
  expect rows(workload, 2) == [(7, 2, 2), (5, 2, 0), (8, 3, 1), (9, 2, 1)]
}

test "one processor gives the schedule that it always did" (seed: u64, job_count: u8) {
  workload = random_workload(seed, job_count % 20)
  expect simulate(workload, 1) == plain.simulate(workload)
}

data ModelJob {
  bursts: List<Int>,  // What's left of them, starting with the current one.
  ready_at: Int?,
  switch_left: Int = 0,
  quantum_left: Int = 0,
  outcome: Outcome = Outcome { completion: 0, waiting: 0, preemptions: 0 },
}

fn ModelJob.has_ended_burst(self) -> Bool { @switch_left == 0 and @bursts[0] == 0 }

// A model that takes the four steps in NOTES.md as they're written, one unit of time at a time.
type Model {
  workload: Workload,
  jobs: List<ModelJob>,
  queue: List<Int> = [],
  loaded: List<Int> = [],  // the jobs on processors, in the order in which they left the queue
  usage: Usage,
}

fn Model.free(self) -> Int { @usage.processors - @loaded.size }

fn Model.admit(edit self) {
  for at in 0..@jobs.size {
    if @jobs[at].ready_at == @usage.end {
      @jobs[at].ready_at = none
      @queue.push(at)
    }
  }
}

fn Model.end_bursts(edit self) {
  for at in @loaded.filter(at => @jobs[at].has_ended_burst()).sorted() {
    @loaded.retain(other => other != at)
    edit job = @jobs[at]
    _ = job.bursts.remove(0)
    if job.bursts.is_empty() {
      job.outcome.completion = @usage.end
    } else {
      job.ready_at = @usage.end + job.bursts.remove(0)
    }
  }

  @admit()
}

fn Model.end_quanta(edit self) {
  is_crowded = @queue.size > @free()
  for at in @loaded.filter(at => @jobs[at].quantum_left == 0) {
    @jobs[at].quantum_left = @workload.quantum
    if is_crowded {
      @jobs[at].outcome.preemptions += 1
      @loaded.retain(other => other != at)
      @queue.push(at)
    }
  }
}

fn Model.fill(edit self) {
  while @free() > 0 and not @queue.is_empty() {
    at = @queue.remove(0)
    (@jobs[at].switch_left, @jobs[at].quantum_left) = (@workload.switch_cost, @workload.quantum)
    @loaded.push(at)
  }
}

fn Model.tick(edit self) {
  for at in @queue { @jobs[at].outcome.waiting += 1 }
  for at in @loaded {
    edit job = @jobs[at]
    if job.switch_left > 0 {
      job.switch_left -= 1
      job.outcome.waiting += 1
      @usage.switching += 1
    } else {
      job.bursts[0] -= 1
      job.quantum_left -= 1
      @usage.running += 1
    }
  }

  @usage.idle += @free()
  @usage.end += 1
}

fn tick_by_tick(workload: Workload, processors: Processors) -> Schedule {
  jobs = workload.jobs.map(job => {
    ModelJob { bursts: workload.bursts_of(job).map(burst => Int(burst)), ready_at: job.arrival }
  })

  start = workload.jobs.map(job => job.arrival).min() else 0
  var model = Model { workload, jobs, usage: Usage { processors, start, end: start } }
  loop {
    model.admit()
    model.end_bursts()
    model.end_quanta()
    model.fill()
    if model.jobs.all(job => job.bursts.is_empty()) { break }
    if not model.loaded.any(at => model.jobs[at].has_ended_burst()) { model.tick() }
  }

  Schedule { outcomes: model.jobs.map(job => job.outcome), usage: model.usage }
}

test "matches a model that steps one unit of time at a time" (seed: u64, job_count: u8) {
  workload = random_workload(seed, job_count % 16)
  for processors in [1, 2, 3, 5, 8] {
    expect simulate(workload, processors) == tick_by_tick(workload, processors)
  }
}
