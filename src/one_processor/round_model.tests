// A simple simulation that skips whole rounds, for workloads that are too long to step through. It
// shares no code with the others, and adds up every figure as it goes.
import /src/common/schedule { Outcome, Schedule, Usage }
import /src/common/workload { Workload }

// `since` is when the job became ready, or will.
data Task { job: Int, burst: Int, left: Int, since: Int }

// `is_loaded` says that the job at the front of the queue is already switched in.
data Processor {
  now: Int,
  running: Int = 0,
  switching: Int = 0,
  idle: Int = 0,
  is_loaded: Bool = false,
}

type Model {
  workload: Workload,
  away: List<Task>,
  queue: List<Task> = [],
  outcomes: List<Outcome>,
  clock: Processor,
}

fn Model.admit(edit self, end: Int) {
  @away.sort_by(task => (task.since, task.job))
  while @away.first() is some(task) and task.since <= end { @queue.push(@away.remove(0)) }
}

fn Model.turn(edit self) {
  var task = @queue.remove(0)
  switching = if @clock.is_loaded { 0 } else { @workload.switch_cost }
  running = min(task.left, @workload.quantum)
  @outcomes[task.job].waiting += @clock.now + switching - task.since
  @clock.switching += switching
  @clock.running += running
  @clock.now += switching + running
  @admit(@clock.now)
  task = Task { ..task, left: task.left - running, since: @clock.now }
  @clock.is_loaded = task.left > 0 and @queue.is_empty()
  if task.left > 0 {
    @outcomes[task.job].preemptions += Int(not @queue.is_empty())
    @queue.push(task)
  } else if task.burst == @workload.jobs[task.job].last_burst {
    @outcomes[task.job].completion = @clock.now
  } else {
    (input_output, left) = (@workload.bursts[task.burst + 1], @workload.bursts[task.burst + 2])
    @away.push(Task { ..task, burst: task.burst + 2, left, since: @clock.now + input_output })
  }
}

// After a round in which nothing came or went, the next rounds are alike until something does.
fn Model.skip_rounds(edit self) {
  quantum = @workload.quantum
  var rounds = @queue.map(task => (task.left - 1) / quantum).min() else 0
  if rounds <= 0 { return }

  is_alone = @queue.size == 1
  switch_cost = if is_alone { 0 } else { @workload.switch_cost }
  length = @queue.size * (switch_cost + quantum)
  for task in @away {
    rounds = min(rounds, max(task.since - 1 - @clock.now, 0) / length)
  }

  for edit task in @queue {
    task.left -= rounds * quantum
    task.since += rounds * length
    @outcomes[task.job].waiting += rounds * (length - quantum)
    if not is_alone { @outcomes[task.job].preemptions += rounds }
  }

  @clock.running += rounds * @queue.size * quantum
  @clock.switching += rounds * @queue.size * switch_cost
  @clock.now += rounds * length
}

pub fn simulate(workload: Workload) -> Schedule {
  away = List.filled_by(workload.jobs.size, job => {
    burst = workload.jobs[job].first_burst
    Task { job, burst, left: workload.bursts[burst], since: workload.jobs[job].arrival }
  })

  start = away.map(task => task.since).min() else 0
  var model = Model {
    workload,
    away,
    outcomes: away.map(_ => Outcome { completion: 0, waiting: 0, preemptions: 0 }),
    clock: Processor { now: start },
  }

  loop {
    if model.queue.is_empty() {
      due = model.away.map(task => task.since).min() else break
      model.clock.idle += due - model.clock.now
      model.clock.now = due
      model.admit(due)
    }

    bursts = model.queue.map(task => task.burst)
    for _ in bursts { model.turn() }
    if model.queue.map(task => task.burst) == bursts { model.skip_rounds() }
  }

  Processor { now, running, switching, idle, .. } = model.clock
  usage = Usage { processors: 1, start, end: now, running, switching, idle }
  Schedule { outcomes: model.outcomes, usage }
}
