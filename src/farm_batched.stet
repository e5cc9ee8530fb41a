// Round-robin scheduling on several processors, which goes from one arrival, return or last turn of
// a burst to the next.
//
// While jobs wait, every turn but a burst's last takes a switch and a quantum. So the jobs go round
// in a fixed order, and so do the processors. While none waits, each job runs to its burst's end.
import ./busy { Busy, Turn, sooner }
import ./calendar { Calendar }
import ./circle { Circle }
import ./farm_plain { Schedule }
import ./turn_ends { TurnEnds }
import ./usage { Processors, Usage }
import ./workload { Workload }

type Farm {
  calendar: Calendar,

  // It begins with a job for each of `ends`, which is on that processor. The rest are the queue.
  circle: Circle,
  ends: TurnEnds,

  // The other jobs on processors, which are in their last turns or have had a quantum renewed.
  busy: Busy,
  free: Int,
  now: Int,
  ranks: Int = 0,
  switching: Int = 0,
  idle: i128 = 0,
}

fn Farm.new(workload: Workload, processors: Processors) -> Farm {
  calendar = Calendar(workload)
  Farm {
    now: calendar.next_time() else 0,
    calendar,
    circle: Circle(workload.quantum),
    ends: TurnEnds(workload.quantum, workload.switch_cost),
    busy: Busy(workload),
    free: processors,
  }
}

fn Farm.has_queue(self) -> Bool { @circle.size() > @ends.size() }

// Deals with the jobs that arrive, return or end a burst now.
fn Farm.settle(edit self, workload: Workload) {
  loop {
    if @calendar.next_time() == @now {
      @circle.push_back(@calendar.take_next(workload, proof_only([])))
    } else if @busy.next_burst_end() == @now {
      @calendar.end_burst(workload, @busy.take_ending(), @now, proof_only([]))
      @free += 1
    } else {
      return
    }
  }
}

// A free processor takes the job at the front of the queue.
fn Farm.switch_in(edit self, workload: Workload) {
  if @circle.full_turns() == @ends.size() {
    task = @circle.remove(@ends.size())
    @busy.add(Turn(task, @now + workload.switch_cost, workload.quantum, @ranks))
  } else {
    @ends.push_back(@now)
    @ranks += 1
  }

  @free -= 1
  @switching += workload.switch_cost
}

fn Farm.move_to(edit self, time: Int) {
  @idle += i128(@free) * (time - @now)
  @now = time
}

// With no queue, runs until a job comes or goes. Returns false if none is left to.
fn Farm.run_on(edit self, workload: Workload) -> Bool {
  while @ends.size() > 0 {
    rank = @ranks - @ends.size()
    start = @ends.pop_front() - workload.quantum
    @busy.add(Turn(@circle.remove(0), start, workload.quantum, rank))
  }

  @move_to(@busy.run_on(@now, @calendar.next_time()) else return false)
  true
}

// Plays the circle's turns that end before `time`, up to one after which a last turn begins. If
// that's the first, it leaves its processor free.
fn Farm.go_round(edit self, workload: Workload, time: Int) {
  most = @circle.full_turns() - @ends.size()
  if most == 0 {
    @now = @ends.pop_front()
    @circle.advance(1)
    @free += 1
    return
  }

  (turns, end) = @ends.advance(time, most)
  @circle.advance(turns)
  @now = end
  @ranks += turns
  @switching += turns * workload.switch_cost
}

// With a queue and no free processor, preempts jobs whose quanta end before another comes or goes.
// Returns false if there are none, and has then moved on to that time.
fn Farm.preempt(edit self, workload: Workload) -> Bool {
  @busy.catch_up()
  change = sooner(@calendar.next_time(), @busy.next_burst_end())
  limit = max(change else Int.max_value(), @now + 1)

  // In a tie, these go first, since they left the queue before any job in the circle did.
  renewed_end = min(@busy.next_quantum_end() else limit, limit)
  if @ends.first() is some(end) and end < renewed_end {
    @go_round(workload, renewed_end)
  } else if renewed_end < limit {
    @circle.push_back(@busy.take_expiring().preempted())
    @now = renewed_end
    @free += 1
  } else {
    @move_to(change else panic("some turn ends"))
    return false
  }

  true
}

// Runs until the next time when a job comes or goes. Returns false if none is left to.
fn Farm.run(edit self, workload: Workload) -> Bool {
  loop {
    if not @has_queue() { return @run_on(workload) }
    if @free > 0 { @switch_in(workload) } else if not @preempt(workload) { return true }
  }
}

pub fn simulate(workload: Workload, processors: Processors) -> Schedule {
  var farm = Farm(workload, processors)
  start = farm.now
  loop {
    farm.settle(workload)
    if not farm.run(workload) { break }
  }

  usage = Usage.of_farm(processors, start, farm.now, farm.switching, farm.idle)
  Schedule { outcomes: (take farm.calendar).into_outcomes(), usage }
}
