part of busy

spec fn stands_for(turn: Turn, jobs: [Held?], time: Int, quantum: Int) -> Bool {
  turn.task.job < jobs.size
    and turn.task.left > 0
    and (jobs[turn.task.job] == turn.held()
      or jobs[turn.task.job] == turn.held().renewed_before(time, quantum))
}

spec fn are_heaps(expiring: Heap<Turn>, renewed: Heap<Turn>) -> Bool {
  is_heap(expiring.items(), quantum_ends_first) and is_heap(renewed.items(), burst_ends_first)
}

spec fn without(jobs: [Held?], turns: [Turn]) -> [Held?] {
  range_list(0, jobs.size).map(job => if count_of(turns, job) > 0 { none } else { jobs[job] })
}

proof fn renews_at_once(turn: farm_rules.Turn, time: Int, quantum: Int, quanta: Int) {
  require quantum >= 1, turn.rest >= 0, quanta >= 0
  require (quanta - 1) * quantum < time - turn.end <= quanta * quantum
  decreases quanta

  spec run = min(turn.rest, quanta * quantum)
  claim turn.renewed_before(time, quantum)
    == farm_rules.Turn { ..turn, end: turn.end + run, rest: turn.rest - run }

  if quanta > 0 and turn.rest > quantum {
    renews_at_once(turn.renewed(quantum), time, quantum, quanta - 1)
  }
}

// Each job that's held has a turn in one of the heaps.
proof fn has_each_job(busy: Busy, job: Int) {
  require 0 <= job < busy.jobs.size, busy.jobs[job] is not none
  claim (any turn in busy.ending.items() { turn.task.job == job })
    or (any turn in busy.expiring.items() { turn.task.job == job })
    or any turn in busy.renewed.items() { turn.task.job == job }
}

// Whether the two lists have the turns of `expiring` and `renewed` between them.
spec fn is_regrouped(busy: Busy, expiring: [Turn], renewed: [Turn]) -> Bool {
  is_permutation(renewed + expiring, busy.renewed.items() + busy.expiring.items())
}

proof fn keeps_jobs(busy: Busy, expiring: [Turn], renewed: [Turn]) {
  require is_regrouped(busy, expiring, renewed)
  claim every job, held in busy.jobs {
    count_of(busy.ending.items(), job) + count_of(expiring, job) + count_of(renewed, job)
      == Int(held is not none)
  }

  claim every turn in renewed {
    stands_for(turn, busy.jobs, busy.renewed_before, busy.quantum)
  }
}

proof fn ends_no_burst_before(busy: Busy, expiring: [Turn], renewed: [Turn], time: Int) {
  require is_regrouped(busy, expiring, renewed)
  require every turn in busy.ending.items() + renewed + expiring {
    time <= turn.held().turn.burst_end()
  }

  claim every job, each in busy.jobs {
    if each is some(held) { time <= held.turn.burst_end() }
  } by {
    if each is not none { has_each_job(busy, job) }
  }
}

// Renewing the quanta before `time` leaves the jobs that aren't in `renewed` as they are.
proof fn renews_only_moved(busy: Busy, expiring: [Turn], renewed: [Turn], time: Int) {
  require busy.renewed_before <= time
  require every turn in expiring { busy.expiring.items().has(turn) and turn.end >= time }
  require every turn in renewed {
    stands_for(turn, busy.jobs, busy.renewed_before, busy.quantum)
  }

  spec jobs = renewed_before(busy.jobs, time, busy.quantum)
  claim every turn in busy.ending.items() { jobs[turn.task.job] == turn.held() }
  claim every turn in expiring { jobs[turn.task.job] == turn.held() }
  claim every turn in renewed {
    jobs[turn.task.job] == turn.held().renewed_before(time, busy.quantum)
  } by {
    farm_rules.renews_in_stages(turn.held().turn, busy.renewed_before, time, busy.quantum)
  }
}

// No last turn that it holds ends before the first burst that it gives.
proof fn has_first_ending(busy: Busy) {
  claim if busy.first_ending() is some(first) {
    first.task.job < busy.jobs.size
      and busy.jobs[first.task.job] is some(held)
      and held.burst == first.task.burst
      and held.preemptions == first.task.preemptions
      and busy.burst_end() == held.turn.burst_end()
      and (held.turn.rest == 0
        or (held.turn.rest > 0 and busy.is_behind() and held.turn.end >= busy.renewed_before))
  }

  claim every job, each in busy.jobs {
    if each is some(held) and held.turn.rest == 0 {
      busy.first_ending() is some(first)
        and busy.burst_end() is some(end)
        and (end < held.turn.end or (end == held.turn.end and first.task.job <= job))
    }
  } by {
    if each is not none { has_each_job(busy, job) }
  }
}

// The burst that ends first is the one that the rules end next.
pub proof fn finds_first_ending(busy: Busy, workload: Workload, state: State, first_rank: Int) {
  require busy.matches(workload, state, first_rank)
  require state.turns.size == workload.jobs.size, state.jobs.size == workload.jobs.size
  require every each in state.turns {
    if each is some(turn) { turn.end >= state.now }
  }

  require not busy.is_behind() or state.now <= busy.renewed_before
  claim busy.is_behind() or busy.burst_end() == state.next_end(:burst)
  claim (busy.burst_end() == state.now) == (state.next_end(:burst) == state.now)
  claim if busy.burst_end() == state.now and busy.first_ending() is some(turn) {
    first_to_end(state.turns, :burst) == turn.task.job
      and busy.jobs[turn.task.job] is some(held)
      and held.burst == turn.task.burst
      and held.preemptions == turn.task.preemptions
  }

  has_first_ending(busy)

  if busy.first_ending() is some(first) and busy.jobs[first.task.job] is some(held) {
    prove state.turns[first.task.job] == held.turn and held.turn.end >= state.now
  }
}

// No quantum that it holds ends before the first that it gives.
pub proof fn finds_first_expiring(busy: Busy) {
  require not busy.is_behind()
  claim if busy.first_expiring() is some(first) {
    first.task.left > 0
      and first.task.job < busy.jobs.size
      and busy.jobs[first.task.job] == first.held()
  }

  claim every job, each in busy.jobs {
    if each is some(held) and held.turn.rest != 0 {
      busy.first_expiring() is some(first)
        and (first.held().turn.is_before(held.turn)
          or (first.task.job <= job and not held.turn.is_before(first.held().turn)))
    }
  }
}

// The rules end that quantum next, unless one that it doesn't hold ends sooner.
pub proof fn finds_next_quantum(busy: Busy, workload: Workload, state: State, first_rank: Int) {
  require busy.matches(workload, state, first_rank), not busy.is_behind()
  require state.turns.size == workload.jobs.size, state.jobs.size == workload.jobs.size
  require every each in state.turns {
    if each is some(turn) and turn.rest != 0 and turn.rank >= first_rank {
      busy.first_expiring() is some(first) and first.end <= turn.end
    }
  }

  claim if busy.first_expiring() is some(first) {
    first_to_end(state.turns, :quantum) == first.task.job
      and state.next_end(:quantum) == first.end
      and first.task.left > 0
      and held_in(workload, state, first.task.job, first_rank) == first.held()
  } else {
    first_to_end(state.turns, :quantum) is none
  }

  finds_first_expiring(busy)
}
