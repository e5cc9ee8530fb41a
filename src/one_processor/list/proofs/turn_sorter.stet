part of turn_sorter

spec fn Joining.join(self) -> Join { Join { time: @time, order: @order, task: @task.ready() } }

spec fn joins_of(jobs: [Joining]) -> [Join] { jobs.map(job => job.join()) }

spec fn times_in(jobs: [Joining], join: Join) -> Int { jobs.count(job => job.join() == join) }

spec fn Joining.is_return(self, layout: Layout) -> Bool {
  layout.has_burst(@order) and @join() == join_for(layout, @join().event())
}

spec fn are_in_order(jobs: [Joining]) -> Bool {
  every later in 0..jobs.size {
    every sooner in 0..later { not jobs[later].is_before(jobs[sooner]) }
  }
}

// How many times a job has been taken from some events to join the queue so.
spec fn taken_from(before: [Event], after: [Event], layout: Layout, join: Join) -> Int {
  if join == join_for(layout, join.event()) {
    before.count_of(join.event()) - after.count_of(join.event())
  } else {
    0
  }
}

spec fn LastTurn.is_of(self, layout: Layout, tasks: [Ready], start: Int) -> Bool {
  0 <= @turn < tasks.size
    and not tasks[@turn].stays(layout)
    and @time == start + elapsed(layout, tasks, @turn + 1)
}

// Its job goes on to the input/output at `next`.
spec fn LastTurn.blocks(self, layout: Layout, tasks: [Ready], start: Int) -> Bool {
  @is_of(layout, tasks, start)
    and not layout.burst(tasks[@turn].burst).is_last
    and @next == layout.burst(tasks[@turn].burst).end
}

spec fn Joining.follows(self, last: LastTurn, layout: Layout, tasks: [Ready], start: Int) -> Bool {
  join_at(layout, tasks, last.turn) == @join().later_by(-start)
    and (@time <= last.time or @is_return(layout))
}

// How many of these turns lead to a job joining the queue so.
spec fn leading_to(last_turns: [LastTurn], layout: Layout, tasks: [Ready], join: Join) -> Int {
  last_turns.count(last => join_at(layout, tasks, last.turn) == join)
}

spec fn finishes_of(last_turns: [LastTurn], layout: Layout, tasks: [Ready]) -> [Done] {
  last_turns.flat_map(last => if tasks.get(last.turn) is some(task) and is_finishing(layout, task) {
    [Done { slot: layout.burst(task.burst).end, time: last.time }]
  } else {
    []
  })
}

// Whether the first `count` turns are divided into those whose jobs stay and those that end bursts.
spec fn are_turns(
  stayed: [Joining],
  ended: [LastTurn],
  layout: Layout,
  tasks: [Ready],
  start: Int,
  count: Int,
) -> Bool {
  (every job in stayed {
    any at in 0..min(count, tasks.size) { job.time == start + elapsed(layout, tasks, at + 1) }
  })
    and (every last in ended {
      last.is_of(layout, tasks, start) and last.next == tasks[last.turn].burst
    })
    and finishes_of(ended, layout, tasks) == finishes_in(layout, tasks, start, count)
    and every join: Join {
      times_in(stayed, join.later_by(start)) + leading_to(ended, layout, tasks, join)
        == joins(layout, tasks, 0, join) - joins(layout, tasks, count, join)
    }
}

proof fn adds_turn(
  stayed: [Joining],
  ended: [LastTurn],
  job: Joining,
  last: LastTurn,
  layout: Layout,
  tasks: [Ready],
  start: Int,
  turn: Int,
) {
  require 0 <= turn < tasks.size, are_turns(stayed, ended, layout, tasks, start, turn)

  spec task = tasks[turn]

  require job.time == start + elapsed(layout, tasks, turn + 1), job.order == first_turn_order + turn
  require job.task.burst == task.burst, job.task.left == task.left - layout.plan.quantum
  require last.time == job.time, last.turn == turn, last.next == task.burst

  claim if task.stays(layout) {
    are_turns(stayed + [job], ended, layout, tasks, start, turn + 1)
  } else {
    are_turns(stayed, ended + [last], layout, tasks, start, turn + 1)
  }
}

// Every turn whose job joins the queue again is in `stayed` or in `gone`.
proof fn counts_turns(
  stayed: [Joining],
  ended: [LastTurn],
  blocked: [LastTurn],
  gone: [Joining],
  layout: Layout,
  tasks: [Ready],
  start: Int,
) {
  require layout.is_valid(),
    are_in(tasks, layout),
    are_turns(stayed, ended, layout, tasks, start, tasks.size)
  require every join: Join {
    leading_to(blocked, layout, tasks, join) == leading_to(ended, layout, tasks, join)
  }

  require gone.size == blocked.size,
    every at, last in blocked {
      last.blocks(layout, tasks, start) and gone[at].follows(last, layout, tasks, start)
    }

  spec end = start + elapsed(layout, tasks, tasks.size)
  claim every job in gone { job.time <= end or job.is_return(layout) }
  claim every join: Join { join.time <= end or times_in(stayed, join) == 0 }
  claim every join: Join {
    times_in(stayed, join) + times_in(gone, join) == joins(layout, tasks, 0, join.later_by(-start))
  } by {
    prove join.later_by(-start).later_by(start) == join
    prove every count in 0..gone.size + 1 {
      times_in(gone[..count], join)
        == leading_to(blocked[..count], layout, tasks, join.later_by(-start))
    }
  }

  joining.time_passes(layout, tasks)
}

proof fn splits_by_time(jobs: [Joining], end: Int) {
  claim every join: Join {
    times_in(jobs.filter(job => job.time <= end), join)
        == (if join.time <= end { times_in(jobs, join) } else { 0 })
      and times_in(jobs.filter(job => job.time > end), join)
        == if join.time > end { times_in(jobs, join) } else { 0 }
  }
}

proof fn counts_returns(jobs: [Joining], layout: Layout, join: Join) {
  require every job in jobs { job.is_return(layout) }
  claim join == join_for(layout, join.event()) or times_in(jobs, join) == 0
}

proof fn keeps_counts(sorted: [Joining], jobs: [Joining]) {
  require is_permutation(sorted, jobs), are_in_order(sorted)
  claim every join: Join { joins_of(sorted).count_of(join) == times_in(jobs, join) }
  claim joining.are_in_order(joins_of(sorted))
}

// Sorting by buckets.

spec fn bucket_of(time: Int, shift: Int) -> Int {
  if 0 <= shift < 64 { time >> shift } else { 0 }
}

proof fn keeps_order(time: Int, later: Int, shift: Int) {
  require time <= later
  claim bucket_of(time, shift) <= bucket_of(later, shift)
}

// How many jobs are in earlier buckets.
spec fn below(buckets: [Int], bucket: Int) -> Int { buckets.count(each => each < bucket) }

proof fn counts_below(buckets: [Int]) {
  require every bucket in buckets { bucket >= 0 }
  claim below(buckets, 0) == 0
  claim every bucket in 0..max_buckets + 1 {
    below(buckets, bucket + 1) == below(buckets, bucket) + buckets.count_of(bucket)
  }

  claim every later in 0..max_buckets + 2 {
    every sooner in 0..later { below(buckets, sooner) <= below(buckets, later) }
  }
}
