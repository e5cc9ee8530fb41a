// A finished schedule, which every simulation gives, and what it means for one to be right.
import /src/rules/farm_rules { State }
import /src/rules/rules { Plan, Progress }

pub data Schedule { outcomes: List<Outcome>, usage: Usage }

// One job's row in the table.
pub data Outcome { completion: Int, waiting: Int, preemptions: Int }

pub type Processors = Int where 1 <= it <= 4096

// How the processors spent their time. The last three are totals over all of them. The file's limit
// bounds all but the idle time.
pub data Usage {
  processors: Processors,
  start: Int,
  end: Int,
  running: Int = 0,
  switching: Int = 0,
  idle: i128 = 0,
}

// The processors ran for whatever time they didn't switch or idle.
pub fn Usage.of_farm(
  processors: Processors,
  start: Int,
  end: Int,
  switching: Int,
  idle: i128,
) -> Usage {
  var usage = Usage { processors, start, end, switching, idle }
  usage.running = Int(usage.capacity() - idle - switching)
  usage
}

// The time that all the processors had between them.
pub fn Usage.capacity(self) -> i128 { i128(@end - @start) * @processors }

pub spec fn Outcome.matches(self, job: Progress) -> Bool {
  @completion == job.since and @waiting == job.waiting and @preemptions == job.preemptions
}

// Whether these are the completion times, waiting times and preemptions that the rules give to the
// plan's jobs, starting at `first`.
pub spec fn follow_rules(outcomes: [Outcome], plan: Plan, first: Int) -> Bool {
  0 <= first <= plan.end().jobs.size - outcomes.size
    and every at, job in outcomes { job.matches(plan.end().jobs[first + at]) }
}

// Whether its times are those that the rules for one processor end with.
pub spec fn Usage.follows_rules(self, plan: Plan) -> Bool {
  end = plan.end()
  @processors == 1
    and @start == plan.start().now
    and @end == end.now
    and @running == end.running
    and @switching == end.switching
    and @idle == end.idle
    and @running + @switching + @idle == @end - @start
}

// Whether every number in it is the one that the rules for one processor end with.
pub spec fn Schedule.follows_rules(self, plan: Plan) -> Bool {
  @outcomes.size == plan.jobs.size
    and follow_rules(@outcomes, plan, 0)
    and @usage.follows_rules(plan)
}

pub spec fn Schedule.matches(self, plan: Plan, end: State) -> Bool {
  @outcomes.size == end.jobs.size
    and (every at, job in @outcomes { job.matches(end.jobs[at]) })
    and @usage.start == plan.start().now
    and @usage.end == end.now
    and @usage.running == end.running
    and @usage.switching == end.switching
    and @usage.idle == end.idle
}

// Whether every number in it is the one that the rules for several processors end with.
pub spec fn Schedule.follows_farm_rules(self, plan: Plan, processors: Int) -> Bool {
  opaque

  @usage.processors == processors and any end: State {
    end.is_reached(plan, processors) and end.is_over() and @matches(plan, end)
  }
}

pub proof fn has_one_schedule(plan: Plan, processors: Int, one: Schedule, other: Schedule) {
  require one.follows_farm_rules(plan, processors), other.follows_farm_rules(plan, processors)
  claim one == other

  prove every first: State {
    every second: State {
      if first.is_reached(plan, processors)
          and first.is_over()
          and second.is_reached(plan, processors)
          and second.is_over() {
        first == second
      }
    }
  } by {
    farm_rules.has_one_end(plan, processors, first, second)
  }
}
