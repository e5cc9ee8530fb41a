// Works out each job's row and the processor's totals from packed jobs that have been simulated.
// A simulation only has to note the waiting times and the lone turns, since the rest follows.
import ./calendar { Outcome }
import ./packed { Packed }
import ./plain { Processor, Schedule }
import ./record
import ./timeline { Findings }

pub data Results { jobs: Packed, findings: Findings }

// The outcomes of one block's jobs.
pub fn Results.outcomes(self, block: Int) -> List<Outcome> {
  words = @jobs.words[..@jobs.block_bounds[block + 1]]
  lone_turns = @findings.lone_turns
  var at = @jobs.block_bounds[block], arrival = 0, outcomes = List<Outcome>()
  var lone = lone_turns.partition_point(turns => turns.burst < at)
  outcomes.reserve(@jobs.first_jobs[block + 1] - @jobs.first_jobs[block])
  while at < words.size {
    var number = record.arrival_at(words, at, arrival), length = 0, preemptions = 0
    arrival = number.value
    loop {
      number = record.burst_at(words, number.end)
      length += number.value
      preemptions += @jobs.settings.full_quanta(number.value)
      if number.is_last { break }

      number = record.burst_at(words, number.end)
      length += number.value
    }

    at = number.end + record.slot_words
    while lone < lone_turns.size and lone_turns[lone].burst < at {
      preemptions -= lone_turns[lone].turns
      lone += 1
    }

    waiting = record.slot_at(words, number.end)
    outcomes.push(Outcome { completion: arrival + length + waiting, waiting, preemptions })
  }

  outcomes
}

// The running time comes from the simulation's clock, so it shows if a quantum was lost or
// repeated, or if time passed that was neither a turn nor idle.
pub fn Results.processor(self) -> Processor {
  claim result.running == @jobs.totals.running or @jobs.totals.jobs == 0

  totals = @jobs.totals
  if totals.jobs == 0 { return Processor { now: 0 } }

  // Every turn begins with a switch, except one that follows a lone turn.
  switches = totals.turns - @findings.lone_turns.sum(lone => lone.turns)
  switching = switches * @jobs.settings.switch_cost
  running = @findings.end - totals.earliest_arrival - @findings.idle - switching
  if running != totals.running {
    panic("the jobs ran for the sum of their computation bursts")
  }

  Processor { now: @findings.end, running, switching, idle: @findings.idle }
}

pub fn Results.schedule(self) -> Schedule {
  var outcomes = List<Outcome>()
  for block in 0..@jobs.block_count() { outcomes.append(@outcomes(block)) }
  Schedule { outcomes, processor: @processor() }
}
