// When the turns end on processors that each start a whole new one as soon as the last is over.
// They keep their order, so any number of turns can pass in one step.
import ./workload { Quantum, Time }

pub type TurnEnds {
  pub readonly quantum: Quantum,
  pub readonly switch_cost: Time,
  phases: List<Int> = [],  // Each processor's turn in this lap ends this long after `lap_start`.
  lap_start: Int = 0,
  front: Int = 0,  // The processors before this one have ended their turns in this lap.
}

pub fn TurnEnds.new(quantum: Quantum, switch_cost: Time) -> TurnEnds {
  TurnEnds { quantum, switch_cost }
}

pub fn TurnEnds.size(self) -> Int { @phases.size }

// This only has to fit in an Int if some job has a whole turn.
fn TurnEnds.lap(self) -> Int { @switch_cost + @quantum }

// When the turn ends that has `ahead` others ahead of it.
fn TurnEnds.end(self, ahead: Int) -> Int {
  at = @front + ahead
  if at < @size() { @lap_start + @phases[at] } else { @lap_start + @phases[at - @size()] + @lap() }
}

pub fn TurnEnds.first(self) -> Int? {
  if @size() > 0 { @end(0) } else { none }
}

// Adds a processor that starts to switch now.
pub fn TurnEnds.push_back(edit self, now: Int) {
  @phases.insert(@front, now - @lap_start)
  @front += 1
}

pub fn TurnEnds.pop_front(edit self) -> Int {
  end = @end(0)
  if @front == @size() { (@front, @lap_start) = (0, @lap_start + @lap()) }
  _ = @phases.remove(@front)
  end
}

// Goes past the turns that end before `time`, but no more than `most`. There has to be one. Returns
// how many there were, and when the last of them ended.
pub fn TurnEnds.advance(edit self, time: Int, most: Int) -> (Int, Int) {
  laps = min((time - 1 - @end(0)) / @lap(), (most - 1) / @size())
  passed = laps * @lap()
  var in_time = 1, late = min(@size(), most - laps * @size()) + 1
  while in_time + 1 < late {
    middle = (in_time + late) / 2
    if @end(middle - 1) < time - passed { in_time = middle } else { late = middle }
  }

  last_end = @end(in_time - 1) + passed
  @lap_start += passed
  @front += in_time
  if @front > @size() {
    (@front, @lap_start) = (@front - @size(), @lap_start + @lap())
  }

  (laps * @size() + in_time, last_end)
}
