// When the turns end on processors that each start a whole new one as soon as the last is over.
// They keep their order, so any number of turns can pass in one step.
part proofs/turn_ends

import /src/common/workload { Quantum, Time }

// The first turn ends, and its processor starts another, which takes a lap.
pub spec fn after_end(ends: [Int], lap: Int) -> [Int] {
  if ends.size > 0 { ends[1..] + [ends[0] + lap] } else { ends }
}

pub spec fn after_ends(ends: [Int], lap: Int, turns: Int) -> [Int] {
  decreases max(turns, 0)
  claim result.size == ends.size

  if turns <= 0 { ends } else { after_end(after_ends(ends, lap, turns - 1), lap) }
}

pub type TurnEnds {
  pub readonly quantum: Quantum,
  pub readonly switch_cost: Time,
  phases: List<Int> = [],  // Each processor's turn in this lap ends this long after `lap_start`.
  lap_start: Int = 0,
  front: Int = 0,  // The processors before this one have ended their turns in this lap.
}
  claim 0 <= @front <= @phases.size

pub spec fn TurnEnds.whole_turn(self) -> Int { @switch_cost + @quantum }

// When the turns end, from front to back.
pub spec fn TurnEnds.times(self) -> [Int] {
  claim result.size == @size()

  times_of(@phases, @whole_turn(), @lap_start, @front)
}

pub fn TurnEnds.new(quantum: Quantum, switch_cost: Time) -> TurnEnds {
  claim result.whole_turn() == switch_cost + quantum and result.size() == 0

  TurnEnds { quantum, switch_cost }
}

pub fn TurnEnds.size(self) -> Int { @phases.size }

// This only has to fit in an Int if some job has a whole turn.
fn TurnEnds.lap(self) -> Int { @switch_cost + @quantum }

// When the turn ends that has `ahead` others ahead of it.
fn TurnEnds.end(self, ahead: Int) -> Int {
  proved require 0 <= ahead < @size()
  claim result == @times()[ahead]

  at = @front + ahead
  if at < @size() { @lap_start + @phases[at] } else { @lap_start + @phases[at - @size()] + @lap() }
}

pub fn TurnEnds.first(self) -> Int? {
  claim result == @times().first()

  if @size() > 0 { @end(0) } else { none }
}

// Adds a processor that starts to switch now.
pub fn TurnEnds.push_back(edit self, now: Int) {
  claim @whole_turn() == (old self).whole_turn()
  claim @times() == (old self).times() + [now + @whole_turn()]

  @phases.insert(@front, now - @lap_start)
  @front += 1
}

pub fn TurnEnds.pop_front(edit self) -> Int {
  proved require @size() > 0
  claim @whole_turn() == (old self).whole_turn()
  claim result == (old self).times()[0] and @times() == (old self).times()[1..]

  end = @end(0)
  if @front == @size() { (@front, @lap_start) = (0, @lap_start + @lap()) }
  _ = @phases.remove(@front)
  end
}

// Goes past the turns that end before `time`, but no more than `most`. There has to be one. Returns
// how many there were, and when the last of them ended.
pub fn TurnEnds.advance(edit self, time: Int, most: Int) -> (Int, Int) {
  spec before = (old self).times()
  spec lap = (old self).whole_turn()
  proved require @size() > 0 and before[0] < time and most >= 1
  claim @whole_turn() == lap and @times() == after_ends(before, lap, result.0)
  claim 1 <= result.0 <= most and result.1 < time
  claim result.1 == after_ends(before, lap, result.0 - 1)[0]

  laps = min((time - 1 - @end(0)) / @lap(), (most - 1) / @size())
  passed = laps * @lap()

  var in_time = 1, late = min(@size(), most - laps * @size()) + 1
  while in_time + 1 < late {
    invariant 1 <= in_time < late <= min(@size(), most - laps * @size()) + 1

    middle = (in_time + late) / 2
    if @end(middle - 1) < time - passed { in_time = middle } else { late = middle }
  }

  proof passes_turns(@phases, lap, @lap_start, @front, laps, in_time)
  last_end = @end(in_time - 1) + passed
  @lap_start += passed
  front = @front + in_time
  if front > @size() {
    (@front, @lap_start) = (front - @size(), @lap_start + @lap())
  } else {
    @front = front
  }

  (laps * @size() + in_time, last_end)
}
