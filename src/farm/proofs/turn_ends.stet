part of turn_ends

spec fn time_at(phases: [Int], lap: Int, lap_start: Int, at: Int) -> Int {
  if 0 <= at < phases.size { return lap_start + phases[at] }
  if 0 <= at - phases.size < phases.size { lap_start + phases[at - phases.size] + lap } else { 0 }
}

spec fn times_of(phases: [Int], lap: Int, lap_start: Int, front: Int) -> [Int] {
  range_list(0, phases.size).map(ahead => time_at(phases, lap, lap_start, front + ahead))
}

proof fn goes_round(phases: [Int], lap: Int, lap_start: Int, front: Int, laps: Int, place: Int) {
  require 0 <= front <= phases.size, 0 <= place <= phases.size, laps >= 0
  require phases.size > 0, laps > 0 or place >= front
  decreases (laps, place)
  claim after_ends(times_of(phases, lap, lap_start, front), lap, laps * phases.size + place - front)
    == times_of(phases, lap, lap_start + laps * lap, place)

  if laps > 0 and place == 0 {
    goes_round(phases, lap, lap_start, front, laps - 1, phases.size)
  } else if laps > 0 or place > front {
    goes_round(phases, lap, lap_start, front, laps, place - 1)
  }
}

// The times after some whole laps, and then `turns` more.
proof fn passes_turns(phases: [Int], lap: Int, lap_start: Int, front: Int, laps: Int, turns: Int) {
  require 0 <= front <= phases.size, laps >= 0, 1 <= turns <= phases.size

  spec before = times_of(phases, lap, lap_start, front)
  spec later = lap_start + laps * lap
  claim after_ends(before, lap, laps * phases.size + turns)
    == if front + turns > phases.size {
      times_of(phases, lap, later + lap, front + turns - phases.size)
    } else {
      times_of(phases, lap, later, front + turns)
    }

  claim after_ends(before, lap, laps * phases.size + turns - 1)[0] == before[turns - 1] + laps * lap

  if front + turns > phases.size {
    goes_round(phases, lap, lap_start, front, laps + 1, front + turns - phases.size)
    goes_round(phases, lap, lap_start, front, laps + 1, front + turns - phases.size - 1)
  } else {
    goes_round(phases, lap, lap_start, front, laps, front + turns)
  }
}
