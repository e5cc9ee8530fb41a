// Round-robin scheduling on several processors, one quantum at a time. It follows farm_rules.stet
// step by step.
import ./busy { Busy, Turn, sooner }
import ./calendar { Calendar, Outcome, Task }
import ./farm_rules
import ./usage { Processors, Usage }
import ./workload { Workload }

pub data Schedule { outcomes: List<Outcome>, usage: Usage }

pub fn simulate(workload: Workload, processors: Processors) -> Schedule {
  var calendar = Calendar(workload), ready = Deque<Task>(), busy = Busy(workload.quantum)
  start = calendar.next_time() else 0
  var usage = Usage { processors, start, end: start }
  var free: Int = processors, ranks = 0, is_settled = false
  loop {
    now = usage.end
    if not is_settled {
      if calendar.next_time() == now {
        ready.push_back(calendar.take_due(workload))
      } else if busy.next_burst_end() == now {
        calendar.put_away(workload, busy.take_ending(), now)
        free += 1
      } else {
        is_settled = true
      }
    } else if free > 0 and ready.pop_front() is some(task) {
      turn = Turn(task, now + workload.switch_cost, workload.quantum, ranks)
      busy.add(turn)
      free -= 1
      ranks += Int(not turn.is_last())
      usage.switching += workload.switch_cost
      usage.running += task.left - turn.task.left
    } else if busy.next_quantum_end() == now {
      turn = busy.take_expiring()
      if ready.is_empty() {
        renewed = Turn(turn.task, now, workload.quantum, turn.rank)
        busy.add(renewed)
        usage.running += renewed.end - now
      } else {
        ready.push_back(turn.preempted())
        free += 1
      }
    } else {
      next = sooner(sooner(calendar.next_time(), busy.next_burst_end()), busy.next_quantum_end())
      usage.end = next else break
      usage.idle += i128(free) * (usage.end - now)
      is_settled = false
    }
  }

  Schedule { outcomes: calendar.into_outcomes(), usage }
}
