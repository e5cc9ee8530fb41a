// Workloads for the tests of other modules.
import random
import ./workload { Quantum, Time, Workload }

// Each job is its arrival time and its bursts.
pub fn workload_of(quantum: Quantum, switch_cost: Time, jobs: [(Time, List<Time>)]) -> Workload {
  var workload = Workload(quantum, switch_cost)
  for (arrival, bursts) in jobs { workload.add(arrival, bursts) }
  workload
}

// The scales vary with the seed, so some workloads are crowded, some sparse and some full of ties.
pub fn random_workload(seed: u64, job_count: Size) -> Workload {
  var rng = random.new(seed)
  arrivals = [1, 10, 100, 1000][rng.below(4)]
  longest = [[3, 12, 60][rng.below(3)], [2, 10, 200][rng.below(3)]]  // computation, input/output
  var workload = Workload(1 + rng.below(5), rng.below(3))
  for _ in 0..job_count {
    var bursts = List<Time>()
    for at in 0..1 + 2 * rng.below(3) { bursts.push(rng.below(longest[at % 2])) }
    workload.add(rng.below(arrivals), bursts)
  }

  workload
}
