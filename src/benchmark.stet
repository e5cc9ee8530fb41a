// Times the two simulations against each other.
import cores
import extra/timing
import ./batched
import ./farm_batched
import ./farm_plain
import ./plain
import ./usage { Processors }
import ./workload { Workload }

// At most this many, because each round runs the plain simulation, which may take minutes.
const rounds = 10

fn time_both<R: Owned + Equal>(
  workload: Workload,
  step: fn(Workload) -> R,
  batch: fn(Workload) -> R,
) -> Text {
  inputs = timing.inputs_with_size([workload], "jobs", input => input.jobs.size)
  report = timing.run(timing.Options { rounds }, (edit bench) => {
    bench.time("plain", inputs, step)
    bench.time("batched", inputs, batch)
  })

  report.comparison_text("plain")
}

pub fn compare(workload: Workload, processors: Processors) -> Text {
  if processors == 1 {
    core_count = cores.count()
    time_both(
      workload,
      input => plain.simulate(input),
      input => batched.simulate(input, core_count),
    )
  } else {
    time_both(
      workload,
      input => farm_plain.simulate(input, processors),
      input => farm_batched.simulate(input, processors),
    )
  }
}
