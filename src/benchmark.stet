// Times the two simulations against each other.
import cores
import extra/timing
import ./batched
import ./plain
import ./workload { Workload }

// At most this many, because each round runs the plain simulation, which may take minutes.
const rounds = 10

pub fn compare(workload: Workload) -> Text {
  core_count = cores.count()
  inputs = timing.inputs_with_size([workload], "jobs", input => input.jobs.size)
  report = timing.run(timing.Options { rounds }, (edit bench) => {
    bench.time("plain", inputs, input => plain.simulate(input))
    bench.time("batched", inputs, input => batched.simulate(input, core_count))
  })

  report.comparison_text("plain")
}
