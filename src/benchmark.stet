// Times the two simulations against each other.
import cores
import extra/timing
import ./batched
import ./farm_batched
import ./farm_plain
import ./plain
import ./usage { Processors }
import ./workload { Workload }

// At most this many, because each round runs the plain simulation, which may take minutes.
const rounds = 10

pub fn compare(workload: Workload, processors: Processors) -> Text {
  core_count = cores.count()
  inputs = timing.inputs_with_size([workload], "jobs", input => input.jobs.size)
  report = timing.run(timing.Options { rounds }, (edit bench) => {
    if processors == 1 {
      bench.time("plain", inputs, input => plain.simulate(input))
      bench.time("batched", inputs, input => batched.simulate(input, core_count))
    } else {
      bench.time("plain", inputs, input => farm_plain.simulate(input, processors))
      bench.time("batched", inputs, input => farm_batched.simulate(input, processors))
    }
  })

  report.comparison_text("plain")
}
