// Times the two simulations against each other.
import cores
import extra/timing
import ./common/schedule { Processors }
import ./common/workload { Workload }
import ./farm/farm_batched
import ./farm/farm_plain
import ./one_processor/batched
import ./one_processor/plain

// A simulation whose first run takes longer than this isn't repeated.
const max_quick_nanos = 1_000_000_000

// A quicker one gets at most this many.
const rounds = 10

// The schedule, and how many nanoseconds it took. `timing.run` would warm up with another run.
fn run_once<R: Owned>(workload: Workload, simulate: fn(Workload) -> R) -> (R, Int) {
  start = FineClock.nanos()
  schedule = simulate(workload)
  (schedule, FineClock.nanos() - start)
}

fn one_round(name: Str, nanos: Int, workload: Workload) -> timing.Case {
  jobs = F64(workload.jobs.size)
  timing.Case { name, samples_ns: [F64(nanos)], mean_input_size: jobs, unit: "jobs" }
}

// With a single round, `timing` calls any ratio "not clear", however large it is.
fn report_of(stepping: timing.Case, batching: timing.Case) -> Text {
  report = timing.Report { cases: [stepping, batching] }.comparison_text(stepping.name)
  if min(stepping.samples_ns.size, batching.samples_ns.size) > 1 { return report }

  unclear = batching.compare(stepping)
  :inconclusive(ratio) = unclear else return report
  measured: timing.Comparison = if ratio >= 1.0 { :faster(ratio) } else { :slower(ratio) }
  report.replace("{unclear}", "{measured}")
}

fn time_both<R: Owned + Equal>(
  workload: Workload,
  step: fn(Workload) -> R,
  batch: fn(Workload) -> R,
) -> Text {
  (plain_schedule, plain_nanos) = run_once(workload, step)
  (batched_schedule, batched_nanos) = run_once(workload, batch)

  // If the schedules weren't used, the compiler could leave out the work that was timed.
  if plain_schedule != batched_schedule { panic("both simulations give the same schedule") }

  inputs = timing.inputs_with_size([workload], "jobs", input => input.jobs.size)
  repeated = timing.run(timing.Options { rounds }, (edit bench) => {
    if plain_nanos <= max_quick_nanos { bench.time("plain", inputs, step) }
    if batched_nanos <= max_quick_nanos { bench.time("batched", inputs, batch) }
  })

  report_of(
    repeated.get("plain") else one_round("plain", plain_nanos, workload),
    repeated.get("batched") else one_round("batched", batched_nanos, workload),
  )
}

pub fn compare(workload: Workload, processors: Processors) -> Text {
  if processors == 1 {
    core_count = cores.count()
    time_both(
      workload,
      input => plain.simulate(input),
      input => batched.simulate(input, core_count),
    )
  } else {
    time_both(
      workload,
      input => farm_plain.simulate(input, processors),
      input => farm_batched.simulate(input, processors),
    )
  }
}
