import ./common/samples { workload_of }

// Each reading takes a nanosecond, since nothing is repeated on a clock that stands still.
shared type TickingClock { now: Int = 0 }

TickingClock is FineClock {
  fn nanos(edit self) -> Int {
    @now += 1
    @now
  }
}

fn TickingClock.pass(edit self, time: Duration) { @now += 1000 * time.micros() }

with FineClock = TickingClock {}

data Trial { rows: List<Text>, runs: [Int; 2] }

fn run_for(time: Duration, edit runs: Int) -> Bool {
  FineClock.pass(time)
  runs += 1
  true
}

// Times two stand-ins for the simulations, which take that long on the test's clock.
fn trial_of(plain_time: Duration, batched_time: Duration) -> Trial {
  var plain_runs = 0, batched_runs = 0
  report = time_both(
    workload_of(4, 1, [(0, [5])]),
    _ => run_for(plain_time, edit plain_runs),
    _ => run_for(batched_time, edit batched_runs),
  )

  Trial { rows: report.lines()[1..].map(row => "{row}"), runs: [plain_runs, batched_runs] }
}

test "a simulation is run just once if that takes over a second, and is otherwise repeated" {
  times = [each(20ms, 999ms, 1001ms, 50s), each(20ms, 999ms, 1001ms, 50s)]
  trial = trial_of(times[0], times[1])
  expect trial.rows.map(row => row.cut(' ').0) == ["plain", "batched"]
  for at, time in times {
    printed_rounds = trial.rows[at].words().list()[6].to_int() else 0
    if time > 1s {
      expect trial.runs[at] == 1 and printed_rounds == 1
    } else {
      expect 6 <= printed_rounds <= trial.runs[at]
    }
  }
}

test "the report has both times and their ratio, whichever is run just once" {
  (plain_time, batched_time, printed_times, ratio) = each(
    (8s, 20ms, ["8.00 s", "20.0 ms"], "400.00x faster"),
    (500ms, 2s, ["500 ms", "2.00 s"], "4.00x slower"),
    (3s, 2s, ["3.00 s", "2.00 s"], "1.50x faster"),
    (600ms, 200ms, ["600 ms", "200 ms"], "3.00x faster"),
  )

  rows = trial_of(plain_time, batched_time).rows
  for at, printed in printed_times { expect rows[at].words().list()[1..3].join(" ") == printed }
  expect rows[1].ends_with("jobs/s  {ratio}")
}
