// The option --time.
import server/scenarios { CommandResult, run_command }
import ./command { with_tool }

test "--time has a row for each simulation, and none for the jobs" with scenarios {
  with_tool(() => {
    result = run_command("--time desk.jobs")
    expect result.exit_code == 0

    // A note follows the rows, since the simulated clock stands still. test/ has real timings.
    expect result.stdout.lines()[1..3].map(line => line.cut(' ').0) == ["plain", "batched"]
    expect run_command("--time --plain desk.jobs") == CommandResult {
      exit_code: 2,
      stderr: "rrbatch: --time runs both simulations, so it can't go with --plain (see --help)\n",
    }
  })
}

test "--time has a row for each simulation of a farm" with scenarios {
  with_tool(() => {
    result = run_command("--time --processors 2 desk.jobs")
    expect result.exit_code == 0
    expect result.stdout.lines()[1..3].map(line => line.cut(' ').0) == ["plain", "batched"]
  })
}

test "--stats can't go with --time, whatever else is given" with scenarios {
  flag = each("", "--plain ", "--processors 2 ")
  with_tool(() => {
    expect run_command("{flag}--stats --time desk.jobs") == CommandResult {
      exit_code: 2,
      stderr: "rrbatch: --time prints no schedule, so it can't go with --stats (see --help)\n",
    }
  })
}
