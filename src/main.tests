// These tests run the real main on a simulated machine.
import random
import server/scenarios { CommandResult, run_command, start_command, write_file }
import ./round_model
import ./samples { random_workload }

const desk: [u8] = embed "../examples/desk.jobs"

fn with_tool(scene: fn()) {
  scenarios.run(main, autostart: false, files: [("desk.jobs", desk.utf8_lossy())], scene)
}

// The turns end at 5 (compile), 8 (editor), 13 (backup), 18 (compile), 23 (backup), 26 (editor),
// 31 (compile), 33 (backup), 38 (compile), 43 (backup), 48 (compile), 51 (backup), 56 (compile)
// and 58 (editor).
const desk_report = """
  job      completion  waiting  preemptions
  compile          56       32            5
  editor           58       12            0
  backup           51       28            3

  jobs        3
  elapsed     58 (from 0 to 58)
  running     44 (75.9%)
  switching   14 (24.1%)
  idle        0 (0.0%)
  throughput  0.05172 jobs per unit of time

  """

test "the README's example, worked out by hand" with scenarios {
  with_tool(() => {
    expect run_command("desk.jobs") == CommandResult { stdout: desk_report }
    expect run_command("--plain desk.jobs") == CommandResult { stdout: desk_report }
  })
}

test "columns grow to fit, and the summary starts at the first arrival" with scenarios {
  input = "quantum 5\nswitch 0\né 100000000030 10\n{"n".repeat(42)} 100000000000 10\n"
  expected = """
    job                                         completion  waiting  preemptions
    é                                         100000000040        0            0
    nnnnnnnnnnnnnnnnnnnnnnnnnnnnnnnnnnnnnnnnnn  100000000010        0            0

    jobs        2
    elapsed     40 (from 100000000000 to 100000000040)
    running     20 (50.0%)
    switching   0 (0.0%)
    idle        20 (50.0%)
    throughput  0.05000 jobs per unit of time

    """
  with_tool(() => {
    expect run_command("-", input: input) == CommandResult { stdout: expected }
  })
}

test "a file with no jobs has no throughput" with scenarios {
  expected = """
    job  completion  waiting  preemptions

    jobs        0
    elapsed     0 (from 0 to 0)
    running     0
    switching   0
    idle        0
    throughput  none, since no time passed

    """
  with_tool(() => {
    expect run_command("-", input: "quantum 1\r\nswitch 0") == CommandResult { stdout: expected }
  })
}

test "each mistake has its message and its exit code" with scenarios {
  with_tool(() => {
    expect run_command("-", input: "quantum 4\nswitch 0\n\na 0 5\nb 0 5 1\n") == CommandResult {
      exit_code: 1,
      stderr: "rrbatch: line 5: expected NAME ARRIVAL CPU, and then any number of pairs IO CPU\n",
    }

    expect run_command("-", input: "quantum 4\n") == CommandResult {
      exit_code: 1,
      stderr: "rrbatch: end of file: expected a line `switch N` before any jobs\n",
    }

    expect run_command("x")
      == CommandResult { exit_code: 2, stderr: "rrbatch: \"x\": no such file or folder\n" }
    expect run_command("").exit_code == 2
  })
}

test "lost output is reported" with scenarios {
  with_tool(() => {
    process = start_command("desk.jobs")
    process.close_output()
    expect process.wait_for_exit(1m) == 3
  })
}

test "--time has a row for each simulation, and none for the jobs" with scenarios {
  with_tool(() => {
    result = run_command("--time desk.jobs")
    expect result.exit_code == 0

    // A note follows the rows, since the simulated clock stands still. test/ has real timings.
    expect result.stdout.lines()[1..3].map(line => line.cut(' ').0) == ["plain", "batched"]
    expect run_command("--time --plain desk.jobs") == CommandResult {
      exit_code: 2,
      stderr: "rrbatch: --time runs both simulations, so it can't go with --plain (see --help)\n",
    }
  })
}

test "every column grows to fit the largest numbers" with scenarios {
  input = "quantum 1\nswitch 0\na 0 2000000000000000000\nb 0 2000000000000000000\nc 0 1\n"
  expected = [
    "job           completion              waiting          preemptions",
    "a    4000000000000000000  2000000000000000000  1999999999999999999",
    "b    4000000000000000001  2000000000000000001  1999999999999999999",
    "c                      3                    2                    0",
  ]

  with_tool(() => {
    expect run_command("-", input: input).stdout.lines()[..4] == expected
  })
}

// The table, laid out in the obvious way. Every job is named j.
fn table_of(text: Str) -> Text {
  outcomes = round_model.simulate(plain_parser.parse(text).workload).outcomes
  var rows: List<List<Text>> = [["completion", "waiting", "preemptions"]]
  for job in outcomes {
    rows.push(["{job.completion}", "{job.waiting}", "{job.preemptions}"])
  }

  widths = List.filled_by(3, column => rows.map(row => row[column].size).max() else 0)
  var lines = ""
  for at, row in rows {
    lines.add(if at == 0 { "job" } else { "j  " })
    for column, cell in row { lines.add("  {cell.pad_start(widths[column])}") }
    lines.add("\n")
  }

  lines
}

// A long comment puts each group in a block of its own, and a group that comes long after the one
// before is simulated by itself.
test "every number is printed whole, whichever block has the widest" (seed: u64) with scenarios {
  var rng = random.new(seed), arrival = 0
  var input = "quantum {Int(10).pow(rng.below(6))}\nswitch {rng.below(3)}\n"
  for _ in 0..3 {
    longest = Int(10).pow(rng.below(17))
    for _ in 0..1 + rng.below(3) { input.add("j {arrival} {rng.below(longest)}\n") }
    input.add("#{" ".repeat(256 * 1024)}\n")
    arrival += [0, 20 * longest][rng.below(2)]
  }

  with_tool(() => {
    expect run_command("-", input: input).stdout.cut_text("\njobs ").0 == table_of(input)
  })
}

test "--plain prints the same as batching, though it has its own parser" (seed: u64)
    with scenarios {
  workload = random_workload(seed, 12)
  var input = "switch {workload.switch_cost}\nquantum {workload.quantum}\n"
  for at, job in workload.jobs {
    bursts = workload.bursts_of(job).map(burst => "{burst}").join(" ")
    input.add("{["job", "tâche"][at % 2]}{at} {job.arrival} {bursts}\n")
  }

  with_tool(() => {
    result = run_command("-", input: input)
    expect result.exit_code == 0 and result.stdout.lines().size == 20
    expect run_command("--plain -", input: input) == result
  })
}

test "a mistake on a late line is refused in every mode, and nothing is printed" with scenarios {
  mistake = each("b 0 5 1", "b 0 x", "quantum 4", "b\u{7} 0 5", "b 9000000000000000000 1")
  input = "quantum 4\nswitch 0\n{"a 0 5\n".repeat(50)}{mistake}\nc 0 5\n"
  with_tool(() => {
    result = run_command("-", input: input)
    expect result.exit_code == 1 and result.stdout == ""
    expect result.stderr.starts_with("rrbatch: line 53: ")
    expect run_command("--plain -", input: input) == result
    expect run_command("--time -", input: input) == result
  })
}

const settings = "quantum 4\nswitch 1\n"

fn expect_in_every_mode(input: Str, expected: CommandResult) {
  write_file("farm.jobs", input)
  for flag in ["", "--plain "] + if expected.exit_code == 0 { [] } else { ["--time "] } {
    expect run_command("{flag}farm.jobs") == expected
    expect run_command("{flag}-", input: input) == expected
  }
}

test "a stray carriage return is refused at its line" with scenarios {
  (input, line) = each(
    ("{settings}a 0 5 # first\rb 1 3\nc 2 2\n", 3),
    ("{settings}# name arrival cpu\ra 0 5\rb 1 3\r", 3),
    ("{settings}101 0 5\r102 1 3\r103 2 2\r", 3),
    ("# desk\rquantum 4\rswitch 1\ra 0 5\rb 1 3\r", 1),
    ("{settings}a 0 5\r\nb 1 x\rc 2 2\n", 4),
    ("quantum 4\nswitch\r1\n", 2),
    ("{settings}a 0 5\n\rb 1 3\n", 4),
    ("{settings}a 0 5\r \n", 3),
  )

  message = "stray carriage return: a line has to end with a line feed (LF) or with CR LF"
  stderr = "rrbatch: line {line}: {message}\n"
  with_tool(() => expect_in_every_mode(input, CommandResult { exit_code: 1, stderr }))
}

test "an earlier mistake is reported, and not a later stray carriage return" with scenarios {
  input = "{settings}a 0 5\r\n\r\nb 1 x\nc 2 2 # late\rd 3 1\n"
  stderr = "rrbatch: line 5: a time has to be a whole number from 0 to 9e18, written in digits\n"
  with_tool(() => expect_in_every_mode(input, CommandResult { exit_code: 1, stderr }))
}

test "carriage returns can come before a line feed or the end of the file" with scenarios {
  input = "quantum 4\r\nswitch 1\r\r\n\r\na 0 5 # first\r\nb 1 3\r\r\nc 2 2\r"
  stdout = """
    job  completion  waiting  preemptions
    a            14        9            1
    b             9        5            0
    c            12        8            0

    jobs        3
    elapsed     14 (from 0 to 14)
    running     10 (71.4%)
    switching   4 (28.6%)
    idle        0 (0.0%)
    throughput  0.2143 jobs per unit of time

    """
  with_tool(() => expect_in_every_mode(input, CommandResult { stdout }))
}

test "the last line needs no line feed" with scenarios {
  stdout = """
    job  completion  waiting  preemptions
    a            11        6            1
    b             9        5            0

    jobs        2
    elapsed     11 (from 0 to 11)
    running     8 (72.7%)
    switching   3 (27.3%)
    idle        0 (0.0%)
    throughput  0.1818 jobs per unit of time

    """
  with_tool(() => expect_in_every_mode("{settings}a 0 5\r\nb 1 3", CommandResult { stdout }))
}

test "Windows line endings give the same output as line feeds" (seed: u64) with scenarios {
  var rng = random.new(seed), input = "{["", "\u{feff}"][rng.below(2)]}{settings}"
  lines = ["", "# none", "a 0 5", "a 3 9 ", "é 1 6 2 3", "101 2 7 # late", "b 1 x"]
  for _ in 0..rng.below(8) { input.add("{lines[rng.below(lines.size)]}\n") }
  with_tool(() => {
    expect_in_every_mode(input.replace("\n", "\r\n"), run_command("-", input: input))
  })
}
