// These tests run the real main on a simulated machine.
import random
import server/scenarios { CommandResult, run_command, start_command, write_file }
import ./round_model
import ./samples { random_workload }

const desk: [u8] = embed "../examples/desk.jobs"

fn with_tool(scene: fn()) {
  scenarios.run(main, autostart: false, files: [("desk.jobs", desk.utf8_lossy())], scene)
}

// The turns end at 5 (compile), 8 (editor), 13 (backup), 18 (compile), 23 (backup), 26 (editor),
// 31 (compile), 33 (backup), 38 (compile), 43 (backup), 48 (compile), 51 (backup), 56 (compile)
// and 58 (editor).
const desk_report = """
  job      completion  waiting  preemptions
  compile          56       32            5
  editor           58       12            0
  backup           51       28            3

  jobs        3
  elapsed     58 (from 0 to 58)
  running     44 (75.9%)
  switching   14 (24.1%)
  idle        0 (0.0%)
  throughput  0.05172 jobs per unit of time

  """

test "the README's example, worked out by hand" with scenarios {
  with_tool(() => {
    expect run_command("desk.jobs") == CommandResult { stdout: desk_report }
    expect run_command("--plain desk.jobs") == CommandResult { stdout: desk_report }
  })
}

test "columns grow to fit, and the summary starts at the first arrival" with scenarios {
  input = "quantum 5\nswitch 0\né 100000000030 10\n{"n".repeat(42)} 100000000000 10\n"
  expected = """
    job                                         completion  waiting  preemptions
    é                                         100000000040        0            0
    nnnnnnnnnnnnnnnnnnnnnnnnnnnnnnnnnnnnnnnnnn  100000000010        0            0

    jobs        2
    elapsed     40 (from 100000000000 to 100000000040)
    running     20 (50.0%)
    switching   0 (0.0%)
    idle        20 (50.0%)
    throughput  0.05000 jobs per unit of time

    """
  with_tool(() => {
    expect run_command("-", input: input) == CommandResult { stdout: expected }
  })
}

test "a file with no jobs has no throughput" with scenarios {
  expected = """
    job  completion  waiting  preemptions

    jobs        0
    elapsed     0 (from 0 to 0)
    running     0
    switching   0
    idle        0
    throughput  none, since no time passed

    """
  with_tool(() => {
    expect run_command("-", input: "quantum 1\r\nswitch 0") == CommandResult { stdout: expected }
  })
}

test "each mistake has its message and its exit code" with scenarios {
  with_tool(() => {
    expect run_command("-", input: "quantum 4\nswitch 0\n\na 0 5\nb 0 5 1\n") == CommandResult {
      exit_code: 1,
      stderr: "rrbatch: line 5: expected NAME ARRIVAL CPU, and then any number of pairs IO CPU\n",
    }

    expect run_command("-", input: "quantum 4\n") == CommandResult {
      exit_code: 1,
      stderr: "rrbatch: end of file: expected a line `switch N` before any jobs\n",
    }

    expect run_command("x")
      == CommandResult { exit_code: 2, stderr: "rrbatch: \"x\": no such file or folder\n" }
    expect run_command("").exit_code == 2
  })
}

test "lost output is reported" with scenarios {
  with_tool(() => {
    process = start_command("desk.jobs")
    process.close_output()
    expect process.wait_for_exit(1m) == 3
  })
}

test "--time has a row for each simulation, and none for the jobs" with scenarios {
  with_tool(() => {
    result = run_command("--time desk.jobs")
    expect result.exit_code == 0

    // A note follows the rows, since the simulated clock stands still. test/ has real timings.
    expect result.stdout.lines()[1..3].map(line => line.cut(' ').0) == ["plain", "batched"]
    expect run_command("--time --plain desk.jobs") == CommandResult {
      exit_code: 2,
      stderr: "rrbatch: --time runs both simulations, so it can't go with --plain (see --help)\n",
    }
  })
}

test "every column grows to fit the largest numbers" with scenarios {
  input = "quantum 1\nswitch 0\na 0 2000000000000000000\nb 0 2000000000000000000\nc 0 1\n"
  expected = [
    "job           completion              waiting          preemptions",
    "a    4000000000000000000  2000000000000000000  1999999999999999999",
    "b    4000000000000000001  2000000000000000001  1999999999999999999",
    "c                      3                    2                    0",
  ]

  with_tool(() => {
    expect run_command("-", input: input).stdout.lines()[..4] == expected
  })
}

// The table, laid out in the obvious way. Every job is named j.
fn table_of(text: Str) -> Text {
  outcomes = round_model.simulate(plain_parser.parse(text).workload).outcomes
  var rows: List<List<Text>> = [["completion", "waiting", "preemptions"]]
  for job in outcomes {
    rows.push(["{job.completion}", "{job.waiting}", "{job.preemptions}"])
  }

  widths = List.filled_by(3, column => rows.map(row => row[column].size).max() else 0)
  var lines = ""
  for at, row in rows {
    lines.add(if at == 0 { "job" } else { "j  " })
    for column, cell in row { lines.add("  {cell.pad_start(widths[column])}") }
    lines.add("\n")
  }

  lines
}

// A long comment puts each group in a block of its own, and a group that comes long after the one
// before is simulated by itself.
test "every number is printed whole, whichever block has the widest" (seed: u64) with scenarios {
  var rng = random.new(seed), arrival = 0
  var input = "quantum {Int(10).pow(rng.below(6))}\nswitch {rng.below(3)}\n"
  for _ in 0..3 {
    longest = Int(10).pow(rng.below(17))
    for _ in 0..1 + rng.below(3) { input.add("j {arrival} {rng.below(longest)}\n") }
    input.add("#{" ".repeat(256 * 1024)}\n")
    arrival += [0, 20 * longest][rng.below(2)]
  }

  with_tool(() => {
    expect run_command("-", input: input).stdout.cut_text("\njobs ").0 == table_of(input)
  })
}

test "--plain prints the same as batching, though it has its own parser" (seed: u64)
    with scenarios {
  workload = random_workload(seed, 12)
  var input = "switch {workload.switch_cost}\nquantum {workload.quantum}\n"
  for at, job in workload.jobs {
    bursts = workload.bursts_of(job).map(burst => "{burst}").join(" ")
    input.add("{["job", "tâche"][at % 2]}{at} {job.arrival} {bursts}\n")
  }

  with_tool(() => {
    result = run_command("-", input: input)
    expect result.exit_code == 0 and result.stdout.lines().size == 20
    expect run_command("--plain -", input: input) == result
  })
}

test "a mistake on a late line is refused in every mode, and nothing is printed" with scenarios {
  mistake = each("b 0 5 1", "b 0 x", "quantum 4", "b\u{7} 0 5", "b 9000000000000000000 1")
  input = "quantum 4\nswitch 0\n{"a 0 5\n".repeat(50)}{mistake}\nc 0 5\n"
  with_tool(() => {
    result = run_command("-", input: input)
    expect result.exit_code == 1 and result.stdout == ""
    expect result.stderr.starts_with("rrbatch: line 53: ")
    expect run_command("--plain -", input: input) == result
    expect run_command("--time -", input: input) == result
  })
}

const settings = "quantum 4\nswitch 1\n"

fn expect_in_every_mode(input: Str, expected: CommandResult) {
  write_file("farm.jobs", input)
  for flag in ["", "--plain "] + if expected.exit_code == 0 { [] } else { ["--time "] } {
    expect run_command("{flag}farm.jobs") == expected
    expect run_command("{flag}-", input: input) == expected
  }
}

test "a stray carriage return is refused at its line" with scenarios {
  (input, line) = each(
    ("{settings}a 0 5 # first\rb 1 3\nc 2 2\n", 3),
    ("{settings}# name arrival cpu\ra 0 5\rb 1 3\r", 3),
    ("{settings}101 0 5\r102 1 3\r103 2 2\r", 3),
    ("# desk\rquantum 4\rswitch 1\ra 0 5\rb 1 3\r", 1),
    ("{settings}a 0 5\r\nb 1 x\rc 2 2\n", 4),
    ("quantum 4\nswitch\r1\n", 2),
    ("{settings}a 0 5\n\rb 1 3\n", 4),
    ("{settings}a 0 5\r \n", 3),
  )

  message = "stray carriage return: a line has to end with a line feed (LF) or with CR LF"
  stderr = "rrbatch: line {line}: {message}\n"
  with_tool(() => expect_in_every_mode(input, CommandResult { exit_code: 1, stderr }))
}

test "an earlier mistake is reported, and not a later stray carriage return" with scenarios {
  input = "{settings}a 0 5\r\n\r\nb 1 x\nc 2 2 # late\rd 3 1\n"
  stderr = "rrbatch: line 5: a time has to be a whole number from 0 to 9e18, written in digits\n"
  with_tool(() => expect_in_every_mode(input, CommandResult { exit_code: 1, stderr }))
}

test "carriage returns can come before a line feed or the end of the file" with scenarios {
  input = "quantum 4\r\nswitch 1\r\r\n\r\na 0 5 # first\r\nb 1 3\r\r\nc 2 2\r"
  stdout = """
    job  completion  waiting  preemptions
    a            14        9            1
    b             9        5            0
    c            12        8            0

    jobs        3
    elapsed     14 (from 0 to 14)
    running     10 (71.4%)
    switching   4 (28.6%)
    idle        0 (0.0%)
    throughput  0.2143 jobs per unit of time

    """
  with_tool(() => expect_in_every_mode(input, CommandResult { stdout }))
}

test "the last line needs no line feed" with scenarios {
  stdout = """
    job  completion  waiting  preemptions
    a            11        6            1
    b             9        5            0

    jobs        2
    elapsed     11 (from 0 to 11)
    running     8 (72.7%)
    switching   3 (27.3%)
    idle        0 (0.0%)
    throughput  0.1818 jobs per unit of time

    """
  with_tool(() => expect_in_every_mode("{settings}a 0 5\r\nb 1 3", CommandResult { stdout }))
}

test "Windows line endings give the same output as line feeds" (seed: u64) with scenarios {
  var rng = random.new(seed), input = "{["", "\u{feff}"][rng.below(2)]}{settings}"
  lines = ["", "# none", "a 0 5", "a 3 9 ", "é 1 6 2 3", "101 2 7 # late", "b 1 x"]
  for _ in 0..rng.below(8) { input.add("{lines[rng.below(lines.size)]}\n") }
  with_tool(() => {
    expect_in_every_mode(input.replace("\n", "\r\n"), run_command("-", input: input))
  })
}

// `flags` are tried one at a time, each with a file and with standard input.
fn expect_farm_report(processors: Int, flags: [Text], input: Str, stdout: Str) {
  with_tool(() => {
    write_file("farm.jobs", input)
    for flag in flags {
      command = "{flag}--processors {processors}"
      expect run_command("{command} farm.jobs") == CommandResult { stdout }
      expect run_command("{command} -", input: input) == CommandResult { stdout }
    }
  })
}

const both_ways: List<Text> = ["", "--plain "]

test "the README's example on two processors" with scenarios {
  input = desk.utf8_lossy()
  stdout = """
    job      completion  waiting  preemptions
    compile          25        1            0
    editor           49        3            0
    backup           26        3            0

    jobs        3
    processors  2
    elapsed     49 (from 0 to 49)
    running     44 (44.9%)
    switching   6 (6.1%)
    idle        48 (49.0%)
    throughput  0.06122 jobs per unit of time

    """
  expect_farm_report(2, both_ways, input, stdout)
}

test "three jobs take turns on two processors" with scenarios {
  input = "quantum 2\nswitch 1\na 0 6\nb 0 6\nc 0 6\n"
  stdout = """
    job  completion  waiting  preemptions
    a            12        6            2
    b            12        6            2
    c            15        9            2

    jobs        3
    processors  2
    elapsed     15 (from 0 to 15)
    running     18 (60.0%)
    switching   9 (30.0%)
    idle        3 (10.0%)
    throughput  0.2000 jobs per unit of time

    """
  expect_farm_report(2, both_ways, input, stdout)
}

test "a free processor saves a job from being preempted" with scenarios {
  input = "quantum 4\nswitch 1\na 0 10\nb 0 4 0 4\nc 10 3\n"
  stdout = """
    job  completion  waiting  preemptions
    a            11        1            0
    b            10        2            0
    c            14        1            0

    jobs        3
    processors  2
    elapsed     14 (from 0 to 14)
    running     21 (75.0%)
    switching   4 (14.3%)
    idle        3 (10.7%)
    throughput  0.2143 jobs per unit of time

    """
  expect_farm_report(2, both_ways, input, stdout)
}

test "turns that take no time, on two processors" with scenarios {
  input = "quantum 2\nswitch 0\na 0 5\nb 0 2 0 0 0 1\nc 2 0 0 3\nd 1 6\n"
  stdout = """
    job  completion  waiting  preemptions
    a             7        2            2
    b             5        2            0
    c             8        3            1
    d             9        2            1

    jobs        4
    processors  2
    elapsed     9 (from 0 to 9)
    running     17 (94.4%)
    switching   0 (0.0%)
    idle        1 (5.6%)
    throughput  0.4444 jobs per unit of time

    """
  expect_farm_report(2, both_ways, input, stdout)
}

test "bursts that are far too long to step through, on three processors" with scenarios {
  input = """
    quantum 3
    switch 1
    a 0 1000000000000000
    b 1 2000000000000000 1000000000000000 1000000000000000
    c 2 3000000000000000
    d 5 1000000000000001
    e 500000000000000 7 250000000000000 1000000000000000
    """
  stdout = """
    job        completion           waiting      preemptions
    a    2034722222222220  1034722222222220  333333333333332
    b    5034722222222225  1034722222222224  333333333333334
    c    4034722222222227  1034722222222225  333333333333334
    d    2034722222222228  1034722222222222  333333333333333
    e    2456597222222232   706597222222225  192708333333333

    jobs        5
    processors  3
    elapsed     5034722222222225 (from 0 to 5034722222222225)
    running     9000000000000008 (59.6%)
    switching   1526041666666673 (10.1%)
    idle        4578124999999994 (30.3%)
    throughput  0.0000000000000009931 jobs per unit of time

    """
  expect_farm_report(3, [""], input, stdout)
}

test "the idle time of 4096 processors is printed exactly" with scenarios {
  input = "quantum 10\nswitch 2\nearly 0 25\nlate 8000000000000000000 100000000000000000\n"
  stdout = """
    job             completion  waiting  preemptions
    early                   27        2            0
    late   8100000000000000002        2            0

    jobs        2
    processors  4096
    elapsed     8100000000000000002 (from 0 to 8100000000000000002)
    running     100000000000000025 (0.0%)
    switching   4 (0.0%)
    idle        33177500000000000008163 (100.0%)
    throughput  0.0000000000000000002469 jobs per unit of time

    """
  expect_farm_report(4096, [""], input, stdout)
}

test "one processor has no line in the summary" with scenarios {
  expect_farm_report(1, both_ways, desk.utf8_lossy(), desk_report)
}

test "a farm with no jobs has no shares" with scenarios {
  stdout = """
    job  completion  waiting  preemptions

    jobs        0
    processors  3
    elapsed     0 (from 0 to 0)
    running     0
    switching   0
    idle        0
    throughput  none, since no time passed

    """
  expect_farm_report(3, both_ways, settings, stdout)
}

test "any other number of processors is a wrong option" with scenarios {
  value = each("0", "4097", "-1", "2.5", "2e1", "0x2", "two", "99999999999999999999", "")
  with_tool(() => {
    for flag in ["", "--plain ", "--time "] {
      result = run_command("{flag}desk.jobs --processors {value}".trim())
      expect result.exit_code == 2 and result.stdout == ""
      expect result.stderr.contains("--processors")
    }
  })
}

test "--time has a row for each simulation of a farm" with scenarios {
  with_tool(() => {
    result = run_command("--time --processors 2 desk.jobs")
    expect result.exit_code == 0
    expect result.stdout.lines()[1..3].map(line => line.cut(' ').0) == ["plain", "batched"]
  })
}

test "a farm refuses the same files, with the same words" with scenarios {
  mistake = each("b 0 5 1", "b 0 x", "quantum 4", "b 0 5\rc 0 5", "b 8999999999999999990 4")
  input = "{settings}a 0 5\n{mistake}\n"
  with_tool(() => {
    expected = run_command("-", input: input)
    expect expected.exit_code == 1
    for flag in ["", "--plain ", "--time "] {
      expect run_command("{flag}--processors 4 -", input: input) == expected
    }
  })
}

const with_stats: List<Text> = ["--stats ", "--stats --plain "]

test "--stats adds two lines to the README's example" with scenarios {
  lines = "waiting     mean 24.00, longest 32\nturnaround  mean 53.67, longest 57\n"
  stdout = "{desk_report}{lines}"
  with_tool(() => {
    for flag in with_stats {
      expect run_command("{flag}desk.jobs") == CommandResult { stdout }
    }
  })
}

test "--stats on two processors" with scenarios {
  input = desk.utf8_lossy()
  stdout = """
    job      completion  waiting  preemptions
    compile          25        1            0
    editor           49        3            0
    backup           26        3            0

    jobs        3
    processors  2
    elapsed     49 (from 0 to 49)
    running     44 (44.9%)
    switching   6 (6.1%)
    idle        48 (49.0%)
    throughput  0.06122 jobs per unit of time
    waiting     mean 2.33, longest 3
    turnaround  mean 32.00, longest 48

    """
  expect_farm_report(2, with_stats, input, stdout)
}

test "--stats for jobs that arrive together" with scenarios {
  input = "quantum 4\nswitch 0\nP1 0 24\nP2 0 3\nP3 0 3\n"
  stdout = """
    job  completion  waiting  preemptions
    P1           30        6            1
    P2            7        4            0
    P3           10        7            0

    jobs        3
    elapsed     30 (from 0 to 30)
    running     30 (100.0%)
    switching   0 (0.0%)
    idle        0 (0.0%)
    throughput  0.1000 jobs per unit of time
    waiting     mean 5.67, longest 7
    turnaround  mean 15.67, longest 30

    """
  expect_farm_report(1, with_stats, input, stdout)
}

test "--stats counts repeated names and times of 0, and rounds a half up" with scenarios {
  input = "quantum 5\nswitch 0\na 0 2\na 1 3\nb 10 0\nc 20 1\nd 30 1\ne 40 1\nf 50 1\ng 60 3\n"
  stdout = """
    job  completion  waiting  preemptions
    a             2        0            0
    a             5        1            0
    b            10        0            0
    c            21        0            0
    d            31        0            0
    e            41        0            0
    f            51        0            0
    g            63        0            0

    jobs        8
    elapsed     63 (from 0 to 63)
    running     12 (19.0%)
    switching   0 (0.0%)
    idle        51 (81.0%)
    throughput  0.1270 jobs per unit of time
    waiting     mean 0.13, longest 1
    turnaround  mean 1.63, longest 4

    """
  expect_farm_report(1, with_stats, input, stdout)
}

test "turnaround starts at each job's own arrival, and includes input/output" with scenarios {
  input =
    "quantum 2\nswitch 1\nlate 1800000009 1 20 1\na 1800000000 6\nb 1800000000 6\nc 1800000001 5\n"
  stdout = """
    job   completion  waiting  preemptions
    late  1800000033        2            0
    a     1800000012        6            2
    b     1800000014        8            2
    c     1800000014        8            2

    jobs        4
    processors  2
    elapsed     33 (from 1800000000 to 1800000033)
    running     19 (28.8%)
    switching   11 (16.7%)
    idle        36 (54.5%)
    throughput  0.1212 jobs per unit of time
    waiting     mean 6.00, longest 8
    turnaround  mean 15.75, longest 24

    """
  expect_farm_report(2, with_stats, input, stdout)
}

test "--stats for one job that only pays for a switch" with scenarios {
  input = "quantum 3\nswitch 2\nnothing 7 0\n"
  stdout = """
    job      completion  waiting  preemptions
    nothing           9        2            0

    jobs        1
    elapsed     2 (from 7 to 9)
    running     0 (0.0%)
    switching   2 (100.0%)
    idle        0 (0.0%)
    throughput  0.5000 jobs per unit of time
    waiting     mean 2.00, longest 2
    turnaround  mean 2.00, longest 2

    """
  expect_farm_report(1, with_stats, input, stdout)
}

test "--stats with no jobs" with scenarios {
  input = "quantum 4\nswitch 1\n"
  stdout = """
    job  completion  waiting  preemptions

    jobs        0
    elapsed     0 (from 0 to 0)
    running     0
    switching   0
    idle        0
    throughput  none, since no time passed
    waiting     none, since there are no jobs
    turnaround  none, since there are no jobs

    """
  expect_farm_report(1, with_stats, input, stdout)
}

test "--stats can't go with --time, whatever else is given" with scenarios {
  flag = each("", "--plain ", "--processors 2 ")
  with_tool(() => {
    expect run_command("{flag}--stats --time desk.jobs") == CommandResult {
      exit_code: 2,
      stderr: "rrbatch: --time prints no schedule, so it can't go with --stats (see --help)\n",
    }
  })
}

test "--help explains --stats" with scenarios {
  with_tool(() => {
    line = run_command("--help").stdout.lines().first_where(line => line.contains("--stats"))
    expect line is some(text) and text.contains("waiting and turnaround")
  })
}

// The total of either time is more than 2^64, and a float would lose the last digits.
test "--stats is exact for times near the limit" with scenarios {
  input = "quantum 9000000000000000000\nswitch 0\nlong 0 8999999999999999990\n{"j 1 1\n".repeat(5)}"
  expected = [
    "waiting     mean 7499999999999999992.50, longest 8999999999999999993",
    "turnaround  mean 8999999999999999991.67, longest 8999999999999999994",
  ]

  with_tool(() => {
    for flag in with_stats {
      expect run_command("{flag}-", input: input).stdout.lines().last_items(2) == expected
    }
  })
}

// A line of --stats, worked out in the obvious way.
fn stats_line(label: Str, times: [Int]) -> Text {
  longest = times.max() else return "{label.pad_end(12)}none, since there are no jobs\n"
  thousandths = 1000 * times.sum() / times.size
  digits = ((thousandths + 5) / 10).zero_pad(3)
  mean = "{digits[..digits.size - 2]}.{digits.last_bytes(2)}"
  "{label.pad_end(12)}mean {mean}, longest {longest}\n"
}

test "--stats adds just what the table and the arrivals give, in every mode" (seed: u64, count: u8)
    with scenarios {
  workload = random_workload(seed, count % 12)
  var input = "quantum {workload.quantum}\nswitch {workload.switch_cost}\n"
  for job in workload.jobs {
    input.add("j {job.arrival} {workload.bursts_of(job).map(burst => "{burst}").join(" ")}\n")
  }

  with_tool(() => {
    for processors in [1, 2, 5] {
      command = "--processors {processors} -"
      var stdout = run_command(command, input: input).stdout
      var waiting = List<Int>(), turnaround = List<Int>()
      for at, job in workload.jobs {
        cells = stdout.lines()[1 + at].words().filter_map(word => word.to_int())
        waiting.push(cells[1])
        turnaround.push(cells[0] - job.arrival)
      }

      stdout.add(stats_line("waiting", waiting) + stats_line("turnaround", turnaround))
      for flag in with_stats {
        expect run_command("{flag}{command}", input: input) == CommandResult { stdout }
      }
    }
  })
}

test "a percentage that's an exact half goes up, each by itself" with scenarios {
  stdout = """
    job  completion  waiting  preemptions
    a             3        0            0
    b          2000        0            0

    jobs        2
    elapsed     2000 (from 0 to 2000)
    running     3 (0.2%)
    switching   0 (0.0%)
    idle        1997 (99.9%)
    throughput  0.001000 jobs per unit of time

    """
  expect_farm_report(1, both_ways, "quantum 4\nswitch 0\na 0 3\nb 2000 0\n", stdout)
}

test "a throughput that's an exact half goes up" with scenarios {
  stdout = """
    job  completion  waiting  preemptions
    a             1        0            0
    b             2        0            0
    c           640        0            0

    jobs        3
    elapsed     640 (from 0 to 640)
    running     3 (0.5%)
    switching   0 (0.0%)
    idle        637 (99.5%)
    throughput  0.004688 jobs per unit of time

    """
  expect_farm_report(1, both_ways, "quantum 4\nswitch 0\na 0 1\nb 1 1\nc 639 1\n", stdout)
}

test "a throughput that's barely over a half goes up" with scenarios {
  input = "quantum 4\nswitch 0\na 0 1\nb 1 1\nc 1998001998001998000 1\n"
  stdout = """
    job           completion  waiting  preemptions
    a                      1        0            0
    b                      2        0            0
    c    1998001998001998001        0            0

    jobs        3
    elapsed     1998001998001998001 (from 0 to 1998001998001998001)
    running     3 (0.0%)
    switching   0 (0.0%)
    idle        1998001998001997998 (100.0%)
    throughput  0.000000000000000001502 jobs per unit of time

    """
  expect_farm_report(1, both_ways, input, stdout)
}

test "a share of 4096 processors that's barely off a half goes to the nearer side" with scenarios {
  input = """
    quantum 1000000000000000000
    switch 0
    a 0 2000000000000000000
    b 0 2000000000000000000
    c 0 96000000000000001
    """
  stdout = """
    job           completion  waiting  preemptions
    a    2000000000000000000        0            0
    b    2000000000000000000        0            0
    c      96000000000000001        0            0

    jobs        3
    processors  4096
    elapsed     2000000000000000000 (from 0 to 2000000000000000000)
    running     4096000000000000001 (0.1%)
    switching   0 (0.0%)
    idle        8187903999999999999999 (99.9%)
    throughput  0.000000000000000001500 jobs per unit of time

    """
  expect_farm_report(4096, both_ways, input, stdout)
}

test "a name with a # is told that it starts a comment" with scenarios {
  stderr = "rrbatch: line 3: `#` starts a comment and can't be in a name\n"
  input = "{settings}build#12 0 5\n"
  with_tool(() => expect_in_every_mode(input, CommandResult { exit_code: 1, stderr }))
}

test "a job that has a setting's name is told that it can't" with scenarios {
  stderr = "rrbatch: line 4: `quantum` and `switch` can't be a job's name\n"
  input = "{settings}a 0 3\nswitch 0 5\n"
  with_tool(() => expect_in_every_mode(input, CommandResult { exit_code: 1, stderr }))
}

test "a line that begins with # is a comment, and a name may resemble a setting" with scenarios {
  input = "{settings}#12 0 5\nSwitch 0 5#note\nquantum2 1 3\n"
  stdout = """
    job       completion  waiting  preemptions
    Switch            11        6            1
    quantum2           9        5            0

    jobs        2
    elapsed     11 (from 0 to 11)
    running     8 (72.7%)
    switching   3 (27.3%)
    idle        0 (0.0%)
    throughput  0.1818 jobs per unit of time

    """
  with_tool(() => expect_in_every_mode(input, CommandResult { stdout }))
}

test "a farm that's just full, with a job that's too long to step through" with scenarios {
  input = """
    quantum 10000
    switch 50
    w1 0 50000 20000 16807 50 75249 20000 50073 50 43658 20000 8930 50 11272 20000 27544
    w2 0 50000 20000 50878 50 77923 20000 37709 50 64440 20000 38165 50 84492 20000 43042
    w3 0 50000 20000 7987 50 22503 20000 82327 50 31729 20000 78840 50 42612 20000 44303
    w4 0 50000 20000 33169 50 17709 20000 97157 50 29560 20000 70933 50 93099 20000 80278
    long 0 1000000000000000
    """
  stdout = """
    job         completion  waiting  preemptions
    w1              407194    43511           16
    w2              567981    41182           18
    w3              489526    49075           15
    w4              597317    45262           17
    long  1000000000067244    67244           22

    jobs        5
    processors  4
    elapsed     1000000000067244 (from 0 to 1000000000067244)
    running     1000000001562388 (25.0%)
    switching   6050 (0.0%)
    idle        2999999998700538 (75.0%)
    throughput  0.000000000000005000 jobs per unit of time

    """
  expect_farm_report(4, [""], input, stdout)
}
