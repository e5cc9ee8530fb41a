// How the table and the summary are laid out.
import random
import server/scenarios { CommandResult, run_command }
import /src/one_processor/round_model
import /src/reading/plain_parser
import ./command { desk_report, with_tool }

test "the README's example, worked out by hand" with scenarios {
  with_tool(() => {
    expect run_command("desk.jobs") == CommandResult { stdout: desk_report }
    expect run_command("--plain desk.jobs") == CommandResult { stdout: desk_report }
  })
}

test "a file with no jobs has no throughput" with scenarios {
  expected = """
    job  completion  waiting  preemptions

    jobs        0
    elapsed     0 (from 0 to 0)
    running     0
    switching   0
    idle        0
    throughput  none, since no time passed

    """
  with_tool(() => {
    expect run_command("-", input: "quantum 1\r\nswitch 0") == CommandResult { stdout: expected }
  })
}

test "columns grow to fit, and the summary starts at the first arrival" with scenarios {
  input = "quantum 5\nswitch 0\né 100000000030 10\n{"n".repeat(42)} 100000000000 10\n"
  expected = """
    job                                         completion  waiting  preemptions
    é                                         100000000040        0            0
    nnnnnnnnnnnnnnnnnnnnnnnnnnnnnnnnnnnnnnnnnn  100000000010        0            0

    jobs        2
    elapsed     40 (from 100000000000 to 100000000040)
    running     20 (50.0%)
    switching   0 (0.0%)
    idle        20 (50.0%)
    throughput  0.05000 jobs per unit of time

    """
  with_tool(() => {
    expect run_command("-", input: input) == CommandResult { stdout: expected }
  })
}

test "every column grows to fit the largest numbers" with scenarios {
  input = "quantum 1\nswitch 0\na 0 2000000000000000000\nb 0 2000000000000000000\nc 0 1\n"
  expected = [
    "job           completion              waiting          preemptions",
    "a    4000000000000000000  2000000000000000000  1999999999999999999",
    "b    4000000000000000001  2000000000000000001  1999999999999999999",
    "c                      3                    2                    0",
  ]

  with_tool(() => {
    expect run_command("-", input: input).stdout.lines()[..4] == expected
  })
}

// The table, laid out in the obvious way. Every job is named j.
fn table_of(text: Str) -> Text {
  outcomes = round_model.simulate(plain_parser.parse(text).workload).outcomes
  var rows: List<List<Text>> = [["completion", "waiting", "preemptions"]]
  for job in outcomes {
    rows.push(["{job.completion}", "{job.waiting}", "{job.preemptions}"])
  }

  widths = List.filled_by(3, column => rows.map(row => row[column].size).max() else 0)
  var lines = ""
  for at, row in rows {
    lines.add(if at == 0 { "job" } else { "j  " })
    for column, cell in row { lines.add("  {cell.pad_start(widths[column])}") }
    lines.add("\n")
  }

  lines
}

// A long comment puts each group in a block of its own, and a group that comes long after the one
// before is simulated by itself.
test "every number is printed whole, whichever block has the widest" (seed: u64) with scenarios {
  var rng = random.new(seed), arrival = 0
  var input = "quantum {Int(10).pow(rng.below(6))}\nswitch {rng.below(3)}\n"
  for _ in 0..3 {
    longest = Int(10).pow(rng.below(17))
    for _ in 0..1 + rng.below(3) { input.add("j {arrival} {rng.below(longest)}\n") }
    input.add("#{" ".repeat(256 * 1024)}\n")
    arrival += [0, 20 * longest][rng.below(2)]
  }

  with_tool(() => {
    expect run_command("-", input: input).stdout.cut_text("\njobs ").0 == table_of(input)
  })
}
