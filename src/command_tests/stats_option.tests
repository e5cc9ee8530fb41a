// The option --stats.
import server/scenarios { CommandResult, run_command }
import /src/common/samples { file_of, random_workload }
import ./command { both_ways, desk, desk_report, expect_in, result_of, with_tool }

test "--stats adds two lines to the README's example" with scenarios {
  lines = "waiting     mean 24.00, longest 32\nturnaround  mean 53.67, longest 57\n"
  stdout = "{desk_report}{lines}"
  expect_in(both_ways("--stats"), desk.utf8_lossy(), CommandResult { stdout })
}

test "--stats on two processors" with scenarios {
  input = desk.utf8_lossy()
  stdout = """
    job      completion  waiting  preemptions
    compile          25        1            0
    editor           49        3            0
    backup           26        3            0

    jobs        3
    processors  2
    elapsed     49 (from 0 to 49)
    running     44 (44.9%)
    switching   6 (6.1%)
    idle        48 (49.0%)
    throughput  0.06122 jobs per unit of time
    waiting     mean 2.33, longest 3
    turnaround  mean 32.00, longest 48

    """
  expect_in(both_ways("--stats --processors 2"), input, CommandResult { stdout })
}

test "--stats for jobs that arrive together" with scenarios {
  input = "quantum 4\nswitch 0\nP1 0 24\nP2 0 3\nP3 0 3\n"
  stdout = """
    job  completion  waiting  preemptions
    P1           30        6            1
    P2            7        4            0
    P3           10        7            0

    jobs        3
    elapsed     30 (from 0 to 30)
    running     30 (100.0%)
    switching   0 (0.0%)
    idle        0 (0.0%)
    throughput  0.1000 jobs per unit of time
    waiting     mean 5.67, longest 7
    turnaround  mean 15.67, longest 30

    """
  expect_in(both_ways("--stats --processors 1"), input, CommandResult { stdout })
}

test "--stats counts repeated names and times of 0, and rounds a half up" with scenarios {
  input = "quantum 5\nswitch 0\na 0 2\na 1 3\nb 10 0\nc 20 1\nd 30 1\ne 40 1\nf 50 1\ng 60 3\n"
  stdout = """
    job  completion  waiting  preemptions
    a             2        0            0
    a             5        1            0
    b            10        0            0
    c            21        0            0
    d            31        0            0
    e            41        0            0
    f            51        0            0
    g            63        0            0

    jobs        8
    elapsed     63 (from 0 to 63)
    running     12 (19.0%)
    switching   0 (0.0%)
    idle        51 (81.0%)
    throughput  0.1270 jobs per unit of time
    waiting     mean 0.13, longest 1
    turnaround  mean 1.63, longest 4

    """
  expect_in(both_ways("--stats --processors 1"), input, CommandResult { stdout })
}

test "turnaround starts at each job's own arrival, and includes input/output" with scenarios {
  input =
    "quantum 2\nswitch 1\nlate 1800000009 1 20 1\na 1800000000 6\nb 1800000000 6\nc 1800000001 5\n"
  stdout = """
    job   completion  waiting  preemptions
    late  1800000033        2            0
    a     1800000012        6            2
    b     1800000014        8            2
    c     1800000014        8            2

    jobs        4
    processors  2
    elapsed     33 (from 1800000000 to 1800000033)
    running     19 (28.8%)
    switching   11 (16.7%)
    idle        36 (54.5%)
    throughput  0.1212 jobs per unit of time
    waiting     mean 6.00, longest 8
    turnaround  mean 15.75, longest 24

    """
  expect_in(both_ways("--stats --processors 2"), input, CommandResult { stdout })
}

test "--stats for one job that only pays for a switch" with scenarios {
  input = "quantum 3\nswitch 2\nnothing 7 0\n"
  stdout = """
    job      completion  waiting  preemptions
    nothing           9        2            0

    jobs        1
    elapsed     2 (from 7 to 9)
    running     0 (0.0%)
    switching   2 (100.0%)
    idle        0 (0.0%)
    throughput  0.5000 jobs per unit of time
    waiting     mean 2.00, longest 2
    turnaround  mean 2.00, longest 2

    """
  expect_in(both_ways("--stats --processors 1"), input, CommandResult { stdout })
}

test "--stats when no time passes, on three processors" with scenarios {
  input = "quantum 4\nswitch 0\na 5 0\nb 5 0 0 0\n"
  stdout = """
    job  completion  waiting  preemptions
    a             5        0            0
    b             5        0            0

    jobs        2
    processors  3
    elapsed     0 (from 5 to 5)
    running     0
    switching   0
    idle        0
    throughput  none, since no time passed
    waiting     mean 0.00, longest 0
    turnaround  mean 0.00, longest 0

    """
  expect_in(both_ways("--stats --processors 3"), input, CommandResult { stdout })
}

test "--stats with no jobs" with scenarios {
  input = "quantum 4\nswitch 1\n"
  stdout = """
    job  completion  waiting  preemptions

    jobs        0
    elapsed     0 (from 0 to 0)
    running     0
    switching   0
    idle        0
    throughput  none, since no time passed
    waiting     none, since there are no jobs
    turnaround  none, since there are no jobs

    """
  expect_in(both_ways("--stats --processors 1"), input, CommandResult { stdout })
}

test "--stats for bursts that are far too long to step through" with scenarios {
  input = """
    quantum 7
    switch 0
    a 0 3000000000000000000
    b 1 2000000000000000000 999999999999999998 1000000000000000000
    c 2 2000000000000000000

    """
  stdout = """
    job           completion              waiting         preemptions
    a    7000000000000000000  4000000000000000000  285714285714285715
    b    8000000000000000001  4000000000000000002  285714285714285714
    c    6000000000000000005  4000000000000000003  285714285714285714

    jobs        3
    elapsed     8000000000000000001 (from 0 to 8000000000000000001)
    running     8000000000000000000 (100.0%)
    switching   0 (0.0%)
    idle        1 (0.0%)
    throughput  0.0000000000000000003750 jobs per unit of time
    waiting     mean 4000000000000000001.67, longest 4000000000000000003
    turnaround  mean 7000000000000000001.00, longest 8000000000000000000

    """
  expect_in(["--stats"], input, CommandResult { stdout })
}

// The total of either time is more than 2^64, and a float would lose the last digits.
test "--stats is exact for times near the limit" with scenarios {
  input = "quantum 9000000000000000000\nswitch 0\nlong 0 8999999999999999990\n{"j 1 1\n".repeat(5)}"
  expected = [
    "waiting     mean 7499999999999999992.50, longest 8999999999999999993",
    "turnaround  mean 8999999999999999991.67, longest 8999999999999999994",
  ]

  for mode in both_ways("--stats") {
    expect result_of(input, mode).stdout.lines().last_items(2) == expected
  }
}

// A line of --stats, worked out in the obvious way.
fn stats_line(label: Str, times: [Int]) -> Text {
  longest = times.max() else return "{label.pad_end(12)}none, since there are no jobs\n"
  thousandths = 1000 * times.sum() / times.size
  digits = ((thousandths + 5) / 10).zero_pad(3)
  mean = "{digits[..digits.size - 2]}.{digits.last_bytes(2)}"
  "{label.pad_end(12)}mean {mean}, longest {longest}\n"
}

test "--stats adds just what the table and the arrivals give, in every mode" (seed: u64, count: u8)
    with scenarios {
  workload = random_workload(seed, count % 12)
  input = file_of(workload, _ => "j")
  for processors in [1, 2, 5] {
    mode = "--processors {processors}"
    var stdout = result_of(input, mode).stdout
    var waiting = List<Int>(), turnaround = List<Int>()
    for at, job in workload.jobs {
      cells = stdout.lines()[1 + at].words().filter_map(word => word.to_int())
      waiting.push(cells[1])
      turnaround.push(cells[0] - job.arrival)
    }

    stdout.add(stats_line("waiting", waiting) + stats_line("turnaround", turnaround))
    expect_in(both_ways("--stats {mode}"), input, CommandResult { stdout })
  }
}

test "--help explains --stats" with scenarios {
  with_tool(() => {
    line = run_command("--help").stdout.lines().first_where(line => line.contains("--stats"))
    expect line is some(text) and text.contains("waiting and turnaround")
  })
}
