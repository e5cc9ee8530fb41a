// The option --processors.
import server/scenarios { CommandResult, run_command }
import ./command { both_ways, desk, desk_report, expect_in, settings, with_tool }

test "the README's example on two processors" with scenarios {
  input = desk.utf8_lossy()
  stdout = """
    job      completion  waiting  preemptions
    compile          25        1            0
    editor           49        3            0
    backup           26        3            0

    jobs        3
    processors  2
    elapsed     49 (from 0 to 49)
    running     44 (44.9%)
    switching   6 (6.1%)
    idle        48 (49.0%)
    throughput  0.06122 jobs per unit of time

    """
  expect_in(both_ways("--processors 2"), input, CommandResult { stdout })
}

test "three jobs take turns on two processors" with scenarios {
  input = "quantum 2\nswitch 1\na 0 6\nb 0 6\nc 0 6\n"
  stdout = """
    job  completion  waiting  preemptions
    a            12        6            2
    b            12        6            2
    c            15        9            2

    jobs        3
    processors  2
    elapsed     15 (from 0 to 15)
    running     18 (60.0%)
    switching   9 (30.0%)
    idle        3 (10.0%)
    throughput  0.2000 jobs per unit of time

    """
  expect_in(both_ways("--processors 2"), input, CommandResult { stdout })
}

test "a free processor saves a job from being preempted" with scenarios {
  input = "quantum 4\nswitch 1\na 0 10\nb 0 4 0 4\nc 10 3\n"
  stdout = """
    job  completion  waiting  preemptions
    a            11        1            0
    b            10        2            0
    c            14        1            0

    jobs        3
    processors  2
    elapsed     14 (from 0 to 14)
    running     21 (75.0%)
    switching   4 (14.3%)
    idle        3 (10.7%)
    throughput  0.2143 jobs per unit of time

    """
  expect_in(both_ways("--processors 2"), input, CommandResult { stdout })
}

test "turns that take no time, on two processors" with scenarios {
  input = "quantum 2\nswitch 0\na 0 5\nb 0 2 0 0 0 1\nc 2 0 0 3\nd 1 6\n"
  stdout = """
    job  completion  waiting  preemptions
    a             7        2            2
    b             5        2            0
    c             8        3            1
    d             9        2            1

    jobs        4
    processors  2
    elapsed     9 (from 0 to 9)
    running     17 (94.4%)
    switching   0 (0.0%)
    idle        1 (5.6%)
    throughput  0.4444 jobs per unit of time

    """
  expect_in(both_ways("--processors 2"), input, CommandResult { stdout })
}

test "bursts that are far too long to step through, on three processors" with scenarios {
  input = """
    quantum 3
    switch 1
    a 0 1000000000000000
    b 1 2000000000000000 1000000000000000 1000000000000000
    c 2 3000000000000000
    d 5 1000000000000001
    e 500000000000000 7 250000000000000 1000000000000000
    """
  stdout = """
    job        completion           waiting      preemptions
    a    2034722222222220  1034722222222220  333333333333332
    b    5034722222222225  1034722222222224  333333333333334
    c    4034722222222227  1034722222222225  333333333333334
    d    2034722222222228  1034722222222222  333333333333333
    e    2456597222222232   706597222222225  192708333333333

    jobs        5
    processors  3
    elapsed     5034722222222225 (from 0 to 5034722222222225)
    running     9000000000000008 (59.6%)
    switching   1526041666666673 (10.1%)
    idle        4578124999999994 (30.3%)
    throughput  0.0000000000000009931 jobs per unit of time

    """
  expect_in(["--processors 3"], input, CommandResult { stdout })
}

test "a farm that's just full, with a job that's too long to step through" with scenarios {
  input = """
    quantum 10000
    switch 50
    w1 0 50000 20000 16807 50 75249 20000 50073 50 43658 20000 8930 50 11272 20000 27544
    w2 0 50000 20000 50878 50 77923 20000 37709 50 64440 20000 38165 50 84492 20000 43042
    w3 0 50000 20000 7987 50 22503 20000 82327 50 31729 20000 78840 50 42612 20000 44303
    w4 0 50000 20000 33169 50 17709 20000 97157 50 29560 20000 70933 50 93099 20000 80278
    long 0 1000000000000000
    """
  stdout = """
    job         completion  waiting  preemptions
    w1              407194    43511           16
    w2              567981    41182           18
    w3              489526    49075           15
    w4              597317    45262           17
    long  1000000000067244    67244           22

    jobs        5
    processors  4
    elapsed     1000000000067244 (from 0 to 1000000000067244)
    running     1000000001562388 (25.0%)
    switching   6050 (0.0%)
    idle        2999999998700538 (75.0%)
    throughput  0.000000000000005000 jobs per unit of time

    """
  expect_in(["--processors 4"], input, CommandResult { stdout })
}

test "the idle time of 4096 processors is printed exactly" with scenarios {
  input = "quantum 10\nswitch 2\nearly 0 25\nlate 8000000000000000000 100000000000000000\n"
  stdout = """
    job             completion  waiting  preemptions
    early                   27        2            0
    late   8100000000000000002        2            0

    jobs        2
    processors  4096
    elapsed     8100000000000000002 (from 0 to 8100000000000000002)
    running     100000000000000025 (0.0%)
    switching   4 (0.0%)
    idle        33177500000000000008163 (100.0%)
    throughput  0.0000000000000000002469 jobs per unit of time

    """
  expect_in(["--processors 4096"], input, CommandResult { stdout })
}

test "one processor has no line in the summary" with scenarios {
  expect_in(both_ways("--processors 1"), desk.utf8_lossy(), CommandResult { stdout: desk_report })
}

test "a farm with no jobs has no shares" with scenarios {
  stdout = """
    job  completion  waiting  preemptions

    jobs        0
    processors  3
    elapsed     0 (from 0 to 0)
    running     0
    switching   0
    idle        0
    throughput  none, since no time passed

    """
  expect_in(both_ways("--processors 3"), settings, CommandResult { stdout })
}

test "any other number of processors is a wrong option" with scenarios {
  value = each("0", "4097", "-1", "2.5", "2e1", "0x2", "two", "99999999999999999999", "")
  with_tool(() => {
    for flag in ["", "--plain ", "--time "] {
      result = run_command("{flag}desk.jobs --processors {value}".trim())
      expect result.exit_code == 2 and result.stdout == ""
      expect result.stderr.contains("--processors")
    }
  })
}
