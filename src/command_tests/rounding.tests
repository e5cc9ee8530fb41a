// The last digit of the summary's percentages and throughput.
import server/scenarios { CommandResult }
import ./command { both_ways, expect_in }

test "a percentage that's an exact half goes up, each by itself" with scenarios {
  stdout = """
    job  completion  waiting  preemptions
    a             3        0            0
    b          2000        0            0

    jobs        2
    elapsed     2000 (from 0 to 2000)
    running     3 (0.2%)
    switching   0 (0.0%)
    idle        1997 (99.9%)
    throughput  0.001000 jobs per unit of time

    """
  expect_in(both_ways("--processors 1"), "quantum 4\nswitch 0\na 0 3\nb 2000 0\n", CommandResult {
    stdout,
  })
}

test "a throughput that's an exact half goes up" with scenarios {
  input = "quantum 4\nswitch 0\na 0 1\nb 1 1\nc 639 1\n"
  stdout = """
    job  completion  waiting  preemptions
    a             1        0            0
    b             2        0            0
    c           640        0            0

    jobs        3
    elapsed     640 (from 0 to 640)
    running     3 (0.5%)
    switching   0 (0.0%)
    idle        637 (99.5%)
    throughput  0.004688 jobs per unit of time

    """
  expect_in(both_ways("--processors 1"), input, CommandResult { stdout })
}

test "a throughput that's barely over a half goes up" with scenarios {
  input = "quantum 4\nswitch 0\na 0 1\nb 1 1\nc 1998001998001998000 1\n"
  stdout = """
    job           completion  waiting  preemptions
    a                      1        0            0
    b                      2        0            0
    c    1998001998001998001        0            0

    jobs        3
    elapsed     1998001998001998001 (from 0 to 1998001998001998001)
    running     3 (0.0%)
    switching   0 (0.0%)
    idle        1998001998001997998 (100.0%)
    throughput  0.000000000000000001502 jobs per unit of time

    """
  expect_in(both_ways("--processors 1"), input, CommandResult { stdout })
}

test "a share of 4096 processors that's barely off a half goes to the nearer side" with scenarios {
  input = """
    quantum 1000000000000000000
    switch 0
    a 0 2000000000000000000
    b 0 2000000000000000000
    c 0 96000000000000001
    """
  stdout = """
    job           completion  waiting  preemptions
    a    2000000000000000000        0            0
    b    2000000000000000000        0            0
    c      96000000000000001        0            0

    jobs        3
    processors  4096
    elapsed     2000000000000000000 (from 0 to 2000000000000000000)
    running     4096000000000000001 (0.1%)
    switching   0 (0.0%)
    idle        8187903999999999999999 (99.9%)
    throughput  0.000000000000000001500 jobs per unit of time

    """
  expect_in(both_ways("--processors 4096"), input, CommandResult { stdout })
}
