// The ways in which a file of jobs may be written.
import random
import server/scenarios { CommandResult }
import /src/common/samples { file_of, random_workload }
import ./command { both_ways, every_mode, expect_in, result_of, settings }

test "--plain prints the same as batching, though it has its own parser" (seed: u64)
    with scenarios {
  file = file_of(random_workload(seed, 12), at => "{["job", "tâche"][at % 2]}{at}")
  var lines = file.lines()
  lines.swap(0, 1)  // The settings go in either order.
  input = lines.join("\n") + "\n"
  result = result_of(input)
  expect result.exit_code == 0 and result.stdout.lines().size == 20
  expect result_of(input, "--plain") == result
}

test "a file may have a byte-order mark, tabs, leading zeros and long names" with scenarios {
  input = "\u{feff}switch\t1\n  quantum 003 # ms\n\n"
    + "link-the-whole-tree-with-debugging-symbols-on\t7\t4\nédition  002 5 0 1\n"
  stdout = """
    job                                       completion  waiting  preemptions
    link-the-whole-tree-with-debugging-symbols-on          16        5            1
    édition                                           14        6            0

    jobs        2
    elapsed     14 (from 2 to 16)
    running     10 (71.4%)
    switching   4 (28.6%)
    idle        0 (0.0%)
    throughput  0.1429 jobs per unit of time

    """
  expect_in(both_ways(), input, CommandResult { stdout })
}

test "a line that begins with # is a comment, and a name may resemble a setting" with scenarios {
  input = "{settings}#12 0 5\nSwitch 0 5#note\nquantum2 1 3\n"
  stdout = """
    job       completion  waiting  preemptions
    Switch            11        6            1
    quantum2           9        5            0

    jobs        2
    elapsed     11 (from 0 to 11)
    running     8 (72.7%)
    switching   3 (27.3%)
    idle        0 (0.0%)
    throughput  0.1818 jobs per unit of time

    """
  expect_in(both_ways(), input, CommandResult { stdout })
}

test "carriage returns can come before a line feed or the end of the file" with scenarios {
  input = "quantum 4\r\nswitch 1\r\r\n\r\na 0 5 # first\r\nb 1 3\r\r\nc 2 2\r"
  stdout = """
    job  completion  waiting  preemptions
    a            14        9            1
    b             9        5            0
    c            12        8            0

    jobs        3
    elapsed     14 (from 0 to 14)
    running     10 (71.4%)
    switching   4 (28.6%)
    idle        0 (0.0%)
    throughput  0.2143 jobs per unit of time

    """
  expect_in(both_ways(), input, CommandResult { stdout })
}

test "the last line needs no line feed" with scenarios {
  stdout = """
    job  completion  waiting  preemptions
    a            11        6            1
    b             9        5            0

    jobs        2
    elapsed     11 (from 0 to 11)
    running     8 (72.7%)
    switching   3 (27.3%)
    idle        0 (0.0%)
    throughput  0.1818 jobs per unit of time

    """
  expect_in(both_ways(), "{settings}a 0 5\r\nb 1 3", CommandResult { stdout })
}

test "Windows line endings give the same output as line feeds" (seed: u64) with scenarios {
  var rng = random.new(seed), input = "{["", "\u{feff}"][rng.below(2)]}{settings}"
  lines = ["", "# none", "a 0 5", "a 3 9 ", "é 1 6 2 3", "101 2 7 # late", "b 1 x"]
  for _ in 0..rng.below(8) { input.add("{lines[rng.below(lines.size)]}\n") }
  expected = result_of(input)
  modes = if expected.exit_code == 0 { both_ways() } else { every_mode }
  expect_in(modes, input.replace("\n", "\r\n"), expected)
}
