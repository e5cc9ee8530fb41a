// What's said, and with which exit code, when a file is refused or output is lost.
import server/scenarios { CommandResult, run_command, start_command }
import ./command { every_mode, expect_in, result_of, settings, with_tool }

test "each mistake has its message and its exit code" with scenarios {
  with_tool(() => {
    expect run_command("-", input: "quantum 4\nswitch 0\n\na 0 5\nb 0 5 1\n") == CommandResult {
      exit_code: 1,
      stderr: "rrbatch: line 5: expected NAME ARRIVAL CPU, and then any number of pairs IO CPU\n",
    }

    expect run_command("-", input: "quantum 4\n") == CommandResult {
      exit_code: 1,
      stderr: "rrbatch: end of file: expected a line `switch N` before any jobs\n",
    }

    expect run_command("").exit_code == 2
  })
}

test "a file that can't be read is reported" with scenarios {
  stderr = "rrbatch: \"x\": no such file or folder\n"
  with_tool(() => {
    for mode in every_mode {
      expect run_command("{mode} x") == CommandResult { exit_code: 2, stderr }
    }
  })
}

test "lost output is reported" with scenarios {
  mode = each(every_mode)
  with_tool(() => {
    process = start_command("{mode} desk.jobs")
    process.close_output()
    expect process.wait_for_exit(1m) == 3
  })
}

test "a mistake on a late line is refused in every mode, and nothing is printed" with scenarios {
  mistake = each("b 0 5 1", "b 0 x", "quantum 4", "b\u{7} 0 5", "b 9000000000000000000 1")
  input = "quantum 4\nswitch 0\n{"a 0 5\n".repeat(50)}{mistake}\nc 0 5\n"
  result = result_of(input)
  expect result.exit_code == 1 and result.stdout == ""
  expect result.stderr.starts_with("rrbatch: line 53: ")
  expect_in(every_mode, input, result)
}

test "a farm refuses the same files, with the same words" with scenarios {
  mistake = each("b 0 5 1", "b 0 x", "quantum 4", "b 0 5\rc 0 5", "b 8999999999999999990 4")
  input = "{settings}a 0 5\n{mistake}\n"
  expected = result_of(input)
  expect expected.exit_code == 1
  expect_in(every_mode, input, expected)
}

test "a stray carriage return is refused at its line" with scenarios {
  (input, line) = each(
    ("{settings}a 0 5 # first\rb 1 3\nc 2 2\n", 3),
    ("{settings}# name arrival cpu\ra 0 5\rb 1 3\r", 3),
    ("{settings}101 0 5\r102 1 3\r103 2 2\r", 3),
    ("# desk\rquantum 4\rswitch 1\ra 0 5\rb 1 3\r", 1),
    ("{settings}a 0 5\r\nb 1 x\rc 2 2\n", 4),
    ("quantum 4\nswitch\r1\n", 2),
    ("{settings}a 0 5\n\rb 1 3\n", 4),
    ("{settings}a 0 5\r \n", 3),
  )

  message = "stray carriage return: a line has to end with a line feed (LF) or with CR LF"
  stderr = "rrbatch: line {line}: {message}\n"
  expect_in(every_mode, input, CommandResult { exit_code: 1, stderr })
}

test "an earlier mistake is reported, and not a later stray carriage return" with scenarios {
  input = "{settings}a 0 5\r\n\r\nb 1 x\nc 2 2 # late\rd 3 1\n"
  stderr = "rrbatch: line 5: a time has to be a whole number from 0 to 9e18, written in digits\n"
  expect_in(every_mode, input, CommandResult { exit_code: 1, stderr })
}

test "a name with a # is told that it starts a comment" with scenarios {
  stderr = "rrbatch: line 3: `#` starts a comment and can't be in a name\n"
  input = "{settings}build#12 0 5\n"
  expect_in(every_mode, input, CommandResult { exit_code: 1, stderr })
}

test "a job that has a setting's name is told that it can't" with scenarios {
  stderr = "rrbatch: line 4: `quantum` and `switch` can't be a job's name\n"
  input = "{settings}a 0 3\nswitch 0 5\n"
  expect_in(every_mode, input, CommandResult { exit_code: 1, stderr })
}

test "before `switch` is set, a job with that name is taken for the setting" with scenarios {
  stderr = "rrbatch: line 2: expected `switch N`, with a whole number from 0 to 9e18\n"
  expect_in(every_mode, "quantum 4\nswitch 0 5\n", CommandResult { exit_code: 1, stderr })
}

test "a file that ends without a setting is refused at its end" with scenarios {
  stderr = "rrbatch: end of file: expected a line `switch N` before any jobs\n"
  expect_in(every_mode, "# no jobs yet\nquantum 4\n", CommandResult { exit_code: 1, stderr })
}

test "more processors don't raise the limit on times" with scenarios {
  input = """
    quantum 7
    switch 0
    a 0 3000000000000000000
    b 1 2000000000000000000 999999999999999998 1000000000000000000
    c 3 2000000000000000000
    d 0 x

    """
  message = "the jobs up to here could run past time 9e18, so use a larger unit of time"
  stderr = "rrbatch: line 5: {message}\n"
  expect_in(every_mode + ["--processors 4096"], input, CommandResult { exit_code: 1, stderr })
}
