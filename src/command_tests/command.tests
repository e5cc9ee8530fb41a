// What the tests in this folder share. They run the real main on a simulated machine.
import server/scenarios { CommandResult, run_command, write_file }
import ../main

pub const desk: [u8] = embed "../../examples/desk.jobs"

// The turns end at 5 (compile), 8 (editor), 13 (backup), 18 (compile), 23 (backup), 26 (editor),
// 31 (compile), 33 (backup), 38 (compile), 43 (backup), 48 (compile), 51 (backup), 56 (compile)
// and 58 (editor).
pub const desk_report = """
  job      completion  waiting  preemptions
  compile          56       32            5
  editor           58       12            0
  backup           51       28            3

  jobs        3
  elapsed     58 (from 0 to 58)
  running     44 (75.9%)
  switching   14 (24.1%)
  idle        0 (0.0%)
  throughput  0.05172 jobs per unit of time

  """

pub const settings = "quantum 4\nswitch 1\n"

pub const both_ways: List<Text> = ["", "--plain "]

pub fn with_tool(scene: fn()) {
  scenarios.run(main.main, autostart: false, files: [("desk.jobs", desk.utf8_lossy())], scene)
}

pub fn expect_in_every_mode(input: Str, expected: CommandResult) {
  write_file("farm.jobs", input)
  for flag in ["", "--plain "] + if expected.exit_code == 0 { [] } else { ["--time "] } {
    expect run_command("{flag}farm.jobs") == expected
    expect run_command("{flag}-", input: input) == expected
  }
}

// `flags` are tried one at a time, each with a file and with standard input.
pub fn expect_farm_report(processors: Int, flags: [Text], input: Str, stdout: Str) {
  with_tool(() => {
    write_file("farm.jobs", input)
    for flag in flags {
      command = "{flag}--processors {processors}"
      expect run_command("{command} farm.jobs") == CommandResult { stdout }
      expect run_command("{command} -", input: input) == CommandResult { stdout }
    }
  })
}
