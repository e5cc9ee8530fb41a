// What the tests in this folder share. They run the real main on a simulated machine.
import server/scenarios { CommandResult, run_command, write_file }
import /src/main

pub const desk: [u8] = embed "../../examples/desk.jobs"

// The turns end at 5 (compile), 8 (editor), 13 (backup), 18 (compile), 23 (backup), 26 (editor),
// 31 (compile), 33 (backup), 38 (compile), 43 (backup), 48 (compile), 51 (backup), 56 (compile)
// and 58 (editor).
pub const desk_report = """
  job      completion  waiting  preemptions
  compile          56       32            5
  editor           58       12            0
  backup           51       28            3

  jobs        3
  elapsed     58 (from 0 to 58)
  running     44 (75.9%)
  switching   14 (24.1%)
  idle        0 (0.0%)
  throughput  0.05172 jobs per unit of time

  """

pub const settings = "quantum 4\nswitch 1\n"

pub fn with_tool(scene: fn()) {
  scenarios.run(main.main, autostart: false, files: [("desk.jobs", desk.utf8_lossy())], scene)
}

// A mode is the options for one run. These two have to print the same.
pub fn both_ways(options: Str = "") -> List<Text> { [options, "--plain {options}"] }

// A mode for each of the ways to ask for a schedule or a timing.
pub const every_mode: List<Text> = ["", "--processors 4"].flat_map(processors => {
  both_ways(processors) + both_ways("--stats {processors}") + ["--time {processors}"]
})

// Gives the input to each mode, both as a file and on standard input.
pub fn expect_in(modes: [Text], input: Str, expected: CommandResult) {
  with_tool(() => {
    write_file("input.jobs", input)
    for mode in modes {
      expect run_command("{mode} input.jobs") == expected
      expect run_command("{mode} -", input: input) == expected
    }
  })
}

// What the command does with this on standard input.
pub fn result_of(input: Str, mode: Str = "") -> CommandResult {
  var found = CommandResult {}
  with_tool(() => { found = run_command("{mode} -", input: input) })
  found
}
