// The command: reads a file of jobs, simulates them, and prints the report.
import cli
import io
import ./batched
import ./benchmark
import ./job_file { JobFile, Parser, Problem }
import ./plain
import ./report

// Simulates round-robin scheduling. FILE, or - for standard input, has the lines `quantum N` and
// `switch N`, and then a line `NAME ARRIVAL CPU [IO CPU]...` for each job.
data Options {
  file: cli.FileOrDash,
  plain: Bool,  // step one quantum at a time, which gives the same answers more slowly
  time: Bool,   // time both simulations, and print that in place of the schedule
} where not (plain and time), "--time runs both simulations, so it can't go with --plain"

Options is cli.Cli { file as "FILE" }

type Invalid { place: LogLine, problem: Problem }

fn read_jobs(file: cli.FileOrDash) -> JobFile {
  var parser = Parser(), line_number = 0
  io.reader_or_stdin(file.path()).each_line(line => {
    line_number += 1
    parser.add_line(line) catch problem { fail Invalid { place: "line {line_number}", problem } }
  })

  parser.finish() catch problem { fail Invalid { place: "end of file", problem } }
}

fn print_answer(options: Options, jobs: JobFile) {
  workload = jobs.workload
  if options.time { return io.write_stdout("{benchmark.compare(workload)}\n") }

  schedule = if options.plain { plain.simulate(workload) } else { batched.simulate(workload) }
  report.write_report(jobs.names, schedule, bytes => io.write_stdout(bytes))
}

fn main() -> u8 {
  options = cli.read<Options>("rrbatch") catch e { return cli.report(e) }
  jobs = read_jobs(options.file) catch e {
    return match e {
      Invalid(invalid) => io.report(1, "rrbatch: {invalid.place}: {invalid.problem.message}")
      io.Error(reason) => io.report(2, "rrbatch: {reason}")
    }
  }

  print_answer(options, jobs) catch e {
    return io.report(3, "rrbatch: the output is incomplete: {e}")
  }

  0
}
