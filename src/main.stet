// The command: reads a file of jobs, simulates them, and prints the report.
import cli
import cores
import io
import ./batched
import ./benchmark
import ./input
import ./job_file { Invalid, JobFile }
import ./plain
import ./report { Overview }

// Simulates round-robin scheduling. FILE, or - for standard input, has the lines `quantum N` and
// `switch N`, and then a line `NAME ARRIVAL CPU [IO CPU]...` for each job.
data Options {
  file: cli.FileOrDash,
  plain: Bool,  // step one quantum at a time, which gives the same answers more slowly
  time: Bool,   // time both simulations, and print that in place of the schedule
} where not (plain and time), "--time runs both simulations, so it can't go with --plain"

Options is cli.Cli { file as "FILE" }

fn print_plain(file: JobFile) {
  schedule = plain.simulate(file.jobs.unpack())
  overview = Overview {
    jobs: schedule.outcomes.size,
    processor: schedule.processor,
    longest_wait: schedule.outcomes.max_by(job => job.waiting)?.waiting else 0,
    turns: file.jobs.totals.turns,
  }

  firsts = file.jobs.first_jobs
  report.print(
    file.names,
    overview,
    block => copy schedule.outcomes[firsts[block]..firsts[block + 1]],
  )
}

fn print_batched(take file: JobFile) {
  results = batched.run(take file.jobs, cores.count())
  overview = Overview {
    jobs: results.jobs.totals.jobs,
    processor: results.processor(),
    longest_wait: results.findings.longest_wait,
    turns: results.jobs.totals.turns,
  }

  report.print(file.names, overview, block => results.outcomes(block))
}

fn print_answer(options: Options, take file: JobFile) {
  if options.time {
    return io.write_stdout("{benchmark.compare(file.jobs.unpack())}\n")
  }

  if options.plain { print_plain(file) } else { print_batched(file) }
}

fn place(invalid: Invalid) -> LogLine {
  if invalid.line is some(line) { "line {line}" } else { "end of file" }
}

fn main() -> u8 {
  options = cli.read<Options>("rrbatch") catch e { return cli.report(e) }
  jobs = input.read_jobs(options.file.path()) catch e {
    return match e {
      Invalid(invalid) => io.report(1, "rrbatch: {place(invalid)}: {invalid.problem.message}")
      io.Error(reason) => io.report(2, "rrbatch: {reason}")
    }
  }

  print_answer(options, jobs) catch e {
    return io.report(3, "rrbatch: the output is incomplete: {e}")
  }

  0
}
