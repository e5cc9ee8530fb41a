// The command: reads a file of jobs, simulates them, and prints the report.
import cli
import cores
import io
import ./benchmark
import ./common/schedule { Processors, Schedule }
import ./farm/farm_batched
import ./farm/farm_plain
import ./one_processor/batched
import ./one_processor/plain
import ./one_processor/results { Results }
import ./printing/report { Overview }
import ./printing/stats { Stats }
import ./reading/input
import ./reading/job_file { JobFile }
import ./reading/mistakes { Invalid }
import ./reading/plain_parser { Parsed }
import ./rules/farm_rules
import ./rules/rules { Plan }
import ./text/names { Names }

// Simulates round-robin scheduling. FILE, or - for standard input, has the lines `quantum N` and
// `switch N`, and then a line `NAME ARRIVAL CPU [IO CPU]...` for each job.
data Options {
  file: cli.FileOrDash,
  processors: Processors = 1,  // how many share the ready queue
  plain: Bool,  // step one quantum at a time, which gives the same answers more slowly
  stats: Bool,  // also print the mean and longest waiting and turnaround (completion less arrival)
  time: Bool,  // time both simulations, and print that in place of the schedule
}
  where not (stats and time), "--time prints no schedule, so it can't go with --stats",
    not (plain and time), "--time runs both simulations, so it can't go with --plain"

Options is cli.Cli { file as "FILE" }

// What each option runs. Only batching on one processor uses packed jobs and their parser.
fn run(options: Options) {
  claim before report.print(_, overview, _) {
    (any read_packed(_) returned file { has_right_stats(overview, file.jobs.plan(), 1) })
      or any read_plain(_) returned file {
        has_right_stats(overview, file.workload.plan(), options.processors)
      }
  }

  processors = options.processors
  if options.time {
    file = read_plain(options.file)
    io.write_stdout("{benchmark.compare(file.workload, processors)}\n")
  } else if processors == 1 and options.plain {
    file = read_plain(options.file)
    proof rules.has_an_end(file.workload.plan())
    print_schedule(options, file, plain.simulate(file.workload))
  } else if processors == 1 {
    (jobs, blocks) = read_packed(options.file).into_parts()
    print_results(options, blocks, batched.run(jobs, cores.count()))
  } else if options.plain {
    file = read_plain(options.file)
    print_schedule(options, file, farm_plain.simulate(file.workload, processors))
  } else {
    file = read_plain(options.file)
    print_schedule(options, file, farm_batched.simulate(file.workload, processors))
  }
}

// Whether a report has the stats that the rules give, if it has any.
spec fn has_right_stats(overview: Overview, plan: Plan, processors: Int) -> Bool {
  stats = overview.stats else return true
  if processors == 1 { return stats.are_of(plan, plan.end().jobs) }
  any end: farm_rules.State {
    end.is_reached(plan, processors) and end.is_over() and stats.are_of(plan, end.jobs)
  }
}

// This has a different exit code from an `io.Error` in writing the output.
data Unreadable { reason: io.Error }

fn read_plain(file: cli.FileOrDash) -> Parsed {
  plain_parser.read_jobs(file.path()) catch io.Error(reason) { fail Unreadable { reason } }
}

fn read_packed(file: cli.FileOrDash) -> JobFile {
  input.read_jobs(file.path()) catch io.Error(reason) { fail Unreadable { reason } }
}

// How many rows of a schedule that isn't packed are laid out at a time.
const block_rows = 4096

fn print_schedule(options: Options, file: Parsed, schedule: Schedule) {
  Schedule { outcomes, usage } = schedule
  overview = Overview {
    jobs: outcomes.size,
    usage,
    longest_wait: outcomes.max_by(job => job.waiting)?.waiting else 0,
    preemption_limit: outcomes.max_by(job => job.preemptions)?.preemptions else 0,
    stats: if options.stats { Stats.of_workload(file.workload, outcomes) } else { none },
  }

  report.print(
    names.in_blocks(file.names, block_rows),
    overview,
    block => copy outcomes[block * block_rows..].first_items(block_rows),
  )
}

// Packed results are unpacked a block at a time as they're printed, which saves memory.
fn print_results(options: Options, blocks: [Names], results: Results) {
  proved require results.are_right()

  overview = Overview {
    jobs: results.jobs.totals.jobs,
    usage: results.usage(),
    longest_wait: results.findings.longest_wait,
    preemption_limit: results.jobs.totals.turns,
    stats: if options.stats { results.stats() } else { none },
  }

  report.print(blocks, overview, block => results.outcomes(block))
}

fn place(invalid: Invalid) -> LogLine {
  if invalid.line is some(line) { "line {line}" } else { "end of file" }
}

fn main() -> u8 {
  // Each flag runs the simulation that it names. Both print the same, so no test could tell.
  claim before batched.run(_, _) {
    any cli.read<Options>(_, _, _, _, _) returned asked {
      not asked.plain and asked.processors == 1
    }
  }

  claim before plain.simulate(_) {
    any cli.read<Options>(_, _, _, _, _) returned asked {
      (asked.plain or asked.time) and asked.processors == 1
    }
  }

  // One processor keeps its own simulations, which are quicker.
  claim before farm_batched.simulate(_, count) {
    any cli.read<Options>(_, _, _, _, _) returned asked {
      not asked.plain and asked.processors == count and count > 1
    }
  }

  claim before farm_plain.simulate(_, count) {
    any cli.read<Options>(_, _, _, _, _) returned asked {
      (asked.plain or asked.time) and asked.processors == count and count > 1
    }
  }

  // The stats are printed just if they're asked for, and otherwise take no time.
  claim before report.print(_, overview, _) {
    any cli.read<Options>(_, _, _, _, _) returned asked {
      asked.stats == (overview.stats is not none)
    }
  }

  claim before Stats.of_workload(_, _) {
    any cli.read<Options>(_, _, _, _, _) returned asked { asked.stats }
  }

  claim before Results.stats(_) {
    any cli.read<Options>(_, _, _, _, _) returned asked { asked.stats }
  }

  options = cli.read<Options>("rrbatch") catch e { return cli.report(e) }
  run(options) catch e {
    return match e {
      Invalid(invalid) => io.report(1, "rrbatch: {place(invalid)}: {invalid.problem.message}")
      Unreadable(file) => io.report(2, "rrbatch: {file.reason}")
      io.Error(reason) => io.report(3, "rrbatch: the output is incomplete: {reason}")
    }
  }

  0
}
