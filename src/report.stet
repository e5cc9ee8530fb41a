// Writes a schedule as a table with a row for each job, and then a summary.
import ./names { Names, char_count }
import ./plain { Schedule }

// A longer name shifts its own row, so that it doesn't pad millions of others.
const max_name_width = 40

// Writes the number at the right of a column that's `width` wide, after two spaces.
fn add_cell(edit out: List<u8>, number: Int, width: Int) {
  end = out.size + 2 + width
  out.grow_to(end, ' ')
  var at = end, rest = u64(number)
  loop {
    at -= 1
    out[at] = '0' + u8(rest % 10)
    rest /= 10
    if rest == 0 { break }
  }
}

fn write_table<E>(blocks: [Names], first_jobs: [Int], schedule: Schedule, write: fn([u8]) fails E) {
  headings = ["completion", "waiting", "preemptions"]
  var name_width = "job".size, largest = [0; 3]
  for block in blocks {
    name_width = max(name_width, min(block.longest, max_name_width))
  }

  for job in schedule.outcomes {
    for column, number in [job.completion, job.waiting, job.preemptions] {
      largest[column] = max(largest[column], number)
    }
  }

  var widths = [0; 3], out = "job".pad_end(name_width).into_bytes()
  for column, heading in headings {
    widths[column] = max(heading.size, "{largest[column]}".size)
    out.extend(heading.pad_start(2 + widths[column]))
  }

  out.push('\n')
  write(out)
  for at, block in blocks {
    var reader = names.Reader(), name = List.filled(block.most_bytes(2), u8(0))
    out.clear()
    for job in schedule.outcomes[first_jobs[at]..first_jobs[at + 1]] {
      size = reader.write_next(block, edit name)
      out.extend(name[..size])
      out.grow_by(max(name_width - char_count(name[..size]), 0), ' ')
      for column, number in [job.completion, job.waiting, job.preemptions] {
        add_cell(edit out, number, widths[column])
      }

      out.push('\n')
    }

    write(out)
  }
}

// Has at least four significant digits, however small the rate is.
fn throughput(jobs: Size, elapsed: Int) -> Text {
  if elapsed == 0 { return "none, since no time passed" }

  var places = 0, scaled = i128(jobs)
  while scaled < i128(elapsed) * 1000 {
    scaled *= 10
    places += 1
  }

  "{(F64(jobs) / F64(elapsed)).to_fixed(places)} jobs per unit of time"
}

fn with_share(time: Int, elapsed: Int) -> Text {
  if elapsed == 0 { "{time}" } else { "{time} ({(100.0 * F64(time) / F64(elapsed)).to_fixed(1)}%)" }
}

fn summary(schedule: Schedule) -> Text {
  processor = schedule.processor
  elapsed = processor.running + processor.switching + processor.idle
  """
    jobs        {schedule.outcomes.size}
    elapsed     {elapsed} (from {processor.now - elapsed} to {processor.now})
    running     {with_share(processor.running, elapsed)}
    switching   {with_share(processor.switching, elapsed)}
    idle        {with_share(processor.idle, elapsed)}
    throughput  {throughput(schedule.outcomes.size, elapsed)}
    """
}

// Passes the report to `write`, a piece at a time.
pub fn write_report<E>(
  blocks: [Names],
  first_jobs: [Int],
  schedule: Schedule,
  write: fn([u8]) fails E,
) {
  write_table(blocks, first_jobs, schedule, write)
  write("\n{summary(schedule)}\n")
}

expect throughput(3, 40) == "0.07500 jobs per unit of time"
expect throughput(25_000, 2) == "12500 jobs per unit of time"
expect throughput(1, 9_000_000_000_000_000_000) == "0.0000000000000000001111 jobs per unit of time"
