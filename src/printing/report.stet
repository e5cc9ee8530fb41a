// Prints a schedule as a table with a row for each job, and then a summary.
import cores
import io
import /src/common/schedule { Outcome, Usage }
import /src/text/digits
import /src/text/names { Names, char_count }
import ./figure { Figure }
import ./stats { Stats, Times }

// A longer name shifts its own row, so that it doesn't pad millions of others.
const max_name_width = 40

const headings = ["completion", "waiting", "preemptions"]

// What the report needs to know before it prints a row.
pub data Overview {
  jobs: Size,
  usage: Usage,
  longest_wait: Int,
  preemption_limit: Int,  // No job has more preemptions than this.
  stats: Stats?,          // if they were asked for
}

// The columns' widths. A number's includes the two spaces before it, and has room for `largest`.
data Columns { name: Int, cells: [Int; 3], largest: [Int; 3] }

fn columns_for(blocks: [Names], largest: [Int; 3]) -> Columns {
  var columns = Columns { name: "job".size, cells: [0; 3], largest }
  for block in blocks {
    columns.name = max(columns.name, min(block.longest, max_name_width))
  }

  for column, heading in headings {
    columns.cells[column] = 2 + max(heading.size, "{largest[column]}".size)
  }

  columns
}

fn Columns.heading(self) -> Text {
  var line = "job".pad_end(@name)
  for column, heading in headings { line.add(heading.pad_start(@cells[column])) }
  line + "\n"
}

// A number that's too wide for its cell would lose its first digits.
inline fn Columns.write_cell(self, column: Int, edit cell: [u8], number: Int) {
  require number <= @largest[column]

  digits.write(edit cell, number)
}

simd fn Columns.rows(self, block: Names, outcomes: [Outcome]) -> List<u8> {
  after_name = @cells.sum() + 1
  fits_column = block.is_ascii and block.longest <= @name
  overhang = if fits_column { 0 } else { block.most_bytes(outcomes.size) }
  room = outcomes.size * (@name + after_name) + overhang + max_name_width
  var out = List.filled(room, u8(0)), reader = names.Reader(), at = 0
  for job in outcomes {
    size = reader.write_next(block, edit out[at..])
    chars = if block.is_ascii { size } else { char_count(out[at..at + size]) }
    out[at + size..at + size + max_name_width].copy_from([' '; max_name_width])
    at += size + max(@name - chars, 0)
    edit row = out[at..at + after_name]
    waiting_end = @cells[0] + @cells[1]
    @write_cell(0, edit row[..@cells[0]], job.completion)
    @write_cell(1, edit row[@cells[0]..waiting_end], job.waiting)
    @write_cell(2, edit row[waiting_end..after_name - 1], job.preemptions)
    row[after_name - 1] = '\n'
    at += after_name
  }

  out.truncate(at)
  out
}

// Has at least four significant digits, however small the rate is.
fn throughput(jobs: Size, elapsed: Int) -> Text {
  var places = 0, scaled = i128(jobs)
  while scaled < i128(elapsed) * 1000 {
    scaled *= 10
    places += 1
  }

  rate = Figure.of(jobs, elapsed, places) else return "none, since no time passed"
  "{rate.text()} jobs per unit of time"
}

fn with_share(time: i128, whole: i128) -> Text {
  percentage = Figure.of(100 * time, whole, 1) else return "{time}"
  "{time} ({percentage.text()}%)"
}

fn summary(jobs: Size, usage: Usage) -> Text {
  elapsed = usage.end - usage.start
  processors = if usage.processors == 1 { "" } else { "\nprocessors  {usage.processors}" }
  """
    jobs        {jobs}{processors}
    elapsed     {elapsed} (from {usage.start} to {usage.end})
    running     {with_share(usage.running, usage.capacity())}
    switching   {with_share(usage.switching, usage.capacity())}
    idle        {with_share(usage.idle, usage.capacity())}
    throughput  {throughput(jobs, elapsed)}
    """
}

fn mean_and_longest(times: Times) -> Text {
  mean = times.mean() else return "none, since there are no jobs"
  "mean {mean.text()}, longest {times.longest}"
}

fn stats_lines(stats: Stats) -> Text {
  """
    waiting     {mean_and_longest(stats.waiting)}
    turnaround  {mean_and_longest(stats.turnaround)}
    """
}

// `outcomes_of` gives the outcomes of a block's jobs. The blocks are laid out on all cores.
pub fn print(
  blocks: [Names],
  overview: Overview,
  outcomes_of: concurrent fn(Int) -> List<Outcome>,
) {
  numbers = List.filled_by(blocks.size, block => block)

  // That column's heading is usually wide enough, which saves looking at every job.
  var most_preemptions = overview.preemption_limit
  if "{most_preemptions}".size > headings[2].size {
    most = cores.map(numbers, block => outcomes_of(block).map(job => job.preemptions).max() else 0)
    most_preemptions = most.max() else 0
  }

  columns = columns_for(blocks, [overview.usage.end, overview.longest_wait, most_preemptions])
  io.write_stdout(columns.heading())
  _ = cores.fold(
    numbers,
    :in_order,
    0,
    block => columns.rows(blocks[block], outcomes_of(block)),
    (edit _, take rows) => io.write_stdout(rows),
  )

  io.write_stdout("\n{summary(overview.jobs, overview.usage)}\n")
  if overview.stats is some(stats) { io.write_stdout("{stats_lines(stats)}\n") }
}

expect throughput(3, 40) == "0.07500 jobs per unit of time"
expect throughput(1, 100_001) == "0.000010000 jobs per unit of time"
expect throughput(25_000, 2) == "12500 jobs per unit of time"
expect throughput(1, 9_000_000_000_000_000_000) == "0.0000000000000000001111 jobs per unit of time"
