// The plain way to read a file of jobs, a line at a time. It's used for `--plain`, for `--time` and
// for every run on several processors.
//
// It imports nothing from job_file.stet or packed.stet, so that comparing a run on one processor
// with `--plain` shows a slip in either. Keep it that way, even where their helpers are the same.
import io
import /src/common/workload { Quantum, Time, Workload }
import ./mistakes { Invalid, Problem, has_stray_return }

// Each name is followed by a line feed.
pub data Parsed { workload: Workload, names: List<u8> }

type Parser {
  quantum: Quantum? = none,
  switch_cost: Time? = none,
  workload: Workload? = none,  // It's made once both settings are known.
  names: List<u8> = [],
  lines: Int = 0,
  numbers: List<Time> = [],
}

fn parse_time(word: [u8]) -> Time? { Time.of(try word.parse_digits(10)) }

// The value on a setting's line, which has just two words.
fn parse_setting(line: [u8]) -> Time? {
  [_, value] = line.words().list() else return none
  parse_time(value)
}

// A line that has too many words to be a setting was meant as a job.
fn repeated_setting(line: [u8]) -> Problem {
  if line.words().count() >= 3 { :reserved_name } else { :repeated }
}

fn is_printable(name: [u8]) -> Bool {
  if name.all(byte => byte is '!'..='~') { return true }
  text = name.utf8() else return false
  not text.chars.any(char => char.is_unsafe_to_print())
}

fn Parser.parse_line(edit self, line_with_comment: [u8]) {
  if line_with_comment.trim_end_chars("\r").has('\r') { fail Problem.stray_return }

  line = line_with_comment[..line_with_comment.find_or_end('#')]
  var words = line.words()
  name = words.next() else return
  if name == "quantum" {
    if @quantum is not none { fail repeated_setting(line) }
    @quantum =
      Quantum.of(parse_setting(line) else fail Problem.bad_quantum) else fail Problem.bad_quantum
  } else if name == "switch" {
    if @switch_cost is not none { fail repeated_setting(line) }
    @switch_cost = parse_setting(line) else fail Problem.bad_switch
  } else {
    @numbers.clear()
    while words.next() is some(word) { @numbers.push(parse_time(word) else fail Problem.bad_time) }
    return @add_job(name) catch :unpaired_bursts {
      is_cut_short = line_with_comment.words().first() is some(word) and word.has('#')
      fail if is_cut_short { Problem.comment_in_name } else { Problem.unpaired_bursts }
    }
  }

  if @quantum is some(quantum) and @switch_cost is some(switch_cost) {
    @workload = Workload(quantum, switch_cost)
  }
}

fn Parser.missing_setting(self) -> Problem {
  if @quantum is none { :no_quantum } else { :no_switch }
}

fn Parser.add_job(edit self, name: [u8]) {
  if not is_printable(name) { fail Problem.bad_name }
  edit workload = @workload else fail @missing_setting()
  arrival = @numbers.first() else fail Problem.unpaired_bursts
  workload.add(arrival, @numbers[1..]) catch refusal {
    match refusal {
      :unpaired_bursts => fail Problem.unpaired_bursts
      :too_long => fail Problem.too_long
    }
  }

  @names.extend(name)
  @names.push('\n')
}

fn Parser.add_line(edit self, line: [u8]) {
  claim if succeeds { not has_stray_return(line, 0, line.size) }

  @lines += 1
  @parse_line(line) catch problem { fail Invalid { line: @lines, problem } }
}

fn Parser.finish(take self) -> Parsed {
  problem = @missing_setting()
  Parsed { workload: take @workload else fail Invalid { line: none, problem }, names: take @names }
}

pub fn parse(text: [u8]) -> Parsed {
  var parser = Parser {}
  for line in text.lines() { parser.add_line(line) }
  parser.finish()
}

// Reads standard input if there's no path.
pub fn read_jobs(path: Path?) -> Parsed {
  var parser = Parser {}, reader = io.reader_or_stdin(path)
  while reader.read_line() is some(line) { parser.add_line(line) }
  parser.finish()
}
