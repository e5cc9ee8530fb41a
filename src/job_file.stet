// Reads a file of jobs, a line at a time. README.md gives the format.
import ./workload { Quantum, Time, Workload }

pub table Problem | message: LogLine {
  bad_quantum     | "expected `quantum N`, with a whole number from 1 to 9e18"
  bad_switch      | "expected `switch N`, with a whole number from 0 to 9e18"
  repeated        | "this setting was already given"
  no_quantum      | "expected a line `quantum N` before any jobs"
  no_switch       | "expected a line `switch N` before any jobs"
  bad_name        | "a job's name has to be printable UTF-8"
  bad_time        | "a time has to be a whole number from 0 to 9e18, written in digits"
  unpaired_bursts | "expected NAME ARRIVAL CPU, and then any number of pairs IO CPU"
  too_long        | "the jobs up to here could run past time 9e18, so use a larger unit of time"
}

// The jobs' names, in one buffer, as there may be millions.
pub type Names { bytes: List<u8> = [], ends: List<Size> = [] }

pub fn Names.get(self, job: Size) -> [u8] {
  @bytes[(if job == 0 { 0 } else { @ends[job - 1] })..@ends[job]]
}

pub data JobFile { workload: Workload, names: Names }

pub type Parser {
  quantum: Quantum? = none,
  switch_cost: Time? = none,
  workload: Workload? = none,  // It's made once both settings are known.
  names: Names = Names {},
  numbers: List<Time> = [],  // The current line's, kept to save an allocation for each job.
}

pub fn Parser.new() -> Parser { Parser {} }

fn parse_time(word: [u8]) -> Time? { Time.of(try word.parse_digits(10)) }

// The value on a setting's line, which has just two words.
fn parse_setting(line: [u8]) -> Time? {
  [_, value] = line.words().list() else return none
  parse_time(value)
}

fn is_printable(name: [u8]) -> Bool {
  if name.all(byte => byte is '!'..='~') { return true }
  text = name.utf8() else return false
  not text.chars.any(char => char.is_unsafe_to_print())
}

pub fn Parser.add_line(edit self, line_with_comment: [u8]) {
  line = line_with_comment[..line_with_comment.find_or_end('#')]
  var words = line.words()
  name = words.next() else return
  if name == "quantum" {
    if @quantum is not none { fail Problem.repeated }
    @quantum =
      Quantum.of(parse_setting(line) else fail Problem.bad_quantum) else fail Problem.bad_quantum
  } else if name == "switch" {
    if @switch_cost is not none { fail Problem.repeated }
    @switch_cost = parse_setting(line) else fail Problem.bad_switch
  } else {
    @numbers.clear()
    while words.next() is some(word) { @numbers.push(parse_time(word) else fail Problem.bad_time) }
    return @add_job(name)
  }

  if @quantum is some(quantum) and @switch_cost is some(switch_cost) {
    @workload = Workload(quantum, switch_cost)
  }
}

fn Parser.missing_setting(self) -> Problem {
  if @quantum is none { :no_quantum } else { :no_switch }
}

fn Parser.add_job(edit self, name: [u8]) {
  if not is_printable(name) { fail Problem.bad_name }
  edit workload = @workload else fail @missing_setting()
  arrival = @numbers.first() else fail Problem.unpaired_bursts
  workload.add(arrival, @numbers[1..]) catch refusal {
    match refusal {
      :unpaired_bursts => fail Problem.unpaired_bursts
      :too_long => fail Problem.too_long
    }
  }

  @names.bytes.extend(name)
  @names.ends.push(@names.bytes.size)
}

pub fn Parser.finish(take self) -> JobFile {
  problem = @missing_setting()
  workload = take @workload else fail problem
  JobFile { workload, names: take @names }
}
