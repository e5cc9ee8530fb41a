// Reads a file of jobs. README.md gives the format. The settings are read a line at a time, and the
// rest in pieces of whole lines, each of which can be parsed without those before it.
import masks
import /src/common/workload { Quantum, Refusal, Time, max_time }
import /src/one_processor/packing/packed { Block, Packed, Settings, Totals }
import /src/text/digits
import /src/text/names { Names }
import ./mistakes { Invalid, Problem, has_stray_return }

fn parse_time(word: [u8]) -> Time? { Time.of(try word.parse_digits(10)) }

// The value on a setting's line, which has just two words.
fn parse_setting(line: [u8]) -> Time? {
  [_, value] = line.words().list() else return none
  parse_time(value)
}

// A line that has too many words to be a setting was meant as a job.
fn repeated_setting(line: [u8]) -> Problem {
  if line.words().count() >= 3 { :reserved_name } else { :repeated }
}

fn is_printable(name: [u8]) -> Bool {
  if name.all(byte => byte is '!'..='~') { return true }
  text = name.utf8() else return false
  not text.chars.any(char => char.is_unsafe_to_print())
}

// The part of a line before its comment. Even a comment can't have a stray carriage return.
fn content_of(line: [u8]) -> [u8] {
  claim if succeeds { not has_stray_return(line, 0, line.size) }

  if line.find('\r') is some(at) and line.skip(at, "\r") < line.size { fail Problem.stray_return }
  line[..line.find_or_end('#')]
}

// Checks the words of a job's line, and returns its numbers.
fn parse_job(name: [u8], line: [u8]) -> List<Time> {
  var words = line.words(), numbers = List<Time>()
  _ = words.next()
  while words.next() is some(word) { numbers.push(parse_time(word) else fail Problem.bad_time) }
  if not is_printable(name) { fail Problem.bad_name }
  numbers
}

// The start of a file, until both settings are known.
pub type Header { quantum: Quantum? = none, switch_cost: Time? = none, lines: Int = 0 }

pub fn Header.new() -> Header { Header {} }

pub fn Header.is_complete(self) -> Bool { @quantum is not none and @switch_cost is not none }

fn Header.missing_setting(self) -> Problem {
  if @quantum is none { :no_quantum } else { :no_switch }
}

fn Header.add_setting(edit self, line: [u8]) {
  name = line.words().first() else return
  if name == "quantum" {
    if @quantum is not none { fail repeated_setting(line) }
    @quantum =
      Quantum.of(parse_setting(line) else fail Problem.bad_quantum) else fail Problem.bad_quantum
  } else if name == "switch" {
    if @switch_cost is not none { fail repeated_setting(line) }
    @switch_cost = parse_setting(line) else fail Problem.bad_switch
  } else {
    _ = parse_job(name, line)
    fail @missing_setting()
  }
}

pub fn Header.add_line(edit self, line: [u8]) {
  require not line.has('\n')
  claim if succeeds { not has_stray_return(line, 0, line.size) }

  @lines += 1
  @add_setting(content_of(line)) catch problem { fail Invalid { line: @lines, problem } }
}

// Each block of the jobs has its own names.
pub type JobFile { pub readonly jobs: Packed, pub readonly names: List<Names> = [], lines: Int }
  claim @jobs.is_new() and @jobs.plan().fits(max_time)

pub fn JobFile.into_parts(take self) -> (Packed, List<Names>) {
  claim result.0.is_new()

  JobFile { jobs, names: blocks, .. } = take self
  (jobs, blocks)
}

// A file that has no jobs yet.
pub fn Header.finish(self) -> JobFile {
  (some(quantum), some(switch_cost)) = (@quantum, @switch_cost)
    else fail Invalid { line: none, problem: @missing_setting() }

  JobFile { jobs: Packed(Settings(quantum, switch_cost)), lines: @lines }
}

// A piece's text ends with this many line feeds that aren't part of it. They end its last line, and
// let the parser read ahead.
pub const padding = 128

data PieceJobs { block: Block, names: Names = Names(), lines: Int = 0 }

// Some whole lines, and their jobs unless they have a mistake.
pub type Piece { text: List<u8>, start: Int, parsed: PieceJobs? }

// The lines begin at `start` in `text`, which has to end with the padding.
pub fn Piece.new(take text: List<u8>, settings: Settings, start: Int = 0) -> Piece {
  parsed: PieceJobs? = parse_lines(text[start..], settings) catch _ { none }
  Piece { text, start, parsed }
}

// Adds the piece that comes next in the file.
pub fn JobFile.add(edit self, take piece: Piece) {
  if take piece.parsed is some(parsed) and @jobs.totals.has_room_for(parsed.block.totals) {
    @lines += parsed.lines
    if parsed.block.totals.jobs > 0 {
      @jobs.append(parsed.block) catch _ { panic("there's room for these jobs") }
      @names.push(take parsed.names)
    }

    return
  }

  fail @first_mistake(piece.text[piece.start..])
}

// Goes through the lines of a piece that can't be added. Its first mistake may be a job that's only
// too long with those of the earlier pieces, which `parse_lines` doesn't know of.
fn JobFile.first_mistake(self, text: [u8]) -> Invalid {
  var parsed = PieceJobs { block: Block(@jobs.settings) }, line = @lines
  for line_text in text.split('\n') {
    line += 1
    parsed.add_any_line(line_text) catch problem { return Invalid { line, problem } }
    if not @jobs.totals.has_room_for(parsed.block.totals) {
      return Invalid { line, problem: :too_long }
    }
  }

  panic("the piece has a mistake")
}

simd fn parse_lines(text: [u8], settings: Settings) -> PieceJobs {
  claim if succeeds { not has_stray_return(text, 0, text.size - padding) }

  var parsed = PieceJobs { block: Block(settings) }
  var at = 0
  var numbers: Numbers = [0; max_usual_numbers]
  while at < text.size - padding {
    parsed.lines += 1
    if scan_usual_line(text, at, edit numbers) is some(line) {
      add_job(edit parsed.block, numbers[..line.count])
      parsed.names.add(text[at..], line.name_size, line.name_size)
      at = line.end + 1
    } else {
      end = at + text[at..].find_or_end('\n')
      parsed.add_any_line(text[at..end])
      at = end + 1
    }
  }

  parsed.names.finish()
  parsed
}

inline fn add_job(edit block: Block, numbers: [Time]) {
  arrival = numbers.first() else fail Problem.unpaired_bursts
  block.add(arrival, numbers[1..]) catch refusal {
    match refusal {
      :unpaired_bursts => fail Problem.unpaired_bursts
      :too_long => fail Problem.too_long
    }
  }
}

fn PieceJobs.add_any_line(edit self, line_with_comment: [u8]) {
  claim if succeeds {
    not has_stray_return(line_with_comment, 0, line_with_comment.size)
  }

  line = content_of(line_with_comment)
  name = line.words().first() else return
  if name == "quantum" or name == "switch" { fail repeated_setting(line) }
  numbers = parse_job(name, line)
  if numbers.is_empty() and line_with_comment.words().first() != name {
    fail Problem.comment_in_name
  }

  add_job(edit @block, numbers)
  @names.add(name + [0; names.row_bytes], name.size, names.char_count(name))
}

// A row of 64 bytes has up to half as many numbers.
const max_usual_numbers = 96

type Numbers = [Time; max_usual_numbers]

// `end` is where its line feed is.
data UsualLine { name_size: Int, count: Int, end: Int }

// Reads a line that's an ASCII name and then some numbers, with only spaces and tabs between them.
inline fn scan_usual_line(text: [u8], start: Int, edit numbers: Numbers) -> UsualLine? {
  claim if result is some(line) { not has_stray_return(text, start, line.end + 1) }

  var at = start
  loop {
    invariant start <= at and every k in start..at { text[k] != '\r' }

    row = text[at..at + 32]
    size =
      (~masks.bitmask_x32(k => (row[k] -% '!' <= '~' - '!') & (row[k] != '#'))).trailing_zeros()
    at += size
    if size < 32 { break }
  }

  name = text[start..at]
  if name.is_empty() or name == "quantum" or name == "switch" { return none }

  // Each row gives the bounds of all its numbers at once, so that none waits for the one before.
  var count = 0
  loop {
    invariant start <= at and every k in start..at { text[k] != '\r' }

    if count > max_usual_numbers - 32 { return none }
    row = text[at..at + 64 + digits.max_read]
    is_digit = masks.bitmask_x64(k => row[k] -% '0' < 10)
    is_other = ~(is_digit | masks.bitmask_x64(k => (row[k] == ' ') | (row[k] == '\t')))
    var starts = is_digit & ~(is_digit <<% 1)
    var ends = ~is_digit & (is_digit <<% 1) & (is_other ^ (is_other -% 1))
    while ends != 0 {
      first = masks.first_set_bit(starts)
      size = masks.first_set_bit(ends) - first
      if not (1 <= size <= digits.max_read) { return none }
      numbers[count] = digits.read(row[first..first + digits.max_read], size)
      count += 1
      (starts, ends) = (masks.clear_first_set_bit(starts), masks.clear_first_set_bit(ends))
    }

    if is_other != 0 {
      at += masks.first_set_bit(is_other)
      break
    }

    // The next row begins with any number that this one cut off.
    if starts & 1 != 0 { return none }
    at += masks.first_set_bit(starts)
  }

  if text[at] == '\r' { at += 1 }
  if text[at] == '\n' { UsualLine { name_size: name.size, count, end: at } } else { none }
}
