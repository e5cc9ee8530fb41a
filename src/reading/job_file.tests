import random
import /src/common/samples { any_time, file_of, random_workload, unpack, workload_of }
import ./plain_parser

fn names_in(file: JobFile) -> List<u8> {
  var list = List<u8>(), out = List.filled(1000, u8(0))
  for block, block_names in file.names {
    var reader = names.Reader()
    for _ in file.jobs.first_jobs[block]..file.jobs.first_jobs[block + 1] {
      size = reader.write_next(block_names, edit out)
      list.append(out[..size] + ['\n'])
    }
  }

  list
}

fn parse_in_pieces(text: [u8], piece_lines: Int) -> plain_parser.Parsed {
  lines = text.split_inclusive('\n')
  var header = Header()
  while header.lines < lines.size and not header.is_complete() {
    header.add_line(lines[header.lines].cut('\n').0)
  }

  var file = header.finish()
  for part in lines[header.lines..].chunks(piece_lines) {
    file.add(Piece(concat(part) + ['\n'; padding], file.jobs.settings))
  }

  plain_parser.Parsed { workload: unpack(file.jobs), names: names_in(file) }
}

// Also checks that the plain parser finds the same jobs, or the same mistake on the same line.
fn parse(text: [u8], piece_lines: Int = 3) -> plain_parser.Parsed {
  expected = plain_parser.parse(text) catch mistake {
    _ = parse_in_pieces(text, piece_lines) catch found {
      expect found == mistake
      fail found.problem
    }

    panic("a mistake was accepted")
  }

  found = parse_in_pieces(text, piece_lines) catch _ { panic("a valid file was refused") }
  expect found == expected
  found
}

fn refusal_of(text: [u8]) -> Problem? {
  _ = parse(text) catch problem { return problem }
  none
}

const settings = "quantum 4\nswitch 1\n"

test "comments, blank lines and spacing are ignored, and the settings go in either order" {
  file = parse("# a farm\nswitch 0\n\n quantum\t4 # ms\n  édit  3 5 2 1\nlink 0 9#last")
  expect file.workload == workload_of(4, 0, [(3, [5, 2, 1]), (0, [9])])
  expect file.names == "édit\nlink\n"
}

test "each setting is needed once, before any jobs" {
  expect parse("") fails :no_quantum
  expect parse("quantum 4") fails :no_switch
  expect parse("switch 1\na 0 1\nquantum 4") fails :no_quantum
  expect parse("quantum 4\na 0 1\nswitch 1") fails :no_switch
  expect parse("{settings}a 0 1\n{each("quantum", "switch")} 2") fails :repeated
  expect parse(
    "quantum {each("", "0", "-1", "x", "4 4", "9000000000000000001")}"
  ) fails :bad_quantum
  expect parse("switch {each("", "-1", "0.5", "1 1")}") fails :bad_switch
  expect parse(settings).workload.jobs.is_empty()
}

test "a setting's line can end with carriage returns" {
  expect parse("quantum 4\r\nswitch 1\r\r\n") == parse(settings)
  expect parse("quantum \r\nswitch 1\n") fails :bad_quantum
}

test "a time is a whole number within the limit" {
  time = each("-1", "+1", "1.5", "1e3", "x", "9000000000000000001", "99999999999999999999999")
  expect parse("{settings}a {time} 1") fails :bad_time
  expect parse("{settings}a 0 1 1 {time}") fails :bad_time
}

test "a job has an arrival time, and begins and ends with computation" {
  expect parse("{settings}{each("a", "a 0", "a 0 1 2", "0 5")}") fails :unpaired_bursts
}

expect parse("{settings}a 9000000000000000000 0") fails :too_long

test "a name can't disturb the terminal" {
  expect parse(concat([settings, "a", [each(u8(0), 27, 127, 255)], " 0 1"])) fails :bad_name
  expect parse("{settings}a\u{202e}b 0 1") fails :bad_name
}

test "a job that's only refused for its name is told what's wrong with the name" {
  (name, problem) = each(
    ("build#12", Problem.comment_in_name),
    ("é#", :comment_in_name),
    ("7##7", :comment_in_name),
    ("{"n".repeat(64)}#1", :comment_in_name),
    ("quantum", :reserved_name),
    ("switch", :reserved_name),
    ("a\u{7}", :bad_name),
    ("a\u{7}#1", :bad_name),
  )

  for before in ["", " \t", "a 0 1\n".repeat(7)] {
    for after in [" 0 5", "\t0\t5 2 3\n", " 0 5\r\nb 0 1\r\n", " 0 5#late\n"] {
      _ = parse("{settings}{before}job{after}")
      expect refusal_of("{settings}{before}{name}{after}") == problem
    }
  }
}

test "a # is only blamed if it directly follows the name, and leaves the job with no bursts" {
  line = each("build #12 0 5", "build\t#", "5 5#12", "a 0 1 2#3")
  expect parse("{settings}{line}") fails :unpaired_bursts
  expect parse("{settings}switch#1 0 5") fails :repeated
  expect parse("quantum 4\nbuild#12 0 5") fails :no_switch
}

test "a setting that was already given is taken for a job if it has three words or more" {
  name = each("quantum", "switch")
  for before in ["{name} 1\n", "{settings}"] {
    for rest in [" 0 5", " x y", " 0 5 1", "\t0\t5#"] {
      expect parse("{before}{name}{rest}") fails :reserved_name
    }

    for rest in ["", " 2", " 2 \r\n", " 2 # was 1", " 2#3 4"] {
      expect parse("{before}{name}{rest}") fails :repeated
    }
  }

  expect parse("quantum 4\nswitch 0 5") fails :bad_switch
}

test "a workload that's written out reads back the same" (seed: u64, job_count: u8) {
  workload = random_workload(seed, job_count % 20)
  file = parse(file_of(workload, at => "job{at}"))
  expect file.workload == workload
  for at in 0..workload.jobs.size { expect file.names.lines()[at] == "job{at}" }
}

test "damaged input is read or refused, without a panic" (position: u16, new_byte: u8?) {
  var input = copy "{settings}a 0 5 2 3 # first\nb 8999999999999999000 7\n".bytes
  index = Int(position) % input.size
  if new_byte is some(byte) { input[index] = byte } else { input.truncate(index) }
  _ = parse(input) catch _ { return }
}

test "any byte, anywhere in a line, is read as the plain parser does" {
  line = each("switch1 12345678 9\n", "a 0 1\r\n")
  for at in 0..line.size {
    for byte in 0..256 {
      _ = parse(concat([settings, line[..at], [u8(byte)], line[at + 1..]])) catch _ { continue }
    }
  }
}

fn any_line(edit rng: random.Rng) -> Text {
  job_names = ["a", "build-12", "build-13", "édit", "quantum2", "n".repeat(31 + rng.below(35))]
  var line = ["", "", "", " "][rng.below(4)] + job_names[rng.below(job_names.size)]
  for _ in 0..[2, 2, 4, 6, 64, 100][rng.below(6)] {
    line.add([" ", " ", " ", " ", "\t", "   ", " 00"][rng.below(7)])
    line.add_int(any_time(edit rng) >> rng.below(64))
  }

  line + ["\n", "\n", "\n", "\r\n", " \n", "\n\n", " # 1\n"][rng.below(7)]
}

test "generated files are read as the plain parser does" (seed: u64, piece_lines: u8) {
  var rng = random.new(seed), text = "quantum 1000\nswitch {rng.below(3000)}\n"
  for _ in 0..20 { text.add(any_line(edit rng)) }
  _ = parse(text, 1 + piece_lines % 20) catch :too_long { return }
}

test "a job that's too long with earlier pieces' jobs is found before a later mistake" {
  text = "{settings}a 0 4000000000000000000\nb 0 1\nc 0 4000000000000000000\nd 0 x\n"
  expect parse_in_pieces(text, each(1, 2, 4)) fails Invalid { line: 5, problem: :too_long }
}

test "a number is read wherever a row of the scanner cuts it" {
  number = each("7", "123456789", "123456789012345678", "{"0".repeat(70)}5")
  for blanks in 1..140 {
    expect parse("{settings}a 1{" ".repeat(blanks)}{number}").workload.bursts
      == [Time(number.to_int() else 0)]
  }
}
