import random
import system { FakeDisk, FakeStdin }
import tasks
import /src/common/samples { unpack }
import /src/common/workload { Workload }
import ./mistakes { Invalid }
import ./plain_parser

with Fs, Disk, FileInfo, FileControl = FakeDisk.new()

// Reads the text in small pieces, both from a file and as a stream.
fn expect_plain_jobs(text: Str, piece_bytes: Int) {
  io.save("jobs", text)
  expected = plain_parser.parse(text.trim_prefix("\u{feff}")).workload
  expect unpack(read_jobs("jobs", piece_bytes).jobs) == expected
  expect unpack(read_in_order(io.reader("jobs"), piece_bytes).jobs) == expected
  expect plain_parser.read_jobs("jobs").workload == expected
}

const start = "# farm\nquantum 4\nswitch 1"

test "every line is read once, wherever the pieces are cut" {
  ending = each("", "\n", "\r\n\n")
  for piece_bytes in 1..30 {
    expect_plain_jobs("{start}\na 0 5\n\n\nb 1 6 2 3\r\n# none\nc 2 7{ending}", piece_bytes)
    expect_plain_jobs("\u{feff}{start}{ending}", piece_bytes)
  }
}

test "a line can be longer than many pieces" {
  long = "long 1 1{" 2 3".repeat(500)}"
  expect_plain_jobs("{start}\n{long}\na 0 5\n{long}", each(7, 300, 2008, 2009))
}

test "the first mistake has its line, wherever the pieces are cut" {
  io.save("jobs", "{start}\na 0 5\n\n\n# none\nb 0 5 1\nc x\nquantum 4\n")
  for piece_bytes in 1..30 {
    expect read_jobs("jobs", piece_bytes) fails Invalid { line: 8, problem: :unpaired_bursts }
    expect read_in_order(io.reader("jobs"), piece_bytes) fails Invalid {
      line: 8,
      problem: :unpaired_bursts,
    }
  }
}

test "a file that shrinks as it's read isn't taken for a whole one" {
  io.save("jobs", "{start}\na 0 5\n")
  expect lines_after(io.open("jobs"), 100, 24, 50) fails io.Error { reason: :busy, .. }
}

// Each file has 8 MB, nearly all of it comments, blanks or leading zeros.
test "reading takes memory for the jobs, and not for the size of the file" {
  filler = each("# {"x".repeat(997)}\n", "{" ".repeat(999)}\n", "j 0 {"0".repeat(994)}5\n")
  text = "{start}\na 0 5\n{filler.repeat(8000)}b 1 6\n"
  io.save("jobs", text)
  expected = plain_parser.parse(text).workload.jobs.size
  limits = tasks.Limits { memory: 2 << 20 }
  expect tasks.isolated(limits, () => read_jobs("jobs", 4096).jobs.totals.jobs) == expected
  expect tasks.isolated(limits, () => read_in_order(io.reader("jobs"), 4096).jobs.totals.jobs)
    == expected
  expect tasks.isolated(limits, () => plain_parser.read_jobs("jobs").workload.jobs.size) == expected
}

type Reading = jobs(Workload) | refused(Invalid)

fn reading_of<E>(read: fn() -> Workload fails E | Invalid) -> Reading {
  Reading.jobs(read()) catch Invalid(invalid) { :refused(invalid) }
}

// The rule for carriage returns, in terms of files that have none.
fn expected_reading(text: [u8]) -> Reading {
  var clean = List<u8>()
  for at, line in text.split('\n').list() {
    content = line.filter(byte => byte != '\r')
    if not line.starts_with(content) {
      earlier = reading_of(() => plain_parser.parse(clean).workload)
      if earlier is :refused(mistake) and mistake.line is not none { return earlier }
      return :refused(Invalid { line: at + 1, problem: :stray_return })
    }

    clean.append(content + ['\n'])
  }

  reading_of(() => plain_parser.parse(clean).workload)
}

fn expect_rule_for_returns(text: [u8], piece_bytes: Int) {
  io.save("jobs", text)
  expected = expected_reading(text)
  expect reading_of(() => unpack(read_jobs("jobs", piece_bytes).jobs)) == expected
  expect reading_of(() => unpack(read_in_order(io.reader("jobs"), piece_bytes).jobs)) == expected
  expect reading_of(() => plain_parser.read_jobs("jobs").workload) == expected
}

test "carriage returns are allowed just at a line's end, wherever the pieces are cut" {
  text = "{start}\na 0 5 # 1\n\n1 2 3\n4 5 6"
  returns = each("\r", "\r\r")
  for at in 0..=text.size {
    for piece_bytes in 1..12 {
      expect_rule_for_returns(concat([text[..at], returns, text[at..]]), piece_bytes)
    }
  }
}

fn any_line(edit rng: random.Rng) -> Text {
  mistakes = ["b 1 x", "b 0 5 1", "switch 2", "b\u{7} 0 5", "b 9000000000000000000 1"]
  if rng.below(20) == 0 { return mistakes[rng.below(mistakes.size)] }

  long = "{"n".repeat(1 + rng.below(70))} 1 1{" 2 3".repeat(rng.below(60))}"
  lines = ["", " ", "# none", "a 0 5", "101 2 3", " é\t1 6 2 3 ", "c 2 7 # late", long]
  lines[rng.below(lines.size)]
}

test "a file with carriage returns is read as written, or refused at its first mistake" (
  seed: u64,
) {
  var rng = random.new(seed), text = List<u8>()
  lines =
    start.lines().map(line => "{line}") + List.filled_by(rng.below(12), _ => any_line(edit rng))
  endings = ["\n", "\n", "\n", "\r\n", "\r\n", "\r\n", "\r\r\n"]
  for line in lines { text.extend(line + endings[rng.below(endings.size)]) }
  if rng.below(2) == 0 { _ = text.pop() }

  // Each round adds a carriage return, anywhere or in place of a line feed.
  for _ in 0..4 {
    expect_rule_for_returns(text, 1 + rng.below(100))
    at = rng.below(text.size)
    if text[at] == '\n' and rng.below(2) == 0 { text[at] = '\r' } else { text.insert(at, '\r') }
  }
}
