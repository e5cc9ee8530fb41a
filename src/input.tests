import system { FakeDisk, FakeStdin }
import tasks
import ./job_file { Invalid }
import ./plain_parser
import ./samples { unpack }

with Fs, Disk, FileInfo, FileControl = FakeDisk.new()

// Reads the text in small pieces, both from a file and as a stream.
fn expect_plain_jobs(text: Str, piece_bytes: Int) {
  io.save("jobs", text)
  expected = plain_parser.parse(text.trim_prefix("\u{feff}")).workload
  expect unpack(read_jobs("jobs", piece_bytes).jobs) == expected
  expect unpack(read_in_order(io.reader("jobs"), piece_bytes).jobs) == expected
  expect plain_parser.read_jobs("jobs").workload == expected
}

const start = "# farm\nquantum 4\nswitch 1"

test "every line is read once, wherever the pieces are cut" {
  ending = each("", "\n", "\r\n\n")
  for piece_bytes in 1..30 {
    expect_plain_jobs("{start}\na 0 5\n\n\nb 1 6 2 3\r\n# none\nc 2 7{ending}", piece_bytes)
    expect_plain_jobs("\u{feff}{start}{ending}", piece_bytes)
  }
}

test "a line can be longer than many pieces" {
  long = "long 1 1{" 2 3".repeat(500)}"
  expect_plain_jobs("{start}\n{long}\na 0 5\n{long}", each(7, 300, 2008, 2009))
}

test "the first mistake has its line, wherever the pieces are cut" {
  io.save("jobs", "{start}\na 0 5\n\n\n# none\nb 0 5 1\nc x\nquantum 4\n")
  for piece_bytes in 1..30 {
    expect read_jobs("jobs", piece_bytes) fails Invalid { line: 8, problem: :unpaired_bursts }
    expect read_in_order(io.reader("jobs"), piece_bytes) fails Invalid {
      line: 8,
      problem: :unpaired_bursts,
    }
  }
}

test "a file that shrinks as it's read isn't taken for a whole one" {
  io.save("jobs", "{start}\na 0 5\n")
  expect lines_after(io.open("jobs"), 100, 24, 50) fails io.Error { reason: :busy, .. }
}

// Each file has 8 MB, nearly all of it comments, blanks or leading zeros.
test "reading takes memory for the jobs, and not for the size of the file" {
  filler = each("# {"x".repeat(997)}\n", "{" ".repeat(999)}\n", "j 0 {"0".repeat(994)}5\n")
  text = "{start}\na 0 5\n{filler.repeat(8000)}b 1 6\n"
  io.save("jobs", text)
  expected = plain_parser.parse(text).workload.jobs.size
  limits = tasks.Limits { memory: 2 << 20 }
  expect tasks.isolated(limits, () => read_jobs("jobs", 4096).jobs.totals.jobs) == expected
  expect tasks.isolated(limits, () => read_in_order(io.reader("jobs"), 4096).jobs.totals.jobs)
    == expected
  expect tasks.isolated(limits, () => plain_parser.read_jobs("jobs").workload.jobs.size) == expected
}
