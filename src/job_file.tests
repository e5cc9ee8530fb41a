import ./samples { random_workload, workload_of }

fn parse(text: [u8]) -> JobFile {
  var parser = Parser()
  for line in text.split('\n') { parser.add_line(line) }
  parser.finish()
}

const settings = "quantum 4\nswitch 1\n"

test "comments, blank lines and spacing are ignored, and the settings go in either order" {
  file = parse("# a farm\nswitch 0\n\n quantum\t4 # ms\n  édit  3 5 2 1\nlink 0 9#last")
  expect file.workload == workload_of(4, 0, [(3, [5, 2, 1]), (0, [9])])
  expect file.names.get(0) == "édit" and file.names.get(1) == "link"
}

test "each setting is needed once, before any jobs" {
  expect parse("") fails :no_quantum
  expect parse("quantum 4") fails :no_switch
  expect parse("switch 1\na 0 1\nquantum 4") fails :no_quantum
  expect parse("quantum 4\na 0 1\nswitch 1") fails :no_switch
  expect parse("{settings}a 0 1\n{each("quantum", "switch")} 2") fails :repeated
  expect parse(
    "quantum {each("", "0", "-1", "x", "4 4", "9000000000000000001")}"
  ) fails :bad_quantum
  expect parse("switch {each("", "-1", "0.5", "1 1")}") fails :bad_switch
  expect parse(settings).workload.jobs.is_empty()
}

test "a time is a whole number within the limit" {
  time = each("-1", "+1", "1.5", "1e3", "x", "9000000000000000001", "99999999999999999999999")
  expect parse("{settings}a {time} 1") fails :bad_time
  expect parse("{settings}a 0 1 1 {time}") fails :bad_time
}

test "a job has an arrival time, and begins and ends with computation" {
  expect parse("{settings}{each("a", "a 0", "a 0 1 2", "0 5")}") fails :unpaired_bursts
}

expect parse("{settings}a 9000000000000000000 0") fails :too_long

test "a name can't disturb the terminal" {
  expect parse(concat([settings, "a", [each(u8(0), 27, 127, 255)], " 0 1"])) fails :bad_name
  expect parse("{settings}a\u{202e}b 0 1") fails :bad_name
}

test "a workload that's written out reads back the same" (seed: u64, job_count: u8) {
  workload = random_workload(seed, job_count % 20)
  var text = "quantum {workload.quantum}\nswitch {workload.switch_cost}\n"
  for at, job in workload.jobs {
    text.add("job{at} {job.arrival} {workload.bursts_of(job).map(burst => "{burst}").join(" ")}\n")
  }

  file = parse(text)
  expect file.workload == workload
  for at in 0..workload.jobs.size { expect file.names.get(at) == "job{at}" }
}

test "damaged input is read or refused, without a panic" (position: u16, new_byte: u8?) {
  var input = copy "{settings}a 0 5 2 3 # first\nb 8999999999999999000 7\n".bytes
  index = Int(position) % input.size
  if new_byte is some(byte) { input[index] = byte } else { input.truncate(index) }
  _ = parse(input) catch _ { return }
}
