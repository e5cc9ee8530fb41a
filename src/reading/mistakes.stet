// What can be wrong with a file of jobs, in the words that both parsers use.

pub table Problem | message: LogLine {
  stray_return    | "stray carriage return: a line has to end with a line feed (LF) or with CR LF"
  bad_quantum     | "expected `quantum N`, with a whole number from 1 to 9e18"
  bad_switch      | "expected `switch N`, with a whole number from 0 to 9e18"
  repeated        | "this setting was already given"
  no_quantum      | "expected a line `quantum N` before any jobs"
  no_switch       | "expected a line `switch N` before any jobs"
  bad_name        | "a job's name has to be printable UTF-8"
  comment_in_name | "`#` starts a comment and can't be in a name"
  reserved_name   | "`quantum` and `switch` can't be a job's name"
  bad_time        | "a time has to be a whole number from 0 to 9e18, written in digits"
  unpaired_bursts | "expected NAME ARRIVAL CPU, and then any number of pairs IO CPU"
  too_long        | "the jobs up to here could run past time 9e18, so use a larger unit of time"
}

// There's no line if the problem is that the file ended.
pub data Invalid { line: Int?, problem: Problem }

// Whether there's a carriage return from `from` up to `to` that has more of its line after it.
pub spec fn has_stray_return(text: [u8], from: Int, to: Int) -> Bool {
  any at in from..to {
    0 <= at < text.size - 1 and text[at] == '\r' and text[at + 1] is not '\r' | '\n'
  }
}
