// Reads the file of jobs, and cuts it into pieces of whole lines for job_file.stet to parse.
import io
import ./job_file { Header, JobFile, Piece, padding }

// A piece and its jobs fit in a core's cache.
const usual_piece_bytes = 256 * 1024

// Reads as far as the line with the second setting.
fn read_settings(edit reader: io.Reader) -> JobFile {
  var header = Header()
  while not header.is_complete() and reader.read_line() is some(line) { header.add_line(line) }
  header.finish()
}

// About `piece_bytes` of whole lines and then the padding, or none at the end of the input.
fn next_piece(edit reader: io.Reader, piece_bytes: Int) -> List<u8>? {
  size = min(reader.fill(piece_bytes), piece_bytes)
  if size == 0 { return none }

  var text = List<u8>()
  text.reserve(size + 4 * padding)
  text.extend(reader.buffered()[..size])
  reader.skip(size)
  if text[size - 1] != '\n' and reader.read_until('\n') is some(rest) { text.extend(rest) }
  text.grow_by(padding, '\n')
  text
}

// Reads standard input if there's no path.
pub fn read_jobs(path: Path?, piece_bytes: Int = usual_piece_bytes) -> JobFile {
  var reader = io.reader_or_stdin(path), file = read_settings(edit reader)
  while next_piece(edit reader, piece_bytes) is some(text) {
    file.add(Piece(text, file.jobs.settings))
  }

  file
}
