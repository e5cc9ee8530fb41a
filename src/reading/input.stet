// Reads the file of jobs, and cuts it into pieces of whole lines that are parsed on all cores.
import cores
import io
import ./job_file { Header, JobFile, Piece, padding }

// A piece and its jobs fit in a core's cache.
const usual_piece_bytes = 256 * 1024

// Reads as far as the line with the second setting.
fn read_settings(edit reader: io.Reader) -> JobFile {
  var header = Header()
  while not header.is_complete() and reader.read_line() is some(line) { header.add_line(line) }
  header.finish()
}

// About `piece_bytes` of whole lines and then the padding, or none at the end of the input.
fn next_piece(edit reader: io.Reader, piece_bytes: Int) -> List<u8>? {
  size = min(reader.fill(piece_bytes), piece_bytes)
  if size == 0 { return none }

  var text = List<u8>()
  text.reserve(size + 4 * padding)
  text.extend(reader.buffered()[..size])
  reader.skip(size)
  if text[size - 1] != '\n' and reader.read_until('\n') is some(rest) { text.extend(rest) }
  text.grow_by(padding, '\n')
  text
}

fn read_in_order(take input: io.Reader, piece_bytes: Int) -> JobFile {
  var reader = input, start = read_settings(edit reader)
  settings = start.jobs.settings

  // A single piece takes less time than starting the other cores does.
  start.add(Piece(next_piece(edit reader, piece_bytes) else return start, settings))
  if reader.fill(1) == 0 { return start }

  (jobs, _) = cores.fold_stream(
    reader,
    (edit source) => next_piece(edit source, piece_bytes),
    :in_order,
    start,
    (take text) => Piece(text, settings),
    JobFile.add,
  )

  jobs
}

// How far past its end a piece is read at first, to find the end of its last line and
// leave room for the padding.
const usual_line_bytes = 512

fn read_range(file: io.File, from: Int, to: Int) -> List<u8> {
  file.read_exact(from, to - from) else fail file.error(:busy)
}

// The lines that follow the line feeds from `from` up to `to`, and then the padding. Their text
// begins at the position that's returned with it.
fn lines_after(file: io.File, file_size: Int, from: Int, to: Int) -> (List<u8>, Int) {
  var text = read_range(file, from, min(to + usual_line_bytes, file_size))
  first_feed = text[..to - from].find('\n') else return (List.filled(padding, '\n'), 0)

  var end = to - from
  loop {
    end += text[end..].find_or_end('\n')
    if end < text.size or from + end == file_size { break }
    text.append(read_range(file, from + end, min(from + 2 * end, file_size)))
  }

  text.truncate(end + 1)
  text.grow_by(padding, '\n')
  (text, first_feed + 1)
}

// Each core reads its own pieces, since copying them is a good part of the work.
fn read_side_by_side(file: io.File, piece_bytes: Int) -> JobFile {
  var reader = file.reader(), start = read_settings(edit reader)
  settings = start.jobs.settings
  size = reader.size() else fail file.error(:busy)

  // The first piece begins at the line feed that ends the settings.
  first = reader.position() - 1
  froms = List.filled_by((size - first).ceil_div(piece_bytes), piece => first + piece * piece_bytes)
  cores.fold(froms, :in_order, start, from => {
    (text, first_line) = lines_after(file, size, from, min(from + piece_bytes, size))
    Piece(text, settings, first_line)
  }, JobFile.add)
}

// Anything that's wrong with the path is reported when it's opened.
fn is_large_file(path: Path, piece_bytes: Int) -> Bool {
  stat = (io.stat(path) catch _ { none }) else return false
  stat.kind is :file and stat.size > piece_bytes
}

// Reads standard input if there's no path.
pub fn read_jobs(path: Path?, piece_bytes: Int = usual_piece_bytes) -> JobFile {
  if path is some(name) and is_large_file(name, piece_bytes) {
    return read_side_by_side(io.open(name), piece_bytes)
  }

  read_in_order(io.reader_or_stdin(path), piece_bytes)
}
