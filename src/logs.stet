// Turns a log file into its steps. The cores each read, parse and integrate one piece at a time, so
// the samples of a long log are never all in memory.
import cores
import io
import ./rows { Damage, Layout, Problem, Rows }
import ./samples { Sample, Samples }
import ./steps { Thresholds, Timeline }

// Small enough that a piece's text and its samples stay in one core's cache. Where the pieces end
// doesn't depend on the number of cores, so neither do the totals.
const default_piece_bytes = 256 * 1024

// How much is read at a time while looking for the end of a line.
const line_search_bytes = 1024

// A log, as far as it had been written when it was opened.
type Source { file: io.File, size: Size }

fn Source.read(self, from: Size, most_bytes: Size) -> List<u8> {
  require from <= @size

  @file.read_exact(from, min(most_bytes, @size - from)) else fail @file.error(:changed)
}

// Returns the bytes from `from` through the next newline, or to the end of the log.
fn Source.rest_of_line(self, from: Size) -> List<u8> {
  var line = List<u8>()
  for at in from..@size by line_search_bytes {
    more = @read(at, line_search_bytes)
    if more.find('\n') is some(end) { return line + more[..end + 1] }
    line.extend(more)
  }

  line
}

// What some consecutive lines hold. If there's a problem, it's with the last of them. A piece can't
// report that itself, since it doesn't know how many lines precede it, or whether they're sound.
data Piece { lines: Size, ends: Ends?, timeline: Timeline, problem: Problem? }
data Ends { first: Sample, first_line: Size, last: Sample }

// A line belongs to the piece that holds the newline before it, so the header is in none.
fn Source.piece(self, from: Size, bytes: Size, layout: Layout, thresholds: Thresholds) -> Piece {
  var text = @read(from, bytes + line_search_bytes)
  own_bytes = min(bytes, text.size)
  newline = text[..own_bytes].find('\n')
    else return Piece { lines: 0, ends: none, timeline: Timeline.new(), problem: none }

  match text[own_bytes..].find('\n') {
    some(end) => text.truncate(own_bytes + end + 1)
    none => text.extend(@rest_of_line(from + text.size))
  }

  found = layout.parse_rows(text[newline + 1..])
  Piece {
    lines: found.lines,
    ends: ends_of(found),
    timeline: steps.split(found.samples, thresholds),
    problem: found.problem,
  }
}

fn ends_of(found: Rows) -> Ends? {
  count = found.samples.count()
  if count == 0 { return none }
  Ends {
    first: found.samples.at(0),
    first_line: found.first_sample_line,
    last: found.samples.at(count - 1),
  }
}

// The pieces so far.
data Progress { lines: Size, last: Sample?, timeline: Timeline }

fn Progress.add(edit self, piece: Piece, thresholds: Thresholds) {
  if piece.ends is some(ends) {
    // The interval between two pieces is in neither of them.
    if @last is some(last) {
      if ends.first.time < last.time {
        fail Damage { line: @lines + ends.first_line, problem: :time_goes_back }
      }

      @timeline.append(steps.split(Samples.of([last, ends.first]), thresholds))
    }

    @timeline.append(piece.timeline)
    @last = ends.last
  }

  @lines += piece.lines
  if piece.problem is some(problem) { fail Damage { line: @lines, problem } }
}

pub fn read(
  path: Path,
  thresholds: Thresholds,
  piece_bytes: Size = default_piece_bytes,
) -> Timeline {
  require piece_bytes > 0

  file = io.open(path)
  stat = file.stat()
  if stat.kind != :file { fail file.error(:not_file) }
  source = Source { file, size: stat.size }
  layout = rows.parse_header(source.rest_of_line(0))
  cores.fold(
    List.filled_by(source.size.ceil_div(piece_bytes), index => index * piece_bytes),
    :in_order,
    Progress { lines: 1, last: none, timeline: Timeline.new() },
    from => source.piece(from, piece_bytes, layout, thresholds),
    (edit progress, take piece) => progress.add(piece, thresholds),
  ).timeline
}
