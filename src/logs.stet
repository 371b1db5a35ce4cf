// Turns log files into their steps. The cores each read, parse and integrate one piece at a time,
// so the samples of a long log are never all in memory.
import cores
import io
import ./formats { Format }
import ./headers
import ./punctuation { Punctuation }
import ./rows { Damage, Layout, Problem, Rows }
import ./samples { Sample, Samples }
import ./shapes { Shapes }
import ./steps { Recording, Step, Thresholds, Timeline }

// Where the pieces and chunks end doesn't depend on the number of cores, so neither do the totals.
pub data Sizes {
  piece: Size = 4 << 20,    // the bytes that a core takes on at a time
  chunk: Size = 124 << 10,  // how many of those it reads at once, which stay in its cache
} where piece > 0, chunk > 0

// How much is read at a time while looking for the end of a line.
const line_search_bytes = 1024

// The system copies fastest from the start of a cache line.
const read_alignment = 64

// A file, as far as it had been written when it was opened.
type Source { file: io.File, size: Size }

// The file held this, and every read of it so far has agreed.
spec fn Source.holds(self, contents: [u8]) -> Bool {
  @size <= contents.size and io.holds(@file.name, contents)
}

fn Source.read(self, from: Size, edit into: [u8]) {
  proved require from + into.size <= @size
  claim every contents: List<u8> {
    if succeeds and @holds(contents) { into == contents[from..from + into.size] }
  }

  if @file.read_at(from, edit into) < into.size { fail @file.error(:changed) }
}

// Returns the offset after the first newline in `from..to`.
fn Source.after_newline(self, from: Size, to: Size) -> Size? {
  proved require to <= @size
  claim if succeeds and result is some(end) { from < end <= to }
  claim every contents: List<u8> {
    if succeeds and @holds(contents) {
      if result is some(end) {
        contents[end - 1] == '\n' and every at in from..end - 1 { contents[at] != '\n' }
      } else {
        every at in from..to { contents[at] != '\n' }
      }
    }
  }

  var buffer = [u8(0); line_search_bytes]
  var at = from
  while at < to {
    invariant from <= at
    invariant every contents: List<u8> {
      if @holds(contents) {
        every done in from..min(at, to) { contents[done] != '\n' }
      }
    }

    edit text = buffer[..min(line_search_bytes, to - at)]
    @read(at, edit text)
    prove every contents: List<u8> {
      if @holds(contents) {
        every place in at..at + text.size { contents[place] == text[place - at] }
      }
    }

    if text.find('\n') is some(newline) { return at + newline + 1 }
    at += text.size
  }

  none
}

fn Source.end_of_line(self, from: Size) -> Size { @after_newline(from, @size) else @size }

fn Source.ends_in_number(self, marks: Punctuation) -> Bool {
  require @size > 0

  var last = [u8(0)]
  @read(@size - 1, edit last)
  marks.standardize(edit last)
  last[0].is_digit() or last[0] == '.'
}

// Reads as many whole lines from `from..to` as fit in `capacity`, which grows until one does, and
// returns their size. They start at `from % read_alignment` in the buffer, and more bytes follow
// them, since shapes look past the end of a line. A line that's cut off is left for the next call.
fn Source.read_lines(
  self,
  from: Size,
  to: Size,
  edit capacity: Size,
  edit buffer: List<u8>,
) -> Size {
  proved require from < to <= @size
  spec start = from % read_alignment
  claim if succeeds { 0 < result <= to - from and start + result <= buffer.size }
  claim every contents: List<u8> {
    if succeeds and @holds(contents) {
      buffer[start..start + result] == contents[from..from + result]
        and (from + result == to or contents[from + result - 1] == '\n')
    }
  }

  skipped = from % read_alignment
  loop {
    size = min(capacity, to - from + skipped)
    buffer.grow_to(size + shapes.padding, 0)
    @read(from - skipped, edit buffer[..size])
    text = buffer[min(skipped, size)..size]
    whole_bytes = if from + text.size == to {
      text.size
    } else {
      (text.find_last('\n') else -1) + 1
    }

    if whole_bytes > 0 { return whole_bytes }
    capacity *= 2
  }
}

// What some consecutive lines hold. If there's a problem, it's with the last of them. A piece can't
// report that itself, since it doesn't know how many lines precede it, or whether they're sound.
type Piece {
  thresholds: Thresholds,
  lines: Size = 0,
  ends: Ends? = none,
  timeline: Timeline = Timeline.new(),
  problem: Problem? = none,
  rows: ProofOnly<List<Sample>> = proof_only([]),
}
  // Each interval between its rows is in one step, of the right kind, wherever the parts met.
  claim @timeline.intervals == max(@rows.size - 1, 0)
  claim @timeline.fits(Recording { rows: @rows, thresholds: @thresholds }, 0)
  // Its rows hold only readings, and time never goes back.
  claim every row in @rows { row.is_in_range() }
  claim every at in 1..@rows.size { @rows[at - 1].time <= @rows[at].time }
  claim match @ends {
    none => @rows.is_empty()
    some(ends) => @rows.size > 0
      and identical(ends.first, @rows[0])
      and identical(ends.last, @rows[@rows.size - 1])
  }

data Ends { first: Sample, first_line: Size, last: Sample }

fn Piece.of(found: Rows, thresholds: Thresholds) -> Piece {
  proved require found.samples.are_sound()
  claim identical(result.rows, found.samples.rows())
  claim result.lines == found.lines and result.problem == found.problem

  Piece {
    thresholds,
    lines: found.lines,
    ends: ends_of(found),
    timeline: steps.split(found.samples, thresholds),
    problem: found.problem,
    rows: proof_only(found.samples.rows()),
  }
}

fn ends_of(found: Rows) -> Ends? {
  count = found.samples.count()
  if count == 0 { return none }
  Ends {
    first: found.samples.at(0),
    first_line: found.first_sample_line,
    last: found.samples.at(count - 1),
  }
}

// Adds the lines that come next.
fn Piece.append(edit self, later: Piece) {
  require @problem is none, @thresholds == later.thresholds

  // No row is lost or repeated, and damage is never forgotten.
  spec goes_back = old @rows.size > 0
    and later.rows.size > 0
    and later.rows[0].time < (old @rows)[old @rows.size - 1].time
  claim if goes_back {
    @problem == :time_goes_back
  } else {
    identical(@rows, old @rows + later.rows)
      and @lines == old @lines + later.lines
      and @problem == later.problem
  }

  spec joined = Recording { rows: @rows + later.rows, thresholds: @thresholds }
  if later.ends is some(theirs) {
    first_line = @lines + theirs.first_line
    prove @timeline.fits(joined, 0)
    prove later.timeline.fits(joined, @rows.size)
    match @ends {
      none => @ends = Ends { ..theirs, first_line }
      some(ours) if theirs.first.time < ours.last.time => {
        (@lines, @problem) = (first_line, :time_goes_back)
        return
      }
      some(ours) => {
        // The interval between two pieces is in neither of them.
        seam = steps.split(Samples.of([ours.last, theirs.first]), @thresholds)
        prove seam.fits(Recording { rows: [ours.last, theirs.first], thresholds: @thresholds }, 0)
        @timeline.append(seam)
        @ends = Ends { ..ours, last: theirs.last }
      }
    }

    @timeline.append(later.timeline)
  }

  @lines += later.lines
  @problem = later.problem
  @rows = proof_only(joined.rows)
}

// Adds the lines in `text[..end]`: first those that have a shape, and then the rest.
fn Piece.add_lines(edit self, text: [u8], end: Size, edit known: Shapes, edit shaped: Rows) {
  proved require shaped.problem is none
  claim shaped.problem is none
  claim if @problem is none {
    end <= text.size and @lines == old @lines + rows.lines_in(text[..end])
  }

  done = known.read(text, end, edit shaped.samples)
  shaped.lines = shaped.samples.count()
  @append(Piece.of(shaped, @thresholds))
  if done < end and @problem is none {
    @append(Piece.of(known.layout.parse_rows(text[done..end]), @thresholds))
  }
}

// Returns what `summarize` makes of a whole log's steps, and starts afresh in the same memory.
fn Piece.finish<T>(edit self, summarize: fn(edit Timeline) -> T) -> T {
  proved require @problem is none
  claim @rows.is_empty() and @lines == 0

  summary = summarize(edit @timeline)
  @timeline.clear()
  (@lines, @ends, @rows) = (0, none, proof_only([]))
  summary
}

// An open log, whose header is sound.
pub type Log {
  source: Source,
  format: Format,
  layout: Layout,
  header_line: Int,
  start: Size,            // where the header begins
  ends_in_current: Bool,  // nothing follows the last current's digits, so some may be missing
} where start < source.size

pub fn open(path: Path, described: [Format] = []) -> Log {
  file = io.open(path)
  stat = file.stat()
  if stat.kind == :folder { fail file.error(:is_folder) }
  if stat.kind != :file { fail file.error(:not_file) }
  source = Source { file, size: stat.size }
  var start: Size = 0
  for number in 1..=headers.max_line {
    var line = List.filled(source.end_of_line(start) - start, u8(0))
    source.read(start, edit line)
    if headers.format_of(line, number, described) is some(format) {
      layout = rows.parse_header(line, format, number)
      ends_in_current = layout.has_current_last() and source.ends_in_number(format.punctuation)
      return Log { source, format, layout, header_line: number, start, ends_in_current }
    }

    start += line.size
    if start == source.size { break }
  }

  fail Damage { line: 1, problem: :no_format_fits }
}

// What's wrong with the way that the log ends, given all of its steps. A discharge's -0.001 that
// was cut to -0.0 reads as a rest, which mustn't be the only sign that the discharge is over. If
// the tester's signs are the other way round, its 0.0 has become -0.0 by now.
fn Log.problem_at_end(self, all: [Step]) -> Problem? {
  [.., before, last] = all else return none
  is_lone_rest = last.kind == :rest and last.last == last.first + 1
  has_minus = 1.0.copysign(last.end.current) < 0.0
  if @ends_in_current and before.kind == :discharge and is_lone_rest and has_minus {
    :current_may_be_cut
  } else {
    none
  }
}

// The damage in the log's lines so far, if any. Its end is judged only once they're all of it.
fn Log.damage_in(self, so_far: Piece, is_whole: Bool) -> Damage? {
  at_end = if is_whole { @problem_at_end(so_far.timeline.steps) } else { none }
  problem = try (so_far.problem else at_end)
  Damage { line: @header_line + so_far.lines, problem, columns: @format.columns }
}

// The memory that a piece is read in. It's handed on to a later piece, since allocating it each
// time scatters the heap, and doubles its size.
data Scratch { text: List<u8>, samples: Samples }

// Room that's never written to costs nothing, whereas a list that grows leaves old copies behind.
fn Scratch.new(chunk_bytes: Size) -> Scratch {
  var scratch = Scratch { text: [], samples: Samples.of([]) }
  scratch.text.reserve_exact(chunk_bytes + shapes.padding)
  scratch.samples.reserve(chunk_bytes / "0,0,0\n".size)
  scratch
}

type Shelf { idle: List<Scratch> = [] }

fn Shelf.borrow(edit self) -> Scratch? { @idle.pop() }
fn Shelf.put_back(edit self, take scratch: Scratch) { @idle.push(scratch) }

locked port Scratches = Shelf { borrow, put_back }

// How many lines follow a newline that's in `from..to`. The file's last byte begins none.
spec fn lines_after(contents: [u8], from: Int, to: Int) -> Int {
  require 0 <= from <= to <= contents.size

  contents[from..max(from, min(to, contents.size - 1))].count(byte => byte == '\n')
}

proof fn lines_follow_newlines(contents: [u8], from: Int, to: Int) {
  require 0 < from < to <= contents.size, contents[from - 1] == '\n'
  claim rows.lines_in(contents[from..to]) == contents[from - 1..to - 1].count(byte => byte == '\n')
}

// A line belongs to the piece that holds the newline before it, so the header is in none.
fn Log.piece(self, from: Size, to: Size, thresholds: Thresholds, chunk_bytes: Size) -> Piece {
  require from <= to <= @source.size
  claim never uses files except [files.read]
  claim every contents: List<u8> {
    if succeeds and @source.holds(contents) and result.problem is none {
      result.lines == lines_after(contents[..@source.size], from, to)
    }
  }

  var piece = Piece { thresholds }
  start = @source.after_newline(from, to) else return piece
  end = @source.end_of_line(to)
  var scratch = Scratches.borrow() else Scratch.new(chunk_bytes)
  var known = Shapes.new(@layout)
  var shaped = Rows { samples: take scratch.samples, first_sample_line: 1 }
  var at = start, capacity = chunk_bytes, buffer = take scratch.text
  while at < end and piece.problem is none {
    invariant start <= at <= end and shaped.problem is none
    invariant every contents: List<u8> {
      if @source.holds(contents) and piece.problem is none {
        piece.lines == contents[start - 1..at - 1].count(byte => byte == '\n')
          and (at == end or contents[at - 1] == '\n')
      }
    }

    size = @source.read_lines(at, end, edit capacity, edit buffer)
    @format.punctuation.standardize(edit buffer[at % read_alignment..][..size])
    piece.add_lines(buffer[at % read_alignment..], size, edit known, edit shaped)
    prove every contents: List<u8> {
      if @source.holds(contents) and contents[at - 1] == '\n' {
        rows.lines_in(buffer[at % read_alignment..][..size])
          == contents[at - 1..at + size - 1].count(byte => byte == '\n')
      }
    } by {
      prove buffer[at % read_alignment..][..size] == contents[at..at + size]
      lines_follow_newlines(contents, at, at + size)
    }

    at += size
  }

  Scratches.put_back(Scratch { text: buffer, samples: take shaped.samples })
  piece
}

// The bytes `from..to` of one of several logs.
data Job { log: Size, from: Size, to: Size }

fn jobs_for(all: [Log], piece_bytes: Size) -> List<Job> {
  require piece_bytes > 0

  // They cover each log in turn, from its header to its last byte, with no gap and no overlap.
  claim every job in result {
    job.log < all.size and job.from < job.to <= all[job.log].source.size
  }

  claim every at, job in result { (job.log, job.from) == next_start(all, result[..at]) }
  claim next_start(all, result) == (all.size, 0)

  var jobs = List<Job>()
  for position, log in all {
    var from = log.start
    while from < log.source.size {
      invariant next_start(all, jobs)
        == if from < log.source.size { (position, from) } else { start_of(all, position + 1) }

      to = min(from + piece_bytes, log.source.size)
      jobs.push(Job { log: position, from, to })
      from = to
    }
  }

  jobs
}

// The log and the offset that come after these jobs.
spec fn next_start(all: [Log], jobs: [Job]) -> (Int, Int) {
  last = jobs.last() else return start_of(all, 0)
  is_whole = all.get(last.log)?.source.size == last.to
  if is_whole { start_of(all, last.log + 1) } else { (last.log, last.to) }
}

spec fn start_of(all: [Log], log: Int) -> (Int, Int) { (log, all.get(log)?.start else 0) }

// `log` is the position of the log that's damaged.
pub data DamagedLog { log: Size, damage: Damage }

// What the finished logs came to, and the pieces so far of the next one.
data Progress<T> { finished: List<T>, unfinished: Piece }

// Adds the piece that the next job read, and finishes its log if that was the last piece.
fn Progress.add(
  edit self,
  all: [Log],
  job: Job,
  piece: Piece,
  summarize: fn(Size, edit Timeline) -> T,
) {
  log = all[job.log]
  is_whole = job.to == log.source.size
  @unfinished.append(piece)
  if log.damage_in(@unfinished, is_whole) is some(damage) {
    fail DamagedLog { log: job.log, damage }
  }

  if is_whole {
    @finished.push(@unfinished.finish((edit timeline) => summarize(job.log, edit timeline)))
  }
}

// Returns what `summarize` makes of each log's position and steps, which it may keep, or fails for
// the first bad log. The cores go straight on from one log to the next.
pub fn read_all<T: Copy + Owned>(
  all: [Log],
  thresholds: Thresholds,
  sizes: Sizes,
  summarize: concurrent fn(Size, edit Timeline) -> T,
) -> List<T> {
  jobs = jobs_for(all, sizes.piece)
  with Scratches = Shelf {} {
    cores.fold(
      jobs,
      :in_order,
      Progress<T> { finished: [], unfinished: Piece { thresholds } },
      job => (job, all[job.log].piece(job.from, job.to, thresholds, sizes.chunk)),
      (edit progress, take done) => progress.add(all, done.0, done.1, summarize),
    ).finished
  }
}

pub fn read(
  path: Path,
  thresholds: Thresholds,
  sizes: Sizes = Sizes {},
  described: [Format] = [],
) -> Timeline {
  var timelines = read_all(
    [open(path, described)],
    thresholds,
    sizes,
    (_, edit timeline) => replace(edit timeline, Timeline.new()),
  ) catch DamagedLog(bad) {
    fail bad.damage
  }

  timelines.remove(0)
}
