// Reads a log's text: a header that names the columns, and then a row for each sample.
import ./decimals
import ./formats { Format, Names }
import ./grid { Grid }
import ./samples { Sample, Samples, is_reading, max_magnitude }
import ./units { Column, Units }

pub type Problem =
  | no_format_fits
  | fits_both(first: Text, second: Text)
  | missing_column(Column)
  | repeated_column(Column)
  | lone_cr
  | unclosed_quote
  | wrong_cell_count(found: Int, expected: Int)
  | not_a_number(Column)
  | out_of_range(Column)
  | time_goes_back
  | current_may_be_cut

// `line` counts from 1, in the text that was being read.
pub data Damage { line: Int, problem: Problem, columns: Names = formats.standard.columns }

fn Damage.name(self, column: Column) -> Text { @columns.of(column).utf8_lossy() }

pub fn Damage.message(self) -> Text {
  reason = match @problem {
    :no_format_fits => "no format fits this log"
    :fits_both(first, second) => "the header fits both {first} and {second}"
    :missing_column(column) => "the header has no {@name(column)} column"
    :repeated_column(column) => "the header has more than one {@name(column)} column"
    :lone_cr => "it ends in CR alone, and not in LF or CR LF"
    :unclosed_quote => "a quote isn't closed"
    :wrong_cell_count(found, expected) => "expected {expected} fields, but found {found}"
    :not_a_number(column) => "{@name(column)} isn't a number"
    :out_of_range(column) => "{@name(column)} is too large to be a reading"
    :time_goes_back => "{@name(:time_s)} goes backward"
    :current_may_be_cut => "{@name(:current_a)} may be cut short: if it's whole, add a newline"
  }

  "line {@line}: {reason}"
}

// How many cells a row has, which of them matter, and their units. A row has commas and points by
// the time that it's read, whatever the tester wrote.
pub type Layout { width: Size, time: Size, current: Size, voltage: Size, pub readonly units: Units }
  where time < width, current < width, voltage < width

pub fn Layout.has_current_last(self) -> Bool { @current == @width - 1 }

pub fn parse_header(line: [u8], format: Format = formats.standard, number: Int = 1) -> Layout {
  {
    names = names_in(line, format)

    // Rows that follow a CR would pass for more names, and leave the log empty. A CR with no
    // numbers beside it is harmless, as when a column was added to lines that ended in CR LF.
    if line.trim().has('\r') and has_numbers(line, format) { fail Problem.lone_cr }

    Layout {
      width: names.size,
      time: find_column(names, format, :time_s),
      current: find_column(names, format, :current_a),
      voltage: find_column(names, format, :voltage_v),
      units: format.units,
    }
  } catch problem {
    fail Damage { line: number, problem, columns: format.columns }
  }
}

pub fn has_columns(line: [u8], format: Format) -> Bool {
  names = names_in(line, format) catch _ { return false }
  Column.all.all(column => names.any(name => name.equals_no_case_ascii(format.columns.of(column))))
}

fn names_in(line: [u8], format: Format) -> List<[u8]> {
  from line

  split_cells(line.strip_prefix("\u{feff}") else line, format.punctuation.separator.byte)
}

fn has_numbers(line: [u8], format: Format) -> Bool {
  var row = copy line
  format.punctuation.standardize(edit row)
  names_in(row, formats.standard).any(cell => cell.to_float() is not none)
}

fn find_column(names: [[u8]], format: Format, column: Column) -> Size {
  wanted = format.columns.of(column)
  if names.count(name => name.equals_no_case_ascii(wanted)) > 1 {
    fail Problem.repeated_column(column)
  }

  names.find_where(name => name.equals_no_case_ascii(wanted))
    else fail Problem.missing_column(column)
}

// Returns a line's cells, without the spaces and quotes around them.
fn split_cells(line: [u8], separator: u8 = ',') -> List<[u8]> {
  var cells = List<[u8]>(), start: Size = 0, is_quoted = false
  for at, byte in line {
    if byte == '"' { is_quoted = not is_quoted }
    if byte == separator and not is_quoted {
      cells.push(unquoted(line[start..at].trim()))
      start = at + 1
    }
  }

  if is_quoted { fail Problem.unclosed_quote }
  cells.push(unquoted(line[start..].trim()))
  cells
}

fn unquoted(cell: [u8]) -> [u8] { cell.strip_prefix("\"")?.strip_suffix("\"") else cell }

fn Layout.parse_reading(self, cell: [u8], column: Column) -> F64 {
  claim if succeeds { result.abs() <= max_magnitude }

  reading = @units.parse(cell, column) else fail Problem.not_a_number(column)
  if is_reading(reading) { reading } else { fail Problem.out_of_range(column) }
}

fn Layout.parse_row(self, line: [u8]) -> Sample {
  claim if succeeds { result.is_in_range() }

  cells = split_cells(line)
  if cells.size != @width { fail Problem.wrong_cell_count(cells.size, @width) }
  Sample {
    time: @parse_reading(cells[@time], :time_s),
    current: @parse_reading(cells[@current], :current_a),
    voltage: @parse_reading(cells[@voltage], :voltage_v),
  }
}

pub fn Layout.is_sound(self, line: [u8]) -> Bool {
  _ = @parse_row(line) catch _ { return false }
  true
}

// Returns the column that a row's cell is in, if it's one of those that are read.
pub fn Layout.column_of(self, cell: Size) -> Column? {
  claim (result is not none) == (cell == @time or cell == @current or cell == @voltage)

  if cell == @time { return :time_s }
  if cell == @current { return :current_a }
  if cell == @voltage { :voltage_v } else { none }
}

// Whether the byte at `at` is in a cell that holds a reading.
pub spec fn Layout.reads(self, line: [u8], at: Int) -> Bool {
  require 0 <= at <= line.size

  cell = commas_in(line[..at])
  cell == @time or cell == @current or cell == @voltage
}

// The number of commas that aren't in quotes.
pub spec fn commas_in(text: [u8]) -> Int {
  last = text.last() else return 0
  before = text[..text.size - 1]
  commas_in(before) + Int(last == ',' and before.count(byte => byte == '"') % 2 == 0)
}

pub data Rows {
  samples: Samples,
  lines: Size = 0,              // how many were read, including blank ones
  first_sample_line: Size = 0,  // 0 if there are no samples
  problem: Problem? = none,     // what's wrong with the last line that was read
}

fn Rows.add(edit self, sample: Sample) {
  match @samples.times.last() {
    none => @first_sample_line = @lines
    some(time) => if sample.time < time { fail Problem.time_goes_back }
  }

  @samples.push(sample)
}

// The last line needs no newline.
pub spec fn lines_in(text: [u8]) -> Int {
  text.count(byte => byte == '\n') + Int(text.size > 0 and text[text.size - 1] != '\n')
}

// Reads whole lines from below the header, and stops at the first damaged one.
pub fn Layout.parse_rows(self, text: [u8]) -> Rows {
  claim result.samples.are_sound()
  claim if result.problem is none { result.lines == lines_in(text) }

  @parse_by_column(text) else @parse_by_line(text)
}

// A faster way, for text with no blank lines or damage. It returns none for anything else.
fn Layout.parse_by_column(self, text: [u8]) -> Rows? {
  claim if result is some(found) {
    found.samples.are_sound()
      and found.lines == lines_in(text)
      and found.samples.times.size == found.lines
  }

  cells = try Grid.of(text, @width)
  times = try @parse_column(text, cells, @time, :time_s)
  currents = try @parse_column(text, cells, @current, :current_a)
  voltages = try @parse_column(text, cells, @voltage, :voltage_v)
  samples = Samples.of_columns(times, currents, voltages)
  if samples.goes_back() { return none }
  Rows { samples, lines: cells.rows, first_sample_line: 1 }
}

fn Layout.parse_column(self, text: [u8], cells: Grid, cell: Size, column: Column) -> List<F64>? {
  claim if result is some(values) {
    values.size == cells.rows and every value in values { value.abs() <= 1e15 }
  }

  var values = List.filled(cells.rows, 0.0)
  match @units.scale(column) {
    some(scale) =>
      decimals.parse_all(text, edit values, scale, row => cells.bounds(text, row, cell))
    none => values.fill(F64.nan())
  }

  if are_readings(values) { return values }

  for row in 0..values.size {
    if not values[row].is_nan() { continue }
    (from, to) = cells.bounds(text, row, cell)
    values[row] = try @units.parse(unquoted(text[from..to].trim()), column)
  }

  if are_readings(values) { values } else { none }
}

// This counts, and doesn't stop early, so that it vectorizes.
simd fn are_readings(values: [F64]) -> Bool { values.count(is_reading) == values.size }

// The plain way, which reads any text, and words any damage.
pub fn Layout.parse_by_line(self, text: [u8]) -> Rows {
  claim result.samples.are_sound()

  // It stops at the first line that isn't blank or sound, and has a sample for each sound one.
  spec all = text.line_list()
  claim result.lines <= all.size
  claim if result.problem is none { result.lines == all.size } else { result.lines >= 1 }
  spec accepted = all[..result.lines - Int(result.problem is not none)]
  claim every line in accepted { line.trim().is_empty() or @is_sound(line) }
  claim result.samples.times.size == accepted.count(line => not line.trim().is_empty())

  // It refuses no sound line, unless its time is before the last one's.
  claim if result.problem is some(problem) {
    line = all[result.lines - 1]
    not line.trim().is_empty()
      and if @parse_row(line) returns sample {
        problem == :time_goes_back
          and result.samples.times.last() is some(time)
          and sample.time < time
      } else {
        true
      }
  }

  var rows = Rows { samples: Samples.of([]) }
  for at, line in text.lines() {
    invariant rows.samples.are_sound() and rows.problem is none and rows.lines == at

    rows.lines += 1
    if line.trim().is_empty() { continue }
    rows.add(@parse_row(line)) catch problem { return Rows { ..rows, problem } }
  }

  rows
}
