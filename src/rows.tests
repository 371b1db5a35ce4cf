import ./punctuation { Punctuation }

const header = "time_s,current_a,voltage_v"

fn read(names: Str, text: Str) -> List<(F64, F64, F64)> {
  parsed = parse_header(names).parse_rows(text)
  if parsed.problem is some(problem) { fail Damage { line: parsed.lines, problem } }
  found = parsed.samples
  List.filled_by(found.count(), i => (found.times[i], found.currents[i], found.voltages[i]))
}

// Lines count from below the header here, unless it's the header that is damaged.
fn refusal(names: Str, text: Str) -> Text {
  _ = read(names, text) catch damage { return damage.message() }
  "accepted"
}

test "rows are read with any line ending, and blank lines are passed over" {
  expect read(header, "0,1e-3,3.5\r\n\n \r\n1.5,-0.25,+4") == [(0.0, 0.001, 3.5), (1.5, -0.25, 4.0)]
  expect read(header, "") == []
}

test "columns are found by name, among any others" {
  names = "\u{feff}Voltage_V, note ,\"TIME_S\",current_a\r\n"
  expect read(names, " 3.5 ,\"a, \"\"b\"\"\",\"7\",-2\n") == [(7.0, -2.0, 3.5)]
}

test "two samples may have the same time" {
  expect read(header, "5,1,3\n5,0,3\n") == [(5.0, 1.0, 3.0), (5.0, 0.0, 3.0)]
}

test "a bad header is refused" {
  expect refusal("", "") == "line 1: the header has no time_s column"
  expect refusal("time_s,current_ma,voltage_v", "") == "line 1: the header has no current_a column"
  expect refusal("{header},time_s", "") == "line 1: the header has more than one time_s column"
}

test "a CR in the header is refused only if rows follow it" {
  expect refusal(each("{header}\r0,1,3\r", "note,{header}\r,0,1,3\r\n"), "")
    == "line 1: it ends in CR alone, and not in LF or CR LF"
  expect read("{header}\r,added\n", "0,1,3\r,x\n") == [(0.0, 1.0, 3.0)]
  expect read("{header},25\r\n", "0,1,3,x\r\n") == [(0.0, 1.0, 3.0)]
}

test "a damaged row is refused, with its line" {
  expect refusal(header, "0,1,3\n\n1,1") == "line 3: expected 3 fields, but found 2"
  expect refusal(header, "0,1,3,5\n") == "line 1: expected 3 fields, but found 4"
  expect refusal(header, "0,1,\"3\n") == "line 1: a quote isn't closed"
  expect refusal(header, "2,1,3\n1,1,3\n") == "line 2: time_s goes backward"
  expect refusal(header, "0,1,-9.9e37\n") == "line 1: voltage_v is too large to be a reading"
}

test "only numbers are readings" {
  cell = each("", "-", ".", "nan", "inf", "1e", "1e999", "1.2.3", "1 2", "0x10", "--1", "1mA")
  expect refusal(header, "0,{cell},3\n") == "line 1: current_a isn't a number"
}

table Spelling | text: Str {
  whole        | "12"
  negative     | "-0.001000123"
  bare_point   | "5."
  long         | "0.30000000000000004"
  exponent     | "1.25E-003"
  signed       | "+4.2"
  padded       | " 3.5\t"
  quoted       | "\"3.5\""
}

// Returns regular rows, whose time is in their third column.
fn regular_text(cells: [(Spelling, Spelling)], ending: Str) -> List<u8> {
  var text = "0,first,0,0{ending}"
  for at, (voltage, current) in cells {
    text.add("{voltage.text},\"n, a\",{at / 2},{current.text}{ending}")
  }

  text.into_bytes()
}

const shuffled = "voltage_v,note,time_s,current_a"

test "regular text is read by column, just as it is by line" (
  cells: List<(Spelling, Spelling)>,
  is_windows: Bool,
  in_units: Units,
) {
  text = regular_text(cells, if is_windows { "\r\n" } else { "\n" })
  layout = parse_header(shuffled)
  expect layout.parse_by_column(text) == layout.parse_by_line(text)
  if in_units.time == :clock { return }

  scaled = Layout { ..layout, units: in_units }
  expect scaled.parse_by_column(text) == scaled.parse_by_line(text)
}

test "changing any byte has the same effect either way" {
  sound = regular_text([(:whole, :negative), (:exponent, :padded), (:long, :signed)], "\r\n")
  byte = each(",\n\r\" .-e09x".bytes.list() + [0, 255])
  layout = parse_header(shuffled)
  for at in 0..sound.size {
    var text = copy sound
    text[at] = byte
    expect layout.parse_rows(text) == layout.parse_by_line(text)
  }
}

test "a short number can be out of range too" {
  expect refusal(header, "0,1,3\n0,1,3\n0,1,3\n1,9999999999999999,3\n")
    == "line 4: current_a is too large to be a reading"
}

const tester = Format {
  name: "tester",
  columns: Names { time: concat(["T, total"]), current: concat(["I"]), voltage: concat(["U"]) },
  units: Units { time: :clock, current: :microampere, voltage: :millivolt, charge: :negative },
  punctuation: Punctuation { separator: :semicolon, decimal: :comma },
}

test "a format's columns are found by its names, and are read in its units" {
  layout = parse_header("\u{feff}u; t, TOTAL ;\"a;b\";\"I\"\r\n", tester)
  text = "4200,1:00:00.5,,-130\n3000.5, \"125:03:07\",x,1.3e2\n"
  expect layout.parse_by_column(text) == layout.parse_by_line(text)
  found = layout.parse_rows(text).samples
  expect (found.times, found.currents, found.voltages)
    == ([3600.5, 450_187.0], [0.00013, -0.00013], [4.2, 3.0005])
}

test "the limit on a reading is in seconds, amperes and volts" {
  layout = parse_header("T, total;I;U", tester)
  expect layout.parse_rows("277777777777:46:40,1e21,1e18\n").problem is none
  expect layout.parse_rows("277777777777:46:41,1,1\n").problem == :out_of_range(:time_s)
  expect layout.parse_rows("{"9".repeat(30)}:00:00,1,1\n").problem == :out_of_range(:time_s)
  expect layout.parse_rows("0:00:00,1.1e21,1\n").problem == :out_of_range(:current_a)
}

test "a format's header is damaged as any other is, under its own names" {
  (line, reason) = each(
    ("T, total;I;U;i", "the header has more than one I column"),
    ("T, total;I;U;x\r0:00:00;1,5;3,5;x\r", "it ends in CR alone, and not in LF or CR LF"),
  )
  message = {
    _ = parse_header(line, tester, 7)
    "accepted"
  } catch damage {
    damage.message()
  }

  expect message == "line 7: {reason}"
}
