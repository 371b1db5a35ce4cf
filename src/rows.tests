const header = "time_s,current_a,voltage_v"

fn read(names: Str, text: Str) -> List<(F64, F64, F64)> {
  parsed = parse_header(names).parse_rows(text)
  if parsed.problem is some(problem) { fail Damage { line: parsed.lines, problem } }
  found = parsed.samples
  List.filled_by(found.count(), i => (found.times[i], found.currents[i], found.voltages[i]))
}

// Lines count from below the header here, unless it's the header that is damaged.
fn refusal(names: Str, text: Str) -> Text {
  _ = read(names, text) catch damage { return damage.message() }
  "accepted"
}

test "rows are read with any line ending, and blank lines are passed over" {
  expect read(header, "0,1e-3,3.5\r\n\n \r\n1.5,-0.25,+4") == [(0.0, 0.001, 3.5), (1.5, -0.25, 4.0)]
  expect read(header, "") == []
}

test "columns are found by name, among any others" {
  names = "\u{feff}Voltage_V, note ,\"TIME_S\",current_a\r\n"
  expect read(names, " 3.5 ,\"a, \"\"b\"\"\",\"7\",-2\n") == [(7.0, -2.0, 3.5)]
}

test "two samples may have the same time" {
  expect read(header, "5,1,3\n5,0,3\n") == [(5.0, 1.0, 3.0), (5.0, 0.0, 3.0)]
}

test "a bad header is refused" {
  expect refusal("", "") == "line 1: the header has no time_s column"
  expect refusal("time_s,current_ma,voltage_v", "") == "line 1: the header has no current_a column"
  expect refusal("{header},time_s", "") == "line 1: the header has more than one time_s column"
}

test "a damaged row is refused, with its line" {
  expect refusal(header, "0,1,3\n\n1,1") == "line 3: expected 3 fields, but found 2"
  expect refusal(header, "0,1,3,5\n") == "line 1: expected 3 fields, but found 4"
  expect refusal(header, "0,1,\"3\n") == "line 1: a quote isn't closed"
  expect refusal(header, "2,1,3\n1,1,3\n") == "line 2: time_s goes backward"
  expect refusal(header, "0,1,-9.9e37\n") == "line 1: voltage_v is too large to be a reading"
}

test "only numbers are readings" {
  cell = each("", "-", ".", "nan", "inf", "1e", "1e999", "1.2.3", "1 2", "0x10", "--1", "1mA")
  expect refusal(header, "0,{cell},3\n") == "line 1: current_a isn't a number"
}
