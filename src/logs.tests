import random
import system { FakeDisk }
import ./bench
import ./cycles { Protocol }
import ./formats { Names }
import ./units { Units }

with Fs, Disk, FileInfo, FileControl = FakeDisk.new()

const thresholds = Thresholds { rest_current: 0.0, max_gap: 100.0 }

type PieceBytes = Int where 1 <= it <= 60
type ChunkBytes = Int where 1 <= it <= 100
type Amperes = Int where -1 <= it <= 1
type Line = sample(seconds: u8, current: Amperes) | blank

fn read_text(text: Str, sizes: Sizes) -> Timeline {
  Fs.files["log.csv"] = copy text.bytes
  read("log.csv", thresholds, sizes)
}

test "each row is read once, wherever the pieces end" (
  lines: List<Line>,
  piece_bytes: PieceBytes,
  chunk_bytes: ChunkBytes,
  is_windows: Bool,
  has_last_ending: Bool,
) {
  ending = if is_windows { "\r\n" } else { "\n" }
  var text = "time_s,current_a,voltage_v", written = List<Sample>(), time = 0.0
  for line in lines {
    text.add(ending)
    :sample(seconds, current) = line else continue
    time += F64(seconds)
    written.push(Sample { time, current: F64(current), voltage: 3.5 })
    text.add("{time},{current},3.5")
  }

  if has_last_ending { text.add(ending) }
  expected = steps.split(Samples.of(written), thresholds).steps
  expect read_text(text, Sizes { piece: piece_bytes }).steps == expected
  expect read_text(text, Sizes { piece: 5 * piece_bytes, chunk: chunk_bytes }).steps == expected
}

test "the first damaged line is named, wherever the pieces end" {
  start = "time_s,current_a,voltage_v\n1,1,3\n\n2,1,3\n\n\n"
  bytes = each(1..60)
  sizes = each(Sizes { piece: bytes }, Sizes { chunk: bytes })
  expect read_text("{start}1,1,3\nx\n", sizes) fails Damage {
    line: 7,
    problem: :time_goes_back,
    ..,
  }

  expect read_text("{start}3,1,x\n0,1,3\n", sizes) fails Damage {
    line: 7,
    problem: :not_a_number(:voltage_v),
    ..,
  }
}

// Each style is read by shape, by column, or only by line.
const row_styles: List<Str> = [
  "@.5,0.25,3.5\n",
  "@.5,-2.5E-01,3.5e+0\r\n",
  "@.5,\"0\", 4\n",
  "@.5,0.250000000000000000,3\n",
  "@.5,-1,3\n\n",
]

test "a log with any byte damaged is refused or read just as the plain reader would" (seed: u32) {
  var rng = random.new(seed), body = List<u8>(), format = row_styles[0]
  for row in 0..2 + rng.below(300) {
    if rng.chance(0.02) { format = row_styles[rng.below(row_styles.size)] }
    body.extend(format.replace("@", "{1000 + row}"))
  }

  // Time going back, a broken line and a lost cell all come of one byte.
  damage = ",\n\r\" .-+x09\0".bytes
  body[rng.below(body.size)] = damage[rng.below(damage.size)]
  header = "time_s,current_a,voltage_v\n"
  Fs.files["log.csv"] = concat([header, body])
  sizes = Sizes { piece: 200 + rng.below(5000), chunk: 64 + rng.below(5000) }

  plain = rows.parse_header(header).parse_by_line(body)
  found = read("log.csv", thresholds, sizes) catch Damage(refusal) {
    expect (refusal.line, plain.problem) == (1 + plain.lines, refusal.problem)
    return
  }

  expect plain.problem is none
  expect outline(found) == outline(steps.split(plain.samples, thresholds))
}

fn outline(timeline: Timeline) -> List<(steps.Kind, Size, Sample, Sample)> {
  timeline.steps.map(step => (step.kind, step.last, step.start, step.end))
}

// The charge and the discharge of each complete cycle.
fn complete_cycles(timeline: Timeline) -> List<List<steps.Step>> {
  protocol = Protocol { ..bench.protocol, margin: 0.5, max_gap: 100.0 }

  cycles.find(timeline.steps, protocol)
    .filter(cycle => cycle.status is not :interrupted(_))
    .map(cycle => timeline.steps[cycle.from..cycle.to].filter(step => step.kind != :rest))
}

// Ways to write a charging current, and one that's only noise.
const currents: List<(Str, Str)> = [
  ("0.0150", "0.0001"),
  (".0105", "0"),
  ("1.5E-02", "1.0E-04"),
  ("\"0.015\"", "\"0.000\""),
]

test "a log that's cut at any byte is refused, or has only cycles that the whole log has" (
  seed: u32,
) {
  var rng = random.new(seed), columns: List<Str> = ["time_s", "current_a", "voltage_v"]
  rng.shuffle(edit columns)
  (active, noise) = currents[rng.below(currents.size)]
  format = columns.join(",") + if rng.chance(0.5) { "\r\n" } else { "\n" }
  var text = copy format, time = 1000
  for _ in 0..2 {
    for (current, voltage, count) in [
      ("{active}", "4.05", 2),
      ("{noise}", "3.95", rng.below(3)),
      ("-{active}".replace("-\"", "\"-"), "3.05", 1 + rng.below(3)),
      ("-{noise}".replace("-\"", "\"-"), "3.15", rng.below(3)),
    ] {
      for _ in 0..count {
        time += 1
        row = format.replace("time_s", "{time}.5").replace("current_a", current)
        text.add(row.replace("voltage_v", voltage))
      }
    }
  }

  limits = Thresholds { rest_current: 0.01, max_gap: 100.0 }
  sizes = Sizes { piece: 20 + rng.below(400) }
  Fs.files["log.csv"] = copy text.bytes
  whole = complete_cycles(read("log.csv", limits, sizes))
  for size in 1..=text.size {
    Fs.files["log.csv"] = copy text.bytes[..size]
    found = complete_cycles(read("log.csv", limits, sizes)) catch Damage(_) {
      expect text[size - 1] is not '\r' | '\n'
      continue
    }

    expect found == whole.first_items(found.size)
  }
}

table Ending | text: Str {
  unix       | "\n"
  windows    | "\r\n"
  doubled    | "\r\r\n"
  swapped    | "\n\r"
  old_mac    | "\r"
}

test "however its lines end, a log is refused or every row of it is read" (
  endings: [Ending; 4],
  seed: u32,
) {
  var rng = random.new(seed)
  var columns: List<Str> = ["time_s", "current_a", "voltage_v", "a", "\"b\""]
  rng.shuffle(edit columns)
  for mix in [endings, [endings[0]; 4]] {
    var text = "{columns.join(",")}{mix[0].text}"
    for time in 1..4 {
      text.add("{columns.map(_ => "{time}").join(",")}{mix[time].text}")
    }

    found = read_text(text, Sizes {}) catch Damage(_) {
      expect mix.has(:old_mac)
      continue
    }

    expect found.intervals == 2
  }
}

test "an empty file is refused for its header, and a header alone has no steps" {
  expect read_text("", Sizes {}) fails Damage { line: 1, problem: :missing_column(:time_s), .. }
  expect read_text("time_s,current_a,voltage_v{each("", "\n")}", Sizes {}).steps == []
}

test "a line may be much longer than a piece or a chunk" {
  sizes = each(Sizes { piece: 100 }, Sizes { chunk: 100 })
  note = "n".repeat(3000)
  text = "{note},time_s,current_a,voltage_v\n{note},0,1,3\n{note},5,1,3\n"
  expect read_text(text, sizes).steps.map(step => step.flow.charge.value()) == [5.0]
}

test "logs that are read together are kept apart, and the first damaged one is named" {
  header = "time_s,current_a,voltage_v"
  for name, rows in ["\n0,1,3\n5,1,3\n9,1,3", "", "\n0,2,3\n1,2,3\n", "\n0,1,3\n1,1", "\nx"] {
    Fs.files["{name}.csv"] = concat([header, rows])
  }

  all = List.filled_by(5, name => open("./{name}.csv"))
  sizes = Sizes { piece: each(1, 7, 30, 100) }
  expect read_all(all[..3], thresholds, sizes, (at, edit found) => (at, found.intervals))
    == [(0, 2), (1, 0), (2, 1)]
  expect read_all(all, thresholds, sizes, (at, edit _) => at) fails DamagedLog {
    log: 3,
    damage: Damage { line: 3, problem: :wrong_cell_count(2, 3), .. },
  }
}

test "cores that read at the same time, and hand on their memory, don't mix up their pieces" {
  written =
    List.filled_by(40, i => Sample { time: F64(i), current: F64(i / 7 % 3 - 1), voltage: 3.5 })
  lines = written.map(row => "{row.time},{row.current},{row.voltage}\n")
  Fs.files["log.csv"] = concat(["time_s,current_a,voltage_v\n", lines.join("")])
  all = [open("log.csv"), open("log.csv")]
  expected = steps.split(Samples.of(written), thresholds).steps
  simulate(() => {
    // The disk may fail, but that can't turn into other steps.
    found = read_all(
      all,
      thresholds,
      Sizes { piece: 100, chunk: 80 },
      (_, edit log) => log.steps,
    ) catch io.Error(_) {
      return
    }

    expect found == [expected, expected]
  })
}

test "a log is read as far as it went when it was opened, and is refused if it shrinks" {
  Fs.files["log.csv"] = concat(["time_s,current_a,voltage_v\n0,1,3\n5,1,3\n"])
  all = [open("log.csv")]
  writer = io.open_to_write("log.csv")
  writer.add("9,1,3\n")
  expect read_all(all, thresholds, Sizes {}, (_, edit found) => found.intervals) == [1]
  writer.resize(33)
  expect read_all(all, thresholds, Sizes {}, (at, edit _) => at) fails io.Error {
    reason: :changed,
    ..,
  }
}

fn format_named(name: Str, time: Str, take in_units: Units, marks: Punctuation) -> Format {
  columns = Names { time: concat([time]), current: concat(["I, A"]), voltage: concat(["U.1"]) }
  Format { name, columns, units: in_units, punctuation: marks }
}

const tabs = Punctuation { separator: :tab }

const testers: List<Format> = [
  format_named("minutes", "min", Units { time: :minute }, tabs),
  format_named("hours", "h", Units { time: :hour }, tabs),
  format_named("also hours", "H", Units { time: :hour }, tabs),
  format_named("semicolons", "min", Units {}, Punctuation { separator: :semicolon }),
]

// Returns when the log ends, or why it's refused.
fn outcome(text: [u8], described: [Format] = testers, sizes: Sizes = Sizes {}) -> Text {
  Fs.files["log.csv"] = text
  found = read("log.csv", thresholds, sizes, described) catch Damage(damage) {
    return damage.message()
  }

  "{found.steps.last()?.end.time else -1.0}"
}

const in_minutes = "min\tI, A\tU.1\n0\t1\t3\n1.5\t1\t3\n"
const in_seconds = "time_s,current_a,voltage_v\n0,1,3\n7,1,3\n"

test "the lines above a header may hold any bytes, and count toward a line's number" (
  above: List<List<u8>>,
  piece_bytes: PieceBytes,
  chunk_bytes: ChunkBytes,
) {
  preamble = above.flat_map(line => concat([line, "\n"]))

  // The generator knows this file's strings, and may draw a header, which isn't above one.
  is_header = preamble.lines().any(line => {
    (testers + [formats.standard]).any(format => rows.has_columns(line, format))
  })

  if is_header { return }
  sizes = Sizes { piece: piece_bytes, chunk: chunk_bytes }
  lines_above = preamble.count(byte => byte == '\n')
  found = outcome(concat([preamble, in_minutes]), sizes: sizes)
  if lines_above >= 1000 {
    expect found == "line 1: no format fits this log"
    return
  }

  expect found == "90"
  expect outcome(concat([preamble, in_minutes, "1\t1\t3\n"]), sizes: sizes)
    == "line {lines_above + 4}: min goes backward"
}

test "a header is looked for in the first 1,000 lines" {
  expect outcome("\n".repeat(999) + in_minutes) == "90"
  expect outcome("\n".repeat(1000) + in_minutes) == "line 1: no format fits this log"
}

test "the header is the first line that has all three columns of one format" {
  near_miss = each("min\tI, A", "min\tI, A;U.1", "min\tI, A\tU.1\t2\" cell", "\n{in_seconds}")
  expect outcome("{near_miss}\n{in_minutes}") == "90"
  expect outcome("{in_minutes}h\tI, A\tU.1\n") == "line 4: min isn't a number"
  expect outcome("min;I, A;U.1\n{in_minutes}") == "line 2: expected 3 fields, but found 1"
  expect outcome("Title\nmin\tI, A\tU.1") == "-1"
}

test "the standard header is read on line 1, unless a format fits it" {
  expect outcome(in_seconds) == "7"
  expect outcome("{in_seconds}{in_minutes}") == "line 4: expected 3 fields, but found 2"
  expect outcome("time_s,{in_seconds}") == "line 1: the header has more than one time_s column"
  expect outcome(in_seconds, [Format { ..formats.standard, units: Units { time: :minute } }])
    == "420"
}

test "a log that fits no format, or two, is refused" {
  expect outcome(each("", "\n", "time_s,current_a\n0,1\n", "\n{in_seconds}"))
    == "line 1: no format fits this log"
  expect outcome("\nh\tI, A\tU.1\n{in_minutes}")
    == "line 2: the header fits both hours and also hours"
  expect outcome("h\tmin\tI, A\tU.1\n") == "line 1: the header fits both minutes and hours"
}

test "a row of empty cells is damage, even if its separators are tabs" {
  expect outcome("{in_minutes} \r\n\t\t\n") == "line 5: min isn't a number"
}

// Writes `integer / 10^places`, with a point or an exponent. A zero has its sign too.
fn decimal_text(is_negative: Bool, integer: Int, places: Int, has_exponent: Bool) -> Text {
  sign = if is_negative { "-" } else { "" }
  if has_exponent { return "{sign}{integer}E-{places.zero_pad(2)}" }
  written = integer.zero_pad(places + 1)
  "{sign}{written[..written.size - places]}.{written[written.size - places..]}"
}

// A time of `ticks` thousandths of the unit, as a tester writes it and in seconds.
fn times_of(ticks: Int, unit: units.TimeUnit, has_exponent: Bool) -> (Text, Text) {
  seconds = decimal_text(
    false,
    ticks * match unit {
      :minute => 60
      :hour => 3600
      else => 1
    },
    3,
    false,
  )
  if unit != :clock {
    return (decimal_text(false, ticks, 3, has_exponent), seconds)
  }

  (minutes, rest) = (ticks / 60_000, ticks % 60_000)
  whole = "{minutes / 60}:{(minutes % 60).zero_pad(2)}:{(rest / 1000).zero_pad(2)}"
  ("{whole}.{(rest % 1000).zero_pad(3)}", seconds)
}

// Each row's cells, in a tester's units, and in seconds, amperes and volts.
fn twin_rows(edit rng: random.Rng, in_units: Units) -> List<(List<Text>, List<Text>)> {
  current_places = match in_units.current {
    :ampere => 0
    :milliampere => 3
    :microampere => 6
  }

  voltage_places = if in_units.voltage == :millivolt { 3 } else { 0 }
  (has_exponent, size) = (rng.chance(0.3), Int(10).pow(1 + rng.below(18)))
  var ticks = rng.below(1_000_000_000)
  List.filled_by(2 + rng.below(40), _ => {
    ticks += rng.below(30)
    (time, seconds) = times_of(ticks, in_units.time, has_exponent)
    (is_negative, current, voltage) = (rng.chance(0.5), rng.below(size), rng.below(100_000))
    is_written_negative = is_negative != (in_units.charge == :negative)
    (
      [
        time,
        decimal_text(is_written_negative, current, 4, has_exponent),
        decimal_text(false, voltage, 2, false),
      ],
      [
        seconds,
        decimal_text(is_negative, current, 4 + current_places, true),
        decimal_text(false, voltage, 2 + voltage_places, true),
      ],
    )
  })
}

// Returns the steps' ends, or the damaged line and what's wrong with it.
fn verdict(
  text: Str,
  described: [Format],
  sizes: Sizes,
) -> (List<(steps.Kind, Size, Sample, Sample)>, (Int, Problem)?) {
  Fs.files["log.csv"] = copy text.bytes
  found = read("log.csv", thresholds, sizes, described) catch Damage(damage) {
    return ([], (damage.line, damage.problem))
  }

  (outline(found), none)
}

test "an export is read, or refused, just as the same log in seconds, amperes and volts is" (
  seed: u32,
  in_units: Units,
  marks: Punctuation,
) {
  var rng = random.new(seed), twins = twin_rows(edit rng, in_units)
  is_damaged = rng.chance(0.5)
  if is_damaged {
    spoiled: List<Str> = ["", "-", "x", "1.2.3", "1 2", "1e", "\"1"]
    (row, cell, word) = (rng.below(twins.size), rng.below(3), spoiled[rng.below(spoiled.size)])
    (twins[row].0[cell], twins[row].1[cell]) = (word, word)
  }

  (separator, decimal) = ("{Char(marks.separator.byte)}", "{Char(marks.decimal.byte)}")
  ending = if rng.chance(0.5) { "\n" } else { "\r\n" }
  var export = "Channel 7\n{["note", "t", "\"I, A\"", "U.1"].join(separator)}{ending}"
  var plain = "note,time_s,current_a,voltage_v\n\n"
  for (theirs, ours) in twins {
    blank = if rng.chance(0.01) { "\n" } else { "" }
    cells = theirs.join(separator).replace(".", decimal)
    export.add("\"a.b,c;d\te\"{separator}{cells}{ending}{blank}")
    plain.add("x,{ours.join(",")}\n{blank}")
  }

  sizes = Sizes { piece: 100 + rng.below(3000), chunk: 64 + rng.below(3000) }
  found = verdict(export, [format_named("tester", "t", in_units, marks)], sizes)
  expect found == verdict(plain, [], Sizes {})
  expect (found.1 is not none) == is_damaged
}

test "a current that's cut at a decimal comma may be cut short too" {
  marks = Punctuation { separator: :semicolon, decimal: :comma }
  tester = format_named("tester", "t", Units { charge: :negative }, marks)
  expect outcome("t;U.1;I, A\n0;4;0,1\n1;3;0,1\n2;3;0{each("", ",", ",0")}", [tester])
    == "line 4: I, A may be cut short: if it's whole, add a newline"
}
