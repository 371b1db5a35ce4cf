// Reads the file that describes the testers: a [heading] for each, and then lines of key = value.
import ./punctuation { DecimalMark, Punctuation, Separator }
import ./units { Column, CurrentUnit, Sign, TimeUnit, Units, VoltageUnit }

// What a tester calls its columns. They're bytes, since a tester's µ needn't be in UTF-8.
pub data Names { time: List<u8>, current: List<u8>, voltage: List<u8> }

pub fn Names.of(self, column: Column) -> [u8] {
  match column {
    :time_s => @time
    :current_a => @current
    :voltage_v => @voltage
  }
}

pub data Format {
  name: Text,
  columns: Names,
  units: Units = Units {},
  punctuation: Punctuation = Punctuation {},
  extension: Text = "csv",  // in lower case
}

// The format of a log that needs no description.
pub const standard = Format {
  name: "standard",
  columns: Names {
    time: concat(["time_s"]),
    current: concat(["current_a"]),
    voltage: concat(["voltage_v"]),
  },
}

pub data Mistake { line: Int, reason: Text }

// Returns one format or more, in the file's order.
pub fn parse(text: [u8]) -> List<Format> {
  claim if succeeds { not result.is_empty() }

  var all = List<Format>(), draft: Draft? = none
  for at, written in (text.strip_prefix("\u{feff}") else text).lines() {
    (line, number) = (written.trim(), at + 1)
    if line.is_empty() or line.starts_with("#") { continue }
    if line.strip_prefix("[")?.strip_suffix("]") is some(heading) {
      if draft is some(done) { all.push(done.finish()) }
      draft = Draft.begin(heading.trim().utf8_lossy(), number, all)
      continue
    }

    (key, some(value)) = line.cut('=') else fail mistake(number, "expected [name] or key = value")
    edit latest =
      draft else fail mistake(number, "a key has to follow a heading, such as [bench-1]")
    latest.set(key.trim().utf8_lossy(), value.trim(), number)
  }

  last = draft else fail mistake(1, "no format is described")
  all.push(last.finish())
  all
}

fn mistake(line: Int, take reason: Text) -> Mistake { Mistake { line, reason } }

table Field    | is_required: Bool {
  time         | true
  time_unit    | true
  current      | true
  current_unit | true
  voltage      | true
  voltage_unit | true
  separator    | false
  decimal      | false
  charge       | false
  extension    | false
}

// A format whose lines are still being read. Its marks may clash until it's finished.
data Draft {
  heading_line: Int,
  format: Format,
  separator: Separator = :comma,
  decimal: DecimalMark = :point,
  given: List<Field> = [],
}

fn Draft.begin(name: Str, line: Int, earlier: [Format]) -> Draft {
  if name.is_empty() { fail mistake(line, "the heading has no name") }
  if earlier.any(other => other.name == name) { fail mistake(line, "[{name}] is repeated") }
  Draft { heading_line: line, format: Format { ..standard, name } }
}

fn Draft.set(edit self, key: Str, value: [u8], line: Int) {
  field = Field.from_name(key) else fail mistake(line, "\"{key}\" isn't a known key")
  if @given.has(field) { fail mistake(line, "{key} is repeated") }
  @given.push(field)
  if value.is_empty() { fail mistake(line, "{key} has no value") }

  edit format = @format
  {
    match field {
      :time => format.columns.time = value
      :current => format.columns.current = value
      :voltage => format.columns.voltage = value
      :time_unit => format.units.time = one_of(TimeUnit.all, unit => unit.symbol, value)
      :current_unit => format.units.current = one_of(CurrentUnit.all, unit => unit.symbol, value)
      :voltage_unit => format.units.voltage = one_of(VoltageUnit.all, unit => unit.symbol, value)
      :charge => format.units.charge = one_of(Sign.all, sign => sign.name, value)
      :separator => @separator = one_of(Separator.all, mark => mark.name, value)
      :decimal => @decimal = one_of(DecimalMark.all, mark => mark.name, value)
      :extension => format.extension = parse_extension(value)
    }
  } catch BadValue(bad) {
    fail mistake(line, "{key} has to be {bad.expected}")
  }
}

data BadValue { expected: Text }

fn one_of<T: Copy>(choices: [T], word_for: fn(T) -> Text, value: [u8]) -> T {
  words = choices.map(word_for)
  at = words.find_where(word => word.bytes == value) else fail BadValue {
    expected: "{words[..words.size - 1].join(", ")} or {words[words.size - 1]}",
  }

  choices[at]
}

// A dot, a path or a list would match no file, and the logs would only be listed as left out.
const not_in_extension = ascii_set("./, \t")

fn parse_extension(value: [u8]) -> Text {
  if value.utf8() is some(word) and word.find_in(not_in_extension) is none {
    return word.lower_ascii()
  }

  fail BadValue { expected: "one word with no dot, such as txt" }
}

fn Draft.finish(self) -> Format {
  heading = "[{@format.name}]"
  if Field.all.first_where(field => field.is_required and not @given.has(field)) is some(missing) {
    fail mistake(@heading_line, "{heading} has no {missing.name}")
  }

  Names { time, current, voltage } = @format.columns
  for (one, other) in [(time, current), (time, voltage), (current, voltage)] {
    if one.equals_no_case_ascii(other) {
      fail mistake(@heading_line, "{heading} has one column for two readings: {one.utf8_lossy()}")
    }
  }

  if @separator == :comma and @decimal == :comma {
    fail mistake(@heading_line, "{heading} has a comma as both separator and decimal")
  }

  Format { ..@format, punctuation: Punctuation { separator: @separator, decimal: @decimal } }
}
