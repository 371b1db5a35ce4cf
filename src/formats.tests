const required: List<Str> = [
  "time = T",
  "time_unit = s",
  "current = I",
  "current_unit = A",
  "voltage = U",
  "voltage_unit = V",
]

// Seven lines.
const sound = "[a]\n{required.join("\n")}\n"

fn refusal(text: Str) -> Text {
  _ = parse(text) catch wrong { return "line {wrong.line}: {wrong.reason}" }
  "accepted"
}

test "each key is read, in any order, and the rest have defaults" {
  second = """
    [ bench 2 ]
    decimal = comma
    extension=TXT
      # Not the step's time.
    time = Time #2 = total
    voltage_unit = mV
    time_unit = clock
    \t
    current = [I]
    current_unit = uA
    voltage = Ewe/V
    separator = semicolon
    charge = negative
    """
  names = Names { time: concat(["T"]), current: concat(["I"]), voltage: concat(["U"]) }
  expect parse("\u{feff}# Ours\n{sound}{second}".replace("\n", each("\n", " \r\n"))) == [
    Format { name: "a", columns: names },
    Format {
      name: "bench 2",
      columns: Names {
        time: concat(["Time #2 = total"]),
        current: concat(["[I]"]),
        voltage: concat(["Ewe/V"]),
      },
      units: Units { time: :clock, current: :microampere, voltage: :millivolt, charge: :negative },
      punctuation: Punctuation { separator: :semicolon, decimal: :comma },
      extension: "txt",
    },
  ]
}

test "a column's name needn't be UTF-8" {
  name: List<u8> = [0xb5, 'A']
  expect parse(sound.bytes.replace("= I", concat(["= ", name])))[0].columns.current == name
}

test "a mistake in a line is reported there, before anything that's missing" {
  (line, reason) = each(
    ("colour = red", "\"colour\" isn't a known key"),
    ("Time = T", "\"Time\" isn't a known key"),
    ("voltage = U", "voltage is repeated"),
    ("time =", "time has no value"),
    ("time", "expected [name] or key = value"),
    ("[c", "expected [name] or key = value"),
    ("time_unit = ms", "time_unit has to be s, min, h or clock"),
    ("current_unit = MA", "current_unit has to be A, mA or uA"),
    ("voltage_unit = A", "voltage_unit has to be V or mV"),
    ("separator = ;", "separator has to be comma, semicolon or tab"),
    ("decimal = tab", "decimal has to be point or comma"),
    ("charge = -", "charge has to be positive or negative"),
    ("extension = .txt", "extension has to be one word with no dot, such as txt"),
    ("extension = txt # ours", "extension has to be one word with no dot, such as txt"),
  )
  expect refusal("{sound}\n[b]\nvoltage = U\n{line}\n") == "line 11: {reason}"
}

test "a mistake in a whole format is reported at its heading" {
  later = each("", "[b]\ncolour = red")
  for line in required {
    expect refusal("\n{sound.replace(line, "")}{later}") == "line 2: [a] has no {line.cut(' ').0}"
  }

  for (was, now, name) in [("= I", "= t", "T"), ("= U", "= T", "T"), ("= U", "= i", "I")] {
    expect refusal("\n{sound.replace(was, now)}{later}")
      == "line 2: [a] has one column for two readings: {name}"
  }

  expect refusal("\n{sound}decimal = comma\n{each("", "separator = comma\n")}{later}")
    == "line 2: [a] has a comma as both separator and decimal"
}

test "every key belongs to a format, and every format has a name of its own" {
  expect refusal(each("", "# Nothing yet\n\n")) == "line 1: no format is described"
  expect refusal("time = T\n{sound}") == "line 1: a key has to follow a heading, such as [bench-1]"
  expect refusal("{sound}[ ]") == "line 8: the heading has no name"
  expect refusal("{sound}{sound}") == "line 8: [a] is repeated"
}

test "whatever one byte becomes, the file is read or is refused at one of its lines" (byte: u8) {
  for at in 0..sound.size {
    var text = copy sound.bytes
    text[at] = byte
    _ = parse(text) catch wrong { expect 1 <= wrong.line <= text.lines().size }
  }
}
