import random
import ./formats { Format }
import ./units { Units }

// Returns how many bytes were read by shape, after checking them against the plain way. The
// newlines that follow the text would complete an unfinished line, if they were taken for its own.
fn Shapes.checked_read(edit self, text: [u8]) -> Size {
  var found = Samples.of([])
  done = @read(concat([text, "\n".repeat(padding)]), text.size, edit found)
  expect done == 0 or text[done - 1] == '\n'

  plain = @layout.parse_by_line(text[..done])
  expect plain.problem is none and plain.lines == found.count()
  expect bits_of(found) == bits_of(plain.samples)
  done
}

fn bits_of(found: Samples) -> List<List<u64>> {
  [found.times, found.currents, found.voltages].map(column => column.map(value => value.bits()))
}

fn shapes_for(header: Str, in_units: Units = Units {}) -> Shapes {
  Shapes.new(rows.parse_header(header, Format { ..formats.standard, units: in_units }))
}

const three = "time_s,current_a,voltage_v"
const eight = "record,date,step,mode,time_s,current_a,voltage_v,temperature_c"

const exports: List<(Str, Str)> = [
  (three, "499607.132,0.001000160,4.02390\n"),
  (three, "4.997322907E+05,-9.998752E-04,3.797794E+00\n"),
  (eight, "500898,\"Mar 08, 2026 04:35:49\",3,CC_DChg,500749.317,-0.000999954,4.19216,25.04\r\n"),
  ("voltage_v,note,time_s,current_a", " +4. ,\"a \"\"b\"\"\", \"7e2\",-.5e-003\r\r\n"),
]

test "lines as testers export them are read by shape, in batch after batch" {
  (header, line) = exports[each(0..exports.size)]
  text = line.repeat(each(1, 9, batch_rows, 2 * batch_rows + 1))
  var known = shapes_for(header)
  expect known.checked_read(text) == text.size
  expect known.known.size == 1
}

test "whatever one byte of a line becomes, no line is read that the plain way reads otherwise" {
  (header, line) = exports[each(0..exports.size)]
  byte = each("\0\t\n\r !\"#+,-./09:Ee".bytes.list() + [128, 255])
  var known = shapes_for(header)
  for at in 0..line.size {
    var text = concat([line, line, line])
    text[line.size + at] = byte
    known.credit = 2 * lines_per_shape
    _ = known.checked_read(text)
  }
}

// The claims say which bytes a shape lets through. This tries what they don't: that those are
// sound.
test "any line that fits a shape is read as the plain way reads it, or is left to it" (seed: u32) {
  (header, line) = exports[each(0..exports.size)]
  var rng = random.new(seed), known = shapes_for(header)
  shape = Shape.of(line, known.layout) else panic("the line has no shape")
  _ = known.checked_read(line)
  for _ in 0..20 {
    other = List.filled_by(line.size, at => {
      if rng.chance(0.5) {
        line[at]
      } else {
        shape.lowest[at] +% u8(rng.below(Int(shape.span[at]) + 1))
      }
    })

    expect known.checked_read(other) == if known.layout.is_sound(other) { other.size } else { 0 }
  }
}

test "a comma for an exponent's sign is never read by shape, in any row or column" {
  sound = "1e+00,1e-03,4e+00\n"
  column = each(0..3)
  var known = shapes_for(three)
  for row in (List.filled_by(17, at => at) + [batch_rows - 1, batch_rows]) {
    var text = copy sound.repeat(batch_rows + 1).bytes
    text[row * sound.size + 6 * column + 2] = ','
    expect known.checked_read(text) <= row * sound.size
  }
}

// Each # stands for any digit, and each ± for either sign.
const numbers: List<Str> = [
  "#",
  "-0.00######",
  "±#.####",
  "#######.#########",
  ".###############",
  "#.######E±0#",
  "-#.#########e-0##",
  "##.e#",
  " #.# ",
  "\"#.##\"",
]

const notes: List<Str> = ["", "#", "\"#/#, #:#\"", "Rest", "°C ±", "#e#"]

fn filled_in(edit rng: random.Rng, pattern: Str) -> Text {
  var text = ""
  for letter in pattern.chars {
    match letter {
      '#' => text.add_int(rng.below(10))
      '±' => text.push(if rng.chance(0.5) { '+' } else { '-' })
      else => text.push_char(letter)
    }
  }

  text
}

test "generated logs, of mixed shapes and any width, are read as the plain way reads them" (
  seed: u32,
  in_units: Units,
) {
  var rng = random.new(seed)
  var columns: List<Str> = ["time_s", "current_a", "voltage_v", "a", "b", "c"]
  rng.shuffle(edit columns)
  patterns = List.filled_by(1 + rng.below(4), _ => {
    cells = columns.map(column => match column {
      "time_s" => "@.#"
      "current_a" | "voltage_v" => "{numbers[rng.below(numbers.size)]}"
      else => "{notes[rng.below(notes.size)]}{"x".repeat(rng.below(60))}"
    })

    cells.join(",") + if rng.chance(0.5) { "\r\n" } else { "\n" }
  })

  var text = ""
  for time in 0..rng.below(40) {
    text.add(filled_in(edit rng, patterns[rng.below(patterns.size)]).replace("@", "{time}"))
  }

  for tried in [Units {}, in_units] {
    var known = shapes_for(columns.join(","), tried)
    known.credit = Int(1) << 20
    expect known.checked_read(text) == if tried.time == :clock { 0 } else { text.size }
  }
}

test "a sign that flips back and forth makes just two shapes" {
  plus = each("", "+", " ")
  text = List
    .filled_by(300, at => "{at + 100},{if at % 5 < 2 { "-" } else { plus }}0.001,3.5\n")
    .join("")
  var known = shapes_for(three)
  expect known.checked_read(text) == text.size
  expect known.known.size == 2
}

test "a line that has no shape is left, with all that follows it" {
  sound = "0,1,3\n"
  odd = each(
    "\n",
    "0,1,x\n",
    "0,1\n",
    "0,0.30000000000000004,3\n",
    "0,1e-0001,3\n",
    "0,1,{" ".repeat(max_line_bytes - 5)}3\n",
  )
  var known = shapes_for(three)
  expect known.checked_read("{sound}{odd}{sound}") == sound.size
  expect known.checked_read("{sound}{sound}0,1,3") == 2 * sound.size
  longest = "0,1,{" ".repeat(max_line_bytes - 6)}3\n"
  expect known.checked_read(longest.repeat(2)) == 2 * max_line_bytes
}

test "damage that fits a shape is left to the plain way" {
  var known = shapes_for(three)
  expect known.checked_read("2,1e+01,3\n{each("1,1e+01,3", "3,1e+16,3", "3,1e,01,3")}\n") == 0
}

test "learning stops if shapes don't repeat, and starts over when there are too many" {
  lines = List.filled_by(max_shapes + 50, at => "{" ".repeat(at % 20)}0,1{" ".repeat(at / 20)},3\n")
  var known = shapes_for(three)
  expect known.checked_read(lines.join("")) == lines[..free_shapes].join("").size

  known.credit = Int(1) << 20
  expect known.checked_read(lines.join("").repeat(2)) == 2 * lines.join("").size
}

test "clock times are left to the other readers" {
  var known = shapes_for(three, Units { time: :clock })
  expect known.checked_read("1:00:00,1,3\n1:00:01,1,3\n") == 0
}
