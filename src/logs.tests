import system { FakeDisk }

with Fs, Disk, FileInfo, FileControl = FakeDisk.new()

const thresholds = Thresholds { rest_current: 0.0, max_gap: 100.0 }

type PieceBytes = Int where 1 <= it <= 60
type Amperes = Int where -1 <= it <= 1
type Line = sample(seconds: u8, current: Amperes) | blank

fn read_text(text: Str, piece_bytes: Size) -> Timeline {
  Fs.files["log.csv"] = copy text.bytes
  read("log.csv", thresholds, piece_bytes)
}

test "each row is read once, wherever the pieces end" (
  lines: List<Line>,
  piece_bytes: PieceBytes,
  is_windows: Bool,
  has_last_ending: Bool,
) {
  ending = if is_windows { "\r\n" } else { "\n" }
  var text = "time_s,current_a,voltage_v", written = List<Sample>(), time = 0.0
  for line in lines {
    text.add(ending)
    :sample(seconds, current) = line else continue
    time += F64(seconds)
    written.push(Sample { time, current: F64(current), voltage: 3.5 })
    text.add("{time},{current},3.5")
  }

  if has_last_ending { text.add(ending) }
  expect read_text(text, piece_bytes).steps == steps.split(Samples.of(written), thresholds).steps
}

test "the first damaged line is named, wherever the pieces end" {
  start = "time_s,current_a,voltage_v\n1,1,3\n\n2,1,3\n\n\n"
  piece_bytes = each(1..60)
  expect read_text("{start}1,1,3\nx\n", piece_bytes) fails Damage {
    line: 7,
    problem: :time_goes_back,
  }

  expect read_text("{start}3,1,x\n0,1,3\n", piece_bytes) fails Damage {
    line: 7,
    problem: :not_a_number(:voltage_v),
  }
}

test "a line may be much longer than a piece" {
  note = "n".repeat(3000)
  text = "{note},time_s,current_a,voltage_v\n{note},0,1,3\n{note},5,1,3\n"
  expect read_text(text, 100).steps.map(step => step.flow.charge.value()) == [5.0]
}
