import ./integrals { Flow }
import ./samples { Sample, Samples }
import ./steps { Kind }

const plan = Protocol {
  lower: 3.0,
  upper: 4.2,
  margin: 0.01,
  taper: 0.1,
  discharge_taper: none,
  max_gap: 10.0,
  conditioning: 1,
}

// A letter stands for a step. A capital is a charge or a discharge that ended as planned.
table Letter | text: Str | kind: Kind | coulombs: F64 | amperes: F64 | volts: F64 | seconds: F64 {
  full       | "C"       | :charge    | 10.0          | 0.1          | 4.195      | 100.0
  short      | "c"       | :charge    | 5.0           | 0.1          | 4.18       | 100.0
  over       | "o"       | :charge    | 11.0          | 0.1          | 4.22       | 100.0
  untapered  | "t"       | :charge    | 9.0           | 0.5          | 4.2        | 100.0
  instant    | "i"       | :charge    | 0.0           | 0.1          | 4.2        | 0.0
  empty      | "D"       | :discharge | -9.0          | -1.0         | 3.005      | 100.0
  shallow    | "d"       | :discharge | -5.0          | -1.0         | 3.02       | 100.0
  too_deep   | "u"       | :discharge | -9.5          | -1.0         | 2.98       | 100.0
  blip       | "+"       | :charge    | 0.1           | 0.1          | 3.5        | 1.0
  dip        | "-"       | :discharge | -1.0          | -1.0         | 3.5        | 1.0
  rest       | "r"       | :rest      | 0.0           | 0.0          | 3.5        | 100.0
  gap        | "_"       | :gap       | 0.0           | 0.0          | 3.0        | 100.0
}

fn steps_of(letters: Str) -> List<Step> {
  List.filled_by(letters.size, at => {
    letter =
      Letter.all.first_where(row => row.text == letters[at..at + 1]) else panic("no such step")
    end = Sample { time: letter.seconds, current: letter.amperes, voltage: letter.volts }
    flow = Flow.of(letter.coulombs, 0.0)
    Step {
      kind: letter.kind,
      first: at,
      last: at + 1,
      start: Sample { ..end, time: 0.0 },
      end,
      before_end: Sample { ..end, time: 0.0 },
      flow,
      switch_seconds: 0.0,
      first_current: letter.amperes,
    }
  })
}

fn statuses(letters: Str, protocol: Protocol = plan) -> Text {
  find(steps_of(letters), protocol)
    .map(cycle => match cycle.status {
      :normal => "normal"
      :conditioning => "conditioning"
      :interrupted(reason) => reason.name
    })
    .join(" ")
}

test "conditioning comes first, and an interrupted cycle doesn't count toward it" {
  expect statuses("rCrDrCDCDr") == "conditioning normal normal"
  expect statuses("cDCDCDr") == "charge_cutoff conditioning normal"
  expect statuses("CDCDCDr", Protocol { ..plan, conditioning: 2 })
    == "conditioning conditioning normal"
}

test "steps before the first charge are in no cycle" {
  expect statuses(each("", "r", "rDr", "_")) == ""
  expect find(steps_of("rDrCDr"), plan)
    == [Cycle { number: 1, from: 3, to: 6, status: :conditioning }]
}

test "a log that stops early leaves its last cycle unfinished" {
  expect statuses(each("CDC", "CDCr", "CDCrD")) == "conditioning unfinished"
}

test "a gap or a pause spoils its own cycle" {
  expect statuses("CDC_CDCDr") == "conditioning gap normal"
  expect statuses(each("CDcrCDCDr", "CDCdrDCDr")) == "conditioning paused normal"
}

test "a reversal pauses its cycle, unless that has a gap or is unfinished" {
  expect statuses(each("CDc-CDCDr", "CDcr-rCDCDr", "CDCd+DCDr", "CDc-+-CDCDr"))
    == "conditioning paused normal"
  expect statuses("CDc-c_CDCDr") == "conditioning gap normal"
  expect statuses(each("CDc-C", "CDc-Cr", "CDCd+D")) == "conditioning unfinished"
}

test "a brief step isn't a reversal beside its own kind, a gap or an end of the log" {
  expect statuses("c-r-CDr") == "paused unknown_start"
  expect statuses(each("c_-CDr", "c-r_CDr")) == "gap unknown_start"
  expect statuses("+DCDr") == "charge_cutoff conditioning"
  expect statuses("CD+r") == "conditioning unfinished"
}

test "a step is a reversal just when it's within --max-gap as it's written" (
  start_ms: u32,
  max_gap_ms: u16,
) {
  excess_ms = each(0, 1)
  var all = steps_of("c-CDr")
  all[1].start.time = F64(start_ms) / 1e3
  all[1].end.time = F64(Int(start_ms) + max_gap_ms + excess_ms) / 1e3
  expect find(all, Protocol { ..plan, max_gap: F64(max_gap_ms) / 1e3 }).size == 1 + excess_ms
}

test "a reversal is measured against every charge and discharge in its log, and no rest" {
  var all = steps_of("DrCDc-CDCDr")
  all[5].flow = Flow.of(-6.0, 0.0)
  all[1].flow = Flow.of(99.0, 0.0)
  expect find(all, plan).size == 4

  (at, coulombs) = each((0, -12.0), (2, 12.0), (9, -12.0))
  all[at].flow = Flow.of(coulombs, 0.0)
  expect find(all, plan).size == 3
}

test "a step has to end at its cutoff" {
  expect statuses(each("CDcDr", "CDoDr", "CDtDr")) == "conditioning charge_cutoff"
  expect statuses("CDtDr", Protocol { ..plan, taper: none }) == "conditioning normal"
  expect statuses(each("CDCdr", "CDCur")) == "conditioning discharge_cutoff"
  expect statuses("CDiDr") == "conditioning no_flow"
}

test "a step is at its cutoff just when it's within the margin as it's written" (
  cutoff_mv: i16,
  margin_mv: u8,
) {
  (cutoff, margin) = (F64(cutoff_mv) / 1e3, F64(margin_mv) / 1e3)
  protocol = Protocol { ..plan, lower: cutoff, upper: cutoff, margin }
  excess_nv = each(0, 1)
  miss_nv = each(-1, 1) * (1_000_000 * Int(margin_mv) + excess_nv)
  var step = steps_of("C")[0]
  step.end.voltage = F64(1_000_000 * Int(cutoff_mv) + miss_nv) / 1e9
  expect protocol.ends_full(step) == (excess_nv == 0)
  expect protocol.ends_empty(step) == (excess_nv == 0)
}

test "a cell that wasn't seen to empty spoils the next cycle too" {
  expect statuses("CDCdrCDCDr") == "conditioning discharge_cutoff unknown_start normal"
  expect statuses("CDCD_rCDCDr") == "conditioning gap unknown_start normal"
  expect statuses("dCDr") == "unknown_start"
}

test "a brief discharge that ends at --lower isn't a reversal, even if it misses its taper" {
  expect statuses("CDCDr", Protocol { ..plan, discharge_taper: 0.5, max_gap: 100.0 })
    == "discharge_cutoff unknown_start"
}

test "a cycle counts exactly when its letters spell a whole one" (letters: List<Letter>) {
  text = "CDr{letters.map(letter => letter.text).join("")}"
  var next = 0
  for cycle in find(steps_of(text), plan) {
    expect cycle.from == next
    next = cycle.to
    starts_empty = cycle.from == 0 or text[..cycle.from].replace("r", "").ends_with("D")
    is_over = cycle.to < text.size or text.ends_with("r")
    is_whole = text[cycle.from..cycle.to].replace("r", "") == "CD" and starts_empty and is_over
    expect is_whole == (cycle.status is not :interrupted(_))
  }

  expect next == text.size
}

// The tester stops a hold at this current. Within a second, a sample may catch it shutting off.
type Milliamperes = Int where 50 <= it <= 200
type Percent = Int where 1 <= it < 75
type Milliseconds = Int where 0 <= it <= 1000
data Hold { stop: Milliamperes, shut_off: (Percent, Milliseconds)? }

// A cycle of holds that start at 1 A. The clock is in milliseconds.
fn held_rows(charge: Hold, discharge: Hold, start: Int) -> List<Sample> {
  var rows = List<Sample>(), clock = start
  for (hold, sign, voltage) in [(charge, 1.0, 4.2), (discharge, -1.0, 3.0)] {
    var readings: List<(Int, Int)> = [(0, 100_000), (9000, 100_000), (9000, 100 * hold.stop)]
    if hold.shut_off is some((percent, wait)) { readings.push((wait, percent * hold.stop)) }
    for (wait, amount) in readings {
      clock += wait
      rows.push(Sample { time: F64(clock) / 1e3, current: sign * F64(amount) / 1e5, voltage })
    }
  }

  rows + [Sample { time: F64(clock) / 1e3, current: 0.0, voltage: 3.0 }]
}

test "a cycle is complete just when its holds really fell to their tapers, wherever pieces meet" (
  charge: Hold,
  discharge: Hold,
  start_ms: u32,
) {
  rows = held_rows(charge, discharge, start_ms)
  expected: Status = if charge.stop > 100 {
    :interrupted(:charge_cutoff)
  } else if discharge.stop > 150 {
    :interrupted(:discharge_cutoff)
  } else {
    :conditioning
  }

  thresholds = steps.Thresholds { rest_current: 1e-6, max_gap: plan.max_gap }
  for seam in 0..rows.size {
    var timeline = steps.split(Samples.of(rows[..seam + 1]), thresholds)
    timeline.append(steps.split(Samples.of(rows[seam..]), thresholds))
    found = find(timeline.steps, Protocol { ..plan, discharge_taper: 0.15 })
    expect found.map(cycle => cycle.status) == [expected]
  }
}

test "the last sample decides alone, if it's over a second later or fell by a quarter or less" (
  start_ms: u32,
  quarter_ma: u8,
) {
  (excess_ms, excess_na, sign) = (each(0, 1), each(0, 1), each(1.0, -1.0))
  quarter_na = 1_000_000 * (1 + Int(quarter_ma))
  var step = steps_of("C")[0]
  step.before_end.time = F64(start_ms) / 1e3
  step.before_end.current = sign * F64(4 * quarter_na) / 1e9
  step.end.time = F64(Int(start_ms) + 1000 + excess_ms) / 1e3
  step.end.current = sign * F64(3 * quarter_na - excess_na) / 1e9
  expect holds.has_tapered(step, F64(3 * quarter_na) / 1e9) == (excess_ms == 1 or excess_na == 0)
}

test "a step of one sample isn't judged by the opposite current before it" {
  var step = steps_of("C")[0]
  step.before_end = Sample { ..step.end, current: -1.0 }
  expect plan.ends_full(step)
}
