import big { Integer }
import random

const thresholds = Thresholds { rest_current: 0.25, max_gap: 10.0 }

// All of these are exact in binary, so any order of adding gives the same totals.
table Current    | amperes: F64 {
  zero           | 0.0
  most_rest      | 0.25
  least_rest     | -0.25
  slow_charge    | 0.5
  fast_charge    | 2.0
  slow_discharge | -0.5
  fast_discharge | -2.0
}

table Wait | seconds: F64 {
  no_time  | 0.0
  short    | 1.5
  longest  | 10.0
  too_long | 10.5
}

type Repeats = Int where 1 <= it <= 40

fn rows_of(runs: [(Current, Wait, Repeats)]) -> List<Sample> {
  var rows = List<Sample>(), time = 0.0
  for (current, wait, repeats) in runs {
    for _ in 0..repeats {
      time += wait.seconds
      rows.push(Sample { time, current: current.amperes, voltage: 3.0 + F64(rows.size % 5) / 4.0 })
    }
  }

  rows
}

data PlainStep {
  kind: Kind,
  first: Int,
  last: Int,
  charge: F64,
  energy: F64,
  switch_seconds: F64,
  rate_change_error: F64 = 0.0,
}

fn plain_mode(row: Sample) -> Kind {
  if row.current.abs() <= 0.25 { :rest } else if row.current > 0.0 { :charge } else { :discharge }
}

// The plain version, which takes one interval at a time.
fn plain_steps(rows: [Sample]) -> List<PlainStep> {
  var found = List<PlainStep>()
  for i in 1..rows.size {
    (before, after) = (rows[i - 1], rows[i])
    seconds = after.time - before.time
    kind: Kind = if seconds > 10.0 { :gap } else { plain_mode(after) }
    has_switched = kind != :gap and plain_mode(before) != kind
    if found.last()?.kind != kind {
      switch_seconds = if has_switched { seconds } else { 0.0 }
      found.push(PlainStep {
        kind,
        first: i - 1,
        last: i,
        charge: 0.0,
        energy: 0.0,
        switch_seconds,
      })
    }

    edit step = found[found.size - 1]
    step.last = i
    if kind == :gap { continue }
    from = if has_switched { after } else { before }
    step.charge += seconds * (from.current + after.current) / 2.0
    step.energy += seconds * (from.current * from.voltage + after.current * after.voltage) / 2.0
    change = (after.current - from.current).abs()
    if change > max(from.current.abs(), after.current.abs()) / 4.0 {
      step.rate_change_error += change / 2.0 * seconds
    }
  }

  found
}

fn Step.plain(self) -> PlainStep {
  PlainStep {
    kind: @kind,
    first: @first,
    last: @last,
    charge: @flow.charge.value(),
    energy: @flow.energy.value(),
    switch_seconds: @switch_seconds,
    rate_change_error: @flow.rate_change_error,
  }
}

test "the steps are the plain version's" (runs: List<(Current, Wait, Repeats)>) {
  rows = rows_of(runs)
  timeline = split(Samples.of(rows), thresholds)
  expect timeline.steps.map(step => step.plain()) == plain_steps(rows)
  expect timeline.steps.all(step => step.start == rows[step.first] and step.end == rows[step.last])
  expect timeline.steps.all(step => step.before_end == rows[step.last - 1])
  expect timeline.steps.all(step => step.first_current == rows[step.first + 1].current)
}

test "splitting a log in two parts changes nothing" (
  runs: List<(Current, Wait, Repeats)>,
  position: u16,
) {
  rows = rows_of(runs)
  if rows.is_empty() { return }
  seam = Int(position) % rows.size
  var joined = split(Samples.of(rows[..seam + 1]), thresholds)
  joined.append(split(Samples.of(rows[seam..]), thresholds))
  expect joined.steps == split(Samples.of(rows), thresholds).steps
}

test "one odd sample ends a long step, wherever it falls" {
  usual = each(Current.most_rest, Current.slow_charge, Current.slow_discharge)
  odd = each(Current.least_rest, Current.most_rest, Current.slow_charge, Current.slow_discharge)
  wait = each(Wait.longest, Wait.too_long)
  for before in 1..=40 {
    rows =
      rows_of([(usual, :short, 30), (usual, :short, before), (odd, wait, 1), (usual, :short, 40)])
    expect split(Samples.of(rows), thresholds).steps.map(step => step.plain()) == plain_steps(rows)
  }
}

// A clock may count from the start of the test, or from 1970, 1904 or the year 1.
const clock_starts = [-50, 0, 1_800_000_000, 3_900_000_000, 64_000_000_000]

test "a wait is a gap just when it's too long as it's written, whatever the clock reads" (
  start_ms: u32,
  period_ms: u16,
  late_row: u8,
) {
  (start, period) = (1000 * clock_starts[each(0..5)] + Int(start_ms), 1 + Int(period_ms))
  rows = List.filled_by(100, at => {
    ms = start + at * period + Int(at > late_row)
    Sample { time: F64(ms) / 1e3, current: 1.0, voltage: 3.0 }
  })

  found = split(Samples.of(rows), Thresholds { rest_current: 0.0, max_gap: F64(period) / 1e3 })
  gaps = found.steps.filter(step => step.kind == :gap).map(step => (step.first, step.last))
  expect gaps == if late_row < 99 { [(Int(late_row), late_row + 1)] } else { [] }
}

test "a switch with no rest doesn't cancel charge against discharge" {
  rows = rows_of([(:fast_charge, :longest, 3), (:fast_discharge, :longest, 2)])
  found = split(Samples.of(rows), thresholds).steps
  expect found.map(step => step.flow.charge.value()) == [40.0, -40.0]
  expect found.map(step => step.switch_seconds) == [0.0, 10.0]
}

// README.md states this tolerance, as a share of all that flowed.
const parts_in_the_whole = 100_000_000_000_000

// Every number in these tests is a whole number of 2^-128.
fn exactly(value: F64, factors: Int = 1) -> Integer {
  scaled = value * 2.0.powi(128 * factors)
  expect scaled == scaled.floor()
  Integer.from_float(scaled) else panic("it isn't finite")
}

// Twice an integral, with no rounding at all, and the same with every height taken as positive.
data ExactArea { signed: Integer = Integer.from_int(0), flowed: Integer = Integer.from_int(0) }

fn ExactArea.add(edit self, height: Integer, seconds: Integer) {
  @signed = @signed.add(height.mul(seconds))
  @flowed = @flowed.add(height.abs().mul(seconds))
}

fn ExactArea.is_near(self, total: F64, factors: Int) -> Bool {
  error = exactly(2.0 * total, factors).sub(@signed).abs()
  error.mul_int(parts_in_the_whole).compare(@flowed) <= 0
}

fn expect_within_tolerance(step: Step, rows: [Sample]) {
  var charge = ExactArea {}, energy = ExactArea {}
  for at in step.first..step.last {
    (before, after) = (rows[at], rows[at + 1])
    seconds = exactly(after.time).sub(exactly(before.time))
    for end in [if plain_mode(before) == plain_mode(after) { before } else { after }, after] {
      charge.add(exactly(end.current), seconds)
      energy.add(exactly(end.current).mul(exactly(end.voltage)), seconds)
    }
  }

  expect charge.is_near(step.flow.charge.value(), factors: 2)
  expect energy.is_near(step.flow.energy.value(), factors: 3)
}

fn split_in_parts(rows: [Sample], intervals: Size) -> Timeline {
  var joined = Timeline.new()
  for first in 0..rows.size by intervals {
    joined.append(split(Samples.of(rows[first..].first_items(intervals + 1)), thresholds))
  }

  joined
}

test "totals are within 1e-14 of exact arithmetic, whatever the sizes, signs and parts" (
  seed: u32,
  part: u8,
) {
  var rng = random.new(seed), rows = List<Sample>(), time = [0.0, -50.0, 1.7e9][rng.below(3)]
  for _ in 0..3 {
    // A rest's currents, and any step's voltages, have both signs and so cancel.
    sign = F64(rng.below(3) - 1)
    for _ in 0..rng.below(80) {
      time += 9.0 * rng.float() / 10.0.powi(rng.below(6))
      size = 10.0.powi(rng.below(10)) * (1.0 + rng.float())
      current = if sign != 0.0 {
        sign * size
      } else if rng.chance(0.5) {
        size / 1e10
      } else {
        -size / 1e10
      }

      rows.push(Sample { time, current, voltage: rng.normal() })
    }
  }

  for step in split_in_parts(rows, 1 + Int(part)).steps { expect_within_tolerance(step, rows) }
}

// Each interval adds about one bit to a float that holds the surge, and always rounds the same way.
test "a long trickle after a surge isn't rounded away, however many parts it comes in" {
  rows = List.filled_by(3000, at => {
    Sample { time: F64(at), current: if at < 2 { 1e15 } else { 0.3 }, voltage: 3.0 }
  })

  [step] = split_in_parts(rows, each(1, 7, 9, 3000)).steps else panic("it's one charge")
  expect_within_tolerance(step, rows)
}
