const thresholds = Thresholds { rest_current: 0.25, max_gap: 10.0 }

// All of these are exact in binary, so any order of adding gives the same totals.
table Current    | amperes: F64 {
  zero           | 0.0
  most_rest      | 0.25
  least_rest     | -0.25
  slow_charge    | 0.5
  fast_charge    | 2.0
  slow_discharge | -0.5
  fast_discharge | -2.0
}

table Wait | seconds: F64 {
  no_time  | 0.0
  short    | 1.5
  longest  | 10.0
  too_long | 10.5
}

type Repeats = Int where 1 <= it <= 40

fn rows_of(runs: [(Current, Wait, Repeats)]) -> List<Sample> {
  var rows = List<Sample>(), time = 0.0
  for (current, wait, repeats) in runs {
    for _ in 0..repeats {
      time += wait.seconds
      rows.push(Sample { time, current: current.amperes, voltage: 3.0 + F64(rows.size % 5) / 4.0 })
    }
  }

  rows
}

data PlainStep { kind: Kind, first: Int, last: Int, charge: F64, energy: F64, switch_seconds: F64 }

fn plain_mode(row: Sample) -> Kind {
  if row.current.abs() <= 0.25 { :rest } else if row.current > 0.0 { :charge } else { :discharge }
}

// The plain version, which takes one interval at a time.
fn plain_steps(rows: [Sample]) -> List<PlainStep> {
  var found = List<PlainStep>()
  for i in 1..rows.size {
    (before, after) = (rows[i - 1], rows[i])
    seconds = after.time - before.time
    kind: Kind = if seconds > 10.0 { :gap } else { plain_mode(after) }
    has_switched = kind != :gap and plain_mode(before) != kind
    if found.last()?.kind != kind {
      switch_seconds = if has_switched { seconds } else { 0.0 }
      found.push(PlainStep {
        kind,
        first: i - 1,
        last: i,
        charge: 0.0,
        energy: 0.0,
        switch_seconds,
      })
    }

    edit step = found[found.size - 1]
    step.last = i
    if kind == :gap { continue }
    from = if has_switched { after } else { before }
    step.charge += seconds * (from.current + after.current) / 2.0
    step.energy += seconds * (from.current * from.voltage + after.current * after.voltage) / 2.0
  }

  found
}

fn Step.plain(self) -> PlainStep {
  PlainStep {
    kind: @kind,
    first: @first,
    last: @last,
    charge: @flow.charge.value(),
    energy: @flow.energy.value(),
    switch_seconds: @switch_seconds,
  }
}

test "the steps are the plain version's" (runs: List<(Current, Wait, Repeats)>) {
  rows = rows_of(runs)
  timeline = split(Samples.of(rows), thresholds)
  expect timeline.steps.map(step => step.plain()) == plain_steps(rows)
  expect timeline.steps.all(step => step.start == rows[step.first] and step.end == rows[step.last])
  expect timeline.steps.all(step => step.first_current == rows[step.first + 1].current)
}

test "splitting a log in two parts changes nothing" (
  runs: List<(Current, Wait, Repeats)>,
  position: u16,
) {
  rows = rows_of(runs)
  if rows.is_empty() { return }
  seam = Int(position) % rows.size
  var joined = split(Samples.of(rows[..seam + 1]), thresholds)
  joined.append(split(Samples.of(rows[seam..]), thresholds))
  expect joined.steps == split(Samples.of(rows), thresholds).steps
}

test "one odd sample ends a long step, wherever it falls" {
  usual = each(Current.most_rest, Current.slow_charge, Current.slow_discharge)
  odd = each(Current.least_rest, Current.most_rest, Current.slow_charge, Current.slow_discharge)
  wait = each(Wait.longest, Wait.too_long)
  for before in 1..=40 {
    rows =
      rows_of([(usual, :short, 30), (usual, :short, before), (odd, wait, 1), (usual, :short, 40)])
    expect split(Samples.of(rows), thresholds).steps.map(step => step.plain()) == plain_steps(rows)
  }
}

test "a reversal with no rest doesn't cancel charge against discharge" {
  rows = rows_of([(:fast_charge, :longest, 3), (:fast_discharge, :longest, 2)])
  found = split(Samples.of(rows), thresholds).steps
  expect found.map(step => step.flow.charge.value()) == [40.0, -40.0]
  expect found.map(step => step.switch_seconds) == [0.0, 10.0]
}
