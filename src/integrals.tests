import math
import random
import ./samples { Sample }

// README.md states this, as a share of the sum of the intervals' magnitudes.
const tolerance = 1e-14

fn is_close(total: F64, terms: [F64]) -> Bool {
  (total - math.exact_sum(terms)).abs() <= tolerance * math.exact_sum(terms.map(term => term.abs()))
}

// The plain version: the area under `height` in each interval, one at a time.
fn areas(rows: [Sample], height: fn(Sample) -> F64) -> List<F64> {
  List.filled_by(rows.size - 1, i => {
    (height(rows[i]) + height(rows[i + 1])) / 2.0 * (rows[i + 1].time - rows[i].time)
  })
}

test "a ramp is integrated exactly over uneven intervals" {
  times = [0.0, 0.5, 2.0, 2.0, 3.0, 4.5, 5.0, 7.0, 7.25, 9.0, 10.0]
  ramp = Samples.of(times.map(time => Sample { time, current: time, voltage: 4.0 }))
  expect integrate(ramp, 0, 10).charge.value() == 50.0
  expect integrate(ramp, 0, 10).energy.value() == 200.0
  expect integrate(ramp, 2, 6).charge.value() == 10.5
  expect integrate(ramp, 4, 4).charge.value() == 0.0
}

test "any stretch agrees with the plain version" (seed: u32, before: u8, intervals: u8) {
  var rng = random.new(seed), rows = List<Sample>(), time = 0.0
  last = Int(before) + intervals
  for _ in 0..last + 3 {
    time += 10.0.powi(rng.between(-3, 3)) * rng.float()
    current = 10.0.powi(rng.between(-9, 3)) * rng.normal()
    rows.push(Sample { time, current, voltage: 3.0 + rng.float() })
  }

  flow = integrate(Samples.of(rows), before, last)
  stretch = rows[before..last + 1]
  expect is_close(flow.charge.value(), areas(stretch, row => row.current))
  expect is_close(flow.energy.value(), areas(stretch, row => row.current * row.voltage))
}

test "a long trickle after a surge isn't rounded away" {
  rows = List.filled_by(20_000, i => {
    Sample { time: F64(i), current: if i < 16 { 1.0 } else { 1e-16 }, voltage: 3.0 }
  })

  flow = integrate(Samples.of(rows), 0, rows.size - 1)
  charges = areas(rows, row => row.current)
  expect is_close(flow.charge.value(), charges)
  expect is_close(flow.energy.value(), areas(rows, row => row.current * row.voltage))

  // An ordinary sum fails here, so this test does depend on the compensation.
  var ordinary = 0.0
  for charge in charges { ordinary += charge }
  expect not is_close(ordinary, charges)
}

test "merging keeps what each part's rounding lost" {
  var part = Sum.of(1e17), whole = Sum.of(-1e17)
  part.merge(Sum.of(1.0))
  whole.merge(part)
  expect whole.value() == 1.0
}
