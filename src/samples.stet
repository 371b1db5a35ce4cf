// What a tester measured, in seconds, amperes and volts. A positive current charges the cell.

// Nothing real is this large, and below it no total can overflow. Instruments write numbers such as
// 9.9e37 to say that a reading was out of range.
pub const max_magnitude = 1e15

pub inline fn is_reading(value: F64) -> Bool { value.abs() <= max_magnitude }

// The least that two decimals can be apart, given the floats that they were read as. Compare this
// with a limit, and not their difference: 16.1 - 6.1 is over 10 in floats. What it takes off covers
// the rounding of both numbers, of their difference and of the limit.
pub inline fn least_distance(a: F64, b: F64) -> F64 { (b - a).abs() - 5e-16 * (a.abs() + b.abs()) }

// The numbers are more than `limit` apart, by more than rounding explains.
pub spec fn are_apart(a: F64, b: F64, limit: F64) -> Bool {
  (b - a).abs() - 5e-16 * (a.abs() + b.abs()) > limit
}

// They're within `limit` of each other, but for rounding.
pub spec fn are_near(a: F64, b: F64, limit: F64) -> Bool {
  (b - a).abs() - 5e-16 * (a.abs() + b.abs()) <= limit
}

// Two currents of one sign are a change of rate if they differ by over a quarter of the larger.
pub inline fn is_change_of_rate(before: F64, after: F64) -> Bool {
  larger = if before.abs() > after.abs() { before.abs() } else { after.abs() }
  least_distance(before, after) > 0.25 * larger
}

pub data Sample { time: F64, current: F64, voltage: F64 }

pub spec fn Sample.is_in_range(self) -> Bool {
  @time.abs() <= 1e15 and @current.abs() <= 1e15 and @voltage.abs() <= 1e15
}

// Consecutive samples, stored by column so that vector code can load them.
pub type Samples {
  pub readonly times: List<F64> = [],
  pub readonly currents: List<F64> = [],
  pub readonly voltages: List<F64> = [],
} where currents.size == times.size, voltages.size == times.size

pub spec fn Samples.rows(self) -> [Sample] {
  claim result.size == @times.size
  claim every at, row in result {
    identical(row, Sample { time: @times[at], current: @currents[at], voltage: @voltages[at] })
  }

  range_list(0, @times.size)
    .map(at => Sample { time: @times[at], current: @currents[at], voltage: @voltages[at] })
}

// The first `count` samples hold nothing but readings.
pub spec fn Samples.are_in_range(self, count: Int) -> Bool {
  count <= @times.size and every at in 0..count {
    @times[at].abs() <= 1e15 and @currents[at].abs() <= 1e15 and @voltages[at].abs() <= 1e15
  }
}

// Every number is a reading, and time never goes back.
pub spec fn Samples.are_sound(self) -> Bool {
  @are_in_range(@times.size) and every at in 1..@times.size { @times[at - 1] <= @times[at] }
}

pub fn Samples.of(rows: [Sample]) -> Samples {
  claim result.times.size == rows.size
  claim identical(result.rows(), rows)

  Samples {
    times: rows.map(row => row.time),
    currents: rows.map(row => row.current),
    voltages: rows.map(row => row.voltage),
  }
}

pub fn Samples.of_columns(
  take times: List<F64>,
  take currents: List<F64>,
  take voltages: List<F64>,
) -> Samples {
  require currents.size == times.size, voltages.size == times.size

  Samples { times, currents, voltages }
}

pub fn Samples.push(edit self, sample: Sample) {
  @times.push(sample.time)
  @currents.push(sample.current)
  @voltages.push(sample.voltage)
}

// Has `write` set the times, currents and voltages in `from..to`, which are added if they're new.
pub inline fn Samples.overwrite<R>(
  edit self,
  from: Size,
  to: Size,
  write: fn(edit [F64], edit [F64], edit [F64]) -> R,
) -> R {
  require from <= to

  if @times.size < to { @resize(to) }
  write(edit @times[from..to], edit @currents[from..to], edit @voltages[from..to])
}

pub fn Samples.reserve(edit self, count: Size) {
  @times.reserve_exact(count)
  @currents.reserve_exact(count)
  @voltages.reserve_exact(count)
}

pub fn Samples.resize(edit self, count: Size) {
  @times.grow_to(count, 0.0)
  @currents.grow_to(count, 0.0)
  @voltages.grow_to(count, 0.0)
  @times.truncate(count)
  @currents.truncate(count)
  @voltages.truncate(count)
}

pub fn Samples.count(self) -> Size { @times.size }

pub fn Samples.at(self, index: Int) -> Sample {
  require 0 <= index < @times.size

  Sample { time: @times[index], current: @currents[index], voltage: @voltages[index] }
}

// This counts, and doesn't stop early, so that it vectorizes.
pub simd fn Samples.goes_back(self) -> Bool {
  claim result == any at in 1..@times.size { @times[at] < @times[at - 1] }

  var drops = 0
  for at in 1..@times.size { drops += Int(@times[at] < @times[at - 1]) }

  drops > 0
}
