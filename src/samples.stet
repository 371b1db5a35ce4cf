// What a tester measured, in seconds, amperes and volts. A positive current charges the cell.

pub data Sample { time: F64, current: F64, voltage: F64 }

// Consecutive samples, stored by column so that vector code can load them.
pub type Samples {
  pub readonly times: List<F64> = [],
  pub readonly currents: List<F64> = [],
  pub readonly voltages: List<F64> = [],
} where currents.size == times.size, voltages.size == times.size

pub fn Samples.of(rows: [Sample]) -> Samples {
  claim result.times.size == rows.size

  Samples {
    times: rows.map(row => row.time),
    currents: rows.map(row => row.current),
    voltages: rows.map(row => row.voltage),
  }
}

pub fn Samples.of_columns(
  take times: List<F64>,
  take currents: List<F64>,
  take voltages: List<F64>,
) -> Samples {
  require currents.size == times.size, voltages.size == times.size

  Samples { times, currents, voltages }
}

pub fn Samples.push(edit self, sample: Sample) {
  @times.push(sample.time)
  @currents.push(sample.current)
  @voltages.push(sample.voltage)
}

pub fn Samples.count(self) -> Size { @times.size }

pub fn Samples.at(self, index: Int) -> Sample {
  require 0 <= index < @times.size

  Sample { time: @times[index], current: @currents[index], voltage: @voltages[index] }
}
