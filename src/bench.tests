// Makes cells for tests, by cycling them at 1 A between 3 V and 4 V.
import ./cells { Cell }
import ./cycles { CycleCount, Protocol }
import ./samples { Sample, Samples }
import ./steps { Thresholds }

pub const protocol = Protocol {
  lower: 3.0,
  upper: 4.0,
  margin: 0.0,
  taper: none,
  discharge_taper: none,
  max_gap: 1e6,
  conditioning: 1,
}

// One cycle's coulombs in and out. A cycle that's cut short doesn't reach 4 V.
pub data Run { put: F64, got: F64, is_cut_short: Bool = false }

pub fn run(put: F64, got: F64) -> Run { Run { put, got } }
pub fn cut_short(put: F64, got: F64) -> Run { Run { put, got, is_cut_short: true } }

pub fn samples_of(runs: [Run], max_gap: F64) -> List<Sample> {
  var rows = List<Sample>(), time = 0.0
  for each_run in runs {
    // A charge that's cut short begins with a long trickle, since a brief one would be a reversal.
    if each_run.is_cut_short {
      for seconds in [0.0, max_gap, max_gap] {
        time += seconds
        rows.push(Sample { time, current: 1e-5, voltage: 3.0 })
      }
    }

    top = if each_run.is_cut_short { 3.5 } else { 4.0 }
    for (seconds, current, voltage) in [
      (0.0, 1.0, 3.0),
      (each_run.put, 1.0, top),
      (0.0, -1.0, top),
      (each_run.got, -1.0, 3.0),
      (0.0, 0.0, 3.0),
    ] {
      time += seconds
      rows.push(Sample { time, current, voltage })
    }
  }

  rows
}

pub fn log_of(runs: [Run], max_gap: F64) -> Text {
  lines = samples_of(runs, max_gap).map(row => "{row.time},{row.current},{row.voltage}\n")
  "time_s,current_a,voltage_v\n{lines.join("")}"
}

pub fn cell(name: Str, runs: [Run], conditioning: CycleCount = 1) -> Cell {
  logged_cell(name, samples_of(runs, protocol.max_gap), protocol.max_gap, conditioning)
}

pub fn logged_cell(name: Str, rows: [Sample], max_gap: F64, conditioning: CycleCount = 1) -> Cell {
  timeline = steps.split(Samples.of(rows), Thresholds { rest_current: 0.0, max_gap })
  Cell.of(name, timeline.steps, Protocol { ..protocol, max_gap, conditioning })
}
