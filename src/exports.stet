// Writes results as CSV, for plotting. No cell ever needs quotes.
import ./steps { Step }

// A milliampere-hour is 3.6 coulombs, and a milliwatt-hour is 3.6 joules.
pub fn milli_hours(coulombs_or_joules: F64) -> F64 { coulombs_or_joules / 3.6 }

pub fn steps_csv(all: [Step]) -> Text {
  var csv = "step,kind,start_s,end_s,intervals,charge_mah,energy_mwh,end_a,end_v\n"
  for index, step in all {
    csv.add("{index + 1},{step.kind.name},{step.start.time},{step.end.time},")
    csv.add("{step.last - step.first},{milli_hours(step.flow.charge.value())},")
    csv.add("{milli_hours(step.flow.energy.value())},{step.end.current},{step.end.voltage}\n")
  }

  csv
}
