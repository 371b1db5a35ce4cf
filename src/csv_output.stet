// Writes results as CSV, for plotting. No cell ever needs quotes.
import ./balances
import ./cycles { Protocol }
import ./steps { Step }

// A milliampere-hour is 3.6 coulombs, and a milliwatt-hour is 3.6 joules.
pub fn milli_hours(coulombs_or_joules: F64) -> F64 { coulombs_or_joules / 3.6 }

pub fn of_steps(all: [Step]) -> Text {
  var csv = "step,kind,start_s,end_s,intervals,charge_mah,energy_mwh,end_a,end_v\n"
  for index, step in all {
    csv.add("{index + 1},{step.kind.name},{step.start.time},{step.end.time},")
    csv.add("{step.last - step.first},{milli_hours(step.flow.charge.value())},")
    csv.add("{milli_hours(step.flow.energy.value())},{step.end.current},{step.end.voltage}\n")
  }

  csv
}

// An interrupted cycle has no loss or efficiency, so that a plot of them can't include it.
pub fn of_cycles(all: [Step], protocol: Protocol) -> Text {
  var csv = "cycle,status,interruption,start_s,in_mah,out_mah,in_mwh,out_mwh,loss_mah,efficiency\n"
  for cycle in cycles.find(all, protocol) {
    balance = balances.totals(all[cycle.from..cycle.to])
    verdict = "{milli_hours(balance.loss())},{balance.efficiency()}"
    (status, result) = match cycle.status {
      :normal => ("normal,", verdict)
      :conditioning => ("conditioning,", verdict)
      :interrupted(reason) => ("interrupted,{reason.name}", ",")
    }

    csv.add("{cycle.number},{status},{all[cycle.from].start.time},")
    for amount in [balance.charge_in, balance.charge_out, balance.energy_in, balance.energy_out] {
      csv.add("{milli_hours(amount)},")
    }

    csv.add("{result}\n")
  }

  csv
}
