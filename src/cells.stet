// Sorts one cell's cycles by what they may be used for, and summarizes its normal use.
import ./balances { Accuracy, Balance }
import ./cycles { Cycle, Protocol }
import ./statistics
import ./steps { Step }

// Fade is a slope, which takes two points.
pub const min_cycles = 2

pub data Measured { cycle: Cycle, balance: Balance }

// An interrupted cycle's charge isn't kept at all, so no figure can include it.
pub type Cell {
  pub readonly name: Text,
  pub readonly normal: List<Measured>,
  pub readonly conditioning: List<Measured>,
  pub readonly interrupted: List<Cycle>,
}

pub fn Cell.of(name: Str, all: [Step], protocol: Protocol) -> Cell {
  // What's kept for ranking is complete, and comes after conditioning.
  claim every kept in result.normal {
    cycles.is_complete(all, kept.cycle.from, kept.cycle.to, protocol)
      and kept.cycle.status == :normal
      and kept.cycle.number > protocol.conditioning
  }

  var cell = Cell { name, normal: [], conditioning: [], interrupted: [] }
  for cycle in cycles.find(all, protocol) {
    match cycle.status {
      :normal => cell.normal.push(Measured { cycle, balance: balances.of_cycle(all, cycle) })
      :conditioning =>
        cell.conditioning.push(Measured { cycle, balance: balances.of_cycle(all, cycle) })
      :interrupted(_) => cell.interrupted.push(cycle)
    }
  }

  cell
}

// The number of the cell's last normal cycle, if it has enough of them to be summarized.
pub fn Cell.reach(self) -> Size? {
  if @normal.size < min_cycles { none } else { @normal[@normal.size - 1].cycle.number }
}

// Whether `summary` would succeed, without the work of it.
pub fn Cell.covers(self, through: Int) -> Bool {
  @reach() is some(last) and @normal[min_cycles - 1].cycle.number <= through <= last
}

pub data Summary {
  cycles: List<Size>,      // the numbers of the cycles that the next four figures come from
  efficiency: F64,         // all the charge that came out, over all that went in
  efficiency_limit: F64,   // the most by which the tester and its log could have that wrong
  capacity: F64,           // the mean discharge, in coulombs
  fade: F64,               // capacity lost per cycle, as a share of the first normal cycle's
  first_efficiency: F64?,  // of cycle 1, unless that was interrupted
  conditioning_loss: F64,  // in coulombs, over the conditioning cycles
}

pub type Exclusion = too_few_cycles | stopped_early(last: Size)

// Summarizes the normal cycles up to number `last`, or all of them.
pub fn Cell.summary(self, last: Int?, accuracy: Accuracy) -> Summary {
  reach = @reach() else fail Exclusion.too_few_cycles
  through = last else reach
  if reach < through { fail Exclusion.stopped_early(reach) }
  counted = @normal.filter(kept => kept.cycle.number <= through)
  if counted.size < min_cycles { fail Exclusion.too_few_cycles }

  numbers = counted.map(kept => F64(kept.cycle.number))
  capacities = counted.map(kept => kept.balance.charge_out)
  whole = total(counted)
  Summary {
    cycles: counted.map(kept => kept.cycle.number),
    efficiency: whole.efficiency(),
    efficiency_limit: whole.efficiency_limit(accuracy),
    capacity: statistics.mean(capacities),
    fade: -statistics.slope(numbers, capacities) / capacities[0],
    first_efficiency: @conditioning
      .first_where(kept => kept.cycle.number == 1)?.balance
      .efficiency(),
    conditioning_loss: total(@conditioning).loss(),
  }
}

fn total(measured: [Measured]) -> Balance {
  var whole = Balance {}
  for kept in measured { whole.add(kept.balance) }
  whole
}
