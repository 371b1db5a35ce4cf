// Adds up what a cycle put into a cell and got back, and how wrong that could be.
import ./cycles { Cycle }
import ./steps { Kind, Step }

// Charges and errors are in coulombs, and energies in joules. Charges are never negative.
pub data Balance {
  charge_in: F64 = 0.0,
  charge_out: F64 = 0.0,
  energy_in: F64 = 0.0,
  energy_out: F64 = 0.0,
  active_seconds: F64 = 0.0,  // spent charging or discharging
  // the most by which the loss could be off, even with perfect readings
  error_for_efficiency: F64 = 0.0,
  // the same for `charge_out`, leaving rests aside
  error_for_fade: F64 = 0.0,
}

// The most by which the tester's current readings can be off.
pub data Accuracy {
  gain: F64,    // as a share of the reading
  offset: F64,  // in amperes
}

// The coulombs that the steps of this kind moved, added in order. A discharge's count as positive.
pub spec fn moved_by(own: [Step], kind: Kind) -> F64 {
  last = own.last() else return 0.0
  (before, charge) = (moved_by(own[..own.size - 1], kind), last.flow.charge.value())
  if last.kind != kind {
    before
  } else if kind == :discharge {
    before - charge
  } else {
    before + charge
  }
}

pub fn of_cycle(all: [Step], cycle: Cycle) -> Balance {
  require cycle.from <= cycle.to <= all.size

  // What went in and came out is from the cycle's own charge and discharge, and no other step.
  claim identical(result.charge_in, moved_by(all[cycle.from..cycle.to], :charge))
  claim identical(result.charge_out, moved_by(all[cycle.from..cycle.to], :discharge))

  Balance {
    ..totals(all[cycle.from..cycle.to]),
    error_for_efficiency: error_for_efficiency(all, cycle),
    error_for_fade: error_for_fade(all, cycle),
  }
}

// What went in and came out in these steps. The errors are left at 0.
pub fn totals(own: [Step]) -> Balance {
  claim identical(result.charge_in, moved_by(own, :charge))
  claim identical(result.charge_out, moved_by(own, :discharge))

  var balance = Balance {}
  for step in own {
    (charge, energy) = (step.flow.charge.value(), step.flow.energy.value())
    match step.kind {
      :charge => {
        balance.charge_in += charge
        balance.energy_in += energy
        balance.active_seconds += step.seconds()
      }
      :discharge => {
        balance.charge_out -= charge
        balance.energy_out -= energy
        balance.active_seconds += step.seconds()
      }
      :rest | :gap => {}
    }
  }

  balance
}

// A step is counted from the sample before it to its own last one. It may really have begun as late
// as its first sample, and ended as late as the next step's. Returns the most coulombs that it may
// have been given at its start, and the most that it may have missed at its end.
fn timing_errors(all: [Step], at: Size) -> (F64, F64) {
  step = all[at]
  missed_late = if all.get(at + 1) is some(next) {
    next.switch_seconds * step.end.current.abs()
  } else {
    0.0
  }

  (step.switch_seconds * step.first_current.abs(), missed_late)
}

fn error_for_efficiency(all: [Step], cycle: Cycle) -> F64 {
  var overstated = 0.0, understated = 0.0, resting = 0.0, rate_changes = 0.0
  for at in cycle.from..cycle.to {
    step = all[at]
    (counted_early, missed_late) = timing_errors(all, at)
    match step.kind {
      :charge => {
        overstated += counted_early
        understated += missed_late
        rate_changes += step.flow.rate_change_error
      }
      :discharge => {
        understated += counted_early
        overstated += missed_late
        rate_changes += step.flow.rate_change_error
      }
      // This may be the instrument's zero error, or a real current. The log can't say which.
      :rest => resting += step.flow.charge.value().abs()
      :gap => {}
    }
  }

  max(overstated, understated) + resting + rate_changes
}

fn error_for_fade(all: [Step], cycle: Cycle) -> F64 {
  var coulombs = 0.0
  for at in cycle.from..cycle.to {
    if all[at].kind != :discharge { continue }

    // One of the two can only make the discharge look larger, and the other only smaller.
    (counted_early, missed_late) = timing_errors(all, at)
    coulombs += max(counted_early, missed_late) + all[at].flow.rate_change_error
  }

  coulombs
}

pub fn Balance.add(edit self, other: Balance) {
  @charge_in += other.charge_in
  @charge_out += other.charge_out
  @energy_in += other.energy_in
  @energy_out += other.energy_out
  @active_seconds += other.active_seconds
  @error_for_efficiency += other.error_for_efficiency
  @error_for_fade += other.error_for_fade
}

pub fn Balance.loss(self) -> F64 { @charge_in - @charge_out }

// Coulombic efficiency. Only ask it of complete cycles, which have some charge to divide by.
pub fn Balance.efficiency(self) -> F64 { @charge_out / @charge_in }

// The most by which the efficiency can be off, to first order. The gain can be high in one
// direction and low in the other, and an offset makes a charge look larger just as it makes a
// discharge look smaller, so none of these errors is assumed to cancel.
pub fn Balance.efficiency_limit(self, accuracy: Accuracy) -> F64 {
  coulombs = accuracy.gain * (@charge_in + @charge_out)
    + accuracy.offset * @active_seconds
    + @error_for_efficiency
  coulombs / @charge_in * max(@efficiency(), 1.0)
}
