// Groups steps into cycles, and decides which of them can be trusted.
//
// A cycle runs from a charge, through a discharge, up to the next charge. Steps before the first
// charge are in no cycle. A moment's reversal of the current counts as neither of them.
import ./cycles/definitions
import ./cycles/holds
import ./cycles/reversals { StepFinder }
import ./samples { least_distance }
import ./steps { Step }

pub type CycleCount = Int where it >= 1

// How the cells were meant to be cycled. The first complete cycle is always for conditioning, since
// a log can't show that its cell began empty.
pub data Protocol {
  lower: F64,  // volts at which a discharge ends
  upper: F64,  // volts at which a charge ends
  margin: F64,  // volts by which a step's last sample may miss its cutoff
  taper: F64?,  // amperes that a charge has to fall to, if it ends by holding the voltage
  discharge_taper: F64?,  // the same for a discharge, without its sign
  max_gap: F64,  // seconds that a reversal may last
  conditioning: CycleCount,  // how many complete cycles come before normal use
}

pub type Interruption =
  | gap               // samples are missing
  | unfinished        // the log stops before the discharge is over
  | paused            // the charge or the discharge stopped, and started again
  | unknown_start     // the cell may not have been empty
  | charge_cutoff     // the charge didn't end at its cutoff
  | discharge_cutoff  // the discharge didn't end at its cutoff
  | no_flow           // the charge or the discharge moved nothing

pub type Status = normal | conditioning | interrupted(Interruption)

// The cycle is the steps `from..to`. Its number counts from 1, and includes interrupted cycles.
pub data Cycle { number: Size, from: Size, to: Size, status: Status }

// In coulombs. Less than this is no charge at all, and dividing by it could overflow.
const one_electron = 1.6e-19

fn Protocol.ends_full(self, step: Step) -> Bool {
  least_distance(@upper, step.end.voltage) <= @margin and holds.has_tapered(step, @taper)
}

fn Protocol.ends_empty(self, step: Step) -> Bool {
  least_distance(@lower, step.end.voltage) <= @margin and holds.has_tapered(step, @discharge_taper)
}

// A cell is empty if it's fresh, or has only rested since a full discharge.
fn is_empty_after(earlier: [Step], protocol: Protocol) -> Bool {
  latest = earlier.last_where(step => step.kind != :rest) else return true
  latest.kind == :discharge and protocol.ends_empty(latest)
}

fn interruption(
  all: [Step],
  from: Size,
  to: Size,
  has_discharged: Bool,
  protocol: Protocol,
) -> Interruption? {
  require from < to <= all.size
  proved require all[from].kind == :charge
  proved require has_discharged
    == any at in from..to { definitions.counts_as(all, at, :discharge, protocol) }
  claim (result is none) == definitions.is_complete(all, from, to, protocol)

  own = all[from..to]
  charges = own.count(step => step.kind == :charge)
  discharges = own.count(step => step.kind == :discharge)
  if own.any(step => step.kind == :gap) { return :gap }
  if not has_discharged or (to == all.size and all[to - 1].kind != :rest) { return :unfinished }
  if charges != 1 or discharges != 1 { return :paused }
  if not is_empty_after(all[..from], protocol) { return :unknown_start }
  if own.any(step => step.kind == :charge and not protocol.ends_full(step)) {
    return :charge_cutoff
  }

  if own.any(step => step.kind == :discharge and not protocol.ends_empty(step)) {
    return :discharge_cutoff
  }

  if own.any(step => step.kind != :rest and step.flow.charge.value().abs() < one_electron) {
    return :no_flow
  }

  none
}

pub fn find(all: [Step], protocol: Protocol) -> List<Cycle> {
  // The cycles run end to end, from the first charge to the last step, and no two share a step.
  claim every cycle in result {
    definitions.is_one_cycle(all, cycle.from, cycle.to, protocol)
  }

  claim every at in 0..(result.first()?.from else all.size) {
    not definitions.counts_as(all, at, :charge, protocol)
  }

  claim every at in 1..result.size { result[at - 1].to == result[at].from }
  claim if result.last() is some(last) { last.to == all.size }
  claim every later in 0..result.size {
    every earlier in 0..later { result[earlier].to <= result[later].from }
  }

  claim every at, cycle in result { cycle.number == at + 1 }

  // However brief they are, and wherever they end, no major charge is missed or shares a cycle with
  // a major discharge before it.
  claim every at in 0..(result.first()?.from else all.size) {
    not definitions.is_major(all, at, :charge)
  }

  claim every cycle in result {
    every later in cycle.from..cycle.to {
      every earlier in cycle.from..later {
        not (definitions.is_major(all, earlier, :discharge)
          and definitions.is_major(all, later, :charge))
      }
    }
  }

  // A cycle is called interrupted exactly when it isn't complete.
  claim every cycle in result {
    (cycle.status is not :interrupted(_))
      == definitions.is_complete(all, cycle.from, cycle.to, protocol)
  }

  // A cycle with a reversal in it is always interrupted.
  claim every cycle in result {
    every at in cycle.from..cycle.to {
      if definitions.is_reversal(all, at, protocol) { cycle.status is :interrupted(_) }
    }
  }

  // The first complete cycles are for conditioning, and all the later ones are normal.
  claim every at, cycle in result {
    if cycle.status is not :interrupted(_) {
      (cycle.status == :normal)
        == (result[..at].count(earlier => earlier.status is not :interrupted(_))
          >= protocol.conditioning)
    }
  }

  // A cell is in normal use only after all of its conditioning cycles.
  claim every at, cycle in result {
    if cycle.status == :normal {
      result[..at].count(earlier => earlier.status == :conditioning) == protocol.conditioning
    }
  }

  finder = StepFinder.of(all, protocol)
  var found = List<Cycle>(), conditioned: Size = 0
  var from = finder.next(:charge, 0)
  while from < all.size {
    invariant conditioned == found.count(cycle => cycle.status == :conditioning)
    invariant conditioned
      == min(found.count(cycle => cycle.status is not :interrupted(_)), protocol.conditioning)
    invariant if found.last() is some(last) { last.to == from }
    invariant every at in 0..(found.first()?.from else from) {
      not definitions.counts_as(all, at, :charge, protocol)
    }

    discharge = finder.next(:discharge, from + 1)
    to = finder.next(:charge, discharge)
    has_discharged = discharge < to
    status: Status = match interruption(all, from, to, has_discharged, protocol) {
      some(reason) => :interrupted(reason)
      none => if conditioned < protocol.conditioning { :conditioning } else { :normal }
    }

    if status == :conditioning { conditioned += 1 }
    found.push(Cycle { number: found.size + 1, from, to, status })
    from = to
  }

  found
}
