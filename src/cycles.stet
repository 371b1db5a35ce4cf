// Groups steps into cycles, and decides which of them can be trusted.
//
// A cycle runs from a charge, through a discharge, up to the next charge. Steps before the first
// charge are in no cycle. A moment's reversal of the current counts as neither of them.
import ./cycles/definitions
import ./samples { is_change_of_rate, least_distance }
import ./steps { Kind, Step }

pub type CycleCount = Int where it >= 1

// How the cells were meant to be cycled. The first complete cycle is always for conditioning, since
// a log can't show that its cell began empty.
pub data Protocol {
  lower: F64,  // volts at which a discharge ends
  upper: F64,  // volts at which a charge ends
  margin: F64,  // volts by which a step's last sample may miss its cutoff
  taper: F64?,  // amperes that a charge has to fall to, if it ends by holding the voltage
  discharge_taper: F64?,  // the same for a discharge, without its sign
  max_gap: F64,  // seconds that a reversal may last
  conditioning: CycleCount,  // how many complete cycles come before normal use
}

pub type Interruption =
  | gap               // samples are missing
  | unfinished        // the log stops before the discharge is over
  | paused            // the charge or the discharge stopped, and started again
  | unknown_start     // the cell may not have been empty
  | charge_cutoff     // the charge didn't end at its cutoff
  | discharge_cutoff  // the discharge didn't end at its cutoff
  | no_flow           // the charge or the discharge moved nothing

pub type Status = normal | conditioning | interrupted(Interruption)

// The cycle is the steps `from..to`. Its number counts from 1, and includes interrupted cycles.
pub data Cycle { number: Size, from: Size, to: Size, status: Status }

// In coulombs. Less than this is no charge at all, and dividing by it could overflow.
const one_electron = 1.6e-19

// A hold's current falls slowly, so a change of rate within this many seconds is it shutting off.
const max_shut_off_seconds = 1.0

// The step's last sample may have caught the current on its way to 0.
fn ends_in_shut_off(step: Step) -> Bool {
  (before, last) = (step.before_end, step.end)
  (before.current > 0.0) == (last.current > 0.0)
    and is_change_of_rate(before.current, last.current)
    and least_distance(before.time, last.time) <= max_shut_off_seconds
}

fn has_tapered(step: Step, taper: F64?) -> Bool {
  amperes = taper else return true
  step.end.current.abs() <= amperes
    and (step.before_end.current.abs() <= amperes or not ends_in_shut_off(step))
}

fn Protocol.ends_full(self, step: Step) -> Bool {
  least_distance(@upper, step.end.voltage) <= @margin and has_tapered(step, @taper)
}

fn Protocol.ends_empty(self, step: Step) -> Bool {
  least_distance(@lower, step.end.voltage) <= @margin and has_tapered(step, @discharge_taper)
}

// A cell is empty if it's fresh, or has only rested since a full discharge.
fn is_empty_after(earlier: [Step], protocol: Protocol) -> Bool {
  latest = earlier.last_where(step => step.kind != :rest) else return true
  latest.kind == :discharge and protocol.ends_empty(latest)
}

// The most coulombs that a charge or a discharge moves.
fn largest_step(all: [Step]) -> F64 {
  claim definitions.is_largest(all, result)

  var largest = -F64.infinity()
  for at, step in all {
    invariant definitions.is_largest(all[..at], largest) and not largest.is_nan()

    moved = step.flow.charge.value().abs()
    if step.kind is :charge | :discharge and moved > largest { largest = moved }
  }

  largest
}

fn reverses(all: [Step], at: Size, largest: F64, protocol: Protocol) -> Bool {
  require at < all.size
  proved require definitions.is_largest(all, largest)
  claim result == definitions.is_reversal(all, at, protocol)
  claim if definitions.is_major(all, at, all[at].kind) { not result }

  step = all[at]
  (cutoff, opposite) = match step.kind {
    :charge => (protocol.upper, Kind.discharge)
    :discharge => (protocol.lower, Kind.charge)
    :rest | :gap => return false
  }

  if least_distance(step.start.time, step.end.time) > protocol.max_gap { return false }
  least_distance(cutoff, step.end.voltage) > protocol.margin
    and 2.0 * step.flow.charge.value().abs() <= largest
    and all[..at].last_where(other => other.kind != :rest)?.kind == opposite
    and all[at + 1..].first_where(other => other.kind != :rest)?.kind == opposite
}

fn interruption(
  all: [Step],
  from: Size,
  to: Size,
  largest: F64,
  protocol: Protocol,
) -> Interruption? {
  require from < to <= all.size
  proved require all[from].kind == :charge and definitions.is_largest(all, largest)
  claim (result is none) == definitions.is_complete(all, from, to, protocol)

  own = all[from..to]
  charges = own.count(step => step.kind == :charge)
  discharges = own.count(step => step.kind == :discharge)
  if own.any(step => step.kind == :gap) { return :gap }
  has_discharged = next_of(all, :discharge, from, largest, protocol) < to
  if not has_discharged or (to == all.size and all[to - 1].kind != :rest) { return :unfinished }
  if charges != 1 or discharges != 1 { return :paused }
  if not is_empty_after(all[..from], protocol) { return :unknown_start }
  if own.any(step => step.kind == :charge and not protocol.ends_full(step)) {
    return :charge_cutoff
  }

  if own.any(step => step.kind == :discharge and not protocol.ends_empty(step)) {
    return :discharge_cutoff
  }

  if own.any(step => step.kind != :rest and step.flow.charge.value().abs() < one_electron) {
    return :no_flow
  }

  none
}

// Returns the first step that counts as this kind at `from` or later, or the number of steps if
// there's none.
fn next_of(all: [Step], kind: Kind, from: Size, largest: F64, protocol: Protocol) -> Size {
  require from <= all.size
  proved require definitions.is_largest(all, largest)
  claim from <= result <= all.size
  claim result == all.size or definitions.counts_as(all, result, kind, protocol)
  claim every at in from..result { not definitions.counts_as(all, at, kind, protocol) }

  for at in from..all.size {
    if all[at].kind == kind and not reverses(all, at, largest, protocol) { return at }
  }

  all.size
}

pub fn find(all: [Step], protocol: Protocol) -> List<Cycle> {
  // The cycles run end to end, from the first charge to the last step, and no two share a step.
  claim every cycle in result {
    definitions.is_one_cycle(all, cycle.from, cycle.to, protocol)
  }

  claim every at in 0..(result.first()?.from else all.size) {
    not definitions.counts_as(all, at, :charge, protocol)
  }

  claim every at in 1..result.size { result[at - 1].to == result[at].from }
  claim if result.last() is some(last) { last.to == all.size }
  claim every later in 0..result.size {
    every earlier in 0..later { result[earlier].to <= result[later].from }
  }

  claim every at, cycle in result { cycle.number == at + 1 }

  // However brief they are, and wherever they end, no major charge is missed or shares a cycle with
  // a major discharge before it.
  claim every at in 0..(result.first()?.from else all.size) {
    not definitions.is_major(all, at, :charge)
  }

  claim every cycle in result {
    every later in cycle.from..cycle.to {
      every earlier in cycle.from..later {
        not (definitions.is_major(all, earlier, :discharge)
          and definitions.is_major(all, later, :charge))
      }
    }
  }

  // A cycle is called interrupted exactly when it isn't complete.
  claim every cycle in result {
    (cycle.status is not :interrupted(_))
      == definitions.is_complete(all, cycle.from, cycle.to, protocol)
  }

  // A cycle with a reversal in it is always interrupted.
  claim every cycle in result {
    every at in cycle.from..cycle.to {
      if definitions.is_reversal(all, at, protocol) { cycle.status is :interrupted(_) }
    }
  }

  // The first complete cycles are for conditioning, and all the later ones are normal.
  claim every at, cycle in result {
    if cycle.status is not :interrupted(_) {
      (cycle.status == :normal)
        == (result[..at].count(earlier => earlier.status is not :interrupted(_))
          >= protocol.conditioning)
    }
  }

  // A cell is in normal use only after all of its conditioning cycles.
  claim every at, cycle in result {
    if cycle.status == :normal {
      result[..at].count(earlier => earlier.status == :conditioning) == protocol.conditioning
    }
  }

  largest = largest_step(all)
  var found = List<Cycle>(), conditioned: Size = 0
  var from = next_of(all, :charge, 0, largest, protocol)
  while from < all.size {
    invariant conditioned == found.count(cycle => cycle.status == :conditioning)
    invariant conditioned
      == min(found.count(cycle => cycle.status is not :interrupted(_)), protocol.conditioning)
    invariant if found.last() is some(last) { last.to == from }
    invariant every at in 0..(found.first()?.from else from) {
      not definitions.counts_as(all, at, :charge, protocol)
    }

    discharge = next_of(all, :discharge, from + 1, largest, protocol)
    to = next_of(all, :charge, discharge, largest, protocol)
    status: Status = match interruption(all, from, to, largest, protocol) {
      some(reason) => :interrupted(reason)
      none => if conditioned < protocol.conditioning { :conditioning } else { :normal }
    }

    if status == :conditioning { conditioned += 1 }
    found.push(Cycle { number: found.size + 1, from, to, status })
    from = to
  }

  found
}
