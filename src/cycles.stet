// Groups steps into cycles, and decides which of them can be trusted.
//
// A cycle runs from a charge, through a discharge, up to the next charge. Steps before the first
// charge are in no cycle. A moment's reversal of the current counts as neither of them.
import ./samples { are_apart, are_near, is_change_of_rate, least_distance }
import ./steps { Kind, Step }

pub type CycleCount = Int where it >= 1

// How the cells were meant to be cycled. The first complete cycle is always for conditioning, since
// a log can't show that its cell began empty.
pub data Protocol {
  lower: F64,  // volts at which a discharge ends
  upper: F64,  // volts at which a charge ends
  margin: F64,  // volts by which a step's last sample may miss its cutoff
  taper: F64?,  // amperes that a charge has to fall to, if it ends by holding the voltage
  discharge_taper: F64?,  // the same for a discharge, without its sign
  max_gap: F64,  // seconds that a reversal may last
  conditioning: CycleCount,  // how many complete cycles come before normal use
}

pub type Interruption =
  | gap               // samples are missing
  | unfinished        // the log stops before the discharge is over
  | paused            // the charge or the discharge stopped, and started again
  | unknown_start     // the cell may not have been empty
  | charge_cutoff     // the charge didn't end at its cutoff
  | discharge_cutoff  // the discharge didn't end at its cutoff
  | no_flow           // the charge or the discharge moved nothing

pub type Status = normal | conditioning | interrupted(Interruption)

// The cycle is the steps `from..to`. Its number counts from 1, and includes interrupted cycles.
pub data Cycle { number: Size, from: Size, to: Size, status: Status }

// In coulombs. Less than this is no charge at all, and dividing by it could overflow.
const one_electron = 1.6e-19

// A hold's current falls slowly, so a change of rate within this many seconds is it shutting off.
const max_shut_off_seconds = 1.0

// The step's last sample may have caught the current on its way to 0.
fn ends_in_shut_off(step: Step) -> Bool {
  (before, last) = (step.before_end, step.end)
  (before.current > 0.0) == (last.current > 0.0)
    and is_change_of_rate(before.current, last.current)
    and least_distance(before.time, last.time) <= max_shut_off_seconds
}

fn has_tapered(step: Step, taper: F64?) -> Bool {
  amperes = taper else return true
  step.end.current.abs() <= amperes
    and (step.before_end.current.abs() <= amperes or not ends_in_shut_off(step))
}

fn Protocol.ends_full(self, step: Step) -> Bool {
  least_distance(@upper, step.end.voltage) <= @margin and has_tapered(step, @taper)
}

fn Protocol.ends_empty(self, step: Step) -> Bool {
  least_distance(@lower, step.end.voltage) <= @margin and has_tapered(step, @discharge_taper)
}

// A cell is empty if it's fresh, or has only rested since a full discharge.
fn is_empty_after(earlier: [Step], protocol: Protocol) -> Bool {
  latest = earlier.last_where(step => step.kind != :rest) else return true
  latest.kind == :discharge and protocol.ends_empty(latest)
}

// A charge or a discharge that's brief, moves no more than half as much as the largest in its log,
// ends away from its own cutoff, and lies between two steps of the opposite kind, rests aside.
pub spec fn is_reversal(all: [Step], at: Int, protocol: Protocol) -> Bool {
  step = all.get(at) else return false
  cutoff = if step.kind == :charge { protocol.upper } else { protocol.lower }
  before = all[..at].last_where(other => other.kind != :rest) else return false
  after = all[at + 1..].first_where(other => other.kind != :rest) else return false
  (before.kind, step.kind, after.kind) is (:charge, :discharge, :charge)
      | (:discharge, :charge, :discharge)
    and not are_apart(step.start.time, step.end.time, protocol.max_gap)
    and are_apart(cutoff, step.end.voltage, protocol.margin)
    and some_step_moves(all, 2.0 * step.flow.charge.value().abs())
}

// A charge or a discharge moves at least this many coulombs.
pub spec fn some_step_moves(all: [Step], coulombs: F64) -> Bool {
  any step in all {
    step.kind is :charge | :discharge and coulombs <= step.flow.charge.value().abs()
  }
}

spec fn is_largest(all: [Step], largest: F64) -> Bool {
  every coulombs: F64 {
    if coulombs >= 0.0 { (coulombs <= largest) == some_step_moves(all, coulombs) }
  }
}

// The most coulombs that a charge or a discharge moves.
fn largest_step(all: [Step]) -> F64 {
  claim is_largest(all, result)

  var largest = -F64.infinity()
  for at, step in all {
    invariant is_largest(all[..at], largest) and not largest.is_nan()

    moved = step.flow.charge.value().abs()
    if step.kind is :charge | :discharge and moved > largest { largest = moved }
  }

  largest
}

fn reverses(all: [Step], at: Size, largest: F64, protocol: Protocol) -> Bool {
  require at < all.size
  proved require is_largest(all, largest)
  claim result == is_reversal(all, at, protocol)
  claim if is_major(all, at, all[at].kind) { not result }

  step = all[at]
  (cutoff, opposite) = match step.kind {
    :charge => (protocol.upper, Kind.discharge)
    :discharge => (protocol.lower, Kind.charge)
    :rest | :gap => return false
  }

  if least_distance(step.start.time, step.end.time) > protocol.max_gap { return false }
  least_distance(cutoff, step.end.voltage) > protocol.margin
    and 2.0 * step.flow.charge.value().abs() <= largest
    and all[..at].last_where(other => other.kind != :rest)?.kind == opposite
    and all[at + 1..].first_where(other => other.kind != :rest)?.kind == opposite
}

// What a cycle that may be ranked has been through, in the words of README.md.
pub spec fn is_complete(all: [Step], from: Int, to: Int, protocol: Protocol) -> Bool {
  0 <= from < to <= all.size
    and all[from].kind == :charge
    and all[from..to].count(step => step.kind == :charge) == 1
    and all[from..to].count(step => step.kind == :discharge) == 1
    and every step in all[from..to] { ends_as_planned(step, protocol) and not is_idle(step) }
    and (to < all.size or all[to - 1].kind == :rest)
    and if all[..from].last_where(step => step.kind != :rest) is some(before) {
      before.kind == :discharge and ends_as_planned(before, protocol)
    } else {
      true
    }
}

pub spec fn ends_as_planned(step: Step, protocol: Protocol) -> Bool {
  (volts, margin) = (step.end.voltage, protocol.margin)
  match step.kind {
    :rest => true
    :gap => false
    :discharge =>
      are_near(protocol.lower, volts, margin) and ends_within(step, protocol.discharge_taper)
    :charge => are_near(protocol.upper, volts, margin) and ends_within(step, protocol.taper)
  }
}

// The step's last sample is within the taper, if there is one. So is the one before it, if the two
// are a change of rate, and no more than a second apart.
pub spec fn ends_within(step: Step, taper: F64?) -> Bool {
  amperes = taper else return true
  (before, last) = (step.before_end.current, step.end.current)
  larger = if before.abs() > last.abs() { before.abs() } else { last.abs() }
  is_sudden = (before > 0.0) == (last > 0.0)
    and are_apart(before, last, 0.25 * larger)
    and are_near(step.before_end.time, step.end.time, 1.0)
  last.abs() <= amperes and if is_sudden { before.abs() <= amperes } else { true }
}

// A charge or a discharge that moved less than one electron.
pub spec fn is_idle(step: Step) -> Bool {
  step.kind != :rest and step.flow.charge.value().abs() < 1.6e-19
}

fn interruption(
  all: [Step],
  from: Size,
  to: Size,
  largest: F64,
  protocol: Protocol,
) -> Interruption? {
  require from < to <= all.size
  proved require all[from].kind == :charge and is_largest(all, largest)
  claim (result is none) == is_complete(all, from, to, protocol)

  own = all[from..to]
  charges = own.count(step => step.kind == :charge)
  discharges = own.count(step => step.kind == :discharge)
  if own.any(step => step.kind == :gap) { return :gap }
  has_discharged = next_of(all, :discharge, from, largest, protocol) < to
  if not has_discharged or (to == all.size and all[to - 1].kind != :rest) { return :unfinished }
  if charges != 1 or discharges != 1 { return :paused }
  if not is_empty_after(all[..from], protocol) { return :unknown_start }
  if own.any(step => step.kind == :charge and not protocol.ends_full(step)) {
    return :charge_cutoff
  }

  if own.any(step => step.kind == :discharge and not protocol.ends_empty(step)) {
    return :discharge_cutoff
  }

  if own.any(step => step.kind != :rest and step.flow.charge.value().abs() < one_electron) {
    return :no_flow
  }

  none
}

// The step is of this kind, and isn't a reversal.
pub spec fn counts_as(all: [Step], at: Int, kind: Kind, protocol: Protocol) -> Bool {
  0 <= at < all.size and all[at].kind == kind and not is_reversal(all, at, protocol)
}

// Returns the first step that counts as this kind at `from` or later, or the number of steps if
// there's none.
fn next_of(all: [Step], kind: Kind, from: Size, largest: F64, protocol: Protocol) -> Size {
  require from <= all.size
  proved require is_largest(all, largest)
  claim from <= result <= all.size
  claim result == all.size or counts_as(all, result, kind, protocol)
  claim every at in from..result { not counts_as(all, at, kind, protocol) }

  for at in from..all.size {
    if all[at].kind == kind and not reverses(all, at, largest, protocol) { return at }
  }

  all.size
}

// The steps `from..to` run from a charge, through a discharge, up to the next charge, reversals
// aside. The log's end may cut that short.
pub spec fn is_one_cycle(all: [Step], from: Int, to: Int, protocol: Protocol) -> Bool {
  0 <= from < to <= all.size
    and counts_as(all, from, :charge, protocol)
    and (every later in from..to {
      every earlier in from..later {
        not (counts_as(all, earlier, :discharge, protocol)
          and counts_as(all, later, :charge, protocol))
      }
    })
    and (to == all.size
      or (counts_as(all, to, :charge, protocol)
        and any at in from..to { counts_as(all, at, :discharge, protocol) }))
}

// The step is of this kind, and moves over half as much as any charge or discharge in its log.
pub spec fn is_major(all: [Step], at: Int, kind: Kind) -> Bool {
  0 <= at < all.size and all[at].kind == kind and every other in all {
    if other.kind is :charge | :discharge {
      2.0 * all[at].flow.charge.value().abs() > other.flow.charge.value().abs()
    }
  }
}

pub fn find(all: [Step], protocol: Protocol) -> List<Cycle> {
  // The cycles run end to end, from the first charge to the last step, and no two share a step.
  claim every cycle in result { is_one_cycle(all, cycle.from, cycle.to, protocol) }
  claim every at in 0..(result.first()?.from else all.size) {
    not counts_as(all, at, :charge, protocol)
  }

  claim every at in 1..result.size { result[at - 1].to == result[at].from }
  claim if result.last() is some(last) { last.to == all.size }
  claim every later in 0..result.size {
    every earlier in 0..later { result[earlier].to <= result[later].from }
  }

  claim every at, cycle in result { cycle.number == at + 1 }

  // However brief they are, and wherever they end, no major charge is missed or shares a cycle with
  // a major discharge before it.
  claim every at in 0..(result.first()?.from else all.size) { not is_major(all, at, :charge) }
  claim every cycle in result {
    every later in cycle.from..cycle.to {
      every earlier in cycle.from..later {
        not (is_major(all, earlier, :discharge) and is_major(all, later, :charge))
      }
    }
  }

  // A cycle is called interrupted exactly when it isn't complete.
  claim every cycle in result {
    (cycle.status is not :interrupted(_)) == is_complete(all, cycle.from, cycle.to, protocol)
  }

  // A cycle with a reversal in it is always interrupted.
  claim every cycle in result {
    every at in cycle.from..cycle.to {
      if is_reversal(all, at, protocol) { cycle.status is :interrupted(_) }
    }
  }

  // The first complete cycles are for conditioning, and all the later ones are normal.
  claim every at, cycle in result {
    if cycle.status is not :interrupted(_) {
      (cycle.status == :normal)
        == (result[..at].count(earlier => earlier.status is not :interrupted(_))
          >= protocol.conditioning)
    }
  }

  // A cell is in normal use only after all of its conditioning cycles.
  claim every at, cycle in result {
    if cycle.status == :normal {
      result[..at].count(earlier => earlier.status == :conditioning) == protocol.conditioning
    }
  }

  largest = largest_step(all)
  var found = List<Cycle>(), conditioned: Size = 0
  var from = next_of(all, :charge, 0, largest, protocol)
  while from < all.size {
    invariant conditioned == found.count(cycle => cycle.status == :conditioning)
    invariant conditioned
      == min(found.count(cycle => cycle.status is not :interrupted(_)), protocol.conditioning)
    invariant if found.last() is some(last) { last.to == from }
    invariant every at in 0..(found.first()?.from else from) {
      not counts_as(all, at, :charge, protocol)
    }

    discharge = next_of(all, :discharge, from + 1, largest, protocol)
    to = next_of(all, :charge, discharge, largest, protocol)
    status: Status = match interruption(all, from, to, largest, protocol) {
      some(reason) => :interrupted(reason)
      none => if conditioned < protocol.conditioning { :conditioning } else { :normal }
    }

    if status == :conditioning { conditioned += 1 }
    found.push(Cycle { number: found.size + 1, from, to, status })
    from = to
  }

  found
}
