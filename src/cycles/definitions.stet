// README.md's rules about cycles, as spec functions for claims to use. Nothing here runs.
//
// They repeat the running code on purpose: if they shared it, one slip would change both.
import ../cycles { Protocol }
import ../samples { are_apart, are_near }
import ../steps { Kind, Step }

// A charge or a discharge that's brief, moves no more than half as much as the largest in its log,
// ends away from its own cutoff, and lies between two steps of the opposite kind, rests aside.
pub spec fn is_reversal(all: [Step], at: Int, protocol: Protocol) -> Bool {
  step = all.get(at) else return false
  cutoff = if step.kind == :charge { protocol.upper } else { protocol.lower }
  before = all[..at].last_where(other => other.kind != :rest) else return false
  after = all[at + 1..].first_where(other => other.kind != :rest) else return false
  (before.kind, step.kind, after.kind) is (:charge, :discharge, :charge)
      | (:discharge, :charge, :discharge)
    and not are_apart(step.start.time, step.end.time, protocol.max_gap)
    and are_apart(cutoff, step.end.voltage, protocol.margin)
    and some_step_moves(all, 2.0 * step.flow.charge.value().abs())
}

// A charge or a discharge moves at least this many coulombs.
pub spec fn some_step_moves(all: [Step], coulombs: F64) -> Bool {
  any step in all {
    step.kind is :charge | :discharge and coulombs <= step.flow.charge.value().abs()
  }
}

pub spec fn is_largest(all: [Step], largest: F64) -> Bool {
  every coulombs: F64 {
    if coulombs >= 0.0 { (coulombs <= largest) == some_step_moves(all, coulombs) }
  }
}

// The step is of this kind, and moves over half as much as any charge or discharge in its log.
pub spec fn is_major(all: [Step], at: Int, kind: Kind) -> Bool {
  0 <= at < all.size and all[at].kind == kind and every other in all {
    if other.kind is :charge | :discharge {
      2.0 * all[at].flow.charge.value().abs() > other.flow.charge.value().abs()
    }
  }
}

// The step is of this kind, and isn't a reversal.
pub spec fn counts_as(all: [Step], at: Int, kind: Kind, protocol: Protocol) -> Bool {
  0 <= at < all.size and all[at].kind == kind and not is_reversal(all, at, protocol)
}

// The steps `from..to` run from a charge, through a discharge, up to the next charge, reversals
// aside. The log's end may cut that short.
pub spec fn is_one_cycle(all: [Step], from: Int, to: Int, protocol: Protocol) -> Bool {
  0 <= from < to <= all.size
    and counts_as(all, from, :charge, protocol)
    and (every later in from..to {
      every earlier in from..later {
        not (counts_as(all, earlier, :discharge, protocol)
          and counts_as(all, later, :charge, protocol))
      }
    })
    and (to == all.size
      or (counts_as(all, to, :charge, protocol)
        and any at in from..to { counts_as(all, at, :discharge, protocol) }))
}

// What a cycle that may be ranked has been through.
pub spec fn is_complete(all: [Step], from: Int, to: Int, protocol: Protocol) -> Bool {
  0 <= from < to <= all.size
    and all[from].kind == :charge
    and all[from..to].count(step => step.kind == :charge) == 1
    and all[from..to].count(step => step.kind == :discharge) == 1
    and every step in all[from..to] { ends_as_planned(step, protocol) and not is_idle(step) }
    and (to < all.size or all[to - 1].kind == :rest)
    and if all[..from].last_where(step => step.kind != :rest) is some(before) {
      before.kind == :discharge and ends_as_planned(before, protocol)
    } else {
      true
    }
}

pub spec fn ends_as_planned(step: Step, protocol: Protocol) -> Bool {
  (volts, margin) = (step.end.voltage, protocol.margin)
  match step.kind {
    :rest => true
    :gap => false
    :discharge =>
      are_near(protocol.lower, volts, margin) and has_tapered(step, protocol.discharge_taper)
    :charge => are_near(protocol.upper, volts, margin) and has_tapered(step, protocol.taper)
  }
}

// The step's last sample is within the taper, if there is one. So is the one before it, if the two
// are a change of rate, and no more than a second apart.
pub spec fn has_tapered(step: Step, taper: F64?) -> Bool {
  amperes = taper else return true
  (before, last) = (step.before_end.current, step.end.current)
  larger = if before.abs() > last.abs() { before.abs() } else { last.abs() }
  is_sudden = (before > 0.0) == (last > 0.0)
    and are_apart(before, last, 0.25 * larger)
    and are_near(step.before_end.time, step.end.time, 1.0)
  last.abs() <= amperes and if is_sudden { before.abs() <= amperes } else { true }
}

// A charge or a discharge that moved less than one electron.
pub spec fn is_idle(step: Step) -> Bool {
  step.kind != :rest and step.flow.charge.value().abs() < 1.6e-19
}
