// Sorts one cell's cycles by what they may be used for, and summarizes its normal use.
import ./balances { Accuracy, Balance }
import ./cycles { Cycle, Protocol }
import ./cycles/definitions
import ./statistics
import ./steps { Step }

// Fade is a slope, which takes two points.
pub const min_cycles = 2

pub data Measured { cycle: Cycle, balance: Balance }

// An interrupted cycle's charge isn't kept at all, so no figure can include it.
pub type Cell {
  pub readonly name: Text,
  pub readonly normal: List<Measured>,
  pub readonly conditioning: List<Measured>,
  pub readonly interrupted: List<Cycle>,
}
  // No interrupted or conditioning cycle is among the normal ones, which are in order.
  claim every kept in @normal { kept.cycle.status == :normal and kept.cycle.number >= 1 }
  claim is_in_order(@normal)

pub spec fn is_in_order(measured: [Measured]) -> Bool {
  every later in 0..measured.size {
    every earlier in 0..later {
      measured[earlier].cycle.number < measured[later].cycle.number
    }
  }
}

pub fn Cell.of(name: Str, all: [Step], protocol: Protocol) -> Cell {
  // What's kept for ranking is complete, and comes after conditioning.
  claim every kept in result.normal {
    definitions.is_complete(all, kept.cycle.from, kept.cycle.to, protocol)
      and kept.cycle.status == :normal
      and kept.cycle.number > protocol.conditioning
  }

  // None of it has a hold that stopped above the taper that was given for it.
  claim every kept in result.normal {
    every step in all[kept.cycle.from..kept.cycle.to] {
      match (step.kind, protocol.taper, protocol.discharge_taper) {
        (:charge, some(amperes), _) =>
          step.end.current <= amperes and definitions.has_tapered(step, amperes)
        (:discharge, _, some(amperes)) =>
          step.end.current >= -amperes and definitions.has_tapered(step, amperes)
        else => true
      }
    }
  }

  // Every cycle is kept under its own status, and none is dropped.
  spec every_cycle = cycles.find(all, protocol)
  claim result.normal.map(kept => kept.cycle)
    == every_cycle.filter(cycle => cycle.status == :normal)
  claim result.conditioning.map(kept => kept.cycle)
    == every_cycle.filter(cycle => cycle.status == :conditioning)
  claim result.interrupted == every_cycle.filter(cycle => cycle.status is :interrupted(_))

  // Each has its own balance.
  claim every kept in result.normal { identical(kept.balance, balances.of_cycle(all, kept.cycle)) }
  claim every kept in result.conditioning {
    identical(kept.balance, balances.of_cycle(all, kept.cycle))
  }

  var cell = Cell { name, normal: [], conditioning: [], interrupted: [] }
  found = cycles.find(all, protocol)
  cell.normal.reserve_exact(found.count(cycle => cycle.status == :normal))
  for at, cycle in found {
    invariant every kept in cell.normal { kept.cycle.number <= at }
    invariant cell.normal.map(kept => kept.cycle)
      == found[..at].filter(done => done.status == :normal)
    invariant cell.conditioning.map(kept => kept.cycle)
      == found[..at].filter(done => done.status == :conditioning)

    // The interrupted cycles are kept in the same way, but with no balance.
    invariant cell.interrupted == found[..at].filter(done => done.status is :interrupted(_))

    match cycle.status {
      :normal => cell.normal.push(Measured { cycle, balance: balances.of_cycle(all, cycle) })
      :conditioning =>
        cell.conditioning.push(Measured { cycle, balance: balances.of_cycle(all, cycle) })
      :interrupted(_) => cell.interrupted.push(cycle)
    }
  }

  cell
}

// The number of the cell's last normal cycle, if it has enough of them to be summarized.
pub fn Cell.reach(self) -> Size? {
  if @normal.size < min_cycles { none } else { @normal[@normal.size - 1].cycle.number }
}

pub type Exclusion = too_few_cycles | stopped_early(last: Size)

// The cell lasts to this cycle, with two normal cycles by then.
pub spec fn Cell.lasts_to(self, last: Int) -> Bool {
  @normal.count(kept => kept.cycle.number <= last) >= 2
    and any kept in @normal { kept.cycle.number >= last }
}

// Why the cell is left out of a comparison up to cycle `last`, or up to its own end, if it is.
pub fn Cell.exclusion(self, last: Int?) -> Exclusion? {
  claim (result is none)
    == if last is some(through) { @lasts_to(through) } else { @normal.size >= 2 }

  reach = @reach() else return :too_few_cycles
  through = last else reach
  if reach < through { return :stopped_early(reach) }
  if @normal[min_cycles - 1].cycle.number > through { :too_few_cycles } else { none }
}

pub fn Cell.covers(self, through: Int) -> Bool {
  claim result == @lasts_to(through)

  @exclusion(through) is none
}

pub spec fn Cell.is_normal(self, number: Int) -> Bool {
  any kept in @normal { kept.cycle.number == number }
}

// The cycle with this number, if it's normal.
pub fn Cell.normal_cycle(self, number: Int) -> read Measured? {
  claim (result is not none) == @is_normal(number)
  claim if result is some(found) {
    found.cycle.number == number and any kept in @normal { identical(kept, found) }
  }

  kept = try @normal.get(@normal.partition_point(earlier => earlier.cycle.number < number))
  if kept.cycle.number == number { kept } else { none }
}

pub data Summary {
  cycles: List<Size>,       // the numbers of the cycles that the next five figures come from
  efficiency: F64,          // all the charge that came out, over all that went in
  efficiency_limit: F64,    // the most by which the tester and its log could have that wrong
  capacity: F64,            // the mean discharge, in coulombs
  fade: F64,                // capacity lost per cycle, as a share of the first one's
  fade_limit: F64,          // the most by which the log's timing could have that wrong
  first_efficiency: F64?,   // of cycle 1, unless that was interrupted
  conditioning_loss: F64?,  // in coulombs, unless a cycle was interrupted during conditioning
}

// The figures that are ranked come from these cycles, and no others.
pub spec fn Summary.is_from(self, counted: [Measured], accuracy: Accuracy) -> Bool {
  opaque

  whole = total_of(counted)
  numbers = counted.map(kept => F64(kept.cycle.number))
  capacities = counted.map(kept => kept.balance.charge_out)
  errors_for_fade = counted.map(kept => kept.balance.error_for_fade)
  counted.size >= 2
    and @cycles == counted.map(kept => kept.cycle.number)
    and identical(@efficiency, whole.charge_out / whole.charge_in)
    and identical(@efficiency_limit, whole.efficiency_limit(accuracy))
    and identical(@capacity, statistics.mean(capacities))
    and identical(@fade, -statistics.slope(numbers, capacities) / capacities[0])
    and identical(@fade_limit, statistics.slope_limit(numbers, errors_for_fade) / capacities[0])
}

pub spec fn Cell.numbered(self, numbers: [Int]) -> [Measured] {
  @normal.filter(kept => numbers.has(kept.cycle.number))
}

// Each amount, added up in order.
pub spec fn total_of(measured: [Measured]) -> Balance {
  last = measured.last() else return Balance {}
  (before, own) = (total_of(measured[..measured.size - 1]), last.balance)
  Balance {
    charge_in: before.charge_in + own.charge_in,
    charge_out: before.charge_out + own.charge_out,
    energy_in: before.energy_in + own.energy_in,
    energy_out: before.energy_out + own.energy_out,
    active_seconds: before.active_seconds + own.active_seconds,
    error_for_efficiency: before.error_for_efficiency + own.error_for_efficiency,
    error_for_fade: before.error_for_fade + own.error_for_fade,
  }
}

// The earliest cycles lose the most, so a later one can't stand in for one that was interrupted.
fn Cell.conditioning_loss(self) -> F64? {
  last = try @conditioning.last()
  if @interrupted.any(cycle => cycle.number < last.cycle.number) { return none }
  total(@conditioning).loss()
}

// Summarizes the normal cycles that have these numbers.
pub fn Cell.summary(self, chosen: [Size], accuracy: Accuracy) -> Summary {
  require chosen.size >= min_cycles
  proved require every number in chosen { @is_normal(number) }
  proved require every later in 0..chosen.size {
    every earlier in 0..later { chosen[earlier] < chosen[later] }
  }

  claim result.cycles == chosen
  claim result.is_from(@numbered(chosen), accuracy)

  counted = chosen.map(number => copy (@normal_cycle(number) else panic("the cycle isn't normal")))
  proof picked_in_order(@normal, counted, chosen)
  numbers = counted.map(kept => F64(kept.cycle.number))
  capacities = counted.map(kept => kept.balance.charge_out)
  errors_for_fade = counted.map(kept => kept.balance.error_for_fade)
  whole = total(counted)
  summary = Summary {
    cycles: counted.map(kept => kept.cycle.number),
    efficiency: whole.efficiency(),
    efficiency_limit: whole.efficiency_limit(accuracy),
    capacity: statistics.mean(capacities),
    fade: -statistics.slope(numbers, capacities) / capacities[0],
    fade_limit: statistics.slope_limit(numbers, errors_for_fade) / capacities[0],
    first_efficiency: @conditioning
      .first_where(kept => kept.cycle.number == 1)?.balance
      .efficiency(),
    conditioning_loss: @conditioning_loss(),
  }

  prove summary.is_from(counted, accuracy)
  prove identical(counted, @numbered(chosen))
  summary
}

proof fn picked_in_order(normal: [Measured], picked: [Measured], chosen: [Size]) {
  require is_in_order(normal), is_in_order(picked)
  require every one in picked {
    any kept in normal { identical(kept, one) }
  }

  require picked.map(kept => kept.cycle.number) == chosen
  claim identical(picked, normal.filter(kept => chosen.has(kept.cycle.number)))

  filtered = normal.filter(kept => chosen.has(kept.cycle.number))
  prove is_in_order(filtered)

  // Nothing was picked that the filter drops.
  prove every one in picked {
    any kept in filtered { identical(kept, one) }
  }
}

fn total(measured: [Measured]) -> Balance {
  claim identical(result, total_of(measured))

  var whole = Balance {}
  for kept in measured { whole.add(kept.balance) }

  whole
}
