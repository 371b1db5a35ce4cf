import ./bench { cut_short, run }
import ./samples { Sample }

const accuracy = Accuracy { gain: 0.0, offset: 0.001 }

test "a summary covers the normal cycles, and keeps conditioning apart" {
  cell = bench.cell("a", [
    run(200.0, 150.0),
    run(101.0, 100.0),
    cut_short(10.0, 70.0),
    run(99.0, 96.0),
    run(50.0, 1.0),
  ])
  expect cell.interrupted.map(cycle => cycle.number) == [3]
  expect cell.summary([2, 4], accuracy) == Summary {
    cycles: [2, 4],
    efficiency: 0.98,
    efficiency_limit: 0.001 * 396.0 / 200.0,
    capacity: 98.0,
    fade: 0.02,
    fade_limit: 0.0,
    first_efficiency: 0.75,
    conditioning_loss: 50.0,
  }
}

test "fade is a share of the first cycle that counts" {
  cell = bench.cell("a", [run(9.0, 8.0), run(90.0, 80.0), run(70.0, 50.0), run(55.0, 49.0)])
  summary = cell.summary([3, 4], accuracy)
  expect (summary.efficiency, summary.capacity, summary.fade) == (0.792, 49.5, 0.02)
}

test "a later cycle doesn't stand in for an interrupted first one" {
  cell = bench.cell("a", [cut_short(9.0, 5.0), run(9.0, 8.0), run(8.0, 8.0), run(8.0, 8.0)])
  expect cell.summary([3, 4], accuracy).first_efficiency is none
}

test "a cell needs two normal cycles, and has to last as long as the comparison" {
  cell = bench.cell("a", List.filled(4, run(9.0, 8.0)))
  expect cell.exclusion(3) is none and cell.exclusion(none) is none
  expect cell.exclusion(2) == :too_few_cycles
  expect cell.exclusion(5) == :stopped_early(4)
  expect bench.cell("b", []).exclusion(3) == :too_few_cycles
}

test "conditioning and interrupted cycles can't move what's ranked" (
  first: (u8, u8),
  broken: (u8, u8),
) {
  formed = run(F64(first.0) + 1.0, F64(first.1) + 1.0)
  spoiled = cut_short(F64(broken.0), F64(broken.1))
  summary =
    bench.cell("a", [formed, run(101.0, 100.0), spoiled, run(99.0, 96.0)]).summary([2, 4], accuracy)
  expect (summary.efficiency, summary.capacity, summary.fade) == (0.98, 98.0, 0.02)
  expect summary.efficiency_limit == 0.001 * 396.0 / 200.0
}

test "a cell covers just the windows that it lasts through, with two normal cycles" (
  broken: List<Bool>,
  through: u8,
) {
  cell = bench.cell("a", broken.map(is_cut_short => bench.Run { put: 2.0, got: 1.0, is_cut_short }))
  last = Int(through) % (broken.size + 2)
  numbers = cell.normal.map(kept => kept.cycle.number)
  expect cell.covers(last)
    == (numbers.count(number => number <= last) >= 2 and numbers.any(number => number >= last))
}

// A whole charge or discharge, which moves over half as much as any other.
type Coulombs = Int where 51 <= it <= 100
data FastStep { coulombs: Coulombs, misses_cutoff: Bool }

test "fast cycles keep their numbers, whichever of their cutoffs they miss" (
  drawn: List<(FastStep, FastStep)>,
) {
  var rows = List<Sample>(), time = 0.0
  for (charge, discharge) in drawn {
    for (step, current, cutoff) in [(charge, 1.0, 4.0), (discharge, -1.0, 3.0)] {
      rows.push(Sample { time, current, voltage: 3.5 })
      time += F64(step.coulombs)
      rows.push(Sample { time, current, voltage: if step.misses_cutoff { 3.5 } else { cutoff } })
    }
  }

  rows.push(Sample { time, current: 0.0, voltage: 3.0 })
  cell = bench.logged_cell("a", rows, max_gap: 100.0)
  expect cell.conditioning.size + cell.normal.size + cell.interrupted.size == drawn.size
  for kept in cell.conditioning + cell.normal {
    expect kept.balance.charge_in == F64(drawn[kept.cycle.number - 1].0.coulombs)
  }
}

// These cells have five cycles, each of 10 ticks of charge and 10 of discharge. A reversal is
// inside one of those steps, so it can't come before the step's first tick.
type Tick = Int where 0 <= it < 100, it % 10 != 0
type Tenths = Int where 0 <= it <= 10

// It comes just before a tick, and lasts so many tenths of the longest wait that isn't a gap.
data Reversal { tick: Tick, length: Tenths, rests_before: Bool, rests_after: Bool }
type Reversals = List<Reversal> where it.size <= 6

fn Reversal.currents(self, usual: F64, max_gap: F64) -> List<(F64, F64)> {
  var currents = List<(F64, F64)>()
  if @rests_before { currents.push((max_gap, 0.0)) }

  // Six reversals leave a step of 20 coulombs whole, so 9 is always under half of the largest.
  seconds = max_gap * F64(@length) / 10.0
  currents.push((seconds, min(usual.abs(), 9.0 / seconds).copysign(-usual)))
  if @rests_after { currents.push((max_gap, 0.0)) }
  currents
}

// A tick is a second, and cycle N runs at N amperes, so its charge shows which it really was.
fn reversed_cell(reversals: Reversals, max_gap: F64, rests: Bool) -> Cell {
  var rows: List<Sample> = [Sample { time: 0.0, current: 0.0, voltage: 3.0 }], time = 0.0
  for tick in 0..100 {
    usual = F64(1 + tick / 20) * if tick % 20 < 10 { 1.0 } else { -1.0 }
    if reversals.first_where(drawn => drawn.tick == tick) is some(reversal) {
      for (seconds, current) in reversal.currents(usual, max_gap) {
        time += seconds
        rows.push(Sample { time, current, voltage: 3.5 })
      }
    }

    time += 1.0
    voltage = 4.0 - F64((tick % 20 - 9).abs()) / 10.0
    rows.push(Sample { time, current: usual, voltage })
    if rests and tick % 10 == 9 { rows.push(Sample { time, current: 0.0, voltage }) }
  }

  rows.push(Sample { time, current: 0.0, voltage: 3.0 })
  bench.logged_cell("a", rows, max_gap)
}

test "wherever the current reverses, the other cycles keep their numbers and their charge" (
  reversals: Reversals,
) {
  max_gap = each(1.0, 3.3, 20.0)
  cell = reversed_cell(reversals, max_gap, rests: each(false, true))

  // One in a charge's first moments may cost the cycle before it too.
  spoiled = reversals.map(drawn => 1 + drawn.tick / 20)
  at_risk = reversals
    .filter(drawn => drawn.tick % 20 < 10 and F64(drawn.tick % 20) <= max_gap)
    .map(drawn => drawn.tick / 20)
  expect cell.conditioning.size + cell.normal.size + cell.interrupted.size == 5
  for kept in cell.conditioning + cell.normal {
    coulombs = 10.0 * F64(kept.cycle.number)
    expect kept.balance.charge_in.is_near(coulombs, 1e-12)
    expect kept.balance.charge_out.is_near(coulombs, 1e-12)
    expect not spoiled.has(kept.cycle.number)
  }

  for cycle in cell.interrupted {
    expect cycle.status == :interrupted(:paused)
      or (cycle.status == :interrupted(:unknown_start) and at_risk.has(cycle.number - 1))
    expect spoiled.has(cycle.number) or at_risk.has(cycle.number)
  }
}
