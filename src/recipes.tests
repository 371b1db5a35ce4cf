import math
import ./bench { cut_short, run }
import ./samples { Sample }

const perfect = Accuracy { gain: 0.0, offset: 0.0 }

// Each cell has a conditioning cycle, and then `count` that lose this many coulombs of 1,000.
fn recipe_of(name: Str, losses: [F64], count: Size = 3) -> Recipe {
  cells = List.filled_by(losses.size, at => {
    bench.cell(
      "{name}{at}",
      [run(1000.0, 900.0)] + List.filled(count, run(1000.0, 1000.0 - losses[at])),
    )
  })

  Recipe { name, cells }
}

fn Comparison.order(self) -> Text {
  @standings.map(standing => "{standing.rank} {standing.figures.name}").join(", ")
}

test "a recipe's figures are its cells' means" {
  found = compare([recipe_of("a", [1.0, 2.0, 3.0])], none, Accuracy { gain: 1e-4, offset: 0.0 })
  figures = found.standings[0].figures
  expect figures.cycles_by_cell == [[2, 3, 4], [2, 3, 4], [2, 3, 4]]
  expect (figures.capacity, figures.fade) == (998.0, 0.0)
  expect figures.efficiency.is_near(0.998, 1e-12)
  expect figures.scatter.is_near(0.0024841, 1e-7)
  expect figures.tester_limit.is_near(1.998e-4, 1e-12)
  expect figures.first_efficiency is some(first) and first.is_near(0.9, 1e-12)
  expect figures.conditioning_loss == 100.0
}

test "the same cells are ranked by a good tester, and tied by a poor one" {
  all = [recipe_of("a", [2.0, 2.0]), recipe_of("b", [1.0, 1.0])]
  expect compare(all, none, Accuracy { gain: 2.4e-4, offset: 0.0 }).order() == "1 b, 2 a"
  expect compare(all, none, Accuracy { gain: 2.6e-4, offset: 0.0 }).order() == "1 b, 1 a"
  expect compare(all, none, Accuracy { gain: 0.0, offset: 2.6e-4 }).order() == "1 b, 1 a"
}

test "cells that disagree tie their recipes, even on a perfect tester" {
  expect compare([recipe_of("a", [1.0, 1.5]), recipe_of("b", [3.0, 3.5])], none, perfect).order()
    == "1 a, 1 b"
}

test "a recipe is over 100% only if its whole range is" {
  all = [recipe_of("a", [-1.0, -1.0])]
  expect compare(all, none, Accuracy { gain: 4.9e-4, offset: 0.0 }).first_over_100() == "a"
  expect compare(all, none, Accuracy { gain: 5.1e-4, offset: 0.0 }).first_over_100() is none

  // These reach down to 100% by their scatter, and by what's allowed for rounding.
  losses = each([-1.0, -1.5], [0.0, 0.0], [-1e-6, -1e-6])
  expect compare([recipe_of("a", losses)], none, perfect).first_over_100() is none
}

test "of the recipes over 100%, the first by name that would be ranked is named" {
  all = [
    recipe_of("a", [-9.0]),
    recipe_of("b", [1.0, 1.0]),
    recipe_of("c", [-2.0, -2.0]),
    recipe_of("d", [-3.0, -3.0]),
    recipe_of("e", [-1.0, -1.0]),
  ]

  expect compare(all, none, perfect).first_over_100() == "c"
}

test "no number of cells beats the tester's accuracy" {
  count = each(2, 3, 10, 100)
  all = [recipe_of("a", List.filled(count, 1.0)), recipe_of("b", List.filled(count, 2.0))]
  found = compare(all, none, Accuracy { gain: 1e-3, offset: 0.0 })
  expect found.order() == "1 a, 1 b"
  expect found.standings[0].figures.uncertainty().is_near(1.999e-3, 1e-12)
}

test "the limit of cells that are alike isn't rounded down, however many they are" {
  accuracy = Accuracy { gain: each(1e-5, 5e-5, 1e-3), offset: 0.0 }
  cell = recipe_of("a", [each(1.0, 3.0, 7.0)]).cells[0]
  own = cell.summary([2, 3, 4], accuracy).efficiency_limit
  for count in 2..30 {
    found = compare([Recipe { name: "a", cells: List.filled(count, cell) }], none, accuracy)
    expect found.standings[0].figures.tester_limit >= own
  }
}

type Factor = Int where 1 <= it <= 100
data Design { hours: Factor, milliamperes: Factor, loss_ppm: u16, is_sparse: Bool }
type Designs = List<Design> where 2 <= it.size <= 12

// The cell's readings are as wrong as they can be, and in the direction that `sign` gives to every
// cell's efficiency. Returns the cell, and its true efficiency.
fn miscalibrated(design: Design, accuracy: Accuracy, sign: F64) -> (Cell, F64) {
  (amperes, put) = (F64(design.milliamperes) / 1e3, 3600.0 * F64(design.hours))
  got = put * (1.0 - F64(design.loss_ppm) / 1e6)
  error = sign * (accuracy.gain * amperes + accuracy.offset)

  // A sparse log doesn't show when each step began. It's counted from the sample before, but may
  // have begun as late as its own first one.
  wait = if design.is_sparse { 1.0 } else { 0.0 }
  var rows: List<Sample> = [Sample { time: 0.0, current: 0.0, voltage: 3.0 }], time = 0.0
  for _ in 0..3 {
    for (seconds, current, voltage) in [
      (wait, amperes, 3.0),
      (put - wait, amperes, 4.0),
      (wait, -amperes, 4.0),
      (got - wait, -amperes, 3.0),
      (wait, 0.0, 3.0),
    ] {
      time += seconds
      rows.push(Sample { time, current, voltage })
    }
  }

  (true_put, true_got) = if sign > 0.0 {
    (put + wait, got - wait)
  } else {
    (put - wait, got + wait)
  }

  (
    bench.logged_cell("cell", rows, max_gap: 1e6),
    (amperes - error) * true_got / ((amperes + error) * true_put),
  )
}

test "cells of any size that share a tester's errors are off by just about its limit" (
  designs: Designs,
) {
  accuracy = Accuracy { gain: each(0.0, 1e-4), offset: each(0.0, 1e-7) }
  sign = each(1.0, -1.0)
  made = designs.map(design => miscalibrated(design, accuracy, sign))
  for count in 2..=made.size {
    recipe = Recipe { name: "a", cells: made[..count].map(((cell, _)) => cell) }
    figures = compare([recipe], none, accuracy).standings[0].figures
    truth = math.sum_of(made[..count], ((_, efficiency)) => efficiency) / F64(count)
    error = (figures.efficiency - truth).abs()

    // The limit is to first order, so it leaves out the square of the errors, each under 0.1%.
    expect error <= 1.001 * figures.tester_limit + 1e-12
    expect error >= 0.9 * figures.tester_limit - 1e-12
    expect figures.uncertainty() >= figures.tester_limit
  }
}

// The tester switches at some moment within a wait between two samples.
type Tenths = Int where 0 <= it <= 10
data Switch { wait: Tenths, tenths_before: Tenths }

fn Switch.seconds_before(self) -> F64 { F64(@wait * @tenths_before) / 10.0 }
fn Switch.seconds_after(self) -> F64 { F64(@wait) - @seconds_before() }

// It runs at 1 A for 1,000 s, and then at 0.5 A for `slow_seconds`, besides what's in its waits.
data Discharge { begin: Switch, slow: Switch, slow_seconds: u8, end: Switch, rests: Bool }

fn Discharge.true_coulombs(self) -> F64 {
  @begin.seconds_after()
    + 1000.0
    + @slow.seconds_before()
    + 0.5 * (@slow.seconds_after() + F64(@slow_seconds) + @end.seconds_before())
}

fn discharged_cell(discharges: [Discharge]) -> Cell {
  var rows: List<Sample> = [Sample { time: 0.0, current: 1.0, voltage: 3.0 }], time = 0.0
  for discharge in discharges {
    for (seconds, current, voltage) in [
      (2000, 1.0, 4.0),
      (discharge.begin.wait, -1.0, 4.0),
      (1000, -1.0, 3.5),
      (discharge.slow.wait, -0.5, 3.5),
      (Int(discharge.slow_seconds), -0.5, 3.0),
      (discharge.end.wait, if discharge.rests { 0.0 } else { 1.0 }, 3.0),
    ] {
      time += F64(seconds)
      rows.push(Sample { time, current, voltage })
    }
  }

  bench.logged_cell("cell", rows, max_gap: 1e6)
}

test "the true fade is within its ±, whenever between samples a discharge began, slowed and ended" (
  drawn: [[Discharge; 6]; 2],
) {
  // Cells that are alike have no scatter to hide behind.
  logs = [drawn[0], drawn[each(0, 1)]]
  through = each(3, 4, 6)
  recipe = Recipe { name: "a", cells: logs.map(discharges => discharged_cell(discharges)) }
  figures = compare([recipe], through, perfect).standings[0].figures

  // The ± is to first order, in that it divides by the first capacity as it was measured.
  numbers = List.filled_by(through - 1, at => F64(at + 2))
  truths = List.filled_by(2, at => {
    capacities = logs[at][1..through].map(discharge => discharge.true_coulombs())
    -statistics.slope(numbers, capacities) / recipe.cells[at].normal[0].balance.charge_out
  })

  expect (figures.fade - statistics.mean(truths)).abs() <= figures.fade_uncertainty() + 1e-12
}

test "a recipe gains nothing by being tested for longer" {
  aging = List.filled_by(9, age => run(1000.0, 990.0 + F64(age)))
  long = Recipe { name: "long", cells: [bench.cell("l0", aging), bench.cell("l1", aging)] }
  short = Recipe {
    name: "short",
    cells: [bench.cell("s0", aging[..5]), bench.cell("s1", aging[..4])],
  }

  found = compare([long, short], none, perfect)
  expect found.order() == "1 long, 1 short"
  expect found.window == Window { through: 4, shortest: "s1" }

  longer = compare([long, short], 5, perfect)
  expect longer.order() == "1 long"
  expect longer.left_out == [("s1", :stopped_early(4))] and longer.unranked == ["short"]
}

test "a cell that dies early doesn't leave the others with too few cycles" {
  whole = run(1000.0, 999.0)
  runs = [whole, whole, cut_short(9.0, 9.0), whole, whole]
  all = [
    Recipe {
      name: "a",
      cells: [
        bench.cell("dead", [whole, whole, whole]),
        bench.cell("a1", runs),
        bench.cell("a2", runs),
      ],
    },
    Recipe { name: "b", cells: [bench.cell("b1", runs), bench.cell("b2", runs)] },
  ]

  found = compare(all, none, perfect)
  expect found.order() == "1 a, 1 b"
  expect found.window?.through == 5 and found.left_out == [("dead", :stopped_early(3))]
}

test "a recipe with one cell isn't ranked, and doesn't shorten the comparison" {
  found = compare([recipe_of("lone", [1.0], 2), recipe_of("pair", [2.0, 2.0], 5)], none, perfect)
  expect found.order() == "1 pair" and found.unranked == ["lone"]
  expect found.window?.through == 6
}

test "there may be nothing to rank" {
  found = compare([recipe_of("new", [1.0, 1.0], 1), recipe_of("empty", [])], none, perfect)
  expect found.order() == "" and found.window is none
  expect found.left_out == [("new0", :too_few_cycles), ("new1", :too_few_cycles)]
  expect found.unranked == ["new", "empty"]
}

type CellIndex = Int where 0 <= it < 6
type CycleIndex = Int where 0 <= it < 8
type Tick = Int where 0 <= it < 20

// An outage loses three samples in a row, so it can span a switch but can't hide a whole step.
type Mishap = outage(from: Tick) | early_cutoff
type Mishaps = List<(CellIndex, CycleIndex, Mishap)> where it.size <= 12

// Each of these cells ages in the same way. A cycle is 20 ticks, and has one mishap at most.
fn aging_cell(index: CellIndex, mishaps: Mishaps) -> Cell {
  var rows = List<Sample>(), lost_ticks = Set<Int>(), start = 0.0
  for age in 0..8 {
    mishap = mishaps.first_where(drawn => drawn.0 == index and drawn.1 == age)?.2
    if mishap is some(:outage(from)) {
      for tick in from..from + 3 { lost_ticks.add(20 * age + tick) }
    }

    (put, got) = (1000.0, 1000.0 - 10.0 * F64(8 - age).powi(2))
    top = if mishap is some(:early_cutoff) { 3.5 } else { 4.0 }
    for tick in 0..=10 {
      if lost_ticks.has(20 * age + tick) { continue }
      rows.push(Sample { time: start + put * F64(tick) / 10.0, current: 1.0, voltage: top })
    }

    for tick in 0..=10 {
      if lost_ticks.has(20 * age + 10 + tick) { continue }
      rows.push(Sample { time: start + put + got * F64(tick) / 10.0, current: -1.0, voltage: 3.0 })
    }

    start += put + got
  }

  rows.push(Sample { time: start, current: 0.0, voltage: 3.0 })
  bench.logged_cell("{index}", rows, max_gap: 120.0)
}

test "recipes whose cells behaved alike are tied, whichever cycles were interrupted" (
  mishaps: Mishaps,
) {
  all = List.filled_by(3, at => Recipe {
    name: "{at}",
    cells: [aging_cell(2 * at, mishaps), aging_cell(2 * at + 1, mishaps)],
  })

  found = compare(all, each(none, 5, 8), perfect)
  for standing in found.standings {
    (figures, best) = (standing.figures, found.standings[0].figures)
    expect standing.rank == 1

    // A tie that only came from a wider scatter would hide a real difference.
    expect figures.scatter == 0.0
    expect (figures.efficiency, figures.capacity, figures.fade)
      == (best.efficiency, best.capacity, best.fade)
  }
}

// A cell is drawn as its number of cycles, and those of them that are cut short.
type Life = Int where 0 <= it <= 8
type Cuts = List<Life> where it.size <= 3
data History { cycles: Life, cuts: Cuts }
type Replicates = List<History> where it.size <= 4
type DrawnStudy = List<Replicates> where it.size <= 4

// The rest is a plain model of README.md's rules, which works from the histories alone.
fn History.normal(self) -> List<Int> {
  complete = List.filled_by(@cycles, at => at + 1).filter(number => not @cuts.has(number))
  complete.filter(number => number != complete[0])
}

fn History.is_kept(self, last: Int) -> Bool {
  @normal().count(number => number <= last) >= 2 and @normal().any(number => number >= last)
}

data Verdict { compared: Size, ranked: Size, common: List<Int>, partial: List<Int> }

fn verdict_at(study: DrawnStudy, last: Int) -> Verdict {
  recipes = study
    .map(histories => histories.filter(history => history.is_kept(last)))
    .filter(kept => kept.size >= 2)
  normals = recipes.flat_map(kept => kept.map(history => history.normal()))
  seen = List.filled_by(last, at => at + 1).filter(number => normals.any(own => own.has(number)))
  common = seen.filter(number => normals.all(own => own.has(number)))
  Verdict {
    compared: recipes.size,
    ranked: if common.size >= 2 { recipes.size } else { 0 },
    common,
    partial: seen.filter(number => not common.has(number)),
  }
}

fn default_last(study: DrawnStudy) -> Int? {
  study
    .map(histories => histories.map(history => history.normal()).filter(own => own.size >= 2))
    .filter(normals => normals.size >= 2)
    .flat_map(normals => normals.map(own => own[own.size - 1]))
    .min_by(last => (-verdict_at(study, last).ranked, last))
}

fn expect_as_modeled(study: DrawnStudy, through: Int?) {
  all = study.map(histories => Recipe {
    name: "recipe",
    cells: histories.map(history => bench.cell("cell", List.filled_by(history.cycles, at => {
      bench.Run { put: 100.0, got: 90.0 + F64(at), is_cut_short: history.cuts.has(at + 1) }
    }))),
  })

  found = compare(all, through, perfect)
  expect found.window?.through == (through else default_last(study))
  verdict = verdict_at(study, found.window?.through else 0)
  expect found.standings.size == verdict.ranked
  expect found.unranked.size == study.size - verdict.compared
  expect (found.overlap is none) == (verdict.compared == 0)
  if found.overlap is some(overlap) {
    expect overlap.common == verdict.common and overlap.partial == verdict.partial
  }

  for standing in found.standings {
    capacity = 89.0 + F64(verdict.common.sum()) / F64(verdict.common.size)
    expect standing.figures.cycles_by_cell.all(cycles => cycles == verdict.common)
    expect standing.figures.capacity.is_near(capacity, 1e-12)
    expect standing.figures.efficiency.is_near(capacity / 100.0, 1e-12)
  }
}

test "a comparison agrees with a plain model" (study: DrawnStudy) {
  expect_as_modeled(study, each(none, 2, 4, 7, 9))
}

// Drawn studies are often too sparse to rank, so this one tries the cases close to that edge.
test "the default last cycle agrees with the model, wherever three cells are cut short" {
  for length in 3..=6 {
    for first in 1..=6 {
      for second in 1..=6 {
        for third in 1..=6 {
          expect_as_modeled(
            [
              [History { cycles: 6, cuts: [first] }, History { cycles: 5, cuts: [] }],
              [
                History { cycles: 6, cuts: [] },
                History { cycles: 6, cuts: [second] },
                History { cycles: length, cuts: [third] },
              ],
            ],
            none,
          )
        }
      }
    }
  }
}

// The clock starts at `start`, and jumps by `delay` in cycle 2. Both are in tenths of a second.
fn delayed_recipe(name: Str, start: Int, delay: Int, count: Size = 2) -> Recipe {
  var rows = List<Sample>(), tenths = start
  for at, discharge in [9000, 9801, 9901, 9951, 9961] {
    for (wait, current, voltage) in [
      (0, 0.36, 3.0),
      (10000 + if at == 1 { delay } else { 0 }, 0.36, 4.0),
      (0, -0.36, 4.0),
      (discharge, -0.36, 3.0),
      (0, 0.0, 3.0),
    ] {
      tenths += wait
      rows.push(Sample { time: F64(tenths) / 10.0, current, voltage })
    }
  }

  Recipe { name, cells: List.filled(count, bench.logged_cell(name, rows, max_gap: 1200.0)) }
}

test "an hour's outage doesn't part recipes by how their later times round" {
  found = compare([delayed_recipe("a", 0, 0), delayed_recipe("b", 0, 36003)], none, perfect)
  expect found.standings.map(standing => standing.rank) == [1, 1]
}

test "alike recipes are tied, whatever their clocks read and however many cells they have" (
  drawn: [(u32, u32, u8); 3],
) {
  // The clock may count from 1970, and each delay is long enough to be seen as an outage.
  all = drawn.map(
    ((start, delay, extra)) => delayed_recipe(
      "alike",
      Int(start) * 9,
      2001 + Int(delay),
      2 + Int(extra),
    )
  )
  expect compare(all, none, perfect).standings.map(standing => standing.rank) == [1, 1, 1]
}
