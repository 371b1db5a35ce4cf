import ./bench { cut_short, run }

const perfect = Accuracy { gain: 0.0, offset: 0.0 }

// Each cell has a conditioning cycle, and then `count` that lose this many coulombs of 1,000.
fn recipe_of(name: Str, losses: [F64], count: Size = 3) -> Recipe {
  cells = List.filled_by(losses.size, at => {
    bench.cell(
      "{name}{at}",
      [run(1000.0, 900.0)] + List.filled(count, run(1000.0, 1000.0 - losses[at])),
    )
  })

  Recipe { name, cells }
}

fn Comparison.order(self) -> Text {
  @standings.map(standing => "{standing.rank} {standing.figures.name}").join(", ")
}

test "a recipe's figures are its cells' means" {
  found = compare([recipe_of("a", [1.0, 2.0, 3.0])], none, Accuracy { gain: 1e-4, offset: 0.0 })
  figures = found.standings[0].figures
  expect (figures.cells, figures.cycles, figures.capacity, figures.fade) == (3, 9, 998.0, 0.0)
  expect figures.efficiency.is_near(0.998, 1e-12)
  expect figures.scatter.is_near(0.0024841, 1e-7)
  expect figures.tester_limit.is_near(1.998e-4, 1e-12)
  expect figures.first_efficiency is some(first) and first.is_near(0.9, 1e-12)
  expect figures.conditioning_loss == 100.0
}

test "the same cells are ranked by a good tester, and tied by a poor one" {
  all = [recipe_of("a", [2.0, 2.0]), recipe_of("b", [1.0, 1.0])]
  expect compare(all, none, Accuracy { gain: 2.4e-4, offset: 0.0 }).order() == "1 b, 2 a"
  expect compare(all, none, Accuracy { gain: 2.6e-4, offset: 0.0 }).order() == "1 b, 1 a"
  expect compare(all, none, Accuracy { gain: 0.0, offset: 2.6e-4 }).order() == "1 b, 1 a"
}

test "cells that disagree tie their recipes, even on a perfect tester" {
  expect compare([recipe_of("a", [1.0, 1.5]), recipe_of("b", [3.0, 3.5])], none, perfect).order()
    == "1 a, 1 b"
}

test "no number of cells beats the tester's accuracy" {
  count = each(2, 3, 10, 100)
  all = [recipe_of("a", List.filled(count, 1.0)), recipe_of("b", List.filled(count, 2.0))]
  found = compare(all, none, Accuracy { gain: 1e-3, offset: 0.0 })
  expect found.order() == "1 a, 1 b"
  expect found.standings[0].figures.uncertainty().is_near(1.999e-3, 1e-12)
}

test "a recipe gains nothing by being tested for longer" {
  aging = List.filled_by(9, age => run(1000.0, 990.0 + F64(age)))
  long = Recipe { name: "long", cells: [bench.cell("l0", aging), bench.cell("l1", aging)] }
  short = Recipe {
    name: "short",
    cells: [bench.cell("s0", aging[..5]), bench.cell("s1", aging[..4])],
  }

  found = compare([long, short], none, perfect)
  expect found.order() == "1 long, 1 short"
  expect found.window == Window { through: 4, shortest: "s1" }

  longer = compare([long, short], 5, perfect)
  expect longer.order() == "1 long"
  expect longer.left_out == [("s1", :stopped_early(4))] and longer.unranked == ["short"]
}

test "a cell that dies early doesn't leave the others with too few cycles" {
  whole = run(1000.0, 999.0)
  runs = [whole, whole, cut_short(9.0, 9.0), whole, whole]
  all = [
    Recipe {
      name: "a",
      cells: [
        bench.cell("dead", [whole, whole, whole]),
        bench.cell("a1", runs),
        bench.cell("a2", runs),
      ],
    },
    Recipe { name: "b", cells: [bench.cell("b1", runs), bench.cell("b2", runs)] },
  ]

  found = compare(all, none, perfect)
  expect found.order() == "1 a, 1 b"
  expect found.window?.through == 5 and found.left_out == [("dead", :stopped_early(3))]
}

test "a recipe with one cell isn't ranked, and doesn't shorten the comparison" {
  found = compare([recipe_of("lone", [1.0], 2), recipe_of("pair", [2.0, 2.0], 5)], none, perfect)
  expect found.order() == "1 pair" and found.unranked == ["lone"]
  expect found.window?.through == 6
}

test "there may be nothing to rank" {
  found = compare([recipe_of("new", [1.0, 1.0], 1), recipe_of("empty", [])], none, perfect)
  expect found.order() == "" and found.window is none
  expect found.left_out == [("new0", :too_few_cycles), ("new1", :too_few_cycles)]
  expect found.unranked == ["new", "empty"]
}
