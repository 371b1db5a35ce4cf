import ./balances { Accuracy }
import ./bench { cut_short, run }
import ./cycles { CycleCount }
import ./samples { Sample }

// A pair of cells that each lose this many coulombs of 1,000 in a normal cycle.
fn pair(name: Str, loss: F64) -> Recipe {
  runs = [run(1000.0, 910.0), run(1000.0, 1000.0 - loss), run(1000.0, 1000.0 - loss)]
  Recipe { name, cells: [bench.cell("{name}/1", runs), bench.cell("{name}/2", runs)] }
}

fn report_on(all: [Recipe]) -> Text {
  comparison = recipes.compare(all, none, Accuracy { gain: 3e-4, offset: 0.0 })
  text(all, comparison, [], bench.protocol, has_formats: false)
}

test "a chain of ties is one rank, and the pairs that can be told apart are named" {
  expected = """
    Normal cycles, up to cycle 3, the last complete one of d/1
    rank  recipe  cells  cycles  efficiency %  loss ppm  ± ppm  scatter  tester
    1=    a           2       4       99.9000    1000.0  599.7      0.0   599.7
    1=    b           2       4       99.8000    2000.0  599.4      0.0   599.4
    1=    c           2       4       99.7000    3000.0  599.1      0.0   599.1
    2     d           2       4       99.0000   10000.0  597.0      0.0   597.0

    Tied at rank 1: a, b, c
      Taken as a pair, a does beat c

    Capacity in those cycles
    recipe   mean mAh  fade %/cycle  ± %/cycle
    a       277.50000        0.0000     0.0000
    b       277.22222        0.0000     0.0000
    c       276.94444        0.0000     0.0000
    d       275.00000        0.0000     0.0000

    Conditioning cycles, which aren't ranked
    recipe  first efficiency %  lost mAh
    a                    91.00  25.00000
    b                    91.00  25.00000
    c                    91.00  25.00000
    d                    91.00  25.00000

    """
  expect report_on([pair("d", 10.0), pair("b", 2.0), pair("a", 1.0), pair("c", 3.0)]) == expected
}

test "the verdict says so when nothing is tied" {
  expect report_on([pair("a", 1.0), pair("b", 9.0)]).contains("Every recipe can be told")
  expect report_on([pair("a", 1.0)]).contains("no other recipe")
}

test "whatever is left out is named" {
  broken = bench.cell("a/1", List.filled(7, cut_short(5.0, 5.0)))
  expected = """
    No recipe can be ranked.

    Left out
    a: has fewer than 2 cells that can be compared
    a/1: has fewer than 2 normal cycles to compare
    a/1: cycles 1, 2, 3, 4, 5 and 2 more: the charge didn't end at --upper and --taper

    """
  expect report_on([Recipe { name: "a", cells: [broken] }]) == expected
}

test "--discharge-taper isn't named unless it was given" {
  rows = bench.samples_of([run(5.0, 5.0)], max_gap: 9.0).map(row => Sample { ..row, voltage: 4.0 })
  shallow = bench.logged_cell("a/1", rows, max_gap: 9.0)
  expect report_on([Recipe { name: "a", cells: [shallow] }])
    .ends_with("a/1: cycle 1: the discharge didn't end at --lower\n")
}

// Cycle N of a cell loses `size` times 2^(10 - N) mAh, so no other cycles add up to its first ones.
type Early = Int where 1 <= it <= 4
data Formation { size: Early, cut: Early?, also_cut: Early? }
type Formations = List<Formation> where 2 <= it.size <= 4

fn Formation.lost_mah(self, number: Int) -> Int { @size * 2.pow(10 - number) }
fn Formation.is_cut(self, number: Int) -> Bool { @cut == number or @also_cut == number }

fn Formation.cell(self, cycles: Size, conditioning: CycleCount) -> Cell {
  runs = List.filled_by(cycles, at => bench.Run {
    put: 1e4 + 3.6 * F64(@lost_mah(at + 1)),
    got: 1e4,
    is_cut_short: @is_cut(at + 1),
  })

  bench.cell("cell", runs, conditioning)
}

test "lost mAh is what the first cycles really lost, in the compared cells that show all of them" (
  drawn: Formations,
) {
  conditioning = each(1, 2, 3)
  too_short = Formation { size: 1, cut: none, also_cut: none }.cell(4, conditioning)
  all = [Recipe { name: "a", cells: drawn.map(own => own.cell(8, conditioning)) + [too_short] }]
  found = recipes.compare(all, 8, Accuracy { gain: 0.0, offset: 0.0 })

  numbers = List.filled_by(conditioning, at => at + 1)
  shown = drawn.filter(own => not numbers.any(number => own.is_cut(number)))
  lost = shown.sum(own => numbers.sum(number => own.lost_mah(number)))
  expected = if shown.is_empty() { "-" } else { (F64(lost) / F64(shown.size)).to_fixed(5) }
  expect conditioning_table(found.standings).words().last() == expected
}
