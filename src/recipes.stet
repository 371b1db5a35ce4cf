// Compares recipes by their replicate cells.
part recipes/figures, recipes/windows

import ./balances { Accuracy }
import ./cells { Cell, Exclusion, Summary }
import ./ranking { Range }
import ./statistics

// One cell says nothing about how much cells differ.
pub const min_cells = 2

pub data Recipe { name: Text, cells: List<Cell> }

pub data Standing { rank: Int, figures: Figures }

// Returns the recipes from the most efficient down.
fn standings_of(measured: [Figures]) -> List<Standing> {
  claim is_permutation(result.map(standing => standing.figures), measured)
  claim every a in result {
    every b in result {
      if a.rank < b.rank { a.figures.is_surely_above(b.figures) }
    }
  }

  sorted = measured.sorted_by(figures => -figures.efficiency)
  ranks = ranking.ranks(sorted.map(figures => figures.range()))
  List.filled_by(sorted.size, at => Standing { rank: ranks[at], figures: sorted[at] })
}

// In the words of README.md, the cells compared are those that last to the last cycle, in recipes
// that have two or more of them.
pub spec fn Recipe.takes_part(self, last: Int) -> Bool {
  @cells.count(cell => cell.lasts_to(last)) >= 2
}

// A cycle counts if it's normal in every cell compared.
pub spec fn counts(all: [Recipe], last: Int, number: Int) -> Bool {
  every recipe in all {
    every cell in recipe.cells {
      if recipe.takes_part(last) and cell.lasts_to(last) { cell.is_normal(number) }
    }
  }
}

pub spec fn cycles_that_count(all: [Recipe], last: Int) -> [Int] {
  range_list(1, last + 1).filter(number => counts(all, last, number))
}

// How many recipes are ranked, if this is the last cycle.
pub spec fn ranked_at(all: [Recipe], last: Int) -> Int {
  if cycles_that_count(all, last).size >= 2 {
    all.count(recipe => recipe.takes_part(last))
  } else {
    0
  }
}

// Whether the recipe has enough cells that aren't left out.
fn Recipe.is_compared(self, through: Int) -> Bool {
  claim result == @takes_part(through)

  @cells.count(cell => cell.covers(through)) >= min_cells
}

fn cells_compared(all: [Recipe], through: Int) -> List<read Cell> {
  claim result.is_empty() == not all.any(recipe => recipe.takes_part(through))
  claim every number: Int {
    result.all(cell => cell.is_normal(number)) == counts(all, through, number)
  }

  var compared = List<read Cell>()
  for at, recipe in all {
    invariant every number: Int {
      compared.all(cell => cell.is_normal(number)) == counts(all[..at], through, number)
    }

    if not recipe.is_compared(through) { continue }
    spec before = compared
    for place, cell in recipe.cells {
      invariant identical(
        compared,
        before + recipe.cells[..place].filter(done => done.lasts_to(through)),
      )

      if cell.covers(through) { compared.push(cell) }
    }
  }

  compared
}

// The numbers of the cycles up to the last, by which of the cells compared they're normal in.
pub data Overlap {
  common: List<Size> = [],   // in all of them
  partial: List<Size> = [],  // in some, but not all
}

// Efficiency climbs as a cell ages, so a cell would gain by missing an early cycle that others
// kept. A cycle therefore counts only if it's normal in every cell compared. Returns none if
// there are no cells to compare.
fn overlap_of(all: [Recipe], through: Int) -> Overlap? {
  claim (result is not none) == all.any(recipe => recipe.takes_part(through))
  claim if result is some(found) { found.common == cycles_that_count(all, through) }
  claim if result is some(found) {
    is_rising(found.common) and every number in found.common { counts(all, through, number) }
  }

  compared = cells_compared(all, through)
  if compared.is_empty() { return none }

  var overlap = Overlap {}
  for number in 1..through + 1 {
    if compared.all(cell => cell.normal_cycle(number) is not none) {
      overlap.common.push(number)
    } else if compared.any(cell => cell.normal_cycle(number) is not none) {
      overlap.partial.push(number)
    }
  }

  overlap
}

pub fn Overlap.is_enough(self) -> Bool { @common.size >= cells.min_cycles }

// Returns the figures of each recipe that's compared, over the cycles that count.
fn measure(all: [Recipe], through: Int, common: [Size], accuracy: Accuracy) -> List<Figures> {
  require common.size >= cells.min_cycles
  proved require is_rising(common) and every number in common { counts(all, through, number) }
  spec compared = all.filter(recipe => recipe.takes_part(through))
  claim result.size == compared.size
  claim every at, figures in result { figures.are_of(compared[at], through, common, accuracy) }
  claim every figures in result {
    every cycles in figures.cycles_by_cell { cycles == common }
  }

  var measured = List<Figures>()
  for at, recipe in all {
    spec so_far = all[..at].filter(done => done.takes_part(through))

    invariant measured.size == so_far.size
    invariant every place, figures in measured {
      figures.are_of(so_far[place], through, common, accuracy)
    }

    if recipe.is_compared(through) { measured.push(recipe.figures(through, common, accuracy)) }
  }

  measured
}

pub data Comparison {
  window: Window?,    // none if no recipe has enough cells to set one
  overlap: Overlap?,  // none if there are no cells to compare
  standings: List<Standing>,
  left_out: List<(Text, Exclusion)>,  // cells
  unranked: List<Text>,               // recipes that have too few cells left
}

pub fn compare(all: [Recipe], through: Int?, accuracy: Accuracy) -> Comparison {
  // Every cell in a ranking is judged over the same cycle numbers.
  claim every a in result.standings {
    every b in result.standings {
      every ours in a.figures.cycles_by_cell {
        every theirs in b.figures.cycles_by_cell { ours == theirs }
      }
    }
  }

  claim if through is some(last) {
    result.window?.through == last
  } else {
    is_default(all, result.window)
  }

  // A cycle counts exactly when it's normal in every cell compared.
  claim if result.window is some(window) {
    (result.overlap is not none) == all.any(recipe => recipe.takes_part(window.through))
      and if result.overlap is some(found) {
        found.common == cycles_that_count(all, window.through)
      } else {
        true
      }
  }

  // Each recipe's figures come from just those cycles, in just the cells compared.
  claim every standing in result.standings {
    result.window is some(window) and any recipe in all {
      recipe.takes_part(window.through)
        and standing.figures.are_of(
          recipe,
          window.through,
          cycles_that_count(all, window.through),
          accuracy,
        )
    }
  }

  // If two cycles count, every recipe that's compared is ranked. Otherwise none is.
  claim result.standings.size
    == if result.window is some(window) { ranked_at(all, window.through) } else { 0 }
  claim if result.window is some(window) and not result.standings.is_empty() {
    every recipe in all {
      if recipe.takes_part(window.through) {
        any standing in result.standings {
          standing.figures.are_of(
            recipe,
            window.through,
            cycles_that_count(all, window.through),
            accuracy,
          )
        }
      }
    }
  }

  // Recipes that differ by no more than their uncertainty are tied.
  claim every a in result.standings {
    every b in result.standings {
      if a.rank < b.rank { a.figures.is_surely_above(b.figures) }
    }
  }

  window = if through is some(last) {
    Window { through: last, shortest: none }
  } else {
    common_window(all)
  }

  overlap = if window is some(chosen) { overlap_of(all, chosen.through) } else { none }
  var standings = List<Standing>()
  if window is some(chosen) and overlap is some(found) and found.is_enough() {
    standings = standings_of(measure(all, chosen.through, found.common, accuracy))
  }

  (left_out, unranked) = exclusions(all, window?.through)
  Comparison { window, overlap, standings, left_out, unranked }
}

// Of the recipes that are over 100% efficient by more than their uncertainty, the first by name.
pub fn Comparison.first_over_100(self) -> Text? {
  claim (result is not none) == any standing in @standings { standing.figures.is_surely_over_100() }
  claim if result is some(name) {
    any standing in @standings {
      standing.figures.is_surely_over_100() and standing.figures.name == name
    }
  }

  var names = List<Text>()
  for standing in @standings {
    if standing.figures.range().low > 1.0 { names.push(standing.figures.name) }
  }

  names.min()
}

// Returns the cells that are left out, and the recipes that then have too few.
fn exclusions(all: [Recipe], through: Int?) -> (List<(Text, Exclusion)>, List<Text>) {
  var left_out = List<(Text, Exclusion)>(), unranked = List<Text>()
  for recipe in all {
    own = recipe.cells.filter_map(cell => (cell.name, try cell.exclusion(through)))
    if recipe.cells.size - own.size < min_cells { unranked.push(recipe.name) }
    left_out.extend(own)
  }

  (left_out, unranked)
}
