// Compares recipes by their replicate cells.
import ./balances { Accuracy }
import ./cells { Cell, Exclusion, Summary }
import ./ranking { Range }
import ./statistics

// One cell says nothing about how much cells differ.
pub const min_cells = 2

// Rounding parts cells that behaved alike, even on a perfect tester. This covers the rounding of
// times that count from 1970, in steps of two minutes, and is finer than the report prints.
const min_uncertainty = 1e-8

pub data Recipe { name: Text, cells: List<Cell> }

// Each figure is a mean over the recipe's cells, and each scatter is its 95% confidence interval.
pub data Figures {
  name: Text,
  cycles_by_cell: List<List<Size>>,  // the numbers of the cycles that each cell was judged over
  efficiency: F64,
  scatter: F64,
  tester_limit: F64,
  capacity: F64,
  fade: F64,
  fade_scatter: F64,
  first_efficiency: F64?,
  conditioning_loss: F64,
}

// Replicates shrink the scatter but not the tester's limit, since they may share a calibration.
pub fn Figures.uncertainty(self) -> F64 { max(@scatter + @tester_limit, min_uncertainty) }

pub fn Figures.range(self) -> Range {
  Range { low: @efficiency - @uncertainty(), high: @efficiency + @uncertainty() }
}

fn figures_of(name: Str, summaries: [Summary]) -> Figures {
  require summaries.size >= min_cells

  efficiencies = summaries.map(cell => cell.efficiency)
  fades = summaries.map(cell => cell.fade)
  firsts = summaries.filter_map(cell => cell.first_efficiency)
  Figures {
    name,
    cycles_by_cell: summaries.map(cell => cell.cycles),
    efficiency: statistics.mean(efficiencies),
    scatter: statistics.scatter(efficiencies),
    tester_limit: statistics.mean(summaries.map(cell => cell.efficiency_limit)),
    capacity: statistics.mean(summaries.map(cell => cell.capacity)),
    fade: statistics.mean(fades),
    fade_scatter: statistics.scatter(fades),
    first_efficiency: if firsts.is_empty() { none } else { statistics.mean(firsts) },
    conditioning_loss: statistics.mean(summaries.map(cell => cell.conditioning_loss)),
  }
}

pub data Standing { rank: Int, figures: Figures }

// Returns the recipes from the most efficient down.
fn standings_of(measured: [Figures]) -> List<Standing> {
  claim result.size == measured.size
  claim every standing in result {
    any figures in measured { identical(standing.figures, figures) }
  }

  claim every a in result {
    every b in result {
      if a.rank < b.rank {
        a.figures.efficiency - max(a.figures.scatter + a.figures.tester_limit, min_uncertainty)
          > b.figures.efficiency + max(b.figures.scatter + b.figures.tester_limit, min_uncertainty)
      }
    }
  }

  sorted = measured.sorted_by(figures => -figures.efficiency)
  ranks = ranking.ranks(sorted.map(figures => figures.range()))
  List.filled_by(sorted.size, at => Standing { rank: ranks[at], figures: sorted[at] })
}

// Whether the recipe has enough cells that aren't left out.
fn Recipe.is_compared(self, through: Int) -> Bool {
  @cells.count(cell => cell.covers(through)) >= min_cells
}

fn cells_compared(all: [Recipe], through: Int) -> List<read Cell> {
  var compared = List<read Cell>()
  for recipe in all {
    if not recipe.is_compared(through) { continue }
    for cell in recipe.cells {
      if cell.covers(through) { compared.push(cell) }
    }
  }

  compared
}

// The numbers of the cycles up to the last, by which of the cells compared they're normal in.
pub data Overlap {
  common: List<Size> = [],   // in all of them
  partial: List<Size> = [],  // in some, but not all
}

// Efficiency climbs as a cell ages, so a cell would gain by missing an early cycle that others
// kept. A cycle therefore counts only if it's normal in every cell compared. Returns none if
// there are no cells to compare.
fn overlap_of(all: [Recipe], through: Int) -> Overlap? {
  compared = cells_compared(all, through)
  if compared.is_empty() { return none }

  var overlap = Overlap {}
  for number in 1..=through {
    if compared.all(cell => cell.normal_cycle(number) is not none) {
      overlap.common.push(number)
    } else if compared.any(cell => cell.normal_cycle(number) is not none) {
      overlap.partial.push(number)
    }
  }

  overlap
}

pub fn Overlap.is_enough(self) -> Bool { @common.size >= cells.min_cycles }

// The last cycle that's compared, and the cell whose end set it, unless the user did.
pub data Window { through: Int, shortest: Text? }

// Efficiency climbs as a cell ages, so a recipe would gain just by being tested for longer. This
// stops where the shortest test does, among the recipes that have enough cells to be ranked. If a
// later stop would rank more recipes, because the cells share too few cycles by then, it takes that
// one.
fn common_window(all: [Recipe]) -> Window? {
  var windows = List<Window>()
  for recipe in all {
    own = recipe.cells.filter_map(cell => Window { through: try cell.reach(), shortest: cell.name })
    if own.size >= min_cells { windows.extend(own) }
  }

  // A stop ranks every recipe that's compared there, or none. Finding out which takes a pass over
  // the cycles, so the most promising stops are tried first, and each just once.
  windows.sort_by(
    window => (-all.count(recipe => recipe.is_compared(window.through)), window.through)
  )
  windows.dedup_by(window => window.through)
  windows.first_where(window => overlap_of(all, window.through)?.is_enough() else false)
    else windows.min_by(window => window.through)
}

pub data Comparison {
  window: Window?,    // none if no recipe has enough cells to set one
  overlap: Overlap?,  // none if there are no cells to compare
  standings: List<Standing>,
  left_out: List<(Text, Exclusion)>,  // cells
  unranked: List<Text>,               // recipes that have too few cells left
}

pub fn compare(all: [Recipe], through: Int?, accuracy: Accuracy) -> Comparison {
  // Every cell in a ranking is judged over the same cycle numbers.
  claim every a in result.standings {
    every b in result.standings {
      every ours in a.figures.cycles_by_cell {
        every theirs in b.figures.cycles_by_cell { ours == theirs }
      }
    }
  }

  window = if through is some(last) {
    Window { through: last, shortest: none }
  } else {
    common_window(all)
  }

  overlap = if window is some(chosen) { overlap_of(all, chosen.through) } else { none }
  var measured = List<Figures>(), left_out = List<(Text, Exclusion)>(), unranked = List<Text>()
  for recipe in all {
    invariant every figures in measured {
      every cycles in figures.cycles_by_cell { overlap is some(found) and cycles == found.common }
    }

    var kept = List<read Cell>()
    for cell in recipe.cells {
      match cell.exclusion(window?.through) {
        some(why) => left_out.push((cell.name, why))
        none => kept.push(cell)
      }
    }

    if kept.size < min_cells {
      unranked.push(recipe.name)
    } else if overlap is some(found) and found.is_enough() {
      measured.push(figures_of(recipe.name, kept.map(cell => cell.summary(found.common, accuracy))))
    }
  }

  Comparison { window, overlap, standings: standings_of(measured), left_out, unranked }
}
