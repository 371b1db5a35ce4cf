// Compares recipes by their replicate cells.
import ./balances { Accuracy }
import ./cells { Cell, Exclusion, Summary }
import ./ranking { Range }
import ./statistics

// One cell says nothing about how much cells differ.
pub const min_cells = 2

// Rounding parts cells that behaved alike, even on a perfect tester. This covers the rounding of
// times that count from 1970, in steps of two minutes, and is finer than the report prints.
const min_uncertainty = 1e-8

pub data Recipe { name: Text, cells: List<Cell> }

// Each figure is a mean over the recipe's cells, and each scatter is its 95% confidence interval.
pub data Figures {
  name: Text,
  cycles_by_cell: List<List<Size>>,  // the numbers of the cycles that each cell was judged over
  efficiency: F64,
  scatter: F64,
  tester_limit: F64,
  capacity: F64,
  fade: F64,
  fade_scatter: F64,
  first_efficiency: F64?,
  conditioning_loss: F64,
  summaries: ProofOnly<List<Summary>>,
}

// The figures that are ranked are the means of the cells' own.
pub spec fn Figures.are_means(self) -> Bool {
  opaque

  efficiencies = @summaries.map(cell => cell.efficiency)
  fades = @summaries.map(cell => cell.fade)
  @summaries.size >= 2
    and identical(@efficiency, statistics.mean(efficiencies))
    and identical(@scatter, statistics.scatter(efficiencies))
    and is_shared_limit(@tester_limit, @summaries.map(cell => cell.efficiency_limit))
    and identical(@capacity, statistics.mean(@summaries.map(cell => cell.capacity)))
    and identical(@fade, statistics.mean(fades))
    and identical(@fade_scatter, statistics.scatter(fades))
}

// The figures come from each of the recipe's cells that lasts to the last cycle, over just the
// cycles that have these numbers.
pub spec fn Figures.are_of(
  self,
  recipe: Recipe,
  last: Int,
  numbers: [Int],
  accuracy: Accuracy,
) -> Bool {
  opaque

  compared = recipe.cells.filter(cell => cell.lasts_to(last))
  @name == recipe.name
    and @are_means()
    and @summaries.size == compared.size
    and every at, summary in @summaries {
      summary.is_from(compared[at].numbered(numbers), accuracy)
    }
}

// Replicates shrink the scatter but not the tester's limit, since they may share a calibration.
pub fn Figures.uncertainty(self) -> F64 {
  claim if 0.0 <= @scatter <= 1e50 and 0.0 <= @tester_limit <= 1e50 { result >= @tester_limit }

  max(@scatter + @tester_limit, min_uncertainty)
}

pub fn Figures.range(self) -> Range {
  Range { low: @efficiency - @uncertainty(), high: @efficiency + @uncertainty() }
}

// The cells' errors may all go the same way, so their mean can be off by the mean of their limits.
// Rounding could put that below all of them.
fn shared_limit(limits: [F64]) -> F64 {
  require limits.size >= 1
  claim is_shared_limit(result, limits)

  var least = limits[0]
  for limit in limits {
    if limit < least { least = limit }
  }

  mean = statistics.mean(limits)
  if mean < least { least } else { mean }
}

// It's the mean or else a larger one of the limits, and is never below all of them.
pub spec fn is_shared_limit(shared: F64, limits: [F64]) -> Bool {
  opaque

  limits.size >= 1
    and (identical(shared, statistics.mean(limits))
      or (shared > statistics.mean(limits) and limits.has(shared)))
    and not limits.all(limit => shared < limit)
}

fn figures_of(name: Str, summaries: [Summary]) -> Figures {
  require summaries.size >= min_cells
  claim result.name == name and identical(result.summaries, summaries) and result.are_means()
  claim result.cycles_by_cell == summaries.map(cell => cell.cycles)

  // However many cells a recipe has, its tester's limit is never below that of its best one.
  claim any cell in summaries { not (result.tester_limit < cell.efficiency_limit) }

  efficiencies = summaries.map(cell => cell.efficiency)
  fades = summaries.map(cell => cell.fade)
  firsts = summaries.filter_map(cell => cell.first_efficiency)
  Figures {
    name,
    cycles_by_cell: summaries.map(cell => cell.cycles),
    efficiency: statistics.mean(efficiencies),
    scatter: statistics.scatter(efficiencies),
    tester_limit: shared_limit(summaries.map(cell => cell.efficiency_limit)),
    capacity: statistics.mean(summaries.map(cell => cell.capacity)),
    fade: statistics.mean(fades),
    fade_scatter: statistics.scatter(fades),
    first_efficiency: if firsts.is_empty() { none } else { statistics.mean(firsts) },
    conditioning_loss: statistics.mean(summaries.map(cell => cell.conditioning_loss)),
    summaries: proof_only(summaries),
  }
}

fn Recipe.figures(self, through: Int, chosen: [Size], accuracy: Accuracy) -> Figures {
  require chosen.size >= cells.min_cycles
  proved require is_rising(chosen) and @can_be_judged(through, chosen)
  claim result.are_of(self, through, chosen, accuracy)
  claim every cycles in result.cycles_by_cell { cycles == chosen }

  var summaries = List<Summary>()
  for at, cell in @cells {
    spec compared = @cells[..at].filter(done => done.lasts_to(through))

    invariant summaries.size == compared.size
    invariant every place, summary in summaries {
      summary.is_from(compared[place].numbered(chosen), accuracy)
    }

    if cell.covers(through) { summaries.push(cell.summary(chosen, accuracy)) }
  }

  figures_of(@name, summaries)
}

spec fn Recipe.can_be_judged(self, last: Int, numbers: [Int]) -> Bool {
  every cell in @cells {
    if cell.lasts_to(last) {
      every number in numbers { cell.is_normal(number) }
    }
  }
}

spec fn is_rising(numbers: [Int]) -> Bool {
  every later in 0..numbers.size {
    every earlier in 0..later { numbers[earlier] < numbers[later] }
  }
}

// Returns the figures of each recipe that's compared, over the cycles that count.
fn measure(all: [Recipe], through: Int, common: [Size], accuracy: Accuracy) -> List<Figures> {
  require common.size >= cells.min_cycles
  proved require is_rising(common) and every number in common { counts(all, through, number) }
  spec compared = all.filter(recipe => recipe.takes_part(through))
  claim result.size == compared.size
  claim every at, figures in result { figures.are_of(compared[at], through, common, accuracy) }
  claim every figures in result {
    every cycles in figures.cycles_by_cell { cycles == common }
  }

  var measured = List<Figures>()
  for at, recipe in all {
    spec so_far = all[..at].filter(done => done.takes_part(through))

    invariant measured.size == so_far.size
    invariant every place, figures in measured {
      figures.are_of(so_far[place], through, common, accuracy)
    }

    if recipe.is_compared(through) { measured.push(recipe.figures(through, common, accuracy)) }
  }

  measured
}

pub data Standing { rank: Int, figures: Figures }

pub spec fn Figures.is_surely_above(self, other: Figures) -> Bool {
  @efficiency - max(@scatter + @tester_limit, 1e-8)
    > other.efficiency + max(other.scatter + other.tester_limit, 1e-8)
}

// Returns the recipes from the most efficient down.
fn standings_of(measured: [Figures]) -> List<Standing> {
  claim is_permutation(result.map(standing => standing.figures), measured)
  claim result.size == measured.size
  claim every standing in result {
    any figures in measured { identical(standing.figures, figures) }
  }

  claim every a in result {
    every b in result {
      if a.rank < b.rank { a.figures.is_surely_above(b.figures) }
    }
  }

  sorted = measured.sorted_by(figures => -figures.efficiency)
  ranks = ranking.ranks(sorted.map(figures => figures.range()))
  List.filled_by(sorted.size, at => Standing { rank: ranks[at], figures: sorted[at] })
}

// In the words of README.md, the cells compared are those that last to the last cycle, in recipes
// that have two or more of them.
pub spec fn Recipe.takes_part(self, last: Int) -> Bool {
  @cells.count(cell => cell.lasts_to(last)) >= 2
}

// A cycle counts if it's normal in every cell compared.
pub spec fn counts(all: [Recipe], last: Int, number: Int) -> Bool {
  every recipe in all {
    every cell in recipe.cells {
      if recipe.takes_part(last) and cell.lasts_to(last) { cell.is_normal(number) }
    }
  }
}

pub spec fn cycles_that_count(all: [Recipe], last: Int) -> [Int] {
  range_list(1, last + 1).filter(number => counts(all, last, number))
}

// How many recipes are ranked, if this is the last cycle.
pub spec fn ranked_at(all: [Recipe], last: Int) -> Int {
  if cycles_that_count(all, last).size >= 2 {
    all.count(recipe => recipe.takes_part(last))
  } else {
    0
  }
}

// Whether the recipe has enough cells that aren't left out.
fn Recipe.is_compared(self, through: Int) -> Bool {
  claim result == @takes_part(through)

  @cells.count(cell => cell.covers(through)) >= min_cells
}

fn cells_compared(all: [Recipe], through: Int) -> List<read Cell> {
  claim result.is_empty() == not all.any(recipe => recipe.takes_part(through))
  claim every number: Int {
    result.all(cell => cell.is_normal(number)) == counts(all, through, number)
  }

  var compared = List<read Cell>()
  for at, recipe in all {
    invariant every number: Int {
      compared.all(cell => cell.is_normal(number)) == counts(all[..at], through, number)
    }

    if not recipe.is_compared(through) { continue }
    spec before = compared
    for place, cell in recipe.cells {
      invariant identical(
        compared,
        before + recipe.cells[..place].filter(done => done.lasts_to(through)),
      )

      if cell.covers(through) { compared.push(cell) }
    }
  }

  compared
}

// The numbers of the cycles up to the last, by which of the cells compared they're normal in.
pub data Overlap {
  common: List<Size> = [],   // in all of them
  partial: List<Size> = [],  // in some, but not all
}

// Efficiency climbs as a cell ages, so a cell would gain by missing an early cycle that others
// kept. A cycle therefore counts only if it's normal in every cell compared. Returns none if
// there are no cells to compare.
fn overlap_of(all: [Recipe], through: Int) -> Overlap? {
  claim (result is not none) == all.any(recipe => recipe.takes_part(through))
  claim if result is some(found) { found.common == cycles_that_count(all, through) }
  claim if result is some(found) {
    is_rising(found.common) and every number in found.common { counts(all, through, number) }
  }

  compared = cells_compared(all, through)
  if compared.is_empty() { return none }

  var overlap = Overlap {}
  for number in 1..through + 1 {
    if compared.all(cell => cell.normal_cycle(number) is not none) {
      overlap.common.push(number)
    } else if compared.any(cell => cell.normal_cycle(number) is not none) {
      overlap.partial.push(number)
    }
  }

  overlap
}

pub fn Overlap.is_enough(self) -> Bool { @common.size >= cells.min_cycles }

// The last cycle that's compared, and the cell whose end set it, unless the user did.
pub data Window { through: Int, shortest: Text? }

// A cell ends at its last normal cycle, if it and another of its recipe each have two.
pub spec fn Recipe.ends_at(self, last: Int) -> Bool {
  @cells.count(cell => cell.normal.size >= 2) >= 2 and any cell in @cells {
    cell.normal.size >= 2 and cell.normal[cell.normal.size - 1].cycle.number == last
  }
}

pub spec fn is_an_end(all: [Recipe], last: Int) -> Bool {
  any recipe in all { recipe.ends_at(last) }
}

// The default last cycle is the earliest end that lets the most recipes be ranked.
pub spec fn is_default(all: [Recipe], window: Window?) -> Bool {
  every other: Int {
    if is_an_end(all, other) {
      window is some(chosen)
        and is_an_end(all, chosen.through)
        and ranked_at(all, other) <= ranked_at(all, chosen.through)
        and (ranked_at(all, other) < ranked_at(all, chosen.through) or chosen.through <= other)
    }
  } and if window is some(chosen) { is_an_end(all, chosen.through) } else { true }
}

fn Recipe.ends(self) -> List<Window> {
  claim every last: Int {
    result.any(window => window.through == last) == @ends_at(last)
  }

  own = @cells.filter_map(cell => Window { through: try cell.reach(), shortest: cell.name })
  if own.size >= min_cells { own } else { [] }
}

fn ends_of(all: [Recipe]) -> List<Window> {
  claim every last: Int {
    result.any(window => window.through == last) == is_an_end(all, last)
  }

  var windows = List<Window>()
  for recipe in all { windows.extend(recipe.ends()) }

  windows
}

fn count_compared(all: [Recipe], through: Int) -> Size {
  claim result == all.count(recipe => recipe.takes_part(through))

  all.count(recipe => recipe.is_compared(through))
}

// A stop ranks every recipe that's compared there, or none.
fn ranks_any(all: [Recipe], through: Int) -> Bool {
  claim result == (ranked_at(all, through) > 0)

  overlap_of(all, through)?.is_enough() else false
}

// Efficiency climbs as a cell ages, so a recipe would gain just by being tested for longer. This
// stops where the shortest test does, among the recipes that have enough cells to be ranked. If a
// later stop would rank more recipes, because the cells share too few cycles by then, it takes that
// one.
fn common_window(all: [Recipe]) -> Window? {
  claim is_default(all, result)

  // Finding out whether a stop ranks any takes a pass over the cycles, so the most promising stops
  // are tried first, and each just once.
  var windows = ends_of(all)
  windows.sort_by(window => (-count_compared(all, window.through), window.through))
  for at, window in windows {
    invariant every done in windows[..at] { ranked_at(all, done.through) == 0 }

    if at > 0 and windows[at - 1].through == window.through { continue }
    if ranks_any(all, window.through) { return window }
  }

  windows.min_by(window => window.through)
}

pub data Comparison {
  window: Window?,    // none if no recipe has enough cells to set one
  overlap: Overlap?,  // none if there are no cells to compare
  standings: List<Standing>,
  left_out: List<(Text, Exclusion)>,  // cells
  unranked: List<Text>,               // recipes that have too few cells left
}

pub fn compare(all: [Recipe], through: Int?, accuracy: Accuracy) -> Comparison {
  // Every cell in a ranking is judged over the same cycle numbers.
  claim every a in result.standings {
    every b in result.standings {
      every ours in a.figures.cycles_by_cell {
        every theirs in b.figures.cycles_by_cell { ours == theirs }
      }
    }
  }

  claim if through is some(last) {
    result.window?.through == last
  } else {
    is_default(all, result.window)
  }

  // A cycle counts exactly when it's normal in every cell compared.
  claim if result.window is some(window) {
    (result.overlap is not none) == all.any(recipe => recipe.takes_part(window.through))
      and if result.overlap is some(found) {
        found.common == cycles_that_count(all, window.through)
      } else {
        true
      }
  }

  // Each recipe's figures come from just those cycles, in just the cells compared.
  claim every standing in result.standings {
    result.window is some(window) and any recipe in all {
      recipe.takes_part(window.through)
        and standing.figures.are_of(
          recipe,
          window.through,
          cycles_that_count(all, window.through),
          accuracy,
        )
    }
  }

  // If two cycles count, every recipe that's compared is ranked. Otherwise none is.
  claim result.standings.size
    == if result.window is some(window) { ranked_at(all, window.through) } else { 0 }
  claim if result.window is some(window) and not result.standings.is_empty() {
    every recipe in all {
      if recipe.takes_part(window.through) {
        any standing in result.standings {
          standing.figures.are_of(
            recipe,
            window.through,
            cycles_that_count(all, window.through),
            accuracy,
          )
        }
      }
    }
  }

  // Recipes that differ by no more than their uncertainty are tied.
  claim every a in result.standings {
    every b in result.standings {
      if a.rank < b.rank { a.figures.is_surely_above(b.figures) }
    }
  }

  window = if through is some(last) {
    Window { through: last, shortest: none }
  } else {
    common_window(all)
  }

  overlap = if window is some(chosen) { overlap_of(all, chosen.through) } else { none }
  var standings = List<Standing>()
  if window is some(chosen) and overlap is some(found) and found.is_enough() {
    standings = standings_of(measure(all, chosen.through, found.common, accuracy))
  }

  (left_out, unranked) = exclusions(all, window?.through)
  Comparison { window, overlap, standings, left_out, unranked }
}

// Returns the cells that are left out, and the recipes that then have too few.
fn exclusions(all: [Recipe], through: Int?) -> (List<(Text, Exclusion)>, List<Text>) {
  var left_out = List<(Text, Exclusion)>(), unranked = List<Text>()
  for recipe in all {
    own = recipe.cells.filter_map(cell => (cell.name, try cell.exclusion(through)))
    if recipe.cells.size - own.size < min_cells { unranked.push(recipe.name) }
    left_out.extend(own)
  }

  (left_out, unranked)
}
