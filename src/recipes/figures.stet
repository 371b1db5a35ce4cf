// Works out a recipe's figures from its cells'.
part of recipes

// Rounding parts cells that behaved alike, even on a perfect tester. This covers the rounding of
// times that count from 1970, in steps of two minutes, and is finer than the report prints.
const min_uncertainty = 1e-8

// Each figure is a mean over the recipe's cells, and each scatter is its 95% confidence interval.
pub data Figures {
  name: Text,
  cycles_by_cell: List<List<Size>>,  // the numbers of the cycles that each cell was judged over
  efficiency: F64,
  scatter: F64,
  tester_limit: F64,
  capacity: F64,
  fade: F64,
  fade_scatter: F64,
  fade_limit: F64,
  first_efficiency: F64?,
  conditioning_loss: F64?,
  summaries: ProofOnly<List<Summary>>,
}

// The figures that are ranked are the means of the cells' own.
pub spec fn Figures.are_means(self) -> Bool {
  opaque

  efficiencies = @summaries.map(cell => cell.efficiency)
  fades = @summaries.map(cell => cell.fade)
  @summaries.size >= 2
    and identical(@efficiency, statistics.mean(efficiencies))
    and identical(@scatter, statistics.scatter(efficiencies))
    and is_shared_limit(@tester_limit, @summaries.map(cell => cell.efficiency_limit))
    and identical(@capacity, statistics.mean(@summaries.map(cell => cell.capacity)))
    and identical(@fade, statistics.mean(fades))
    and identical(@fade_scatter, statistics.scatter(fades))
    and is_shared_limit(@fade_limit, @summaries.map(cell => cell.fade_limit))
}

// The figures come from each of the recipe's cells that lasts to the last cycle, over just the
// cycles that have these numbers.
pub spec fn Figures.are_of(
  self,
  recipe: Recipe,
  last: Int,
  numbers: [Int],
  accuracy: Accuracy,
) -> Bool {
  opaque

  compared = recipe.cells.filter(cell => cell.lasts_to(last))
  @name == recipe.name
    and @are_means()
    and @summaries.size == compared.size
    and every at, summary in @summaries {
      summary.is_from(compared[at].numbered(numbers), accuracy)
    }
}

// Replicates shrink the scatter but not the tester's limit, since they may share a calibration.
pub fn Figures.uncertainty(self) -> F64 {
  claim if 0.0 <= @scatter <= 1e50 and 0.0 <= @tester_limit <= 1e50 { result >= @tester_limit }

  max(@scatter + @tester_limit, min_uncertainty)
}

pub fn Figures.fade_uncertainty(self) -> F64 { @fade_scatter + @fade_limit }

pub fn Figures.range(self) -> Range {
  Range { low: @efficiency - @uncertainty(), high: @efficiency + @uncertainty() }
}

// The whole of its range is above the whole of the other's.
pub spec fn Figures.is_surely_above(self, other: Figures) -> Bool {
  @efficiency - max(@scatter + @tester_limit, 1e-8)
    > other.efficiency + max(other.scatter + other.tester_limit, 1e-8)
}

// It's over 100% efficient by more than its uncertainty.
pub spec fn Figures.is_surely_over_100(self) -> Bool {
  @efficiency - max(@scatter + @tester_limit, 1e-8) > 1.0
}

// The cells' errors may all go the same way, so their mean can be off by the mean of their limits.
// Rounding could put that below all of them.
fn shared_limit(limits: [F64]) -> F64 {
  require limits.size >= 1
  claim is_shared_limit(result, limits)

  var least = limits[0]
  for limit in limits {
    if limit < least { least = limit }
  }

  mean = statistics.mean(limits)
  if mean < least { least } else { mean }
}

// It's the mean or else a larger one of the limits, and is never below all of them.
pub spec fn is_shared_limit(shared: F64, limits: [F64]) -> Bool {
  opaque

  limits.size >= 1
    and (identical(shared, statistics.mean(limits))
      or (shared > statistics.mean(limits) and limits.has(shared)))
    and not limits.all(limit => shared < limit)
}

fn mean_if_any(values: [F64]) -> F64? {
  if values.is_empty() { none } else { statistics.mean(values) }
}

fn figures_of(name: Str, summaries: [Summary]) -> Figures {
  require summaries.size >= min_cells
  claim result.name == name and identical(result.summaries, summaries) and result.are_means()
  claim result.cycles_by_cell == summaries.map(cell => cell.cycles)

  // However many cells a recipe has, its tester's limit is never below that of its best one.
  claim any cell in summaries { not (result.tester_limit < cell.efficiency_limit) }

  efficiencies = summaries.map(cell => cell.efficiency)
  fades = summaries.map(cell => cell.fade)
  Figures {
    name,
    cycles_by_cell: summaries.map(cell => cell.cycles),
    efficiency: statistics.mean(efficiencies),
    scatter: statistics.scatter(efficiencies),
    tester_limit: shared_limit(summaries.map(cell => cell.efficiency_limit)),
    capacity: statistics.mean(summaries.map(cell => cell.capacity)),
    fade: statistics.mean(fades),
    fade_scatter: statistics.scatter(fades),
    fade_limit: shared_limit(summaries.map(cell => cell.fade_limit)),
    first_efficiency: mean_if_any(summaries.filter_map(cell => cell.first_efficiency)),
    conditioning_loss: mean_if_any(summaries.filter_map(cell => cell.conditioning_loss)),
    summaries: proof_only(summaries),
  }
}

fn Recipe.figures(self, through: Int, chosen: [Size], accuracy: Accuracy) -> Figures {
  require chosen.size >= cells.min_cycles
  proved require is_rising(chosen) and @can_be_judged(through, chosen)
  claim result.are_of(self, through, chosen, accuracy)
  claim every cycles in result.cycles_by_cell { cycles == chosen }

  var summaries = List<Summary>()
  for at, cell in @cells {
    spec compared = @cells[..at].filter(done => done.lasts_to(through))

    invariant summaries.size == compared.size
    invariant every place, summary in summaries {
      summary.is_from(compared[place].numbered(chosen), accuracy)
    }

    if cell.covers(through) { summaries.push(cell.summary(chosen, accuracy)) }
  }

  figures_of(@name, summaries)
}

spec fn Recipe.can_be_judged(self, last: Int, numbers: [Int]) -> Bool {
  every cell in @cells {
    if cell.lasts_to(last) {
      every number in numbers { cell.is_normal(number) }
    }
  }
}

spec fn is_rising(numbers: [Int]) -> Bool {
  every later in 0..numbers.size {
    every earlier in 0..later { numbers[earlier] < numbers[later] }
  }
}
