// Chooses the last cycle to compare, when the user doesn't.
part of recipes

// The last cycle that's compared, and the cell whose end set it, unless the user did.
pub data Window { through: Int, shortest: Text? }

// A cell ends at its last normal cycle, if it and another of its recipe each have two.
pub spec fn Recipe.ends_at(self, last: Int) -> Bool {
  @cells.count(cell => cell.normal.size >= 2) >= 2 and any cell in @cells {
    cell.normal.size >= 2 and cell.normal[cell.normal.size - 1].cycle.number == last
  }
}

pub spec fn is_an_end(all: [Recipe], last: Int) -> Bool {
  any recipe in all { recipe.ends_at(last) }
}

// The default last cycle is the earliest end that lets the most recipes be ranked.
pub spec fn is_default(all: [Recipe], window: Window?) -> Bool {
  every other: Int {
    if is_an_end(all, other) {
      window is some(chosen)
        and is_an_end(all, chosen.through)
        and ranked_at(all, other) <= ranked_at(all, chosen.through)
        and (ranked_at(all, other) < ranked_at(all, chosen.through) or chosen.through <= other)
    }
  } and if window is some(chosen) { is_an_end(all, chosen.through) } else { true }
}

fn Recipe.ends(self) -> List<Window> {
  claim every last: Int {
    result.any(window => window.through == last) == @ends_at(last)
  }

  own = @cells.filter_map(cell => Window { through: try cell.reach(), shortest: cell.name })
  if own.size >= min_cells { own } else { [] }
}

fn ends_of(all: [Recipe]) -> List<Window> {
  claim every last: Int {
    result.any(window => window.through == last) == is_an_end(all, last)
  }

  var windows = List<Window>()
  for recipe in all { windows.extend(recipe.ends()) }

  windows
}

fn count_compared(all: [Recipe], through: Int) -> Size {
  claim result == all.count(recipe => recipe.takes_part(through))

  all.count(recipe => recipe.is_compared(through))
}

// A stop ranks every recipe that's compared there, or none.
fn ranks_any(all: [Recipe], through: Int) -> Bool {
  claim result == (ranked_at(all, through) > 0)

  overlap_of(all, through)?.is_enough() else false
}

// Efficiency climbs as a cell ages, so a recipe would gain just by being tested for longer. This
// stops where the shortest test does, among the recipes that have enough cells to be ranked. If a
// later stop would rank more recipes, because the cells share too few cycles by then, it takes that
// one.
fn common_window(all: [Recipe]) -> Window? {
  claim is_default(all, result)

  // Finding out whether a stop ranks any takes a pass over the cycles, so the most promising stops
  // are tried first, and each just once.
  var windows = ends_of(all)
  windows.sort_by(window => (-count_compared(all, window.through), window.through))
  for at, window in windows {
    invariant every done in windows[..at] { ranked_at(all, done.through) == 0 }

    if at > 0 and windows[at - 1].through == window.through { continue }
    if ranks_any(all, window.through) { return window }
  }

  windows.min_by(window => window.through)
}
