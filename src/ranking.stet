// Ranks measurements only where their uncertainties tell them apart.

// Where a true value may lie.
pub data Range { low: F64, high: F64 } where low <= high

pub fn Range.beats(self, other: Range) -> Bool { @low > other.high }

// A level divides the ranges if each is wholly below it, or wholly at or above it.
fn divides(level: F64, ranges: [Range]) -> Bool {
  ranges.all(range => range.high < level or level <= range.low)
}

// Returns each range's rank, where 1 is the best and no number is skipped.
//
// A can overlap B, and B overlap C, while A beats C. Any two ranks for those three would part a
// pair that's tied, so a new rank begins only below a level that divides all of the ranges.
pub fn ranks(ranges: [Range]) -> List<Int> {
  claim result.size == ranges.size

  // Ranges that overlap or touch are tied.
  claim every a in 0..ranges.size {
    every b in 0..ranges.size {
      if ranges[a].low <= ranges[b].high and ranges[b].low <= ranges[a].high {
        result[a] == result[b]
      }
    }
  }

  // Nothing is ranked above something that could really be as good.
  claim every a in 0..ranges.size {
    every b in 0..ranges.size {
      if result[a] < result[b] { ranges[a].low > ranges[b].high }
    }
  }

  // If nothing straddles a range's low end, it's ranked above all that it beats.
  claim every a in 0..ranges.size {
    every b in 0..ranges.size {
      if ranges[a].low > ranges[b].high
          and ranges.all(other => not (other.low < ranges[a].low <= other.high)) {
        result[a] < result[b]
      }
    }
  }

  var levels = List<F64>()
  for at, range in ranges {
    invariant every level in levels { divides(level, ranges) }
    invariant every done in ranges[..at] {
      if divides(done.low, ranges) { levels.has(done.low) }
    }

    if divides(range.low, ranges) and not levels.has(range.low) { levels.push(range.low) }
  }

  prove every a in 0..ranges.size {
    every b in 0..ranges.size {
      if ranges[a].low > ranges[b].high and divides(ranges[a].low, ranges) {
        levels.count(level => ranges[a].high < level)
          < levels.count(level => ranges[b].high < level)
      }
    }
  } by {
    more_levels_above(levels, ranges[a], ranges[b])
  }

  ranges.map(range => 1 + levels.count(level => range.high < level))
}

proof fn more_levels_above(levels: [F64], better: Range, worse: Range) {
  claim if better.low > worse.high {
    levels.count(level => better.high < level) + Int(levels.has(better.low))
      <= levels.count(level => worse.high < level)
  }

  if levels.size > 0 { more_levels_above(levels[..levels.size - 1], better, worse) }
}
