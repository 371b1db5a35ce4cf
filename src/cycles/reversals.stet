// Tells a moment's reversal of the current from a real charge or discharge.
import ../cycles { Protocol }
import ../samples { least_distance }
import ../steps { Kind, Step }
import ./definitions

// Searches a log's steps, passing over its reversals.
pub type StepFinder { pub readonly all: [Step], pub readonly protocol: Protocol, largest: F64 }
  claim definitions.is_largest(@all, @largest)

pub fn StepFinder.of(all: [Step], protocol: Protocol) -> StepFinder {
  StepFinder { all, protocol, largest: largest_step(all) }
}

// Returns the first step that counts as this kind at `from` or later, or the number of steps if
// there's none.
pub fn StepFinder.next(self, kind: Kind, from: Size) -> Size {
  require from <= @all.size
  claim from <= result <= @all.size
  claim result == @all.size or definitions.counts_as(@all, result, kind, @protocol)
  claim every at in from..result { not definitions.counts_as(@all, at, kind, @protocol) }

  for at in from..@all.size {
    if @all[at].kind == kind and not @is_reversal(at) { return at }
  }

  @all.size
}

fn StepFinder.is_reversal(self, at: Size) -> Bool {
  require at < @all.size
  claim result == definitions.is_reversal(@all, at, @protocol)
  claim if definitions.is_major(@all, at, @all[at].kind) { not result }

  step = @all[at]
  (cutoff, opposite) = match step.kind {
    :charge => (@protocol.upper, Kind.discharge)
    :discharge => (@protocol.lower, Kind.charge)
    :rest | :gap => return false
  }

  if least_distance(step.start.time, step.end.time) > @protocol.max_gap { return false }
  least_distance(cutoff, step.end.voltage) > @protocol.margin
    and 2.0 * step.flow.charge.value().abs() <= @largest
    and @all[..at].last_where(other => other.kind != :rest)?.kind == opposite
    and @all[at + 1..].first_where(other => other.kind != :rest)?.kind == opposite
}

// The most coulombs that a charge or a discharge moves.
fn largest_step(all: [Step]) -> F64 {
  claim definitions.is_largest(all, result)

  var largest = -F64.infinity()
  for at, step in all {
    invariant definitions.is_largest(all[..at], largest) and not largest.is_nan()

    moved = step.flow.charge.value().abs()
    if step.kind is :charge | :discharge and moved > largest { largest = moved }
  }

  largest
}
