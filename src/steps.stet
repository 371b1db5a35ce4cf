// Splits samples into charging, resting and discharging steps.
//
// An interval belongs to the step of the sample that ends it, since testers log a step's last
// moment more reliably than its first.
import ./integrals { Flow }
import ./samples { Sample, Samples, are_apart, least_distance }

// A gap is where the log is silent for so long that nobody knows what the cell did.
pub type Kind = charge | rest | discharge | gap

pub data Thresholds {
  rest_current: F64,  // amperes, either way, up to which the cell is resting
  max_gap: F64,       // seconds between samples, above which they're a gap
} where rest_current >= 0.0

// The intervals from sample `first` to sample `last`, which are `start` and `end`.
pub data Step {
  kind: Kind,
  first: Size,
  last: Size,
  start: Sample,
  end: Sample,
  before_end: Sample,  // which is `start`, if there's just one interval
  flow: Flow,
  // The tester switched to this step at some unlogged moment within this many seconds of `start`.
  switch_seconds: F64,
  first_current: F64,  // at the sample after `start`
}

pub fn Step.seconds(self) -> F64 { @end.time - @start.time }

// The kind of the interval between two samples, in the words of README.md.
pub spec fn kind_between(before: Sample, after: Sample, thresholds: Thresholds) -> Kind {
  if are_apart(before.time, after.time, thresholds.max_gap) { return :gap }
  if after.current > thresholds.rest_current { return :charge }
  if after.current < -thresholds.rest_current { :discharge } else { :rest }
}

// A log's rows, however many they are, and the thresholds that they're split by.
pub spec data Recording { rows: List<Sample>, thresholds: Thresholds }

// The step starts and ends at its own rows, and each of its intervals is of its kind. It numbers
// the rows from `offset`.
pub spec fn Step.fits(self, log: Recording, offset: Int) -> Bool {
  (rows, first, last) = (log.rows, offset + @first, offset + @last)
  0 <= first < last < rows.size
    and identical(@start, rows[first])
    and identical(@end, rows[last])
    and identical(@before_end, rows[last - 1])
    and every at in first..last {
      kind_between(rows[at], rows[at + 1], log.thresholds) == @kind
    }
}

// The steps of a log, or of a part of one.
pub type Timeline { pub readonly steps: List<Step> = [], pub readonly intervals: Size = 0 }
  // Every interval is in exactly one step: the steps run end to end, from the first to the last.
  claim every step in @steps { step.first < step.last }
  claim every i in 1..@steps.size { @steps[i - 1].last == @steps[i].first }
  claim if @steps.is_empty() {
    @intervals == 0
  } else {
    @steps[0].first == 0 and @steps[@steps.size - 1].last == @intervals
  }
  // A step is never cut in two, which would look like a pause.
  claim every i in 1..@steps.size { @steps[i - 1].kind != @steps[i].kind }

pub spec fn Timeline.fits(self, log: Recording, offset: Int) -> Bool {
  every step in @steps { step.fits(log, offset) }
}

pub fn Timeline.new() -> Timeline { Timeline {} }

// Empties the timeline, and keeps its memory.
pub fn Timeline.clear(edit self) {
  @steps.clear()
  @intervals = 0
}

// Adds the next intervals, whatever `step` numbers them from.
fn Timeline.push(edit self, step: Step) {
  require step.first < step.last
  claim @intervals == old @intervals + step.last - step.first
  claim every log: Recording {
    if (old self).fits(log, 0) and step.fits(log, old @intervals - step.first) { @fits(log, 0) }
  }

  first = @intervals
  @intervals += step.last - step.first
  if @steps.is_empty() or @steps[@steps.size - 1].kind != step.kind {
    @steps.push(Step { ..step, first, last: @intervals })
    return
  }

  edit open = @steps[@steps.size - 1]
  open.last = @intervals
  open.end = step.end
  open.before_end = step.before_end
  open.flow.merge(step.flow)
}

// Adds a timeline whose first sample is this one's last.
pub fn Timeline.append(edit self, later: Timeline) {
  claim @intervals == old @intervals + later.intervals
  claim every log: Recording {
    if (old self).fits(log, 0) and later.fits(log, old @intervals) { @fits(log, 0) }
  }

  for at, step in later.steps {
    invariant @intervals == old @intervals + if at == 0 { 0 } else { later.steps[at - 1].last }

    @push(step)
  }
}

pub spec fn are_numbers(values: [F64]) -> Bool {
  every value in values { not value.is_nan() }
}

pub fn split(samples: Samples, thresholds: Thresholds) -> Timeline {
  claim result.intervals == max(samples.times.size - 1, 0)
  claim if are_numbers(samples.currents) {
    result.fits(Recording { rows: samples.rows(), thresholds }, 0)
  }

  // No outage is ever inside a charge, a discharge or a rest.
  claim every step in result.steps {
    every at in step.first..step.last {
      if are_apart(samples.times[at], samples.times[at + 1], thresholds.max_gap) {
        step.kind == :gap
      }
    }
  }

  var timeline = Timeline {}, first: Size = 0
  while first + 1 < samples.count() {
    invariant timeline.intervals == first

    invariant every done in timeline.steps {
      done.last <= first and every at in done.first..done.last {
        if are_apart(samples.times[at], samples.times[at + 1], thresholds.max_gap) {
          done.kind == :gap
        }
      }
    }

    step = step_from(samples, first, thresholds)
    timeline.push(step)
    first = step.last
  }

  timeline
}

inline fn Thresholds.mode(self, current: F64) -> Kind {
  if current > @rest_current {
    :charge
  } else if current < -@rest_current {
    :discharge
  } else {
    :rest
  }
}

// Returns the least and the greatest current that have the same mode as this one.
fn Thresholds.range_around(self, current: F64) -> (F64, F64) {
  claim not result.0.is_nan() and not result.1.is_nan()
  claim every other: F64 {
    if result.0 <= other <= result.1 { @mode(other) == @mode(current) }
  }

  (rest, most) = (@rest_current, F64.infinity())
  least_active = rest.nextafter(most)
  match @mode(current) {
    :charge => (least_active, most)
    :discharge => (-most, -least_active)
    :rest | :gap => (-rest, rest)
  }
}

fn step_from(samples: Samples, first: Size, thresholds: Thresholds) -> Step {
  require first + 1 < samples.times.size
  claim result.first == first and first < result.last < samples.times.size
  claim if are_numbers(samples.currents) {
    result.fits(Recording { rows: samples.rows(), thresholds }, 0)
  }

  claim every at in first..result.last {
    if are_apart(samples.times[at], samples.times[at + 1], thresholds.max_gap) {
      result.kind == :gap
    }
  }

  start = samples.at(first)
  next = samples.at(first + 1)
  seconds = next.time - start.time
  is_gap = least_distance(start.time, next.time) > thresholds.max_gap
  kind = if is_gap { Kind.gap } else { thresholds.mode(next.current) }
  var step = Step {
    kind,
    first,
    last: first + 1,
    start,
    end: next,
    before_end: start,
    flow: Flow.of(0.0, 0.0),
    switch_seconds: 0.0,
    first_current: next.current,
  }

  if kind == :gap { return step }

  step.last = end_of_run(samples.times, samples.currents, first + 1, thresholds)
  step.end = samples.at(step.last)
  step.before_end = samples.at(step.last - 1)
  if thresholds.mode(start.current) == kind {
    step.flow = integrals.integrate(samples, first, step.last)
  } else {
    // The tester switched. A trapezoid would mix in the last step's current, and cancel charge
    // with discharge.
    step.switch_seconds = seconds
    step.flow = Flow.of(next.current * seconds, next.current * next.voltage * seconds)
    step.flow.merge(integrals.integrate(samples, first + 1, step.last))
  }

  step
}

// Returns the last sample that follows on from `from` in the same mode, with no gap.
simd fn end_of_run(times: [F64], currents: [F64], from: Size, thresholds: Thresholds) -> Size {
  require from < times.size, currents.size == times.size
  claim from <= result < times.size
  claim every i in from..result { not are_apart(times[i], times[i + 1], thresholds.max_gap) }
  claim every i in from..result + 1 {
    if are_numbers(currents) {
      thresholds.mode(currents[i]) == thresholds.mode(currents[from])
    }
  }

  // The currents that have one mode are a range, so only a block's extremes need testing.
  (low, high) = thresholds.range_around(currents[from])
  var at = from
  while at + 32 < times.size {
    // So far there's no gap, and no change of mode.
    invariant is_run(times, currents, from, at, thresholds)

    var least = [high; 8], most = [low; 8], longest = [0.0; 8]
    for row in 0..4 {
      invariant every k in 0..8 {
        not least[k].is_nan() and not most[k].is_nan() and not longest[k].is_nan()
      }

      // Each interval so far is within the extremes of its own lane.
      invariant every done in at..at + 8 * row {
        is_within(
          times,
          currents,
          done,
          least[(done - at) % 8],
          most[(done - at) % 8],
          longest[(done - at) % 8],
        )
      }

      for k in 0..8 {
        i = at + 8 * row + k
        (current, seconds) = (currents[i + 1], least_distance(times[i], times[i + 1]))
        least[k] = if current < least[k] { current } else { least[k] }
        most[k] = if current > most[k] { current } else { most[k] }
        longest[k] = if seconds > longest[k] { seconds } else { longest[k] }
      }
    }

    var breaks: u8 = 0
    for k in 0..8 {
      invariant if breaks == 0 {
        every lane in 0..k {
          low <= least[lane] and most[lane] <= high and not (longest[lane] > thresholds.max_gap)
        }
      }

      is_break = (least[k] < low) | (most[k] > high) | (longest[k] > thresholds.max_gap)
      breaks |= if is_break { u8(1) << k } else { 0 }
    }

    if breaks != 0 { break }
    at += 32
  }

  while at + 1 < times.size and not breaks_after(times, currents, at, thresholds) { at += 1 }

  at
}

spec fn is_run(times: [F64], currents: [F64], from: Int, to: Int, thresholds: Thresholds) -> Bool {
  0 <= from <= to < times.size
    and currents.size == times.size
    and (every i in from..to { not are_apart(times[i], times[i + 1], thresholds.max_gap) })
    and every i in from..to + 1 {
      if are_numbers(currents) {
        thresholds.mode(currents[i]) == thresholds.mode(currents[from])
      }
    }
}

// The interval after sample `at` is no more extreme than these.
spec fn is_within(
  times: [F64],
  currents: [F64],
  at: Int,
  least: F64,
  most: F64,
  longest: F64,
) -> Bool {
  0 <= at < times.size - 1
    and currents.size == times.size
    and not (currents[at + 1] < least
      or currents[at + 1] > most
      or are_apart(times[at], times[at + 1], longest))
}

inline fn breaks_after(times: [F64], currents: [F64], at: Size, thresholds: Thresholds) -> Bool {
  require at + 1 < times.size, currents.size == times.size

  least_distance(times[at], times[at + 1]) > thresholds.max_gap
    or thresholds.mode(currents[at]) != thresholds.mode(currents[at + 1])
}
