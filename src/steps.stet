// Splits samples into charging, resting and discharging steps.
//
// An interval belongs to the step of the sample that ends it, since testers log a step's last
// moment more reliably than its first.
import ./integrals { Flow }
import ./samples { Sample, Samples }

// A gap is where the log is silent for so long that nobody knows what the cell did.
pub type Kind = charge | rest | discharge | gap

pub data Thresholds {
  rest_current: F64,  // amperes, either way, up to which the cell is resting
  max_gap: F64,       // seconds between samples, above which they're a gap
} where rest_current >= 0.0

// The intervals from sample `first` to sample `last`, which are `start` and `end`.
pub data Step {
  kind: Kind,
  first: Size,
  last: Size,
  start: Sample,
  end: Sample,
  flow: Flow,
  // The tester switched to this step at some unlogged moment within this many seconds of `start`.
  switch_seconds: F64,
  first_current: F64,  // at the sample after `start`
}

pub fn Step.seconds(self) -> F64 { @end.time - @start.time }

// The steps of a log, or of a part of one.
pub type Timeline { pub readonly steps: List<Step> = [], pub readonly intervals: Size = 0 }
  // Every interval is in exactly one step: the steps run end to end, from the first to the last.
  claim every step in @steps { step.first < step.last }
  claim every i in 1..@steps.size { @steps[i - 1].last == @steps[i].first }
  claim if @steps.is_empty() {
    @intervals == 0
  } else {
    @steps[0].first == 0 and @steps[@steps.size - 1].last == @intervals
  }

pub fn Timeline.new() -> Timeline { Timeline {} }

// Empties the timeline, and keeps its memory.
pub fn Timeline.clear(edit self) {
  @steps.clear()
  @intervals = 0
}

// Adds the next intervals, whatever `step` numbers them from.
fn Timeline.push(edit self, step: Step) {
  require step.first < step.last
  claim @intervals == old @intervals + step.last - step.first

  first = @intervals
  @intervals += step.last - step.first
  if @steps.is_empty() or @steps[@steps.size - 1].kind != step.kind {
    @steps.push(Step { ..step, first, last: @intervals })
    return
  }

  edit open = @steps[@steps.size - 1]
  open.last = @intervals
  open.end = step.end
  open.flow.merge(step.flow)
}

// Adds a timeline whose first sample is this one's last.
pub fn Timeline.append(edit self, later: Timeline) {
  claim @intervals == old @intervals + later.intervals

  for at, step in later.steps {
    invariant @intervals == old @intervals + if at == 0 { 0 } else { later.steps[at - 1].last }

    @push(step)
  }
}

pub fn split(samples: Samples, thresholds: Thresholds) -> Timeline {
  claim result.intervals == max(samples.times.size - 1, 0)

  var timeline = Timeline {}, first: Size = 0
  while first + 1 < samples.count() {
    step = step_from(samples, first, thresholds)
    timeline.push(step)
    first = step.last
  }

  timeline
}

inline fn Thresholds.mode(self, current: F64) -> Kind {
  if current > @rest_current {
    :charge
  } else if current < -@rest_current {
    :discharge
  } else {
    :rest
  }
}

// Returns the least and the greatest current that have the same mode as this one.
fn Thresholds.range_around(self, current: F64) -> (F64, F64) {
  (rest, most) = (@rest_current, F64.infinity())
  least_active = rest.nextafter(most)
  match @mode(current) {
    :charge => (least_active, most)
    :discharge => (-most, -least_active)
    :rest | :gap => (-rest, rest)
  }
}

fn step_from(samples: Samples, first: Size, thresholds: Thresholds) -> Step {
  require first + 1 < samples.times.size
  claim result.first == first and first < result.last < samples.times.size

  start = samples.at(first)
  next = samples.at(first + 1)
  seconds = next.time - start.time
  kind = if seconds > thresholds.max_gap { Kind.gap } else { thresholds.mode(next.current) }
  var step = Step {
    kind,
    first,
    last: first + 1,
    start,
    end: next,
    flow: Flow.of(0.0, 0.0),
    switch_seconds: 0.0,
    first_current: next.current,
  }

  if kind == :gap { return step }

  step.last = end_of_run(samples.times, samples.currents, first + 1, thresholds)
  step.end = samples.at(step.last)
  if thresholds.mode(start.current) == kind {
    step.flow = integrals.integrate(samples, first, step.last)
  } else {
    // The current jumped. A trapezoid would mix in the last step's, and cancel charge with
    // discharge.
    step.switch_seconds = seconds
    step.flow = Flow.of(next.current * seconds, next.current * next.voltage * seconds)
    step.flow.merge(integrals.integrate(samples, first + 1, step.last))
  }

  step
}

// Returns the last sample that follows on from `from` in the same mode, with no gap.
simd fn end_of_run(times: [F64], currents: [F64], from: Size, thresholds: Thresholds) -> Size {
  require from < times.size, currents.size == times.size
  claim from <= result < times.size

  // The currents that have one mode are a range, so only a block's extremes need testing.
  (low, high) = thresholds.range_around(currents[from])
  var at = from
  while at + 32 < times.size {
    var least = [high; 8], most = [low; 8], longest = [0.0; 8]
    for row in 0..4 {
      for k in 0..8 {
        i = at + 8 * row + k
        (current, seconds) = (currents[i + 1], times[i + 1] - times[i])
        least[k] = if current < least[k] { current } else { least[k] }
        most[k] = if current > most[k] { current } else { most[k] }
        longest[k] = if seconds > longest[k] { seconds } else { longest[k] }
      }
    }

    var breaks: u8 = 0
    for k in 0..8 {
      is_break = (least[k] < low) | (most[k] > high) | (longest[k] > thresholds.max_gap)
      breaks |= if is_break { u8(1) << k } else { 0 }
    }

    if breaks != 0 { break }
    at += 32
  }

  while at + 1 < times.size and not breaks_after(times, currents, at, thresholds) { at += 1 }
  at
}

inline fn breaks_after(times: [F64], currents: [F64], at: Size, thresholds: Thresholds) -> Bool {
  require at + 1 < times.size, currents.size == times.size

  times[at + 1] - times[at] > thresholds.max_gap
    or thresholds.mode(currents[at]) != thresholds.mode(currents[at + 1])
}
