// Integrates current and power over uneven intervals, without letting rounding errors pile up.
import ./samples { Samples, is_change_of_rate }

const lanes = 8

// A compensated sum: `error` collects what each addition to `rounded` lost.
pub type Sum { rounded: F64 = 0.0, error: F64 = 0.0 }

pub fn Sum.of(value: F64) -> Sum { Sum { rounded: value } }

pub fn Sum.value(self) -> F64 { @rounded + @error }

pub fn Sum.merge(edit self, other: Sum) {
  (rounded, lost) = two_sum(@rounded, other.rounded)
  @rounded = rounded
  @error += lost + other.error
}

// Returns a + b, and exactly what rounding it lost (Knuth's TwoSum). It has no branch, so it
// vectorizes. Simplifying the algebra would make the second result 0.
inline fn two_sum(a: F64, b: F64) -> (F64, F64) {
  sum = a + b
  b_part = sum - a
  (sum, (a - (sum - b_part)) + (b - b_part))
}

// What went into the cell, in coulombs and joules. Both are negative for a discharge.
pub data Flow {
  charge: Sum,
  energy: Sum,
  // the most that `charge` is off by, for not knowing when between samples its rate changed
  rate_change_error: F64 = 0.0,
}

pub fn Flow.of(charge: F64, energy: F64) -> Flow {
  Flow { charge: Sum.of(charge), energy: Sum.of(energy) }
}

pub fn Flow.merge(edit self, other: Flow) {
  @charge.merge(other.charge)
  @energy.merge(other.energy)
  @rate_change_error += other.rate_change_error
}

// Integrates from sample `first` to sample `last` by the trapezoid rule.
pub fn integrate(samples: Samples, first: Size, last: Size) -> Flow {
  require first <= last < samples.times.size

  end = last + 1
  sum_trapezoids(
    samples.times[first..end],
    samples.currents[first..end],
    samples.voltages[first..end],
  )
}

// Returns the charge and the energy of the interval from sample `at` to the next.
inline fn trapezoid(times: [F64], currents: [F64], voltages: [F64], at: Size) -> (F64, F64) {
  require at + 1 < times.size, currents.size == times.size, voltages.size == times.size

  half_width = 0.5 * (times[at + 1] - times[at])
  powers = currents[at] * voltages[at] + currents[at + 1] * voltages[at + 1]
  ((currents[at] + currents[at + 1]) * half_width, powers * half_width)
}

// The trapezoid puts a change of rate halfway through its interval, so this is how far off its
// charge is if the change came at either end.
inline fn rate_change_error(times: [F64], currents: [F64], at: Size) -> F64 {
  require at + 1 < times.size, currents.size == times.size

  (before, after) = (currents[at], currents[at + 1])
  coulombs = (after - before).abs() * (0.5 * (times[at + 1] - times[at]))
  if is_change_of_rate(before, after) { coulombs } else { 0.0 }
}

// Each lane keeps its own compensated sums, so that no addition waits for its neighbor.
simd fn sum_trapezoids(times: [F64], currents: [F64], voltages: [F64]) -> Flow {
  require currents.size == times.size, voltages.size == times.size

  var charges = [0.0; lanes], charge_errors = [0.0; lanes]
  var energies = [0.0; lanes], energy_errors = [0.0; lanes]
  var rate_change_errors = [0.0; lanes], at: Size = 0
  while at + lanes < times.size {
    for k in 0..lanes {
      (charge, energy) = trapezoid(times, currents, voltages, at + k)
      (charge_sum, charge_lost) = two_sum(charges[k], charge)
      (energy_sum, energy_lost) = two_sum(energies[k], energy)
      charges[k] = charge_sum
      energies[k] = energy_sum
      charge_errors[k] += charge_lost
      energy_errors[k] += energy_lost
      rate_change_errors[k] += rate_change_error(times, currents, at + k)
    }

    at += lanes
  }

  var flow = Flow.of(0.0, 0.0)
  for k in 0..lanes {
    flow.charge.merge(Sum { rounded: charges[k], error: charge_errors[k] })
    flow.energy.merge(Sum { rounded: energies[k], error: energy_errors[k] })
    flow.rate_change_error += rate_change_errors[k]
  }

  for rest in at..times.size - 1 {
    (charge, energy) = trapezoid(times, currents, voltages, rest)
    flow.merge(Flow.of(charge, energy))
    flow.rate_change_error += rate_change_error(times, currents, rest)
  }

  flow
}
