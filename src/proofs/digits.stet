// Why whatever is converted in lanes, and isn't in doubt, is within the range of a reading.
part of digits

spec fn is_row_in_range(times: [F64], currents: [F64], voltages: [F64], row: Int) -> Bool {
  0 <= row < min(times.size, min(currents.size, voltages.size))
    and times[row].abs() <= 1e15
    and currents[row].abs() <= 1e15
    and voltages[row].abs() <= 1e15
}

// Each of the first `count` rows holds readings, unless its group is in doubt.
spec fn are_settled(
  times: [F64],
  currents: [F64],
  voltages: [F64],
  count: Int,
  doubts: u64,
) -> Bool {
  every row in 0..count {
    has_bit(doubts, row / lanes) or is_row_in_range(times, currents, voltages, row)
  }
}

// Dividing any integer that's below the limit gives a reading.
spec fn Scales.are_safe(self) -> Bool {
  (@limit == 0 or @limit == small_integers or @limit == exact_integers)
    and (@limit == 0 or every position in 0..Column.all.size {
      every k in 0..lanes {
        is_safe(@divisors[position][k], @inverses[position][k], @limit)
      }
    })
}

// The inverse undoes the divisor, to within rounding, and brings an integer below the limit into
// range.
spec fn is_safe(divisor: F64, inverse: F64, limit: u64) -> Bool {
  1.0 <= divisor.abs() <= 1e20
    and 1e-21 <= inverse.abs() <= (if limit == small_integers { 1.0 } else { 0.1 })
    and (divisor * inverse - 1.0).abs() <= 1e-15
}

// The low five bits of a scale are its places.
spec fn is_scale(scale: u64, divisor: F64, inverse: F64) -> Bool {
  (scale & 31 > 20 or is_safe(divisor, inverse, small_integers))
    and (scale & 31 > 20 or scale & 31 == 0 or is_safe(divisor, inverse, exact_integers))
}

proof fn tables_are_safe(scale: u64, low: Int, high: Int) {
  require low == scale & 7, high == (scale >> 3) & 7
  claim is_scale(
    scale,
    low_powers[low] * high_powers[high],
    low_inverses[low] * high_inverses[high],
  ) by {
    prove scale & 31 == 8 * (high % 4) + low by bits
    cases low
    cases high
  }
}
