// Turns the digits of many rows into their readings, eight rows side by side in vector lanes.
//
// Each row is a record of 64 bytes, whose layout is the same however the row was written:
//
//     0..16    16..32    32..48    48..52  52..56   56..60   60..64
//     time     current   voltage   their exponents, in that order    unused
//
// A reading's 16 bytes are its digits, from 0 to 9, with leading zeros and no point. An exponent is
// its sign's distance from '+', and then three digits.
part proofs/digits

import masks
import cpu/simd512
import ./samples { Samples, is_reading }
import ./units { Column, Factor }

pub const record_bytes = 64
pub const max_digits = 16
pub const max_exponent_digits = 3

// Few enough that a batch stays in the fastest cache.
pub const batch_rows = 128

// A batch has room for this many more rows, which can be written before they're known to be wanted.
pub const spare_rows = 3
const capacity = batch_rows + spare_rows

const lanes = 8

// What an exponent's four bytes come to, as a number, if it's E-000.
const minus_zero = 1000 * ('-' - '+')

// Up to these, `quotient` is exact.
const max_exact_places = 20
const exact_integers: u64 = 1 << 53

// Below this, even an integer that has no places is a reading.
const small_integers: u64 = 1 << 49

pub fn digits_end(column: Column) -> Int { max_digits * (Int(column) + 1) }
pub fn exponent_start(column: Column) -> Int { 3 * max_digits + 4 * Int(column) }

// What the digits don't say. Each reading has 16 bits, for its sign and the digits after its point,
// as they'd be in amperes or volts.
pub type Form = u64

const negative = 32

pub fn form_of(column: Column, places: Int, is_negative: Bool) -> Form {
  require 0 <= places < negative

  u64(places + if is_negative { negative } else { 0 }) << (16 * Int(column))
}

pub type RowCount = Int where 0 <= it <= batch_rows

// The records are in a list, which starts at a cache line as an array here wouldn't.
pub data Batch {
  records: List<u8> = List.filled(capacity * record_bytes, 0),
  forms: [Form; capacity] = [0; capacity],
  rows: RowCount = 0,
  time_factor: Factor = 1,  // the seconds in the log's unit of time
} where records.size == capacity * record_bytes

// Writes the rows into `out` from `at` on, with exactly the readings that `Units.parse` gives, and
// perhaps rubbish after them. It returns false if one of them isn't a reading.
pub fn Batch.write_to(self, edit out: Samples, at: Size) -> Bool {
  claim if (old out).are_in_range(at) {
    out.are_in_range(if result { at + @rows } else { at })
  }

  out.overwrite(at, at + batch_rows, (edit times, edit currents, edit voltages) => {
    var doubts = @convert(edit times, edit currents, edit voltages)
    while doubts != 0 {
      invariant are_settled(times, currents, voltages, @rows, doubts)

      first = lanes * masks.first_set_bit(doubts)
      doubts = masks.clear_first_set_bit(doubts)
      for row in first..min(first + lanes, @rows) {
        invariant every done in 0..@rows {
          row <= done < first + lanes
            or has_bit(doubts, done / lanes)
            or is_row_in_range(times, currents, voltages, done)
        }

        times[row] = @plain_reading(row, :time_s) else return false
        currents[row] = @plain_reading(row, :current_a) else return false
        voltages[row] = @plain_reading(row, :voltage_v) else return false
      }
    }

    true
  })
}

// The slow way, for any digits and any exponent.
fn Batch.plain_reading(self, row: Size, column: Column) -> F64? {
  claim if result is some(value) { value.abs() <= 1e15 }

  record = @records.chunk(row, record_bytes)
  end = digits_end(column)
  integer =
    eight_digits(record.load_le64(end - 16)) * 100_000_000 + eight_digits(record.load_le64(end - 8))
  exponent = match eight_digits(u64(record.load_le32(exponent_start(column))) << 32) {
    number if number < 1000 => number
    number if number >= minus_zero => minus_zero - number
    else => return none  // A comma lies between '+' and '-'.
  }

  form = Int(u16.wrap(@forms[row] >> (16 * Int(column))))
  power = exponent - form % negative

  // A ten goes into the power, or the product could overflow.
  magnitude = if column == :time_s and @time_factor != 1 {
    F64.from_decimal(integer * (@time_factor / 10), power + 1)
  } else {
    F64.from_decimal(integer, power)
  }

  if not is_reading(magnitude) { return none }
  if form >= negative { -magnitude } else { magnitude }
}

// Joins neighboring digits into twos, then fours, and then all eight.
inline fn eight_digits(word: u64) -> Int {
  twos = ((word *% 10) +% (word >> 8)) & 0x00ff_00ff_00ff_00ff
  fours = ((twos *% 100) +% (twos >> 16)) & 0x0000_ffff_0000_ffff
  Int((fours & 0xffff) * 10_000 + (fours >> 32))
}

// Returns a bit for each group of eight rows whose readings may be inexact or out of range.
simd fn Batch.convert(self, edit times: [F64], edit currents: [F64], edit voltages: [F64]) -> u64 {
  require times.size == batch_rows, currents.size == batch_rows, voltages.size == batch_rows
  claim are_settled(times, currents, voltages, @rows, result)

  simd512.enable()
  var doubts: u64 = 0, exponents = [i16(0); 32], forms = [u16(0); 32]
  var scales = Scales.of(exponents, forms)
  factor = F64(@time_factor)
  for group in 0..@rows.ceil_div(lanes) {
    invariant scales.are_safe() and are_settled(times, currents, voltages, group * lanes, doubts)

    first = group * lanes
    quarters = @quarters(first)

    // Most groups are scaled just as the one before was.
    var changes = [u16(0); 32]
    for k in 0..32 {
      form = u16.wrap(@forms[first + k / 4] >> (16 * (k % 4)))
      changes[k] = u16.wrap(quarters[3][k] ^ exponents[k]) | (form ^ forms[k])
      (exponents[k], forms[k]) = (quarters[3][k], form)
    }

    if masks.bitmask_x32(k => changes[k] != 0) != 0 { scales = Scales.of(exponents, forms) }

    var all_bits = [u64(0); lanes]
    for position, column in Column.all {
      invariant are_settled(times, currents, voltages, first, doubts)
      invariant every k in 0..lanes {
        if all_bits[k] < scales.limit {
          (position < 1 or times[first + k].abs() <= 1e15)
            and (position < 2 or currents[first + k].abs() <= 1e15)
            and (position < 3 or voltages[first + k].abs() <= 1e15)
        }
      }

      integers = join_fours(quarters[position])
      spec bits_before = all_bits
      (divisors, inverses) = (scales.divisors[position], scales.inverses[position])
      var values = [0.0; lanes]
      for k in 0..lanes {
        invariant every lane in 0..lanes { all_bits[lane] >= bits_before[lane] }
        invariant every lane in 0..k {
          if all_bits[lane] < scales.limit { values[lane].abs() <= 1e15 }
        }

        values[k] = quotient(F64(Int(integers[k])), divisors[k], inverses[k])
        all_bits[k] |= integers[k]
      }

      if column == :time_s and @time_factor != 1 {
        for k in 0..lanes {
          values[k] = scaled_quotient(F64(Int(integers[k])), factor, divisors[k], inverses[k])
          all_bits[k] |= if is_reading(values[k]) { 0 } else { exact_integers }
        }
      }

      edit readings = match column {
        :time_s => times
        :current_a => currents
        :voltage_v => voltages
      }

      for k in 0..lanes { readings[first + k] = values[k] }
    }

    var faults: u8 = 0
    for k in 0..lanes {
      invariant if faults == 0 {
        every lane in 0..k { all_bits[lane] < scales.limit }
      }

      faults |= if all_bits[k] >= scales.limit { u8(1) << k } else { 0 }
    }

    spec doubts_before = doubts
    doubts |= u64(faults != 0) << group
    prove every done in 0..64 {
      has_bit(doubts, done) == (has_bit(doubts_before, done) or (done == group and faults != 0))
    }
  }

  doubts
}

// What to divide eight rows' integers by, at each column's position in `Column.all`. That gives a
// reading, exactly, for any integer below `limit`, which is 0 or a power of two.
data Scales { divisors: [[F64; lanes]; 3], inverses: [[F64; lanes]; 3], limit: u64 }

// A scale's low three bits pick a factor from the first table, and its next three from the second.
const low_powers = [1.0, 1e1, 1e2, 1e3, 1e4, 1e5, 1e6, 1e7]
const high_powers = [1.0, 1e8, 1e16, 0.0, -1.0, -1e8, -1e16, 0.0]
const low_inverses = [1.0, 1e-1, 1e-2, 1e-3, 1e-4, 1e-5, 1e-6, 1e-7]
const high_inverses = [1.0, 1e-8, 1e-16, 0.0, -1.0, -1e-8, -1e-16, 0.0]

// Each row has four exponents and four forms, and the last of each is unused.
inline fn Scales.of(exponents: [i16; 32], forms: [u16; 32]) -> Scales {
  claim result.are_safe()

  // How many places each integer is shifted by. A shift to the left wraps, to a large number.
  var places = [u16(0); 32], scales = [u16(0); 32]
  for k in 0..32 {
    exponent = u16.wrap(exponents[k])
    places[k] = (forms[k] & (negative - 1))
      +% if exponent >= minus_zero { exponent -% minus_zero } else { 0 -% exponent }
    scales[k] = places[k] | (forms[k] & negative)
  }

  var halves = [u32(0); 16], words = [u64(0); lanes]
  for k in 0..16 {
    halves[k] = u32(scales[2 * k]) | (u32(scales[2 * k + 1]) << 16)
  }

  for k in 0..lanes {
    words[k] = u64(halves[2 * k]) | (u64(halves[2 * k + 1]) << 32)
  }

  prove every k in 0..32 {
    if places[k] <= max_exact_places { scales[k] & 31 == places[k] }
  }

  prove every k in 0..lanes {
    every position in 0..Column.all.size {
      (words[k] >> (16 * position)) & 31 == u64(scales[4 * k + position] & 31)
    }
  }

  var divisors = [[0.0; lanes]; 3], inverses = [[0.0; lanes]; 3]
  for position in 0..Column.all.size {
    invariant every done in 0..position {
      every lane in 0..lanes {
        is_scale(words[lane] >> (16 * done), divisors[done][lane], inverses[done][lane])
      }
    }

    for k in 0..lanes {
      invariant every done in 0..position + 1 {
        every lane in 0..(if done < position { lanes } else { k }) {
          is_scale(words[lane] >> (16 * done), divisors[done][lane], inverses[done][lane])
        }
      }

      scale = words[k] >> (16 * position)
      (low, high) = (Int(scale & 7), Int((scale >> 3) & 7))
      divisors[position][k] = low_powers[low] * high_powers[high]
      inverses[position][k] = low_inverses[low] * high_inverses[high]
      proof tables_are_safe(scale, low, high)
    }
  }

  is_inexact = masks.bitmask_x32(k => places[k] > max_exact_places) != 0
  has_whole_number = (masks.bitmask_x32(k => places[k] == 0) & 0x7777_7777) != 0
  limit = if is_inexact { 0 } else if has_whole_number { small_integers } else { exact_integers }

  prove if not has_whole_number {
    every k in 0..lanes {
      every position in 0..Column.all.size { places[4 * k + position] != 0 }
    }
  }

  Scales { divisors, inverses, limit }
}

// Returns `integer / divisor`, in a fraction of the time, if the divisor is 10^n or -10^n.
//
// The inverse is off by about 1e-15 of itself at most, as `is_safe` says, and so is the guess. The
// remainder is exact. So before its one rounding, the result is off by less than 2^-99 of itself.
// That could only change how it rounds if it's that near to a tie between two floats, and a test
// tries every quotient that's within 2^-96 of one.
inline fn quotient(integer: F64, divisor: F64, inverse: F64) -> F64 {
  claim if is_safe(divisor, inverse, small_integers) and 0.0 <= integer <= 5.7e14 {
    result.abs() <= 1e15
  }

  claim if is_safe(divisor, inverse, exact_integers) and 0.0 <= integer <= 9.1e15 {
    result.abs() <= 1e15
  }

  guess = integer * inverse
  remainder = (-guess).mul_add(divisor, integer)
  remainder.mul_add(inverse, guess)
}

// Returns `integer * factor / divisor` in the same way. What the product loses to rounding is added
// to the remainder, so the error has the same bound, and the same test covers it. A result that's
// exactly a tie is too large to be a reading.
inline fn scaled_quotient(integer: F64, factor: F64, divisor: F64, inverse: F64) -> F64 {
  product = integer * factor
  guess = product * inverse
  remainder = (-guess).mul_add(divisor, product) + integer.mul_add(factor, -product)
  remainder.mul_add(inverse, guess)
}

// Joins each row's four numbers of four digits into one integer.
inline fn join_fours(fours: [i16; 32]) -> [u64; lanes] {
  var halves = [i32(0); 16], integers = [u64(0); lanes]
  for k in 0..16 {
    halves[k] = i32(fours[2 * k]) * 10_000 + i32(fours[2 * k + 1])
  }

  for k in 0..lanes {
    integers[k] = u64(u32.wrap(halves[2 * k])) * 100_000_000 + u64(u32.wrap(halves[2 * k + 1]))
  }

  integers
}

// Returns a vector for each quarter of a record. It has four numbers of four digits from each of
// eight rows.
inline fn Batch.quarters(self, first: Size) -> [[i16; 32]; 4] {
  require first + lanes <= batch_rows

  var pairs = [[i16(0); 32]; 4], quarters = [[i16(0); 32]; 4]
  for pair in 0..4 {
    (even, odd) = (@twos(first + 2 * pair), @twos(first + 2 * pair + 1))

    // This order, and this clamp, are those of the instruction that packs two vectors into one.
    var both = [u8(0); 64]
    for k in 0..64 {
      at = k / 16 * 8 + k % 8
      both[k] = u8((if k % 16 < 8 { even[at] } else { odd[at] }).clamp(0, 255))
    }

    pairs[pair] = join_neighbors(both, 100)
  }

  for quarter in 0..4 {
    for k in 0..32 { quarters[quarter][k] = pairs[k / 8][8 * quarter + k % 8] }
  }

  quarters
}

inline fn Batch.twos(self, row: Size) -> [i16; 32] {
  require row < batch_rows

  var bytes = [u8(0); 64]
  for k in 0..64 { bytes[k] = @records[row * record_bytes + k] }
  join_neighbors(bytes, 10)
}

// This is one instruction, so long as it clamps and its weights aren't literals.
inline fn join_neighbors(digits: [u8; 64], base: i8) -> [i16; 32] {
  var weights = [i8(0); 64], joined = [i16(0); 32]
  for k in 0..64 {
    weights[k] = if k % 2 == 0 { base } else { 1 }
  }

  for k in 0..32 {
    (high, low) = (2 * k, 2 * k + 1)
    sum = i32(digits[high]) * i32(weights[high]) + i32(digits[low]) * i32(weights[low])
    joined[k] = i16(sum.clamp(-32_768, 32_767))
  }

  joined
}
