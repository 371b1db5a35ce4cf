// Turns the digits of many rows into their readings, eight rows side by side in vector lanes.
//
// Each row is a record of 64 bytes, whose layout is the same however the row was written:
//
//     0..16    16..32    32..48    48..52  52..56   56..60   60..64
//     time     current   voltage   their exponents, in that order    unused
//
// A reading's 16 bytes are its digits, from 0 to 9, with leading zeros and no point. An exponent is
// its sign's distance from '+', and then three digits.
import masks
import cpu/simd512
import ./samples { Samples, is_reading }

pub const record_bytes = 64
pub const max_digits = 16
pub const max_exponent_digits = 3

// Few enough that a batch stays in the fastest cache.
pub const batch_rows = 256

const lanes = 8

// What an exponent's four bytes come to, as a number, if it's E-000.
const minus_zero = 1000 * ('-' - '+')

// Up to these, a power of ten and an integer are exact as floats, so their quotient is rounded
// once.
const max_exact_places = 22
const max_exact_integer: u64 = 1 << 53

pub fn digits_end(reading: Int) -> Int { max_digits * (reading + 1) }
pub fn exponent_start(reading: Int) -> Int { 3 * max_digits + 4 * reading }

// What the digits don't say. Each reading has 16 bits, for its sign and the digits after its point.
pub type Form = u64

const negative = 32

pub fn form_of(reading: Int, places: Int, is_negative: Bool) -> Form {
  require 0 <= reading < 3, 0 <= places <= max_digits

  u64(places + if is_negative { negative } else { 0 }) << (16 * reading)
}

pub type RowCount = Int where 0 <= it <= batch_rows

pub data Batch {
  records: [u8; batch_rows * record_bytes] = [0; batch_rows * record_bytes],
  forms: [Form; batch_rows] = [0; batch_rows],
  rows: RowCount = 0,
}

// Appends the rows, with exactly the readings that `to_float` gives. It returns
// false, and appends nothing, if one of them isn't a reading.
pub fn Batch.add_to(self, edit out: Samples) -> Bool {
  var columns = [[0.0; batch_rows]; 3]
  var doubts = @convert(edit columns)
  while doubts != 0 {
    first = lanes * masks.first_set_bit(doubts)
    doubts = masks.clear_first_set_bit(doubts)
    for row in first..min(first + lanes, @rows) {
      for reading in 0..3 {
        columns[reading][row] = @plain_reading(row, reading) else return false
      }
    }
  }

  out.extend(columns[0][..@rows], columns[1][..@rows], columns[2][..@rows])
  true
}

// The slow way, for any digits and any exponent.
fn Batch.plain_reading(self, row: Size, reading: Size) -> F64? {
  record = @records.chunk(row, record_bytes)
  end = digits_end(reading)
  integer =
    eight_digits(record.load_le64(end - 16)) * 100_000_000 + eight_digits(record.load_le64(end - 8))
  exponent = match eight_digits(u64(record.load_le32(exponent_start(reading))) << 32) {
    number if number < 1000 => number
    number if number >= minus_zero => minus_zero - number
    else => return none  // A comma lies between '+' and '-'.
  }

  form = Int(u16.wrap(@forms[row] >> (16 * reading)))
  magnitude = F64.from_decimal(integer, exponent - form % negative)
  if not is_reading(magnitude) { return none }
  if form >= negative { -magnitude } else { magnitude }
}

// Joins neighboring digits into twos, then fours, and then all eight.
inline fn eight_digits(word: u64) -> Int {
  twos = ((word *% 10) +% (word >> 8)) & 0x00ff_00ff_00ff_00ff
  fours = ((twos *% 100) +% (twos >> 16)) & 0x0000_ffff_0000_ffff
  Int((fours & 0xffff) * 10_000 + (fours >> 32))
}

// Returns a bit for each group of eight rows whose readings may be inexact or out of range.
simd fn Batch.convert(self, edit columns: [[F64; batch_rows]; 3]) -> u64 {
  simd512.enable()
  units = [1.0, 1e1, 1e2, 1e3, 1e4, 1e5, 1e6, 1e7]
  eights = [1.0, 1e8, 1e16, 0.0, -1.0, -1e8, -1e16, 0.0]
  var doubts: u64 = 0
  for group in 0..@rows.ceil_div(lanes) {
    first = group * lanes
    quarters = @quarters(first)

    // How many places each integer is shifted by. A shift to the left wraps, to a large number.
    var places = [u16(0); 32], scales = [u16(0); 32]
    for k in 0..32 {
      exponent = u16.wrap(quarters[3][k])
      form = u16.wrap(@forms[first + k / 4] >> (16 * (k % 4)))
      places[k] = (form & (negative - 1))
        +% if exponent >= minus_zero { exponent -% minus_zero } else { 0 -% exponent }
      scales[k] = places[k] | (form & negative)
    }

    var words = [u64(0); lanes]
    for k in 0..lanes {
      low = u32(scales[4 * k]) | (u32(scales[4 * k + 1]) << 16)
      high = u32(scales[4 * k + 2]) | (u32(scales[4 * k + 3]) << 16)
      words[k] = u64(low) | (u64(high) << 32)
    }

    var all_bits = [u64(0); lanes], largest = [0.0; lanes]
    for reading in 0..3 {
      var halves = [i32(0); 16], values = [0.0; lanes]
      for k in 0..16 {
        halves[k] = i32(quarters[reading][2 * k]) * 10_000 + i32(quarters[reading][2 * k + 1])
      }

      for k in 0..lanes {
        integer = u64(u32.wrap(halves[2 * k])) * 100_000_000 + u64(u32.wrap(halves[2 * k + 1]))
        scale = words[k] >> (16 * reading)
        values[k] = F64(Int(integer)) / (units[Int(scale & 7)] * eights[Int((scale >> 3) & 7)])
        all_bits[k] |= integer
        largest[k] = if values[k].abs() > largest[k] { values[k].abs() } else { largest[k] }
      }

      for k in 0..lanes { columns[reading][first + k] = values[k] }
    }

    var faults = masks.bitmask_x32(k => places[k] > max_exact_places)
    for k in 0..lanes {
      faults |= if (all_bits[k] >= max_exact_integer) | (not is_reading(largest[k])) {
        u32(1) << k
      } else {
        0
      }
    }

    doubts |= u64(faults != 0) << group
  }

  doubts
}

// Returns a vector for each quarter of a record. It has four numbers of four digits from each of
// eight rows.
inline fn Batch.quarters(self, first: Size) -> [[i16; 32]; 4] {
  require first + lanes <= batch_rows

  var pairs = [[i16(0); 32]; 4], quarters = [[i16(0); 32]; 4]
  for pair in 0..4 {
    (even, odd) = (@fours(first + 2 * pair), @fours(first + 2 * pair + 1))
    for k in 0..32 {
      at = k / 8 * 4 + k % 4
      pairs[pair][k] = narrowed(if k % 8 < 4 { even[at] } else { odd[at] })
    }
  }

  for quarter in 0..4 {
    for k in 0..32 { quarters[quarter][k] = pairs[k / 8][8 * quarter + k % 8] }
  }

  quarters
}

// Joins a record's digits into twos, and then fours.
inline fn Batch.fours(self, row: Size) -> [i32; 16] {
  require row < batch_rows

  var bytes = [u8(0); 64], weights = [i8(0); 64], twos = [i16(0); 32], fours = [i32(0); 16]
  for k in 0..64 { bytes[k] = @records[row * record_bytes + k] }

  // With literal weights, the next loop takes four instructions and not one.
  for k in 0..64 {
    weights[k] = if k % 2 == 0 { 10 } else { 1 }
  }

  for k in 0..32 {
    twos[k] = narrowed(
      i32(bytes[2 * k]) * i32(weights[2 * k]) + i32(bytes[2 * k + 1]) * i32(weights[2 * k + 1])
    )
  }

  for k in 0..16 { fours[k] = i32(twos[2 * k]) * 100 + i32(twos[2 * k + 1]) }
  fours
}

// No number of four digits is changed. The clamp is what the instructions that narrow do.
inline fn narrowed(number: i32) -> i16 { i16(number.clamp(-32_768, 32_767)) }
