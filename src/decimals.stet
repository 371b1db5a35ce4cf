// Converts many short decimals, such as -0.00125, side by side in vector lanes.
//
// A cell's last 16 bytes are held in two little-endian words, so that its last digit is always the
// top byte of the second. All of the work is then the same for every cell, with no branches.
import ./units { Scale }

const window = 16
const batch = 64

const ones: u64 = 0x0101_0101_0101_0101
const all_bits: u64 = 0xffff_ffff_ffff_ffff

// Sets `out[i]` to the reading in `text[from..to]`, where `bounds(i)` is `(from, to)`. It's exactly
// what `Units.parse` gives, or else NaN, for a cell that's left to the caller: one that has
// anything but a minus sign, digits and a point, is over 16 bytes after its sign, has too many
// digits to scale exactly, or ends in the text's first 15. A byte has to follow each cell.
pub simd fn parse_all(text: [u8], edit out: [F64], scale: Scale, bounds: fn(Size) -> (Size, Size)) {
  ratio = Ratio.of(scale)
  var heads = [u64(0); batch], tails = [u64(0); batch], sizes = [u64(0); batch]
  var signs = [u64(0); batch], values = [0.0; batch]
  for first in 0..out.size by batch {
    count = min(batch, out.size - first)
    for k in 0..count {
      (from, to) = bounds(first + k)
      if to < window {
        sizes[k] = 0
        continue
      }

      signs[k] = u64(text[from] == '-')
      sizes[k] = u64.wrap(to - from) -% signs[k]
      heads[k] = text.load_le64(to - window)
      tails[k] = text.load_le64(to - 8)
    }

    for k in 0..batch {
      magnitude = parse_words(heads[k], tails[k], sizes[k], ratio)
      values[k] = if signs[k] != u64(scale.is_negated) { -magnitude } else { magnitude }
    }

    out[first..first + count].copy_from(values[..count])
  }
}

// A scale in floats. An integer that's below `limit` is rounded only once on its way through it.
data Ratio { factor: F64, divisor: F64, limit: F64 }

fn Ratio.of(scale: Scale) -> Ratio {
  odd_factor = scale.factor >> u64(scale.factor).trailing_zeros()
  Ratio {
    factor: F64(scale.factor),
    divisor: F64(Int(10).pow(scale.places)),
    limit: if scale.is_one() { F64.infinity() } else { F64((1 << 53) / odd_factor) },
  }
}

// Returns the scaled number in the last `size` bytes of the two words, or NaN.
inline fn parse_words(head_bytes: u64, tail_bytes: u64, size: u64, ratio: Ratio) -> F64 {
  // Digits become 0 to 9, and whatever precedes the cell becomes leading zeros.
  cell_bits = all_bits <<% Int((0 -% (size <<% 3)) & 63)
  head = (head_bytes ^ (ones * '0')) & if size > 8 { cell_bits } else { 0 }
  tail = (tail_bytes ^ (ones * '0')) & if size > 8 { all_bits } else { cell_bits }

  (head_point, tail_point) = (non_digits(head), non_digits(tail))
  point = head_point | tail_point
  is_number = (size <= window)
    & (size > if point != 0 { 1 } else { 0 })
    & ((point & (point -% 1)) == 0)
    & ((head_point & tail_point) == 0)
    & ((strays(head, head_point) | strays(tail, tail_point)) == 0)

  // The digits before the point move up by a byte, to take its place.
  tail_moving = if tail_point != 0 { (tail_point <<% 8) -% 1 } else { 0 }
  head_moving = if point != 0 { (head_point <<% 8) -% 1 } else { 0 }
  high = (head & ~head_moving) | ((head <<% 8) & head_moving)
  low = (tail & ~tail_moving) | (((tail <<% 8) | (head >> 56)) & tail_moving)

  // With a point there are at most 15 digits, so both sides are exact, and only the division
  // rounds. Without one, only the addition does. Scaling keeps both sides exact, since the divisor
  // is 1e21 at most.
  integer = eight_digits(high) * 1e8 + eight_digits(low)
  value = (integer * ratio.factor) / (place_value(point, head_point != 0) * ratio.divisor)
  if is_number & (integer < ratio.limit) { value } else { F64.nan() }
}

// Returns a word with 1 in each byte that's over 9.
inline fn non_digits(word: u64) -> u64 {
  ((((word & (ones * 0x7f)) +% (ones * 0x76)) | word) >> 7) & ones
}

// Returns 0 if each marked byte was a decimal point.
inline fn strays(word: u64, marks: u64) -> u64 {
  (word ^ (ones * u64('.' ^ '0'))) & ((marks <<% 8) -% marks)
}

// Joins neighboring digits into twos, then fours, and then all eight.
inline fn eight_digits(word: u64) -> F64 {
  twos = ((word *% 10) +% (word >> 8)) & 0x00ff_00ff_00ff_00ff
  fours = ((twos *% 100) +% (twos >> 16)) & 0x0000_ffff_0000_ffff
  F64(i32.wrap(((fours & 0xffff_ffff) *% 10_000) +% (fours >> 32)))
}

// Returns 10 to the number of bytes after the point, with a factor for each bit of that number.
inline fn place_value(point: u64, is_in_head: Bool) -> F64 {
  (if (point & 0x00ff_00ff_00ff_00ff) != 0 { 1e1 } else { 1.0 })
    * (if (point & 0x0000_ffff_0000_ffff) != 0 { 1e2 } else { 1.0 })
    * (if (point & 0x0000_0000_ffff_ffff) != 0 { 1e4 } else { 1.0 })
    * (if is_in_head { 1e8 } else { 1.0 })
}
