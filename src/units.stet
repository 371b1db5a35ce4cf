// Converts a tester's readings to seconds, amperes and volts.
//
// They convert as decimals, and are rounded once. In floats, 0.07 h would be over 252 s.

// The vector readers are known to be exact only for these.
pub type Factor = Int where it == 1 or it == 60 or it == 3600
pub type Places = Int where 0 <= it <= 6

pub table TimeUnit | symbol: Str | seconds: Factor {
  second           | "s"         | 1
  minute           | "min"       | 60
  hour             | "h"         | 3600
  clock            | "clock"     | 1
}

pub table CurrentUnit | symbol: Str | places: Places {
  ampere              | "A"         | 0
  milliampere         | "mA"        | 3
  microampere         | "uA"        | 6
}

pub table VoltageUnit | symbol: Str | places: Places {
  volt                | "V"         | 0
  millivolt           | "mV"        | 3
}

pub type Sign = positive | negative

// The records in digits.stet hold them in this order.
pub type Column = time_s | current_a | voltage_v

pub data Units {
  time: TimeUnit = :second,
  current: CurrentUnit = :ampere,
  voltage: VoltageUnit = :volt,
  charge: Sign = :positive,  // of a current that charges the cell
}

// A reading is the number that's written, times `factor`, over ten to the power of `places`.
pub data Scale { factor: Factor = 1, places: Places = 0, is_negated: Bool = false }

// Whether it changes nothing but a sign.
pub fn Scale.is_one(self) -> Bool { @factor == 1 and @places == 0 }

// Returns none for clock times, which aren't written as one number.
pub fn Units.scale(self, column: Column) -> Scale? {
  match column {
    :time_s if @time == :clock => none
    :time_s => Scale { factor: @time.seconds }
    :current_a => Scale { places: @current.places, is_negated: @charge == :negative }
    :voltage_v => Scale { places: @voltage.places }
  }
}

// Returns what `to_float` would, had the cell been written in seconds, amperes or volts. A zero's
// sign is turned like any other, since it's all that is left of a current that was cut short.
pub inline fn Units.parse(self, cell: [u8], column: Column) -> F64? {
  scale = @scale(column) else return parse_clock(cell)
  value = try if scale.is_one() { cell.to_float() } else { scale.multiplied(cell) }
  if scale.is_negated { -value } else { value }
}

fn Scale.multiplied(self, cell: [u8]) -> F64? {
  @parse_as_integer(cell) else @rewrite(cell)?.to_float()
}

const digits = ascii_set("0123456789")

// A faster way, which scales the first 17 digits or so as one integer. It returns none if the rest
// might change how that rounds, or if the cell is at all unusual.
fn Scale.parse_as_integer(self, cell: [u8]) -> F64? {
  (factor, tens, most) = match @factor {
    3600 => (36, 2, Int.max_value() / 360 - 1)
    60 => (6, 1, Int.max_value() / 60 - 1)
    else => (1, 0, Int.max_value() / 10 - 1)
  }

  start = Int(cell.first() is some('+' | '-'))
  var integer = 0, dropped = 0, point = -1, at = start
  while at < cell.size {
    byte = cell[at]
    if not byte.is_digit() {
      if byte != '.' or point >= 0 { break }
      point = at
    } else if integer < most {
      integer = 10 * integer + Int(byte - '0')
    } else {
      dropped += 1
    }

    at += 1
  }

  if at - start == Int(point >= 0) { return none }
  places = if point >= 0 { at - point - 1 } else { 0 }
  power = (try parse_exponent(cell[at..])) + dropped + tens - places - @places
  magnitude = F64.from_decimal(integer * factor, power)
  if magnitude == F64.infinity() { return none }
  if dropped > 0 and magnitude != F64.from_decimal((integer + 1) * factor, power) { return none }
  if cell[0] == '-' { -magnitude } else { magnitude }
}

// Reads what follows a number's digits, if that's nothing or a short exponent.
fn parse_exponent(rest: [u8]) -> Int? {
  if rest.is_empty() { return 0 }
  if rest[0] is 'e' | 'E' and rest.size <= "E+000".size { rest[1..].to_int() } else { none }
}

// Leading zeros, which leave room for what's carried or for the point to move.
const room = "000000"

// The plain way, which multiplies the digits and moves the point. What follows them is kept, for
// `to_float` to judge.
fn Scale.rewrite(self, cell: [u8]) -> List<u8>? {
  start = Int(cell.first() is some('+' | '-'))
  point = cell.skip(start, digits)
  rest = cell[point..].strip_prefix(".") else cell[point..]
  places = rest.skip(0, digits)
  if point == start and places == 0 { return none }

  var text = concat([cell[..start], room, cell[start..point], ".", rest])
  at = room.size + point
  if @factor > 1 {
    carry = multiply(edit text[at + 1..at + 1 + places], @factor, 0)
    _ = multiply(edit text[start..at], @factor, carry)
  }

  text[at - @places..at + 1].rotate_right(1)
  text
}

// Reads a time such as 125:03:07.5.
fn parse_clock(cell: [u8]) -> F64? {
  colon = cell.skip(0, digits)
  [':', _, _, ':', _, _, ..] = cell[colon..] else return none
  minutes = try cell[colon + 1..colon + 3].parse_digits(10)
  seconds = try cell[colon + 4..colon + 6].parse_digits(10)
  fraction = cell[colon + 6..]
  is_fraction = fraction is ['.', _, ..] and fraction.skip(1, digits) == fraction.size
  if colon == 0 or minutes >= 60 or seconds >= 60 { return none }
  if not fraction.is_empty() and not is_fraction { return none }

  var text = concat([room, cell[..colon], fraction])
  _ = multiply(edit text[..room.size + colon], 3600, 60 * minutes + seconds)
  text.to_float()
}

// Long multiplication: the digits become `number * factor + added`. Returns what doesn't fit.
fn multiply(edit number: [u8], factor: Factor, added: Int) -> Int {
  var carry = added
  for at in reverse 0..number.size {
    carry += Int(number[at] - '0') * factor
    number[at] = '0' + u8(carry % 10)
    carry /= 10
  }

  carry
}
