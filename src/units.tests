import big { Integer }
import random

test "readings convert as decimals" {
  expect Units { time: :hour }.parse("0.07", :time_s) == 252.0
  expect Units { time: :minute }.parse("-.41e1", :time_s) == -246.0
  expect Units { current: :milliampere }.parse("0.13", :current_a) == 0.00013
  expect Units { current: :microampere, charge: :negative }.parse("-130.", :current_a) == 0.00013
  expect Units { voltage: :millivolt }.parse("+42E2", :voltage_v) == 4.2
  expect Units { time: :hour }.parse("1e-99999999999999999999", :time_s) == 0.0
}

test "only a current's sign is turned, and a zero's is too" {
  units = Units { charge: :negative }
  expect Column.all.map(column => units.parse("2", column)) == [2.0, -2.0, 2.0]
  expect units.parse("0.0", :current_a)?.bits() == (-0.0).bits()
  expect units.parse("-0.0", :current_a)?.bits() == 0
}

pub fn any_digits(edit rng: random.Rng, size: Int) -> Text {
  List.filled_by(size, _ => "{rng.below(10)}").join("")
}

fn whole_number(text: Str) -> Integer { Integer.parse_decimal(text) else panic("these are digits") }

test "a number of any length is the float that's nearest to its exact value" (seed: u32) {
  (units, column, times, over) = each(
    (Units { time: :minute }, Column.time_s, 60, 1),
    (Units { time: :hour }, Column.time_s, 3600, 1),
    (Units { current: :milliampere }, Column.current_a, 1, 1000),
    (Units { current: :microampere }, Column.current_a, 1, 1_000_000),
    (Units { voltage: :millivolt }, Column.voltage_v, 1, 1000),
  )
  var rng = random.new(seed)
  written = any_digits(edit rng, 1 + rng.below(if rng.chance(0.8) { 20 } else { 60 }))
  (point, exponent) = (rng.below(written.size + 1), rng.below(30))
  divisor = Integer.from_int(10).pow(written.size - point + exponent).mul_int(over)
  expected = whole_number(written).mul_int(times).divide_to_float(divisor)
  cell = "{written[..point]}.{written[point..]}e-{exponent}"
  expect units.parse(cell, column) == expected
  expect units.scale(column)?.rewrite(cell)?.to_float() == expected
}

test "a digit far past the seventeenth may decide how a number rounds" {
  // In seconds, this is halfway between 2^53 + 4 and the next float.
  (tie, hours) = ("2501999792983.6102777", Units { time: :hour })
  expect hours.parse("{tie}77777777777", :time_s) == 9_007_199_254_740_996.0
  expect hours.parse("{tie}77777777778", :time_s) == 9_007_199_254_740_998.0
}

test "a number that's too large for a float, once it's converted, isn't one" {
  expect Units { time: :hour }.parse("1e308", :time_s) is none
  expect Units { current: :microampere }.parse("1e310", :current_a) == 1e304
}

test "a cell is a number in any unit just when it's one in seconds" {
  units = Units { time: :hour, current: :microampere }
  pieces: List<Str> = ["", "0", "19", ".", "-", "+", "e", "E-1", " ", ":", "x"]
  start = "{each(pieces)}{each(pieces)}"
  for third in pieces {
    for fourth in pieces {
      cell = "{start}{third}{fourth}"
      for column in Column.all {
        expect (cell, units.parse(cell, column) is none) == (cell, cell.to_float() is none)
      }
    }
  }
}

const clock = Units { time: :clock }

test "a clock time has any hours, and any fraction" (seed: u32) {
  expect clock.parse("125:03:07.5", :time_s) == 450_187.5
  var rng = random.new(seed)
  hours = any_digits(edit rng, 1 + rng.below(if rng.chance(0.8) { 4 } else { 30 }))
  (minutes, seconds) = (rng.below(60), rng.below(60))
  fraction = if rng.chance(0.3) { "" } else { ".{any_digits(edit rng, 1 + rng.below(25))}" }
  total = whole_number(hours).mul_int(60).add_int(minutes).mul_int(60).add_int(seconds)
  expect clock.parse("{hours}:{minutes.zero_pad(2)}:{seconds.zero_pad(2)}{fraction}", :time_s)
    == "{total}{fraction}".to_float()
}

test "nothing else is a clock time" {
  cell = each(
    "",
    "5",
    "1:00",
    ":00:00",
    "1:0:00",
    "1:00:0",
    "1:000:00",
    "1:00:000",
    "1:60:00",
    "1:00:60",
    "-1:00:00",
    "+1:00:00",
    "1:+1:00",
    "1:00:-1",
    "1.5:00:00",
    "1:00:00.",
    "1:00:00.5e1",
    "1:00:00e1",
    "1:00:00,5",
    "1:00:00.5.5",
    "1:00:00:00",
    "1: 1:00",
  )
  expect clock.parse(cell, :time_s) is none
}
