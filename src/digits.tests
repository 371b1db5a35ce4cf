import random
import ./units { TimeUnit, Units, any_digits }

// A number, and how it's written.
data Written { is_negative: Bool = false, digits: Text, places: Int = 0, exponent: Text = "+0" }

fn Written.value(self) -> F64? { @text().to_float() }

fn Written.text(self) -> Text {
  point = @digits.size - @places
  sign = if @is_negative { "-" } else { "" }
  "{sign}{@digits[..point]}.{@digits[point..]}e{@exponent}"
}

fn Batch.write(edit self, row: Size, column: Column, number: Written) {
  edit record = @records.chunk(row, record_bytes)
  for at, digit in number.digits.bytes {
    record[digits_end(column) - number.digits.size + at] = digit - '0'
  }

  start = exponent_start(column)
  record[start] = number.exponent[0] - '+'
  for at in 1..number.exponent.size {
    record[start + 4 - number.exponent.size + at] = number.exponent[at] - '0'
  }

  @rows = row + 1
  @forms[row] |= form_of(column, number.places, number.is_negative)
}

// The numbers fill rows of three.
fn expect_as_to_float(numbers: [Written]) {
  var batch = Batch {}, found = Samples.of([])
  for at, number in numbers { batch.write(at / 3, Column.all[at % 3], number) }
  are_readings = numbers.all(number => is_reading(number.value() else F64.nan()))
  expect batch.write_to(edit found, 0) == are_readings
  if not are_readings { return }
  for at in 0..numbers.size {
    sample = found.at(at / 3)
    value = [sample.time, sample.current, sample.voltage][at % 3]
    expect (numbers[at], value.bits()) == (numbers[at], numbers[at].value()?.bits() else 1)
  }
}

fn are_converted_in_lanes(numbers: [Written]) -> Bool {
  var batch = Batch {}, found = Samples.of([])
  for at, number in numbers { batch.write(at / 3, Column.all[at % 3], number) }
  found.overwrite(0, batch_rows, (edit times, edit currents, edit voltages) => {
    batch.convert(edit times, edit currents, edit voltages) == 0
  })
}

test "usual numbers are converted in lanes, to what to_float gives" (seed: u32, rows: u8) {
  var rng = random.new(seed)
  numbers = List.filled_by(3 * (Int(rows) % batch_rows + 1), _ => {
    size = 1 + rng.below(14)
    places = rng.below(size + 1)
    exponent = places - rng.below(max_exact_places + 1)
    Written {
      is_negative: rng.chance(0.5),
      digits: any_digits(edit rng, size),
      places,
      exponent: if exponent > 0 { "+{exponent}" } else { "-{-exponent}" },
    }
  })

  expect_as_to_float(numbers)
  expect are_converted_in_lanes(numbers)
}

// An integer is as near to a tie as any can be, if doubling it enough times leaves it 1 away from a
// multiple of 5^places.
test "the quotients that are nearest to a tie round as to_float does" {
  places = each(1..=max_exact_places)
  modulus = Int(5).pow(places)
  var numbers = List<Written>(), residue = 1
  for _ in 0..batch_rows / 2 {
    residue = (residue + residue % 2 * modulus) / 2
    for bits in 51..=53 {
      multiple = ((Int(1) << bits) / modulus - 1) * modulus
      for integer in [multiple + residue, multiple - residue] {
        numbers.push(Written { digits: "{integer}", exponent: "-{places}" })
      }
    }
  }

  expect_as_to_float(numbers)
  expect are_converted_in_lanes(numbers)
}

// Scaled by a power of two into 2^53..2^54, a tie is an odd number. A quotient that's scaled so is
// `miss / 5^places` from a whole number, for some whole `miss`. Returns every integer below
// `limit` whose miss is small enough to bring it within 2^-96 of a tie.
fn integers_near_ties(places: Int, limit: Int = Int(exact_integers)) -> List<Int> {
  modulus = Int(5).pow(places)
  most = modulus >> 42
  var found = List<Int>(), residue = 1
  for doublings in 1..=101 {
    residue = (residue + residue % 2 * modulus) / 2
    low = (i128(modulus) << 53) >> doublings
    high = min((i128(modulus) << 54) >> doublings, i128(limit) - 1)
    if low > high { continue }
    for miss in -most..=most {
      if miss == 0 { continue }
      first = Int(low) + (miss * residue - Int(low)).floor_mod(modulus)
      for integer in first..=Int(high) by modulus { found.push(integer) }
    }
  }

  found
}

test "every quotient that's within 2^-96 of a tie rounds as to_float does" {
  var count = 0
  for places in 1..=max_exact_places {
    integers = integers_near_ties(places)
    count += integers.size
    for some_integers in integers.chunks(3 * batch_rows) {
      numbers = some_integers.map(integer => Written {
        is_negative: integer % 3 == 0,
        digits: "{integer}",
        exponent: "-{places}",
      })

      expect_as_to_float(numbers)
      expect are_converted_in_lanes(numbers)
    }
  }

  expect count == 7746  // as counted separately, in Python
}

test "one unusual number, in any lane, is what to_float gives or is refused" (seed: u32) {
  var rng = random.new(seed), numbers = List.filled(3 * 17, Written { digits: "15", places: 1 })
  size = if rng.chance(0.5) { max_digits } else { 1 + rng.below(max_digits) }
  sign = if rng.chance(0.7) { "-" } else { "+" }
  numbers[rng.below(numbers.size)] = Written {
    is_negative: rng.chance(0.5),
    digits: any_digits(edit rng, size),
    places: rng.below(size + 1),
    exponent: "{sign}{rng.below(if rng.chance(0.8) { 40 } else { 1000 })}",
  }

  expect_as_to_float(numbers)
}

test "the edges of what's exact, and of what's a reading" {
  edge = each(
    Written { digits: "9007199254740991", places: 3 },
    Written { digits: "9007199254740993", places: 1 },
    Written { digits: "9999999999999999", places: 16 },
    Written { digits: "1000000000000000" },
    Written { digits: "1000000000000001" },
    Written { digits: "1000000000000001", is_negative: true },
    Written { digits: "0", is_negative: true },
    Written { digits: "0", exponent: "+999" },
    Written { digits: "7", exponent: "-20" },
    Written { digits: "7", exponent: "-21" },
    Written { digits: "7", exponent: "-22" },
    Written { digits: "7", exponent: "-23" },
    Written { digits: "7", exponent: "-32" },
    Written { digits: "7", exponent: "+1" },
    Written { digits: "5", exponent: "-324" },
    Written { digits: "1", exponent: "+999" },
    Written { digits: "1234567890123456", places: 16, exponent: ",0" },
  )
  var numbers = List.filled(3, Written { digits: "1" })
  numbers[each(0..3)] = edge
  expect_as_to_float(numbers)
}

// Each number is a row's time. Returns whether they were all converted in lanes.
fn expect_times_as_parsed(numbers: [Written], unit: TimeUnit) -> Bool {
  var batch = Batch { time_factor: unit.seconds }, found = Samples.of([])

  // A group is filled up, since a row with no places would send long integers the slow way.
  for row in 0..numbers.size.round_up(lanes) {
    batch.write(row, :time_s, numbers[row % numbers.size])
    for column in [Column.current_a, :voltage_v] {
      batch.write(row, column, Written { digits: "15", places: 1 })
    }
  }

  expected =
    numbers.map(number => Units { time: unit }.parse(number.text(), :time_s) else F64.nan())
  are_readings = expected.all(is_reading)
  expect batch.write_to(edit found, 0) == are_readings
  if not are_readings { return false }
  for row, time in expected {
    expect (numbers[row], found.times[row].bits()) == (numbers[row], time.bits())
    expect (found.currents[row], found.voltages[row]) == (1.5, 1.5)
  }

  found.overwrite(0, batch_rows, (edit times, edit currents, edit voltages) => {
    batch.convert(edit times, edit currents, edit voltages) == 0
  })
}

test "minutes and hours are converted exactly, and in lanes if they're usual" (seed: u32) {
  var rng = random.new(seed)
  unit = each(TimeUnit.minute, TimeUnit.hour)
  var numbers = List.filled_by(1 + rng.below(batch_rows), _ => Written {
    is_negative: rng.chance(0.5),
    digits: "{rng.below(Int(exact_integers)) >> rng.below(if rng.chance(0.5) { 4 } else { 54 })}",
    exponent: "-{5 + rng.below(max_exact_places - 4)}",
  })

  expect expect_times_as_parsed(numbers, unit)

  size = if rng.chance(0.5) { max_digits } else { 1 + rng.below(max_digits) }
  numbers[rng.below(numbers.size)] = Written {
    digits: any_digits(edit rng, size),
    places: rng.below(size + 1),
    exponent: "{if rng.chance(0.7) { "-" } else { "+" }}{rng.below(25)}",
  }

  _ = expect_times_as_parsed(numbers, unit)
}

// A minute is 6 seconds with one place less, and an hour is 36 with two.
test "every time in minutes or hours that's within 2^-96 of a tie rounds as it should" {
  (unit, factor, tens) = each((TimeUnit.minute, 6, 1), (TimeUnit.hour, 36, 2))
  var count = 0
  for places in tens + 1..=max_exact_places {
    numbers = integers_near_ties(places - tens, factor * Int(exact_integers))
      .filter(product => product % factor == 0)
      .map(product => Written { digits: "{product / factor}", exponent: "-{places}" })
    count += numbers.size
    for some_numbers in numbers.chunks(batch_rows) {
      expect expect_times_as_parsed(some_numbers, unit)
    }
  }

  // Hours have too few places left to come that near.
  expect (count > 0) == (unit == :minute)
}

test "a time's range is judged in seconds" {
  for (unit, written, is_in_range) in [
    (TimeUnit.hour, "2777777777777777", true),
    (TimeUnit.hour, "2777777777777778", false),
    (TimeUnit.minute, "1666666666666666", true),
    (TimeUnit.minute, "1666666666666667", false),
  ] {
    number = Written { digits: written, places: if unit == :hour { 4 } else { 2 } }
    expect expect_times_as_parsed([number], unit) == is_in_range
  }
}
