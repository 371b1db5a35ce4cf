import random
import ./units { Column, Units }

// Each cell follows bytes that would spoil it, if they were taken for part of it.
fn parse_cells(cells: [List<u8>], scale: Scale = Scale {}) -> List<F64> {
  var text = List<u8>(), places = List<(Size, Size)>()
  for cell in cells {
    text.extend("9.9-9999x99.9999")
    places.push((text.size, text.size + cell.size))
    text.extend(cell)
    text.push(',')
  }

  var out = List.filled(cells.size, 0.0)
  parse_all(text, edit out, scale, at => places[at])
  out
}

fn is_short_decimal(cell: [u8]) -> Bool {
  unsigned = cell.strip_prefix("-") else cell
  digits = unsigned.count(byte => byte.is_digit())
  digits >= 1
    and unsigned.size <= 16
    and unsigned.count(byte => byte == '.') == unsigned.size - digits
    and unsigned.size - digits <= 1
}

fn expect_as_to_float(cells: [List<u8>]) {
  for at, value in parse_cells(cells) {
    expected = if is_short_decimal(cells[at]) { cells[at].to_float() } else { F64.nan() }
    expect (cells[at], value.bits()) == (cells[at], expected?.bits() else 1)
  }
}

fn cells_of_every_length(seed: u32) -> List<List<u8>> {
  var rng = random.new(seed), cells = List<List<u8>>()
  for size in 0..=18 {
    for point in 0..=size {
      digits = List.filled_by(size, at => if at == point { '.' } else { u8('0' + rng.below(10)) })
      cells.push(if rng.chance(0.5) { concat(["-", digits]) } else { digits })
    }
  }

  cells
}

test "every length, with the point in every place, is what to_float gives" (seed: u32) {
  expect_as_to_float(cells_of_every_length(seed))
}

test "in any unit, a cell is converted exactly, or is long and left to the caller" (
  seed: u32,
  in_units: Units,
  column: Column,
) {
  scale = in_units.scale(column) else return
  cells = cells_of_every_length(seed)
  for at, value in parse_cells(cells, scale) {
    if value.is_nan() {
      expect not is_short_decimal(cells[at]) or cells[at].count(byte => byte.is_digit()) > 13
    } else {
      expect (cells[at], in_units.parse(cells[at], column)?.bits()) == (cells[at], value.bits())
    }
  }
}

test "any other byte, anywhere, leaves the cell to the caller" {
  sound = each("1234567890123456", "123.567890123456", "-12345678901.3456", "1.5", "7")
  for at in 0..sound.size {
    expect_as_to_float(List.filled_by(256, byte => {
      var cell = copy sound.bytes
      cell[at] = u8(byte)
      cell
    }))
  }
}

test "the edges round as to_float does" {
  edges = ["9999999999999999", "9007199254740993", ".000000000000001", "-0", "-0.0", "-", "-."]
  expect_as_to_float(edges.map(cell => copy cell.bytes))
}

test "a cell too near the start is left to the caller" {
  var out = [0.0]
  parse_all("12,", edit out, Scale {}, _ => (0, 2))
  expect out[0].is_nan()
}
