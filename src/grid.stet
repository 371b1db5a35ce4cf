// Finds the cells of regular CSV text, 64 bytes at a time.
import masks

const block = 64

// How many ends are written without asking whether a block has that many, which is hard to predict.
const burst = 8

// Cell `i` of the text, counting row by row, lies between `edges[i]` and `edges[i + 1] - 1`.
pub type Grid { edges: List<u32>, width: Size, pub readonly rows: Size }

// Returns none unless every line has `width` cells and a newline, and there are no quotes. It also
// does for text whose offsets don't fit in 32 bits.
pub fn Grid.of(text: [u8], width: Size) -> Grid? {
  require width >= 1

  if u32.of(text.size + block + 1) is none or text.last() != '\n' { return none }
  (commas, rows, quotes) = count_marks(text)
  if quotes > 0 or commas != rows * (width - 1) { return none }

  var edges = List.filled(1 + commas + rows + burst, u32(0))
  find_edges(text, edit edges)

  // There are only `rows` newlines, so if each row ends with one, the other edges are all commas.
  for row in 1..=rows {
    if text[edges[row * width] - 1] != '\n' { return none }
  }

  Grid { edges, width, rows }
}

// Returns where a cell starts and ends. The CR of a CR LF isn't part of it.
pub inline fn Grid.bounds(self, text: [u8], row: Size, column: Size) -> (Size, Size) {
  at = row * @width + column
  (from, to) = (Int(@edges[at]), Int(@edges[at + 1]) - 1)
  if to > from and text[to - 1] == '\r' { (from, to - 1) } else { (from, to) }
}

// Returns the numbers of commas, newlines and quotes.
simd fn count_marks(text: [u8]) -> (Size, Size, Size) {
  var commas = 0, newlines = 0, quotes = 0, at: Size = 0
  while at + block <= text.size {
    commas += masks.bitmask_x64(k => text[at + k] == ',').count_ones()
    newlines += masks.bitmask_x64(k => text[at + k] == '\n').count_ones()
    quotes += masks.bitmask_x64(k => text[at + k] == '"').count_ones()
    at += block
  }

  for byte in text[at..] {
    commas += Int(byte == ',')
    newlines += Int(byte == '\n')
    quotes += Int(byte == '"')
  }

  (commas, newlines, quotes)
}

// Writes the offset after each comma and newline, from `edges[1]` on, and rubbish in up to `burst`
// more.
simd fn find_edges(text: [u8], edit edges: [u32]) {
  var filled: Size = 1, at: Size = 0
  while at + block <= text.size {
    var marks = masks.bitmask_x64(k => (text[at + k] == ',') | (text[at + k] == '\n'))
    var next = filled
    filled += marks.count_ones()
    while next < filled {
      edit slots = edges[next..next + burst]
      for k in 0..burst {
        slots[k] = u32.wrap(at + 1 + masks.first_set_bit(marks))
        marks = masks.clear_first_set_bit(marks)
      }

      next += burst
    }

    at += block
  }

  for rest in at..text.size {
    if text[rest] is ',' | '\n' {
      edges[filled] = u32(rest + 1)
      filled += 1
    }
  }
}
