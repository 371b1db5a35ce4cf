// Finds the cells of regular CSV text, 64 bytes at a time.
import masks

const block = 64

// How many ends are written without asking whether a block has that many, which is hard to predict.
const burst = 8

// Cell `i` of the text, counting row by row, lies between `edges[i]` and `edges[i + 1] - 1`.
pub type Grid { edges: List<u32>, width: Size, pub readonly rows: Size }

// Returns none unless every line has `width` cells and a newline, and closes its quotes. It also
// does for text whose offsets don't fit in 32 bits.
pub fn Grid.of(text: [u8], width: Size) -> Grid? {
  require width >= 1
  claim if result is some(grid) {
    text.last() == '\n' and grid.rows == text.count(byte => byte == '\n')
  }

  if u32.of(text.size + block + 1) is none or text.last() != '\n' { return none }
  (commas, rows, has_open_quote) = count_marks(text)
  if has_open_quote or commas != rows * (width - 1) { return none }

  var edges = List.filled(1 + commas + rows + burst, u32(0))
  find_edges(text, edit edges)

  // There are only `rows` newlines, so if each row ends with one, the other edges are all commas.
  for row in 1..=rows {
    if text[edges[row * width] - 1] != '\n' { return none }
  }

  Grid { edges, width, rows }
}

// Returns where a cell starts and ends. The CR of a CR LF isn't part of it.
pub inline fn Grid.bounds(self, text: [u8], row: Size, column: Size) -> (Size, Size) {
  at = row * @width + column
  (from, to) = (Int(@edges[at]), Int(@edges[at + 1]) - 1)
  if to > from and text[to - 1] == '\r' { (from, to - 1) } else { (from, to) }
}

// Returns a bit for each byte of the block that's inside quotes. `before` is the last block's bits.
inline fn quoted_at(text: [u8], at: Size, before: u64) -> u64 {
  require at + block <= text.size

  var quoted = masks.bitmask_x64(k => text[at + k] == '"') ^ (before >> 63)
  if quoted == 0 { return 0 }
  for step in 0..6 { quoted ^= quoted <<% (1 << step) }
  quoted
}

// Returns the numbers of commas between cells and of newlines, and whether a line ends in quotes.
simd fn count_marks(text: [u8]) -> (Size, Size, Bool) {
  claim result.1 == text.count(byte => byte == '\n')

  var commas = 0, newlines = 0, quoted: u64 = 0, unclosed: u64 = 0, at: Size = 0
  while at + block <= text.size {
    quoted = quoted_at(text, at, quoted)
    line_ends = masks.bitmask_x64(k => text[at + k] == '\n')
    commas += (masks.bitmask_x64(k => text[at + k] == ',') & ~quoted).count_ones()
    prove line_ends.count_ones() == text[at..at + block].count(byte => byte == '\n')
    newlines += line_ends.count_ones()
    unclosed |= line_ends & quoted
    at += block
  }

  var is_quoted = quoted >> 63 != 0
  for byte in text[at..] {
    if byte == '"' { is_quoted = not is_quoted }
    commas += Int(byte == ',' and not is_quoted)
    newlines += Int(byte == '\n')
    unclosed |= u64(byte == '\n' and is_quoted)
  }

  (commas, newlines, unclosed != 0)
}

// Writes the offset after each cell's comma or newline, from `edges[1]` on, and rubbish in up to
// `burst` more.
simd fn find_edges(text: [u8], edit edges: [u32]) {
  var filled: Size = 1, quoted: u64 = 0, at: Size = 0
  while at + block <= text.size {
    quoted = quoted_at(text, at, quoted)
    var marks = masks.bitmask_x64(k => (text[at + k] == ',') | (text[at + k] == '\n')) & ~quoted
    var next = filled
    filled += marks.count_ones()
    while next < filled {
      edit slots = edges[next..next + burst]
      for k in 0..burst {
        slots[k] = u32.wrap(at + 1 + masks.first_set_bit(marks))
        marks = masks.clear_first_set_bit(marks)
      }

      next += burst
    }

    at += block
  }

  var is_quoted = quoted >> 63 != 0
  for rest in at..text.size {
    if text[rest] == '"' { is_quoted = not is_quoted }
    if not is_quoted and text[rest] is ',' | '\n' {
      edges[filled] = u32(rest + 1)
      filled += 1
    }
  }
}
