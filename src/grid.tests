type Width = Int where 1 <= it <= 40
type CellSize = Int where 0 <= it <= 70

test "each cell is found, however dense or sparse the commas are" (
  sizes: List<CellSize>,
  width: Width,
  is_windows: Bool,
  has_quotes: Bool,
) {
  if sizes.is_empty() { return }
  cells = List.filled_by(3 * width, at => {
    size = sizes[at % sizes.size]
    if has_quotes and size % 2 == 0 { "\"{",".repeat(size)}\"" } else { "x".repeat(size) }
  })

  ending = if is_windows { "\r\n" } else { "\n" }
  text = cells.chunks(width).map(row => row.join(",") + ending).join("")
  found = Grid.of(text, width) else panic("regular text was refused")
  expect found.rows == 3
  for at, cell in cells {
    (from, to) = found.bounds(text, at / width, at % width)
    expect text[from..to] == cell
  }
}

test "irregular text has no grid" {
  flaw =
    each("a,b", "a\n", "a,b,c\n", "a\nb,c,d\n", "a,b\n\n", "\"a,b\"\n", "a,\"b\n", "\"a\nb\",c,d\n")
  sound = "a,b\n".repeat(each(0, 15, 40))
  expect Grid.of("{sound}{flaw}", 2) is none
  if flaw.ends_with("\n") { expect Grid.of("{flaw}{sound}", 2) is none }
}
