// Why a line that fits a shape is like the one that the shape was learned from.
part of shapes

spec fn Shape.allows(self, at: Int, byte: u8) -> Bool {
  0 <= at < max_line_bytes and byte -% @lowest[at] <= @span[at]
}

// The shape allows nothing at `at` that may not stand there.
spec fn Shape.is_strict(self, at: Int, line: [u8], layout: Layout) -> Bool {
  0 <= at < line.size and every byte: u8 {
    if @allows(at, byte) { may_stand(byte, line, at, layout) }
  }
}

spec fn Shape.is_safe(self, layout: Layout) -> Bool {
  @model.size == @size
    and is_one_line(@model)
    and is_accepted(@model, layout)
    and every at in 0..@size { @is_strict(at, @model, layout) }
}

spec fn Shape.fits(self, text: [u8], from: Int) -> Bool {
  0 <= from <= text.size - @size and every at in 0..@size { @allows(at, text[from + at]) }
}

// `text[from..to]` is `count` lines that fit the shape.
spec fn Shape.fits_run(self, text: [u8], from: Int, to: Int, count: Int) -> Bool {
  decreases count

  if count <= 0 { return count == 0 and from == to }
  @fits(text, to - @size) and @fits_run(text, from, to - @size, count - 1)
}

proof fn line_is_alike(shape: Shape, text: [u8], from: Int, count: Int, layout: Layout) {
  require shape.is_safe(layout), shape.fits(text, from), are_alike(text, from, count, layout)
  claim are_alike(text, from + shape.size, count + 1, layout)

  prove every at in 0..shape.size { (text[from + at] == '\n') == (at == shape.size - 1) }
}

proof fn run_is_alike(
  shape: Shape,
  text: [u8],
  from: Int,
  to: Int,
  before: Int,
  count: Int,
  layout: Layout,
) {
  require shape.is_safe(layout), shape.fits_run(text, from, to, count)
  claim if are_alike(text, from, before, layout) { are_alike(text, to, before + count, layout) }
  decreases count

  if count > 0 and are_alike(text, from, before, layout) {
    run_is_alike(shape, text, from, to - shape.size, before, count - 1, layout)
    line_is_alike(shape, text, to - shape.size, before + count - 1, layout)
  }
}

// The first `lines` lines of the burst, and `extra` blocks of the next, are in `values` and `most`.
spec fn are_measured(
  text: [u8],
  from: Int,
  size: Int,
  lowest: [[u8; block]],
  values: [[u8; block]],
  most: [[u8; block]],
  lines: Int,
  extra: Int,
) -> Bool {
  blocks = lowest.size
  most.size == blocks and values.size == burst * blocks and every line in 0..burst {
    every b in 0..blocks {
      line > lines or (line == lines and b >= extra) or every k in 0..block {
        text.get(from + line * size + b * block + k) is some(byte)
          and values[line * blocks + b][k] == byte -% lowest[b][k]
          and values[line * blocks + b][k] <= most[b][k]
      }
    }
  }
}

proof fn fits_by_blocks(shape: Shape, text: [u8], from: Int, span: [[u8; block]]) {
  require 0 <= from <= text.size - span.size * block,
    shape.size <= span.size * block,
    span.size <= 4
  require every b in 0..span.size {
    every k in 0..block {
      span[b][k] == shape.span[b * block + k]
        and text[from + b * block + k] -% shape.lowest[b * block + k] <= span[b][k]
    }
  }

  claim shape.fits(text, from)
}
