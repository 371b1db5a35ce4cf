// Turns a tester's separators and decimal marks into commas and points, so that the readers need to
// know only those.

pub table Separator | byte: u8 {
  comma             | ','
  semicolon         | ';'
  tab               | '\t'
}

pub table DecimalMark | byte: u8 {
  point               | '.'
  comma               | ','
}

pub data Punctuation { separator: Separator = :comma, decimal: DecimalMark = :point }
  where separator != :comma or decimal != :comma

// Stands for a comma or a point that means nothing to this tester. No number has it, and it isn't
// trimmed from one.
const stray: u8 = ';'

// Rewrites whole rows in place. With commas and points, there's nothing to do.
pub simd fn Punctuation.standardize(self, edit text: [u8]) {
  claim every at, was in old text {
    (text[at] == ',') == (was == @separator.byte)
      and (text[at] == '.') == (was == @decimal.byte)
      and (was == @separator.byte
        or was == @decimal.byte
        or text[at] == if was is ',' | '.' { ';' } else { was })
  }

  if @separator == :comma { return }
  (separator, decimal) = (@separator.byte, @decimal.byte)
  for at in 0..text.size {
    byte = text[at]
    other = if (byte == ',') | (byte == '.') { stray } else { byte }
    text[at] = if byte == separator { ',' } else if byte == decimal { '.' } else { other }
  }
}
