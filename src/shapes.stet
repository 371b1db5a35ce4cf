// Reads lines that are written like one that came before.
//
// A tester writes most lines with their commas, points and signs in the same places. The first line
// of each shape is read the plain way. For the rest, one comparison shows that a line has the
// shape, so it's sound too, and one shuffle takes out its digits.
part proofs/shapes

import masks
import cpu/simd512
import ./digits { Batch, Form, batch_rows, record_bytes }
import ./rows { Layout }
import ./samples { Samples }
import ./units { Column, Scale }

const block = 64

// The longest line that can have a shape.
const max_line_bytes = 4 * block

// How many lines are copied before asking whether they fit.
const burst = digits.spare_rows + 1

// This many bytes have to follow the text. It doesn't matter what they are.
pub const padding = burst * max_line_bytes

// Byte `k` of a line can be from `lowest[k]` to `lowest[k] + span[k]`. Less that lowest, a digit is
// its own value, and a byte that can't vary is 0. Byte `k` of the line's record is the one at
// `sources[k]`.
data Shape {
  lowest: [u8; max_line_bytes] = [0; max_line_bytes],
  span: [u8; max_line_bytes] = [255; max_line_bytes],
  sources: [u8; record_bytes],
  form: Form = 0,
  size: Int where 1 <= it <= max_line_bytes,
  model: ProofOnly<List<u8>>,  // the line that it was learned from
}

// Returns none if the line is blank or damaged, or has a clock time or more digits than a record
// holds.
fn Shape.of(line: [u8], layout: Layout) -> Shape? {
  require 1 <= line.size <= max_line_bytes
  proved require is_one_line(line)
  claim if result is some(shape) { shape.is_safe(layout) }

  if not layout.is_sound(line) { return none }
  newline = line.size - 1
  var shape = Shape {
    sources: [u8(newline); record_bytes],
    size: line.size,
    model: proof_only(line),
  }

  var cell: Size = 0, start: Size = 0, is_quoted = false
  for at, byte in line {
    invariant shape.size == line.size and shape.model == line and start <= at
    invariant is_quoted == (line[..at].count(earlier => earlier == '"') % 2 == 1)
    invariant at == line.size or cell == rows.commas_in(line[..at])
    invariant every done in 0..start { shape.is_strict(done, line, layout) }
    invariant every done in start..at {
      rows.commas_in(line[..done]) == cell
        and (layout.reads(line, done) or shape.is_strict(done, line, layout))
    }

    // In a cell that isn't read, it only matters that quotes, commas and newlines stay where they
    // are. None of those is above a comma.
    (shape.lowest[at], shape.span[at]) = if byte > ',' { (',' + 1, 254 - ',') } else { (byte, 0) }
    if byte == '"' { is_quoted = not is_quoted }
    if (byte == ',' and not is_quoted) or at == newline {
      if layout.column_of(cell) is some(column) {
        scale = try layout.units.scale(column)
        if not shape.place(column, scale, line, start, at) { return none }
      }

      (cell, start) = (cell + 1, at + 1)
    }
  }

  shape
}

// Describes the cell `line[from..to]`, which holds a number. It returns false if that's too long.
fn Shape.place(edit self, column: Column, scale: Scale, line: [u8], from: Size, to: Size) -> Bool {
  require from <= to < line.size <= max_line_bytes
  claim @size == old @size and @model == old @model
  claim every at in 0..max_line_bytes {
    from <= at < to or (@lowest[at] == (old @lowest)[at] and @span[at] == (old @span)[at])
  }

  claim every at in from..to {
    every byte: u8 {
      if @allows(at, byte) { byte == line[at] or may_stand_in_number(byte, line, at) }
    }
  }

  for at in from..to {
    (@lowest[at], @span[at]) = if line[at].is_digit() { ('0', 9) } else { (line[at], 0) }
  }

  letter = from + (line[from..to].find_where(byte => byte is 'e' | 'E') else to - from)
  fraction = line[from..letter].cut('.').1
  if not @aim(line, from, letter, digits.digits_end(column), digits.max_digits) { return false }
  places = fraction?.count(byte => byte.is_digit()) else 0
  is_negative = line[from..letter].has('-') != scale.is_negated
  @form |= digits.form_of(column, places + scale.places, is_negative)
  if letter == to { return true }

  sign = digits.exponent_start(column)
  if letter + 1 < to and line[letter + 1] is '+' | '-' {
    (@lowest[letter + 1], @span[letter + 1]) = ('+', '-' - '+')
    @sources[sign] = u8(letter + 1)
  }

  @aim(line, letter, to, sign + 1 + digits.max_exponent_digits, digits.max_exponent_digits)
}

// Has the digits in `line[from..to]` go just before `end` in the record, unless they need more
// room.
fn Shape.aim(edit self, line: [u8], from: Size, to: Size, end: Int, room: Int) -> Bool {
  claim identical(self, Shape { ..old self, sources: @sources })

  var count = 0
  for at in reverse from..to {
    if not line[at].is_digit() { continue }
    if count == room { return false }
    count += 1
    @sources[end - count] = u8(at)
  }

  true
}

// Adds a record for each line from `from` on, while they have this shape and the batch has room.
// Returns where it stopped.
inline fn Shape.copy_run<blocks>(
  self,
  text: [u8],
  from: Size,
  end: Size,
  edit batch: Batch,
) -> Size {
  require from <= end, end + padding <= text.size, blocks <= 4
  proved require @size <= blocks * block
  claim @fits_run(text, from, result, batch.rows - old batch.rows) and from <= result <= end

  var lowest = [[u8(0); block]; blocks], span = [[u8(0); block]; blocks]
  for b in 0..blocks {
    for k in 0..block { lowest[b][k] = @lowest[b * block + k] }
    for k in 0..block { span[b][k] = @span[b * block + k] }
  }

  prove every b in 0..blocks {
    every k in 0..block {
      lowest[b][k] == @lowest[b * block + k] and span[b][k] == @span[b * block + k]
    }
  }

  (sources, form, size) = (@sources, @form, @size)
  var at = from, row: Size = batch.rows
  limit = min(end, from + (batch_rows - row) * size)
  while row < batch_rows and at < end {
    // Each row that's been added is a line that fits.
    invariant @fits_run(text, from, at, row - old batch.rows) and from <= at <= end

    // The whole burst fits if the most that each of its bytes came to does.
    var values = [[u8(0); block]; burst * blocks], most = [[u8(0); block]; blocks]
    for line in 0..burst {
      invariant are_measured(text, at, size, lowest, values, most, line, 0)

      var record = [u8(0); record_bytes]
      for b in 0..blocks {
        invariant are_measured(text, at, size, lowest, values, most, line, b)

        var these = [u8(0); block]
        for k in 0..block {
          these[k] = text[at + line * size + b * block + k] -% lowest[b][k]
        }

        spec most_before = most
        for k in 0..block {
          invariant every other in 0..blocks {
            every lane in 0..block {
              most[other][lane] >= most_before[other][lane]
                and (other != b or lane >= k or most[other][lane] >= these[lane])
            }
          }

          most[b][k] = max(most[b][k], these[k])
        }

        for k in 0..record_bytes {
          value = these[Int(sources[k] % block)]
          record[k] = if b == 0 or sources[k] >= u8(b * block) { value } else { record[k] }
        }

        values[line * blocks + b] = these
      }

      for k in 0..record_bytes { batch.records[(row + line) * record_bytes + k] = record[k] }
    }

    for line in 0..burst { batch.forms[row + line] = form }

    var misfits: u64 = 0
    for b in 0..blocks {
      invariant if misfits == 0 {
        every done in 0..b {
          every k in 0..block { most[done][k] <= span[done][k] }
        }
      }

      misfits |= masks.bitmask_x64(k => most[b][k] > span[b][k])
    }

    if misfits != 0 or at + burst * size > limit {
      // The run ends among these lines. Where is hard to predict, so this doesn't branch.
      var fitting: Size = 0, seen: u64 = 0
      for line in 0..burst - 1 {
        invariant fitting == line or seen != 0 or at + line * size > limit

        // The run fits the shape, up to the last line that was found to fit.
        invariant @fits_run(text, from, at + fitting * size, row + fitting - old batch.rows)

        spec seen_before = seen
        for b in 0..blocks {
          invariant if seen == 0 {
            seen_before == 0 and every done in 0..b {
              every k in 0..block { values[line * blocks + done][k] <= span[done][k] }
            }
          }

          seen |= masks.bitmask_x64(k => values[line * blocks + b][k] > span[b][k])
        }

        prove if seen == 0 { @fits(text, at + line * size) } by {
          fits_by_blocks(self, text, at + line * size, span)
        }

        fitting += Int((seen == 0) & (at + (line + 1) * size <= limit))
      }

      batch.rows = row + fitting
      return at + fitting * size
    }

    prove every line in 0..burst { @fits(text, at + line * size) } by {
      fits_by_blocks(self, text, at + line * size, span)
    }

    row += burst
    at += burst * size
  }

  batch.rows = row
  at
}

const hash_bits = 12
const max_shapes = 256

// Lines of one shape have their punctuation, which is below '0', in the same places. Minus signs
// count apart, or a tester that writes a plus or a space in their place would have two shapes
// clash.
inline fn hash_of_line(text: [u8], from: Size) -> Size {
  require from + max_line_bytes <= text.size

  var hash: u64 = 0
  for at in from..from + max_line_bytes by block {
    newlines = masks.bitmask_x64(k => text[at + k] == '\n')
    own = newlines ^ (newlines -% 1)
    punctuation = masks.bitmask_x64(k => text[at + k] < '0') & own
    minuses = masks.bitmask_x64(k => text[at + k] == '-') & own
    hash = (hash.rotate_left(32) ^ punctuation ^ minuses.rotate_left(21)) *% 0x9e37_79b9_7f4a_7c15
    if newlines != 0 { break }
  }

  Int(hash >> (64 - hash_bits))
}

// Learning a shape takes longer than reading a line any other way. So after the first few, each has
// to be earned by lines that were read by their shape.
const free_shapes = 64
const lines_per_shape = 64

// The shapes that one log's lines have had.
pub type Shapes {
  pub readonly layout: Layout,
  known: List<Shape> = [],
  by_hash: [u8; 1 << hash_bits] = [0; 1 << hash_bits],  // the position of the shape to try
  credit: Int = free_shapes * lines_per_shape,
  batch: Batch = Batch {},
}
  claim every shape in @known { shape.is_safe(@layout) }

pub fn Shapes.new(layout: Layout) -> Shapes {
  Shapes { layout, batch: Batch { time_factor: layout.units.time.seconds } }
}

// Whether `byte` may stand where the model has its byte `at`. In a reading, a digit may stand for
// another, and so may an exponent's sign. Any other cell may differ but for its quotes and commas.
// - This lets a comma stand for an exponent's sign. `Batch.write_to` refuses that.
pub spec fn may_stand(byte: u8, model: [u8], at: Int, layout: Layout) -> Bool {
  require 0 <= at < model.size

  byte == model[at]
    or if layout.reads(model, at) {
      may_stand_in_number(byte, model, at)
    } else {
      byte > ',' and model[at] > ','
    }
}

pub spec fn may_stand_in_number(byte: u8, model: [u8], at: Int) -> Bool {
  require 0 <= at < model.size

  (byte.is_digit() and model[at].is_digit())
    or (byte is '+' | ',' | '-'
      and model[at] is '+' | '-'
      and at > 0
      and model[at - 1] is 'e' | 'E')
}

pub spec fn is_one_line(text: [u8]) -> Bool {
  text.size > 0 and every at, byte in text { (byte == '\n') == (at == text.size - 1) }
}

// The line that starts at `from` is written like one that the plain reader accepted.
pub spec fn is_like(text: [u8], from: Int, model: [u8], layout: Layout) -> Bool {
  0 <= from <= text.size - model.size
    and is_one_line(model)
    and is_accepted(model, layout)
    and every at in 0..model.size { may_stand(text[from + at], model, at, layout) }
}

pub spec fn is_accepted(line: [u8], layout: Layout) -> Bool {
  opaque

  line.size <= max_line_bytes and layout.is_sound(line)
}

// `text[..end]` is `count` whole lines, and each is like a sound one.
pub spec fn are_alike(text: [u8], end: Int, count: Int, layout: Layout) -> Bool {
  0 <= end <= text.size
    and (end == 0 or text[end - 1] == '\n')
    and text[..end].count(byte => byte == '\n') == count
    and every from in 0..end {
      if from == 0 or text[from - 1] == '\n' {
        any model: List<u8> { is_like(text, from, model, layout) }
      }
    }
}

// Sets `out` to a sample for each of some lines at the start of `text[..end]`, and returns their
// size in bytes. They're all sound, and the rest are left to `parse_rows`.
pub fn Shapes.read(edit self, text: [u8], end: Size, edit out: Samples) -> Size {
  require end + padding <= text.size
  claim out.are_sound()
  claim result <= end
    and are_alike(text, result, out.times.size, @layout)
    and @layout == old @layout

  var done: Size = 0, count: Size = 0, is_stuck = false
  while done < end and not is_stuck {
    invariant out.are_in_range(count)

    @batch.rows = 0
    var at = @copy_lines(text, done, end)
    while at < end and @batch.rows < batch_rows and not is_stuck {
      invariant at <= end
        and are_alike(text, at, count + @batch.rows, @layout)
        and @layout == old @layout

      is_stuck = not @learn(text, at, end)
      at = @copy_lines(text, at, end)
    }

    if not @batch.write_to(edit out, count) { break }
    @credit += @batch.rows
    count += @batch.rows
    done = at
  }

  out.resize(count)
  if out.goes_back() {
    out.resize(0)
    return 0
  }

  done
}

// Learns the shape of the line at `at`, or returns false.
fn Shapes.learn(edit self, text: [u8], at: Size, end: Size) -> Bool {
  require at <= end, end + padding <= text.size
  claim @layout == old @layout and @batch.rows == old @batch.rows

  if @credit < lines_per_shape { return false }
  @credit -= lines_per_shape
  newline = text[at..end].first_items(max_line_bytes).find('\n') else return false
  shape = Shape.of(text[at..at + newline + 1], @layout) else return false
  if @known.size == max_shapes { @known.clear() }
  @by_hash[hash_of_line(text, at)] = u8(@known.size)
  @known.push(shape)
  true
}

// Adds lines to the batch while their shapes are known and it has room. Returns where it stopped.
simd fn Shapes.copy_lines(edit self, text: [u8], from: Size, end: Size) -> Size {
  require end + padding <= text.size
  proved require from <= end
  claim result <= end and @layout == old @layout
  claim every before: Int {
    if are_alike(text, from, before, @layout) {
      are_alike(text, result, before + @batch.rows - old @batch.rows, @layout)
    }
  }

  simd512.enable()

  // Two shapes often take turns, as when noise flips a sign, and a guess is quicker than a hash.
  var at = from, latest: u8 = 0, earlier: u8 = 0, is_guess = false
  while at < end and @batch.rows < batch_rows {
    spec rows_before = @batch.rows
    position = if is_guess { earlier } else { @by_hash[hash_of_line(text, at)] }
    shape = @known.get(position) else break
    next = if shape.size <= block {
      shape.copy_run<1>(text, at, end, edit @batch)
    } else if shape.size <= 2 * block {
      shape.copy_run<2>(text, at, end, edit @batch)
    } else {
      shape.copy_run<4>(text, at, end, edit @batch)
    }

    prove every before: Int {
      if are_alike(text, at, before, @layout) {
        are_alike(text, next, before + @batch.rows - rows_before, @layout)
      }
    } by {
      run_is_alike(shape, text, at, next, before, @batch.rows - rows_before, @layout)
    }

    if next == at {
      if not is_guess { break }
      is_guess = false
      continue
    }

    is_guess = position == earlier
    (earlier, latest) = (latest, position)
    at = next
  }

  at
}
