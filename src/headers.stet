// Decides whether a line is a log's header, and of which format.
import ./formats { Format }
import ./rows { Damage }

// How far down a header may be.
pub const max_line = 1000

// Returns the format whose header this is, or none if the header may be further down. The lines
// above have to have been tried. If no formats are described, line 1 is always the header.
pub fn format_of(line: [u8], number: Int, described: [Format]) -> Format? {
  // A format is never picked from two that fit, nor for a line that lacks one of its columns.
  spec fitting = described.filter(format => rows.has_columns(line, format))
  claim fails == (fitting.size > 1)
  claim if succeeds and fitting.size == 1 { result == fitting[0] }
  claim if succeeds and fitting.is_empty() {
    if number == 1 and (described.is_empty() or rows.has_columns(line, formats.standard)) {
      result == formats.standard
    } else {
      result is none
    }
  }

  match described.filter(format => rows.has_columns(line, format)) {
    [only] => only
    [first, second, ..] => fail Damage {
      line: number,
      problem: :fits_both(first.name, second.name),
    }
    [] if number != 1 => none
    [] if described.is_empty() or rows.has_columns(line, formats.standard) => formats.standard
    [] => none
  }
}
