// Telling the symbols that say something, such as a number's sign, from those that only decorate.
import ./grid { Cell, Span, cells_of, text_of }
import ./phrases { starts_number }
import ./scrap { is_in_leader }

// A rule may have a + at each corner, as in +----+.
fn is_decoration(cells: [Cell], at: Size) -> Bool {
  is_corner = cells[at].char == '+' and any side in max(at - 1, 0)..min(at + 2, cells.size) {
    cells[side].char is '-' | '=' and is_in_leader(cells, side)
  }

  is_corner or is_in_leader(cells, at)
}

// Leaves out each leader or rule that touches nothing else.
pub fn without_leaders(text: Str) -> Text {
  cells = cells_of(text)
  Span { start: 0, end: cells.size }.places()
    .chunks_by(at => cells[at].char == ' ')
    .filter(word => word.any(at => cells[at].is_text() and not is_decoration(cells, at)))
    .map(word => text_of(cells[word[0]..][..word.size]))
    .join(" ")
}

// Returns where a number begins, if this cell is its sign. The hyphen in A-12 isn't one.
pub fn number_after_sign(cells: [Cell], at: Size) -> Size? {
  if cells[at].char is not '-' | '+' | '−' or is_decoration(cells, at) { return none }
  gap = try cells[at + 1..].find_where(cell => cell.char != ' ')
  is_hyphen = gap == 0 and cells[..at].last() is some(before) and before.is_alphanumeric()
  if starts_number(cells[at + 1 + gap..]) and not is_hyphen { at + 1 + gap } else { none }
}

// Returns the sign of the number at a column, with any word that it's the end of.
pub fn sign_before(row: [Cell], number: Size) -> Span? {
  sign = try row[..number].find_last_where(cell => cell.char != ' ')
  if number_after_sign(row, sign) != number { return none }

  var start = sign
  while start > 0 and row[start - 1].is_text() and not is_decoration(row, start - 1) { start -= 1 }
  Span { start, end: sign + 1 }
}

// The ranges are blocks and braille.
pub fn may_be_spinner(char: Char) -> Bool {
  char is '|' | '/' | '-' | '\\' | '.' | '*' | '…' | '▀'..='▟' | '\u{2800}'..='\u{28ff}'
}
