// The symbols that mean something in a message: a number's sign, and a spinner.
import ./decoration { is_block, is_decoration }
import ./grid { Cell, Span }
import ./phrases { starts_number }

// Returns where a number begins, if this cell is its sign. The hyphen in A-12 isn't one.
pub fn number_after_sign(cells: [Cell], at: Size) -> Size? {
  if cells[at].char is not '-' | '+' | '−' or is_decoration(cells, at) { return none }
  gap = try cells[at + 1..].find_where(cell => cell.char != ' ')
  is_hyphen = gap == 0 and cells[..at].last() is some(before) and before.is_alphanumeric()
  if starts_number(cells[at + 1 + gap..]) and not is_hyphen { at + 1 + gap } else { none }
}

// Returns the sign of the number at a column, with any word that it's the end of.
pub fn sign_before(row: [Cell], number: Size) -> Span? {
  sign = try row[..number].find_last_where(cell => cell.char != ' ')
  if number_after_sign(row, sign) != number { return none }

  var start = sign
  while start > 0 and row[start - 1].is_text() and not is_decoration(row, start - 1) { start -= 1 }
  Span { start, end: sign + 1 }
}

// The range is braille.
pub fn may_be_spinner(char: Char) -> Bool {
  is_block(char) or char is '|' | '/' | '-' | '\\' | '.' | '*' | '…' | '\u{2800}'..='\u{28ff}'
}
