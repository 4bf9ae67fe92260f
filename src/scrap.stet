// Finding what's left of a word that the view's left edge cuts.
import ./decoration { is_in_leader }
import ./grid { Cell, Span }

// Returns the rest of the word that the edge before `row[edge]` falls inside. That's empty if it
// falls between words.
pub fn scrap_at(row: [Cell], edge: Size) -> Span {
  claim every column in 0..row.size { result.has(column) == is_scrap(row, edge, column) }

  var end = edge
  while 0 < end < row.size and continues_word(row, end) { end += 1 }
  Span { start: edge, end }
}

// Whether a cell belongs to a word that begins before the edge.
pub spec fn is_scrap(row: [Cell], edge: Int, column: Int) -> Bool {
  edge <= column and every at in edge..=column { splits_word(row, at) }
}

spec fn splits_word(row: [Cell], edge: Int) -> Bool {
  0 < edge < row.size
    and not (parts_words(row, edge - 1) or parts_words(row, edge))
    and (row[edge - 1].char is not ':' | '：' or row[edge - 1].part is :left_half)
}

spec fn parts_words(row: [Cell], at: Int) -> Bool {
  match row[at].char {
    ' ' | '\u{a0}' | '\u{202f}' | '\u{2009}' | '\u{3000}' => true
    '|' | '─'..='╿' | '[' | ']' | '_' | '…' => true
    '.' | '·' | '-' | '=' | '+' | '*' | '#' | '~' | '▀'..='▟' =>
      is_repeated(row, at, -1) or is_repeated(row, at, 1)
    else => false
  }
}

spec fn is_repeated(row: [Cell], at: Int, step: Int) -> Bool {
  row.get(at + step)?.char == row[at].char
    or (row.get(at + step)?.char == ' ' and row.get(at + 2 * step)?.char == row[at].char)
}

// Returns the scrap of a row that shows from `first` to `last`, unless it's what joins the rest of
// a number to its mark.
pub fn spare_scrap(row: [Cell], first: Size, last: Size) -> Span {
  claim every column in 0..=last { not strands_digit(row, result, column) }

  scrap = scrap_at(row, first)
  if number_goes_on(row[..=last], scrap.end) { Span { ..scrap, end: first } } else { scrap }
}

// Whether a digit shows while the one before it in its number is left out.
pub spec fn strands_digit(row: [Cell], left_out: Span, column: Int) -> Bool {
  row[column].is_digit()
    and not left_out.has(column)
    and ((left_out.has(column - 1) and row[column - 1].is_digit())
      or (left_out.has(column - 2)
        and row[column - 2].is_digit()
        and row[column - 1].char is ' ' | ',' | '.' | '\'' | ':' | '-' | '/' | '_'))
}

// Whether a word that ends before `row[end]` is only the first part of a number, as in 12 500 or
// 09:41.
fn number_goes_on(row: [Cell], end: Size) -> Bool {
  claim if result {
    any at in end..min(end + 2, row.size) { row[at].is_digit() }
  }

  claim every gap in 1..row.size - 1 {
    is_at_end =
      (gap == end and row[gap].char is ' ' | '_') or (gap == end - 1 and row[gap].char == ':')
    if is_at_end and row[gap - 1].is_digit() and row[gap + 1].is_digit() { result }
  }

  if not (0 < end < row.size) { return false }
  if row[end - 1].is_colon() {
    before = row[..end].last_where(cell => not cell.is_colon())
    return before is some(cell) and cell.is_digit() and row[end].is_digit()
  }

  row[end - 1].is_digit()
    and (is_space(row[end]) or row[end].char == '_')
    and row.get(end + 1) is some(next)
    and next.is_digit()
}

fn continues_word(row: [Cell], at: Size) -> Bool {
  claim result == splits_word(row, at)

  is_after_colon = row[at - 1].is_colon() and row[at - 1].part is not :left_half
  is_in_word(row, at - 1) and is_in_word(row, at) and not is_after_colon
}

fn is_in_word(row: [Cell], at: Size) -> Bool {
  cell = row[at]
  cell.is_text() and not (is_space(cell) or cell.char is '[' | ']' or is_in_leader(row, at))
}

// The others are the spaces that don't break, the thin one and the wide one.
fn is_space(cell: Cell) -> Bool {
  cell.char is ' ' | '\u{a0}' | '\u{202f}' | '\u{2009}' | '\u{3000}'
}
