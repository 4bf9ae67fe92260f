// Splitting a row into the pieces that a reader would see as separate: labels, values and messages.
import unicode
import ./grid { Cell, Span }

// Returns the runs of words in a row. A border or two spaces end one.
pub fn phrases_in(row: [Cell]) -> List<Span> {
  claim every span in result { is_phrase(row, span) }
  claim every later in 0..result.size {
    every earlier in 0..later { result[earlier].end < result[later].start }
  }

  claim every at, cell in row {
    if cell.is_text() { result.any(span => span.has(at)) }
  }

  var phrases = List<Span>()
  for at, cell in row {
    invariant every span in phrases { is_phrase(row[..at], span) }
    invariant every later in 0..phrases.size {
      every earlier in 0..later { phrases[earlier].end < phrases[later].start }
    }

    invariant every column in 0..at {
      if row[column].is_text() { phrases.any(span => span.has(column)) }
    }

    if not cell.is_text() { continue }
    if phrases.last() is some(last) and at - last.end <= 1 and not row[at - 1].is_border() {
      phrases[phrases.size - 1].end = at + 1
    } else {
      phrases.push(Span { start: at, end: at + 1 })
    }
  }

  phrases
}

// Whether a span begins and ends with text, has no gap or border, and can't be made any longer.
pub spec fn is_phrase(row: [Cell], span: Span) -> Bool {
  span.start < span.end <= row.size
    and row[span.start].is_text()
    and row[span.end - 1].is_text()
    and (every at in span.start + 1..span.end { is_joined(row, at) })
    and not is_joined(row, span.start - 1)
    and not is_joined(row, span.end)
}

// Whether a cell is text, or the one space between two words.
pub spec fn is_joined(row: [Cell], at: Int) -> Bool {
  0 <= at < row.size
    and (row[at].is_text()
      or (0 < at < row.size - 1
        and not row[at].is_border()
        and row[at - 1].is_text()
        and row[at + 1].is_text()))
}

// Whether some cells begin with a digit, or a symbol that touches one, as in -20 or €40. A square
// bracket is a field's.
pub fn starts_number(cells: [Cell]) -> Bool {
  first = cells.first() else return false
  is_symbol = first.is_text() and not first.is_alphanumeric() and first.char is not '[' | ']'
  width = if first.part is :left_half { 2 } else { 1 }
  first.is_digit() or (is_symbol and cells.get(width) is some(next) and next.is_digit())
}

pub fn letters_of(cells: [Cell]) -> Text {
  claim result.is_empty() == not cells.any(cell => unicode.is_letter(cell.char))
  claim every cell in cells {
    if cell.char is 'a'..='z' | 'A'..='Z' { result.bytes.has(u8(Int(cell.char))) }
  }

  var letters = ""
  for cell in cells {
    if unicode.is_letter(cell.char) { letters.push_char(cell.char) }
  }

  letters
}

// Returns where a place in a text has gone, now that what's between its letters has changed. If a
// number beside it has got shorter, it goes back by as much, so that it passes nothing.
pub fn same_place(was: [Cell], place: Size, now: [Cell]) -> Size {
  letters = was.first_items(place).count(cell => unicode.is_letter(cell.char))
  from = gap_after(was, letters)
  to = gap_after(now, letters)
  max(to.start, min(to.start + (place - from.start), to.end - (from.end - place)))
}

// Returns the cells between this many letters and the next.
fn gap_after(cells: [Cell], letters: Size) -> Span {
  var start = 0, passed = 0
  for at, cell in cells {
    if not unicode.is_letter(cell.char) { continue }
    if passed == letters { return Span { start, end: at } }
    passed += 1
    start = at + 1
  }

  Span { start, end: cells.size }
}

// Returns the column, together with the cells on each side of it that pass the test.
pub fn run_around(row: [Cell], column: Size, belongs: fn(Cell) -> Bool) -> Span {
  var start = column, end = column + 1
  while start > 0 and belongs(row[start - 1]) { start -= 1 }
  while end < row.size and belongs(row[end]) { end += 1 }
  Span { start, end }
}

pub fn blank_out(edit row: [Cell], span: Span) {
  for at in span.start..span.end { row[at] = Cell {} }
}
