// Splitting a row into the pieces that a reader would see as separate: labels, values and messages.
import unicode
import ./grid { Cell, Span }

// Returns the runs of words in a row. A border or two spaces end one.
pub fn phrases_in(row: [Cell]) -> List<Span> {
  var phrases = List<Span>()
  for at, cell in row {
    if not cell.is_text() { continue }
    if phrases.last() is some(last) and at - last.end <= 1 and not row[at - 1].is_border() {
      phrases[phrases.size - 1].end = at + 1
    } else {
      phrases.push(Span { start: at, end: at + 1 })
    }
  }

  phrases
}

pub fn letters_of(cells: [Cell]) -> Text {
  var letters = ""
  for cell in cells {
    if unicode.is_letter(cell.char) { letters.push_char(cell.char) }
  }

  letters
}

// Returns the column, together with the cells on each side of it that pass the test.
pub fn run_around(row: [Cell], column: Size, belongs: fn(Cell) -> Bool) -> Span {
  var start = column, end = column + 1
  while start > 0 and belongs(row[start - 1]) { start -= 1 }
  while end < row.size and belongs(row[end]) { end += 1 }
  Span { start, end }
}

pub fn blank_out(edit row: [Cell], span: Span) {
  for at in span.start..span.end { row[at] = Cell {} }
}
