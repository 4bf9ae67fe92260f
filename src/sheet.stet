// The form's cells in reading order. A place is a cell's position in that order.
import extra/tui
import ./grid { Cell, Grid, Point, Span, text_of }
import ./news { Phrase }
import ./wrap { Wraps }

pub data Sheet {
  form: Grid,
  cells: List<Cell>,
  lines: List<Span>,  // Each is a row, with those that its text wraps on to.
}

pub fn Sheet.of(form: Grid, wraps: Wraps) -> Sheet {
  wrapped = wraps.all_rows(form)
  var lines = List<Span>()
  for row in 0..form.rows.size {
    end = (row + 1) * form.width
    if row > 0 and wrapped.has(row - 1) {
      lines[lines.size - 1].end = end
    } else {
      lines.push(Span { start: row * form.width, end })
    }
  }

  rows = form.rows.map(without_drawn_cursor)
  Sheet { cells: rows.join([]), form: Grid { ..form, rows }, lines }
}

// One reversed cell is likelier to be a cursor than a field, and would split the field it's in.
fn without_drawn_cursor(row: [Cell]) -> List<Cell> {
  List.filled_by(row.size, at => {
    cell = row[at]
    if not cell.style.reverse { return copy cell }
    around = row[max(at - 1, 0)..min(at + 2, row.size)]
    if around.count(each => each.style.reverse) > 1 { return copy cell }
    underline = around.any(each => each.style.underline)
    Cell { ..cell, style: tui.Style { ..cell.style, reverse: false, underline } }
  })
}

pub fn Sheet.point(self, place: Size) -> Point {
  Point { row: place / @form.width, column: place % @form.width }
}

pub fn Sheet.place(self, point: Point) -> Size { point.row * @form.width + point.column }

pub fn Sheet.places(self, row: Size, columns: Span) -> Span { columns.shifted(row * @form.width) }

pub fn Sheet.span_of(self, phrase: Phrase) -> Span {
  Span {
    start: @places(phrase.row, phrase.span).start,
    end: @places(phrase.last_row(), phrase.last_span()).end,
  }
}

pub fn Sheet.search(self, spans_in: fn([Cell]) -> List<Span>) -> List<Span> {
  @lines.flat_map(line => spans_in(line.of(@cells)).map(span => span.shifted(line.start)))
}

// Returns a span without the spaces and underscores at its ends, or none if that's all it has.
pub fn Sheet.unpadded(self, span: Span) -> Span? {
  cells = span.of(@cells)
  first = try cells.find_where(cell => cell.char is not ' ' | '_')
  last = try cells.find_last_where(cell => cell.char is not ' ' | '_')
  Span { start: first, end: last + 1 }.shifted(span.start)
}

pub fn Sheet.text(self, span: Span) -> Text { text_of(span.of(@cells)) }
