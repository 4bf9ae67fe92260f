// The form's cells in reading order. A place is a cell's position in that order.
import extra/tui
import ./grid { Cell, Grid, Point, Span, text_of }
import ./news { Phrase, phrases_on }
import ./typed { Typed }
import ./wrap { Wraps, marked, meet_in_number }

pub data Sheet {
  form: Grid,
  cells: List<Cell>,
  masked: List<Cell>,  // The same with what was typed masked, to tell how the form is laid out.
  lines: List<Span>,   // Each is a row, with those that its text wraps on to.
  // The edges that are inside a number, though its digits aren't side by side.
  cuts: Set<Size> = Set(),
}

pub fn Sheet.of(form: Grid, wraps: Wraps, typed: Typed) -> Sheet {
  wrapped = wraps.all_rows(form)
  var lines = List<Span>()
  for row in 0..form.rows.size {
    end = (row + 1) * form.width
    if row > 0 and wrapped.has(row - 1) {
      lines[lines.size - 1].end = end
    } else {
      lines.push(Span { start: row * form.width, end })
    }
  }

  rows = form.rows.map(without_drawn_cursor)
  cells = rows.join([])
  masked =
    lines.flat_map(line => typed.mask(line.of(cells), cells[..line.start].last_items(form.width)))
  var sheet = Sheet { cells, masked, form: Grid { ..form, rows }, lines }
  for phrase in phrases_on(form) {
    span = sheet.span_of(phrase)
    if wraps.cuts_start(phrase, form) { sheet.cuts.add(span.start) }
    if wraps.cuts_end(phrase, form) { sheet.cuts.add(span.end) }
  }

  sheet
}

// One reversed cell is likelier to be a cursor than a field, and would split the field it's in.
fn without_drawn_cursor(row: [Cell]) -> List<Cell> {
  List.filled_by(row.size, at => {
    cell = row[at]
    if not cell.style.reverse { return copy cell }
    around = row[max(at - 1, 0)..min(at + 2, row.size)]
    if around.count(each => each.style.reverse) > 1 { return copy cell }
    underline = around.any(each => each.style.underline)
    Cell { ..cell, style: tui.Style { ..cell.style, reverse: false, underline } }
  })
}

pub fn Sheet.point(self, place: Size) -> Point {
  Point { row: place / @form.width, column: place % @form.width }
}

pub fn Sheet.place(self, point: Point) -> Size { point.row * @form.width + point.column }

pub fn Sheet.places(self, row: Size, columns: Span) -> Span { columns.shifted(row * @form.width) }

pub fn Sheet.span_of(self, phrase: Phrase) -> Span {
  Span {
    start: @places(phrase.row, phrase.span).start,
    end: @places(phrase.last_row(), phrase.last_span()).end,
  }
}

pub fn Sheet.search(self, spans_in: fn([Cell]) -> List<Span>) -> List<Span> {
  @lines.flat_map(line => spans_in(line.of(@masked)).map(span => span.shifted(line.start)))
}

// Returns a span without the spaces and underscores at its ends, or none if that's all it has.
pub fn Sheet.unpadded(self, span: Span) -> Span? {
  cells = span.of(@masked)
  first = try cells.find_where(cell => cell.char is not ' ' | '_')
  last = try cells.find_last_where(cell => cell.char is not ' ' | '_')
  Span { start: first, end: last + 1 }.shifted(span.start)
}

// Finds the numbers that are spread over several fields, such as [12 ].[5 ]. `frames` are the
// places of the fields' brackets and padding.
pub fn Sheet.cut_at_frames(edit self, frames: Set<Size>) {
  for line in copy @lines {
    places = line.places().filter(place => not frames.has(place))
    for at in 1..places.size {
      if places[at] == places[at - 1] + 1 { continue }
      before = places[..at].last_items(2).map(place => copy @cells[place])
      after = places[at..].first_items(2).map(place => copy @cells[place])
      is_spaced = @cells[places[at - 1]].char == ' ' or @cells[places[at]].char == ' '
      if meet_in_number(before, after) and not is_spaced {
        @cuts.extend([Size(places[at - 1] + 1), places[at]])
      }
    }
  }
}

// All of the form's text that's listed comes through here, so that part of a number never looks
// whole. `shown` is as much of the span as is to be listed.
pub fn Sheet.text_as(self, span: Span, shown: [Cell]) -> Text {
  has_digit = shown.any(cell => cell.is_digit())
  marked(text_of(shown), has_digit and @is_cut(span.start), has_digit and @is_cut(span.end))
}

pub fn Sheet.text(self, span: Span) -> Text { @text_as(span, span.of(@cells)) }

pub fn Sheet.is_cut(self, edge: Size) -> Bool {
  @cuts.has(edge) or meet_in_number(@cells[..edge], @cells[edge..])
}
