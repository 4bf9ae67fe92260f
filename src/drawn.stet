// Finding every field that the form has drawn, with no cursor to say where they are.
import ./field { brackets_in }
import ./grid { Point, Span }
import ./label { Field, Label }
import ./sheet { Sheet }
import ./tick_box { boxes_in }

pub type Kind = box | bracketed

pub data Drawn {
  kind: Kind,
  span: Span,
  value: Span?,
  labels: List<Label>,  // Those that the top line would show.
}

pub fn drawn_fields(sheet: Sheet) -> List<Drawn> {
  var fields = List<Drawn>(), is_taken = List.filled(sheet.cells.size, false)
  for kind in Kind.all {
    for span in candidates(sheet, kind) {
      // A box's words may have brackets in them.
      if is_taken[span.start] and is_taken[span.end - 1] { continue }
      field = Drawn.at(sheet, kind, span) else continue
      for at in field.own_places(sheet) { is_taken[at] = true }
      fields.push(field)
    }
  }

  fields
}

fn candidates(sheet: Sheet, kind: Kind) -> List<Span> {
  match kind {
    :box => List
      .filled_by(
        sheet.form.rows.size,
        row => boxes_in(sheet.form.rows[row]).map(box => sheet.places(row, box)),
      )
      .join([])
    :bracketed => sheet.search(brackets_in)
  }
}

// Returns none if it may not be a field.
fn Drawn.at(sheet: Sheet, kind: Kind, span: Span) -> Drawn? {
  inside = Span { start: span.start + 1, end: span.end - 1 }
  if inside.start == inside.end { return none }
  found = Field.at(sheet.form, sheet.point(inside.start))
  field = Drawn { kind, span, value: value_in(sheet, inside), labels: found.sources }
  is_field = match kind {
    // The top line takes "Dented ( )" for one piece of text.
    :box => sheet.places(found.row, found.columns).start == span.start
    :bracketed =>
      field.value != inside or field.is_prompted(sheet) or not is_before_word(sheet, span)
  }

  if is_field { field } else { none }
}

// An empty field may show a pattern, such as __/__/____ or a row of dots.
fn value_in(sheet: Sheet, inside: Span) -> Span? {
  cells = inside.of(sheet.cells)
  is_pattern = (cells.any(cell => cell.char == '_')
      and cells.all(cell => cell.char is '_' | ' ' | '/' | '-' | ':' | '.'))
    or (cells.size > 1 and cells.all(cell => cell.char == '.'))
  if is_pattern { none } else { sheet.unpadded(inside) }
}

// Whether a sentence goes on after it, as in "Press [F10] to finish".
fn is_before_word(sheet: Sheet, span: Span) -> Bool {
  Point { row, column } = sheet.point(span.end - 1)
  sheet.form.rows[row][column + 1..].first_items(2).any(cell => cell.is_alphanumeric())
}

// Whether a prompt leads to it, with nothing in between.
fn Drawn.is_prompted(self, sheet: Sheet) -> Bool {
  @labels.first() is some(label) and label.is_prompt and @is_next_to(label, sheet)
}

fn Drawn.is_next_to(self, label: Label, sheet: Sheet) -> Bool {
  row = sheet.point(@span.start).row
  if label.start.row != row { return label.start.row == row - 1 }
  not sheet.cells[span_of(label, sheet).end..@span.start].any(cell => cell.is_text())
}

fn span_of(label: Label, sheet: Sheet) -> Span {
  Span { start: 0, end: label.cells.size }.shifted(sheet.place(label.start))
}

// A space in a label may stand for a value that has been left out of it.
pub fn places_of(label: Label, sheet: Sheet) -> List<Size> {
  span = span_of(label, sheet)
  span.places().filter(at => label.cells[at - span.start].char != ' ')
}

// Returns the field and the label that's its alone. A question, or a label above, may also be
// something else, such as another field's value.
pub fn Drawn.own_places(self, sheet: Sheet) -> List<Size> {
  var places = @span.places()
  if @labels.first() is some(label) and label.start.row == sheet.point(@span.start).row {
    places.append(places_of(label, sheet))
  }

  places
}
