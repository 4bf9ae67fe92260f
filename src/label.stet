// Working out which label belongs to a field.
import ./field { brackets_in, ends_prompt, field_at, has_same_shading, shaded_field }
import ./grid { Cell, Grid, Point, Span, cells_of, text_of }
import ./phrases { blank_out, letters_of, phrases_in }

pub data Field {
  row: Size,
  columns: Span,
  label: List<Cell>,  // This is empty if no label was found.
  label_start: Point,
}

pub fn Field.at(form: Grid, cursor: Point) -> Field {
  require form.has(cursor)

  row = form.rows[cursor.row]
  columns = field_at(row, cursor.column)
  shading = shaded_field(row, cursor.column).map(_ => copy row[cursor.column])
  beside = label_beside(without_values(row, shading)[..columns.start], cursor.row)
  above = label_above(form, cursor.row, columns, shading)

  labels = choose(beside, above)
  Field {
    row: cursor.row,
    columns,
    label: cells_of(labels.map(label => label.text).join(" / ")),
    label_start: labels.first()?.start else Point { row: cursor.row, column: columns.start },
  }
}

// Returns the field that's active now. It's still this one if the cursor hasn't left it, so that
// typing something like "corner: dented" doesn't change its label.
pub fn Field.after_move(self, before: Grid, form: Grid, cursor: Point) -> Field {
  found = Field.at(form, cursor)
  is_still_inside = cursor.row == @row
    and @columns.start < found.columns.start <= cursor.column <= @columns.end
    and not @label.is_empty()
    and before.rows[@row][..@columns.start] == form.rows[@row][..@columns.start]

  if is_still_inside { @stretched_to(found.columns.end) } else { found }
}

pub fn Field.stretched_to(self, end: Size) -> Field {
  Field { ..self, columns: Span { start: @columns.start, end: max(@columns.end, end) } }
}

pub fn Field.is_same(self, other: Field) -> Bool {
  @row == other.row and @columns.start == other.columns.start and @label == other.label
}

data Label { text: Text, start: Point, is_prompt: Bool }

// `is_heading` means that it's one of several, over a column of fields.
data LabelAbove { label: Label, is_adjacent: Bool, is_heading: Bool }

fn choose(beside: Label?, above: LabelAbove?) -> List<Label> {
  match (beside, above) {
    (some(left), some(top)) if top.is_heading and not top.label.is_prompt => [left, top.label]
    (some(left), some(top)) if top.is_adjacent and top.label.is_prompt and not left.is_prompt => [
      top.label,
    ]
    (some(left), _) => [left]
    (none, some(top)) => [top.label]
    (none, none) => []
  }
}

// Blanks out other fields, so that what's typed in one isn't taken for a label.
fn without_values(row: [Cell], shading: Cell?) -> List<Cell> {
  var rest = row.map(cell => if shading is some(like) and has_same_shading(cell, like) {
    Cell {}
  } else {
    cell
  })

  for span in brackets_in(row) { blank_out(edit rest, span) }
  rest
}

fn label_beside(before: [Cell], row: Size) -> Label? {
  // The x in "Size [  ] x [  ]" isn't a label.
  phrase = try phrases_in(before).last_where(span => letters_of(span.of(before)) is not "" | "x")
  read_label(before, row, after_other_fields(before, phrase))
}

// Returns the "Height:" of "Width: 12 Height:".
fn after_other_fields(row: [Cell], phrase: Span) -> Span {
  var start = phrase.start, is_in_value = false
  for at in phrase.start..phrase.end - 1 {
    if row[at].char == ':' { is_in_value = true }
    if is_in_value and row[at].is_digit() and row[at + 1].char == ' ' {
      start = at + 2
      is_in_value = false
    }
  }

  Span { start, end: phrase.end }
}

// Looks upward, past rules and other fields, as far as an empty row.
fn label_above(form: Grid, field_row: Size, columns: Span, shading: Cell?) -> LabelAbove? {
  for row in reverse 0..field_row {
    cells = without_values(form.rows[row], shading)
    phrases = phrases_in(cells)
    if phrases.first_where(span => span.start < columns.end and columns.start < span.end)
        is some(phrase) {
      if letters_of(phrase.of(cells)).is_empty() { continue }

      // After a prompt, this would be the value of the field above.
      is_value = any at in 0..phrase.start { ends_prompt(cells, at) }
      is_boxed = shading is not none or form.rows[field_row][columns.start].char == '['
      return LabelAbove {
        label: read_label(cells, row, phrase),
        is_adjacent: row == field_row - 1,
        is_heading: is_boxed
          and not is_value
          and phrases.size > 1
          and (phrase.start - columns.start).abs() <= 3,
      }
    }

    if form.rows[row].all(cell => cell == form.rows[row][0]) and form.rows[row][0].char == ' ' {
      break
    }
  }

  none
}

fn read_label(cells: [Cell], row: Size, phrase: Span) -> Label {
  Label {
    text: text_of(phrase.of(cells)).trim_chars(ascii_set(" .:>")),
    start: Point { row, column: phrase.start },
    is_prompt: ends_prompt(cells[..phrase.end], phrase.end - 1),
  }
}
