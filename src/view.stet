// Which of the form's rows and columns are on the handheld.
import ./axis
import ./decoration { is_padding }
import ./grid { Cell, Grid, Point, Span }
import ./label { Field }

// The insertion point, and the field that it's in.
pub data Focus { point: Point, field: Field }

pub data Room { rows: Size, columns: Size } where rows >= 1, columns >= 1

// Every row loses the same columns, so a value always stays under its heading.
pub data View { rows: List<Size> = [], columns: List<Size> = [] }

pub fn View.shows(self, point: Point) -> Bool {
  @rows.has(point.row) and @columns.has(point.column)
}

// Whether none of the span is past an edge.
pub fn View.covers(self, row: Size, span: Span) -> Bool {
  @rows.has(row)
    and @columns.any(column => column <= span.start)
    and @columns.any(column => column >= span.end - 1)
}

pub fn View.position_of(self, point: Point) -> Point? {
  Point { row: try @rows.find(point.row), column: try @columns.find(point.column) }
}

// A new page is squeezed afresh. If the view has to move, it starts from the page's top left.
pub fn View.for_new_page(self, point: Point) -> View {
  if not @shows(point) { return View {} }
  View { rows: @rows.first_items(1), columns: @columns.first_items(1) }
}

pub spec fn View.fits(self, form: Grid, room: Room) -> Bool {
  @rows.size <= room.rows
    and @columns.size <= room.columns
    and (every row in @rows { row < form.rows.size })
    and (every column in @columns { column < form.width })
}

// Rows and columns are in order. A row that's squeezed out has no text, and a cell that's squeezed
// out is no digit, and only repeats the two before it, so a gap stays a gap.
pub spec fn View.hides_only_space(self, form: Grid) -> Bool {
  (every at in 1..@rows.size {
    @rows[at - 1] < @rows[at]
      and every row in @rows[at - 1] + 1..@rows[at] { has_no_text(form.rows[row]) }
  })
    and every at in 1..@columns.size {
      @columns[at - 1] < @columns[at] and every column in @columns[at - 1] + 1..@columns[at] {
        every row in @rows { only_repeats(form.rows[row], column) }
      }
    }
}

pub spec fn has_no_text(row: [Cell]) -> Bool {
  every cell in row { not cell.is_text() }
}

pub spec fn only_repeats(row: [Cell], column: Int) -> Bool {
  row[column].char is not '0'..='9' | 'a'..='z' | 'A'..='Z'
    and every at in max(column - 2, 0)..column { row[at].char == row[column].char }
}

// What's left off the bottom line for being in view really is, but for what's squeezed out of a
// gap.
pub proof fn covered_text_is_shown(
  view: View,
  form: Grid,
  room: Room,
  row: Size,
  span: Span,
  column: Size,
) {
  require view.fits(form, room),
    view.hides_only_space(form),
    view.covers(row, span),
    span.has(column)
  claim view.rows.has(row) and (view.columns.has(column) or only_repeats(form.rows[row], column))

  next = view.columns.find_where(each => each >= column) else return
  prove every at in 0..view.columns.size { view.columns[0] <= view.columns[at] }
  prove view.columns[next] == column or (next > 0 and view.columns[next - 1] < column)
}

// Pans, if that's needed to show the focus. On entering a field, it also makes room for the field's
// label and value, as far as they fit.
pub fn View.follow(self, form: Grid, room: Room, focus: Focus, is_entering: Bool) -> View {
  require form.has(focus.point)
  claim result.shows(focus.point) and result.fits(form, room) and result.hides_only_space(form)
  claim is_entering
    or result == @hold(form, room, focus)
    or not @hold(form, room, focus).shows(focus.point)

  (row_wishes, column_wishes) = if is_entering { wishes(form, room, focus) } else { ([], []) }
  rows = axis.follow(@rows, needed_rows(form, focus), room.rows, focus.point.row, row_wishes)
  needed = needed_columns(form, rows, focus)
  View {
    rows,
    columns: axis.follow(@columns, needed, room.columns, focus.point.column, column_wishes),
  }
}

// Stays where it is, wherever the focus has gone.
pub fn View.hold(self, form: Grid, room: Room, focus: Focus) -> View {
  claim result.fits(form, room) and result.hides_only_space(form)
  claim if @fits(form, room) {
    result.rows.starts_with(@rows.first_items(1))
      and result.columns.starts_with(@columns.first_items(1))
  }

  rows = axis.hold(@rows, needed_rows(form, focus), room.rows)
  View { rows, columns: axis.hold(@columns, needed_columns(form, rows, focus), room.columns) }
}

pub fn View.pan(self, form: Grid, room: Room, focus: Focus, down: Int, right: Int) -> View {
  claim result.fits(form, room) and result.hides_only_space(form)

  rows = axis.pan(@rows, needed_rows(form, focus), room.rows, down)
  View { rows, columns: axis.pan(@columns, needed_columns(form, rows, focus), room.columns, right) }
}

// Whether a row would open a gap with no words or digits to put in it, as a leader or a rule does
// while it's half painted.
pub fn View.is_jolted_by(self, row: Size, cells: [Cell]) -> Bool {
  if is_squeezed_out(row, @rows) {
    return not has_nothing_to_show(cells) and not cells.any(cell => cell.is_alphanumeric())
  }

  if not @rows.has(row) { return false }

  var opens_gap = false
  for column in 0..cells.size {
    if is_padding(cells, column) or not is_squeezed_out(column, @columns) { continue }
    if cells[..column + 1].last_items(3).any(cell => cell.is_alphanumeric()) { return false }
    opens_gap = true
  }

  opens_gap
}

fn is_squeezed_out(line: Size, shown: [Size]) -> Bool {
  shown.any(each => each < line) and shown.any(each => each > line) and not shown.has(line)
}

// How much of a long field to show past the cursor.
const typing_room = 3

// Returns the rows and the columns that it would be good to show, best first.
fn wishes(form: Grid, room: Room, focus: Focus) -> (List<Span>, List<Span>) {
  Focus { point, field } = focus
  Span { start, end } = field.columns
  label_start = min(field.label_start.column, start)
  near_start = max(point.column - room.columns / 2, start)
  near_end = min(point.column + typing_room, end)
  last_text =
    form.rows[point.row][..end].find_last_where(cell => cell.is_text() and cell.char != ']')
  value_end = if last_text is some(column) { max(column + 1, near_end) } else { near_end }

  with_words: List<Span> = match field.kind {
    :tick_box(words) => [Span { ..words, start: label_start }, Span { ..words, start }]
    :ordinary | :choice => []
  }

  columns = with_words + [
    Span { start: label_start, end },
    Span { start: label_start, end: value_end },
    Span { start, end: value_end },
    Span { start: label_start, end: near_end },
    Span { start: near_start, end: near_end },
  ]

  ([Span { start: field.label_start.row, end: point.row + 1 }], columns)
}

fn needed_rows(form: Grid, focus: Focus) -> List<Bool> {
  claim result.size == form.rows.size
  claim every row in 0..result.size {
    result[row] or (row != focus.point.row and has_no_text(form.rows[row]))
  }

  List.filled_by(
    form.rows.size,
    row => row == focus.point.row or not has_nothing_to_show(form.rows[row]),
  )
}

// Borders don't count, but an empty field that's underlined or reversed does.
fn has_nothing_to_show(row: [Cell]) -> Bool {
  shaded = row.count(cell => cell.style.underline or cell.style.reverse)
  row.all(cell => cell.char == ' ' or cell.is_border()) and (shaded == 0 or shaded == row.size)
}

fn needed_columns(form: Grid, rows: [Size], focus: Focus) -> List<Bool> {
  require rows.all(row => row < form.rows.size)
  claim result.size == form.width
  claim every column in 0..result.size {
    result[column]
      or (column != focus.point.column
        and every row in rows { only_repeats(form.rows[row], column) })
  }

  // The active field keeps its full width, so that typing doesn't push its neighbors along.
  has_field = rows.has(focus.field.row)
  List.filled_by(form.width, column => {
    column == focus.point.column
      or (has_field and focus.field.columns.has(column))
      or not rows.all(row => is_padding(form.rows[row], column))
  })
}
