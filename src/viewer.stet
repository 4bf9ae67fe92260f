// The courier's window on the form. It's told what the screen has and where the cursor has come to
// rest, and never sees the cursor's travels in between.
import extra/tui
import ./controls { Mode }
import ./entries { Entry }
import ./grid { Cell, Grid, Point, Span, cells_of }
import ./label { Field }
import ./minimap
import ./picture { Handheld, Picture }
import ./read_back { Motion, ReadBack }
import ./scrap { is_scrap, scrap_at, spare_scrap, strands_digit }
import ./strip { Strip }
import ./view { Focus, View }

pub type Viewer {
  pub readonly handheld: Handheld,
  pub readonly form: Grid,
  pub readonly focus: Focus,
  pub readonly view: View,
  pub readonly has_cursor: Bool = true,
  pub readonly mode: Mode = :following,
  pub readonly settled_form: Grid,           // The screen as it was when the last repaint ended.
  pub readonly read_back: ReadBack? = none,  // It's shown in place of the view.
}
  claim (@read_back is not none) == (@mode is :reading_back)
  claim if @read_back is some(list) { list.handheld == @handheld }
  claim @form.has(@focus.point) and (@mode is not :following or @view.shows(@focus.point))
  claim @focus.field.has(@focus.point)
  claim @view.fits(@form, @handheld.room()) and @view.hides_only_space(@form)

spec fn Viewer.has_held(self, was: View) -> Bool {
  if was.hold(@form, @handheld.room(), @focus) returns held {
    @view == held or not held.shows(@focus.point)
  }
}

pub fn Viewer.new(handheld: Handheld, form: Grid) -> Viewer {
  point = Point { row: 0, column: 0 }
  focus = Focus { point, field: Field.at(form, point) }
  view = View {}.follow(form, handheld.room(), focus, is_entering: true)
  Viewer { handheld, form, focus, view, settled_form: form }
}

// Shows a screen that the form has finished painting. `has_new_prompt` means that it has put one
// where the courier was typing, and `hidden_point` is where to go if there's no cursor.
pub fn Viewer.settle(
  edit self,
  form: Grid,
  cursor: Point?,
  has_new_prompt: Bool = false,
  hidden_point: Point? = none,
) {
  claim identical(@form, form)
  claim if cursor is some(point) { @focus.point == point and @has_cursor }

  // The label is found afresh, unless the cursor is still in a field whose label is still there.
  claim @focus.field == Field.at(form, @focus.point)
    or (not has_new_prompt
      and @focus.field.is_same(old @focus.field)
      and every source in old @focus.field.sources { source.is_on(form) })

  // Within a field, the view is held still unless that would lose the insertion point.
  claim if @focus.field.is_same(old @focus.field) { @has_held(old @view) }

  point = cursor else hidden_point else @focus.point
  field = if has_new_prompt {
    Field.at(form, point)
  } else {
    @focus.field.after_move(@form, form, point)
  }

  is_entering = not field.is_same(@focus.field)
  is_new_page = is_entering and form.is_new_page_after(@settled_form)
  from = if is_new_page { @view.for_new_page(point) } else { copy @view }

  @show(form, Focus { point, field }, from, is_entering)
  @has_cursor = cursor is not none
  @settled_form = form
}

// Shows the echo of a key, which has moved the insertion point along its row.
pub fn Viewer.step(edit self, form: Grid, column: Size) {
  proved require @focus.field.columns.start <= column
  claim @focus.point == Point { row: old @focus.point.row, column }
  claim @focus.field.is_same(old @focus.field) and @has_held(old @view)

  focus = Focus {
    point: Point { ..@focus.point, column },
    field: @focus.field.stretched_to(column + 1),
  }

  @show(@steadied(form, is_echo: true), focus, @view, is_entering: false)
}

// Shows a screen that the form is still painting.
pub fn Viewer.refresh(edit self, form: Grid) {
  claim @focus == old @focus and @has_held(old @view)

  @show(@steadied(form, is_echo: false), @focus, @view, is_entering: false)
}

// Until the cursor rests, a row that would only jolt the view stays as it was. So does the
// courier's own if it has only lost text, or putting that back would look like an echo.
fn Viewer.steadied(self, form: Grid, is_echo: Bool) -> Grid {
  rows = List.filled_by(form.rows.size, row => {
    was = @form.rows[row]
    now = form.rows[row]
    if row == @focus.point.row {
      if is_echo { return copy now }
      if has_only_lost_text(was, now) { return copy was }
    }

    if @view.is_jolted_by(row, now) { copy was } else { copy now }
  })

  Grid { width: form.width, rows }
}

fn has_only_lost_text(was: [Cell], now: [Cell]) -> Bool {
  every at, cell in now { cell == was[at] or cell.char == ' ' }
}

pub fn Viewer.resize(edit self, handheld: Handheld) {
  // Panning by nothing takes up any room that has been gained.
  from = @view.pan(@form, handheld.room(), @focus, 0, 0)
  @view = if @mode is :following {
    from.follow(@form, handheld.room(), @focus, is_entering: true)
  } else {
    from
  }

  @handheld = handheld
  if edit @read_back is some(list) { list.resize(handheld) }
}

// Returns the part of the form that the courier can see.
pub fn Viewer.in_sight(self) -> View {
  claim if @read_back is none { result == @view } else { result.rows.is_empty() }

  if @read_back is none { @view } else { View {} }
}

pub fn Viewer.start_panning(edit self) {
  require @mode is :following

  @mode = :panning
}

pub fn Viewer.pan(edit self, down: Int, right: Int) {
  require @mode is :panning

  @view = @view.pan(@form, @handheld.room(), @focus, down, right)
}

pub fn Viewer.start_reading(edit self, entries: [Entry]) {
  require @mode is :panning

  @mode = :reading_back
  @read_back = ReadBack.new(entries, @handheld)
}

pub fn Viewer.update_list(edit self, entries: [Entry]) {
  if edit @read_back is some(list) { list.update(entries) }
}

pub fn Viewer.move_list(edit self, motion: Motion) {
  if edit @read_back is some(list) { list.move(motion) }
}

// Ends panning, or closes the read-back.
pub fn Viewer.return_to_cursor(edit self) {
  claim @mode is :following and @read_back is none
  claim if (old @view).shows(@focus.point) { @view == old @view }

  if not @view.shows(@focus.point) {
    @view = @view.follow(@form, @handheld.room(), @focus, is_entering: true)
  }

  @mode = :following
  @read_back = none
}

fn Viewer.show(edit self, form: Grid, focus: Focus, from: View, is_entering: Bool) {
  require form.has(focus.point)
  proved require focus.field.has(focus.point)
  claim @focus == focus and identical(@form, form)

  room = @handheld.room()
  @view = if @mode is :following {
    from.follow(form, room, focus, is_entering)
  } else {
    @view.hold(form, room, focus)
  }

  @form = form
  @focus = focus
}

pub fn Viewer.picture(self, bottom: Strip? = none) -> Picture {
  // Each line fits the handheld, and has the form's own cells, but for a scrap, and their marks.
  claim result.handheld == @handheld and result.body.size == @view.rows.size
  claim result.body.size <= @handheld.room().rows
  claim every at, line in result.body {
    line.cells.size <= @handheld.columns - 2
      and line.shows(@form.rows[@view.rows[at]], @view.columns, @left_out(@view.rows[at]))
  }

  // The top line has the field's label. If that's cut, it still gets about half of the line.
  claim if @mode is :following {
    result.top.reads(@focus.field.label, 0)
      and result.top.cells.size >= min(@focus.field.label.size, @handheld.columns / 2)
  }

  // The map doesn't cover the label's mark, and the bottom line is the one that was given.
  claim result.top.cells.size + 2 + result.map.size <= @handheld.columns
  claim identical(result.bottom, bottom)

  // The cursor is on the cell that has the insertion point.
  claim if @has_cursor and @mode is :following {
    result.cursor is some(cursor)
      and @view.rows.get(cursor.row) == @focus.point.row
      and @view.columns.get(cursor.column) == @focus.point.column
  }

  map = minimap.draw(@form, @view, @focus.point, @handheld.columns)
  Picture {
    handheld: @handheld,
    top: @top_line(@handheld.room().columns - map.size),
    map,
    body: @view.rows.map(row => Strip.squeezed(@form.rows[row], @view.columns, @left_out(row))),
    bottom,
    cursor: if @has_cursor { @view.position_of(@focus.point) } else { none },
  }
}

// Returns the columns of a row that show as spaces. The word that's being typed stays, however much
// of it is cut.
fn Viewer.left_out(self, row: Size) -> Span {
  // A word that's wholly in view is never left out.
  spec cells = @form.rows[row]
  claim every column in 0..cells.size {
    if result.has(column) { is_scrap(cells, @view.columns[0], column) }
  }

  // All of a scrap is, unless the courier may be typing there or a digit comes just after it.
  spec cursor = @focus.point.column
  spec whole = scrap_at(cells, @view.columns[0])
  claim result == whole
    or (@mode is :following
      and row == @focus.point.row
      and every at in whole.end..cursor { not @has_cursor and cells[at].char == ' ' })
    or any at in whole.end..min(whole.end + 2, cells.size) { cells[at].is_digit() }

  // The courier sees the cell at the insertion point, and the one before, unless that ends a label.
  claim if @mode is :following and row == @focus.point.row {
    not result.has(cursor)
      and if result.has(cursor - 1) {
        @has_cursor
          and cells[cursor - 1].char is ':' | '：'
          and cursor == @focus.field.columns.start
      }
  }

  claim every column in @view.columns { not strands_digit(cells, result, column) }

  scrap = spare_scrap(@form.rows[row], @view.columns[0], @view.columns[@view.columns.size - 1])
  is_typed_in = @mode is :following and row == @focus.point.row and scrap.overlaps(@typing_place())
  if is_typed_in { Span { ..scrap, end: scrap.start } } else { scrap }
}

// Returns the columns that show the courier where they're typing, which run from the last character
// to the insertion point.
fn Viewer.typing_place(self) -> Span {
  Focus { point, field } = @focus
  row = @form.rows[point.row]
  var last = max(point.column - 1, 0)

  // With no cursor, only text shows the place, even if it's the end of a label.
  while not @has_cursor and last > field.columns.start and row[last].char == ' ' { last -= 1 }
  ends_label = @has_cursor and last < field.columns.start and row[last].is_colon()
  Span { start: if ends_label { point.column } else { last }, end: point.column + 1 }
}

fn Viewer.top_line(self, width: Size) -> Strip {
  title = if @mode is :following { @focus.field.label } else { cells_of("PAN arrows, Esc") }
  Strip.styled(title, 0, min(title.size, width), tui.Style { bold: true })
}
