// The form's screen at one moment, and what it means to the pacer, the board and the viewer.
import extra/tui
import ./board { Board, Change }
import ./grid { Grid, Point, Span, cursor_of }
import ./label { Field }
import ./pacer { Look }
import ./pen { Pen }
import ./phrases { letters_of }
import ./trail { Echo }
import ./typist { Place, Typist, with_trail }
import ./view { Focus }
import ./viewer { Viewer }

pub data Glance {
  form: Grid,
  cursor: Point?,
  is_updating: Bool,
  // With no cursor, these are the echoes of the courier's typing, and the last screen that settled
  // with them added.
  trail: List<Echo>,
  typed_on: Grid?,
}

pub fn Glance.at(pane: tui.Pane, viewer: Viewer, typist: Typist, pen: Pen, board: Board) -> Glance {
  claim result.cursor == cursor_of(pane)

  form = Grid.of(pane)
  cursor = cursor_of(pane)
  trail: List<Echo> = if cursor is none {
    typist.trail(viewer, form, pen.printed, board.warnings())
  } else {
    []
  }

  typed_on = if trail.is_empty() {
    none
  } else {
    some(with_trail(viewer.settled_form, form, trail))
  }

  Glance { form, cursor, is_updating: pane.is_updating(), trail, typed_on }
}

// Returns the screen to compare it with, so that only the form's own changes are left.
fn Glance.before(self, viewer: Viewer) -> read Grid { @typed_on else viewer.settled_form }

pub fn Glance.for_pacer(self, viewer: Viewer, typist: Typist) -> Look {
  before = @before(viewer)
  Look {
    form: @form,
    shown: viewer.form,
    field: viewer.focus.field.columns,
    cursor: @cursor,
    insertion_point: if viewer.has_cursor { viewer.focus.point } else { none },
    is_updating: @is_updating,
    is_wiped: 2 * @form.text_count() < before.text_count(),
    hidden_activity: if @cursor is none {
      typist.activity(viewer, before, @form, @trail)
    } else {
      :unknown
    },
  }
}

pub fn Glance.for_board(self, viewer: Viewer, is_settled: Bool, is_pause: Bool) -> Change {
  Change { before: @before(viewer), after: @form, typing: @typing(viewer), is_settled, is_pause }
}

// Returns how far the courier may have typed in the active field since it was last shown.
fn Glance.typing(self, viewer: Viewer) -> Focus {
  Focus { point, field } = viewer.focus
  furthest = if @cursor is some(moved)
      and moved.column > point.column
      and Field.at(@form, moved).is_same(field) {
    moved
  } else {
    point
  }

  Focus { point: furthest, field: field.stretched_to(Field.at(@form, furthest).columns.end) }
}

// Shows it as a screen that has settled. If it has no cursor, the typist says where to go.
pub fn Glance.settle(
  self,
  edit viewer: Viewer,
  edit typist: Typist,
  board: Board,
  now: MonotonicTime,
) {
  has_new_prompt = @has_new_prompt(viewer, board)
  if @cursor is none {
    Place { start, end } = typist.settle(viewer, @form, @trail, now)
    viewer.settle(@form, none, has_new_prompt, start)
    if end > start.column { viewer.step(@form, end) }
  } else {
    typist = Typist.new()
    viewer.settle(@form, @cursor, has_new_prompt)
  }
}

// Whether the active field has a prompt in it that the courier didn't type.
fn Glance.has_new_prompt(self, viewer: Viewer, board: Board) -> Bool {
  typed_at = @cursor
    else @trail.last().map(last => Point { row: last.row, column: last.start })
    else return false
  Focus { point, field } = viewer.focus
  prompt = Span { start: field.columns.start, end: Field.at(@form, typed_at).columns.start }
  if typed_at.row != field.row or prompt.end <= prompt.start { return false }

  row = @form.rows[field.row]
  was_echoed = typed_at == point and row == viewer.form.rows[field.row]
  was = field.columns.of(viewer.settled_form.rows[field.row])
  not was_echoed
    and letters_of(prompt.of(row)) != ""
    and not board.untyped(was, prompt.of(row)).is_empty()
}
