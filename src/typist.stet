// Where the courier is typing while the form hides its cursor.
import ./echo { Key }
import ./grid { Cell, Grid, Point }
import ./highlight { new_highlight }
import ./news { Phrase }
import ./pacer { Activity }
import ./trail { Echo, Search }
import ./view { Focus }
import ./viewer { Viewer }

// The field is the one at `start`, so that nothing typed after that becomes its label. The
// insertion point is on the same row, at the column `end`.
pub data Place { start: Point, end: Size }

pub type Typist {
  keys: List<Key> = [],  // The characters and Backspaces that haven't been seen to do anything.
  // When a screen that doesn't show them means that they were ignored.
  expires: MonotonicTime? = none,
  // How many of them came before the last other key. It's none once a later one has been echoed.
  last_command: Size? = 0,
  // The highlights that aren't new, while the insertion point is where typing was seen.
  known_form: Grid? = none,
  has_new_command: Bool = false,  // One has come since the screen last settled.
}

pub fn Typist.new() -> Typist { Typist {} }

pub fn Typist.note_keys(edit self, keys: [Key], is_command: Bool, expires: MonotonicTime) {
  @keys.append(keys.filter(key => key is :text(_) | :erase))
  @expires = expires
  if is_command {
    @last_command = @keys.size
    @has_new_command = true
  }
}

// Returns the echoes that a screen has gained since the last one settled.
pub fn Typist.trail(
  self,
  viewer: Viewer,
  form: Grid,
  printed: Size,
  warnings: [Phrase],
) -> List<Echo> {
  if @keys.is_empty() { return [] }
  Search {
    before: viewer.settled_form,
    after: form,
    focus: viewer.focus,
    keys: @keys,
    last_command: @last_command,
    printed,
    warnings,
  }.trail()
}

// Returns an earlier screen with the typing added, so that only the form's own changes are left.
pub fn with_trail(before: Grid, after: Grid, trail: [Echo]) -> Grid {
  var rows = copy before.rows
  for Echo { row, cells, .. } in trail {
    for at in cells.start..cells.end { rows[row][at] = after.rows[row][at] }
  }

  Grid { ..before, rows }
}

// `before` is the last screen that settled, with the trail added.
pub fn Typist.activity(self, viewer: Viewer, before: Grid, form: Grid, trail: [Echo]) -> Activity {
  if @may_be_half_painted(viewer, before, form, trail) { return :repainting(form.text_count()) }
  last = trail.last() else return :unknown

  // A form that shows its cursor may hide it for a repaint, which stalls after the echo.
  may_be_stalled = viewer.has_cursor
    and last.row == viewer.focus.point.row
    and form.text_count() < before.text_count()
  if may_be_stalled { :unknown } else { :typing }
}

fn Typist.may_be_half_painted(
  self,
  viewer: Viewer,
  before: Grid,
  form: Grid,
  trail: [Echo],
) -> Bool {
  field = viewer.focus.field

  // What seems to have been erased on another row may only be still to come.
  if trail.last() is some(last) and last.row != field.row { return last.end == last.start }

  has_lost_text = any at in 0..field.columns.end {
    before.rows[field.row][at].char != ' ' and form.rows[field.row][at].char == ' '
  }

  @known_form is not none
    and (has_lost_text or (trail.is_empty() and place_to_stay(viewer, form) is none))
}

// Returns the place in the active field to stay at, or none if that field has gone.
fn place_to_stay(viewer: Viewer, form: Grid) -> Place? {
  Focus { point, field } = viewer.focus

  // The insertion point may be just past a full field.
  start = try [point, Point { ..point, column: max(point.column - 1, 0) }].first_where(
    each => field.after_move(viewer.settled_form, form, each).is_same(field)
  )
  Place { start, end: point.column }
}

// Takes in a screen that has settled with no cursor.
pub fn Typist.settle(
  edit self,
  viewer: Viewer,
  form: Grid,
  trail: [Echo],
  now: MonotonicTime,
) -> Place {
  @forget_keys(trail.last()?.used else 0, now)

  staying = if @known_form is none { none } else { place_to_stay(viewer, form) }
  is_typing = not trail.is_empty() or staying is not none

  // A command may bring back a highlight on purpose.
  if replace(edit @has_new_command, false) { @known_form = none }
  known = @known_form.take() else copy viewer.settled_form
  highlight = new_highlight(known, form, viewer.focus.point, is_typing)

  if trail.last() is some(last) and (highlight is none or not @has_moved_on(last, known, form)) {
    @known_form = if highlight is none { remembered(known, form) } else { copy form }
    return Place {
      start: Point { row: last.row, column: last.start },
      end: min(last.end, form.width - 1),
    }
  }

  if highlight is none and staying is some(place) {
    @known_form = remembered(known, form)
    return place
  }

  start = highlight else viewer.focus.point
  Place { start, end: start.column }
}

fn Typist.forget_keys(edit self, echoed: Size, now: MonotonicTime) {
  @keys.remove_range(0, echoed)
  @last_command = if @last_command is some(count) { Size.of(count - echoed) } else { none }
  if @expires is some(time) and time <= now {
    @keys.clear()
    @last_command = @last_command.map(_ => 0)
  }
}

// Whether a command has come since an echo, or the highlight has left it.
fn Typist.has_moved_on(self, last: Echo, before: Grid, after: Grid) -> Bool {
  @last_command is not none
    or (before.rows[last.row][last.start].style.reverse
      and not after.rows[last.row][last.start].style.reverse)
}

// With no cursor to watch, a screen may settle while it's half painted. What's then put back in its
// empty cells mustn't be taken for a new highlight.
fn remembered(known: Grid, form: Grid) -> Grid {
  var rows = copy form.rows
  for row, cells in form.rows {
    for at, cell in cells {
      if cell == Cell {} { rows[row][at] = known.rows[row][at] }
    }
  }

  Grid { width: form.width, rows }
}
