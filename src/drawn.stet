// Finding every field that the form has drawn, with no cursor to say where they are.
import unicode
import ./field { brackets_in, has_same_shading, page_shading, plain_field }
import ./grid { Cell, Point, Span }
import ./label { Field, Label, label_beside, trimmed }
import ./news { sounds_alarming }
import ./phrases { run_around }
import ./prompts { colon_prompt_in }
import ./sheet { Sheet }
import ./tick_box { boxes_in }
import ./typed { is_masked }

pub type Kind = box | bracketed | shaded | underscored

pub data Drawn {
  kind: Kind,
  span: Span,
  value: Span?,
  labels: List<Label>,  // Those that the top line would show.
}

// `warnings` has the places of each phrase that's part of one.
pub fn drawn_fields(sheet: Sheet, warnings: [Span]) -> List<Drawn> {
  var fields = List<Drawn>(), is_taken = List.filled(sheet.cells.size, false)
  for kind in Kind.all {
    for span in candidates(sheet, kind) {
      // A box's words may stop short of the end of some brackets.
      is_free = if kind is :bracketed {
        not is_taken[span.end - 1]
      } else {
        not is_taken[span.start..span.end].has(true)
      }

      if not is_free { continue }
      field = Drawn.at(sheet, kind, span) else continue
      if warnings.any(warning => field.is_part_of(warning, sheet)) { continue }
      for at in field.own_places(sheet) { is_taken[at] = true }
      fields.push(field)
    }
  }

  fields
}

fn candidates(sheet: Sheet, kind: Kind) -> List<Span> {
  match kind {
    :box => List
      .filled_by(
        sheet.form.rows.size,
        row => boxes_in(sheet.form.rows[row]).map(box => sheet.places(row, box)),
      )
      .join([])
    :bracketed => sheet.search(brackets_in)
    :shaded => shaded_runs(sheet)
    :underscored => sheet.search(underscored_in)
  }
}

// Leaves out the page's own shading, and that of a panel or a highlighted line.
fn shaded_runs(sheet: Sheet) -> List<Span> {
  page = page_shading(sheet.cells)
  sheet.lines.flat_map(line => {
    own = runs_in(line.of(sheet.cells)).map(run => run.shifted(line.start))
    panels = own.filter(run => run == line or is_panel(sheet, run))
    own.filter(run => {
      cell = sheet.cells[run.start]
      not has_same_shading(cell, Cell {})
        and not has_same_shading(cell, page)
        and not panels.any(panel => has_same_shading(cell, sheet.cells[panel.start]))
    })
  })
}

fn runs_in(row: [Cell]) -> List<Span> {
  var runs = List<Span>(), start = 0
  while start < row.size {
    run = run_around(row, start, cell => has_same_shading(cell, row[start]))
    runs.push(run)
    start = run.end
  }

  runs
}

fn is_panel(sheet: Sheet, run: Span) -> Bool {
  text = sheet.unpadded(run) else return false
  text.of(sheet.masked).any(cell => cell.is_border())
    or (colon_prompt_in(sheet.masked, text) is some(prompt)
      and (prompt.end == text.end or not sheet.cells[run.start].style.underline))
}

// Returns each word that ends in an underscore or has two together, with the rest of its value.
fn underscored_in(row: [Cell]) -> List<Span> {
  var spans = List<Span>()
  for at, cell in row {
    done = spans.last()?.end else 0
    if at < done or cell.char != '_' { continue }
    if row.get(at + 1) is some(next) and next.is_text() { continue }
    span = plain_field(row[done..], at - done).shifted(done)
    follows_label = row[..at].last_items(2) is [letter, space]
      and unicode.is_letter(letter.char)
      and not is_masked(letter)
      and space.char == ' '
    spans.push(if follows_label { Span { ..span, start: at } } else { span })
  }

  spans
}

// Returns none if it may not be a field.
fn Drawn.at(sheet: Sheet, kind: Kind, span: Span) -> Drawn? {
  has_brackets = kind is :box | :bracketed
  inside = if has_brackets { Span { start: span.start + 1, end: span.end - 1 } } else { span }
  if inside.start == inside.end or (has_brackets and is_in_value(sheet, span)) { return none }

  // Brackets that wrap may be read as something else, since a field is found from its row alone.
  is_closed_on_row = sheet.point(span.start).row == sheet.point(span.end - 1).row
  point = sheet.point(if is_closed_on_row { inside.start } else { span.start })
  found = Field.at(sheet.form, point)
  if found.kind is :tick_box(_) and kind is not :box { return none }

  // In "Lid:   Base ____", the top line takes Base for Lid's value, which would hide two empty
  // fields.
  labels = if kind is :underscored
      and found.columns.start < point.column
      and label_beside(sheet.form.rows[point.row][..point.column], point.row) is some(label) {
    [label]
  } else {
    copy found.sources
  }

  field = Drawn { kind, span, value: value_in(sheet, inside), labels }
  is_padded = field.value != inside
  is_field = match kind {
    :shaded | :underscored if field.is_typed(sheet) and not field.labels.is_empty() => true
    // The top line takes "Dented ( )" for one piece of text.
    :box => sheet.places(found.row, found.columns).start == span.start
    :bracketed => is_padded or not field.is_in_sentence(sheet)
    :shaded => field.is_shaded_field(sheet, is_padded)
    :underscored => not field.labels.is_empty() and not field.is_rule(sheet)
  }

  if is_field { field } else { none }
}

// Whether full brackets are like those in "Press [F10] to finish", and not "Weight [312] kg".
fn Drawn.is_in_sentence(self, sheet: Sheet) -> Bool {
  if @is_prompted(sheet) or not is_before_word(sheet, @span) { return false }
  row = sheet.point(@span.start).row
  is_number = @span.end - @span.start > 3 and sheet.cells[@span.start + 1].is_digit()
  is_menu = sheet.form.rows[row].first_where(cell => cell.is_text())?.char == '['
  is_menu or not is_number or @labels.first()?.start.row != row
}

// Underscores by themselves on a row are a field only under a label that has no other use.
fn Drawn.is_rule(self, sheet: Sheet) -> Bool {
  label = @labels.first() else return true
  point = sheet.point(@span.start)
  if @value is not none or label.start.row == point.row { return false }

  width = @span.end - @span.start
  after_label =
    sheet.cells[span_of(label, sheet).end..].first_items(max(width - label.cells.size - 2, 0))
  label.start.row != point.row - 1
    or (label.start.column - point.column).abs() > 2
    or after_label.any(cell => cell.char != ' ' or cell.style.underline)
    or (not label.is_prompt
      and (label.cells.size == width
        or width >= sheet.form.width - 2
        or label.cells.any(cell => cell.char == ':')))
}

fn Drawn.is_typed(self, sheet: Sheet) -> Bool {
  @value is some(value) and value.of(sheet.masked).all(is_masked)
}

// Whether some brackets are only part of what's in another field.
fn is_in_value(sheet: Sheet, span: Span) -> Bool {
  is_masked(sheet.masked[span.start])
    or (span.start > 0
      and sheet.cells[span.start - 1..=span.start].all(cell => cell.style.underline))
}

// A warning may be shaded, or have brackets in it. But one may also be a field's value.
fn Drawn.is_part_of(self, warning: Span, sheet: Sheet) -> Bool {
  value = @value else return @is_margin_of(warning, sheet)
  if @kind is :box or @is_typed(sheet) or not warning.overlaps(value) { return false }
  label = @labels.first() else return true
  is_quoted = warning.start < @span.start
    and @span.end <= warning.end
    and sounds_alarming(sheet.text(Span { ..warning, end: @span.start }))
  is_banner = @kind is :shaded
    and not sheet.cells[@span.start].style.underline
    and value.start - @span.start == @span.end - value.end
  is_beside = label.start.row == sheet.point(@span.start).row
  is_quoted or is_banner or not (@is_next_to(label, sheet) and (is_beside or label.is_prompt))
}

// Whether it's the blank row above or below a warning, in a shaded box.
fn Drawn.is_margin_of(self, warning: Span, sheet: Sheet) -> Bool {
  width = sheet.form.width
  @kind is :shaded
    and has_same_shading(sheet.cells[@span.start], sheet.cells[warning.start])
    and [width, -width].any(
      step => @span.start + step <= warning.start and warning.end <= @span.end + step
    )
}

// Shading also picks out titles, a menu's choice, and words or letters in a sentence.
fn Drawn.is_shaded_field(self, sheet: Sheet, is_padded: Bool) -> Bool {
  label = @labels.first() else return false
  value = @value else return true
  splits_word = (value.start == @span.start and is_alphanumeric_at(sheet, value.start - 1))
    or (value.end == @span.end and is_alphanumeric_at(sheet, value.end))
  if splits_word { return false }
  if @is_prompted(sheet) { return true }
  if label.start.row != sheet.point(@span.start).row {
    return is_padded and sheet.cells[@span.start].style.underline
  }

  is_padded or (span_of(label, sheet).end + 1 < @span.start and not is_before_word(sheet, @span))
}

fn is_alphanumeric_at(sheet: Sheet, place: Int) -> Bool {
  sheet.cells.get(place) is some(cell) and cell.is_alphanumeric()
}

// An empty field may show a pattern, such as __/__/____ or a row of dots.
fn value_in(sheet: Sheet, inside: Span) -> Span? {
  cells = inside.of(sheet.masked)
  is_pattern = (cells.any(cell => cell.char == '_')
      and cells.all(cell => cell.char is '_' | ' ' | '/' | '-' | ':' | '.'))
    or (cells.size > 1 and cells.all(cell => cell.char == '.'))
  if is_pattern { none } else { sheet.unpadded(inside) }
}

// Whether a sentence goes on after it, as in "Press [F10] to finish".
fn is_before_word(sheet: Sheet, span: Span) -> Bool {
  Point { row, column } = sheet.point(span.end - 1)
  sheet.form.rows[row][column + 1..].first_items(2).any(cell => cell.is_alphanumeric())
}

// Whether a prompt leads to it, with nothing in between.
fn Drawn.is_prompted(self, sheet: Sheet) -> Bool {
  @labels.first() is some(label) and label.is_prompt and @is_next_to(label, sheet)
}

fn Drawn.is_next_to(self, label: Label, sheet: Sheet) -> Bool {
  row = sheet.point(@span.start).row
  if label.start.row != row { return label.start.row == row - 1 }

  // The label may end with the field's own bracket, if that isn't closed on its row.
  end = span_of(label, sheet).end
  end >= @span.start or not sheet.cells[end..@span.start].any(cell => cell.is_text())
}

pub fn span_of(label: Label, sheet: Sheet) -> Span {
  Span { start: 0, end: label.cells.size }.shifted(sheet.place(label.start))
}

// A space in a label may stand for a value that has been left out of it.
pub fn places_of(label: Label, sheet: Sheet) -> List<Size> {
  span = span_of(label, sheet)
  span.places().filter(at => label.cells[at - span.start].char != ' ')
}

// A cell that has been left out of a label gets a mark, if it was part of a number.
pub fn text_of_label(label: Label, sheet: Sheet) -> Text {
  span = span_of(label, sheet)
  cells = span.places().map(at => {
    cell = label.cells[at - span.start]
    is_left_out = cell.char == ' ' and sheet.cells[at].char != ' '
    if is_left_out and (sheet.is_cut(at) or sheet.is_cut(at + 1)) {
      Cell { char: '…' }
    } else {
      copy cell
    }
  })

  sheet.text_as(span, if cells == label.cells { label.text } else { trimmed(cells) })
}

// Returns the labels that needn't be listed again. A box's words that end in a colon are still a
// prompt, with a value of their own.
pub fn Drawn.used_labels(self, sheet: Sheet) -> [Label] {
  has_prompt_after =
    @labels.first() is some(words) and words.is_prompt and sheet.place(words.start) >= @span.end
  if has_prompt_after { @labels[1..] } else { @labels }
}

// Returns the field and the label that's its alone. A question, or a label above, may also be
// something else, such as another field's value.
pub fn Drawn.own_places(self, sheet: Sheet) -> List<Size> {
  var places = @span.places()
  if @used_labels(sheet).size == @labels.size
      and @labels.first() is some(label)
      and label.start.row == sheet.point(@span.start).row {
    places.append(places_of(label, sheet))
  }

  places
}

// Returns the places of its brackets and padding.
pub fn Drawn.frame(self) -> List<Size> {
  @span.places().filter(place => not (@value is some(value) and value.has(place)))
}
