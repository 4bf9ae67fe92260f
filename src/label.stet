// Working out which label belongs to a field.
part label_spec

import extra/tui
import ./choices { Choices, choices_in, is_first_text }
import ./field { brackets_in, field_at, has_same_shading, is_in_brackets, shaded_field }
import ./grid { Cell, Grid, Point, Span }
import ./phrases { blank_out, letters_of, phrases_in }
import ./prompts { ends_prompt, is_label_prompt }
import ./tick_box {
  TickBox, are_words_of, is_box_at, last_box_prompt, tick_box_at, without_tick_boxes,
}

pub type FieldKind =
  | ordinary               // This includes a tick box with no words of its own.
  | tick_box(words: Span)  // Its words are to its right.
  | choice                 // It's the one that's highlighted, in a row of choices.

pub data Field {
  row: Size,
  columns: Span,
  label: List<Cell>,     // This is empty if no label was found.
  sources: List<Label>,  // The text on the form that the label was put together from.
  label_start: Point,
  kind: FieldKind = :ordinary,
}

pub fn Field.at(form: Grid, cursor: Point) -> Field {
  require form.has(cursor)
  claim result.has(cursor) and result.is_labelled_by_sources()
  claim every source in result.sources { source.is_copied_from(form) }

  // A tick box's label begins with its own words.
  claim if result.kind is :tick_box(words) {
    is_box_at(form.rows[cursor.row], result.columns.start)
      and result.columns.end == result.columns.start + 3
      and are_words_of(form.rows[cursor.row], result.columns, words)
      and result.sources.first() is some(first)
      and first.start.row == cursor.row
      and first.start.column == words.start
      and first.end() == words.end
  }

  // A highlighted choice is labelled by the text that begins its row.
  claim if result.kind is :choice {
    form.rows[cursor.row][result.columns.start].style.reverse
      and result.sources is [prompt]
      and prompt.start.row == cursor.row
      and is_first_text(form.rows[cursor.row], prompt.start.column)
      and prompt.end() <= result.columns.start
  }

  // Any other label is over its field, or to the left of it with none of its first words missing.
  claim if result.kind is :ordinary {
    every source in result.sources {
      if source.start.row == cursor.row {
        source.end() <= result.columns.start and not source.follows_word(form.rows[cursor.row])
      } else {
        source.is_over(form, cursor.row, result.columns)
      }
    }
  }

  // No word lies between a label and its field. A word on the left is passed over only for a prompt
  // directly above, and never if its own colon leads to the field.
  claim if result.kind is :ordinary {
    every at in 0..result.columns.start {
      if is_plain_letter(form.rows[cursor.row], at) {
        result.sources.first() is some(first)
          and if first.start.row == cursor.row {
            at < first.end()
              and (at < first.start.column or first.cells[at - first.start.column].char != ' ')
          } else {
            first.start.row == cursor.row - 1
              and first.is_prompt
              and not is_colon_before(form.rows[cursor.row], at + 1, result.columns.start)
          }
      }
    }
  }

  row = form.rows[cursor.row]
  if tick_box_at(row, cursor.column) is some(box) { return Field.of_box(form, cursor.row, box) }

  // Printing a choice leaves the cursor just after it.
  if choices_in(row) is some(choices)
      and choices.highlight.start <= cursor.column <= choices.highlight.end {
    return Field.of_choice(row, cursor, choices)
  }

  columns = field_at(row, cursor.column)
  shading = shaded_field(row, cursor.column).map(_ => copy row[cursor.column])
  beside = label_beside(without_values(row, shading)[..columns.start], cursor.row)
    .map(label => without_box(label, row))
  above = label_above(form, cursor.row, columns, shading)

  labels = choose(beside, above)
  Field {
    row: cursor.row,
    columns,
    label: joined(labels),
    sources: labels,
    label_start: labels.first()?.start else Point { row: cursor.row, column: columns.start },
  }
}

// Returns the "Other:" of "( ) Other:".
fn without_box(label: Label, row: [Cell]) -> Label {
  words = last_box_prompt(row) else return label
  has_box = label.start.column < words.start and label.start.column + label.cells.size == words.end
  if has_box { read_label(row, label.start.row, words) } else { label }
}

fn Field.of_box(form: Grid, row: Size, box: TickBox) -> Field {
  claim every source in result.sources { source.is_copied_from(form) }

  cells = unstyled(box.words.of(form.rows[row]))
  start = Point { row, column: box.words.start }
  last = cells.find_last_where(cell => cell.char is not ' ' | ':') else panic("a box has words")
  is_prompt = cells[cells.size - 1].is_colon()
  var labels: List<Label> = [Label { start, cells, text: cells[..=last], is_prompt }]
  question = label_beside(without_answers(form.rows[row])[..box.columns.start], row)
    else question_above(form, row, box)
  if question is some(asked) { labels.push(asked) }

  Field {
    row,
    columns: box.columns,
    label: joined(labels),
    sources: labels,
    label_start: question?.start else Point { row, column: box.columns.start },
    kind: :tick_box(box.words),
  }
}

fn Field.of_choice(row: [Cell], cursor: Point, choices: Choices) -> Field {
  prompt = read_label(row, cursor.row, choices.prompt)
  Field {
    row: cursor.row,
    columns: choices.highlight,
    label: prompt.text,
    sources: [prompt],
    label_start: prompt.start,
    kind: :choice,
  }.stretched_to(cursor.column + 1)
}

fn joined(labels: [Label]) -> List<Cell> {
  var cells = List<Cell>()
  for at, label in labels {
    if at > 0 { cells.extend([Cell {}, Cell { char: '/' }, Cell {}]) }
    cells.extend(label.text)
  }

  cells
}

// Returns the field that's active now. It's still this one if the cursor hasn't left it, so that
// typing something like "corner: dented" doesn't change its label.
pub fn Field.after_move(self, before: Grid, form: Grid, cursor: Point) -> Field {
  claim result.has(cursor)
  claim result == Field.at(form, cursor)
    or (result.is_same(self)
      and result.sources == @sources
      and cursor.column <= @columns.end
      and (every source in @sources { source.is_on(form) })
      and before.rows[@row][..@columns.start] == form.rows[@row][..@columns.start])

  found = Field.at(form, cursor)
  is_still_inside = cursor.row == @row
    and @may_include(before, form, found)
    and cursor.column <= @columns.end
    and not @label.is_empty()
    and @sources.all(source => source.is_on(form))
    and before.rows[@row][..@columns.start] == form.rows[@row][..@columns.start]

  if is_still_inside { @stretched_to(found.columns.end) } else { found }
}

// Whether a field that has been found on its row may only be what has been typed in it.
fn Field.may_include(self, before: Grid, form: Grid, found: Field) -> Bool {
  match found.kind {
    :ordinary => @columns.start < found.columns.start
    :tick_box(_) => false
    :choice => @has_filled_up(before, form, found)
  }
}

// Whether it's a reversed field that has only come to look like a choice by losing its padding.
fn Field.has_filled_up(self, before: Grid, form: Grid, found: Field) -> Bool {
  was = before.rows[@row]
  @kind is not :choice
    and @columns.start == found.columns.start
    and was[@columns.start].style.reverse
    and was[@columns.end..] == form.rows[@row][@columns.end..]
}

pub fn Field.stretched_to(self, end: Size) -> Field {
  Field { ..self, columns: Span { start: @columns.start, end: max(@columns.end, end) } }
}

pub fn Field.is_same(self, other: Field) -> Bool {
  @row == other.row and @columns.start == other.columns.start and @label == other.label
}

pub data Label {
  start: Point,
  cells: List<Cell>,  // The whole phrase, with a space in place of any value in it.
  text: List<Cell>,   // The same without its colon or leader.
  is_prompt: Bool,
}

pub fn Label.is_on(self, form: Grid) -> Bool {
  every at, cell in @cells {
    cell.char == ' ' or cell.char == form.rows[@start.row][@start.column + at].char
  }
}

// `is_heading` means that it's one of several, over a column of fields.
data LabelAbove { label: Label, is_adjacent: Bool, is_heading: Bool }

fn choose(beside: Label?, above: LabelAbove?) -> List<Label> {
  match (beside, above) {
    (some(left), some(top)) if top.is_heading and not top.label.is_prompt => [left, top.label]
    (some(left), some(top)) if top.is_adjacent and top.label.is_prompt and not left.is_prompt => [
      top.label,
    ]
    (some(left), _) => [left]
    (none, some(top)) => [top.label]
    (none, none) => []
  }
}

// Blanks out other fields, so that what's typed in one isn't taken for a label.
fn without_values(row: [Cell], shading: Cell?) -> List<Cell> {
  claim result.size == row.size
  claim every at, cell in result {
    cell == row[at]
      or (cell.char == ' '
        and (is_in_brackets(row, at)
          or (shading is some(like) and has_same_shading(row[at], like))))
  }

  var rest = row.map(cell => if shading is some(like) and has_same_shading(cell, like) {
    Cell {}
  } else {
    cell
  })

  for span in brackets_in(row) { blank_out(edit rest, span) }
  rest
}

fn without_answers(row: [Cell]) -> List<Cell> {
  claim result.size == row.size and every at, cell in result { cell == row[at] or cell.char == ' ' }

  without_values(without_tick_boxes(row), none)
}

// The x in "Size [  ] x [  ]" isn't a label.
fn may_be_label(phrase: [Cell]) -> Bool { letters_of(phrase) is not "" | "x" }

pub fn label_beside(before: [Cell], row: Size) -> Label? {
  claim if result is some(label) {
    label.start.row == row
      and label.has_all_its_text()
      and label.end() <= before.size
      and (every at, cell in label.cells { cell.reads_as(before[label.start.column + at]) })
      and every at in max(label.start.column - 2, 0)..label.start.column {
        if is_wordy(before[at]) { before[label.start.column - 1].is_border() }
      }
  }

  claim every at, cell in before {
    if is_wordy(cell) {
      result is some(label)
        and at < label.end()
        and if is_colon_before(before, at + 1, before.size) { label.is_prompt }
    }
  }

  phrase = try phrases_in(before).last_where(span => may_be_label(span.of(before)))
  read_label(before, row, after_other_fields(before, phrase))
}

// Returns the "Height:" of "Width: 12 Height:".
pub fn after_other_fields(row: [Cell], phrase: Span) -> Span {
  claim result.end == phrase.end
  claim result.start == phrase.start
    or (phrase.start + 2 <= result.start <= phrase.end
      and row[result.start - 2].is_digit()
      and row[result.start - 1].char == ' ')

  var start = phrase.start, is_in_value = false
  for at in phrase.start..phrase.end - 1 {
    if row[at].char == ':' { is_in_value = true }
    if is_in_value
        and row[at].is_digit()
        and row[at + 1].char == ' '
        and not starts_with_thousands(row[at + 2..]) {
      start = at + 2
      is_in_value = false
    }
  }

  Span { start, end: phrase.end }
}

// Whether this may be the rest of a number such as 1 250 000.
fn starts_with_thousands(cells: [Cell]) -> Bool {
  cells.size >= 3 and cells[..3].all(cell => cell.is_digit())
}

// Looks upward, past rules and other fields, as far as an empty row.
fn label_above(form: Grid, field_row: Size, columns: Span, shading: Cell?) -> LabelAbove? {
  require field_row < form.rows.size
  claim if result is some(above) {
    above.label.is_over(form, field_row, columns)
      and above.label.is_copied_from(form)
      and above.is_adjacent == (above.label.start.row == field_row - 1)
  }

  for row in reverse 0..field_row {
    cells = without_values(form.rows[row], shading)
    phrases = phrases_in(cells)
    if phrases.first_where(span => span.overlaps(columns)) is some(phrase) {
      if letters_of(phrase.of(cells)).is_empty() { continue }

      // After a prompt, this would be the value of the field above.
      is_value = any at in 0..phrase.start { ends_prompt(cells, at) }
      is_boxed = shading is not none or form.rows[field_row][columns.start].char == '['
      return LabelAbove {
        label: read_label(cells, row, phrase),
        is_adjacent: row == field_row - 1,
        is_heading: is_boxed
          and not is_value
          and phrases.size > 1
          and (phrase.start - columns.start).abs() <= 3,
      }
    }

    if is_blank(form.rows[row]) { break }
  }

  none
}

// Finds the nearest text, as far up as an empty row. It may be off to the left, since boxes share
// a question. Text over just the box's words comes last, as it may be the rest of another box's.
fn question_above(form: Grid, box_row: Size, box: TickBox) -> Label? {
  claim if result is some(label) { label.is_copied_from(form) }

  var ranked = List<((Bool, Int), Label)>()
  for row in reverse 0..box_row {
    invariant every found in ranked { found.1.is_copied_from(form) }

    if is_blank(form.rows[row]) { break }
    cells = without_answers(form.rows[row])
    for phrase in phrases_in(cells) {
      if phrase.start >= box.words.end or not may_be_label(phrase.of(cells)) { continue }

      // A cell is about twice as tall as it's wide.
      distance = 2 * (box_row - row) + max(box.columns.start + 1 - phrase.end, 0)
      ranked.push(((phrase.start >= box.columns.end, distance), read_label(cells, row, phrase)))
    }
  }

  ranked.min_by(((rank, _)) => rank).map(((_, label)) => copy label)
}

// Whether a row has nothing on it at all. Even a border or a shaded field counts.
fn is_blank(row: [Cell]) -> Bool { row.all(cell => cell == row[0]) and row[0].char == ' ' }

fn read_label(cells: [Cell], row: Size, phrase: Span) -> Label {
  claim result.start.row == row
    and result.start.column == phrase.start
    and result.end() == phrase.end
  claim result.has_all_its_text()
    and every at, cell in result.cells { cell.reads_as(cells[phrase.start + at]) }
  claim if cells[phrase.end - 1].char == ':' { result.is_prompt }

  whole = unstyled(phrase.of(cells))
  Label {
    start: Point { row, column: phrase.start },
    cells: whole,
    text: trimmed(whole),
    is_prompt: is_label_prompt(cells[..phrase.end]),
  }
}

// Leaves off a label's colon or leader.
pub fn trimmed(cells: [Cell]) -> [Cell] {
  start = cells.find_where(cell => not is_trimmed_off(cell)) else return cells[..0]
  last = cells.find_last_where(cell => not is_trimmed_off(cell)) else start
  has_point = start > 0 and cells[start - 1].char == '.' and cells[start].is_digit()
  cells[(if has_point { start - 1 } else { start })..last + 1]
}

fn is_trimmed_off(cell: Cell) -> Bool { cell.char is ' ' | '.' | ':' | '>' }

// A label that's highlighted is still the same label.
fn unstyled(cells: [Cell]) -> List<Cell> { cells.map(cell => Cell { ..cell, style: tui.Style {} }) }
