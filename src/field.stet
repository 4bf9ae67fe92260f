// Finding the field that the cursor is in, from the ways that forms usually draw one.
import ./grid { Cell, Span }
import ./phrases { phrases_in, run_around }
import ./prompts { ends_prompt }

// Returns the columns of the field around the cursor.
pub fn field_at(row: [Cell], cursor: Size) -> Span {
  require cursor < row.size
  claim result.has(cursor) and result.end <= row.size

  bracketed = brackets_in(row).first_where(span => span.start < cursor < span.end)
  bracketed else shaded_field(row, cursor) else plain_field(row, cursor)
}

// Returns each [value] in the row. The brackets in "Weight [kg]:" are part of a label.
pub fn brackets_in(row: [Cell]) -> List<Span> {
  claim every span in result {
    span.start < span.end <= row.size
      and every at in span.start..span.end { is_in_brackets(row, at) }
  }

  var spans = List<Span>(), opened: Size? = none
  for at, cell in row {
    invariant if opened is some(start) {
      start < at
        and row[start].char == '['
        and every column in start..at { row[column].char != ']' }
    }

    if cell.char == '[' { opened = at }
    if cell.char == ']' and opened.take() is some(start) {
      if row.get(at + 1)?.char is not some(':' | '?') { spans.push(Span { start, end: at + 1 }) }
    }
  }

  spans
}

pub spec fn is_in_brackets(row: [Cell], column: Int) -> Bool {
  column < row.size and any start in 0..=column {
    row[start].char == '[' and every at in start..column { row[at].char != ']' }
  }
}

// Whether two cells would look alike if they were empty.
pub fn has_same_shading(a: Cell, b: Cell) -> Bool {
  a.style.underline == b.style.underline
    and a.style.reverse == b.style.reverse
    and a.style.background == b.style.background
}

// Returns a cell with the shading that most of them have.
pub fn page_shading(cells: [Cell]) -> Cell {
  shadings =
    cells.group_by(cell => (cell.style.background, cell.style.underline, cell.style.reverse))
  most = shadings.values().first_where(each => 2 * each.size > cells.size) else return Cell {}
  most[0]
}

// Finds a field that's underlined, or has a background of its own.
pub fn shaded_field(row: [Cell], cursor: Size) -> Span? {
  if has_same_shading(row[cursor], Cell {}) { return none }
  span = run_around(row, cursor, cell => has_same_shading(cell, row[cursor]))

  // A dialog's panel or a highlighted line is shaded too, but has its label inside it.
  has_own_label = any at in span.start..cursor { ends_prompt(row, at) }
    and not row[..span.start].any(cell => cell.is_text())
  is_panel = span.of(row).any(cell => cell.is_border()) or span.of(row).size == row.size
  if has_own_label or is_panel { none } else { span }
}

// A plain field has no visible end, so it stops with the word at the cursor.
pub fn plain_field(row: [Cell], cursor: Size) -> Span {
  word = run_around(row, cursor, cell => cell.char != ' ' and not cell.is_border())
  end = if row[cursor].char == ' ' { cursor + 1 } else { word.end }
  start = value_start(row, cursor)

  // With no prompt, as in "Weight ____", the words before the underscores are the label.
  is_prompted =
    phrases_in(row[..start]).last() is some(last) and ends_prompt(row[..start], last.end - 1)
  if not is_prompted and word.of(row).any(cell => cell.char == '_') { return word }
  Span { start, end }
}

// Goes back from the cursor to a prompt, a border or a gap.
fn value_start(row: [Cell], cursor: Size) -> Size {
  var start = cursor
  for at in reverse 0..cursor {
    if row[at].is_border() or ends_prompt(row[..cursor], at) or start - at > 2 { break }
    if row[at].char != ' ' { start = at }
  }

  start
}
