// What forms draw frames, rules and leaders with. They differ only as the comments here say.
import ./grid { Cell, Span, cells_of, text_of }

// Any of the three may be drawn with these, or with blocks.
fn is_stroke(char: Char) -> Bool { char is '-' | '=' | '+' | '*' | '#' }

pub fn is_block(char: Char) -> Bool { char is '▀'..='▟' }

// Only a popup's frame has borders.
pub fn may_be_in_frame(cell: Cell) -> Bool {
  cell.is_border() or is_stroke(cell.char) or is_block(cell.char)
}

// A rule or a leader may be wavy, though a frame may not.
fn is_rule_stroke(char: Char) -> Bool { is_stroke(char) or char == '~' }

// Whether the three cells at one end of a phrase are part of a rule. Dots may be an ellipsis there.
pub fn is_end_of_rule(cells: [Cell]) -> Bool {
  cells.size == 3 and cells.all(cell => is_rule_stroke(cell.char) or is_block(cell.char))
}

// Whether a whole phrase is a rule. It may be dotted or broken, but blocks don't mix with the rest.
pub fn is_rule(cells: [Cell]) -> Bool {
  cells.all(cell => is_block(cell.char))
    or (cells.size >= 3
      and cells.all(cell => is_rule_stroke(cell.char) or cell.char is '.' | '_' | ' '))
}

// Only a leader has raised dots. It repeats its character, as in "....." or ". . .", and one
// alone belongs to its word, as in "-12.5".
pub fn is_in_leader(row: [Cell], at: Size) -> Bool {
  char = row[at].char
  if char == '…' { return true }
  (is_rule_stroke(char) or is_block(char) or char is '.' | '·')
    and (neighbor(row, at, -1) == char or neighbor(row, at, 1) == char)
}

// Returns the next character in a direction, looking past one space.
fn neighbor(row: [Cell], at: Size, step: Int) -> Char? {
  next = row.get(at + step)?.char
  if next == ' ' { row.get(at + 2 * step)?.char } else { next }
}

// Whether a cell is in a leader, or is the + at the corner of one, as in +----+.
pub fn is_decoration(cells: [Cell], at: Size) -> Bool {
  is_corner = cells[at].char == '+' and any side in max(at - 1, 0)..min(at + 2, cells.size) {
    cells[side].char is '-' | '=' and is_in_leader(cells, side)
  }

  is_corner or is_in_leader(cells, at)
}

// Leaves out each leader or rule that touches nothing else.
pub fn without_leaders(text: Str) -> Text {
  cells = cells_of(text)
  Span { start: 0, end: cells.size }.places()
    .chunks_by(at => cells[at].char == ' ')
    .filter(word => word.any(at => cells[at].is_text() and not is_decoration(cells, at)))
    .map(word => text_of(cells[word[0]..][..word.size]))
    .join(" ")
}

// Whether the view may squeeze a cell out. It takes only the plainest gaps, leaders and rules.
pub fn is_padding(row: [Cell], column: Size) -> Bool {
  char = row[column].char
  char is ' ' | '_' | '.' | '-' | '=' | '─' | '━' | '═'
    and char == (row.get(column - 1)?.char else ' ')
    and char == (row.get(column - 2)?.char else ' ')
}
