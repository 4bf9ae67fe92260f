// The form's whole screen, as cells that can be looked up by row and column.
import unicode
import extra/tui

pub data Point { row: Size, column: Size }

// The rows or columns from `start` up to, but not including, `end`.
pub data Span { start: Size, end: Size }

pub fn Span.has(self, at: Int) -> Bool { @start <= at < @end }

pub fn Span.overlaps(self, other: Span) -> Bool { @start < other.end and other.start < @end }

pub fn Span.shifted(self, cells: Size) -> Span { Span { start: @start + cells, end: @end + cells } }

pub fn Span.places(self) -> List<Size> { List.filled_by(@end - @start, at => Size(@start + at)) }

pub fn Span.of(self, row: [Cell]) -> [Cell] { row[@start..@end] }

// A wide character fills two cells, and both of them hold it.
pub type Part = whole | left_half | right_half

pub data Cell {
  char: Char = ' ',
  joined: Text = "",  // Accents, or the rest of an emoji.
  part: Part = :whole,
  style: tui.Style = tui.Style {},
}

pub fn Cell.is_digit(self) -> Bool { @char is '0'..='9' or unicode.is_digit(@char) }

pub fn Cell.is_alphanumeric(self) -> Bool { unicode.is_letter(@char) or @is_digit() }

pub fn Cell.is_colon(self) -> Bool { @char is ':' | '：' }

pub fn Cell.is_border(self) -> Bool { @char is '|' | '─'..='╿' }

// Underscores don't count, since forms use them for the unfilled part of a field.
pub fn Cell.is_text(self) -> Bool { @char is not ' ' | '_' and not @is_border() }

// The claims about marks and squeezing rest on these two tests.
claim every cell: Cell {
  (if cell.char is '0'..='9' { cell.is_digit() })
    and if cell.char is '!'..='~' and cell.char is not '_' | '|' { cell.is_text() }
}

pub spec fn Cell.reads_as(self, other: Cell) -> Bool {
  @char == other.char and @joined == other.joined and @part == other.part
}

pub data Grid {
  width: Size,
  rows: List<List<Cell>>,
  wrapped_rows: List<Size> = [],  // Those whose text the form has printed on past their end.
} where width >= 1, rows.size >= 1, rows.all(row => row.size == width)

pub fn Grid.has(self, point: Point) -> Bool { point.row < @rows.size and point.column < @width }

pub fn Grid.text_count(self) -> Int { @rows.sum(row => row.count(cell => cell.is_text())) }

// Whether most of the text wasn't there before.
pub fn Grid.is_new_page_after(self, before: Grid) -> Bool {
  var unchanged = 0
  for row, cells in @rows {
    for column, cell in cells {
      if cell.is_text() and cell.char == before.rows[row][column].char { unchanged += 1 }
    }
  }

  2 * unchanged < @text_count()
}

pub fn Grid.of(pane: tui.Pane) -> Grid {
  rows = pane.frame(0).runs().map(runs => {
    var row = runs.flat_map(run => cells_of(run.text, run.style))
    row.grow_to(pane.columns, Cell {})
    row.truncate(pane.columns)
    row
  })

  var wrapped_rows = List<Size>()
  for row, cells in rows {
    if not cells.last_items(2).any(cell => cell.is_text()) { continue }
    if not pane.row(pane.lines_scrolled + row).any(run => run.text.ends_with("\n")) {
      wrapped_rows.push(row)
    }
  }

  Grid { width: pane.columns, rows, wrapped_rows }
}

// Returns none while the program hides its cursor.
pub fn cursor_of(pane: tui.Pane) -> Point? {
  (column, row) = try pane.frame(0).cursor
  Point { row, column }
}

// Splits text into cells by the widths that a Pane gives its characters.
pub fn cells_of(text: Str, style: tui.Style = tui.Style {}) -> List<Cell> {
  var cells = List<Cell>()
  for glyph in glyphs_of(text) {
    (char, size) = glyph.bytes.decode_char(0) else panic("a glyph has a character")
    cell = Cell { char, joined: glyph[size..], style }
    if tui.display_width(glyph) > 1 {
      cells.push(Cell { ..cell, part: :left_half })
      cells.push(Cell { ..cell, part: :right_half })
    } else {
      cells.push(cell)
    }
  }

  cells
}

// Returns each character that takes up room, together with those that are drawn as part of it.
fn glyphs_of(text: Str) -> List<Text> {
  var glyphs = List<Text>()
  for cluster in unicode.graphemes(text) {
    if cluster.size == 1 or is_emoji_sequence(cluster) {
      glyphs.push(cluster)
      continue
    }

    for char in cluster.chars {
      if width_of(char) > 0 {
        glyphs.push("{char}")
      } else if glyphs.size > 0 {
        glyphs[glyphs.size - 1].push_char(char)
      }
    }
  }

  glyphs
}

fn width_of(char: Char) -> Int { tui.display_width("{char}") }

fn is_emoji_sequence(cluster: Str) -> Bool {
  chars = cluster.char_list()
  is_flag = chars.any(char => char is '\u{1f1e6}'..='\u{1f1ff}')
  is_flag or chars.sum(width_of) != tui.display_width(cluster)
}

pub fn Cell.glyph(self) -> Text { "{@char}{@joined}" }

pub fn text_of(cells: [Cell]) -> Text {
  cells.filter(cell => cell.part is not :right_half).map(cell => cell.glyph()).join("")
}
