// What the handheld shows: a top line, the view of the form, and a bottom line. The first and last
// columns are kept for marks, so that a mark never covers a digit or the cursor.
import extra/tui
import ./grid { Point, cells_of }
import ./strip { Mark, Strip, page_at }
import ./view { Room }

// One cell of the form, between two marks.
pub const min_columns = 3

pub data Handheld { columns: Size, rows: Size } where columns >= min_columns, rows >= 1

// When rows are scarce, the form comes first, and then its messages.
pub fn Handheld.top_lines(self) -> Size {
  if @rows >= 3 { 1 } else { 0 }
}

pub fn Handheld.bottom_lines(self) -> Size {
  if @rows >= 2 { 1 } else { 0 }
}

pub fn Handheld.room(self) -> Room {
  Room { rows: @rows - @top_lines() - @bottom_lines(), columns: @columns - 2 }
}

pub data Picture {
  handheld: Handheld,
  top: Strip,
  map: List<tui.Run>,  // One for each column, at the right of the top line.
  body: List<Strip>,
  bottom: Strip?,
  cursor: Point?,  // A strip of the body, and a cell in it.
}

pub fn Picture.frame(self) -> tui.Frame {
  // Every line that the handheld has room for gets its marks.
  claim if @handheld.rows >= 3 { has_put_marks(0, @top) }
  claim every row, line in @body { has_put_marks(@handheld.top_lines() + row, line) }
  claim if @handheld.rows >= 2 and @bottom is some(line) { has_put_marks(@handheld.rows - 1, line) }

  claim if @cursor is some(point) {
    result.cursor is some((column, row))
      and column == 1 + point.column
      and row == @handheld.top_lines() + point.row
  }

  var frame = tui.Frame.new((@handheld.columns, @handheld.rows))
  body_start = @handheld.top_lines()
  if body_start > 0 {
    put_strip(edit frame, 0, @top)
    frame.put_row(@handheld.columns - @map.size, 0, @map)
  }

  for row, line in @body { put_strip(edit frame, body_start + row, line) }
  if @handheld.bottom_lines() > 0 and @bottom is some(line) {
    put_strip(edit frame, @handheld.rows - 1, line)
  }

  frame.cursor = @cursor.map(point => (1 + point.column, body_start + point.row))
  frame
}

// Whether a … has been put on the frame beside each end of the line that cuts a number.
spec fn has_put_marks(row: Int, line: Strip) -> Bool {
  (if line.left is :cut_number { has_put_ellipsis(0, row) })
    and if line.right is :cut_number { has_put_ellipsis(1 + line.cells.size, row) }
}

spec fn has_put_ellipsis(column: Int, row: Int) -> Bool {
  any tui.Frame.put(_, across, down, text, style) returned _ {
    across == column and down == row and text == "…" and style.reverse
  }
}

// Lays out a line for printing, with the same marks wherever it has to be broken.
pub fn Handheld.wrap(self, line: Str) -> Text {
  cells = cells_of(line.trim())
  var wrapped = "", start = 0
  while start < cells.size {
    page = page_at(cells, start, @room().columns)
    var frame = tui.Frame.new((@columns, 1))
    put_strip(edit frame, 0, Strip.of(cells, page.start, page.end))
    wrapped.add("{frame.text().trim_end()}\n")
    start = page.end
  }

  wrapped
}

fn put_strip(edit frame: tui.Frame, row: Int, line: Strip) {
  // Only the line's own cells go between the marks, and none of them is put where a mark is.
  claim before tui.Frame.put(_, column, down, text, _) {
    down == row
      and if 1 <= column <= line.cells.size {
        text == line.cells[column - 1].glyph()
      } else {
        text is "…" | "←" | "→"
      }
  }

  put_mark(edit frame, 0, row, line.left, "←")
  for at, cell in line.cells {
    // A wide character that an edge cuts in half is left out.
    if cell.part is :whole or (cell.part is :left_half and at + 1 < line.cells.size) {
      frame.put(1 + at, row, cell.glyph(), cell.style)
    }
  }

  put_mark(edit frame, 1 + line.cells.size, row, line.right, "→")
}

fn put_mark(edit frame: tui.Frame, column: Int, row: Int, mark: Mark, arrow: Str) {
  match mark {
    :nothing => {}
    :more => frame.put(column, row, arrow, tui.Style { dim: true })
    :cut_number => frame.put(column, row, "…", tui.Style { bold: true, reverse: true })
  }
}
