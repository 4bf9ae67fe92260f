// Telling text that a popup covers from text that the form has only erased. Most of a popup is
// blank, so its frame or its shading may be all that shows it.
import ./decoration { may_be_in_frame }
import ./field { has_same_shading, page_shading }
import ./grid { Cell, Grid, Span }
import ./news { Phrase }
import ./phrases { run_around }

// A screen that has some text, and one that doesn't.
pub data Cover {
  clear: read Grid,
  covering: read Grid,
  is_tall: Bool,  // The second has new text on enough rows to be a popup with no frame.
}

// Whether something has been drawn in a phrase's place.
pub fn Cover.hides(self, phrase: Phrase) -> Bool {
  phrase.any_part((row, span) => {
    @is_written_over(row, span)
      or encloses(span, @clear.width, column => @has_frame(row, column))
      or [span.start, span.end - 1].any(
        column => @is_between_rules(row, column) or @is_shaded(row, column)
      )
  })
}

fn Cover.is_between_rules(self, row: Size, column: Size) -> Bool {
  encloses(Span { start: row, end: row + 1 }, @clear.rows.size, each => @has_frame(each, column))
}

fn Cover.is_written_over(self, row: Size, span: Span) -> Bool {
  any column in span.start..span.end {
    @is_drawn(row, column) and (@is_tall or @covering.rows[row][column].is_border())
  }
}

fn Cover.is_drawn(self, row: Size, column: Size) -> Bool {
  char = @covering.rows[row][column].char
  char != ' ' and char != @clear.rows[row][column].char
}

fn Cover.has_frame(self, row: Size, column: Size) -> Bool {
  @is_drawn(row, column) and may_be_in_frame(@covering.rows[row][column])
}

// Whether the test passes somewhere on each side of a span, in a row or a column of this size.
fn encloses(span: Span, size: Size, passes: fn(Size) -> Bool) -> Bool {
  (any at in 0..span.start { passes(at) }) and any at in span.end..size { passes(at) }
}

// Whether a cell is in a new patch of shading. Erasing only brings back what was around the text.
fn Cover.is_shaded(self, row: Size, column: Size) -> Bool {
  was = @clear.rows[row]
  now = @covering.rows[row]
  cell = now[column]
  if has_same_shading(cell, Cell {}) { return false }

  run = run_around(now, column, each => has_same_shading(each, cell))
  edges = [run.start, run.end].filter(edge => 0 < edge < now.size)
  is_new = if edges.is_empty() {
    not has_same_shading(cell, was[column])
  } else {
    edges.any(edge => has_same_shading(was[edge - 1], was[edge]))
  }

  is_new and not has_same_shading(cell, page_shading(@clear.rows.map(cells => copy cells[column])))
}
