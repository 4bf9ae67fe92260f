// A map of the whole form in one short line of braille. The dots are what's in view, and the
// underline is below the insertion point.
import extra/tui
import ./grid { Grid, Point, Span }
import ./view { View }

// A braille character's bits, by row and then column.
const dot_bits: [[u32; 2]; 4] = [[0x01, 0x08], [0x02, 0x10], [0x04, 0x20], [0x40, 0x80]]
const no_dots: u32 = 0x2800

// Returns one run for each column of the map. A very narrow handheld keeps its room for the label.
pub fn draw(form: Grid, view: View, point: Point, handheld_columns: Size) -> List<tui.Run> {
  width = min(handheld_columns / 7, 8)
  if width < 2 { return [] }
  rows = scaled(view.rows, form.rows.size, 4)
  columns = scaled(view.columns, form.width, 2 * width)

  var runs: List<tui.Run> = [tui.Run { text: "[" }]
  for at in 0..width {
    style = tui.Style { underline: at == point.column * width / form.width }
    runs.push(tui.Run { text: "{dots(rows, columns, at)}", style })
  }

  runs.push(tui.Run { text: "]" })
  runs
}

// Returns the dots that the lines touch, of which there's always at least one.
fn scaled(lines: [Size], line_count: Size, dot_count: Size) -> Span {
  end = lines[lines.size - 1] + 1
  Span { start: lines[0] * dot_count / line_count, end: (end * dot_count).ceil_div(line_count) }
}

fn dots(rows: Span, columns: Span, at: Size) -> Char {
  var code = no_dots
  for row in rows.start..rows.end {
    for side in 0..2 {
      if columns.has(2 * at + side) { code |= dot_bits[row][side] }
    }
  }

  Char.of(code) else panic("braille is in Unicode")
}
