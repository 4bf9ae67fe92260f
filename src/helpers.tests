import extra/tui
import ./grid { Grid }

// Returns the screen that a program's output leaves. Its lines may end in LF alone.
pub fn screen_of(output: Str, columns: tui.Dimension = 80, rows: tui.Dimension = 12) -> Grid {
  var pane = tui.Pane.new(columns, rows, 0)
  _ = pane.push(output.replace("\n", "\r\n"))
  Grid.of(pane)
}

// Moves the cursor. Rows and columns count from 0.
pub fn at(row: Int, column: Int) -> Text { "\u{1b}[{row + 1};{column + 1}H" }

pub fn reversed(text: Str) -> Text { "\u{1b}[7m{text}\u{1b}[m" }
