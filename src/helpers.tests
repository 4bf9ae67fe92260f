import extra/tui
import ./grid { Grid, Point }
import ./label { Field }
import ./view { Focus }

// Returns the screen that a program's output leaves. Its lines may end in LF alone.
pub fn screen_of(output: Str, columns: tui.Dimension = 80, rows: tui.Dimension = 12) -> Grid {
  var pane = tui.Pane.new(columns, rows, 0)
  _ = pane.push(output.replace("\n", "\r\n"))
  Grid.of(pane)
}

pub fn focus_at(form: Grid, row: Size, column: Size) -> Focus {
  point = Point { row, column }
  Focus { point, field: Field.at(form, point) }
}

// Moves the cursor. Rows and columns count from 0.
pub fn at(row: Int, column: Int) -> Text { "\u{1b}[{row + 1};{column + 1}H" }

pub fn reversed(text: Str) -> Text { "\u{1b}[7m{text}\u{1b}[m" }

// A form for a screen of 80 by 12. Its fields start at (2, 31), (4, 31), (4, 66) and (8, 3).
pub fn crate_form() -> Text {
  [
    "{at(0, 2)}CONDITION REPORT{at(0, 70)}09:41:07",
    "{at(2, 2)}Crate{at(2, 30)}[4471  ]",
    "{at(4, 2)}Weight{at(4, 30)}[      ]{at(4, 50)}Insured value{at(4, 65)}[1,250,000]",
    "{at(7, 2)}Notes",
    "{at(8, 2)}[{at(8, 75)}]",
  ].join("")
}
