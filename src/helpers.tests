import extra/tui
import ./grid { Grid, Point }
import ./label { Field }
import ./view { Focus }

// Returns the screen that a program's output leaves. Its lines may end in LF alone.
pub fn screen_of(output: Str, columns: tui.Dimension = 80, rows: tui.Dimension = 12) -> Grid {
  var pane = tui.Pane.new(columns, rows, 0)
  _ = pane.push(output.replace("\n", "\r\n"))
  Grid.of(pane)
}

pub fn focus_at(form: Grid, row: Size, column: Size) -> Focus {
  point = Point { row, column }
  Focus { point, field: Field.at(form, point) }
}

// Moves the cursor. Rows and columns count from 0.
pub fn at(row: Int, column: Int) -> Text { "\u{1b}[{row + 1};{column + 1}H" }

pub fn reversed(text: Str) -> Text { "\u{1b}[7m{text}\u{1b}[m" }

pub fn underlined(text: Str) -> Text { "\u{1b}[4m{text}\u{1b}[24m" }

pub fn red(text: Str) -> Text { "\u{1b}[31m{text}\u{1b}[m" }

pub const hide_cursor = "\u{1b}[?25l"

// Prints something, and puts the cursor back.
pub fn aside(output: Str) -> Text { "\u{1b}7{output}\u{1b}8" }

// Prints each line under the last.
pub fn block(row: Int, column: Int, lines: [Text]) -> Text {
  List.filled_by(lines.size, index => "{at(row + index, column)}{lines[index]}").join("")
}

pub fn block_aside(row: Int, column: Int, lines: [Text]) -> Text {
  aside(block(row, column, lines))
}

// Clears a row, prints a warning on it and puts the cursor back.
pub fn warn(text: Str, row: Int = 41, column: Int = 40) -> Text {
  aside("{at(row, column)}\u{1b}[2K{text}")
}

// A warning of three rows, and its pieces on a handheld of 26 columns.
pub const seal_rows: List<Text> = [
  "WARNING: seal differs",
  "from the list. Do not",
  "sign for this crate",
]

pub const seal_pieces: List<Text> = [
  " WARNING: seal differs→",
  "←from the list. Do not→",
  "←sign for this crate",
]

pub const unlisted = "ERROR: the seal number is not on the lender's list for this crate"

// Numbers of many shapes and lengths.
pub const values: List<Text> = ["1", "20", "3.5", "-4", "5,000", "6 500", "77", "8.25", "9", "0"]

// A form for a screen of 80 by 12. Its fields start at (2, 31), (4, 31), (4, 66) and (8, 3).
pub fn crate_form() -> Text {
  [
    "{at(0, 2)}CONDITION REPORT{at(0, 70)}09:41:07",
    "{at(2, 2)}Crate{at(2, 30)}[4471  ]",
    "{at(4, 2)}Weight{at(4, 30)}[      ]{at(4, 50)}Insured value{at(4, 65)}[1,250,000]",
    "{at(7, 2)}Notes",
    "{at(8, 2)}[{at(8, 75)}]",
  ].join("")
}

// Paints the screen of examples/crate_form.py, filled in as far as Courier or as it starts.
pub fn sample_form(is_filled: Bool = true) -> Text {
  fields: List<(Text, Int, Int, Text, Int)> = [
    ("Crate number", 4, 4, "4471", 8),
    ("Lender", 4, 68, "Rijksmuseum", 28),
    ("Weight (kg)", 8, 4, "312.5", 8),
    ("Insured value", 8, 68, "EUR 12,500,000.00", 28),
    ("Humidity %", 12, 4, "71", 3),
    ("Seal number", 12, 68, "", 12),
    ("Shock sensor", 18, 4, "ok", 8),
    ("Tilt sensor", 18, 68, "TRIPPED", 8),
    ("Damage seen", 26, 4, "lower left corner crushed, 12 cm gouge in lid", 120),
    ("Courier", 35, 68, "", 20),
  ]

  rule = "─".repeat(130)
  var page = "┌{rule}┐{"│{" ".repeat(130)}│".repeat(41)}└{rule}┘"
  page.add("{at(1, 54)}CRATE CONDITION REPORT{at(1, 120)}09:41:06")
  page.add("{at(39, 4)}Tab: next field    Shift-Tab: previous field    F10: finish")
  if is_filled {
    page.add("{at(41, 60)}WARNING: humidity 71% is over the lender's limit of 55%")
  }

  for (label, row, column, value, width) in fields {
    start = if width == 120 {
      at(row + 1, 4)
    } else {
      at(row, if column == 4 { 34 } else { 96 })
    }

    shown = if is_filled or label is "Lender" | "Insured value" { value } else { "" }
    page.add("{at(row, column)}{label}:{start}\u{1b}[4m{shown.pad_end(width + 1)}\u{1b}[m")
  }

  page + if is_filled { at(35, 96) } else { at(4, 34) }
}
