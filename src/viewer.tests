import ./helpers { at, crate_form, reversed, screen_of }
import ./typist { Typist }

fn viewer_at(output: Str, row: Size, column: Size) -> Viewer {
  var viewer = Viewer.new(Handheld { columns: 24, rows: 5 }, screen_of(""))
  viewer.settle(screen_of(output), Point { row, column })
  viewer
}

fn Viewer.lines(self) -> List<Text> { @picture().frame().text().split('\n').map(line => copy line) }

test "the label and the field are squeezed together" {
  viewer = viewer_at("  Weight{at(0, 60)}[12  ]", 0, 63)
  expect viewer.lines()[1] == " Weight  [12  ]"
  expect viewer.picture().frame().cursor == (12, 1)
}

test "the label is on the top line, even when it can't be beside the cursor" {
  viewer = viewer_at(crate_form(), 8, 70)
  expect viewer.lines()[0].starts_with(" Notes")
}

test "a cut number is drawn with a mark on each side that's cut" {
  viewer = viewer_at("1234567890".repeat(4), 0, 30)
  expect viewer.lines()[1] == "…0123456789012345678901…"
}

test "half of a wide digit is left out, and marked" {
  viewer = viewer_at("{"a".repeat(18)} １２\nx", 1, 0)
  expect viewer.lines()[1] == " {"a".repeat(18)} １ …"
}

test "typing a colon doesn't change the label" {
  var viewer = viewer_at("Notes: ", 0, 7)
  typed = screen_of("Notes: corner: d")
  viewer.step(typed, 16)
  viewer.settle(typed, Point { row: 0, column: 16 })
  expect viewer.lines()[0].starts_with(" Notes")
  expect not viewer.lines()[0].contains("corner")
}

fn Viewer.settle_hidden(edit self, output: Str) {
  var typist = Typist.new()
  form = screen_of(output)
  point = typist.settle(self, form, [], Clock.monotonic()).start
  @settle(form, none, hidden_point: point)
}

test "with the cursor hidden, the view follows a menu's highlight" {
  var viewer = viewer_at("{reversed("a")}\nb\nc\nd\ne", 0, 0)
  viewer.settle_hidden("a\nb\nc\nd\n{reversed("e")}")
  expect viewer.lines()[1..4] == [" c", " d", " e"]
  expect viewer.picture().cursor is none
}

test "a wider handheld shows more of the form" {
  var viewer = viewer_at(crate_form(), 4, 66)
  viewer.resize(Handheld { columns: 82, rows: 14 })
  expect viewer.lines()[1].starts_with(" CONDITION REPORT")
}

type MenuRow = Int where 0 <= it < 10

test "a reversed warning never takes the focus from a menu's choice" (
  from: MenuRow,
  to: MenuRow,
  warning_row: MenuRow,
) {
  (item, column) = (each("Lid", "Alarm log", " "), each(0, 60))
  page = List.filled_by(10, row => "{at(row, 30)}{item}").join("")
  warning = "{at(warning_row, column)}{reversed(" Too wet ")}{at(warning_row + 1, column)}{reversed(each("", " to sign "))}"

  var viewer = viewer_at(page, 0, 0)
  for (row, message) in [(from, ""), (to, warning), (to, "")] {
    viewer.settle_hidden("{page}{at(row, 30)}{reversed(item)}{message}")
    expect viewer.focus.point == Point { row, column: 30 }
  }
}
