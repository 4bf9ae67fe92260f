import ./helpers { at, reversed, screen_of }

test "a cell is in the column where the program put it" {
  text =
    each("a", "e\u{301}", "箱", "⚠\u{fe0f}", "👍🏽", "👩\u{200d}🎨", "🇫🇷", "कि", "a\u{200b}", "a\tb")
  screen = screen_of("{text}{at(0, 20)}X")
  expect screen.rows[0].find_where(cell => cell.char == 'X') == 20
}

test "cells keep their text and style" {
  row = screen_of("e\u{301}箱{reversed("  ")}").rows[0]
  expect text_of(row[..5]) == "e\u{301}箱  "
  expect row[..6].map(cell => cell.style.reverse) == [false, false, false, true, true, false]
}

test "the cursor stays on the screen after a full row, and can be hidden" {
  var pane = tui.Pane.new(4, 2, 0)
  _ = pane.push("1234")
  expect cursor_of(pane) == Point { row: 0, column: 3 }
  _ = pane.push("\u{1b}[?25l")
  expect cursor_of(pane) is none
}
