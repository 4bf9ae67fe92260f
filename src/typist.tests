import ./bench { Bench, seal_form, title }
import ./grid { Point }
import ./helpers { at, reversed }

const hide_cursor = "\u{1b}[?25l"
const backspace = "\u{7f}"
const damage = "lid split along the left hinge, 12 cm"

fn Bench.expect_typing_at(self, row: Size, column: Size, label: Str) {
  point = Point { row, column }
  expect @relay.viewer.focus.point == point
  expect @view().shows(point) and @label() == label
}

fn reversed_field() -> Text { "{hide_cursor}{at(6, 2)}Damage: {reversed(" ".repeat(80))}" }

test "typing is followed along a reversed field while the cursor is hidden" {
  (parking, pause) = (each("", at(42, 0)), each(0ms, 60ms, 200ms))
  var bench = seal_form()
  bench.exchange("\t", reversed_field())
  bench.wait(each(0s, 1s))
  for index, char in damage.char_list() {
    bench.press("{char}")
    bench.print("{at(6, 10 + index)}{reversed("{char}")}{parking}")
    bench.wait(pause)
  }

  bench.wait(150ms)
  bench.expect_typing_at(6, 47, "Damage")
  expect bench.shows("12 cm") and bench.bottom_line() == ""
  for column in reverse 17..47 {
    bench.press(backspace)
    bench.print("{at(6, column)}{reversed(" ")}{parking}")
    bench.wait(pause)
  }

  bench.wait(150ms)
  bench.expect_typing_at(6, 17, "Damage")
}

// The seal form with a clock and more, and a cursor that's hidden from the start.
fn hidden_page(more: Str) -> Text {
  fields = "{at(2, 2)}Seal: [        ]{at(4, 2)}Weight: [        ]"
  "{hide_cursor}{at(0, 2)}{title}{at(0, 120)}09:41:06{fields}{more}"
}

fn hidden_form(more: Str) -> Bench { Bench.showing(hidden_page(more), columns: 132, rows: 43) }

fn far_field() -> Text { "{at(29, 62)}Damage: {"_".repeat(50)}" }

test "the view goes to my typing, and not to a clock that shows the same key" {
  var bench = hidden_form(far_field())
  bench.print(at(29, 70))
  for keys in each("lid 1", "l/i/d/ /1").split('/') { bench.exchange(keys, keys) }
  bench.expect_typing_at(29, 75, "Damage")
  expect bench.shows("lid 1") and bench.bottom_line() == ""

  before = bench.view()
  bench.exchange("7", "{at(0, 120)}09:41:07")
  bench.wait(5s)
  expect bench.view() == before
}
