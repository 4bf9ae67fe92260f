import ./bench { Bench, seal_form, title }
import ./grid { Point }
import ./helpers { at, hide_cursor, reversed }
import ./keyboard { backspace, dismiss_keys }

const damage = "lid split along the left hinge, 12 cm"

fn Bench.expect_typing_at(self, row: Size, column: Size, label: Str) {
  point = Point { row, column }
  expect @relay.viewer.focus.point == point
  expect @view().shows(point) and @label() == label
}

fn reversed_field() -> Text { "{hide_cursor}{at(6, 2)}Damage: {reversed(" ".repeat(80))}" }

test "typing is followed along a reversed field while the cursor is hidden" {
  (parking, pause) = (each("", at(42, 0)), each(0ms, 60ms, 200ms))
  var bench = seal_form()
  bench.exchange("\t", reversed_field())
  bench.wait(each(0s, 1s))
  for index, char in damage.char_list() {
    bench.press("{char}")
    bench.print("{at(6, 10 + index)}{reversed("{char}")}{parking}")
    bench.wait(pause)
  }

  bench.wait(150ms)
  bench.expect_typing_at(6, 47, "Damage")
  expect bench.shows("12 cm") and bench.bottom_line() == ""
  for column in reverse 17..47 {
    bench.press(backspace)
    bench.print("{at(6, column)}{reversed(" ")}{parking}")
    bench.wait(pause)
  }

  bench.wait(150ms)
  bench.expect_typing_at(6, 17, "Damage")
}

// The seal form with a clock and more, and a cursor that's hidden from the start.
fn hidden_page(more: Str) -> Text {
  fields = "{at(2, 2)}Seal: [        ]{at(4, 2)}Weight: [        ]"
  "{hide_cursor}{at(0, 2)}{title}{at(0, 120)}09:41:06{fields}{more}"
}

fn hidden_form(more: Str) -> Bench { Bench.showing(hidden_page(more), columns: 132, rows: 43) }

fn far_field() -> Text { "{at(29, 62)}Damage: {"_".repeat(50)}" }

test "the view goes to my typing, and not to a clock that shows the same key" {
  var bench = hidden_form(far_field())
  bench.print(at(29, 70))
  for keys in each("lid 1", "l/i/d/ /1").split('/') { bench.exchange(keys, keys) }
  bench.expect_typing_at(29, 75, "Damage")
  expect bench.shows("lid 1") and bench.bottom_line() == ""

  before = bench.view()
  bench.exchange("7", "{at(0, 120)}09:41:07")
  bench.wait(5s)
  expect bench.view() == before
}

table Drawn  | opening: Str | style: Str  | blank: Str | closing: Str {
  brackets   | "["          | ""          | " "        | "]"
  underlined | " "          | "\u{1b}[4m" | " "        | ""
  reversed   | " "          | "\u{1b}[7m" | " "        | ""
  blanks     | " "          | ""          | "_"        | ""
  plain      | " "          | ""          | " "        | ""
}

// Writes in the field on a row, from this far into it.
fn Drawn.put(self, row: Size, offset: Size, text: Str) -> Text {
  "{at(row, 30 + offset)}{@style}{text}\u{1b}[m"
}

fn Drawn.row(self, row: Size, label: Str, value: Str) -> Text {
  padded = value + @blank.repeat(90 - value.size)
  "{at(row, 21)}\u{1b}[K{label}: {@opening}{@put(row, 0, padded)}{@closing}"
}

table Entry | keys: Str {
  letter    | "l"
  digit     | "7"
  space     | " "
  words     | "lid 12 "
  alarming  | "too wet"
  prompt    | "top: 1"
  time      | "9:41"
  corrected | "ab\u{7f}c"
  erase     | backspace
  erase_two | "\u{7f}\u{7f}"
  tab       | "\t5"
}

const labels: List<Text> = List.filled_by(13, index => "Side {Char(u8(65 + index))}")

type Entries = List<(Entry, Bool)> where it.size <= 12

test "whatever I type under a hidden cursor, the view is there and it's no message" (
  drawn: Drawn,
  entries: Entries,
  repaints_row: Bool,
) {
  set_time_limit(120s)
  page = List.filled_by(labels.size, index => drawn.row(10 + 2 * index, labels[index], ""))
  var bench = hidden_form(page.join("")), value = "", active = 0
  for second, (entry, ticks) in [(Entry.letter, false)] + entries {
    if entry is :tab {
      active += 1
      value.clear()
    }

    row = 10 + 2 * active
    was = copy value
    var output = ""
    for key in entry.keys.trim_prefix("\t").chars {
      if key != '\u{7f}' {
        output.add(drawn.put(row, value.size, "{key}"))
        value.push_char(key)
      } else if value.pop() is not none {
        output.add(drawn.put(row, value.size, drawn.blank))
      }
    }

    // An echo that leaves nothing to see can't be told from a refusal if more is printed with it.
    if value.trim_end() != was.trim_end() {
      if repaints_row { output = drawn.row(row, labels[active], value) }
      if ticks { output.add("{at(0, 120)}09:41:{(10 + second).zero_pad(2)}") }
    }

    bench.exchange(entry.keys, output + at(42, 0))
    bench.expect_typing_at(row, 30 + value.size, labels[active])
    expect bench.bottom_line() == ""
  }
}

table Refused | key: Str  | value: Str {
  nothing     | ""        | damage
  repaint     | "\u{c}"   | damage
  enter       | "\r"      | damage
  letter      | "e"       | damage
  space       | " "       | damage
  erase       | backspace | ""
}

type Times = Int where 1 <= it <= 40
type Stride = Int where 5 <= it <= 60
type ShortPause = Int where 8 <= it < 150

test "under a hidden cursor, no repaint moves the insertion point or pans the view" (
  drawn: Drawn,
  refused: Refused,
  times: Times,
  stride: Stride,
  pause: ShortPause,
) {
  set_time_limit(120s)
  footer = "{at(6, 0)}{reversed(" F1 Help ")}    e"
  var bench = Bench.showing(hidden_page(drawn.row(3, "Damage", "") + footer), columns: 132, rows: 7)
  bench.exchange(damage, drawn.put(3, 0, damage))
  if refused.value.is_empty() {
    bench.exchange(backspace.repeat(damage.size), drawn.row(3, "Damage", ""))
  }

  before = bench.view()
  bench.press(refused.key.repeat(times))
  page = "\u{1b}[2J" + hidden_page(drawn.row(3, "Damage", refused.value) + footer)
  for chunk in page.char_list().chunks(stride).map(chars => Text.from_chars(chars)) + [""] {
    bench.print(chunk)
    bench.wait(if chunk.is_empty() { 5s } else { Duration.from_ms(pause) })
    bench.expect_typing_at(3, 30 + refused.value.size, "Damage")
    expect bench.view() == before
  }
}

test "a menu's highlight is still followed after typing, but not a reversed warning" {
  var bench = hidden_form("{far_field()}{at(35, 0)}Save{at(36, 0)}Quit")
  bench.exchange("lid", "{at(29, 70)}lid")
  bench.exchange("\r", "{at(41, 0)}{reversed("Too short")}")
  bench.expect_typing_at(29, 73, "Damage")
  expect bench.bottom_line() == " Too short"

  bench.exchange("s\t", "{at(29, 73)}s{at(35, 0)}{reversed("Save")}")
  expect bench.relay.viewer.focus.point == Point { row: 35, column: 0 }
  bench.exchange("q", "{at(35, 0)}Save{at(36, 0)}{reversed("Quit")}")
  expect bench.relay.viewer.focus.point == Point { row: 36, column: 0 }
}

test "the highlight is followed when it leaves a field that I've filled" {
  var bench = hidden_form("{at(9, 0)}Day: {reversed("  ")}{at(20, 0)}Month:")
  bench.exchange("12", "{at(9, 5)}12{at(20, 7)}{reversed("  ")}")
  bench.expect_typing_at(20, 7, "Month")
}

test "an echo is followed even if the clock ticks first, but an ignored key is forgotten" {
  (delay, column) = each((500ms, 71), (2s, 0))
  var bench = hidden_form(far_field())
  bench.press("7")
  bench.wait(delay)
  bench.exchange("", "{at(0, 127)}7")
  bench.exchange("", "{at(29, 70)}7")
  expect bench.relay.viewer.focus.point.column == column
}

test "a warning that comes with my echo under a hidden cursor is still shown" {
  var bench = hidden_form("{at(29, 0)}Tag:")
  bench.exchange("a", "{at(29, 5)}a")
  bench.exchange("b", "b INVALID")
  bench.exchange("", "{at(29, 7)}\u{1b}[K")
  expect bench.bottom_line() == " Tag: ab INVALID"
}

test "a cursor that's hidden for a repaint after my key is still waited for" {
  var bench = seal_form()
  before = bench.lines()[0]
  bench.press("4")
  bench.print("{hide_cursor}4{at(3, 0)}\u{1b}[J")
  bench.wait(900ms)
  expect bench.relay.picture().cursor is not none
  bench.exchange("", "{at(4, 2)}Weight: [        ]{at(2, 10)}\u{1b}[?25h")
  expect bench.lines()[0] == before and bench.bottom_line() == ""
}

test "a hidden repaint may take longer than 5 s to get back to my field" {
  var bench = hidden_form(far_field())
  bench.exchange("1", "{at(29, 70)}1")
  bench.exchange(backspace, "{at(29, 70)}_")
  before = bench.view()
  bench.press(backspace.repeat(each(0, 1, 30)))
  for chars in "\u{1b}[2J{hidden_page(far_field())}".char_list().chunks(3) {
    bench.print(Text.from_chars(chars))
    bench.wait(100ms)
    bench.expect_typing_at(29, 70, "Damage")
    expect bench.view() == before
  }
}

test "text that a slow repaint hasn't reached wasn't erased by a refused Backspace" {
  var bench = hidden_form("{at(42, 0)}[F1 Help]")
  bench.press(backspace.repeat(7))
  bench.print("{at(42, 1)}       {at(42, 1)}")
  for char in "F1 Help]".chars {
    bench.wait(149ms)
    expect bench.relay.viewer.focus.point.row == 0
    bench.print("{char}")
  }
}

test "a field that I've filled keeps its label when the clock ticks" {
  var bench = hidden_form("{at(29, 0)}Lid \u{1b}[4m    \u{1b}[m")
  bench.exchange("4471", "{at(29, 4)}\u{1b}[4m4471\u{1b}[m")
  bench.exchange("", "{at(0, 127)}7")
  bench.wait(5s)
  bench.expect_typing_at(29, 8, "Lid")
}

test "a dismissed error comes back under a hidden cursor, even if the form clears my entry" {
  var bench = hidden_form("{at(29, 0)}Lid:")
  for _ in 0..2 {
    bench.exchange("4471", "{at(29, 5)}4471")
    expect bench.bottom_line() == ""
    bench.exchange("\r", "{at(29, 5)}\u{1b}[K{at(41, 60)}ERROR bad seal on the lid")
    bench.expect_typing_at(29, 9, "Lid")
    expect bench.bottom_line() == " ERROR bad seal on the→"
    bench.press(dismiss_keys)
  }
}

test "a menu is followed again after my typing has closed it" {
  var bench = hidden_form(far_field())
  for index in 0..2 {
    bench.exchange("\u{1b}OQ", "{at(35, 0)}{reversed("Good")}")
    expect bench.relay.viewer.focus.point == Point { row: 35, column: 0 }
    bench.exchange(each("g", "g\r"), "{at(35, 0)}\u{1b}[K{at(29, 70 + index)}G")
    bench.expect_typing_at(29, 71 + index, "Damage")
  }
}

test "a space is followed after keys that the form has ignored" {
  var bench = hidden_form("")
  bench.exchange("1", "{at(4, 11)}1")
  bench.exchange(backspace.repeat(2), "\u{8} \u{8}")
  bench.press(each("", backspace, "xy"))
  bench.exchange(" ", " ")
  bench.expect_typing_at(4, 12, "Weight")
}
