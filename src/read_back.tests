import ./bench { Bench, seal_form, title }
import ./helpers { at, sample_form }
import ./keyboard {
  backspace, delete, down, end, home, left, list_keys, page_down, page_up, pan_key, right, up,
}

const handheld = Handheld { columns: 26, rows: 8 }

fn reading(page: Str, size: Handheld = handheld) -> Bench {
  var bench = Bench.showing(page, size, 132, 43)
  bench.press(list_keys)
  bench
}

test "the list takes the view's place, and cuts long entries as a message is cut" {
  bench = reading("{at(1, 90)}Lid│Base{at(9, 0)}Waybill 123456789012345678901234567890")
  expect bench.lines()[1..7]
    == [" Lid", " Base", " Waybill→", "←123456789012345678901234…", "…567890", " (end)"]
  expect bench.relay.picture().cursor is none and bench.relay.picture().map.is_empty()
}

test "closing the list sends nothing, and brings the picture back" {
  var bench = seal_form(handheld: handheld)
  before = bench.relay.picture()
  bench.press("{list_keys}{down}{each("\r", "\u{1b}", pan_key)}")
  bench.wait(100ms)
  expect bench.sent == [] and bench.relay.picture() == before
}

test "any other key closes the list and goes to the form" {
  scan = "10LOT7\u{1d}21445\r"
  (keys, sent) = each((scan, scan), ("\u{1b}4", "4"))
  var bench = seal_form(handheld: handheld)
  bench.press(list_keys)
  bench.press(keys)
  expect bench.sent == sent.bytes and bench.relay.picture().cursor is not none
}

test "nothing that the form prints closes the list, and closing it finds the cursor" {
  var bench = seal_form(handheld: handheld)
  bench.press(list_keys)
  bench.print("\u{1b}[2J{at(0, 0)}{"Report of a crate ".repeat(90)}{at(40, 100)}Courier: ")
  bench.wait(5s)
  expect bench.relay.viewer.mode is :reading_back
  bench.press("\r")
  expect bench.has_label("Courier") and bench.relay.picture().cursor is not none
}

test "a small handheld loses its top line, and then its bottom line" {
  (rows, expected) = each((1, " Lid"), (2, " Lid\n"), (3, " Empty 0, warnings 0\n Lid\n"))
  bench = reading("Lid\r\nBase\r\nSide\r\nSeal", Handheld { columns: 26, rows })
  expect bench.lines().first_items(rows).join("\n") == expected
}

// Presses each key in turn, and returns the first line after it.
fn Bench.first_lines(edit self, keys: List<Text>) -> List<Text> {
  keys.map(key => {
    @press(key)
    copy @listed()[0]
  })
}

test "the list moves by lines and screenfuls, and stops once its end shows" {
  var bench = reading("a  b  c  d  e  f  g  h  i  j  k  l  m  n")
  expect bench.first_lines([up, down, page_down, page_down, down, up, page_up, page_up, end, home])
    == ["a", "b", "h", "j", "j", "i", "c", "a", "j", "a"]
  expect bench.first_lines([end, "\r{list_keys}"]) == ["j", "a"] and bench.sent == []
}

test "a list that fits doesn't move" {
  var bench = reading("a  b")
  expect bench.first_lines([down, page_down, end]) == ["a", "a", "a"]
}

test "the first line keeps its words when the handheld is resized" {
  var bench =
    reading("Lid  lower left corner crushed, 12 cm gouge", Handheld { columns: 14, rows: 4 })
  expect bench.first_lines([page_down]) == ["←corner→"]
  bench.relay.resize(Handheld { columns: 9, rows: 3 })
  expect bench.listed() == ["←corner→"]
  bench.relay.resize(Handheld { columns: 60, rows: 8 })
  expect bench.first_lines(["", down, page_down]).all(line => line.starts_with("lower left corner"))
}

test "a warning that was in view gets its turn while the list is open, even if it's listed" {
  var bench = seal_form(handheld: handheld)
  bench.say(3, 2, "ERROR bad seal")
  expect bench.bottom_line() == ""
  bench.press("{list_keys}{end}")
  expect bench.listed().has("ERROR bad seal") and bench.bottom_line() == " ERROR bad seal"
  bench.press(delete)
  expect bench.bottom_line() == "" and bench.relay.viewer.mode is :reading_back
}

test "time in the list doesn't use up a warning's turn" {
  var bench = Bench.showing("Seal: ", Handheld { columns: 26, rows: 1 })
  bench.say(0, 10, "Wet!")
  bench.press(list_keys)
  bench.wait(10s)
  bench.say(0, 10, "    ")
  bench.relay.resize(handheld)
  bench.press("\r")
  expect bench.bottom_lines(2) == [" Wet!", ""]
}

test "prompts, boxes and fields are each an entry, and a long value is cut with its marks" {
  var bench = reading(
    [
      "{at(2, 0)}Crate:        Lender:  Tate",
      "{at(4, 0)}Damage:  [x] Wet  [ ] Dented",
      "{at(6, 0)}Seal: [A  12   ]",
      "{at(8, 0)}Weight: 18.5____",
      "{at(10, 0)}Waybill: [123456789012345678901234567890]",
    ].join("")
  )
  expect bench.lines()[0] == " Empty 1, warnings 0"
  expect bench.whole_list() == [
    "Crate: (empty)",
    "Lender: Tate",
    "[x] Wet / Damage",
    "[ ] Dented / Damage",
    "Seal: A  12",
    "Weight: 18.5",
    "Waybill:→",
    "←123456789012345678901234…",
    "…567890",
    "(end)",
  ]
}

test "Right and Left bring the next or previous empty field to the first line" {
  var bench = seal_form(handheld: handheld)
  bench.press(list_keys)
  (seal, weight) = ("Seal: (empty)", "Weight: (empty)")
  expect bench.first_lines([right, right, right, down, page_down, left, left])
    == [seal, weight, weight, weight, weight, seal, seal]
  expect bench.listed() == [seal, weight, "(end)"]
}

test "a count that the top line cuts has its mark" {
  bench = reading("Lid: [  ]\r\n".repeat(12), Handheld { columns: 9, rows: 3 })
  expect bench.lines()[0] == " Empty 1…"
}

test "a repaint doesn't disturb the list, and its first entry stays as the form changes" {
  var bench = seal_form()
  bench.press("{list_keys}{right}{right}")
  before = bench.relay.picture()
  expect bench.listed()[0] == "Weight: (empty)"
  rows: List<Text> = [title, "", "Seal: [        ]", "", "Weight: [        ]"]
  bench.print("\u{1b}[2J")
  for row in 0..43 {
    bench.print(at(row, 2) + (rows.get(row) else ""))
    bench.wait(50ms)
    expect bench.relay.picture() == before
  }

  bench.print("{at(1, 2)}Saved{at(4, 11)}312{at(2, 9)}")
  bench.wait(1s)
  expect bench.lines()[..2] == [" Empty 1, warnings 0", " Weight: 312"]
  bench.relay.resize(Handheld { columns: 16, rows: 4 })
  expect bench.listed()[0] == "Weight: 312"
}

test "the first entry stays when the form scrolls, and the next takes its place if it goes" {
  var bench = reading(
    "Report\r\n\nLid: 1\r\nBase: 2\r\n 99\r\nSide: 4\r\nTop: 5{at(20, 0)}",
    Handheld { columns: 26, rows: 3 },
  )
  bench.press(down + down)
  steps: List<(Text, Text)> = [
    ("{at(1, 0)}\u{1b}[M{at(2, 6)}7", "Base: 7"),
    ("{at(1, 10)}New{at(2, 0)}\u{1b}[K", "99"),
    ("{at(3, 0)}100", "100"),
    ("{at(3, 0)}\u{1b}[M", "Side: 4"),
    ("{at(3, 0)}\u{1b}[J", "(end)"),
    ("{at(9, 0)}More", "(end)"),
  ]
  for (output, first) in steps {
    bench.say(0, 0, output)
    expect bench.listed() == [first]
  }
}

test "a warning stays at the same line as it counts, and is next once it has gone" {
  var bench = seal_form()
  bench.say(41, 0, "WARNING: you will be logged out in 10 s")
  bench.press("{list_keys}{right}{right}{right}{down}")
  bench.say(41, 35, "9 s ")
  expect bench.listed()[0] == "←logged out in 9 s"
  bench.say(41, 0, "\u{1b}[K")
  expect bench.listed()[0] == "Gone: WARNING: you will→"
}

test "warnings that come while the list is open get their turns, and are listed at a rest" {
  var bench = seal_form(handheld: handheld)
  bench.press(list_keys)
  bench.print("\u{1b}7{at(3, 2)}ERROR bad seal\u{1b}8")
  bench.wait(100ms)
  bench.say(3, 0, "\u{1b}[K")
  bench.wait(2499ms)
  expect bench.bottom_line() == " ERROR bad seal"
  bench.wait(1ms)
  expect bench.bottom_line() == ""
  expect bench.whole_list().last_items(2) == ["Gone: ERROR bad seal", "(end)"]

  bench.say(40, 111, "WARNING: cover is 1250000 EUR")
  expect bench.lines()[0] == " Empty 2, warnings 1"
  expect bench.whole_list().last_items(4)
    == ["WARNING: cover is→", "←1250000 EUR", "Gone: ERROR bad seal", "(end)"]
}

test "the sample form is read back whole, in reading order" {
  var bench = reading(sample_form())
  expect bench.lines()[0] == " Empty 2, warnings 1" and bench.listed().size == 6
  expect bench.whole_list().join("\n") == """
    CRATE CONDITION REPORT
    09:41:06
    Crate number: 4471
    Lender: Rijksmuseum
    Weight (kg): 312.5
    Insured value: EUR→
    ←12,500,000.00
    Humidity %: 71
    Seal number: (empty)
    Shock sensor: ok
    Tilt sensor: TRIPPED
    Damage seen: lower left→
    ←corner crushed, 12 cm→
    ←gouge in lid
    Courier: (empty)
    Tab: next field
    Shift-Tab: previous→
    ←field
    F10: finish
    WARNING: humidity 71% is→
    ←over the lender's limit→
    ←of 55%
    (end)
    """
}

test "the sample form's list moves by pages and problems, and never for its clock" {
  var bench = reading(sample_form())
  (courier, warning) = ("Courier: (empty)", "WARNING: humidity 71% is→")
  expect bench.first_lines([page_down, right, right, right, right, left, end, down]) == [
    "←12,500,000.00",
    "Seal number: (empty)",
    courier,
    warning,
    warning,
    courier,
    "←field",
    "←field",
  ]

  expect bench.bottom_line() != ""
  bench.press(backspace)
  expect bench.bottom_line() == "" and bench.listed().has(warning)
  bench.say(1, 127, "7")
  expect bench.lines()[..2] == [" Empty 2, warnings 1", "←field"]
  bench.press(home + down)
  bench.say(1, 127, "8")
  expect bench.listed()[0] == "09:41:08" and bench.sent == []
}
