import ./bench { Bench, seal_form }
import ./helpers { at }
import ./keyboard { dismiss_keys }
import ./messages { page_time }

test "a number that wraps at the form's edge is shown whole" {
  var warned = seal_form(), told = seal_form()
  warned.say(40, 111, "WARNING: cover is 1250000 EUR")
  expect warned.bottom_lines(2) == [" WARNING: cover is→", "←1250000 EUR"]
  told.say(40, 117, "Insured for 1250000 EUR")
  expect told.bottom_lines(2) == [" Insured for 1250000 EUR", " Insured for 1250000 EUR"]
}

test "nothing is put in at the break, and a space beside it is kept" {
  var bench = seal_form()
  bench.say(40, each(116..=118), "WARNING: do not sign")
  expect bench.bottom_lines(2) == [" WARNING: do not sign", " WARNING: do not sign"]
}

test "wrapped text is one warning if only its end is alarming" {
  var bench = seal_form()
  bench.say(40, 119, "Do not sign for this crate!")
  expect bench.bottom_lines(2) == [" Do not sign for this→", "←crate!"]
  bench.press(dismiss_keys)
  expect bench.bottom_lines(2) == ["", ""]
}

table Opening | text: Str            | color: Str {
  plain       | "Insured for "       | ""
  noted       | "Note: "             | ""
  alarming    | "WARNING: cover is " | ""
  red         | "Cover is "          | "\u{1b}[31m"
}

table Amount | text: Str {
  short      | "125"
  long       | "1250000"
  other      | "1350000"
  grouped    | "1 250 999"
  negative   | "-1,250.75"
}

table Ending | text: Str {
  unit       | " EUR"
  alarming   | " EUR!"
  sentence   | " EUR.  do not sign"
  three_rows | " EUR in all for the two crates that were loaded on the van in Delft today"
}

data Saying { opening: Opening, amount: Amount, ending: Ending, is_dismissed: Bool }
type Sayings = List<Saying> where it.size <= 3
type CellsLeft = Int where 1 <= it <= 35

fn form_of_width(columns: u8) -> Bench {
  page = "{"Report of a crate. ".repeat(3)}\r\n".repeat(6)
  Bench.showing("{page}Seal: [    ]{at(6, 7)}", columns: columns, rows: 14)
}

test "any message reads the same as on a form that's wide enough for it" (
  sayings: Sayings,
  cells_left: CellsLeft,
  is_sent_by_rows: Bool,
) {
  set_time_limit(120s)
  start = 60 - cells_left
  var narrow = form_of_width(60), wide = form_of_width(180), ended_at_edge = false
  for Saying { opening, amount, ending, is_dismissed } in sayings {
    text = opening.text + amount.text + ending.text
    rows = (" ".repeat(start) + text).char_list().chunks(60).map(row => Text.from_chars(row))

    // With two spaces at the break, the text doesn't run to the edge.
    if text.find_bytes("  ") is some(gap) and gap <= cells_left <= gap + 2 { continue }

    // Text that was already at the edge is new only if the form prints straight on from it.
    is_by_rows = is_sent_by_rows and not ended_at_edge
    ended_at_edge = rows[rows.size - 1].size >= 59

    clear = "{at(9, 0)}\u{1b}[J{opening.color}"
    by_rows = at(9, start) + rows.join("\r\n").trim_start()
    back = "\u{1b}[m{at(6, 7)}"
    narrow.exchange("\r", clear + (if is_by_rows { by_rows } else { at(9, start) + text }) + back)
    wide.exchange("\r", clear + at(9, start) + text + back)
    for _ in 0..7 {
      expect narrow.bottom_line() == wide.bottom_line()
      expect narrow.screen().rows[3] == wide.screen().rows[3]
      narrow.wait(page_time)
      wide.wait(page_time)
    }

    if is_dismissed {
      narrow.press(dismiss_keys)
      wide.press(dismiss_keys)
      expect narrow.bottom_line() == wide.bottom_line()
    }
  }
}

test "a border, a field or a prompt is never joined on" {
  below = each(
    "│Saved",
    "──────",
    "+----+",
    "_ Saved",
    "[4471  ]",
    "[ ] Sign",
    "\u{1b}[4m4471  \u{1b}[m",
    "Weight    ____",
    "Weight: 12",
    "WEIGHT: ",
    " Sure? ",
    "name: ",
  )

  var bench = seal_form()
  bench.say(38, 122, "Seal: wet!{at(39, 0)}{below}")
  expect bench.bottom_line() == " Seal: wet!"
}

test "a warning isn't joined to a border, a field or a clock at the end of the row above" {
  (earlier, above) = each(
    ("", "       │"),
    ("", "-- 2 ---"),
    ("", "[4471  ]"),
    ("", "\u{1b}[4m    Lid\u{1b}[m"),
    ("09:41:06", "09:41:07"),
  )

  var bench = seal_form()
  bench.say(38, 124, earlier)
  bench.say(38, 124, "{above}{at(39, 0)}Too wet")
  expect bench.bottom_line() == " Too wet"
}

test "text that was already there isn't joined on" {
  (first, second) = each(
    ("{at(39, 0)}Ready", "{at(38, 125)}Too wet"),
    ("{at(38, 127)}Ready", "{at(39, 0)}Too wet"),
    ("\u{1b}[2J{at(30, 0)}Lids{at(38, 126)}Page 2{at(39, 0)}Ready", "{at(39, 0)}Too wet"),
  )

  var bench = seal_form()
  bench.say(0, 0, first)
  bench.wait(5s)
  bench.say(0, 0, second)
  expect bench.bottom_line() == " Too wet"
}

test "a warning is whole again if the form only cleared its first row" {
  var bench = seal_form()
  bench.say(40, 120, "Too dear: 1250000")
  bench.wait(5s)
  bench.say(40, 0, "\u{1b}[K")
  expect bench.bottom_line() == ""
  bench.say(40, 120, "Too dear: 1350000")
  expect bench.bottom_lines(2) == [" Too dear: 1350000", " Too dear: 1350000"]
}

test "any row of a warning of several may wrap" {
  (rows, expected) = each(
    ("Wet! It is leaking/Do not/sign", "Wet! It is leaking  Do not sign"),
    ("Wet!/It is now leaking.  Do/not sign", "Wet! It is now leaking.  Do  not sign"),
    ("Wet!/Do not/sign for this crate", "Wet! Do not sign for this crate"),
  )

  var bench = seal_form(), output = ""
  for index, row in rows.split('/').list() { output.add("{at(36 + index, 120)}{row}") }
  bench.say(0, 0, output)
  bench.expect_message(expected)
  bench.exchange("4", "4")
  bench.expect_message(expected)
  bench.exchange("{dismiss_keys}4", "4")
  expect bench.bottom_line() == ""
  bench.exchange("\r", "")
  bench.expect_message(expected)
}

test "a wrapped warning is shown once, however it's painted, and leaves its row's others alone" {
  (head, tail) = ("{at(40, 118)}Cover is now 1", "{at(41, 0)}250000!")
  var bench = seal_form()
  bench.say(40, 40, "Too wet")
  bench.press(dismiss_keys)
  for stroke in each([head, tail], [tail, head]) {
    bench.print(stroke)
    bench.wait(30ms)
  }

  bench.exchange("", at(2, 9))
  bench.exchange("4", "4")
  bench.say(40, 118, "\u{1b}[J")
  expect bench.bottom_lines(2) == [" Cover is now 1250000!", ""]
}

test "half of a wrapped number is marked if the form erases the other half" {
  var bench = seal_form()
  bench.say(40, 111, "WARNING: cover is 1250000 EUR")
  bench.wait(5s)
  bench.say(41, 0, "\u{1b}[K")
  expect bench.bottom_line() == " WARNING: cover is 125…"
}

type Mishap = ends_in_prompt | rest_comes_late | upper_erased | lower_erased | upper_scrolled_off

test "however a wrapped number comes apart, no part of it looks whole" {
  number = each("1250000", "1,250.75", "1 250 000")
  (split, mishap, color) = (each(1..number.size), each(Mishap.all), each("", "\u{1b}[31m"))
  ending = if mishap is :ends_in_prompt { "EUR, right?" } else { "EUR" }
  head = "{color}{at(9, 54 - split)}Cover {number[..split]}"
  tail = "{color}{at(10, 0)}{number[split..]} {ending}"
  outputs: List<Text> = match mishap {
    :ends_in_prompt => [head + tail]
    :rest_comes_late => [head, tail]
    :upper_erased => [head + tail, "{at(9, 0)}\u{1b}[K"]
    :lower_erased => [head + tail, "{at(10, 0)}\u{1b}[K"]
    :upper_scrolled_off => [head + tail, "\u{1b}[10;14r\u{1b}[S"]
  }

  var bench = form_of_width(60)
  for output in outputs { bench.say(0, 0, output) }
  for _ in 0..2 {
    for line in bench.bottom_lines(3) {
      has_digit = line.bytes.any(byte => byte.is_digit())
      expect line.contains("…") == (has_digit and not line.contains(number))
    }

    bench.exchange("4", "4")
  }
}
