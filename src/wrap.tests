import ./bench { Bench, dismiss_keys, seal_form }
import ./helpers { at }
import ./messages { page_time }

test "a number that wraps at the form's edge is shown whole" {
  var warned = seal_form(), told = seal_form()
  warned.say(40, 111, "WARNING: cover is 1250000 EUR")
  expect warned.bottom_lines(2) == [" WARNING: cover is→", "←1250000 EUR"]
  told.say(40, 117, "Insured for 1250000 EUR")
  expect told.bottom_lines(2) == [" Insured for 1250000 EUR", " Insured for 1250000 EUR"]
}

test "nothing is put in at the break, and a space beside it is kept" {
  var bench = seal_form()
  bench.say(40, each(116..=118), "WARNING: do not sign")
  expect bench.bottom_lines(2) == [" WARNING: do not sign", " WARNING: do not sign"]
}

test "wrapped text is one warning if only its end is alarming" {
  var bench = seal_form()
  bench.say(40, 119, "Do not sign for this crate!")
  expect bench.bottom_lines(2) == [" Do not sign for this→", "←crate!"]
  bench.press(dismiss_keys)
  expect bench.bottom_lines(2) == ["", ""]
}

table Opening | text: Str            | color: Str {
  plain       | "Insured for "       | ""
  noted       | "Note: "             | ""
  alarming    | "WARNING: cover is " | ""
  red         | "Cover is "          | "\u{1b}[31m"
}

table Amount | text: Str {
  short      | "125"
  long       | "1250000"
  other      | "1350000"
  grouped    | "1 250 999"
  negative   | "-1,250.75"
}

table Ending | text: Str {
  unit       | " EUR"
  alarming   | " EUR!"
  sentence   | " EUR.  do not sign"
  three_rows | " EUR in all for the two crates that were loaded on the van in Delft today"
}

data Saying { opening: Opening, amount: Amount, ending: Ending, is_dismissed: Bool }
type Sayings = List<Saying> where it.size <= 3
type CellsLeft = Int where 1 <= it <= 35

fn form_of_width(columns: u8) -> Bench {
  page = "{"Report of a crate. ".repeat(3)}\r\n".repeat(6)
  Bench.showing("{page}Seal: [    ]{at(6, 7)}", columns: columns, rows: 14)
}

test "any message reads the same as on a form that's wide enough for it" (
  sayings: Sayings,
  cells_left: CellsLeft,
  is_sent_by_rows: Bool,
) {
  set_time_limit(120s)
  start = 60 - cells_left
  var narrow = form_of_width(60), wide = form_of_width(180)
  for Saying { opening, amount, ending, is_dismissed } in sayings {
    text = opening.text + amount.text + ending.text
    rows = (" ".repeat(start) + text).char_list().chunks(60).map(row => Text.from_chars(row))

    // With two spaces at the break, the text doesn't run to the edge.
    if text.find_bytes("  ") is some(gap) and gap <= cells_left <= gap + 2 { continue }

    clear = "{at(9, 0)}\u{1b}[J{opening.color}"
    by_rows = at(9, start) + rows.join("\r\n").trim_start()
    back = "\u{1b}[m{at(6, 7)}"
    narrow.exchange(
      "\r",
      clear + (if is_sent_by_rows { by_rows } else { at(9, start) + text }) + back,
    )
    wide.exchange("\r", clear + at(9, start) + text + back)
    for _ in 0..7 {
      expect narrow.bottom_line() == wide.bottom_line()
      expect narrow.screen().rows[3] == wide.screen().rows[3]
      narrow.wait(page_time)
      wide.wait(page_time)
    }

    if is_dismissed {
      narrow.press(dismiss_keys)
      wide.press(dismiss_keys)
      expect narrow.bottom_line() == wide.bottom_line()
    }
  }
}
