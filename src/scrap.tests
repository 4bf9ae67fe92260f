import ./bench { Bench }
import ./grid { cells_of, cursor_of, text_of }
import ./helpers { at, hide_cursor, reversed, sample_form }
import ./keyboard { backspace, left, list_keys, pan_key, right }
import ./picture { Handheld }

// The edge is between `hidden` and `shown`.
fn scrap_of(hidden: Str, shown: Str) -> Text {
  row = cells_of(hidden + shown)
  text_of(scrap_at(row, cells_of(hidden).size).of(row))
}

const partings: List<Text> = [
  " ",
  "\u{a0}",
  "\u{3000}",
  "│",
  "|",
  "[",
  "]",
  "_",
  "..",
  ".....",
  ". . .",
  "…",
  "---",
  "===",
  "···",
  "***",
]

test "a scrap ends where words are parted" {
  expect scrap_of("Mater", "ials{each(partings)}pine") == "ials"
  expect scrap_of("Mater", "ials") == "ials"
}

test "an edge in or beside what parts two words leaves no scrap" {
  parting = each(partings)
  edge = 3 + each(0..=cells_of(parting).size)
  expect scrap_at(cells_of("Lid{parting}pine"), edge).end == edge
}

test "the form's own edge leaves no scrap" { expect scrap_of("", "Lid") == "" }

test "a colon is the last character of its word" {
  colon = each(":", "：")
  expect scrap_of("Regis", "trar{colon}Jan") == "trar{colon}"
  expect scrap_of("Registrar", "{colon}Jan") == colon
  expect scrap_of("Registrar{colon}", "Jan") == ""
}

test "other punctuation is part of its word" {
  expect scrap_of("Sh", "ift-Tab: back") == "ift-Tab:"
  expect scrap_of("(", "kg): 312") == "kg):"
  expect scrap_of("crushed", ", 12 cm") == ","
  expect scrap_of("12,5", "00,000.00 EUR") == "00,000.00"
}

test "a word whose first character is half in view is a scrap" {
  expect scrap_at(cells_of("木箱 ok"), 1) == Span { start: 1, end: 4 }
}

const long_word = "Transportversicherungsnachweis"

test "the word that I'm typing stays, while the scrap under it goes" {
  var bench = Bench.showing("{at(1, 7)}{long_word} ok{at(0, 0)}Notes: {each("", hide_cursor)}")
  bench.type_in(long_word)
  expect bench.lines()[1..3] == ["←rtversicherungsnachweis", "←                        →"]
  bench.type_in(":")
  expect bench.lines()[1] == "←tversicherungsnachweis:"
}

test "a word that I've typed goes once I'm past it, and comes back with the cursor" {
  var bench = Bench.showing("Notes: ")
  bench.type_in("{long_word} ")
  expect bench.lines()[1] == "←"
  for _ in 0..2 {
    bench.exchange(left, "\u{8}")
    expect bench.lines()[1] == "←tversicherungsnachweis"
  }
}

test "with no cursor, the word that I've typed stays until the next one begins" {
  var bench = Bench.showing("Notes: {hide_cursor}")
  bench.type_in("{long_word} ")
  expect bench.lines()[1] == "←tversicherungsnachweis"
  bench.type_in("x")
  expect bench.lines()[1] == "←                      x"
}

test "with no cursor and no label, the word that I've typed stays after its colon" {
  var bench = Bench.showing("> {hide_cursor}")
  bench.type_in("{long_word}:")
  bench.say(5, 60, "09:41")
  bench.wait(2s)
  expect bench.lines()[1] == "←tversicherungsnachweis:"
}

test "the word that I'm typing goes while I pan, and is back when I stop" {
  var bench = Bench.showing("Notes: ")
  bench.type_in(long_word)
  bench.press(pan_key)
  expect bench.lines()[1] == "←"
  bench.press(each("\r", "{pan_key}\r"))
  expect bench.lines()[1] == "←rtversicherungsnachweis"
}

const samples: List<Text> = ["provenance", "20270001", "木箱", ":", "?", ".", "-", " "]

type Columns = Int where 8 <= it <= 26
type Choices = List<u8> where it.size <= 8

test "whatever I type, I can see its last character" (choices: Choices, columns: Columns) {
  page = "Notes:{each("", " ", " \u{1b}[4m")}{each("", hide_cursor)}"
  var bench = Bench.showing(page, Handheld { columns, rows: 3 }, 100, 2)
  for char in choices.map(index => copy samples[index % samples.size]).join("").char_list() {
    bench.type_in("{char}")
    expect char == ' ' or bench.lines()[1].ends_with("{char}")
  }
}

test "a label's scrap goes even if the cursor is straight after its colon" {
  var bench =
    Bench.showing("Registrar:{at(1, 0)}{long_word}{at(0, 10)}", Handheld { columns: 14, rows: 4 })
  bench.press("{pan_key}{right}\r")
  expect bench.lines()[1] == "←" and bench.view().columns[0] == 4
}

test "with no cursor, a label's scrap shows where I've erased back to" {
  page = "Registrar:{at(1, 0)}{long_word}{at(0, 10)}{hide_cursor}"
  var bench = Bench.showing(page, Handheld { columns: 14, rows: 4 })
  bench.type_in("J")
  bench.press("{pan_key}{right}\r")
  expect bench.lines()[1] == "←      J"
  bench.exchange(backspace, "\u{8} \u{8}")
  expect bench.lines()[1] == "←strar:"
}

// Returns a row's line on the handheld, once its first eight columns have been panned past.
fn panned(row: Str) -> Text {
  var bench = Bench.showing("{row}{at(1, 0)}{long_word} {long_word}\r")
  bench.press("{pan_key}{right}")
  bench.lines()[1]
}

test "a number's scrap goes, and its mark stays" {
  expect panned("EUR 12,500.00 net") == "…      net"
  expect panned("Crate 4471  500") == "…    500"
  expect panned("Net weight:250") == "…   250"
  expect panned("Lid sensor1: 25") == "…     25"
}

test "a scrap stays if the rest of its number would look whole without it" {
  shown = each("2 500", "2\u{202f}500 000", "2_500", "9:41:07", ":41", "９：４１")
  expect panned("It was 1{shown}") == "…{shown}"
}

test "a number's scrap goes if the rest of it is past the right edge" {
  expect panned("{"1".repeat(31)} 500") == "…{" ".repeat(24)}…"
}

const handheld = Handheld { columns: 26, rows: 8 }

// Returns the view as a terminal shows it, with a block for the cursor.
fn Bench.drawn_view(self) -> Text {
  var rows = @screen().rows
  if cursor_of(@terminal()) is some(cursor) { rows[cursor.row][cursor.column].char = '█' }
  rows[1..7].map(row => copy text_of(row).trim_end()).join("\n")
}

test "the sample form has no scraps at Lender, Seal number or the damage" {
  var bench = Bench.showing("{sample_form(is_filled: false)}\u{1b}[4m", handheld, 132, 43)
  bench.type_in("4471")
  bench.exchange("\t", at(4, 107))
  expect bench.label() == "Lender"
  expect bench.drawn_view() == """
    ←                        →
    ←          Rijksmuseum█
    ←  value:  EUR 12,500,000…
    ←
    ←
    ←
    """

  bench.fill_fields([("", 8, 34), ("312.5", 8, 113), ("", 12, 34), ("71", 12, 96)])
  bench.say(41, 60, "\u{1b}[mWARNING: humidity 71% is over the lender's limit of 55%")
  expect bench.drawn_view() == """
    ←       REPORT           →
    ←     Lender:         Rij→
    ←     Insured value:  EUR→
    ←     Seal number:    █
    ←     Tilt sensor:
    ←
    """

  bench.fill_fields([("", 18, 34), ("ok", 18, 96), ("TRIPPED", 27, 4)])
  bench.type_in("lower left corner crushed, 12 cm gouge in lid")
  expect bench.drawn_view() == """
    ←        4471            →
    ←        312.5           →
    ←        71              →
    ←        ok              →
    ←
    ←     12 cm gouge in lid█
    """
}

// Each value comes with the row and column that Tab then goes to.
fn Bench.fill_fields(edit self, values: List<(Text, Int, Int)>) {
  for (value, row, column) in values {
    @type_in(value)
    @exchange("\t", at(row, column))
  }
}

// The view begins at the ninth column.
fn panned_frame_form() -> Bench {
  page = """
    CRATE CONDITION REPORT, to be filled in at every handover
    Registrar:Jan
    Frame: [gilt    ]
    Materials.....pine
    Conservator│Ana
    Lid: {reversed("cracked     ")}{at(2, 12)}
    """

  var bench = Bench.showing(page.replace("\n", "\r\n"), handheld, 132, 43)
  bench.press(pan_key + right)
  bench
}

const frame_view = """
  ←        REPORT, to be fi→
  ←  Jan
  ←gilt█   ]
  ← .....pine
  ←   │Ana
  ←
  """

test "scraps go while I pan, and keep their shading" {
  bench = panned_frame_form()
  expect bench.drawn_view() == frame_view
  for column, cell in bench.screen().rows[6] { expect cell.style.reverse == (1 <= column <= 9) }
}

test "panning back brings the words back whole" {
  var bench = panned_frame_form()
  bench.press(left)
  for word in ["CONDITION", "Registrar", "Materials", "Conservator", "cracked"] {
    expect bench.shows(word)
  }

  bench.press("{right}\r")
  expect bench.drawn_view() == frame_view and bench.label() == "Frame"
}

test "the bottom line and the read-back keep the rest of a word that they cut" {
  var bench = panned_frame_form()
  bench.press("\r")
  bench.exchange("\r", "{at(41, 0)}ERROR {long_word}{at(2, 12)}")
  pieces = "ERROR→\n←Transportversicherungsna→\n←chweis"
  expect bench.bottom_lines(3).join("\n") == " {pieces}"

  bench.press(list_keys)
  list = bench.whole_list()
  expect list.join("\n").contains(pieces)
    and list.has("Registrar: Jan")
    and list.has("Lid: cracked")
}
