import ./bench { Bench, pan_key }
import ./grid { cells_of, text_of }
import ./helpers { at }
import ./picture { Handheld }

// The edge is between `hidden` and `shown`.
fn scrap_of(hidden: Str, shown: Str) -> Text {
  row = cells_of(hidden + shown)
  text_of(scrap_at(row, cells_of(hidden).size).of(row))
}

const partings: List<Text> = [
  " ",
  "\u{a0}",
  "\u{3000}",
  "│",
  "|",
  "[",
  "]",
  "_",
  "..",
  ".....",
  ". . .",
  "…",
  "---",
  "===",
  "···",
  "***",
]

test "a scrap ends where words are parted" {
  expect scrap_of("Mater", "ials{each(partings)}pine") == "ials"
  expect scrap_of("Mater", "ials") == "ials"
}

test "an edge in or beside what parts two words leaves no scrap" {
  parting = each(partings)
  edge = 3 + each(0..=cells_of(parting).size)
  expect scrap_at(cells_of("Lid{parting}pine"), edge).end == edge
}

test "the form's own edge leaves no scrap" { expect scrap_of("", "Lid") == "" }

test "a colon is the last character of its word" {
  colon = each(":", "：")
  expect scrap_of("Regis", "trar{colon}Jan") == "trar{colon}"
  expect scrap_of("Registrar", "{colon}Jan") == colon
  expect scrap_of("Registrar{colon}", "Jan") == ""
}

test "other punctuation is part of its word" {
  expect scrap_of("Sh", "ift-Tab: back") == "ift-Tab:"
  expect scrap_of("(", "kg): 312") == "kg):"
  expect scrap_of("crushed", ", 12 cm") == ","
  expect scrap_of("12,5", "00,000.00 EUR") == "00,000.00"
}

test "a word whose first character is half in view is a scrap" {
  expect scrap_at(cells_of("木箱 ok"), 1) == Span { start: 1, end: 4 }
}

const hide_cursor = "\u{1b}[?25l"
const long_word = "Transportversicherungsnachweis"

fn Bench.fill_in(edit self, text: Str) {
  for char in text.chars { @exchange("{char}", "{char}") }
}

test "the word that I'm typing stays, while the scrap under it goes" {
  var bench = Bench.showing("{at(1, 7)}{long_word} ok{at(0, 0)}Notes: {each("", hide_cursor)}")
  bench.fill_in(long_word)
  expect bench.lines()[1..3] == ["←rtversicherungsnachweis", "←                        →"]
  bench.fill_in(":")
  expect bench.lines()[1] == "←tversicherungsnachweis:"
}

test "a word that I've typed goes once I'm past it, and comes back with the cursor" {
  var bench = Bench.showing("Notes: ")
  bench.fill_in("{long_word} ")
  expect bench.lines()[1] == "←"
  for _ in 0..2 {
    bench.exchange("\u{1b}[D", "\u{8}")
    expect bench.lines()[1] == "←tversicherungsnachweis"
  }
}

test "with no cursor, the word that I've typed stays until the next one begins" {
  var bench = Bench.showing("Notes: {hide_cursor}")
  bench.fill_in("{long_word} ")
  expect bench.lines()[1] == "←tversicherungsnachweis"
  bench.fill_in("x")
  expect bench.lines()[1] == "←                      x"
}

test "the word that I'm typing goes while I pan, and is back when I stop" {
  var bench = Bench.showing("Notes: ")
  bench.fill_in(long_word)
  bench.press(pan_key)
  expect bench.lines()[1] == "←"
  bench.press(each("\r", "{pan_key}\r"))
  expect bench.lines()[1] == "←rtversicherungsnachweis"
}

test "a label's scrap goes even if the cursor is straight after its colon" {
  var bench =
    Bench.showing("Registrar:{at(1, 0)}{long_word}{at(0, 10)}", Handheld { columns: 14, rows: 4 })
  bench.press("{pan_key}\u{1b}[C\r")
  expect bench.lines()[1] == "←" and bench.view().columns[0] == 4
}

// Returns a row's line on the handheld, once its first eight columns have been panned past.
fn panned(row: Str) -> Text {
  var bench = Bench.showing("{row}{at(1, 0)}{long_word} {long_word}\r")
  bench.press("{pan_key}\u{1b}[C")
  bench.lines()[1]
}

test "a number's scrap goes, and its mark stays" {
  expect panned("EUR 12,500.00 net") == "…      net"
  expect panned("Crate 4471  500") == "…    500"
  expect panned("Net weight:250") == "…   250"
  expect panned("Lid sensor1: 25") == "…     25"
}

test "a scrap stays if the rest of its number would look whole without it" {
  shown = each("2 500", "2\u{202f}500 000", "2_500", "9:41:07", ":41", "９：４１")
  expect panned("It was 1{shown}") == "…{shown}"
}

test "a number's scrap goes if the rest of it is past the right edge" {
  expect panned("{"1".repeat(31)} 500") == "…{" ".repeat(24)}…"
}
