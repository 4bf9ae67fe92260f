import ./grid { cells_of, text_of }

// The edge is between `hidden` and `shown`.
fn scrap_of(hidden: Str, shown: Str) -> Text {
  row = cells_of(hidden + shown)
  text_of(scrap_at(row, cells_of(hidden).size).of(row))
}

const partings: List<Text> = [
  " ",
  "\u{a0}",
  "\u{3000}",
  "│",
  "|",
  "[",
  "]",
  "_",
  "..",
  ".....",
  ". . .",
  "…",
  "---",
  "===",
  "···",
  "***",
]

test "a scrap ends where words are parted" {
  expect scrap_of("Mater", "ials{each(partings)}pine") == "ials"
  expect scrap_of("Mater", "ials") == "ials"
}

test "an edge in or beside what parts two words leaves no scrap" {
  parting = each(partings)
  edge = 3 + each(0..=cells_of(parting).size)
  expect scrap_at(cells_of("Lid{parting}pine"), edge).end == edge
}

test "the form's own edge leaves no scrap" { expect scrap_of("", "Lid") == "" }

test "a colon is the last character of its word" {
  colon = each(":", "：")
  expect scrap_of("Regis", "trar{colon}Jan") == "trar{colon}"
  expect scrap_of("Registrar", "{colon}Jan") == colon
  expect scrap_of("Registrar{colon}", "Jan") == ""
}

test "other punctuation is part of its word" {
  expect scrap_of("Sh", "ift-Tab: back") == "ift-Tab:"
  expect scrap_of("(", "kg): 312") == "kg):"
  expect scrap_of("crushed", ", 12 cm") == ","
  expect scrap_of("12,5", "00,000.00 EUR") == "00,000.00"
}

test "a word whose first character is half in view is a scrap" {
  expect scrap_at(cells_of("木箱 ok"), 1) == Span { start: 1, end: 4 }
}
