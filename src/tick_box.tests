import ./bench { form_asking }
import ./grid { cells_of }
import ./helpers { at }
import ./picture { Handheld }

// Tabs to the row's x. Returns the top line, and then the row's entries.
fn reading_of(row: Str) -> List<Text> {
  var bench = form_asking(row)
  bench.exchange("\t", at(11, 2 + (row.find('x') else panic("no tick"))))
  [bench.label()] + bench.read_back().asked_row()
}

test "a box's words may touch it" {
  expect reading_of("Dry? [ ]Yes  [x]No") == ["No / Dry?", "[ ] Yes / Dry?", "[x] No / Dry?"]
}

test "a box's words may begin with a symbol that touches a digit" {
  expect reading_of("Kept at: [ ] -20 C  [x] +5 C  [ ] Room")
    == ["+5 C / Kept at", "[ ] -20 C / Kept at", "[x] +5 C / Kept at", "[ ] Room / Kept at"]
}

test "the last box's words may end in a colon" {
  expect reading_of("Damage: [ ] Wet  [x] Dented  [ ] Other: ______") == [
    "Dented / Damage",
    "[ ] Wet / Damage",
    "[x] Dented / Damage",
    "[ ] Other / Damage",
    "Other: (empty)",
  ]
}

test "a prompt after boxes that have their names on the left isn't the last one's words" {
  row = each("Wet [ ] Dented [x] Other: ______", "Wet: [ ] Dented: [x] Other: ______")
  expect reading_of(row) == ["Dented", "[ ] Wet", "[x] Dented", "Other: (empty)"]
}

table Answer | words: Str {
  word       | "Wet"
  sentence   | "Seal broken"
  number     | "10"
  minus      | "-20 C"
  plus       | "+5 C"
  over       | ">55%"
  fraction   | ".5 mm"
  price      | "€40"
  wide_price | "￥500"
  wide       | "破損"
}

table Opening | text: Str   | question: Str {
  nothing     | ""          | ""
  border      | "│ "        | ""
  colon       | "State: "   | " / State"
  asking      | "Dry?     " | " / Dry?"
}

table Gap | text: Str {
  one     | " "
  two     | "  "
  border  | " │ "
}

// What follows the colon of a last box, and the value that's read back from it.
table Blank   | drawn: Str                 | value: Str {
  plain       | ""                         | "(empty)"
  underscores | " ______"                  | "(empty)"
  brackets    | " [      ]"                | "(empty)"
  filled      | " [torn  ]"                | "torn"
  underlined  | " \u{1b}[4m      \u{1b}[m" | "(empty)"
  apart       | "   torn"                  | "torn"
}

data Drawing { answer: Answer, touches: Bool, is_ticked: Bool, gap: Gap }
type Drawings = List<Drawing> where 1 <= it.size <= 3

test "every box of a row is named by its own words, on the top line and in the read-back" (
  opening: Opening,
  drawings: Drawings,
  is_round: Bool,
  other: Blank?,
) {
  var row = copy opening.text, boxes = List<(Int, Text, Text)>()
  (left, right) = if is_round { ("(", ")") } else { ("[", "]") }
  for Drawing { answer, touches, is_ticked, gap } in drawings {
    box = "{left}{if is_ticked { "x" } else { " " }}{right}"
    boxes.push((cells_of(row).size, box, answer.words + opening.question))
    row.add("{box}{if touches { "" } else { " " }}{answer.words}{gap.text}")
  }

  var rest = List<Text>()
  if other is some(blank) {
    boxes.push((cells_of(row).size, "{left} {right}", "Other{opening.question}"))
    row.add("{left} {right} Other:{blank.drawn}")
    rest.push("Other: {blank.value}")
  }

  var bench = form_asking(row)
  for (column, _, name) in boxes {
    bench.exchange("\t", at(11, 3 + column))
    expect bench.label() == name
  }

  expect bench.read_back().asked_row() == boxes.map(((_, box, name)) => "{box} {name}") + rest
}

test "a lone box takes words that end in a colon only if it begins its row" {
  expect reading_of("[x] Other: ______") == ["Other", "[x] Other", "Other: (empty)"]
  expect reading_of("Sealed: [x] Weight: ______") == ["Sealed", "[x] Sealed", "Weight: (empty)"]
}

test "neither a question, a field nor a symbol by itself is a box's words" {
  expect reading_of("Lid? [ ] Wet [x] Why? ______")[0] == "Wet"
  expect reading_of("Lid [x]{each("[12  ]", " [12  ]", " - 20", "-")}")[0] == "Lid"
}

test "what fills the blank after a last box is more of its words" {
  row = "Damage: [ ] Wet  [ ] Dented  [x] Other: torn__"
  var bench = form_asking(row, Handheld { columns: 40, rows: 8 })
  bench.exchange("\t", at(11, 32))
  expect bench.label() == "Other: torn / Damage"
    and bench.read_back().counts == "Empty 2, warnings 0"
  expect bench.read_back().asked_row()
    == ["[ ] Wet / Damage", "[ ] Dented / Damage", "[x] Other: torn / Damage"]
}

test "a full-width question mark asks a row's question too" {
  var bench = form_asking("Dry？ [ ] Yes  [x] Other: ____", Handheld { columns: 40, rows: 8 })
  bench.exchange("\t", at(11, 18))
  expect bench.label() == "Other / Dry？" and bench.read_back().counts == "Empty 3, warnings 0"
  expect bench.read_back().asked_row() == ["[ ] Yes / Dry？", "[x] Other / Dry？", "Other: (empty)"]
}
