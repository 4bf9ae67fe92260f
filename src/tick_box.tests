import ./bench { form_asking }
import ./helpers { at }

// Tabs to the row's x. Returns the top line, and then the row's entries.
fn reading_of(row: Str) -> List<Text> {
  var bench = form_asking(row)
  bench.exchange("\t", at(11, 2 + (row.find('x') else panic("no tick"))))
  [bench.label()] + bench.answers()
}

test "a box's words may touch it" {
  expect reading_of("Dry? [ ]Yes  [x]No") == ["No / Dry?", "[ ] Yes / Dry?", "[x] No / Dry?"]
}

test "a box's words may begin with a symbol that touches a digit" {
  expect reading_of("Kept at: [ ] -20 C  [x] +5 C  [ ] Room")
    == ["+5 C / Kept at", "[ ] -20 C / Kept at", "[x] +5 C / Kept at", "[ ] Room / Kept at"]
}

test "the last box's words may end in a colon" {
  expect reading_of("Damage: [ ] Wet  [x] Dented  [ ] Other: ______") == [
    "Dented / Damage",
    "[ ] Wet / Damage",
    "[x] Dented / Damage",
    "[ ] Other / Damage",
    "Other: (empty)",
  ]
}

test "a prompt after boxes that have their names on the left isn't the last one's words" {
  row = each("Wet [ ] Dented [x] Other: ______", "Wet: [ ] Dented: [x] Other: ______")
  expect reading_of(row) == ["Dented", "[ ] Wet", "[x] Dented", "Other: (empty)"]
}
