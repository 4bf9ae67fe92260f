import ./grid { text_of }
import ./helpers { reversed, screen_of }

fn field_in(line: Str, cursor: Size) -> Text {
  row = screen_of(line).rows[0]
  text_of(field_at(row, cursor).of(row))
}

test "a field in brackets" {
  expect field_in("Crate [44 1 ] Seal [   ]", each(7..13)) == "[44 1 ]"
  expect field_in("Weight [kg]: 120", 14) == "120"
}

test "a shaded field" {
  expect field_in("Crate {reversed("a: 1    ")} x", each(6..14)) == "a: 1    "
  expect field_in("Crate \u{1b}[4m    \u{1b}[m", 7) == "    "
}

test "a highlighted line or a panel isn't a field" {
  expect field_in(reversed("Crate: 44      "), 8) == "44"
  expect field_in(reversed("│ Crate   44   │"), 11) == "44"
}

test "a plain field starts after its prompt" {
  prompt = each("Note: ", "Note:", "Note? ", "Note..... ", "Note . . . ", "Note 1: ", "Note    ")
  expect field_in("{prompt}wet at 12:30   x", prompt.size + 11) == "wet at 12:30"
}

test "a field of underscores" {
  expect field_in("Width 12__ Height ____", 18) == "____"
  expect field_in("Note: small dent___", 16) == "small dent___"
}

test "any cursor is inside its field" (line: Text, cursor: u8) {
  row = screen_of(line, columns: 256).rows[0]
  field = field_at(row, cursor)
  expect field.has(cursor) and field.end <= row.size
}
