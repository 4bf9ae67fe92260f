import ./bench { Bench, list_keys }
import ./helpers { at }
import ./picture { Handheld }

// No entry is cut on this one.
const large = Handheld { columns: 140, rows: 60 }

fn form_with(page: Str) -> Bench { Bench.showing(page.replace("\n", "\r\n"), large, 80, 14) }

// Returns the list without its last entry.
fn Bench.entries(edit self) -> List<Text> {
  @press(list_keys)
  var lines = @listed()
  @press("\r")
  expect lines.pop() == "(end)"
  lines
}

fn entries_in(page: Str) -> List<Text> {
  var bench = form_with(page)
  bench.entries()
}

test "other text is split at two spaces or a border, and rules are left out" {
  page = "┌─ Report ─┐\n│ Lid  Base|Side │\n+----+----+\n= = = =\n▄▄\n\n________\n-  *"
  expect entries_in(page) == ["Report", "Lid", "Base", "Side", "-", "*"]
}

test "a field has its label, and loses only its brackets and padding" {
  expect entries_in("Seal: [ A  12|3  ] kg  Weight ...... [    ]\n\nNotes\n[dent___]\n[       ]")
    == ["Seal: A  12|3", "kg", "Weight: (empty)", "Notes: dent", "Notes: (empty)"]
  expect entries_in("Weight [kg]: [-.5]  Date [__/__]  Note [....]")
    == ["Weight [kg]: -.5", "Date: (empty)", "Note: (empty)"]
}

test "a table's cells are named by their row and their column" {
  expect entries_in("        Damage    Depth\nLid     [dent ]   [   ]")
    == ["Lid / Damage: dent", "Lid / Depth: (empty)"]
}

test "a tick box comes before its words and its question" {
  expect entries_in("State:\n( ) Good\n(*) Glass [front]\n\nDented [x]  Wet [ ]")
    == ["( ) Good / State", "(*) Glass [front] / State", "[x] Dented", "[ ] Wet"]
}

test "what may not be a field is listed as it stands" {
  text = each("Press [F10] to finish", "[F1] Help [F2] Save", "[4471  ]", "Dented ( )", "Lid []")
  expect entries_in(text) == [text]
}

test "an empty field with no label is still listed" {
  expect entries_in("Report{at(2, 0)}[    ]") == ["Report", "(empty)"]
}
