import ./bench { Bench, form_asking }
import ./helpers { at, hide_cursor, reversed }

// Has Tab highlight a text of the row, and take the cursor to it.
fn Bench.choose(edit self, row: Str, text: Str, hides_cursor: Bool) {
  place = at(11, 2 + row.cut_text(text).0.char_count())
  @exchange("\t", "{if hides_cursor { hide_cursor } else { "" }}{place}{reversed(text)}{place}")
  @wait(1s)
}

test "a row of choices is named by its prompt, and read back with the one that I made" {
  (row, text, label, entry) = each(
    ("Condition:  Good   Fair   Poor", "Poor", "Condition", "Condition: Good  Fair  [Poor]"),
    ("Condition:  Good   Fair   Poor", "Good", "Condition", "Condition: [Good]  Fair  Poor"),
    ("Lid intact?   Yes   No", "No", "Lid intact?", "Lid intact?: Yes  [No]"),
  )

  var bench = form_asking(row)
  bench.choose(row, text, each(false, true))
  expect (bench.label(), bench.read_back().asked_row()) == (label, [entry])
  expect bench.read_back().counts == "Empty 2, warnings 0"
}

test "a reversed field after another's value isn't a choice" {
  row = "Owner: Tate   Crate   4471    "
  var bench = form_asking(row)
  bench.choose(row, "4471    ", each(false, true))
  expect (bench.label(), bench.read_back().asked_row()) == ("Crate", ["Owner: Tate", "Crate: 4471"])
  expect bench.read_back().counts == "Empty 2, warnings 0"
}

table Prompt | drawn: Str       | label: Str {
  colon      | "Condition: "    | "Condition"
  question   | "Lid intact?   " | "Lid intact?"
  leader     | "Grade ......  " | "Grade"
  aligned    | "Seal 2     :  " | "Seal 2"
  wide       | "状態：  "       | "状態："
}

table Choice | text: Str {
  word       | "Good"
  words      | "Very poor"
  letter     | "B"
  number     | "-20 C"
  time       | "09:30"
  symbol     | "✓"
  wide       | "破損"
}

table Page | opening: Str | closing: Str {
  plain    | ""           | ""
  framed   | "│ "         | "   │"
  blue     | "\u{1b}[44m" | "      "
}

type Gap = Int where 2 <= it <= 5
type Menu = List<(Choice, Gap)> where 2 <= it.size <= 4

test "whichever choice is highlighted, it's the one that's read back, under its prompt" (
  prompt: Prompt,
  menu: Menu,
  page: Page,
  padding: (Bool, Bool),
  hides_cursor: Bool,
) {
  (left, right) = (if padding.0 { " " } else { "" }, if padding.1 { " " } else { "" })
  var bench = form_asking("")
  for chosen in 0..menu.size {
    var row = "{at(11, 2)}{page.opening}{prompt.drawn}", texts = List<Text>()
    for index, (choice, gap) in menu {
      cell = left + choice.text + right
      row.add(if index == chosen { "\u{1b}7\u{1b}[7m{cell}\u{1b}[27m" } else { cell })
      row.add(" ".repeat(gap - left.size - right.size))
      texts.push(if index == chosen { "[{choice.text}]" } else { copy choice.text })
    }

    hiding = if hides_cursor { hide_cursor } else { "" }
    bench.exchange("\t", "{hiding}{row}{page.closing}\u{1b}8\u{1b}[m")
    bench.wait(1s)
    expect bench.label() == prompt.label
    expect bench.read_back().asked_row() == ["{prompt.label}: {texts.join("  ")}"]
    expect bench.read_back().counts == "Empty 2, warnings 0"
  }
}

test "a choice is still named by its prompt with the cursor just after it, or with hot keys" {
  var bench = form_asking("Condition:  {each("G", "\u{1b}[4mG\u{1b}[m")}ood   Fair   Poor")
  bench.exchange("\t", at(11, 28) + reversed("Poor"))
  expect (bench.label(), bench.read_back().asked_row())
    == ("Condition", ["Condition: Good  Fair  [Poor]"])
}

test "a row with anything else on it, or another kind of highlight, isn't one of choices" {
  (row, text, label) = each(
    ("Lid:  Good   Base:  Poor", "Poor", "Base"),
    ("Owner:  [Tate ]   Crate   4471", "4471", "Crate"),
    ("Owner:  ( ) Tate   Crate   4471", "4471", "Crate"),
    ("Owner:  Tate___   Crate   4471", "4471", "Crate"),
    ("Owner   Tate   Crate   4471", "4471", "Crate"),
    ("Owner:  Tate   Crate   4471  ", "4471  ", "Crate"),
    ("Owner:  Tate   Crate     4471", "  4471", "Crate"),
    ("Owner:  Tate   Crate   4471 A", "4471", "Crate"),
    ("Owner:  Tate|Crate|4471", "4471", "Crate"),
  )

  var bench = form_asking(row)
  bench.choose(row, text, false)
  expect bench.label() == label and bench.read_back().asked_row().size > 1
}

test "a shaded field or a second highlight makes a row not one of choices" {
  (style, value) = (each("4", "7", "47"), each("Tate", "    "))
  var bench = form_asking("Owner:  \u{1b}[{style}m{value}\u{1b}[m   Crate   4471")
  bench.choose("Owner:  Tate   Crate   4471", "4471", false)
  owner = if value.is_blank() { "(empty)" } else { value }
  expect (bench.label(), bench.read_back().asked_row())
    == ("Crate", ["Owner: {owner}", "Crate: 4471"])
}

test "a reversed field keeps its label while my typing fills it" {
  row = "Owner: Tate   Crate   1   "
  var bench = form_asking(row)
  bench.choose(row, "1   ", false)
  for digit in ["4", "4", "7", "2"] {
    bench.exchange(digit, reversed(digit))
    expect bench.label() == "Crate"
  }
}

test "a choice that sounds alarming stays in its row's entry, which counts as a warning" {
  row = "Result:  Passed   Failed"
  var bench = form_asking(row)
  bench.choose(row, "Failed", false)
  expect bench.read_back().asked_row() == ["Result: Passed  [Failed]"]
    and bench.read_back().counts == "Empty 2, warnings 1"
}
