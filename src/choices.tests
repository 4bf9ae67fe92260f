import ./bench { Bench, form_asking, list_keys }
import ./helpers { at, reversed }

// Has Tab highlight a text of the row, and take the cursor to it.
fn Bench.choose(edit self, row: Str, text: Str, hides_cursor: Bool) {
  place = at(11, 2 + row.cut_text(text).0.char_count())
  @exchange("\t", "{if hides_cursor { "\u{1b}[?25l" } else { "" }}{place}{reversed(text)}{place}")
  @wait(1s)
}

fn Bench.counts(edit self) -> Text {
  @press(list_keys)
  top = @label()
  @press("\r")
  top
}

test "a row of choices is named by its prompt, and read back with the one that I made" {
  (row, text, label, entry) = each(
    ("Condition:  Good   Fair   Poor", "Poor", "Condition", "Condition: Good  Fair  [Poor]"),
    ("Condition:  Good   Fair   Poor", "Good", "Condition", "Condition: [Good]  Fair  Poor"),
    ("Lid intact?   Yes   No", "No", "Lid intact?", "Lid intact?: Yes  [No]"),
  )

  var bench = form_asking(row)
  bench.choose(row, text, each(false, true))
  expect (bench.label(), bench.answers()) == (label, [entry])
  expect bench.counts() == "Empty 2, warnings 0"
}

test "a reversed field after another's value isn't a choice" {
  row = "Owner: Tate   Crate   4471    "
  var bench = form_asking(row)
  bench.choose(row, "4471    ", each(false, true))
  expect (bench.label(), bench.answers()) == ("Crate", ["Owner: Tate", "Crate: 4471"])
  expect bench.counts() == "Empty 2, warnings 0"
}
