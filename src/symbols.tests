import ./bench { Bench, list_keys, seal_form }
import ./helpers { at }

// Has the form answer Enter by printing from the start of a row.
fn Bench.answer(edit self, output: Str, row: Int = 40) {
  @exchange("\r", "\u{1b}7{at(row, 2)}{output}\u{1b}8")
}

fn red(text: Str) -> Text { "\u{1b}[31m{text}\u{1b}[m" }

// Returns the read-back's lines that begin with "Gone:".
fn Bench.gone(edit self) -> List<Text> {
  @press(list_keys)
  @whole_list().filter(line => line.starts_with("Gone:"))
}

test "a message keeps the symbols that stand apart in it" {
  (printed, shown) = each(
    ("Logger low:  -  18.5 C", " Logger low:  -  18.5 C"),
    ("Tilt  ✗   Shock  ✓", " Tilt  ✗  Shock  ✓"),
  )

  var bench = seal_form()
  bench.answer(printed)
  expect bench.bottom_lines(2) == [shown, shown]
}

test "a sign and its number are in the same piece" {
  var bench = seal_form()
  bench.answer("Logger minimum was: - 18.5 C")
  expect bench.bottom_lines(2) == [" Logger minimum was:→", "←- 18.5 C"]
}

test "a number keeps a sign that was there already, and still has it once it has gone" {
  var bench = seal_form(more: "{at(29, 2)}Temp:  -    2.0")
  bench.answer(at(29, 13) + red("18.5"))
  expect bench.bottom_line() == " Temp:  -  18.5"
  bench.answer("\u{1b}[2K", 29)
  expect bench.gone() == ["Gone: Temp:  -  18.5"]
}
