import ./grid { text_of }
import ./helpers { focus_at, reversed, screen_of }

fn View.lines(self, form: Grid) -> List<Text> {
  @rows.map(row => copy text_of(@columns.map(column => copy form.rows[row][column])).trim_end())
}

const room = Room { rows: 3, columns: 20 }

fn entered(output: Str, row: Size, column: Size) -> List<Text> {
  form = screen_of(output)
  View {}.follow(form, room, focus_at(form, row, column), true).lines(form)
}

test "empty rows, gaps and leaders are squeezed, and columns stay lined up" {
  form = "\n    Crate ................... [44  ]\n\n\n    Seal                      [    ]"
  expect entered(form, 1, 33) == ["Crate .. [44  ]", "Seal     [    ]"]
}

test "two numbers stay two spaces apart, and repeated digits are kept" {
  expect entered("1000000                  250", 0, 0) == ["1000000  250"]
}

test "an empty shaded field keeps its row" {
  expect entered("a\n{reversed("   ")}\n\nb", 0, 0) == ["a", "", "b"]
}

test "entering a field brings its label along" {
  form = screen_of("Accession number [1999.12]  Lender [Tate]")
  far_right = View {}.follow(form, room, focus_at(form, 0, 39), true)
  expect far_right.lines(form) == ["9.12]  Lender [Tate]"]

  below = screen_of("a\nb\nc\nNotes\n[   ]\nd\ne\nf")
  bottom = View {}.follow(below, room, focus_at(below, 7, 0), true)
  expect bottom.follow(below, room, focus_at(below, 4, 1), true).lines(below)
    == ["Notes", "[   ]", "d"]
}

test "a label matters more than the empty end of its field, and text more than a border" {
  form = "┌────────\n│Lender          [Tate            ]"
  expect entered(form, 1, 22) == ["│Lender  [Tate"]
}

test "entering a tick box shows its words, and its question if there's room" {
  expect entered("Damage:  [ ] Wet", 0, 10) == ["Damage:  [ ] Wet"]
  expect entered("Damage seen:  [ ] Seal broken", 0, 15) == ["en:  [ ] Seal broken"]
}

test "entering a long field shows what's before the cursor" {
  expect entered("Notes [the lower left corner is crushed{" ".repeat(20)}]", 0, 39)
    == ["corner is crushed"]
}

test "moving between fields that are in view moves nothing" {
  form = screen_of("W [     ] H [  ]\nD [     ]")
  first = View {}.follow(form, room, focus_at(form, 0, 3), true)
  (row, column) = each((0, 13), (1, 3))
  expect first.follow(form, room, focus_at(form, row, column), true) == first
}
