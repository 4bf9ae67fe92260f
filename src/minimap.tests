import ./bench { Bench, seal_form }
import ./helpers { at, screen_of }
import ./picture { Handheld }

fn map_of(rows: List<Size>, columns: List<Size>) -> Text {
  point = Point { row: rows[0], column: columns[0] }
  runs = draw(screen_of(""), View { rows, columns }, point, 28)
  runs
    .map(run => if run.style.underline { "_{run.text}" } else { copy run.text })
    .join("")
    .replace("\u{2800}", " ")
}

test "the map shows which part of the form is in view" {
  expect map_of([0, 2], [0, 19]) == "[_⠉   ]"
  expect map_of([3, 8], [30, 59]) == "[ _⠰⠶ ]"
  expect map_of([11], [79]) == "[   _⢀]"
  expect map_of([0, 11], [0, 79]) == "[_⣿⣿⣿⣿]"
}

test "a long label stops short of the map, with its mark" {
  var bench = Bench.new()
  bench.exchange("\t", "{at(10, 0)}Weight of crate 447112: ")
  expect bench.lines()[0].starts_with(" Weight of crate 447…[")
}

test "the map needs a handheld of 14 columns" {
  (columns, top) = each((13, " Seal"), (14, " Seal     [⠁\u{2800}]"))
  expect seal_form(handheld: Handheld { columns, rows: 4 }).lines()[0] == top
}
