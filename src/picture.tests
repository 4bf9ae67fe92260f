// These read a terminal that has been sent what's drawn, and know where the numbers are only from
// how the text was put together.
import ./bench { Bench }
import ./grid { Cell }
import ./helpers { at }
import ./keyboard { down, list_keys, pan_key, right }

table Word    | text: Str     | is_number: Bool {
  plain       | "lid"         | false
  long        | "provenance"  | false
  wide        | "木箱"        | false
  accented    | "e\u{301}tui" | false
  digits      | "1250"        | true
  signed      | "-12.5"       | true
  spaced      | "1 250 000"   | true
  money       | "€3,000"      | true
  unit        | "55%RH"       | true
  date        | "2027-01-08"  | true
  wide_digits | "１２３"      | true
}

type Words = List<Word> where 1 <= it.size <= 6
type Columns = Int where 4 <= it <= 32

// An edge is counted by the cell that comes after it.
data Sentence { text: Text, cells: List<Cell>, edges_in_numbers: Set<Size> }

fn Sentence.new(first: Str, words: [Word]) -> Sentence {
  var text = copy first, edges_in_numbers = Set<Size>()
  for word in words {
    start = cells_of(text).size + 1
    text.add(" {word.text}")
    if word.is_number {
      for edge in start + 1..cells_of(text).size { edges_in_numbers.add(edge) }
    }
  }

  Sentence { text, cells: cells_of(text), edges_in_numbers }
}

// Expects a line to have the sentence from `start` on, between the right marks. Returns how far it
// gets.
fn Sentence.read(self, line: [Cell], start: Size) -> Size {
  end = start + (line[1..].find_where(cell => cell.char is '…' | '→') else @cells.size - start)
  for index, cell in @cells[start..end] {
    is_halved = (index == 0 and cell.part is :right_half)
      or (start + index == end - 1 and cell.part is :left_half)
    expect line[1 + index].glyph() == if is_halved { " " } else { cell.glyph() }
  }

  for (edge, mark) in [(start, line[0]), (end, line[1 + end - start])] {
    if @edges_in_numbers.has(edge) {
      expect mark.char == '…' and mark.style.reverse
    } else if 0 < edge < @cells.size {
      expect mark.char is '…' | '←' | '→'
    }
  }

  end
}

// Returns what the view should show of it.
fn Sentence.without_scrap(self, columns: [Size]) -> Sentence {
  edge = columns[0]
  if edge == 0 or @cells[edge - 1].char == ' ' { return self }
  end = edge + (@cells[edge..].find_where(cell => cell.char == ' ') else @cells.size - edge)

  // Two numbers with one space between them can't be told from one.
  if columns.has(end + 1)
      and @cells[end - 1].is_digit()
      and @cells.get(end + 1)?.is_digit() == true {
    return self
  }

  Sentence { ..self, cells: @cells[..edge] + List.filled(end - edge, Cell {}) + @cells[end..] }
}

test "a number that's cut on the top line has its mark" (words: Words, columns: Columns) {
  label = Sentence("Crate", words)
  bench = Bench.showing("{label.text}: ", Handheld { columns, rows: 3 }, rows: 2)
  end = label.read(bench.screen().rows[0], 0)
  expect end >= min(label.cells.size, columns / 2)
}

test "a number that's cut in the view has its mark" (words: Words, columns: Columns) {
  row = Sentence("Crate", words)
  var bench = Bench.showing("{row.text}\r", Handheld { columns, rows: 3 }, rows: 1)
  bench.press(pan_key)
  loop {
    shown = bench.view().columns
    if row.without_scrap(shown).read(bench.screen().rows[1], shown[0]) >= row.cells.size { break }
    bench.press(right)
  }
}

test "a number that's cut on the bottom line has its mark" (words: Words, columns: Columns) {
  warning = Sentence("Error", words)
  rows = each(2, 3)
  var bench = Bench.showing("Seal: ", Handheld { columns, rows }, rows: 2), start = 0
  bench.exchange("\r", "{at(1, 0)}{warning.text}{at(0, 6)}")
  while start < warning.cells.size {
    if warning.cells[start].char == ' ' { start += 1 }
    start = warning.read(bench.screen().rows[rows - 1], start)
    bench.wait(2500ms)
  }
}

test "a number that's cut in the read-back has its mark" (words: Words, columns: Columns) {
  row = Sentence("Crate", words)
  var bench = Bench.showing("{row.text}\r", Handheld { columns, rows: 1 }, rows: 1), start = 0
  bench.press(list_keys)
  while start < row.cells.size {
    if row.cells[start].char == ' ' { start += 1 }
    start = row.read(bench.screen().rows[0], start)
    bench.press(down)
  }
}
