// The terms that the claims about labels use.
part of label

pub spec fn Field.has(self, point: Point) -> Bool {
  point.row == @row and @columns.has(point.column)
}

spec fn Field.is_labelled_by_sources(self) -> Bool {
  match @sources {
    [] => @label.is_empty()
    [only] => @label == only.text
    [first, second] => @label == first.text + [Cell {}, Cell { char: '/' }, Cell {}] + second.text
    else => false
  }
}

spec fn Label.end(self) -> Int { @start.column + @cells.size }

spec fn Label.is_copied_from(self, form: Grid) -> Bool {
  row = form.rows.get(@start.row) else return false
  @has_all_its_text()
    and @end() <= row.size
    and every at, cell in @cells { cell.char == ' ' or cell.reads_as(row[@start.column + at]) }
}

// Whether only spaces and punctuation have been left off its ends.
spec fn Label.has_all_its_text(self) -> Bool {
  any start in 0..=@cells.size - @text.size { is_trimmed_at(@cells, start, @text) }
}

spec fn is_trimmed_at(cells: [Cell], start: Int, text: [Cell]) -> Bool {
  every at, cell in cells {
    if start <= at < start + text.size {
      cell == text[at - start]
    } else {
      cell.char is ' ' | '.' | ':' | '>'
    }
  }
}

// Whether it begins inside a word, or one space after one.
spec fn Label.follows_word(self, row: [Cell]) -> Bool {
  is_plain_letter(row, @start.column - 1)
    or (is_plain_letter(row, @start.column - 2) and row.get(@start.column - 1)?.char == ' ')
}

// Whether it's over some of the columns, with no empty row in between.
spec fn Label.is_over(self, form: Grid, row: Int, columns: Span) -> Bool {
  @start.row < row <= form.rows.size
    and @start.column < columns.end
    and columns.start < @end()
    and every between in @start.row + 1..row { not form.rows[between].all(cell => cell == Cell {}) }
}

// An x may only stand between two sizes.
spec fn is_wordy(cell: Cell) -> Bool { cell.char is 'a'..='z' | 'A'..='Z' and cell.char != 'x' }

// Whether a cell is a letter that can't be in another field's value.
spec fn is_plain_letter(row: [Cell], at: Int) -> Bool {
  0 <= at < row.size
    and is_wordy(row[at])
    and has_same_shading(row[at], Cell {})
    and not is_in_brackets(row, at)
}

spec fn is_colon_before(row: [Cell], colon: Int, field_start: Int) -> Bool {
  0 <= colon < field_start <= row.size
    and row[colon].char == ':'
    and has_same_shading(row[colon], Cell {})
    and every at in colon + 1..field_start { row[at].char == ' ' }
}
