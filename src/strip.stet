// Cutting a row to fit the handheld. Only this module makes a Strip, and all the form's text is
// shown in Strips, so nothing can be cut without its marks.
import unicode
import extra/tui
import ./grid { Cell, Span }
import ./symbols { number_after_sign }

// What's past an edge: no text, some more text, or the rest of a number.
pub type Mark = nothing | more | cut_number

pub type Strip { pub readonly left: Mark, pub readonly cells: List<Cell>, pub readonly right: Mark }

pub fn Strip.of(row: [Cell], start: Size, end: Size) -> Strip {
  require start <= end <= row.size
  claim result.cells == row[start..end] and result.has_marks_for(row, start, end)

  Strip {
    left: mark(cuts_number(row, start), row[..start]),
    cells: copy row[start..end],
    right: mark(cuts_number(row, end), row[end..]),
  }
}

// Like `Strip.of`, but shows only some of the cells between its edges, and spaces for a scrap.
pub fn Strip.squeezed(row: [Cell], columns: [Size], scrap: Span) -> Strip {
  require columns.size > 0, columns.all(column => column < row.size)
  claim result.shows(row, columns, scrap)

  whole = Strip.of(row, columns[0], columns[columns.size - 1] + 1)
  cells = columns.map(column => {
    if scrap.has(column) { Cell { style: row[column].style } } else { copy row[column] }
  })

  Strip { ..whole, cells }
}

// Like `Strip.of`, but all in one style.
pub fn Strip.styled(row: [Cell], start: Size, end: Size, style: tui.Style) -> Strip {
  require start <= end <= row.size
  claim result.cells.size == end - start and result.reads(row, start)

  plain = Strip.of(row, start, end)
  Strip { ..plain, cells: plain.cells.map(cell => Cell { ..cell, style }) }
}

// Whether it has the row's text from `start` on, for as far as it goes, and the marks for that.
pub spec fn Strip.reads(self, row: [Cell], start: Int) -> Bool {
  @has_marks_for(row, start, start + @cells.size)
    and every at, cell in @cells { cell.reads_as(row[start + at]) }
}

pub spec fn Strip.shows(self, row: [Cell], columns: [Size], scrap: Span) -> Bool {
  columns.size > 0
    and @cells.size == columns.size
    and (every at, column in columns {
      column < row.size
        and @cells[at]
          == if scrap.has(column) { Cell { style: row[column].style } } else { row[column] }
    })
    and @has_marks_for(row, columns[0], columns[columns.size - 1] + 1)
}

pub spec fn Strip.has_marks_for(self, row: [Cell], start: Int, end: Int) -> Bool {
  0 <= start <= end <= row.size
    and (if splits_number(row, start) { @left is :cut_number })
    and (if splits_number(row, end) { @right is :cut_number })
    // However a form writes its numbers, an edge with no mark has no text at all beyond it.
    and (if @left is :nothing {
      every at in 0..start { not row[at].is_text() }
    })
    and (if @right is :nothing {
      every at in end..row.size { not row[at].is_text() }
    })
}

// Whether the edge before `row[edge]` falls inside a word that has a digit, such as -12.5 or
// 3,000kg, or beside the space in one such as 12 500.
pub spec fn splits_number(row: [Cell], edge: Int) -> Bool {
  0 < edge < row.size
    and ((any digit in 0..row.size {
      row[digit].is_digit()
        and every at in min(digit, edge - 1)..=max(digit, edge) { row[at].char != ' ' }
    })
      or any space in max(edge - 1, 1)..min(edge + 1, row.size - 1) {
        row[space - 1].is_digit() and row[space].char == ' ' and row[space + 1].is_digit()
      })
}

fn mark(is_number_cut: Bool, hidden: [Cell]) -> Mark {
  if is_number_cut {
    :cut_number
  } else if hidden.any(cell => cell.is_text()) {
    :more
  } else {
    :nothing
  }
}

pub fn cuts_number(row: [Cell], edge: Size) -> Bool {
  claim if splits_number(row, edge) { result }

  if not (0 < edge < row.size) { return false }
  if row[edge - 1].char == ' ' { return is_between_digits(row, edge - 1) }
  if row[edge].char == ' ' { return is_between_digits(row, edge) }

  before = row[..edge].find_last_where(cell => cell.char == ' ' or cell.is_digit())
  after = row[edge..].find_where(cell => cell.char == ' ' or cell.is_digit())
  (before is some(left) and row[left].is_digit())
    or (after is some(right) and row[edge + right].is_digit())
}

fn is_between_digits(row: [Cell], at: Size) -> Bool {
  0 < at < row.size - 1 and row[at - 1].is_digit() and row[at + 1].is_digit()
}

// Returns as much as fits, from `from` on, ending between words and between numbers if it can. A
// sign stays with its number, if they fit on one page.
pub fn page_at(cells: [Cell], from: Size, width: Size) -> Span {
  claim result.start <= result.end <= cells.size and result.end - result.start <= width

  // It skips only spaces and always gets further, so the pages add up to the whole text.
  claim if from < cells.size {
    from <= result.start
      and (every at in from..result.start { cells[at].char == ' ' })
      and (width == 0 or from < result.end)
  }

  // A message whose number has changed may have become shorter.
  var start = if from < cells.size { from } else { 0 }
  while start < cells.size and cells[start].char == ' ' { start += 1 }
  if cells.size - start <= width { return Span { start, end: cells.size } }

  limit = start + width
  signed = Span { start, end: limit }.places()
    .filter_map(at => signed_number_at(cells, at))
    .filter(span => span.end - span.start <= width)
  for end in reverse start + 1..limit + 1 {
    parts_sign = signed.any(span => span.start < end < span.end)
    if cells[end].char == ' ' and not (parts_sign or cuts_number(cells, end)) {
      return Span { start, end }
    }
  }

  if signed.first_where(span => start < span.start < limit < span.end) is some(span) {
    return Span { start, end: span.start }
  }

  splits_character = cells[limit].part is :right_half and width > 1
  Span { start, end: if splits_character { limit - 1 } else { limit } }
}

// Returns a sign with its number and any unit that touches it. Wide text has no spaces to end at.
fn signed_number_at(cells: [Cell], sign: Size) -> Span? {
  var end = try number_after_sign(cells, sign)
  while cells.get(end) is some(cell)
      and (cell.char != ' ' or is_between_digits(cells, end))
      and (cell.part is :whole or not unicode.is_letter(cell.char)) {
    end += 1
  }

  Span { start: sign, end }
}
