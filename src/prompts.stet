// Telling the form's own prompts and fields from the rest of a message on the row above.
import ./field { brackets_in, ends_prompt, has_same_shading, shaded_field }
import ./grid { Grid, Span, cells_of, text_of }
import ./news { Phrase }
import ./tick_box { boxes_in }

// Whether a phrase is a prompt, with or without its value.
pub fn is_prompt(phrase: Phrase, is_new_page: Bool) -> Bool {
  cells = cells_of(phrase.text)
  has_leader = phrase.text.contains("....") or phrase.text.contains(". .")
  for at in reverse 0..cells.size {
    // Neither "wait..." nor "humidity > 55" asks for anything.
    is_prose = match cells[at].char {
      '.' => not has_leader
      '>' => phrase.text.contains(" > ")
      else => false
    }

    if is_prose or not ends_prompt(cells, at) { continue }

    // "Reason: the tape is cut" is likelier to be a field on a new page than on an old one.
    words_after = text_of(cells[at + 1..]).words().count()
    return words_after == 0 or (not phrase.is_warning and (words_after == 1 or is_new_page))
  }

  false
}

// Whether a phrase is in a field, or is the label of one that appeared with it.
pub fn is_field(phrase: Phrase, above: Phrase, before: Grid, after: Grid) -> Bool {
  row = after.rows[phrase.row]
  Span { start, end } = phrase.span
  gap = row[end..].find_where(cell => cell.char != ' ' or not has_same_shading(cell, row[start]))
  last = if gap is some(size) and row[end + size] != before.rows[phrase.row][end + size] {
    end + size
  } else {
    end - 1
  }

  reach = Span { start, end: last + 1 }

  // Brackets in the middle of a sentence aren't a field, and nor is the warning's own shading, or
  // the page's.
  values = brackets_in(row).filter(span => span.start <= start or end <= span.end)
  is_shaded = [start, last].any(
    at => shaded_field(row, at) is some(span)
      and span.end < row.size
      and not above.span.of(after.rows[above.row]).any(cell => has_same_shading(cell, row[at]))
  )

  is_shaded or row[last].char == '_' or (values + boxes_in(row)).any(span => span.overlaps(reach))
}
