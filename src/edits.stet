// The places where a screen's text has changed, and whether keys could have done that.
import ./echo { Key, shows }
import ./field { brackets_in, shaded_field }
import ./grid { Cell, Grid, Span, text_of }
import ./news { Phrase, is_red, sounds_alarming, without_times }
import ./phrases { run_around }
import ./prompts { ends_prompt }

// `was` and `now` are the whole row.
pub data Edit { row: Size, span: Span, was: [Cell], now: [Cell] }

// An edit goes on over this many cells that are unchanged, such as spaces.
const longest_gap = 2

pub fn edits_between(before: Grid, after: Grid) -> List<Edit> {
  var edits = List<Edit>()
  for row, now in after.rows {
    was = before.rows[row]
    for at, cell in now {
      if cell.char == was[at].char { continue }
      if edit edits.last() is some(last)
          and last.row == row
          and at - last.span.end <= longest_gap
          and not now[last.span.end..at].any(each => each.char == ']' or each.is_border()) {
        last.span.end = at + 1
      } else {
        edits.push(Edit { row, span: Span { start: at, end: at + 1 }, was, now })
      }
    }
  }

  edits
}

// Whether it turns one time of day into another, or blinks the colon in one.
pub fn Edit.is_tick(self) -> Bool {
  Span { start, end } = @span
  is_blink = end < @now.size and match (@was[start].char, @now[start].char) {
    (':', ' ') => is_in_time(@was, end)
    (' ', ':') => is_in_time(@now, end)
    else => false
  }

  is_blink or any at in start..end { is_in_time(@was, at) and is_in_time(@now, at) }
}

fn is_in_time(row: [Cell], at: Size) -> Bool {
  if not row[at].is_digit() { return false }
  number = run_around(row, at, cell => cell.is_digit() or cell.char is ':' | '.')
  without_times(text_of(number.of(row))).is_empty()
}

// Returns how many cells have been taken out, if that's all. The rest may have closed up.
pub fn Edit.erased_size(self) -> Size? {
  Span { start, end } = @span
  blank = @now[end - 1]
  if blank.is_text() and (blank.char is not '.' | '-' | '·' or not @was[start].is_text()) {
    return none
  }

  // A field's own outline only goes in a repaint.
  if @was[start].char is '[' | ']' | '_' or @was[start].is_border() { return none }
  for size in 1..=end - start {
    if @now[end - size].char != blank.char { break }
    if have_same_text(@now[start..end - size], @was[start + size..end]) { return size }
  }

  none
}

// If its letters and digits were typed, returns where the typing ends and how many keys it took.
// The form may have ignored some, or added punctuation, or pushed the rest of the value along.
pub fn Edit.typed_end(self, keys: [Key]) -> (Size, Size)? {
  Span { start, end } = @span
  var size = 1
  while not have_same_text(@now[start + size..end], @was[start..end - size]) { size += 1 }

  // Underscores that have gone from the end of a field may only be still to come in a repaint.
  shows_spaces = @now.get(end)?.char == '_'

  var typed: (Size, Size)? = none, used = 0
  for at in start..start + size {
    cell = @now[at]
    if not (cell.is_text() or (shows_spaces and cell.char == ' ' and @was[at].char == '_')) {
      continue
    }

    if keys[used..].find_where(key => shows(cell, key)) is some(skipped) {
      used += skipped + 1
      typed = (at + 1, used)
    } else if cell.is_alphanumeric() {
      return none
    }
  }

  typed
}

fn have_same_text(a: [Cell], b: [Cell]) -> Bool {
  every at, cell in a { cell.char == b[at].char }
}

pub fn Edit.has_text(self, cells: [Cell]) -> Bool {
  any at in @span.start..=@span.end - cells.size {
    have_same_text(cells, @now[at..at + cells.size])
  }
}

pub fn Edit.writes_over_text(self) -> Bool {
  @was[@span.start].is_alphanumeric() and @erased_size() is none
}

pub fn Edit.is_in_drawn_field(self) -> Bool {
  start = @span.start
  (@span.of(@was) + @span.of(@now)).any(cell => cell.char == '_')
    or shaded_field(@now, start) is not none
    or brackets_in(@now).any(span => span.has(start))
}

// Returns what's after the prompt that it begins with.
pub fn Edit.after_prompt(self) -> Edit? {
  for at in @span.start..@span.end {
    if not ends_prompt(@now, at) { continue }
    gap = try @now[at + 1..@span.end].find_where(cell => cell.char is not ' ' | '[')
    return Edit { ..self, span: Span { ..@span, start: at + 1 + gap } }
  }

  none
}

// Whether it may be a warning that quotes a key. What looks typed begins at `start`, and
// `warnings` are those on the screen before.
pub fn Edit.is_in_warning(self, start: Size, warnings: [Phrase]) -> Bool {
  untyped = List.filled_by(@now.size, at => {
    if start <= at < @span.end or @now[at].char == @was[at].char { Cell {} } else { copy @now[at] }
  })

  if sounds_alarming(text_of(untyped)) or untyped.any(is_red) { return true }

  // A label such as "Seal (required):" is a warning too.
  near = Span { ..@span, start: max(@span.start - 2, 0) }
  is_in_field = @is_in_drawn_field() or any at in near.start..@span.start { ends_prompt(@was, at) }
  warnings.any(phrase => phrase.span_on(@row) is some(span) and span.overlaps(near))
    and (@writes_over_text() or not is_in_field)
}
