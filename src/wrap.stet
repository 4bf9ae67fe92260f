// Reading text that wraps at the form's right edge as if it were on one long row.
import unicode
import ./decoration { is_end_of_rule }
import ./field { brackets_in, has_same_shading, shaded_field }
import ./grid { Cell, Grid, text_of }
import ./news { Phrase, phrases_on, sounds_alarming }
import ./prompts { may_be_prompt_after_break, reads_as_prompt }
import ./view { Focus }

pub data Wraps {
  rows: Set<Size> = Set(),       // Those whose text goes on in the next.
  page_rows: Set<Size> = Set(),  // Those that did so on a new page, and aren't messages.
  // The text that has come before a break in a number, and after one, while it's on the screen.
  cut_at_end: Set<Text> = Set(),
  cut_at_start: Set<Text> = Set(),
}

// Puts the parts of each wrapped phrase together.
pub fn Wraps.join(self, take parts: List<Phrase>, form: Grid) -> List<Phrase> {
  var phrases = List<Phrase>()
  for part in take parts {
    if edit phrases.last() is some(head)
        and head.last_row() < part.row
        and @rows.has(head.last_row()) {
      head.text.add(" ".repeat(gap_between(head, part, form)) + part.text)
      head.is_warning = head.is_warning or part.is_warning
      head.rest.push(part.span)
    } else {
      phrases.push(part)
    }
  }

  // An alarming word may be split by a break.
  for edit phrase in phrases {
    if not phrase.rest.is_empty() and sounds_alarming(phrase.text) { phrase.is_warning = true }
  }

  phrases
}

// Returns the first of the rows that read as one with this one.
pub fn Wraps.first_row(self, row: Size) -> Size {
  var first = row
  while first > 0 and @rows.has(first - 1) { first -= 1 }
  first
}

// What has happened to a phrase since the last screen. One that has moved may only have scrolled,
// ticked or been uncovered.
pub type Age = unchanged | moved | new

// Returns the wraps on the next screen, whose phrases are `parts`.
pub fn Wraps.after(
  self,
  before: Grid,
  after: Grid,
  typing: Focus,
  parts: [Phrase],
  age_of: fn(Phrase) -> Age,
) -> Wraps {
  var next = Wraps { ..self, rows: Set(), page_rows: Set() }
  next.cut_at_end.retain(text => parts.any(part => part.text == text))
  next.cut_at_start.retain(text => parts.any(part => part.text == text))

  for at in 1..parts.size {
    head = parts[at - 1]
    tail = parts[at]
    if tail.row != head.row + 1 or gap_between(head, tail, after) > 1 { continue }

    // A message that's printed again may only have changed on one side of the break.
    was_printed_across = after.wrapped_rows.has(head.row)
      and not before.wrapped_rows.has(head.row)
      and not (is_in_active_field(head, typing) or is_in_active_field(tail, typing))

    ages = (age_of(head), age_of(tail))
    if ages is (:unchanged, :unchanged) and @page_rows.has(head.row) {
      next.page_rows.add(head.row)
    }

    is_joined = match ages {
      (:unchanged, :unchanged) => @rows.has(head.row)
      (:new, :new) => is_prose(head, tail, before, after)
      else => (@rows.has(head.row) or was_printed_across) and is_prose(head, tail, before, after)
    }

    if is_joined { next.rows.add(head.row) }
    if breaks_number(after, head.row) {
      next.cut_at_end.add(head.text)
      next.cut_at_start.add(tail.text)
    }
  }

  next
}

// Returns a phrase's text, with a mark at each end where the form's edge may have cut a number.
pub fn Wraps.marked_text(self, phrase: Phrase, form: Grid) -> Text {
  marked(phrase.text, @cuts_start(phrase, form), @cuts_end(phrase, form))
}

pub fn marked(text: Str, is_start_cut: Bool, is_end_cut: Bool) -> Text {
  left = if is_start_cut { "…" } else { "" }
  right = if is_end_cut { "…" } else { "" }
  "{left}{text}{right}"
}

pub fn Wraps.cuts_start(self, phrase: Phrase, form: Grid) -> Bool {
  phrase.span.start <= 1 and @cut_at_start.has(text_of(phrase.span.of(form.rows[phrase.row])))
}

pub fn Wraps.cuts_end(self, phrase: Phrase, form: Grid) -> Bool {
  phrase.reaches_edge(form)
    and @cut_at_end.has(text_of(phrase.last_span().of(form.rows[phrase.last_row()])))
}

// On a new page, a heading may only happen to touch the row below, which later has a message. So
// it stays joined only if it's one of the messages, or the break is inside a number.
pub fn Wraps.on_new_page(self, form: Grid, messages: [Phrase]) -> Wraps {
  var rows = copy @rows
  rows.retain(
    row => breaks_number(form, row) or messages.any(phrase => phrase.row <= row < phrase.last_row())
  )
  Wraps { ..self, rows, page_rows: @page_rows.union(@rows.difference(rows)) }
}

// Returns every row whose text goes on in the next, whether or not it's a message. What the courier
// types may wrap too.
pub fn Wraps.all_rows(self, form: Grid) -> Set<Size> {
  var rows = @rows.union(@page_rows)
  blank = Grid { ..form, rows: List.filled(form.rows.size, List.filled(form.width, Cell {})) }
  parts = phrases_on(form)
  for at in 1..parts.size {
    (head, tail) = (parts[at - 1], parts[at])
    is_printed_across = form.wrapped_rows.has(head.row)
      and tail.row == head.row + 1
      and gap_between(head, tail, form) <= 1
    if is_printed_across and is_prose(head, tail, blank, form) { rows.add(head.row) }
  }

  rows
}

// Returns how many cells come between a row's last phrase and the next row's first.
fn gap_between(head: Phrase, tail: Phrase, form: Grid) -> Size {
  form.width - head.last_span().end + tail.span.start
}

fn is_in_active_field(part: Phrase, typing: Focus) -> Bool {
  part.row == typing.field.row and part.span.overlaps(typing.field.columns)
}

// Whether neither side of a break is a border, a field or a prompt.
fn is_prose(head: Phrase, tail: Phrase, before: Grid, after: Grid) -> Bool {
  upper = after.rows[head.row]
  lower = after.rows[tail.row]
  has_border = (upper[head.span.end..] + lower[..tail.span.start]).any(cell => cell.char != ' ')
    or is_end_of_rule(head.span.of(upper).last_items(3))
    or is_end_of_rule(tail.span.of(lower).first_items(3))

  last = head.span.end - 1
  ends_in_field = brackets_in(upper).any(span => span.has(last))
    or (shaded_field(upper, last) is not none
      and not has_same_shading(upper[last], lower[tail.span.start]))

  may_be_prompt = may_be_prompt_after_break(
    lower[tail.span.end - 1],
    begins_sentence(tail, head, after),
    has_wrapped: after.wrapped_rows.has(head.row),
  )

  not has_border
    and (head.is_warning or not ends_in_field)
    and not tail.is_field(head, before, after)
    and not (may_be_prompt
      and reads_as_prompt(tail.text, tail.is_warning, after.is_new_page_after(before)))
}

// Whether the text after a break begins with a capital, other than in the middle of a word.
fn begins_sentence(tail: Phrase, head: Phrase, form: Grid) -> Bool {
  start = tail.text.char_list().first_items(2)
  is_in_capitals = gap_between(head, tail, form) == 0
    and unicode.is_upper(form.rows[head.row][form.width - 1].char)
    and not start.any(unicode.is_lower)
  unicode.is_upper(start[0]) and not is_in_capitals
}

fn breaks_number(form: Grid, row: Size) -> Bool {
  meet_in_number(form.rows[row], form.rows[row + 1])
}

// Whether some cells and the next meet between two digits, with at most a separator there.
pub fn meet_in_number(upper: [Cell], lower: [Cell]) -> Bool {
  left = upper.last_items(2).reversed().find_where(cell => cell.is_digit()) else return false
  right = lower.first_items(2).find_where(cell => cell.is_digit()) else return false
  between = upper.last_items(left) + lower.first_items(right)
  between.size <= 1 and between.all(cell => cell.char is ' ' | '.' | ',' | '\'')
}
