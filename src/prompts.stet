// What a prompt is. No one rule suits every job, so they're all here:
// - `ends_prompt` is the loosest, for where something else already shows that there's a field.
//   `is_label_prompt` applies it to a label that has been found.
// - `prompt_in` is stricter, since it finds a field where nothing else shows one.
// - `box_prompt_in` takes only a colon or a question mark, since other text is a tick box's words.
// - `reads_as_prompt` and `may_be_prompt_after_break` say where a message has to stop.
import ./grid { Cell, Span, cells_of, text_of }
import ./phrases { letters_of }

// Whether a label ends at this cell, as in "Name:", "Sealed?", "Code>" or "Name . . .".
pub fn ends_prompt(row: [Cell], at: Size) -> Bool {
  before = row[..at].last_items(2)
  next = row.get(at + 1)?.char
  match row[at].char {
    // The colon in a time, such as 12:30, is part of the value.
    ':' => next is some(' ' | '_') or not (before.last() is some(cell) and cell.is_digit())
    '?' | '>' => next is none | some(' ' | '_')
    '：' => true
    '.' => before.any(cell => cell.char == '.') and before.all(cell => cell.char is '.' | ' ')
    else => false
  }
}

// Whether a label is a prompt. It's known to end here, so even a colon after a digit counts.
pub fn is_label_prompt(label: [Cell]) -> Bool {
  label[label.size - 1].char == ':' or ends_prompt(label, label.size - 1)
}

// Returns the prompt that some text begins with, including all of its leader.
pub fn prompt_in(cells: [Cell], span: Span) -> Span? {
  text = span.of(cells)
  for at in 0..text.size {
    if surely_ends_prompt(text, at) and not letters_of(text[..at]).is_empty() {
      return Span { ..span, end: span.start + at + 1 }
    }
  }

  none
}

pub fn colon_prompt_in(cells: [Cell], span: Span) -> Span? {
  prompt = try prompt_in(cells, span)
  if cells[prompt.end - 1].is_colon() { prompt } else { none }
}

// Like `ends_prompt`, but not for an address, an ellipsis, an arrow or a comparison. Any other
// colon counts if it ends the text.
fn surely_ends_prompt(text: [Cell], at: Size) -> Bool {
  (before, after) = (text[..at], text[at + 1..])
  match text[at].char {
    ':' => (after.is_empty() or ends_prompt(text, at))
      and after.first()?.char is not some('/' | '\\')
    '.' => ends_prompt(text, at) and ends_leader(text_of(text[..=at].last_items(4)), after)
    // Neither "humidity > 55" nor "Press <F10>" asks for anything.
    '>' => ends_prompt(text, at)
      and before.last()?.char is not some('-')
      and (before.last()?.char is not some(' ') or after.is_empty())
      and not before.any(cell => cell.char == '<')
    else => ends_prompt(text, at) and text[at].part is not :left_half
  }
}

// Three dots are only an ellipsis, and the last one in ".... .5" is a decimal point.
fn ends_leader(last: Str, after: [Cell]) -> Bool {
  next = text_of(after.first_items(3))
  is_point = next.starts_with(" .") and after.get(2) is some(cell) and cell.is_digit()
  goes_on = next.trim_start().char_list().first() is some('.' | ':') and not is_point
  (last == "...." or last.ends_with(". .")) and not goes_on
}

// Returns the prompt that the text after a tick box is. The colon of "Weight: [12  ]" ends it,
// whatever has been typed after that.
pub fn box_prompt_in(row: [Cell], text: Span) -> Span? {
  claim if result is some(prompt) { text.start == prompt.start < prompt.end <= text.end }

  cells = text.of(row)
  before_value = cells[..cells.find_where(cell => cell.char == '[') else cells.size]
  if before_value.find_last_where(cell => cell.char != ' ') is some(last)
      and ends_box_prompt(cells[last]) {
    return Span { ..text, end: text.start + last + 1 }
  }

  if cells.last() is some(last) and ends_box_prompt(last) { text } else { none }
}

// Unlike `ends_prompt`, this takes a full-width question mark, and neither a > nor a leader.
pub fn ends_box_prompt(cell: Cell) -> Bool { cell.is_colon() or cell.char is '?' | '？' }

// Whether text that could be more of a message is a prompt instead, with or without its value.
pub fn reads_as_prompt(text: Str, is_warning: Bool, is_new_page: Bool) -> Bool {
  cells = cells_of(text)
  has_leader = text.contains("....") or text.contains(". .")
  for at in reverse 0..cells.size {
    // Neither "wait..." nor "humidity > 55" asks for anything.
    is_prose = match cells[at].char {
      '.' => not has_leader
      '>' => text.contains(" > ")
      else => false
    }

    if is_prose or not ends_prompt(cells, at) { continue }

    // "Reason: the tape is cut" is likelier to be a field on a new page than on an old one.
    words_after = text_of(cells[at + 1..]).words().count()
    return words_after == 0 or (not is_warning and (words_after == 1 or is_new_page))
  }

  false
}

// Whether the text after a break at the form's edge can be a prompt at all. "WARN" may go on with
// "ING: wet", and "Are you su" with "re?".
pub fn may_be_prompt_after_break(last: Cell, begins_sentence: Bool, has_wrapped: Bool) -> Bool {
  begins_sentence or (not has_wrapped and last.char is ':' | '?' | '>')
}
