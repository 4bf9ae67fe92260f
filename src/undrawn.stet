// Telling prompts and their values from other text, where no field has been drawn.
import ./field { ends_prompt }
import ./grid { Cell, Span, text_of }
import ./label { after_other_fields }
import ./phrases { letters_of, phrases_in }
import ./sheet { Sheet }
import ./typed { is_masked }

// What's `unclear` has a prompt in it, but there's no telling where that begins.
pub type Item = text(Span) | unclear(Span) | prompt(label: Span, value: Span?)

// This takes the place of a cell that has been listed. Like any border, it ends a phrase.
pub const listed = Cell { char: '╳' }

// `rest` has those of the sheet's masked cells that are still to be listed.
pub fn items_in(sheet: Sheet, rest: [Cell]) -> List<Item> {
  var items = List<Item>()
  for item in sheet.lines.flat_map(line => items_on(sheet, rest, line)) {
    // Other text under a prompt may have nothing to do with it.
    if item is :text(value)
        and value.of(rest).all(is_masked)
        and items.find_last_where(each => is_prompt_over(each, value, sheet)) is some(at)
        and items[at] is :prompt(label, _) {
      items[at] = :prompt(label, value)
    } else {
      items.push(item)
    }
  }

  items
}

fn is_prompt_over(item: Item, value: Span, sheet: Sheet) -> Bool {
  item is :prompt(label, none) and label.shifted(sheet.form.width).overlaps(value)
}

fn items_on(sheet: Sheet, rest: [Cell], line: Span) -> List<Item> {
  var items = List<Item>()
  for found in phrases_in(line.of(rest)) {
    phrase = found.shifted(line.start)
    if is_rule(phrase.of(rest)) { continue }
    for item in split(sheet, phrase) {
      if item is :text(value)
          and items.last() is some(:prompt(label, none))
          and not rest[label.end..value.start].has(listed) {
        items[items.size - 1] = :prompt(label, value)
      } else {
        items.push(item)
      }
    }
  }

  items
}

// A phrase may have several prompts, as "Width: 12 Height:" does.
fn split(sheet: Sheet, phrase: Span) -> List<Item> {
  var items = List<Item>(), left = phrase
  loop {
    label = prompt_in(sheet.masked, left) else return items + [Item.text(left)]
    value = sheet.unpadded(Span { ..left, start: label.end })
      else return items + [Item.prompt(label, none)]
    second = colon_prompt_in(sheet.masked, value) else return items + [Item.prompt(label, value)]
    start = after_other_fields(sheet.masked, Span { ..left, end: second.end }).start
    if start > value.start {
      items.push(:prompt(label, Span { ..value, end: start - 1 }))
      left.start = start
    } else if not second.of(sheet.masked).any(cell => cell.char == ' ') {
      items.push(:prompt(label, none))
      left = value
    } else {
      return items + [if second == value { Item.unclear(left) } else { Item.prompt(label, value) }]
    }
  }
}

// Returns the prompt that some text begins with, including all of its leader.
pub fn prompt_in(cells: [Cell], span: Span) -> Span? {
  text = span.of(cells)
  for at in 0..text.size {
    if ends_label(text, at) and not letters_of(text[..at]).is_empty() {
      return Span { ..span, end: span.start + at + 1 }
    }
  }

  none
}

pub fn colon_prompt_in(cells: [Cell], span: Span) -> Span? {
  prompt = try prompt_in(cells, span)
  if cells[prompt.end - 1].char is ':' | '：' { prompt } else { none }
}

fn ends_label(text: [Cell], at: Size) -> Bool {
  (before, after) = (text[..at], text[at + 1..])
  match text[at].char {
    ':' => (after.is_empty() or ends_prompt(text, at))
      and after.first()?.char is not some('/' | '\\')
    '.' => ends_prompt(text, at) and ends_leader(text_of(text[..=at].last_items(4)), after)
    // Neither "humidity > 55" nor "Press <F10>" asks for anything.
    '>' => ends_prompt(text, at)
      and before.last()?.char is not some('-')
      and (before.last()?.char is not some(' ') or after.is_empty())
      and not before.any(cell => cell.char == '<')
    else => ends_prompt(text, at) and text[at].part is not :left_half
  }
}

// Three dots are only an ellipsis, and the last one in ".... .5" is a decimal point.
fn ends_leader(last: Str, after: [Cell]) -> Bool {
  next = text_of(after.first_items(3))
  is_point = next.starts_with(" .") and after.get(2) is some(cell) and cell.is_digit()
  goes_on = next.trim_start().char_list().first() is some('.' | ':') and not is_point
  (last == "...." or last.ends_with(". .")) and not goes_on
}

// The range is the blocks.
fn is_rule(cells: [Cell]) -> Bool {
  cells.all(cell => cell.char is '▀'..='▟')
    or (cells.size >= 3
      and cells.all(cell => cell.char is '-' | '=' | '+' | '*' | '#' | '~' | '.' | '_' | ' '))
}
