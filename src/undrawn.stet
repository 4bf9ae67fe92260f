// Telling prompts and their values from other text, where no field has been drawn.
import ./decoration { is_rule }
import ./grid { Cell, Span }
import ./label { after_other_fields }
import ./phrases { phrases_in }
import ./prompts { colon_prompt_in, prompt_in }
import ./sheet { Sheet }
import ./typed { is_masked }

// What's `unclear` has a prompt in it, but there's no telling where that begins.
pub type Item = text(Span) | unclear(Span) | prompt(label: Span, value: Span?)

// This takes the place of a cell that has been listed. Like any border, it ends a phrase.
pub const listed = Cell { char: '╳' }

// `rest` has those of the sheet's masked cells that are still to be listed.
pub fn items_in(sheet: Sheet, rest: [Cell]) -> List<Item> {
  var items = List<Item>()
  for item in sheet.lines.flat_map(line => items_on(sheet, rest, line)) {
    // Other text under a prompt may have nothing to do with it.
    if item is :text(value)
        and value.of(rest).all(is_masked)
        and items.find_last_where(each => is_prompt_over(each, value, sheet)) is some(at)
        and items[at] is :prompt(label, _) {
      items[at] = :prompt(label, value)
    } else {
      items.push(item)
    }
  }

  items
}

fn is_prompt_over(item: Item, value: Span, sheet: Sheet) -> Bool {
  item is :prompt(label, none) and label.shifted(sheet.form.width).overlaps(value)
}

fn items_on(sheet: Sheet, rest: [Cell], line: Span) -> List<Item> {
  var items = List<Item>()
  for found in phrases_in(line.of(rest)) {
    phrase = found.shifted(line.start)
    if is_rule(phrase.of(rest)) { continue }
    for item in split(sheet, phrase) {
      if item is :text(value)
          and items.last() is some(:prompt(label, none))
          and not rest[label.end..value.start].has(listed) {
        items[items.size - 1] = :prompt(label, value)
      } else {
        items.push(item)
      }
    }
  }

  items
}

// A phrase may have several prompts, as "Width: 12 Height:" does.
fn split(sheet: Sheet, phrase: Span) -> List<Item> {
  var items = List<Item>(), left = phrase
  loop {
    label = prompt_in(sheet.masked, left) else return items + [Item.text(left)]
    value = sheet.unpadded(Span { ..left, start: label.end })
      else return items + [Item.prompt(label, none)]
    second = colon_prompt_in(sheet.masked, value) else return items + [Item.prompt(label, value)]
    start = after_other_fields(sheet.masked, Span { ..left, end: second.end }).start
    if start > value.start {
      items.push(:prompt(label, Span { ..value, end: start - 1 }))
      left.start = start
    } else if not second.of(sheet.masked).any(cell => cell.char == ' ') {
      items.push(:prompt(label, none))
      left = value
    } else {
      return items + [if second == value { Item.unclear(left) } else { Item.prompt(label, value) }]
    }
  }
}
