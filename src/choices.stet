// Finding a row of choices, such as "Condition:  Good   Fair   Poor" with one in reverse video.
import ./field { brackets_in, has_same_shading }
import ./grid { Cell, Span }
import ./phrases { phrases_in, run_around }
import ./prompts { prompt_in }
import ./tick_box { boxes_in }

pub data Choices {
  prompt: Span,
  texts: List<Span>,
  chosen: Span,     // One of the texts.
  highlight: Span,  // The same with its reversed spaces.
}

pub fn choices_in(row: [Cell]) -> Choices? {
  claim if result is some(choices) {
    is_first_text(row, choices.prompt.start)
      and choices.prompt.start < choices.prompt.end <= choices.highlight.start
      and choices.highlight.start < choices.highlight.end <= row.size
      and every at in choices.highlight.start..choices.highlight.end { row[at].style.reverse }
  }

  if not row.any(cell => cell.style.reverse) { return none }
  prompt = try leading_prompt(row)
  texts = phrases_in(row[prompt.end..]).map(text => text.shifted(prompt.end))
  chosen = try texts.first_where(text => row[text.start].style.reverse)
  highlight = run_around(row, chosen.start, cell => cell.style.reverse)
  choices = Choices { prompt, texts, chosen, highlight }

  is_choice = texts.size >= 2
    and max(prompt.end, chosen.start - 1) <= highlight.start
    and chosen.end <= highlight.end <= chosen.end + 1
    and (every at in 1..texts.size {
      row[texts[at - 1].end..texts[at].start].count(cell => cell.char == ' ') >= 2
    })
    and texts.all(text => prompt_in(row, text) is none)
    and not has_drawn_field(row)
    and not choices.has_other_shading(row)
  if is_choice { choices } else { none }
}

pub spec fn is_first_text(row: [Cell], column: Int) -> Bool {
  0 <= column < row.size and every at in 0..column { not row[at].is_text() }
}

// Its colon or leader may stand apart, as in "Seal    :".
fn leading_prompt(row: [Cell]) -> Span? {
  claim if result is some(prompt) {
    is_first_text(row, prompt.start) and prompt.start < prompt.end <= row.size
  }

  start = try row.find_where(cell => cell.is_text())
  for at, phrase in phrases_in(row) {
    if at > 0 and phrase.of(row).any(cell => cell.is_alphanumeric()) { break }
    if prompt_in(row, Span { start, end: phrase.end }) is some(prompt) { return prompt }
  }

  none
}

// An underscore inside a word isn't a blank.
fn has_drawn_field(row: [Cell]) -> Bool {
  not (brackets_in(row).is_empty() and boxes_in(row).is_empty()) or any at, cell in row {
    cell.char == '_' and not (row.get(at + 1) is some(next) and next.is_text())
  }
}

// Whether there's a second highlight or a shaded field after the prompt. A shaded letter is only a
// hot key, and the page may show past the end of a panel.
fn Choices.has_other_shading(self, row: [Cell]) -> Bool {
  gap = row[if @chosen == @texts[0] { @highlight.end } else { @highlight.start - 1 }]
  last =
    row.find_last_where(cell => has_same_shading(cell, gap)) else panic("the gap is in the row")
  @texts.any(text => text != @chosen and not text.of(row).any(cell => has_same_shading(cell, gap)))
    or any at in @prompt.end + 1..row.size {
      is_shaded = (at < last or row[at].style.underline)
        and row[at].char == ' '
        and not has_same_shading(row[at], gap)
      not @highlight.has(at) and (is_shaded or row[at].style.reverse)
    }
}
