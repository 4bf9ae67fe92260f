// What the courier has typed, so that the read-back doesn't take it for a warning or a prompt. It's
// known by its words and not its place, since the form may scroll it, or paint its page again.
import unicode
import ./field { has_same_shading }
import ./grid { Cell, Grid, Span, text_of }
import ./news { Phrase, is_red, sounds_alarming }
import ./prompts { ends_prompt }

pub type Typed {
  values: Set<Text> = Set(),  // In lower case.
  current: Text = "",         // What has been typed since the last command.
  shown: Text = "",           // What the field had at the last rest since then.
  is_typing: Bool = false,    // The last key was a character or Backspace.
}

pub fn Typed.new() -> Typed { Typed {} }

pub fn Typed.add(edit self, text: Str) {
  for char in text.chars {
    if char is '\t' | '\r' | '\n' {
      @end_value()
    } else {
      if char != ' ' or not @current.is_empty() { @current.add(unicode.lower("{char}")) }
      @is_typing = true
    }
  }
}

pub fn Typed.erase(edit self) {
  _ = @current.pop()
  @is_typing = true
}

pub fn Typed.end_value(edit self) {
  @values.add(replace(edit @current, ""))
  @values.add(replace(edit @shown, ""))
  @is_typing = false
}

// Takes the active field's cells at a rest. The keys alone don't tell what an edit has left there.
pub fn Typed.note_field(edit self, cells: [Cell]) {
  if @is_typing { @shown = unicode.lower(text_of(cells).trim_chars(frame)) }
}

const frame = ascii_set("[]_ ")

// Returns a line with a plain letter in place of each cell that was typed. `above` is the row
// above.
pub fn Typed.mask(self, line: [Cell], above: [Cell]) -> List<Cell> {
  var masked = copy line, done = 0
  for start in 0..line.size {
    if start < done or not starts_value(line, above, start) { continue }
    done = @end_from(line, start)
    for at in start..done {
      masked[at] = Cell { char: 'a', joined: mask_tag, style: line[at].style }
    }
  }

  masked
}

// No terminal's cell has a NUL joined to it.
const mask_tag = "\u{0}"

pub fn is_masked(cell: Cell) -> Bool { cell.joined == mask_tag }

// Whether a field's value could begin here: in brackets, on an underline, or by a label.
fn starts_value(line: [Cell], above: [Cell], at: Size) -> Bool {
  if line[at].char == ' ' { return false }
  is_newly_shaded = at == 0 or not has_same_shading(line[at - 1], line[at])
  last = line[..at].find_last_where(cell => cell.is_text())
  if last is some(before) and (line[before].char == '[' or ends_prompt(line[..at], before)) {
    return true
  }

  if is_newly_shaded and line[at].style.underline { return true }
  is_labelled = (last is some(before) and line[before].char != ']')
    or above[min(at, above.size)..].first_items(2).any(cell => cell.is_text())
  is_labelled and (is_newly_shaded or not line[..at].last_items(2).any(cell => cell.is_text()))
}

// Returns where typing that begins at `start` ends, which is `start` if there's none.
fn Typed.end_from(self, line: [Cell], start: Size) -> Size {
  var end = start
  for at in start..line.size {
    if not ends_value(line, at) { continue }
    text = unicode.lower(text_of(line[start..=at]))
    if not @has_value(value => value.starts_with(text)) { break }

    // A field may show only the start of what was typed. But "Seal:" isn't the start of a note.
    if line[at].char != ':' or @has_value(value => value == text) { end = at + 1 }
  }

  end
}

fn Typed.has_value(self, passes: fn(Str) -> Bool) -> Bool {
  passes(@current) or passes(@shown) or @values.any(value => passes(value))
}

fn ends_value(line: [Cell], at: Size) -> Bool {
  if line[at].char == ' ' { return false }
  next = line[at + 1..].first_items(2).first_where(cell => cell.char != ' ') else return true
  not next.is_text() or next.char == ']' or not has_same_shading(next, line[at])
}

// Whether a phrase is a warning only because of what was typed.
pub fn Typed.explains(self, phrase: Phrase, form: Grid) -> Bool {
  line = form.rows[phrase.row..=phrase.last_row()].join([])
  span = Span { ..phrase.span, end: form.width * phrase.rest.size + phrase.last_span().end }
  masked = @mask(line, form.rows.get(phrase.row - 1) else [])
  cells = span.of(masked)
  cells.any(is_masked) and not is_alarming(cells)
}

pub fn is_alarming(masked: [Cell]) -> Bool {
  sounds_alarming(text_of(masked)) or masked.any(cell => is_red(cell) and not is_masked(cell))
}
