// Recognizing the echo of keys. A form may ignore any key, so it's not enough that the cursor is
// where the keys would take it. The row has to show what they did.
import unicode
import ./field { brackets_in, shaded_field }
import ./grid { Cell, Span }

// A key that moves the cursor by one column. A wide character is two of them.
pub type Key = text(Char) | erase | left | right

pub fn Key.columns(self) -> Int {
  if self is :text(_) | :right { 1 } else { -1 }
}

// The cursor's move along a row, from the column `start` to `end`.
pub data Move {
  start: Size,
  end: Size,
  was: [Cell],  // The row as the handheld has it.
  now: [Cell],
  field: Span,
  run: Size,             // How many characters the form printed on its way to `end`.
  is_from_typing: Bool,  // It's known that the courier was typing at `start`.
}

// Returns how many of the keys the form has dealt with, if the move is their echo. It may have
// ignored some of them.
pub fn Move.keys_echoed(self, keys: [Key]) -> Size? {
  // Each column takes a key. Erasing stays in the field, and an arrow is never enough.
  claim if result is some(count) {
    count <= keys.size
      and @end - @start <= keys.count(key => key is :text(_))
      and @start - @end <= keys.count(key => key is :erase)
      and (@end > @start or @field.start <= @end < @start)
  }

  // The cursor only goes on over cells that show something that was typed.
  claim if result is not none {
    every column in @start..@end { keys.any(key => shows(@now[column], key)) }
  }

  is_exact = @end - @start == keys.sum(key => key.columns())
  if @end > @start and @looks_typed(is_exact) { return keys_typed(keys, @now[@start..@end]) }
  if @end < @start and @looks_erased(is_exact) { return keys_erased(keys, @start - @end) }
  none
}

fn is_mask(cell: Cell) -> Bool { cell.char is '*' | '•' | '●' }

// Whether a cell may be the echo of a key.
pub fn shows(cell: Cell, key: Key) -> Bool {
  // The claims about echoes rest on this test.
  claim if cell.char is ' '..='~'
      and cell.char != '*'
      and key is :text(char)
      and char is ' '..='~' {
    result == (char.lower_ascii() == cell.char.lower_ascii())
  }

  key is :text(char)
    and (unicode.lower_char(char) == unicode.lower_char(cell.char) or is_mask(cell))
}

fn keys_typed(keys: [Key], cells: [Cell]) -> Size? {
  claim if result is some(count) {
    count <= keys.size
      and cells.size <= keys.count(key => key is :text(_))
      and every cell in cells { keys.any(key => shows(cell, key)) }
  }

  var matched = 0
  for at, key in keys {
    invariant matched <= keys[..at].count(each => each is :text(_))
    invariant every cell in cells[..matched] { keys.any(each => shows(cell, each)) }

    if shows(cells[matched], key) { matched += 1 }
    if matched == cells.size { return at + 1 }
  }

  none
}

pub fn keys_erased(keys: [Key], columns: Size) -> Size? {
  claim if result is some(count) {
    count <= keys.size and columns <= keys.count(key => key is :erase)
  }

  var matched = 0
  for at, key in keys {
    if key is :erase { matched += 1 }
    if matched == columns { return at + 1 }
  }

  none
}

// `is_exact` means that the keys would take the cursor just this far.
fn Move.looks_typed(self, is_exact: Bool) -> Bool {
  for at in @start..@end {
    is_new = @now[at].char != ' ' and @now[at].char != @was[at].char
    if is_new and (@is_from_typing or is_exact or not is_mask(@now[at])) { return true }
  }

  // A space leaves nothing to see, and nor does a character that's typed over itself. But a repaint
  // would have printed its way here from outside the field.
  if not @is_from_typing or @run > @end - @field.start { return false }
  @run == @end - @start or (is_exact and (@run > 0 or @stays_in_drawn_field()))
}

fn Move.stays_in_drawn_field(self) -> Bool {
  if brackets_in(@now).first_where(span => span.has(@start)) is some(span) {
    return @end < span.end - 1
  }

  @now[@end].char == '_' or (shaded_field(@now, @start) is some(span) and span.has(@end))
}

fn Move.looks_erased(self, is_exact: Bool) -> Bool {
  value_start = @field.start + (if @was[@field.start].char == '[' { 1 } else { 0 })
  if @end < value_start { return false }
  if not is_exact and (@run > 0 or not @is_from_typing) { return false }

  // A repaint may begin by clearing the row, or the rest of it.
  if is_wiped(@was[..@end], @now[..@end]) or is_wiped(@was[@start..], @now[@end..]) { return false }

  // There's nothing to see if it was a space after the value.
  (any at in @end..max(@start, @field.end) { @now[at].char != @was[at].char })
    or (@is_from_typing
      and @now[value_start..@end].any(cell => cell.is_text())
      and not @now[@end..@start].any(cell => cell.is_text()))
}

fn is_wiped(was: [Cell], now: [Cell]) -> Bool {
  was.any(cell => cell.char != ' ') and now.all(cell => cell.char == ' ')
}
