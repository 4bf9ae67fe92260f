// Finding the echo of keys with no cursor to go by, from the text that has changed.
import ./echo { Key, keys_erased, shows }
import ./edits { Edit, edits_between }
import ./field { field_at, has_same_shading }
import ./grid { Grid, Span }
import ./news { Phrase }
import ./view { Focus }

// What some keys have done in one place.
pub data Echo {
  row: Size,
  cells: Span,  // Those that they've changed.
  start: Size,
  end: Size,   // The insertion point's column.
  used: Size,  // How many keys have been dealt with by then.
}

pub data Search {
  before: read Grid,
  after: read Grid,
  focus: read Focus,
  keys: [Key],          // Characters and Backspaces.
  last_command: Size?,  // How many of them came before another key, which may have left the field.
  printed: Size,        // How many characters the form has printed between the screens.
  warnings: [Phrase],   // Those on the screen before.
}

// Returns the echoes in the order that they were typed.
pub fn Search.trail(self) -> List<Echo> {
  var trail = List<Echo>()
  edits = edits_between(@before, @after).filter(change => not change.is_tick())
  if @echo_in_field(edits.filter(change => @is_in_field(change))) is some(own) { trail.push(own) }

  if trail.last()?.used == @keys.size { return trail }

  // A scan may fill several fields at once.
  var rivals = edits.filter(change => @last_command is none or not @is_in_field(change))
  for change in @candidates(edits, trail.last()?.used else 0) {
    from = trail.last()?.used else 0
    next = @echo_elsewhere(change, from) else continue
    if rivals.any(other => other != change and @could_be_instead(other, next, from)) { break }
    trail.push(next)

    // Only after a command is the same text in two places likelier to be typed than a copy.
    if @last_command is not none { rivals.retain(other => other != change) }
  }

  trail
}

// A field with no visible end may have grown by a space.
fn Search.is_in_field(self, change: Edit) -> Bool {
  Focus { point, field } = @focus
  reach = Span { ..field.columns, end: max(field.columns.end, point.column + 2) }
  change.row == point.row and change.span.overlaps(reach)
}

fn Search.echo_in_field(self, edits: [Edit]) -> Echo? {
  if not @focus.field.sources.all(source => source.is_on(@after)) { return none }
  found = edits.filter_map(change => @read(change, 0))

  // The insertion point is the surest guide, unless a key was ignored or may have moved it.
  own = try match (@echo_at_insertion_point(), found.first()) {
    (some(direct), some(first)) if first.used > direct.used or @last_command is not none => first
    (direct, first) => direct else first else @echo_in_rewritten_field(edits)
  }

  // Typing in the middle of a value moves the rest of it.
  end = max(own.cells.end, found.last()?.cells.end else 0)
  Echo { ..own, cells: Span { ..own.cells, end } }
}

fn Search.echo_at_insertion_point(self) -> Echo? {
  (row, column) = (@focus.point.row, @focus.point.column)
  from = Echo {
    row,
    cells: Span { start: column, end: column },
    start: column,
    end: column,
    used: 0,
  }

  seen = @replay(from, @keys.size)
  if any at in seen.cells.start..seen.cells.end {
    @before.rows[row][at].char != @after.rows[row][at].char
  } {
    return seen
  }

  // A space may leave nothing to see, but a repaint or a clock would have printed more than that.
  if @last_command is not none or @printed > @keys.size or @before.rows != @after.rows {
    return none
  }

  // The form may be behind with the later keys, or have ignored the earlier ones.
  [
    @replay(from, @printed),
    @replay(Echo { ..from, used: @keys.size - @printed }, @keys.size),
  ].first_where(unseen => unseen.cells.start < unseen.cells.end)
}

// Goes on from an echo, up to the last key whose work the row shows. A Backspace may have undone
// some on the way.
fn Search.replay(self, from: Echo, key_count: Size) -> Echo {
  row = @after.rows[from.row]
  was = @before.rows[from.row]
  field = @focus.field
  is_own = from.row == field.row and field.columns.has(from.start)
  first = if is_own { field.columns.start } else { field_at(row, from.start).start }

  var best = from, reached = from, wrong = Set<Size>()
  for key in @keys[from.used..key_count] {
    column = min(reached.end, reached.end + key.columns())
    reached.used += 1

    // At the start of a field, there's nothing to erase.
    if column < first or (key is :erase and was[column].char == '[') {
      if wrong.is_empty() { best = reached }
      continue
    }

    cell = row.get(column) else break
    if not has_same_shading(cell, row[from.start]) { break }

    reached.end += key.columns()
    reached.start = min(reached.start, column)
    reached.cells = Span {
      start: min(reached.cells.start, column),
      end: max(reached.cells.end, column + 1),
    }

    if shows(cell, key) or (key is :erase and not cell.is_text()) {
      _ = wrong.swap_remove(column)
    } else {
      wrong.add(column)
    }

    if wrong.is_empty() { best = reached }
  }

  best
}

// A field may scroll, or format or complete its value. Then the last character is taken to be the
// one nearest to where the keys lead.
fn Search.echo_in_rewritten_field(self, edits: [Edit]) -> Echo? {
  key = try @keys.last()
  if edits.is_empty() or key is :text(' ') or @last_command == @keys.size { return none }
  Focus { point, field } = @focus
  row = @after.rows[point.row]
  cells = Span { start: edits[0].span.start, end: edits[edits.size - 1].span.end }
  expected = point.column + @keys.sum(each => each.columns())
  columns = List.filled_by(min(cells.end + 1, row.size) - cells.start, at => cells.start + at)
  start = try columns.filter(at => shows(row[at], key)).min_by(at => (at + 1 - expected).abs())
  if start < field.columns.start { return none }
  Echo {
    row: point.row,
    cells: Span { start, end: start + 1 },
    start,
    end: start + 1,
    used: @keys.size,
  }
}

// Returns the echo that an edit is, if the keys from this one on account for all of it.
fn Search.read(self, change: Edit, from: Size) -> Echo? {
  keys = @keys[from..]
  start = change.span.start
  (end, count) = if change.erased_size() is some(size) and keys_erased(keys, size) is some(erases) {
    (start, erases)
  } else {
    try change.typed_end(keys)
  }

  @replay(Echo { row: change.row, cells: change.span, start, end, used: from + count }, @keys.size)
}

// Returns the edits outside the active field that may be echoes of the keys from this one on.
// First come those that leave the fewest keys to have been ignored, and then get the furthest.
fn Search.candidates(self, edits: [Edit], from: Size) -> List<Edit> {
  highlighted = List.filled_by(@after.rows.size, row => row).filter(row => @has_new_highlight(row))
  var ranked = List<((Int, Int), Edit)>()
  for in_row in edits.chunks_by(change => change.row) {
    for change in in_row.filter(each => not @is_in_field(each)) {
      // A menu may show the key that moved its highlight, as in "Item 2".
      fills_blanks = in_row.size == 1 and not change.writes_over_text()
      if not fills_blanks and highlighted.any(row => row != change.row) { continue }

      Echo { start, end, used, .. } = @echo_elsewhere(change, from) else continue
      if not change.is_in_warning(start, @warnings) {
        ranked.push(((used - (end - start), -used), change))
      }
    }
  }

  ranked.sorted_by(((rank, _)) => rank).map(((_, change)) => change)
}

// Whether another edit would do as well as an echo of the keys from this one on.
fn Search.could_be_instead(self, other: Edit, found: Echo, from: Size) -> Bool {
  typed = @after.rows[found.row][found.start..found.end]
  if typed.is_empty() { return @echo_elsewhere(other, from) is not none }
  other.has_text(typed) and @echo_elsewhere(other, found.used) is none
}

fn Search.echo_elsewhere(self, change: Edit, from: Size) -> Echo? {
  // What replaces other text may be a counter, so only the latest keys can have typed it.
  latest = @last_command else 0
  if change.writes_over_text() and from > latest { return none }
  first = if change.writes_over_text() { latest } else { from }
  found = try (@read(change, first) else @echo_after_new_prompt(change, first))

  // A message that goes while Backspace is held hasn't been erased by it.
  is_message_gone = found.end <= change.span.start
    and not change.is_in_drawn_field()
    and change.erased_size() != @keys[first..].count(key => key is :erase)
  if is_message_gone { none } else { found }
}

// The courier may type before the screen with the field on it has settled.
fn Search.echo_after_new_prompt(self, change: Edit, from: Size) -> Echo? {
  value = try change.after_prompt()
  found = try @read(value, from)

  // A message may quote a key, or a value that has been entered.
  may_be_quote = found.end - found.start <= 1 or found.used <= (@last_command else 0)
  if may_be_quote and not value.is_in_drawn_field() { return none }
  Echo { ..found, cells: Span { ..found.cells, start: change.span.start } }
}

fn Search.has_new_highlight(self, row: Size) -> Bool {
  any at, cell in @after.rows[row] {
    cell.style.reverse and not @before.rows[row][at].style.reverse
  }
}
