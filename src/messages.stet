// The bottom line, where messages from outside the view take turns.
import extra/tui
import ./grid { Cell, Grid, cells_of }
import ./news { News, Phrase }
import ./phrases { letters_of }
import ./strip { Strip, page_at }
import ./view { Focus, View }

// How long each piece of a message is shown.
pub const page_time = 2500ms

// The new phrases of one row.
data Message {
  row: Size,
  phrases: List<Phrase>,
  cells: List<Cell>,
  is_read: Bool = false,  // All of it has been shown.
  is_erased: Bool = false,
}

fn Message.is_warning(self) -> Bool { @phrases.any(phrase => phrase.is_warning) }

fn Message.is_in(self, view: View) -> Bool {
  not @is_erased and @phrases.all(phrase => view.covers(@row, phrase.span))
}

fn Message.is_urgent(self) -> Bool { @is_warning() and not @is_read }

// The piece of a row's message that's showing, which begins at its cell `start`.
data Turn { row: Size, start: Size, ends: MonotonicTime }

pub type Messages {
  queue: List<Message> = [],  // At most one for each row, so a flood can't pile up.
  turn: Turn? = none,
  is_warning_next: Bool = false,  // Warnings get at least every other turn.
  covered: Set<Phrase> = Set(),
}

pub fn Messages.new() -> Messages { Messages {} }

// Takes in a screen that has settled.
pub fn Messages.notice(edit self, before: Grid, after: Grid, typing: Focus) {
  found = news.compare(before, after, typing, @covered)
  if found.covered is some(covered) { @covered = covered }

  // A warning that only flashes is kept until it has been shown.
  for edit message in @queue {
    message.is_erased = not message.phrases.any(phrase => found.on_screen.has(phrase))
  }

  for row in reverse 0..after.rows.size { @update_row(row, found) }
  @queue.retain(message => not message.is_erased or message.is_urgent())
}

// Takes in a screen that may be half painted, where only a warning can be told from the rest.
pub fn Messages.notice_warnings(edit self, before: Grid, after: Grid, typing: Focus) {
  found = news.compare(before, after, typing, @covered)
  rows = Set.of(found.fresh.filter(phrase => phrase.is_warning).map(phrase => phrase.row))
  for row in rows { @update_row(row, found) }
}

fn Messages.update_row(edit self, row: Size, found: News) {
  position = @queue.find_where(message => message.row == row)
  in_row = found.on_screen.filter(phrase => phrase.row == row)
  phrases = in_row.filter(
    phrase => found.fresh.has(phrase) or (position is some(at) and @queue[at].phrases.has(phrase))
  )
  if phrases.is_empty() { return }
  message = Message { row, phrases, cells: wording(phrases, in_row) }

  if position is some(at) {
    // A counter or a spinner keeps its place, or nothing else would get a turn.
    earlier = @queue[at]
    if letters_of(earlier.cells) == letters_of(message.cells)
        and earlier.is_warning() == message.is_warning() {
      @queue[at] = Message { ..message, is_read: earlier.is_read }
      return
    }

    if @turn?.row == row { @turn = none }

    // A row whose warning keeps changing waits behind the other new warnings.
    if @queue.remove(at).is_urgent() {
      @queue.push(message)
      return
    }
  }

  @queue.insert(0, message)
}

// A bare number means little, so it gets the words before it.
fn wording(phrases: [Phrase], in_row: [Phrase]) -> List<Cell> {
  first = phrases[0]
  label = in_row.last_where(
    phrase => phrase.span.start <= first.span.start and letters_of(cells_of(phrase.text)) != ""
  )
  prefix = if label is some(phrase) and phrase != first { "{phrase.text}  " } else { "" }
  cells_of(prefix + phrases.map(phrase => phrase.text).join("  "))
}

// An ordinary message that has been shown goes when the courier moves on. A warning stays.
pub fn Messages.leave_field(edit self) {
  @queue.retain(message => message.is_warning() or not message.is_read)
}

// Drops the message that's showing.
pub fn Messages.dismiss(edit self) {
  turn = @turn.take() else return
  @queue.retain(message => message.row != turn.row)
}

pub fn Messages.deadline(self) -> MonotonicTime? { @turn?.ends }

// Chooses what to show. Call it after any change, and at the deadline.
pub fn Messages.advance(edit self, view: View, width: Size, now: MonotonicTime) {
  if @turn is some(turn) and turn.ends <= now { @end_turn(turn, width, now) }
  for edit message in @queue {
    if message.is_in(view) { message.is_read = true }
  }

  @queue.sort_by(message => message.is_read)
  waiting = @queue.filter(message => not message.is_in(view))
  next = waiting.first_where(message => message.is_urgent())
    else waiting.first_where(message => message.row == @turn?.row)
    else waiting.first_where(message => message.is_warning() and @is_warning_next)
    else waiting.first()

  if next?.row == @turn?.row { return }
  @turn = next.map(message => Turn { row: message.row, start: 0, ends: now + page_time })
  @is_warning_next = next is some(message) and not message.is_warning()
}

fn Messages.end_turn(edit self, turn: Turn, width: Size, now: MonotonicTime) {
  @turn = none
  at = @queue.find_where(message => message.row == turn.row) else return
  end = page_at(@queue[at].cells, turn.start, width).end
  if end < @queue[at].cells.size {
    @turn = Turn { row: turn.row, start: end, ends: now + page_time }
    return
  }

  message = @queue.remove(at)
  if not message.is_erased { @queue.push(Message { ..message, is_read: true }) }
}

pub fn Messages.line(self, width: Size) -> Strip? {
  turn = try @turn
  message = try @queue.first_where(each => each.row == turn.row)
  style = tui.Style { bold: true, reverse: message.is_warning() and not message.is_erased }
  page = page_at(message.cells, turn.start, width)
  Strip.of(message.cells.map(cell => Cell { ..cell, style }), page.start, page.end)
}
