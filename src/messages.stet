// The bottom line, where messages from outside the view take turns.
import extra/tui
import ./board { Board, Posting }
import ./grid { Grid, cells_of }
import ./strip { Strip, page_at }
import ./view { Focus, View }

// How long each piece of a message is shown.
pub const page_time = 2500ms

data Message {
  posting: Posting,
  is_read: Bool = false,  // All of it has been shown.
}

fn Message.is_warning(self) -> Bool { @posting.story.is_warning() }

fn Message.is_in(self, view: View) -> Bool {
  not @posting.is_erased
    and @posting.story.phrases.all(phrase => view.covers(phrase.row, phrase.span))
}

fn Message.is_urgent(self) -> Bool { @is_warning() and not @is_read }

// A warning that only flashes is kept until it has been shown.
fn Message.is_over(self) -> Bool { @posting.is_erased and @is_read }

// The piece of a message that's showing, which begins at its cell `start`.
data Turn { id: Size, start: Size, ends: MonotonicTime }

pub type Messages {
  board: Board = Board.new(),
  queue: List<Message> = [],
  turn: Turn? = none,
  is_warning_next: Bool = false,  // Warnings get at least every other turn.
}

pub fn Messages.new() -> Messages { Messages {} }

pub fn Messages.notice(edit self, before: Grid, after: Grid, typing: Focus, is_settled: Bool) {
  @board.read(before, after, typing, is_settled)
  @catch_up()
}

// Brings the queue up to date with what has been noticed.
fn Messages.catch_up(edit self) {
  postings = @board.report()
  var arrivals = Map.of(postings, posting => (posting.id, copy posting))
  var busy_rows = Set<Size>()
  for message in replace(edit @queue, []) {
    if message.is_urgent() { busy_rows.add(message.posting.story.row) }
    if arrivals.swap_remove(message.posting.id) is some(posting) {
      @queue.push(Message { ..message, posting })
    } else if message.posting.is_erased {
      @queue.push(message)
    }
  }

  var front = List<Message>()
  for posting in postings {
    if not arrivals.has(posting.id) or @merge_repeat(posting) { continue }

    // There's at most one for each row, so a flood can't pile up.
    row = posting.story.row
    @queue.retain(message => message.posting.story.row != row)

    // A row whose warning keeps changing waits behind the other new warnings.
    if busy_rows.has(row) {
      @queue.push(Message { posting })
    } else {
      front.push(Message { posting })
    }
  }

  @queue = front + @queue
}

// A warning that has blinked or moved before its turn is over keeps that turn.
fn Messages.merge_repeat(edit self, posting: Posting) -> Bool {
  edit twin = @queue.first_where(
    message => message.posting.story.text == posting.story.text
      and message.posting.is_erased
      and message.is_urgent()
  ) else return false

  if edit @turn is some(turn) and turn.id == twin.posting.id { turn.id = posting.id }
  twin.posting = posting
  true
}

// An ordinary message that has been shown goes when the courier moves on. A warning stays.
pub fn Messages.leave_field(edit self) {
  for message in @queue.filter(each => each.is_read and not each.is_warning()) {
    @drop(message.posting.id)
  }
}

// Drops the message that's showing.
pub fn Messages.dismiss(edit self) {
  if @turn.take() is some(turn) { @drop(turn.id) }
}

fn Messages.drop(edit self, id: Size) {
  @board.dismiss(id)
  @queue.retain(message => message.posting.id != id)
}

pub fn Messages.deadline(self) -> MonotonicTime? { @turn?.ends }

// Chooses what to show. Call it after any change, and at the deadline.
pub fn Messages.advance(edit self, view: View, width: Size, now: MonotonicTime) {
  if @turn is some(turn) and turn.ends <= now { @end_turn(turn, width, now) }
  for edit message in @queue {
    if message.is_in(view) { message.is_read = true }
  }

  @queue.retain(message => not message.is_over())
  @queue.sort_by(message => message.is_read)
  waiting = @queue.filter(message => not message.is_in(view))
  next = waiting.first_where(message => message.is_urgent())
    else waiting.first_where(message => message.posting.id == @turn?.id)
    else waiting.first_where(message => message.is_warning() and @is_warning_next)
    else waiting.first()

  if next?.posting.id == @turn?.id { return }
  @turn = next.map(message => Turn { id: message.posting.id, start: 0, ends: now + page_time })
  @is_warning_next = next is some(message) and not message.is_warning()
}

fn Messages.end_turn(edit self, turn: Turn, width: Size, now: MonotonicTime) {
  @turn = none
  at = @queue.find_where(message => message.posting.id == turn.id) else return
  cells = cells_of(@queue[at].posting.story.text)
  end = page_at(cells, turn.start, width).end
  if end < cells.size {
    @turn = Turn { ..turn, start: end, ends: now + page_time }
    return
  }

  message = @queue.remove(at)
  @queue.push(Message { ..message, is_read: true })
}

pub fn Messages.line(self, width: Size) -> Strip? {
  turn = try @turn
  message = try @queue.first_where(each => each.posting.id == turn.id)
  style = tui.Style { bold: true, reverse: message.is_warning() and not message.posting.is_erased }
  cells = cells_of(message.posting.story.text, style)
  page = page_at(cells, turn.start, width)
  Strip.of(cells, page.start, page.end)
}
