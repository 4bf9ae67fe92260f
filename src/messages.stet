// The bottom line, where messages from outside the view take turns.
import extra/tui
import ./board { Board, Change, Posting }
import ./grid { Cell, cells_of, text_of }
import ./strip { Strip, page_at }
import ./view { View }
import ./viewer { Viewer }

// How long each piece of a message is shown.
pub const page_time = 2500ms

// A new warning is put behind no more than this many others that are on the form.
const longest_wait = 4

data Message {
  posting: Posting,
  appeared: Size,         // When it first did, since its posting may have come back.
  is_read: Bool = false,  // All of it has been shown.
  in_view_since: MonotonicTime? = none,
}

fn Message.new(posting: Posting) -> Message { Message { posting, appeared: posting.appeared } }

fn Message.is_warning(self) -> Bool { @posting.story.is_warning() }

fn Message.is_in(self, view: View) -> Bool {
  not @posting.is_erased()
    and @posting.story.phrases.all(phrase => view.covers(phrase.row, phrase.span))
}

fn Message.is_urgent(self) -> Bool { @is_warning() and not @is_read }

fn Message.has_gone(self) -> Bool { @posting.presence is not :on_form }

fn Message.is_in_backlog(self) -> Bool { @is_urgent() and @has_gone() }

// Whether a later warning has replaced its numbers. After a command, it may be about another crate.
fn Message.is_outdated(self, postings: [Posting]) -> Bool {
  @posting.is_erased()
    and postings.any(
      later => later.appeared > @posting.appeared
        and later.last_command < @appeared
        and later.story.renumbers(@posting.story)
    )
}

spec fn Message.is_pressing(self, view: View) -> Bool {
  @is_warning() and not @is_read and @posting.presence is :on_form and not @is_in(view)
}

// A warning has to be in view for as long as a turn would take, since it may be erased sooner.
fn Message.watch(edit self, viewer: Viewer, now: MonotonicTime) {
  if not @is_warning() {
    @is_read = @is_in(viewer.view)
    return
  }

  phrases = @posting.story.phrases
  if @in_view_since is some(since) {
    @is_read = now - since >= page_time * Set.of(phrases.map(phrase => phrase.row)).size
  }

  is_visible = @is_in(viewer.view)
    and phrases.all(phrase => text_of(phrase.span.of(viewer.form.rows[phrase.row])) == phrase.text)
  @in_view_since = if is_visible { @in_view_since else now } else { none }
}

// The piece of a message that's showing, which begins at its cell `start`.
data Turn {
  id: Size,
  start: Size,
  width: Size,
  cells_left: Size,  // How many came after the piece when it began.
  ends: MonotonicTime,
}

fn Message.cells(self) -> List<Cell> { cells_of(@posting.story.text) }

fn Message.turn_from(self, start: Size, width: Size, now: MonotonicTime) -> Turn {
  cells = @cells()
  cells_left = cells.size - page_at(cells, start, width).end
  Turn { id: @posting.id, start, width, cells_left, ends: now + page_time }
}

pub type Messages {
  board: Board = Board.new(),
  queue: List<Message> = [],
  turn: Turn? = none,
  is_warning_next: Bool = false,  // Warnings get at least every other turn.
  is_after_gone: Bool = false,    // The last warning to end its turn had gone.
}

pub fn Messages.new() -> Messages { Messages {} }

// The bottom line doesn't change until `catch_up`, so that it can stay still during a repaint.
pub fn Messages.notice(edit self, change: Change) { @board.read(change) }

pub fn Messages.note_key(edit self, text: Str) { @board.note_key(text) }

pub fn Messages.note_command(edit self, is_ahead: Bool) { @board.note_command(is_ahead) }

// Brings the queue up to date with what has been noticed.
pub fn Messages.catch_up(edit self) {
  postings = @board.report()
  var arrivals = Map.of(postings, posting => (posting.id, copy posting))
  var busy_rows = Set<Size>()
  for message in replace(edit @queue, []) {
    if message.is_urgent() { busy_rows.add(message.posting.story.row) }
    if arrivals.swap_remove(message.posting.id) is some(posting) {
      @queue.push(Message { ..message, posting })
    } else if message.posting.is_erased() {
      @queue.push(message)
    }
  }

  @queue.retain(message => not message.is_outdated(postings))
  sort_queue(edit @queue)
  var front = List<Message>()
  for posting in postings {
    if not arrivals.has(posting.id) { continue }
    arrival = Message(posting)
    if arrival.is_outdated(postings) or @merge_repeat(posting) { continue }

    // A flood that never pauses leaves at most one for each row, so it can't pile up.
    row = posting.story.row
    @queue.retain(message => message.posting.story.row != row or message.posting.has_paused)

    // A row whose warning keeps changing waits behind the other new warnings.
    if busy_rows.has(row) {
      unread = @queue.count(message => not message.is_read and not message.posting.is_erased())
      @queue.insert(min(unread, longest_wait), arrival)
    } else {
      front.push(arrival)
    }

    busy_rows.add(row)
  }

  @queue = front + @queue
}

// Of the messages that haven't been read, those that are still on the form come first.
fn sort_queue(edit queue: [Message]) {
  queue.sort_by(message => (message.is_read, message.posting.is_erased()))
}

// A warning that blinks or moves before its turn is over needs only that turn. One that has come
// and gone again during its turn needs another.
fn Messages.merge_repeat(edit self, posting: Posting) -> Bool {
  if not posting.story.is_warning() { return false }
  at = @queue.find_where(
    message => message.is_urgent()
      and message.posting.story.text == posting.story.text
      and message.posting.has_paused == posting.has_paused
      and if posting.is_erased() {
        message.posting.id != @turn?.id
      } else {
        message.posting.is_erased()
      }
  ) else return false

  if not posting.is_erased() {
    id = @queue[at].posting.id
    if edit @turn is some(turn) and turn.id == id { turn.id = posting.id }
    @queue[at].posting = posting
  }

  true
}

// An ordinary message that has been shown goes when the courier moves on. A warning stays.
pub fn Messages.leave_field(edit self) {
  @board.leave_field()
  for message in @queue.filter(each => each.is_read and not each.is_warning()) {
    @drop(message.posting.id)
  }
}

// Drops the message that's showing.
pub fn Messages.dismiss(edit self) {
  turn = @turn.take() else return
  if @queue.first_where(message => message.posting.id == turn.id) is some(message) {
    @note_turn_over(message)
  }

  @drop(turn.id)
}

fn Messages.drop(edit self, id: Size) {
  @board.dismiss(id)
  @queue.retain(message => message.posting.id != id)
}

pub fn Messages.deadline(self) -> MonotonicTime? { @turn?.ends }

// Chooses what to show. Call it after any change, and at the deadline.
pub fn Messages.advance(edit self, viewer: Viewer, now: MonotonicTime) {
  // While a new warning is on the form and outside the view, the line belongs to such a warning.
  claim if viewer.handheld.rows >= 2 and @queue.any(message => message.is_pressing(viewer.view)) {
    @queue.any(message => message.is_pressing(viewer.view) and message.posting.id == @turn?.id)
  }

  width = viewer.handheld.room().columns
  if @turn is some(turn) { @continue_turn(turn, width, now) }

  for edit message in @queue {
    if not message.is_read { message.watch(viewer, now) }
  }

  // A warning that's erased, or in the courier's own field, gets just the one turn. But one that's
  // having a turn between two that have gone finishes it.
  is_between = @is_after_gone and @queue.any(message => message.is_in_backlog())
  finishing = if is_between { @turn?.id } else { none }
  @queue.retain(
    message => not (message.is_read and message.posting.is_erased())
      or message.posting.id == finishing
  )
  for message in @queue.filter(each => each.is_read and each.posting.is_in_field) {
    @drop(message.posting.id)
  }

  sort_queue(edit @queue)
  next = if viewer.handheld.bottom_lines() > 0 { @choose(viewer.view) } else { none }
  if next?.posting.id == @turn?.id { return }
  turn = next.map(message => message.turn_from(0, width, now))
  @is_warning_next = next is some(message) and not message.is_warning()
  @turn = turn
}

fn Messages.choose(self, view: View) -> read Message? {
  showing = @first_waiting(view, message => message.posting.id == @turn?.id)
  @first_waiting(view, message => message.is_urgent() and not message.has_gone())
    else @choose_during_backlog(view, showing)
    else showing
    else @first_waiting(view, message => message.is_warning() and @is_warning_next)
    else @first_waiting(view, _ => true)
}

// Warnings that have gone come oldest first, with one that's still on the form between them.
fn Messages.choose_during_backlog(self, view: View, showing: read Message?) -> read Message? {
  oldest = try @queue
    .filter_map(message => if message.is_in_backlog() and not message.is_in(view) {
      message.appeared
    } else {
      none
    })
    .min()

  if showing is some(message) and message.is_warning() and (@is_after_gone or not message.is_read) {
    return message
  }

  @first_waiting(
    view,
    message => @is_after_gone and message.is_warning() and not message.has_gone(),
  ) else @first_waiting(view, message => message.is_in_backlog() and message.appeared == oldest)
}

fn Messages.first_waiting(self, view: View, is_wanted: fn(Message) -> Bool) -> read Message? {
  @queue.first_where(message => is_wanted(message) and not message.is_in(view))
}

fn Messages.continue_turn(edit self, turn: Turn, width: Size, now: MonotonicTime) {
  at = @queue.find_where(message => message.posting.id == turn.id) else return
  cells = @queue[at].cells()
  end = page_at(cells, turn.start, width).end

  // Words that have only just come to fit on the line need their time too.
  if width != turn.width or cells.size - end < turn.cells_left {
    @turn = @queue[at].turn_from(turn.start, width, now)
    return
  }

  if now < turn.ends { return }
  if end < cells.size {
    @turn = @queue[at].turn_from(end, width, now)
    return
  }

  @turn = none
  message = @queue.remove(at)
  @note_turn_over(message)
  @queue.push(Message { ..message, is_read: true })
}

fn Messages.note_turn_over(edit self, message: Message) {
  if message.is_warning() { @is_after_gone = message.has_gone() }
}

pub fn Messages.line(self, width: Size) -> Strip? {
  turn = try @turn
  message = try @queue.first_where(each => each.posting.id == turn.id)
  style = tui.Style {
    bold: true,
    reverse: message.is_warning() and not message.posting.is_erased(),
  }

  cells = message.cells()
  page = page_at(cells, turn.start, width)
  Strip.styled(cells, page.start, page.end, style)
}
