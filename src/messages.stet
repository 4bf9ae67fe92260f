// The bottom line, where messages from outside the view take turns.
part messages_spec

import extra/tui
import ./board { Board }
import ./grid { Cell, Grid, cells_of }
import ./phrases { same_place }
import ./posting { Posting }
import ./strip { Strip, page_at }
import ./view { View }
import ./viewer { Viewer }

// How long each piece of a message is shown.
pub const page_time = 2500ms

// A new warning is put behind no more than this many others that are on the form.
const longest_wait = 4

data Message {
  posting: Posting,
  appeared: Size,         // When it first did, since its posting may have come back.
  is_read: Bool = false,  // All of it has been shown.
  in_view_since: MonotonicTime? = none,
}

fn Message.new(posting: Posting) -> Message { Message { posting, appeared: posting.appeared } }

fn Message.is_warning(self) -> Bool { @posting.story.is_warning() }

fn Message.is_in(self, view: View) -> Bool {
  not @posting.is_erased()
    and not @posting.story.phrases.any(
      phrase => phrase.any_part((row, span) => not view.covers(row, span))
    )
    and @posting.story.signs.all(sign => view.covers(sign.row, sign.span))
}

fn Message.is_urgent(self) -> Bool { @is_warning() and not @is_read }

fn Message.has_gone(self) -> Bool { @posting.presence is not :on_form }

fn Message.is_in_backlog(self) -> Bool { @is_urgent() and @has_gone() }

// Whether a later warning has replaced its numbers. One that's only repeated still needs a turn.
fn Message.is_outdated(self, postings: [Posting]) -> Bool {
  @posting.is_erased()
    and postings.any(later => @posting.replacement_by(later, @appeared) is some(:typed_over))
}

// A warning has to be in view for as long as a turn would take, since it may be erased sooner.
fn Message.watch(edit self, viewer: Viewer, now: MonotonicTime) {
  proved require not @is_read
  claim @is_watched(old self, viewer.in_sight(), now)

  if not @is_warning() {
    @is_read = @is_in(viewer.in_sight())
    return
  }

  phrases = @posting.story.phrases
  if @in_view_since is some(since) {
    @is_read = now - since >= page_time * Set.of(phrases.flat_map(phrase => phrase.rows())).size
  }

  is_visible = @is_in(viewer.in_sight()) and phrases.all(phrase => phrase.is_on(viewer.form))
  @in_view_since = if is_visible { @in_view_since else now } else { none }
}

// The piece of a message that's showing, which begins at its cell `start`.
data Turn {
  id: Size,
  start: Size,
  width: Size,
  cells_left: Size,  // How many came after the piece when it began.
  ends: MonotonicTime,
}

fn Message.cells(self) -> List<Cell> { cells_of(@posting.story.text) }

fn Message.turn_from(self, start: Size, width: Size, now: MonotonicTime) -> Turn {
  claim result.cells_left + page_at(@cells(), start, width).end == @cells().size

  cells = @cells()
  cells_left = cells.size - page_at(cells, start, width).end
  Turn { id: @posting.id, start, width, cells_left, ends: now + page_time }
}

pub type Messages {
  queue: List<Message> = [],
  turn: Turn? = none,
  is_warning_next: Bool = false,  // Warnings get at least every other turn.
  is_after_gone: Bool = false,    // The last warning to end its turn had gone.
  // The warnings that were dismissed in the active field, since its last Enter and before it.
  dismissed: List<Message> = [],
  to_recall: List<Message> = [],
}
  claim @queue.all_distinct(message => message.posting.id)
  // Those that are left out have claims of their own, which say when a warning may go.
  claim every method except [
    catch_up,
    take_in,
    update_queue,
    merge_repeat,
    dismiss,
    drop,
    advance,
    continue_turn,
    watch_view,
  ] { @keeps_warnings_of(old self) }

pub fn Messages.new() -> Messages { Messages {} }

// Brings the queue up to date with what the board has read. Until then the bottom line doesn't
// change, so that it can stay still during a repaint.
pub fn Messages.catch_up(edit self, edit board: Board) {
  claim Board.report called
    and after Board.report returned postings { Messages.take_in(postings: postings) called }

  // A piece keeps its time, and begins at another cell only if its message's text has changed.
  claim @turn?.ends == (old @turn)?.ends
  claim @turn?.start == (old @turn)?.start or @cells_showing() != (old self).cells_showing()

  was = @cells_showing()
  postings = board.report()
  @take_in(postings)

  // A counter that changes its length moves the words after it.
  now = @cells_showing()
  if edit @turn is some(turn) and now != was { turn.start = same_place(was, turn.start, now) }
}

// Returns all of the message whose turn it is, or nothing if that has left the queue.
fn Messages.cells_showing(self) -> List<Cell> {
  message = @queue.first_where(each => each.posting.id == @turn?.id) else return []
  message.cells()
}

fn Messages.take_in(edit self, postings: [Posting]) {
  proved require postings.all_distinct(posting => posting.id)

  // Every new warning that has been there for a pause is owed, unless its numbers were replaced.
  claim every posting in postings {
    (old self).has_id(posting.id)
      or @accounts_for(Message { posting, appeared: posting.appeared }, postings)
  }

  // One that was owed still is, as the board now has it, or as it was when it was erased.
  claim every message in old @queue {
    if postings.first_where(posting => posting.id == message.posting.id) is some(posting) {
      @accounts_for(Message { ..message, posting }, postings)
    } else if message.posting.presence is :erased {
      @accounts_for(message, postings)
    }
  }

  // A turn is never moved on, or cut short.
  claim @turn?.start == (old @turn)?.start and @turn?.ends == (old @turn)?.ends

  known = Set.of(@queue.map(message => message.posting.id))
  var busy_rows = Set<Size>()
  for message in @queue {
    if message.is_urgent() { busy_rows.add(message.posting.story.row) }
  }

  @update_queue(postings)
  spec updated = @queue
  var front = List<Message>()
  for at, posting in postings {
    invariant every message in updated {
      if message.is_owed() and message.posting.has_paused {
        owes(@queue, message.posting.story.text)
      }
    }

    invariant every earlier in postings[..at] {
      known.has(earlier.id)
        or owes(front, earlier.story.text)
        or @accounts_for(Message { posting: earlier, appeared: earlier.appeared }, postings)
    }

    invariant @queue.all_distinct(message => message.posting.id)
    invariant front.all_distinct(message => message.posting.id)
    invariant every message in front { not @has_id(message.posting.id) }
    invariant every later in postings[at..] {
      known.has(later.id)
        or not (@has_id(later.id) or front.any(message => message.posting.id == later.id))
    }

    if known.has(posting.id) { continue }
    arrival = Message(posting)
    if arrival.is_outdated(postings) or @merge_repeat(posting) { continue }

    // A flood that never pauses leaves at most one for each row, so it can't pile up.
    row = posting.story.row
    @queue.retain(message => message.posting.story.row != row or message.posting.has_paused)

    // A row whose warning keeps changing waits behind the other new warnings.
    if busy_rows.has(row) {
      unread = @queue.count(message => not message.is_read and not message.posting.is_erased())
      @queue.insert(min(unread, longest_wait), arrival)
    } else {
      front.push(arrival)
    }

    busy_rows.add(row)
  }

  @queue = front + @queue
}

fn Messages.update_queue(edit self, postings: [Posting]) {
  proved require postings.all_distinct(posting => posting.id)
  claim every message in @queue { (old self).has_id(message.posting.id) }
  claim every message in old @queue {
    if postings.first_where(posting => posting.id == message.posting.id) is some(posting) {
      @queue.has(Message { ..message, posting })
        or Message { ..message, posting }.is_replaced(postings)
    } else if message.posting.presence is :erased {
      @queue.has(message) or message.is_replaced(postings)
    }
  }

  latest = Map.of(postings, posting => (posting.id, copy posting))
  @queue.retain(message => message.posting.is_erased() or latest.has(message.posting.id))
  spec kept = @queue
  for edit message in @queue {
    if latest.get(message.posting.id) is some(posting) { message.posting = posting }
  }

  prove @queue.size == kept.size and every at, message in kept {
    @queue[at]
      == Message { ..message, posting: latest.get(message.posting.id) else message.posting }
  }

  prove every message in old @queue {
    if postings.first_where(posting => posting.id == message.posting.id) is some(posting) {
      @queue.has(Message { ..message, posting })
    } else if message.posting.presence is :erased {
      @queue.has(message)
    }
  }

  @queue.retain(message => not message.is_outdated(postings))
  sort_queue(edit @queue)
}

// Of the messages that haven't been read, those that are still on the form come first.
fn sort_queue(edit queue: [Message]) {
  queue.sort_by(message => (message.is_read, message.posting.is_erased()))
}

// A warning that blinks or moves before its turn is over needs only that turn. One that has come
// and gone again during its turn needs another.
fn Messages.merge_repeat(edit self, posting: Posting) -> Bool {
  proved require not @has_id(posting.id)
  claim @turn == old @turn
    or (@turn?.id == posting.id and any message in old @queue {
      message.posting.id == (old @turn)?.id and message.posting.story.text == posting.story.text
    })

  claim if result and posting.has_paused { owes(@queue, posting.story.text) }
  claim every message in old @queue {
    if message.is_owed() and message.posting.has_paused { owes(@queue, message.posting.story.text) }
  }

  claim every message in @queue {
    (result and message.posting.id == posting.id) or (old self).has_id(message.posting.id)
  }

  if not posting.story.is_warning() { return false }
  at = @queue.find_where(
    message => message.is_urgent()
      and message.posting.story.text == posting.story.text
      and message.posting.has_paused == posting.has_paused
      and if posting.is_erased() {
        message.posting.id != @turn?.id
      } else {
        message.posting.is_erased()
      }
  ) else return false

  if not posting.is_erased() {
    id = @queue[at].posting.id
    if edit @turn is some(turn) and turn.id == id { turn.id = posting.id }
    @queue[at].posting = posting
  }

  true
}

// An ordinary message that has been shown goes when the courier moves on. A warning stays.
pub fn Messages.leave_field(edit self, edit board: Board) {
  claim @keeps_warnings_of(old self)

  @dismissed.clear()
  @to_recall.clear()
  for message in @queue.filter(each => each.is_read and not each.is_warning()) {
    @drop(edit board, message.posting.id)
  }
}

// Drops the message that's showing.
pub fn Messages.dismiss(edit self, edit board: Board) {
  claim every message in old @queue { @queue.has(message) or message.posting.id == (old @turn)?.id }

  turn = @turn.take() else return
  if @queue.first_where(message => message.posting.id == turn.id) is some(message) {
    if message.is_warning() and not message.posting.is_erased() { @dismissed.push(message) }
    @note_turn_over(message)
  }

  @drop(edit board, turn.id)
}

// Returns whether there are warnings to recall, should the cursor now rest in the same field.
pub fn Messages.note_enter(edit self) -> Bool {
  @to_recall.append(replace(edit @dismissed, []))
  not @to_recall.is_empty()
}

// Puts back the warnings that were dismissed before Enter. Then have the board read the screen, and
// catch up, which keeps only those that are still on it.
pub fn Messages.recall(edit self, edit board: Board, form: Grid) {
  for message in replace(edit @to_recall, []) {
    if @queue.any(each => each.posting.id == message.posting.id) { continue }
    board.recall(message.posting, form)
    @queue.push(message)
  }
}

fn Messages.drop(edit self, edit board: Board, id: Size) {
  board.dismiss(id)
  @queue.retain(message => message.posting.id != id)
}

// Returns the warnings that have gone without being shown whole, oldest first.
pub fn Messages.backlog(self) -> List<Text> {
  claim every message in @queue {
    if message.is_owed() and message.posting.presence is not :on_form {
      result.has(message.posting.story.text)
    }
  }

  @queue
    .filter(message => message.is_in_backlog())
    .sorted_by(message => message.appeared)
    .map(message => copy message.posting.story.text)
}

pub fn Messages.deadline(self) -> MonotonicTime? { @turn?.ends }

// Chooses what to show. Call it after any change, and at the deadline.
pub fn Messages.advance(edit self, edit board: Board, viewer: Viewer, now: MonotonicTime) {
  claim @gives_warnings_the_line(viewer)

  // A warning is owed until its last piece has had its time, or it has been in view for as long.
  spec columns = viewer.handheld.columns - 2
  claim every message in old @queue {
    if message.is_owed() {
      @queue.any(kept => kept.is_owed() and kept.posting == message.posting)
        or (old @turn is some(turn)
          and turn.is_over(message, columns, now)
          and page_at(message.cells(), turn.start, columns).end == message.cells().size)
        or message.has_been_in_view(now)
    }
  }

  // Each piece gets 2.5 s. A turn begins with the first, and goes on from where the last one ended.
  claim if @turn is some(turn) {
    viewer.handheld.rows >= 2
      and turn.width == columns
      and (turn == old @turn or turn.ends == now + 2500ms)
  }

  claim if @turn is some(turn) and turn.start > 0 {
    old @turn is some(last)
      and last.id == turn.id
      and (turn.start == last.start or any message in old @queue {
        last.is_over(message, columns, now)
          and turn.start == page_at(message.cells(), last.start, columns).end
      })
  }

  // A piece that hasn't changed gets no more than that, and the last one finishes the warning.
  claim every message in old @queue {
    if old @turn is some(last) and last.id == message.posting.id and last.width == columns {
      end = page_at(message.cells(), last.start, columns).end
      if message.cells().size - end >= last.cells_left {
        if now < last.ends {
          @turn == last or @turn?.id != last.id
        } else if end < message.cells().size {
          @turn?.start == end or @turn?.id != last.id
        } else {
          not @queue.any(kept => kept.is_owed() and kept.posting.id == last.id)
        }
      }
    }
  }

  // Time in view is counted only from when a warning came into it, and only while it stays.
  claim every message in @queue {
    if message.is_owed() and message.in_view_since is some(since) {
      message.is_in(viewer.in_sight())
        and (since == now
          or (old @queue).any(was => was.posting == message.posting and was.in_view_since == since))
    }
  }

  width = viewer.handheld.room().columns
  if @turn is some(turn) { @continue_turn(turn, width, now) }

  // A turn whose message has left the queue keeps its old width, but is about to be replaced.
  prove if @turn is some(turn) and @has_id(turn.id) {
    turn.width == columns and (turn == old @turn or turn.ends == now + 2500ms)
  }

  @watch_view(viewer, now)
  @drop_finished(edit board)
  @give_turn(viewer, now)
}

fn Messages.watch_view(edit self, viewer: Viewer, now: MonotonicTime) {
  claim @queue.size == old @queue.size
  claim every at, message in @queue { message.is_watched((old @queue)[at], viewer.in_sight(), now) }

  for edit message in @queue {
    if not message.is_read { message.watch(viewer, now) }
  }
}

// A warning that's erased, or in the courier's own field, gets just the one turn. But one that's
// having a turn between two that have gone finishes it.
fn Messages.drop_finished(edit self, edit board: Board) {
  claim @keeps_warnings_of(old self)
  claim every message in @queue { (old @queue).has(message) }

  is_between = @is_after_gone and @queue.any(message => message.is_in_backlog())
  finishing = if is_between { @turn?.id } else { none }
  @queue.retain(
    message => not (message.is_read and message.posting.is_erased())
      or message.posting.id == finishing
  )
  for message in @queue.filter(each => each.is_read and each.posting.is_in_field) {
    invariant @keeps_warnings_of(old self)
    invariant every kept in @queue { (old @queue).has(kept) }

    @drop(edit board, message.posting.id)
  }

  sort_queue(edit @queue)
}

fn Messages.give_turn(edit self, viewer: Viewer, now: MonotonicTime) {
  claim @turn == old @turn or @turn?.id != (old @turn)?.id
  claim if @turn is some(turn) { @has_id(turn.id) }

  next = if viewer.handheld.bottom_lines() > 0 { @choose(viewer.in_sight()) } else { none }
  if next?.posting.id == @turn?.id { return }
  turn = next.map(message => message.turn_from(0, viewer.handheld.room().columns, now))
  @is_warning_next = next is some(message) and not message.is_warning()
  @turn = turn
}

fn Messages.choose(self, view: View) -> read Message? {
  showing = @first_waiting(view, message => message.posting.id == @turn?.id)
  @first_waiting(view, message => message.is_urgent() and not message.has_gone())
    else @choose_during_backlog(view, showing)
    else showing
    else @first_waiting(view, message => message.is_warning() and @is_warning_next)
    else @first_waiting(view, _ => true)
}

// Warnings that have gone come oldest first, with one that's still on the form between them.
fn Messages.choose_during_backlog(self, view: View, showing: read Message?) -> read Message? {
  oldest = try @queue
    .filter_map(message => if message.is_in_backlog() and not message.is_in(view) {
      message.appeared
    } else {
      none
    })
    .min()

  if showing is some(message) and message.is_warning() and (@is_after_gone or not message.is_read) {
    return message
  }

  @first_waiting(
    view,
    message => @is_after_gone and message.is_warning() and not message.has_gone(),
  ) else @first_waiting(view, message => message.is_in_backlog() and message.appeared == oldest)
}

fn Messages.first_waiting(self, view: View, is_wanted: fn(Message) -> Bool) -> read Message? {
  @queue.first_where(message => is_wanted(message) and not message.is_in(view))
}

fn Messages.continue_turn(edit self, turn: Turn, width: Size, now: MonotonicTime) {
  claim every message in old @queue {
    @queue.has(message)
      or (turn.is_over(message, width, now)
        and page_at(message.cells(), turn.start, width).end == message.cells().size)
  }

  claim every message in @queue {
    (old @queue).has(message) or (message.is_read and (old self).has_id(message.posting.id))
  }

  claim every message in old @queue {
    if turn.id == message.posting.id and turn.width == width and now < turn.ends {
      @turn == old @turn
        or message.cells().size - page_at(message.cells(), turn.start, width).end < turn.cells_left
    }
  }

  at = @queue.find_where(message => message.posting.id == turn.id) else return
  cells = @queue[at].cells()
  end = page_at(cells, turn.start, width).end

  // Words that have only just come to fit on the line need their time too.
  if width != turn.width or cells.size - end < turn.cells_left {
    @turn = @queue[at].turn_from(turn.start, width, now)
    return
  }

  if now < turn.ends { return }
  if end < cells.size {
    @turn = @queue[at].turn_from(end, width, now)
    return
  }

  @turn = none
  message = @queue.remove(at)
  @note_turn_over(message)
  @queue.push(Message { ..message, is_read: true })
}

fn Messages.note_turn_over(edit self, message: Message) {
  if message.is_warning() { @is_after_gone = message.has_gone() }
}

pub fn Messages.line(self, width: Size) -> Strip? {
  // It has the piece whose turn it is, and that piece's marks.
  claim every message in @queue {
    if @turn is some(turn) and turn.id == message.posting.id {
      piece = page_at(message.cells(), turn.start, width)
      result is some(strip)
        and strip.cells.size == piece.end - piece.start
        and strip.reads(message.cells(), piece.start)
    }
  }

  turn = try @turn
  message = try @queue.first_where(each => each.posting.id == turn.id)
  style = tui.Style {
    bold: true,
    reverse: message.is_warning() and not message.posting.is_erased(),
  }

  cells = message.cells()
  page = page_at(cells, turn.start, width)
  Strip.styled(cells, page.start, page.end, style)
}
