// Everything between the form and the handheld, with no input or output of its own.
import extra/tui
import ./board { Board, Change }
import ./controls { action_for }
import ./entries { Entry, entries_on }
import ./glance { Glance }
import ./grid { Grid, Point, cursor_of }
import ./history { History }
import ./keys {
  encode, has_enter, is_backspace, is_command, keys_to_echo, text_typed, without_escape,
}
import ./label { Field }
import ./messages { Messages }
import ./pacer { Pacer, answer_time }
import ./picture { Handheld, Picture }
import ./typed { Typed }
import ./typist { Typist }
import ./viewer { Viewer }

pub data Config {
  columns: tui.Dimension,
  rows: tui.Dimension,
  settle_time: Duration,
  pan_key: tui.Keystroke,
}

// A longer paste is passed on in pieces.
const max_paste_bytes = 64 << 10

const escape = 0x1b

pub type Relay {
  pane: tui.Pane,
  pacer: Pacer,
  pan_key: tui.Keystroke,
  keys: tui.InputParser,
  keys_deadline: MonotonicTime? = none,  // When to stop waiting for the rest of a key.
  is_after_escape: Bool = false,         // The last byte from the handheld was Esc.
  recall_time: MonotonicTime? = none,    // When a cursor that Enter didn't move will have rested.
  typist: Typist = Typist.new(),
  board: Board = Board.new(),
  messages: Messages = Messages.new(),
  typed: Typed = Typed.new(),
  history: History = History.new(),
  pub readonly viewer: Viewer,
}
  // Wherever the form has put its cursor, it has been accepted or is on its way to that.
  claim if cursor_of(@pane) is some(cursor) { @has_accepted(cursor) or @pacer.is_watching(cursor) }

spec fn Relay.has_accepted(self, cursor: Point) -> Bool {
  @viewer.has_cursor and @viewer.focus.point == cursor
}

pub fn Relay.new(config: Config, handheld: Handheld, now: MonotonicTime) -> Relay {
  pane = tui.Pane.new(config.columns, config.rows, 0)
  Relay {
    viewer: Viewer.new(handheld, Grid.of(pane)),
    pane,
    pacer: Pacer.new(config.settle_time, now),
    pan_key: config.pan_key,
    keys: tui.InputParser.new(max_paste_bytes),
  }
}

// Takes what the form has printed, and returns the answers to any queries in it.
pub fn Relay.read_output(edit self, bytes: [u8], now: MonotonicTime) -> Text {
  claim identical(@viewer, old @viewer)
    and identical(@board, old @board)
    and identical(@messages, old @messages)

  @pacer.note_output(bytes, now)
  @pane.push(bytes)
}

// Takes what the handheld has sent, and returns what to send to the form.
pub fn Relay.read_keys(edit self, bytes: [u8], now: MonotonicTime) -> List<u8> {
  var for_form = List<u8>()
  for byte in bytes {
    // The Esc that returns to the cursor is a key of its own, however soon the next one follows it.
    if @is_after_escape and @viewer.mode is not :following and not @may_continue_key(byte) {
      @keys.flush()
      for_form.append(@route_keys(now))
    }

    @is_after_escape = byte == escape
    @keys.push([byte])
    for_form.append(@route_keys(now))
  }

  for_form
}

// Whether Esc and this byte may begin a key's sequence, or a pan key such as Alt-P.
fn Relay.may_continue_key(self, byte: u8) -> Bool {
  byte is '[' | 'O' or encode(:key(@pan_key.key, @pan_key.mods), @pane).starts_with([escape, byte])
}

pub fn Relay.resize(edit self, handheld: Handheld) { @viewer.resize(handheld) }

pub fn Relay.picture(self) -> Picture {
  // The bottom line is cut to the width that its turns are counted by.
  claim match @viewer.read_back {
    some(list) => identical(result, list.picture(@messages.line(@viewer.handheld.columns - 2)))
    none => identical(result, @viewer.picture(@messages.line(@viewer.handheld.columns - 2)))
  }

  bottom = @messages.line(@viewer.handheld.room().columns)
  if @viewer.read_back is some(list) { list.picture(bottom) } else { @viewer.picture(bottom) }
}

// Call this once the form has ended. Returns the warnings that it's now too late to give a turn,
// and then what the form would leave behind on a terminal of its own, such as why it couldn't
// start.
pub fn Relay.last_words(edit self) -> Text {
  glance = @glance()
  @board.read(glance.for_board(@viewer, is_settled: true, is_pause: true))
  @messages.catch_up(edit @board)

  var text = @messages.backlog().map(warning => "{warning}\n").join("")
  for row in 0..@pane.rows {
    for run in @pane.row(@pane.lines_scrolled + row) { text.add(run.text) }
  }

  text.lines().map(line => @viewer.handheld.wrap(line)).join("")
}

// Returns when to call `advance`, or none if nothing is waiting.
pub fn Relay.deadline(self) -> MonotonicTime? {
  claim if @pacer.deadline() is some(look) { result is some(time) and time <= look }
  claim if @messages.deadline() is some(turn) { result is some(time) and time <= turn }

  [@pacer.deadline(), @messages.deadline(), @keys_deadline, @recall_deadline()]
    .filter_map(time => time)
    .min()
}

// If the form answers an Enter, it has to finish before it's known where the cursor rests.
fn Relay.recall_deadline(self) -> MonotonicTime? {
  if @pacer.has_settled() { @recall_time } else { none }
}

pub fn Relay.is_due(self, now: MonotonicTime) -> Bool { is_due(@deadline(), now) }

// Does whatever is due, and returns what to send to the form. Call it after keys or a resize too.
pub fn Relay.advance(edit self, now: MonotonicTime) -> List<u8> {
  // Once the form has been quiet for long enough, its real cursor is the insertion point.
  claim if cursor_of(@pane) is some(cursor) {
    @has_accepted(cursor)
      or ((old @pacer).last_output() is some(last) and now < last + (old @pacer).patience())
  }

  // The bottom line is chosen for the view as it ends up, and only a key dismisses a message.
  claim @messages.gives_warnings_the_line(@viewer)
  claim before Messages.dismiss(_, _) { last action_for returned :dismiss }

  var for_form = List<u8>()
  if is_due(@keys_deadline, now) {
    @keys.flush()
    for_form = @route_keys(now)
  }

  if is_due(@pacer.deadline(), now) { @look(now) }
  if is_due(@recall_deadline(), now) { @recall_warnings() }
  @messages.advance(edit @board, @viewer, now)
  for_form
}

fn is_due(deadline: MonotonicTime?, now: MonotonicTime) -> Bool {
  deadline is some(time) and time <= now
}

fn Relay.look(edit self, now: MonotonicTime) {
  claim @viewer.mode == old @viewer.mode
  claim (@viewer.read_back is none) == (old @viewer.read_back is none)
  claim before Viewer.settle(_, _, _, _, _) { Pacer.judge returned :settle }
  claim before Viewer.step(_, _, _) {
    Pacer.judge returned :step(_) or Viewer.settle(cursor: none) called
  }

  // Warnings are looked for at every pause, and queued whenever the picture is brought up to date.
  claim if (old @pacer).is_output_paused(now) {
    any Board.read(_, change) returned _ { change.is_pause }
  }

  claim Pacer.judge returned :wait or Messages.catch_up called
  claim before Messages.catch_up(_, _) { Board.read called }

  glance = @glance()
  is_pause = @pacer.is_output_paused(now)
  verdict = @pacer.judge(glance.for_pacer(@viewer, @typist), now)
  if is_pause or verdict is not :wait {
    change = glance.for_board(@viewer, is_settled: verdict is :settle, is_pause: is_pause)
    @board.read(change)
    @history.note(@board, change, @typed)
  }

  if verdict is not :wait { @messages.catch_up(edit @board) }
  match verdict {
    :wait => {}
    :refresh => @viewer.refresh(glance.form)
    :step(column) => @viewer.step(glance.form, column)
    :settle => {
      last_field = @viewer.focus.field
      glance.settle(edit @viewer, edit @typist, @board, now)
      @note_field(last_field)
      @update_read_back()
    }
  }
}

fn Relay.glance(self) -> Glance { Glance.at(@pane, @viewer, @typist, @pacer.pen, @board) }

// At a rest, the courier has either left the last field, or may have typed in it.
fn Relay.note_field(edit self, last_field: Field) {
  field = @viewer.focus.field
  if not field.is_same(last_field) {
    @board.leave_field()
    @messages.leave_field(edit @board)
  } else if not @history.has_warning_in(field) {
    @typed.note_field(field.columns.of(@viewer.form.rows[field.row]))
  }
}

fn Relay.update_read_back(edit self) {
  if @viewer.mode is :reading_back { @viewer.update_list(@entries()) }
}

fn Relay.recall_warnings(edit self) {
  form = @viewer.settled_form
  @recall_time = none
  @messages.recall(edit @board, form)
  change = Change {
    before: form,
    after: form,
    typing: @viewer.focus,
    is_settled: true,
    is_pause: true,
  }

  @board.read(change)
  @history.note(@board, change, @typed)
  @messages.catch_up(edit @board)
}

// Returns what there was to read back at the last rest.
fn Relay.entries(self) -> List<Entry> {
  entries_on(@viewer.settled_form, @board.wraps, @typed, @history.on_form) + @history.gone.entries()
}

fn Relay.route_keys(edit self, now: MonotonicTime) -> List<u8> {
  claim @pacer.last_output() == (old @pacer).last_output()
  claim @pacer.patience() == (old @pacer).patience()

  var for_form = List<u8>()
  while @keys.next() is some(pressed) {
    match action_for(pressed, @pan_key, @viewer.mode, @viewer.handheld.room()) {
      :send => for_form.append(@send(pressed, now))
      :ignore => {}
      :start_panning => @viewer.start_panning()
      :return_to_cursor => @viewer.return_to_cursor()
      :read_back => @viewer.start_reading(@entries())
      :pan(down, right) => @viewer.pan(down, right)
      :move(motion) => @viewer.move_list(motion)
      :dismiss => @messages.dismiss(edit @board)
    }
  }

  @keys_deadline = @keys.next_timeout().map(timeout => now + timeout)
  for_form
}

// Notes a key that's the form's, and returns what to send for it.
fn Relay.send(edit self, pressed: tui.Event, now: MonotonicTime) -> List<u8> {
  claim @pacer.last_output() == (old @pacer).last_output()
  claim @pacer.patience() == (old @pacer).patience()

  event = if @viewer.mode is :following { pressed } else { without_escape(pressed) }
  @viewer.return_to_cursor()  // Nobody should type where they can't see.
  if keys_to_echo(event) is some(keys) {
    @pacer.note_keys(keys, now)
    @typist.note_keys(keys, is_command(event), now + max(answer_time, @pacer.settle_time))
  }

  @board.note_key(text_typed(event))
  if is_backspace(event) { @typed.erase() } else { @typed.add(text_typed(event)) }
  bytes = encode(event, @pane)
  if is_command(event) and not bytes.is_empty() {
    @board.note_command(@pacer.is_in_burst())
    if event is not :paste(_) { @typed.end_value() }
  }

  if has_enter(event) and @messages.note_enter() { @recall_time = now + @pacer.settle_time }
  bytes
}
