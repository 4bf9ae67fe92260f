// Runs the form on a pseudo-terminal, and connects it and the handheld to a Relay.
import children { Children }
import exec
import io
import tasks
import terminal
import unix
import extra/tui
import ./bell
import ./picture { Handheld, min_columns }
import ./relay { Config, Relay }

// How long the form gets to save its work after the handheld has gone.
const hangup_grace = 3s

// Input for the form beyond this much is held back, and answers to its queries are dropped.
const max_queued_bytes = 64 << 10

// The form is the only child.
const form_id = 0

pub type Ending = form_ended(exec.ExitStatus) | signaled(unix.SignalKind) | hung_up

type Session {
  relay: Relay,
  form: Children<Int>,
  display: tui.Display,
  unsent_keys: List<u8> = [],
  listener: bell.Listener = :in_text,
  must_ring: Bool = false,
}

pub fn run(command: Command, config: Config) -> Ending {
  var last_words = ""
  (ending, signal) = terminal.full_screen(hangup_grace + 2s, screen => {
    var session = Session {
      relay: Relay.new(config, handheld_of(screen), Clock.monotonic()),
      form: start_form(command, config),
      display: tui.Display.new(tui.Modes { palette: terminal.palette(:output) }),
    }

    outcome = session.serve(screen)
    session.form.stop_all()
    last_words = session.relay.last_words()
    outcome
  })

  if signal is some(kind) { return :signaled(kind) }
  if ending is :form_ended(_) { io.write_stdout(last_words) }
  ending
}

fn start_form(command: Command, config: Config) -> Children<Int> {
  options = exec.Start {
    input: :terminal,
    output: :terminal,
    error: :terminal,
    columns: config.columns,
    rows: config.rows,
    // Curses believes LINES and COLUMNS over the terminal, and they'd be the handheld's.
    settings: [
      exec.EnvVar { name: "TERM", value: "xterm-256color" },
      exec.unset("LINES"),
      exec.unset("COLUMNS"),
    ],
  }

  var form = Children<Int>.new(max_queued_bytes)
  stop = exec.StopOptions { signal: :hup, grace: hangup_grace }
  _ = form.add(form_id, exec.start(command, options), stop: stop)
  form
}

fn Session.serve(edit self, screen: terminal.Screen) -> Ending {
  while not tasks.is_canceled() {
    time_left = @relay.deadline().map(deadline => deadline - Clock.monotonic()) else forever
    (_, input, was_resized, _) = tasks.race(
      () => @form.wait(),
      () => Stdin.read(4096),
      () => screen.wait_for_resize(),
      () => tasks.sleep(time_left),
    )

    now = Clock.monotonic()
    match input {
      :ok(bytes) => @unsent_keys.append(@relay.read_keys(bytes, now))
      :timed_out | :canceled => {}
      :closed | :failed(_) | :malformed => break
    }

    if @read_form(now) is some(status) { return :form_ended(status) }
    if was_resized {
      @relay.resize(handheld_of(screen))
      @display.invalidate()
    }

    // Output by itself never changes the picture, so a flood of it isn't slowed by drawing.
    may_have_changed = input is :ok(_) or was_resized or @relay.is_due(now)
    @unsent_keys.append(@relay.advance(now))
    @send_keys()
    if may_have_changed {
      @draw(screen) catch io.Error(_) { break }
    }
  }

  :hung_up
}

// Returns the form's exit status, if it has ended.
fn Session.read_form(edit self, now: MonotonicTime) -> exec.ExitStatus? {
  while @form.next() is some(event) {
    match event {
      :output(_, bytes) | :error(_, bytes) => {
        if @listener.hears_bell(bytes) { @must_ring = true }
        answers = @relay.read_output(bytes, now)
        if not answers.is_empty() { _ = @form.send(form_id, answers) }
      }
      :writable(_) => {}
      :exited(_, outcome) => return outcome.status
    }
  }

  none
}

fn Session.send_keys(edit self) {
  if @unsent_keys.is_empty() { return }
  if @form.send(form_id, @unsent_keys) is not :full { @unsent_keys.clear() }
}

fn Session.draw(edit self, screen: terminal.Screen) {
  // With no room for the marks, it's safer to show nothing.
  is_too_narrow = screen.size().0 < min_columns
  frame = if is_too_narrow { tui.Frame.new(screen.size()) } else { @relay.picture().frame() }
  beep = if replace(edit @must_ring, false) { "\u{7}" } else { "" }
  io.write_stdout(@display.draw(frame) + beep)
}

fn handheld_of(screen: terminal.Screen) -> Handheld {
  (columns, rows) = screen.size()

  // Nothing is drawn on one that's too narrow, so its messages wait for a bottom line.
  if columns < min_columns { return Handheld { columns: min_columns, rows: 1 } }
  Handheld { columns, rows: max(rows, 1) }
}
