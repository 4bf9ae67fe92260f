// A relay with a clock of its own, for tests to play both the form and the courier.
import extra/tui
import ./controls { default_pan_key }
import ./grid { Grid, text_of }
import ./helpers { aside, at, crate_form }
import ./keyboard { down, home, list_keys, pan_key }
import ./messages { page_time }
import ./picture { Handheld }
import ./relay { Config, Relay }
import ./view { View }

pub data Bench {
  relay: Relay,
  now: MonotonicTime,
  sent: List<u8> = [],     // What the form has been sent.
  views: List<View> = [],  // The view after each time that the relay woke.
}

// Starts with the crate form on a handheld of 26 by 5, and the cursor in its first field.
pub fn Bench.new(handheld: Handheld = Handheld { columns: 26, rows: 5 }) -> Bench {
  Bench.showing("{crate_form()}{at(2, 35)}", handheld)
}

pub fn Bench.showing(
  page: Str,
  handheld: Handheld = Handheld { columns: 26, rows: 4 },
  columns: tui.Dimension = 80,
  rows: tui.Dimension = 12,
  settle_time: Duration = 150ms,
) -> Bench {
  now = Clock.monotonic()
  config = Config { columns, rows, settle_time, pan_key: default_pan_key }
  var bench = Bench { relay: Relay.new(config, handheld, now), now }
  bench.print(page)
  bench.wait(2s)
  bench.views.clear()
  bench
}

pub const title =
  "CRATE CONDITION REPORT, to be filled in by the courier at every handover of a loan"

// The cursor is in Seal.
pub fn seal_form(
  heading: Str = title,
  handheld: Handheld = Handheld { columns: 26, rows: 4 },
  more: Str = "",
  settle_time: Duration = 150ms,
) -> Bench {
  fields = "{at(2, 2)}Seal: [        ]{at(4, 2)}Weight: [        ]{more}"
  Bench.showing("{at(0, 2)}{heading}{fields}{at(2, 9)}", handheld, 132, 43, settle_time)
}

// The seal form with a row of answers, which begins at (11, 2).
pub fn form_asking(row: Str, handheld: Handheld = Handheld { columns: 90, rows: 20 }) -> Bench {
  seal_form(handheld: handheld, more: at(11, 2) + row)
}

pub fn Bench.print(edit self, output: Str) { _ = @relay.read_output(output, @now) }

pub fn Bench.press(edit self, keys: Str) {
  @sent.append(@relay.read_keys(keys, @now))
  @sent.append(@relay.advance(@now))
}

// Presses keys, has the form answer them, and lets the screen settle.
pub fn Bench.exchange(edit self, keys: Str, output: Str) {
  @press(keys)
  @print(output)
  @wait(150ms)
}

// Types each character, and has the form echo it.
pub fn Bench.type_in(edit self, text: Str) {
  for char in text.chars { @exchange("{char}", "{char}") }
}

pub fn Bench.wait(edit self, time: Duration) {
  end = @now + time
  while @relay.deadline() is some(deadline) and deadline <= end {
    @now = max(@now, deadline)
    @sent.append(@relay.advance(@now))
    @views.push(@view())
  }

  @now = end
}

pub fn Bench.view(self) -> View { @relay.viewer.view }

pub fn Bench.lines(self) -> List<Text> {
  @relay.picture().frame().text().split('\n').map(line => copy line)
}

// Returns a terminal of the handheld's size that has been sent the picture.
pub fn Bench.terminal(self) -> tui.Pane {
  Handheld { columns, rows } = @relay.viewer.handheld
  var pane = tui.Pane.new(columns, rows, 0), display = tui.Display.new(tui.Modes {})
  _ = pane.push(display.draw(@relay.picture().frame()))
  pane
}

pub fn Bench.screen(self) -> Grid { Grid.of(@terminal()) }

pub fn Bench.label(self) -> Text { text_of(@relay.picture().top.cells) }

pub fn Bench.has_label(self, label: Str) -> Bool { @lines()[0].starts_with(" {label}") }

pub fn Bench.shows(self, text: Str) -> Bool { @lines().any(line => line.contains(text)) }

pub fn Bench.bottom_line(self) -> Text { @lines()[@relay.viewer.handheld.rows - 1] }

// Has the form print a message, and put its cursor back.
pub fn Bench.say(edit self, row: Int, column: Int, text: Str) {
  @exchange("", aside(at(row, column) + text))
}

pub fn Bench.bottom_lines(edit self, count: Size) -> List<Text> {
  var lines = List<Text>()
  for _ in 0..count {
    lines.push(@bottom_line())
    @wait(page_time)
  }

  lines
}

// Expects the bottom line to go through all of a text, from its first piece.
pub fn Bench.expect_message(edit self, text: Str) {
  pieces = @relay.viewer.handheld.wrap(text).lines().map(line => copy line)
  expect @bottom_lines(pieces.size) == pieces
}

// What the bottom line has shown, and for how long at a stretch.
pub data Stretch { line: Text, time: Duration }

pub fn Bench.watch(edit self, time: Duration, edit seen: List<Stretch>) {
  end = @now + time
  while @now < end {
    line = @bottom_line()
    step = min(@relay.deadline() else end, end) - @now
    if seen.last()?.line != line { seen.push(Stretch { line, time: 0s }) }
    seen[seen.size - 1].time += step
    @wait(step)
  }
}

// Each step has the courier's keys, the form's answer, and the milliseconds until the next step.
// Returns what the bottom line shows, and for how many milliseconds.
pub fn Bench.play(edit self, steps: List<(Text, Text, Int)>) -> List<(Text, Int)> {
  var seen = List<Stretch>()
  for (keys, output, time) in steps {
    @press(keys)
    if not output.is_empty() { @print(output) }
    @watch(Duration.from_ms(time), edit seen)
  }

  seen.map(stretch => (copy stretch.line, stretch.time.ms()))
}

// Returns the read-back's lines that show, without their left margin.
pub fn Bench.listed(self) -> List<Text> {
  lines = @lines()[@relay.viewer.handheld.top_lines()..].first_items(@relay.picture().body.size)
  lines.map(line => copy line.trim_start())
}

// Reads the open list from its first line to its last.
pub fn Bench.whole_list(edit self) -> List<Text> {
  @press(home)
  var lines = @listed()
  loop {
    before = @relay.viewer.read_back
    @press(down)
    if @relay.viewer.read_back == before { return lines }
    lines.extend(@listed().last_items(1))
  }
}

// The read-back's top line, and all its lines but "(end)".
pub data Listing { counts: Text, lines: List<Text> }

// Opens the read-back, reads it and closes it.
pub fn Bench.read_back(edit self) -> Listing {
  @press(list_keys)
  counts = copy @lines()[0].trim()
  var lines = @whole_list()
  @press("\r")
  expect lines.pop() == "(end)"
  Listing { counts, lines }
}

// Returns the lines of the row that `form_asking` adds to the seal form.
pub fn Listing.asked_row(self) -> List<Text> {
  seal_form_end = @lines.find("Weight: (empty)") else panic("it's the seal form")
  copy @lines[seal_form_end + 1..]
}

// Returns the warnings that have gone, without "Gone: ", and then any note that there were more.
pub fn Listing.gone(self) -> List<Text> {
  first = @lines.find_where(line => line.starts_with("Gone: ")) else return []
  expect @lines[first..].all(line => line.starts_with("Gone: ") or line == "(older ones dropped)")
  @lines[first..].map(line => copy line.trim_prefix("Gone: "))
}
