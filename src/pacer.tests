import ./bench { Bench, seal_form }
import ./grid { text_of }
import ./helpers { at, crate_form, hide_cursor, reversed, screen_of }
import ./keyboard { backspace, left, right }
import ./picture { Handheld }

test "the view follows the cursor once it has rested" {
  var bench = Bench.new()
  bench.press("\t")
  bench.print(at(4, 66))
  bench.wait(149ms)
  expect bench.has_label("Crate")
  bench.wait(1ms)
  expect bench.has_label("Insured value") and bench.relay.deadline() is none
}

test "a longer settle time makes the view wait for longer" {
  var bench = seal_form(settle_time: 600ms)
  bench.press("\t")
  bench.print(at(4, 11))
  bench.wait(500ms)
  expect bench.label() == "Seal"
  bench.wait(200ms)
  expect bench.label() == "Weight"
}

// Whether the cursor first came to its last stop this many milliseconds ago, and has been there for
// most of them.
fn is_kept_in_place(visits: [(Text, Int)], time: Int) -> Bool {
  place = visits[visits.size - 1].0
  any first, (stop, _) in visits {
    total = visits[first..].sum(visit => visit.1)
    there = visits[first..].sum(visit => if visit.0 == place { visit.1 } else { 0 })
    stop == place and total >= time and 2 * there > total
  }
}

test "a repaint never moves the view" (stops: List<(u8, u8, u8)>, follows_a_key: Bool) {
  var bench = Bench.new()
  before = bench.view()
  if follows_a_key { bench.press("\r") }
  var visits = List<(Text, Int)>()
  for (row, column, ms) in stops {
    stop = at(row % 12, column % 80)
    visits.push((stop, ms % 150))

    // Past this, it's byte for byte a form that redraws all the time, and has its field there.
    if is_kept_in_place(visits, if follows_a_key { 1000 } else { 5000 }) { break }
    bench.print("{crate_form()}{stop}")
    bench.wait(Duration.from_ms(ms % 150))
  }

  bench.print(at(2, 35))
  bench.wait(2s)
  expect bench.views.all(view => view == before)
}

test "a long repaint may send the cursor home between its pieces" {
  var bench = Bench.new()
  before = bench.view()
  bench.press(each("", "\r"))
  for _ in 0..each(34, 150) {
    bench.print("{crate_form()}{at(0, 0)}")
    bench.wait(30ms)
  }

  bench.exchange("", at(2, 35))
  expect bench.views.all(view => view == before)
}

test "a repaint that stalls is waited for, if there's any sign of it" {
  (key, start, end) = each(
    ("\r", hide_cursor, "\u{1b}[?25h"),
    ("\r", "\u{1b}[?2026h", "\u{1b}[?2026l"),
    ("\r", "\u{1b}[2J", ""),
    ("\u{c}", "", ""),
    ("", "", ""),
  )

  var bench = Bench.new()
  before = bench.view()
  bench.press(key)
  bench.print("{start}{at(11, 70)}")
  bench.wait(900ms)
  bench.print("{crate_form()}{at(2, 35)}{end}")
  bench.wait(2s)
  expect bench.views.all(view => view == before)
}

test "a synchronized update that never ends is shown at last" {
  var bench = Bench.new()
  bench.print("\u{1b}[?2026h{at(8, 3)}")
  bench.wait(5s)
  expect bench.has_label("Notes")
}

test "typing is echoed without waiting for a rest" {
  var bench = Bench.new()
  bench.exchange("\t", at(8, 3))
  for column in 4..70 {
    bench.press("a")
    bench.print("a")
    bench.wait(10ms)
    expect bench.relay.viewer.focus.point == Point { row: 8, column }
  }
}

test "erasing doesn't move the view while the cursor is in it" {
  var bench = Bench.new()
  bench.exchange("\t", "{at(8, 3)}{"a".repeat(60)}")
  before = bench.view()
  for _ in 0..15 {
    bench.exchange(backspace, "\u{8} \u{8}")
    expect bench.view() == before
  }
}

test "typing is followed in a form that repaints at every key" {
  var bench = Bench.new()
  bench.exchange("\t", at(8, 3))
  for column in 4..40 {
    bench.press("a")
    bench.print("a{at(11, 70)}")
    bench.wait(20ms)
    bench.print(at(8, column))
    bench.wait(20ms)
    expect bench.relay.viewer.focus.point == Point { row: 8, column }
  }
}

test "the view catches up with someone who tabs and types without a pause" {
  var bench = Bench.new()
  bench.press("\t")
  bench.print(at(8, 3))
  for _ in 0..4 {
    bench.wait(50ms)
    bench.press("a")
    bench.print("a")
  }

  expect bench.has_label("Notes")
}

test "the view follows a form that's never quiet" {
  var bench = Bench.new()
  bench.press("\t")
  for tick in 0..250 {
    bench.print("{at(0, 60)}{tick}{at(8, 3)}")
    bench.wait(5ms)
  }

  expect bench.has_label("Notes")
}

test "new text is shown even if the cursor never rests" {
  var bench = Bench.new()
  bench.print("{at(2, 31)}9999")
  for column in 0..10 {
    bench.print(at(11, column))
    bench.wait(50ms)
  }

  expect bench.shows("[9999  ]") and bench.has_label("Crate")
}

// Presses a key that the form ignores.
fn Bench.hold(edit self, key: Str, times: Int) {
  for _ in 0..times {
    @press(key)
    @wait(30ms)
  }
}

test "after refused keys, a repaint moves neither the view nor the cursor" {
  row = "Damage: [lower left corner crushed]  Seal: [        ]"
  (key, column, split, shown) = each(
    (backspace, 46, 15, "←     ]  Seal: [        ]"),
    ("s", 36, 50, "←    left corner crushed]→"),
  )

  var bench = Bench.showing("{at(4, 2)}{row}{at(4, column)}", columns: 132, rows: 43)
  cursor = bench.relay.picture().cursor
  bench.hold(key, 30)
  for (output, pause) in [
    ("{at(4, 2)}{row[..split]}", 30ms),
    ("{row[split..]}{at(4, column)}", 2s),
  ] {
    bench.print(output)
    bench.wait(pause)
    expect bench.lines()[1] == shown and bench.relay.picture().cursor == cursor
  }
}

// The cursor is at the @, in a field that's empty or full.
table Layout | empty: Str                   | full: Str {
  brackets   | "[@       ]"                 | "[as is ss@]"
  padded     | "[       @]"                 | "[as is s@s]"
  shaded     | "\u{1b}[4m@        \u{1b}[m" | "\u{1b}[4mas is ss\u{1b}[m@"
  blanks     | "@________"                  | "as is s@s"
  plain      | "@"                          | "as is ss@"
}

table Refused | key: Str  | is_field_full: Bool {
  erase       | backspace | false
  left        | left      | true
  right       | right     | false
  letter      | "s"       | true
  space       | " "       | true
}

type Stroke = reprint | clear_first | only_move
type Times = Int where 1 <= it <= 40
type ShortPause = Int where 8 <= it < 150

test "no keys that the form ignores let a repaint move anything" (
  times: Times,
  stroke: Stroke,
  stride: Times,
  pause: ShortPause,
) {
  set_time_limit(120s)
  (layout, refused) = (each(Layout.all), each(Refused.all))
  field = if refused.is_field_full { layout.full } else { layout.empty }
  marked = "Damage: [glass loss]  Seal: {field}    Mass: [ss   ]"
  column = text_of(screen_of(marked).rows[0]).find('@') else panic("no cursor")
  row = marked.replace("@", "")

  var bench = Bench.showing("{row}{at(0, column)}", rows: 1)
  before = (bench.view(), bench.relay.picture().cursor)
  bench.hold(refused.key, times)
  bench.print(if stroke is :clear_first { "\r\u{1b}[K" } else { "\r" })

  for start in 0..row.size by stride {
    end = min(start + stride, row.size)
    bench.print(if stroke is :only_move { at(0, end) } else { copy row[start..end] })
    bench.wait(Duration.from_ms(pause))
    expect (bench.view(), bench.relay.picture().cursor) == before
  }

  bench.exchange("", at(0, column))
  expect (bench.view(), bench.relay.picture().cursor) == before
}

type Echo = as_typed | addressed | changes_only | value | whole_row

// Returns what a form prints to change the value in "Notes: [   ]".
fn Echo.output(self, was: Str, now: Str) -> Text {
  edge = min(was.size, now.size)
  is_erased = now.size < was.size
  cursor = at(1, 8 + now.size)
  change = if is_erased { "\u{8} \u{8}" } else { now[edge..] }
  match self {
    :as_typed => change
    :addressed => "{at(1, 8 + was.size)}\u{1b}[1m{change}\u{1b}[m"
    :changes_only => if was.trim_end() == now.trim_end() { cursor } else { change }
    :value => "{at(1, 8)}{now}{if is_erased { " \u{8}" } else { "" }}"
    :whole_row => "\r\u{1b}[KNotes: [{now.pad_end(40)}]{cursor}"
  }
}

table Press | key: Str {
  letter    | "a"
  digit     | "7"
  space     | " "
  erase     | backspace
}

type Presses = List<Press> where it.size <= 30

test "every echo is followed at once, however the form draws it" (presses: Presses) {
  style = each(Echo.all)
  var value = "Lid"
  var bench = Bench.showing("{at(1, 0)}{Echo.whole_row.output("", value)}", rows: 2)
  for press in presses {
    was = copy value
    if press is not :erase {
      value.add(press.key)
    } else if value.size > 1 {
      _ = value.pop()
    } else {
      continue
    }

    bench.press(press.key)
    bench.print(style.output(was, value))
    bench.wait(8ms)
    expect bench.column() == 8 + value.size
    bench.wait(22ms)
  }
}

fn Bench.column(self) -> Size { @relay.viewer.focus.point.column }

test "an echo is followed at once when it's late, masked, in capitals or after refused keys" {
  (keys, echoes) = each(
    ("a b", "a/ /b"),
    ("ab{backspace}{backspace}", "ab/\u{8} \u{8}/\u{8}\u{1b}[K"),
    ("abc", "*/*/*"),
    ("é箱", "É/箱"),
    ("\u{1b}[200~a lid\u{1b}[201~", "a l/id"),
    ("{backspace.repeat(30)}xy1 ", "1/ "),
  )

  var bench = Bench.showing("Seal: "), printed = "Seal: "
  bench.press(keys)
  for output in echoes.split('/') {
    bench.print(output)
    bench.wait(8ms)
    printed.add(output)
    expect screen_of("{printed}@").rows[0][bench.column()].char == '@'
  }
}

test "an arrow waits for a rest, but the view keeps up with one that's held" {
  var bench = Bench.new()
  bench.exchange("\t", at(8, 40))
  (arrow, direction) = each((right, 1), (left, -1))
  for presses in 1..=30 {
    bench.press(arrow)
    bench.print(arrow)
    bench.wait(30ms)
    moved = (bench.column() - 40) * direction
    expect moved == presses - presses % 5
  }
}

test "a slow repaint doesn't open a squeezed leader" {
  row = "Gross weight {".".repeat(50)} [12    ]"
  var bench = Bench.showing("{row}{at(0, 67)}")
  bench.press("\u{c}")
  for output in ["\u{1b}[2J\r{row[..40]}", "{row[40..]}{at(0, 67)}"] {
    bench.print(output)
    bench.wait(500ms)
    expect bench.lines()[1] == " Gross weight .. [12    ]"
  }
}

table Filler | text: Str {
  spaces     | " "
  dots       | "."
  blanks     | "_"
  dashes     | "-"
  line       | "─"
}

type Drawing = field(Filler) | rule(Filler) | bar
type Drawings = List<Drawing> where it.size <= 3

fn Drawing.row(self) -> Text {
  match self {
    :field(filler) => "Weight {filler.text.repeat(24)} [12  ] "
    :rule(filler) => filler.text.repeat(40)
    :bar => reversed(" ".repeat(40))
  }
}

test "however slowly a screen is repainted, nothing in the view moves" (
  above: Drawings,
  filler: Filler,
  stride: Times,
  pause: ShortPause,
) {
  rows = above.map(drawing => drawing.row()) + [Drawing.field(filler).row()]
  page = "{at(0, 0)}Report\r\n{rows.join("\r\n")}{at(rows.size, 35)}"
  var bench = Bench.showing(page, Handheld { columns: 26, rows: 7 }, columns: 40, rows: 5)
  before = (bench.view(), bench.relay.picture().cursor)
  bench.press("\u{c}")
  bench.print("\u{1b}[2J")
  for chunk in page.char_list().chunks(stride) {
    bench.print(Text.from_chars(chunk))
    bench.wait(Duration.from_ms(pause))
    expect (bench.view(), bench.relay.picture().cursor) == before
  }
}

test "a slow repaint that puts back a refused letter isn't its echo" {
  var bench = Bench.showing("Seal: as is{at(0, 10)}")
  bench.press("s")
  for output in ["\r\u{1b}[K", "Se", "al", ": ", "as", " is"] {
    bench.print(output)
    bench.wait(100ms)
    expect bench.column() == 10
  }
}

// A form that takes its cursor to a spinner, and puts it back.
data Spinner {
  period: Int = 100,  // These are all in milliseconds.
  away: Int,
  phase: Int = 0,
  leave: Text = "\u{1b}7{at(42, 2)}Syncing #",  // The # is the spinner.
  come_back: Text = "\u{1b}8",
  turns: Int = 0,
  held: Text = "",  // What the form is to print once its cursor is back.
}

fn Bench.spin(edit self, edit spinner: Spinner, time: Int) {
  for _ in 0..time {
    if spinner.phase == spinner.period - spinner.away {
      spinner.turns += 1
      @print(spinner.leave.replace("#", "|/-\\"[spinner.turns % 4..][..1]))
    } else if spinner.phase < spinner.period - spinner.away and not spinner.held.is_empty() {
      @print(replace(edit spinner.held, ""))
    }

    @wait(1ms)
    spinner.phase = (spinner.phase + 1) % spinner.period
    if spinner.phase == 0 { @print(spinner.come_back) }
  }
}

fn Bench.spin_and_exchange(edit self, edit spinner: Spinner, keys: Str, output: Str, time: Int) {
  @press(keys)
  spinner.held.add(output)
  @spin(edit spinner, time)
}

fn height_form() -> Bench { seal_form(more: "{at(29, 2)}Height: [     ]") }

// Expects Height to be in view, with the cursor after its value.
fn Bench.expect_height(self, value: Str) {
  (column, row) = @relay.picture().frame().cursor else panic("no cursor")
  expect @label() == "Height"
  expect text_of(@screen().rows[row][..column]).ends_with("Height: [{value}")
}

test "a spinner doesn't stop the view from following me" {
  var bench = height_form(), spinner = Spinner { away: each(15, 30) }
  bench.spin(edit spinner, 500)
  bench.spin_and_exchange(edit spinner, "\t", at(29, 11), 1500)
  bench.expect_height("")
  for count in 1..=3 {
    digit = "312"[count - 1..count]
    bench.spin_and_exchange(edit spinner, digit, digit, 1500)
    bench.expect_height("312"[..count])
  }

  bench.spin(edit spinner, 500)
  expect bench.read_back().lines.has("Height: 312")
  expect bench.views.all(view => not view.rows.has(42))
}

table Trip | leave: Str                          | come_back: Str {
  plain    | "\u{1b}7\u{1b}[43;3HSyncing #"      | "\u{1b}8"
  stepping | "\u{1b}7\u{1b}[43;3H#\u{8}"         | "\u{1b}8"
  hidden   | "\u{1b}7\u{1b}[?25l\u{1b}[43;3H#"   | "\u{1b}8\u{1b}[?25h"
  updating | "\u{1b}7\u{1b}[?2026h\u{1b}[43;3H#" | "\u{1b}8\u{1b}[?2026l"
  own_row  | "\u{1b}7\u{1b}[30;120H#"            | "\u{1b}8"
}

type Period = Int where 60 <= it <= 300
type Minority = Int where 5 <= it <= 40
type KeyGap = Int where 30 <= it <= 500

test "a cursor that's in my field most of the time is followed, however I type" (
  trip: Trip,
  period: Period,
  percent: Minority,
  start: KeyGap,
  gap: KeyGap,
) {
  set_time_limit(120s)
  var bench = height_form()
  var spinner = Spinner {
    period,
    away: period * percent / 100,
    leave: trip.leave,
    come_back: trip.come_back,
  }

  bench.spin(edit spinner, start)
  bench.spin_and_exchange(edit spinner, "\t", at(29, 11), gap)
  for digit in ["3", "1", "2"] { bench.spin_and_exchange(edit spinner, digit, digit, gap) }
  bench.spin(edit spinner, max(1500 - 4 * gap, 0) + period)
  bench.expect_height("312")
  bench.spin(edit spinner, 1500)
  expect bench.read_back().lines.has("Height: 312")
  expect bench.views.all(view => not view.rows.has(42) and not view.columns.has(119))
}

type Share = Int where 10 <= it <= 90

test "the view never goes to a spinner, however much of its time the cursor spends there" (
  percent: Share,
  start: KeyGap,
) {
  set_time_limit(120s)
  trip = each(Trip.plain, Trip.stepping)
  var bench = Bench.showing("Seal: [    ]{at(11, 70)}Syncing{at(0, 7)}")
  var spinner = Spinner { away: percent, leave: trip.leave.replace("43;3", "12;60") }
  bench.spin(edit spinner, start)
  bench.spin_and_exchange(edit spinner, "\r", "", 6000)
  expect bench.label() == "Seal" and bench.views.all(view => view.columns.has(7))
}

test "a repaint that goes back and forth, or passes one place again and again, isn't followed" {
  (there, elsewhere) = each((50, 50), (52, 48), (20, 30))
  var bench = Bench.new()
  bench.press("\r")
  for tick in 0..120 {
    bench.print(at(8, 3))
    bench.wait(Duration.from_ms(there))
    bench.print(at(11, if there == elsewhere { 0 } else { tick % 80 }))
    bench.wait(Duration.from_ms(elsewhere))
  }

  expect bench.has_label("Crate") and bench.views.all(view => view == bench.view())
}

test "with no key, a cursor that visits two spinners is followed after the longer wait" {
  var bench = Bench.new()
  for tick in 0..52 {
    expect bench.has_label(if tick <= 50 { "Crate" } else { "Notes" })
    for (place, time) in [(at(8, 3), 70ms), (at(11, 0), 15ms), (at(0, 60), 15ms)] {
      bench.print(place)
      bench.wait(time)
    }
  }
}

test "the view keeps up with an arrow that's held while a spinner turns" {
  var bench = Bench.new(), spinner = Spinner { away: 30 }
  bench.exchange("\t", at(8, 3))
  for _ in 0..60 { bench.spin_and_exchange(edit spinner, right, right, 33) }
  expect bench.column() >= 30
}
