import ./bench { Bench, seal_form, title }
import ./helpers { at, block_aside, crate_form, focus_at, reversed, screen_of }
import ./keyboard { dismiss_keys }

// Returns the news when the crate form prints something, with a ! before each warning.
fn news_of(output: Str) -> List<Text> {
  before = screen_of(crate_form())
  weight = focus_at(before, 4, 31)
  compare(before, screen_of(crate_form() + output), weight, Set()).fresh
    .map(phrase => "{if phrase.is_warning { "!" } else { "" }}{phrase.text}")
}

test "new text is news" {
  expect news_of("{at(9, 50)}Photo saved") == ["Photo saved"]
  expect news_of("{at(4, 66)}2") == ["[2,250,000]"]
}

test "a warning is known by its words or its color" {
  expect news_of("{at(9, 0)}Error:   no seal") == ["!Error:", "no seal"]
  expect news_of("{at(9, 0)}\u{1b}[31mHumidity 71%") == ["!Humidity 71%"]
  expect news_of("{at(9, 0)}\u{1b}[{each("41", "38;5;196", "48;2;200;0;0")}mWet") == ["!Wet"]
  expect news_of("{at(7, 2)}\u{1b}[91mNotes") == ["!Notes"]
  expect news_of("{at(9, 0)}Tool marks") == ["Tool marks"]
}

test "typing, a clock, a highlight, a repaint and scrolling aren't news" {
  output = each(
    "{at(4, 31)}error",
    "{at(0, 77)}8",
    "{at(7, 2)}{reversed("Notes")}",
    "\u{1b}[2J{crate_form()}",
    "\u{1b}[T",
  )

  expect news_of(output) == []
}

test "of a new page, only the warnings and the status rows are news" {
  page = "\u{1b}[2J{at(1, 0)}SEALS{at(3, 0)}Lid{at(6, 50)}Seal broken!{at(11, 0)}Page 1 saved"
  expect news_of(page) == ["!Seal broken!", "Page 1 saved"]
}

test "what a popup uncovers isn't news" {
  form = screen_of(crate_form())
  popup = screen_of("{crate_form()}{at(2, 0)}Choose one{at(4, 0)}Plywood   {at(7, 0)}Aluminium")
  notes = focus_at(form, 8, 3)
  covered = compare(form, popup, notes, Set()).covered else panic("it's a popup")
  expect compare(popup, form, notes, covered).fresh == []
}

const refusal: List<Text> = ["Crate not on manifest", "Do not load it", "Call the registrar"]

const advice: List<Text> = [
  "Keep the crate upright",
  "Use two people to lift it",
  "Wear clean gloves",
]

const erasure = "\u{1b}7\u{1b}[39;1H\u{1b}[J\u{1b}8"

test "a message of three rows is shown each time that it's printed" {
  var bench = seal_form()
  for _ in 0..3 {
    bench.exchange("\r", block_aside(38, 2, refusal))
    expect bench.bottom_lines(3) == refusal.map(line => " {line}")
    bench.exchange("\r", erasure)
    bench.exchange("5", "5")
    expect bench.bottom_line() == ""
  }
}

test "a warning has the rows that an erased message had too" {
  var bench = seal_form()
  bench.exchange("\r", block_aside(38, 2, ["Crate 4471"] + refusal[1..]))
  bench.exchange("\r", erasure)
  bench.exchange("5", "5")
  bench.exchange("\r", block_aside(38, 2, ["ERROR crate 4472"] + refusal[1..]))
  expect bench.bottom_lines(3) == [" ERROR crate 4472 Do not→", "←load it Call the→", "←registrar"]
}

test "text that a bordered popup blanks out is no message when that closes" {
  var bench = seal_form(more: block_aside(38, 2, advice))
  (rule, blank) = ("─".repeat(40), "│{" ".repeat(40)}│")
  bench.exchange("\u{1b}OP", block_aside(37, 0, [
    "┌{rule}┐",
    blank,
    "│{" Press any key".pad_end(40)}│",
    blank,
    "└{rule}┘",
  ]))
  bench.wait(4s)
  bench.exchange("\r", "\u{1b}7{at(37, 0)}\u{1b}[J\u{1b}8{block_aside(38, 2, advice)}")
  expect bench.bottom_lines(2) == ["", ""]
}

table Page | style: Str   | edge: Str {
  plain    | ""           | " "
  blue     | "\u{1b}[44m" | " "
  framed   | ""           | "│"
}

table Dress | style: Str  | edge: Str {
  plain     | ""          | ""
  reversed  | "\u{1b}[7m" | " "
  boxed     | ""          | "|"
}

// Each row has its left end, the character that fills it and its right end.
table Popup | style: Str   | rows: Str {
  lines     | ""           | "┌─┐/│ │/│ │/│ │/└─┘"
  ascii     | ""           | "+-+/| |/| |/| |/+-+"
  stars     | ""           | "***/* */* */* */***"
  ruled     | ""           | "===/   /   /   /==="
  shaded    | "\u{1b}[47m" | "   /   /   /   /   "
  reversed  | "\u{1b}[7m"  | "   /   /   /   /   "
  menu      | ""           | "   / a / b / c /   "
}

type Left = Int where 1 <= it <= 20

// What the form does in between. A note may come in the message's place, or beside it.
type Interlude =
  | erased
  | replaced_by_note(Left)
  | note_beside
  | erased_then_note
  | popup(Popup, Left)

type Interludes = List<Interlude> where 1 <= it.size <= 3

fn Page.blank(self) -> Text {
  block_aside(4, 0, List.filled(5, "{@style}{@edge}{" ".repeat(78)}{@edge}"))
}

fn Popup.output(self, left: Int) -> Text {
  rows = @rows.split('/').map(row => {
    chars = row.char_list()
    "{@style}{chars[0]}{"{chars[1]}".repeat(60 - left)}{chars[2]}"
  })

  block_aside(4, left, rows) + block_aside(6, 45, ["{@style}Press any key"])
}

test "text that comes back is a message again, and whole, unless a popup had covered it" (
  page: Page,
  dress: Dress,
  interludes: Interludes,
) {
  rows = refusal.map(line => "{page.style}{dress.style}{dress.edge}{line}{dress.edge}")
  message = page.blank() + block_aside(5, 10, rows)
  var bench =
    Bench.showing("{page.style}{" ".repeat(80 * 12)}{at(0, 0)}{title}{at(2, 0)}Seal: {message}")
  for interlude in interludes {
    bench.exchange("\r", match interlude {
      :erased | :erased_then_note => page.blank()
      :replaced_by_note(left) => page.blank() + block_aside(5, left + 5, ["Ready"])
      :note_beside => page.blank() + block_aside(5, 60, ["Ready"]) + block_aside(10, 10, ["Sent"])
      :popup(popup, left) => popup.output(left)
    })

    bench.wait(1s)
    if interlude is :erased_then_note { bench.exchange("\r", block_aside(6, 10, ["Ready"])) }
    bench.exchange("\r", block_aside(10, 10, ["    "]) + message)
    expected = if interlude is :popup(_, _) { ["", "", ""] } else { refusal.map(line => " {line}") }
    expect bench.bottom_lines(3) == expected
    for _ in 0..3 { bench.press(dismiss_keys) }
  }
}

test "text that's erased and put back before the cursor rests is no message" {
  var bench = seal_form(more: block_aside(38, 2, advice))
  bench.press("\r")
  bench.print(erasure)
  bench.wait(100ms)
  bench.exchange("", block_aside(38, 2, advice))
  expect bench.bottom_line() == ""
}

test "a message is new once the text that replaced it has been erased, a row at a time" {
  var bench = seal_form(more: block_aside(38, 2, refusal))
  bench.exchange("\r", erasure + block_aside(38, 2, advice))
  for row in 38..=40 { bench.say(row, 0, "\u{1b}[K") }
  bench.exchange("\r", block_aside(38, 2, refusal))
  expect bench.bottom_lines(3) == refusal.map(line => " {line}")
}
