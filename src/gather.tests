// Warnings of several rows, and what shares a row with a warning.
import ./bench { Bench, seal_form, title }
import ./helpers { at, block, seal_pieces, seal_rows, warn }
import ./keyboard { dismiss_keys }
import ./picture { Handheld }

test "a number that changes comes with its label" {
  var bench = Bench.new()
  bench.say(4, 65, "900        ")
  expect bench.bottom_line() == " Insured value  900"
}

test "a warning of several rows is shown whole and in order" {
  var bench = seal_form(each(title, ""))
  bench.exchange("\r", "{block(36, 50, seal_rows)}{at(2, 9)}")
  expect bench.bottom_lines(6) == seal_pieces + seal_pieces
}

test "a warning of several rows is on the bottom line unless all of it is in view" {
  var bench = seal_form("")
  bench.relay.resize(Handheld { columns: 30, rows: 7 })
  bench.exchange("\r", "{block(5, 2, seal_rows)}{at(2, 9)}")
  expect bench.shows("sign for this crate") and bench.bottom_line() == ""
  bench.relay.resize(Handheld { columns: 26, rows: 6 })
  bench.press("")
  expect bench.shows("from the list. Do not") and bench.bottom_lines(3) == seal_pieces
}

test "a warning of several rows stays whole when it moves, or a popup uncovers it" {
  var bench = seal_form()
  bench.say(0, 0, block(36, 50, seal_rows))
  bench.wait(10s)
  erase = "{at(30, 0)}\u{1b}[J"
  (has_popup, row) = each((true, 36), (false, 35), (false, 31))
  if has_popup {
    bench.say(0, 0, erase + block(36, 50, ["Oak", "Ply", "Steel"]))
  }

  bench.say(0, 0, erase + block(row, 50, seal_rows))
  expect bench.bottom_lines(3) == seal_pieces
}

test "a warning is shown whole again when one of its rows is reworded" {
  var bench = seal_form(), rows = copy seal_rows
  bench.say(0, 0, block(36, 50, rows))
  changed = each(0..3)
  rows[changed].add(" now")
  bench.say(36 + changed, 50, rows[changed])
  bench.expect_message(rows.join(" "))
}

test "a warning takes only the text that came with it, directly below it" {
  var bench = Bench.new()
  output = each("{at(7, 50)}Saved", "{at(6, 59)}Saved", "{at(6, 45)}Saved", "")
  if output.is_empty() { bench.say(6, 50, "Saved") }
  bench.say(5, 50, "Too humid{output}")
  expect bench.bottom_lines(2) == [" Too humid", " Saved"]
}

test "text that comes later isn't part of a warning" {
  var bench = Bench.new()
  bench.say(5, 50, "Too humid")
  bench.say(6, 50, "Saved")
  expect bench.bottom_lines(2) == [" Too humid", " Saved"]
}

test "borders, wide spaces and punctuation don't break a warning up" {
  (rows, expected) = each(
    ("│Wet!  │/│Do not│/│sign  │", "Wet! Do not sign"),
    ("Wet!/It leaks.  Do not/sign", "Wet! It leaks.  Do not sign"),
    ("Error:    do not/          sign", "Error:  do not sign"),
    ("Wet!/Wait.../RH > 55", "Wet! Wait... RH > 55"),
    ("Wet!/Press [F2] now", "Wet! Press [F2] now"),
    ("\u{1b}[7mWet!  /Do not/sign  \u{1b}[m", "Wet! Do not sign"),
    ("Wet!/NB: do not/sign", "Wet! NB: do not sign"),
    ("Too wet    Too hot/lid        top", "Too wet lid Too hot top"),
  )

  var bench = Bench.new()
  bench.say(0, 0, block(9, 50, rows.split('/').map(row => copy row)))
  bench.expect_message(expected)
}

table Line | text: Str {
  not_this | "from the list. Do not"
  sign     | "sign for this crate"
  alarming | "You must call us!"
  number   | "0044 20 7946"
}

table Below | text: Str {
  nothing   | ""
  prompt    | "Your full name:"
  filled    | "Gross weight: 12"
  brackets  | "[Rijksmuseum  ]"
  blanks    | "Gross weight    ____"
  shaded    | "\u{1b}[4mRijksmuseum  \u{1b}[m"
  tick_box  | "( ) Sign anyway"
  rule      | "+-------------+"
}

type Indent = Int where 0 <= it <= 5
type Lines = List<(Line, Indent)> where it.size <= 3

test "any warning reads as the form wrote it, however it's painted" (
  lines: Lines,
  below: Below,
  is_new_page: Bool,
  is_painted_upward: Bool,
  pause: u8,
) {
  var strokes: List<Text> = ["{at(4, 40)}Seal mismatch"], expected = "Seal mismatch"
  for index, (line, indent) in lines {
    strokes.push("{at(5 + index, 38 + indent)}{line.text}")
    expected.add(" {line.text}")
  }

  strokes.push("{at(5 + lines.size, 40)}{below.text}")
  if is_painted_upward { strokes.reverse() }

  var bench = Bench.showing("Crate: [    ]{at(1, 0)}Seal: [    ]{at(1, 7)}")
  bench.press("\r")
  if is_new_page {
    bench.print("\u{1b}[2J{at(0, 0)}Second page{at(1, 0)}Lid [       ]")
  }

  for stroke in strokes {
    bench.print(stroke)
    bench.wait(Duration.from_ms(pause % 50))
  }

  bench.exchange("", at(1, 7))
  bench.expect_message(expected)
}

// The cursor is at the top, and a log scrolls in the rows below.
fn Bench.log(edit self, line: Str, pause: Duration) {
  @press("\r")
  @print("\u{1b}7\u{1b}[4;12r{at(11, 50)}\n{line}\u{1b}8")
  @wait(pause)
}

fn log_form() -> Bench {
  Bench.showing("{title[..70]}{at(11, 50)}Started{at(1, 0)}Seal: ")
}

test "a warning that scrolls as its rows arrive is shown once, as a whole" {
  var bench = log_form()
  for line in seal_rows { bench.log(line, 30ms) }
  bench.wait(120ms)
  expect bench.bottom_lines(6) == seal_pieces + seal_pieces
}

test "a warning in a scrolling log doesn't gather the lines that come later" {
  var bench = log_form()
  for line in ["Too humid", "Saved"] { bench.log(line, 150ms) }
  expect bench.bottom_lines(2) == [" Too humid", " Saved"]
}

test "a new warning has all of its line, even if the rest came as another message" {
  var bench = seal_form()
  for text in ["Note:  do not sign", "Note:  do not open"] {
    bench.exchange("\r", warn(text))
    bench.press(dismiss_keys)
  }

  bench.exchange("\r", warn("ERROR  do not open"))
  expect bench.bottom_line() == " ERROR  do not open"
}

test "a new warning is whole even if it shares words with one that was dismissed" {
  var bench = seal_form()
  bench.exchange("\r", warn("WARNING: do not", 40) + warn("open this crate"))
  bench.press(dismiss_keys)
  bench.exchange("\r", warn("WARNING: do not", 40) + warn("sign for this crate"))
  bench.expect_message("WARNING: do not sign for this crate")
}

test "a new warning has all of its line, even if the rest is left over from a dismissed one" {
  var bench = seal_form()
  bench.exchange("\r", warn("\u{1b}[31mNote:\u{1b}[m  do not open"))
  bench.exchange(dismiss_keys, warn("{each("Note:", "     ")}  do not open"))
  bench.exchange("\r", warn("Wet !  do not open"))
  expect bench.bottom_line() == " Wet !  do not open"
}

table Opening | text: Str {
  notice      | "Note:"
  error       | "ERROR"
  wet         | "Wet !"
  red         | "\u{1b}[31mNote:\u{1b}[m"
}

type Fate = left_up | dismissed | tabbed_past
data Rewording { opening: Opening, is_about_signing: Bool, fate: Fate }
type Rewordings = List<Rewording> where it.size <= 5

test "any warning is shown whole, whatever it's written over" (rewordings: Rewordings) {
  (gap, joint) = each(("  ", "  "), ("\u{1b}[42;41H", " "))
  var bench = seal_form(), on_form = ""
  for Rewording { opening, is_about_signing, fate } in rewordings {
    // A notice's second row is a message of its own, and a warning takes only rows that are new.
    if opening is :notice and gap != joint { continue }
    rest = if is_about_signing { "do not sign" } else { "do not open" }
    output = warn("{opening.text}{gap}{rest}", 40)
    bench.exchange("\r", output)
    if replace(edit on_form, output) != output and opening is not :notice {
      words = if opening is :red { Opening.notice.text } else { opening.text }
      expect bench.bottom_line() == " {words}{joint}{rest}"
    }

    bench.wait(5s)
    match fate {
      :left_up => {}
      :dismissed => bench.press(dismiss_keys)
      :tabbed_past => for place in [at(4, 11), at(2, 9)] { bench.exchange("\t", place) }
    }
  }
}

test "a status that keeps changing on a warning's row doesn't keep starting it again" {
  var bench = seal_form()
  bench.exchange("\r", warn(seal_rows.join(" ")))
  seen = bench.play(List.filled_by(5, tick => {
    status = if tick % 2 == 0 { "Sending" } else { "Waiting" }
    (copy "", "{at(41, 120)}{status}{at(2, 9)}", 1500)
  }))

  expect seen == seal_pieces.map(piece => (copy piece, 2500))
}

table Neighbor | first: Str | second: Str {
  status       | "Sending"  | "Waiting"
  blinking     | "Online"   | "      "
  errors       | "Bad key!" | "No link!"
}

type Beat = Int where 200 <= it <= 2400

test "a warning is shown whole, whatever goes on beside it" (
  neighbor: Neighbor,
  is_on_left: Bool,
  came_together: Bool,
  beat: Beat,
) {
  set_time_limit(120s)
  place = at(41, if is_on_left { 0 } else { 120 })
  var bench = seal_form()
  bench.press("\r")
  bench.print(warn(seal_rows.join(" ")))
  bench.exchange("", if came_together { "{place}{neighbor.second}{at(2, 9)}" } else { "" })
  seen = bench.play(List.filled_by((12_000).ceil_div(beat), tick => {
    text = if tick % 2 == 0 { neighbor.first } else { neighbor.second }
    (copy "", "{place}{text}{at(2, 9)}", Int(beat))
  }))

  // One that came with it shares its message until the first change has settled.
  var whole = seal_pieces.map(piece => (copy piece, 2500))
  if came_together and not is_on_left and not neighbor.second.is_blank() { whole[0].1 += 150 }
  expect any start in 0..seen.size { seen[start..].starts_with(whole) }
}

test "the same warning beside a second field of a row is a new one" {
  var bench = seal_form()
  bench.say(41, 40, "Too short")
  bench.wait(5s)
  _ = bench.play([("\t", "{at(41, 90)}Too short{at(2, 9)}", 500), ("\t", warn(""), 500)])
  expect bench.bottom_lines(2) == [" Too short", ""]
}

test "typing doesn't cut short the turn of a message beside a warning" {
  var bench = seal_form()
  bench.say(41, 40, "Too wet")
  bench.say(41, 90, "Photo saved")
  bench.wait(2350ms)
  expect bench.play([("1", "1", 100), ("2", "2", 2400)]) == [(" Photo saved", 2500)]
}
