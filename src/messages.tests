// Which messages are on the bottom line, and how they take turns.
import ./bench { Bench, Stretch, seal_form }
import ./helpers { at, block, unlisted, values, warn }
import ./keyboard { backspace, ctrl_h, delete, dismiss_keys, left }
import ./picture { Handheld }

test "a warning outside the view is on the bottom line until the form erases it" {
  var bench = Bench.new()
  before = bench.view()
  bench.say(11, 50, "Seal required")
  expect bench.view() == before
  expect bench.bottom_lines(2) == [" Seal required", " Seal required"]
  bench.exchange("\t", at(4, 31))
  expect bench.bottom_line() == " Seal required"
  bench.say(11, 0, "\u{1b}[K")
  expect bench.bottom_line() == ""
}

test "a warning in the view comes to the bottom line when the view leaves it" {
  var bench = Bench.new()
  bench.say(1, 10, "Wet!")
  expect bench.shows("Wet!") and bench.bottom_line() == ""
  bench.exchange("\t", at(8, 3))
  expect bench.bottom_line() == " Wet!"
}

test "a long message is shown in pieces, which keep its numbers whole if they can" {
  var bench = Bench.new()
  bench.say(11, 0, "The value is over 1 250 000 on loan {"1234567890".repeat(3)}")
  expect bench.bottom_lines(5) == [
    " The value is over→",
    "←1 250 000 on loan→",
    "←123456789012345678901234…",
    "…567890",
    " The value is over→",
  ]
}

test "a new warning goes first, and then messages take turns" {
  var bench = Bench.new()
  bench.say(9, 50, "Photo saved")
  bench.say(10, 50, "Too humid")
  bench.say(11, 50, "Synced")
  expect bench.bottom_lines(4) == [" Too humid", " Synced", " Too humid", " Photo saved"]
}

test "a busy status line can't crowd out a warning" {
  var bench = Bench.new(), times_shown = 0
  bench.say(11, 50, "Too humid")
  bench.wait(10s)
  statuses = each(["Sent 1", "Sent 2"], ["Sending", "Waiting"])
  for tick in 0..100 {
    bench.say(10, 50, statuses[tick % 2])
    if bench.bottom_line() == " Too humid" { times_shown += 1 }
  }

  expect times_shown >= 40
}

test "an ordinary message goes once it has been shown and the courier moves on" {
  var bench = Bench.new()
  bench.say(11, 50, "Photo saved")
  bench.exchange("\t", at(4, 31))
  expect bench.bottom_lines(2) == [" Photo saved", " Photo saved"]
  bench.exchange("\t", at(8, 3))
  expect bench.bottom_line() == ""
}

test "a warning that has been in view for a whole turn doesn't get another" {
  var bench = Bench.new()
  bench.say(1, 10, "Wet!")
  bench.wait(page_time)
  bench.say(1, 10, "    ")
  expect bench.bottom_line() == ""
}

test "a warning of two rows has to be in view for two turns" {
  (time, expected) = each((4849ms, " Wet! Stop"), (4850ms, ""))
  var bench = Bench.showing("Report of a crate{at(1, 0)}Seal: ", Handheld { columns: 26, rows: 6 })
  bench.say(2, 0, "Wet!{at(3, 0)}Stop")
  bench.wait(time)
  bench.say(2, 0, "\u{1b}[J")
  expect bench.bottom_line() == expected
}

test "a warning isn't in view while a stalled repaint has wiped it" {
  var bench = Bench.new()
  bench.say(1, 10, "Wet!")
  expect bench.bottom_line() == ""
  bench.print("{at(1, 10)}    ")
  for tick in 0..60 {
    bench.print(at(10, tick % 2))
    bench.wait(50ms)
  }

  bench.exchange("\r", at(2, 35))
  expect bench.bottom_line().contains("Wet!")
}

test "a warning is in reverse video for as long as it's on the form" {
  var bench = Bench.new()
  for (text, is_reversed) in [("Too humid", true), ("\u{1b}[K", false)] {
    bench.say(11, 50, text)
    expect bench.bottom_line() == " Too humid"
    expect bench.screen().rows[4][1].style.reverse == is_reversed
  }
}

test "a warning that counts down, or blinks, doesn't pile up" {
  var bench = Bench.new()
  blinks = each(false, true)
  for tick in reverse 10..60 {
    bench.say(
      11,
      50,
      if not blinks {
        "Alert: {tick} s"
      } else if tick % 2 == 0 {
        "Alert: 10 s"
      } else {
        "\u{1b}[K"
      },
    )
  }

  expect bench.bottom_lines(3) == [" Alert: 10 s", " Alert: 10 s", " Alert: 10 s"]
}

test "a warning that stays isn't held up by a run of brief ones" {
  var bench = Bench.new()
  for number in 10..40 {
    bench.press("\r")
    bench.print("{at(11, 50)}Error {number}")
    bench.wait(30ms)
  }

  bench.exchange("", "{at(11, 50)}Too humid{at(2, 35)}")
  for number in 10..40 {
    expect bench.bottom_lines(2) == [" Too humid", " Error {number}"]
  }
}

test "a new warning interrupts an error that has been corrected, which then starts again" {
  var bench = seal_form()
  seen = bench.play([
    ("\r", warn(unlisted), 1000),
    ("4", "4{warn("")}", 500),
    ("\r", warn("WARNING: crate is wet"), 20_150),
  ])

  expect seen == [
    ("", 150),
    (" ERROR: the seal number→", 1500),
    (" WARNING: crate is wet", 2500),
    (" ERROR: the seal number→", 2500),
    ("←is not on the lender's→", 2500),
    ("←list for this crate", 2500),
    (" WARNING: crate is wet", 10_000),
  ]
}

test "an interrupted error follows as soon as the new warning is dismissed" {
  var bench = seal_form()
  seen = bench.play([
    ("\r", warn(unlisted), 1000),
    ("4", "4{warn("")}", 500),
    ("\r", warn("WARNING: crate is wet"), 1000),
    (dismiss_keys, "", 17_500),
  ])

  expect seen == [
    ("", 150),
    (" ERROR: the seal number→", 1500),
    (" WARNING: crate is wet", 850),
    (" ERROR: the seal number→", 2500),
    ("←is not on the lender's→", 2500),
    ("←list for this crate", 2500),
    ("", 10_000),
  ]
}

fn three_crates() -> List<(Text, Text, Int)> {
  List.filled_by(3, index => (copy "\r", warn("ERROR no crate {4471 + index}"), 500))
}

test "warnings that have gone come oldest first, with the one on the form in between" {
  var bench = seal_form()
  expect bench.play(three_crates() + [("", "", 19_650)]) == [
    ("", 150),
    (" ERROR no crate 4471", 500),
    (" ERROR no crate 4472", 500),
    (" ERROR no crate 4473", 2500),
    (" ERROR no crate 4471", 2500),
    (" ERROR no crate 4473", 2500),
    (" ERROR no crate 4472", 2500),
    (" ERROR no crate 4473", 10_000),
  ]
}

test "a warning that goes during its turn finishes it, ahead of older ones" {
  var bench = seal_form()
  expect bench.play(three_crates() + [("\r", warn(""), 17_150)]) == [
    ("", 150),
    (" ERROR no crate 4471", 500),
    (" ERROR no crate 4472", 500),
    (" ERROR no crate 4473", 2500),
    (" ERROR no crate 4471", 2500),
    (" ERROR no crate 4472", 2500),
    ("", 10_000),
  ]
}

test "a brief warning doesn't cut short a new one that's on the form" {
  var bench = seal_form()
  seen = bench.play([
    ("\r", warn("WARNING: crate is wet", 39), 1000),
    ("\r", warn("ERROR bad seal"), 50),
    ("", warn(""), 14_100),
  ])

  expect seen == [
    ("", 150),
    (" WARNING: crate is wet", 2500),
    (" ERROR bad seal", 2500),
    (" WARNING: crate is wet", 10_000),
  ]
}

// A warning as the form and the courier know it.
data Tracked { row: Int, pieces: List<Text>, is_on_form: Bool, is_whole: Bool = false }

// Reads the bottom line, and checks it against what the form has done.
data Witness {
  warnings: List<Tracked> = [],  // Oldest first.
  seen: List<Stretch> = [],
  is_after_gone: Bool = false,  // None on the form has been shown since a gone one's turn ended.
}

fn Witness.watch(edit self, edit bench: Bench, time: Duration) {
  end = bench.now + time
  while bench.now < end {
    @check(bench.bottom_line())
    bench.watch(min(bench.relay.deadline() else end, end) - bench.now, edit @seen)
    for edit warning in @warnings {
      latest = @seen.last_items(warning.pieces.size).filter(each => each.time >= 2500ms)
      if not warning.is_whole and latest.map(each => copy each.line) == warning.pieces {
        warning.is_whole = true
        @is_after_gone = not warning.is_on_form
      }
    }
  }
}

fn Witness.check(edit self, line: Text) {
  unread = @warnings.filter(each => not each.is_whole)
  if unread.any(each => each.is_on_form) {
    expect unread.any(each => each.is_on_form and each.pieces.has(line))
  }

  showing = @warnings.first_where(each => each.pieces.has(line)) else {
    expect unread.is_empty()
    return
  }

  if showing.is_on_form {
    @is_after_gone = false
  } else if line == showing.pieces[0] and line != @seen.last()?.line {
    expect showing == unread[0]
    expect not (@is_after_gone and @warnings.any(each => each.is_on_form))
  }
}

type Deed = prints | flashes | erases
type Slot = Int where 0 <= it <= 2
type Tenths = Int where 0 <= it <= 60
data Answer { deed: Deed, slot: Slot, is_long: Bool, pause: Tenths }
type Answers = List<Answer> where it.size <= 10

test "a warning on the form never waits for a gone one, and none is lost" (answers: Answers) {
  var bench = seal_form(), witness = Witness {}
  for index, answer in answers {
    row = 37 + 2 * answer.slot
    name = Char(u8(65 + index))
    text = if answer.is_long {
      "ERROR {name} is written all over crate {name}"
    } else {
      "ERROR {name}"
    }

    bench.press("\r")
    if answer.deed is :flashes {
      bench.print(warn(text, row))
      witness.watch(edit bench, 50ms)
    }

    bench.print(warn(if answer.deed is :prints { text } else { "" }, row))
    witness.watch(edit bench, 150ms)

    // The picture has now been brought up to date.
    for edit warning in witness.warnings {
      if warning.row == row { warning.is_on_form = false }
    }

    if answer.deed is not :erases {
      pieces = bench.relay.viewer.handheld.wrap(text).lines().map(line => copy line)
      witness.warnings.push(Tracked { row, pieces, is_on_form: answer.deed is :prints })
    }

    witness.watch(edit bench, 100ms * answer.pause)
  }

  witness.watch(edit bench, 10s * (answers.size + 1))
  expect witness.warnings.all(warning => warning.is_whole)
}

test "a warning that's erased while the courier types quickly doesn't hold the line" {
  var bench = seal_form()
  bench.exchange("\r", warn("WARNING: crate is wet", 39))
  bench.exchange("\r", warn("ERROR bad seal"))
  seen = bench.play([("1", "1{warn("")}", 100), ("2", "2", 100), ("3", "3", 100)])
  expect seen == [(" ERROR bad seal", 8), (" WARNING: crate is wet", 292)]
}

test "a turn between two warnings that have gone is a whole one" {
  var bench = seal_form()
  _ = bench.play(three_crates() + [("", "", 5000)])
  bench.exchange("\r", warn(each("ERROR no crate 4473", "")))
  seen = bench.play([("\r", warn("ERROR bad seal", 39), 50), ("", warn("", 39), 4450)])
  expect seen == [(" ERROR no crate 4473", 2000), (" ERROR no crate 4472", 2500)]
}

test "dismissing a warning ends its turn, whether or not it has gone" {
  var bench = seal_form()
  bench.exchange("\r", warn("Too wet", 37) + warn("Too hot", 39))
  bench.wait(5s)
  _ = bench.play(three_crates() + [("\r", warn(""), 500)])
  for expected in ["ERROR no crate 4473", "Too wet", "ERROR no crate 4471", "Too hot"] {
    expect bench.bottom_line() == " {expected}"
    bench.press(dismiss_keys)
  }

  expect bench.bottom_lines(2) == [" ERROR no crate 4472", ""]
}

test "a row whose warning keeps changing doesn't keep another from being shown whole" {
  var bench = seal_form()
  _ = bench.play(three_crates() + three_crates())
  bench.exchange("\r", warn(unlisted, 39))
  seen = bench.play(List.filled_by(15, index => (copy "\r", warn("ERROR lid {index}"), 500)))
  expect seen == [
    (" ERROR: the seal number→", 2500),
    ("←is not on the lender's→", 2500),
    ("←list for this crate", 2500),
  ]
}

// The form checks each key, and erases its warning with the last.
fn typing_a_seal() -> List<(Text, Text, Int)> {
  List.filled_by(8, index => {
    key = "44710093"[index..index + 1]
    (copy key, key + warn(if index < 7 { "Seal too short: {index + 1} of 8" } else { "" }), 300)
  })
}

fn first_six_counts() -> List<(Text, Int)> {
  [("", 8)] + List.filled_by(6, index => (" Seal too short: {index + 1} of 8", 300))
}

test "a warning whose numbers have been typed over never comes back" {
  var bench = seal_form()
  seen = bench.play(typing_a_seal() + [("", "", 21_908)])
  expect seen == first_six_counts() + [(" Seal too short: 7 of 8", 2500), ("", 20_000)]
}

test "only the last of a warning's values follows a new warning" {
  var bench = seal_form()
  seen = bench.play(typing_a_seal() + [("\r", warn("WARNING: do not sign"), 25_150)])
  rest: List<(Text, Int)> = [
    (" Seal too short: 7 of 8", 742),
    (" WARNING: do not sign", 2500),
    (" Seal too short: 7 of 8", 2500),
    (" WARNING: do not sign", 20_000),
  ]

  expect seen == first_six_counts() + rest
}

fn humidity(percent: Int) -> Text {
  warn("WARNING: humidity {percent}% is over the lender's limit of 55%")
}

test "a warning that was erased loses its turn to one with the corrected value" {
  var bench = seal_form()
  rub_out = "\u{8} \u{8}"
  _ = bench.play([
    ("8", "8", 300),
    ("8", "8{humidity(88)}", 300),
    (backspace, rub_out + warn(""), 300),
    (backspace, rub_out, 300),
    ("7", "7", 300),
    ("1", "1{humidity(71)}", 8),
  ])

  pieces: List<Text> = [" WARNING: humidity 71% is→", "←over the lender's limit→", "←of 55%"]
  expect bench.bottom_lines(9) == pieces + pieces + pieces
}

// The keys that pan don't reach the form, so they don't count.
table Press     | keys: Str                    | is_typing: Bool {
  digit         | "4"                          | true
  capital       | "É"                          | true
  space         | " "                          | true
  backspace     | backspace                    | true
  ctrl_h        | ctrl_h                       | true
  paste         | "\u{1b}[200~4 b\u{1b}[201~"  | true
  after_panning | "\u{7}\u{1b}[C\r4"           | true
  enter         | "\r"                         | false
  tab           | "\t"                         | false
  arrow         | left                         | false
  delete        | delete                       | false
  alt_letter    | "\u{1b}x"                    | false
  scan          | "44\r4"                      | false
  pasted_lines  | "\u{1b}[200~4\r4\u{1b}[201~" | false
}

table Wording | text: Str {
  under       | "Error: RH < #%"
  over        | "Error: RH > #%"
  excess      | "# kg too many"
}

type Reply = says(Wording) | erases | nothing
type Gap = Int where 20 <= it <= 400
data Keying { press: Press, reply: Reply, is_on_last_row: Bool, gap: Gap }
type Keyings = List<Keying> where it.size <= 10

// Whether the warning that the first of them brought should lose its turn.
fn is_typed_over(keyings: [Keying]) -> Bool {
  for later in keyings[1..] {
    if not later.press.is_typing { return false }
    if (later.reply, later.is_on_last_row) == (keyings[0].reply, keyings[0].is_on_last_row) {
      return true
    }
  }

  false
}

test "a warning loses its turn if typing replaces its numbers, and only then" (keyings: Keyings) {
  var bench = seal_form(), seen = List<Stretch>(), texts = Map<Size, Text>()
  for index, keying in keyings {
    row = if keying.is_on_last_row { 42 } else { 40 }
    bench.press(keying.press.keys)
    match keying.reply {
      :says(wording) => {
        text = wording.text.replace("#", values[index])
        bench.print(warn(text, row))
        texts[index] = " {text}"
      }
      :erases => bench.print(warn("", row))
      :nothing => {}
    }

    bench.watch(Duration.from_ms(keying.gap), edit seen)
  }

  bench.watch(150ms, edit seen)
  last = seen.size - 1
  bench.watch(60s, edit seen)
  for index, text in texts {
    if is_typed_over(keyings[index..]) {
      expect not seen[last..].any(each => each.line == text)
    } else {
      expect seen.any(each => each.line == text and each.time >= 2500ms)
    }
  }
}

test "after Enter, a warning keeps its turn even if the next only adds a digit" {
  var bench = seal_form()
  bench.exchange("\r", warn("ERROR no crate 447"))
  bench.exchange("\r", warn("ERROR no crate 4471"))
  expect bench.bottom_lines(2) == [" ERROR no crate 4471", " ERROR no crate 447"]
}

test "an Enter that comes just as a warning appears keeps its turn for it" {
  var bench = seal_form()
  bench.press("\r")
  for crate in 4471..4474 {
    bench.print(warn("ERROR no crate {crate}"))
    bench.wait(2ms)
    bench.press("\r")
    bench.wait(50ms)
  }

  bench.exchange("", warn(""))
  expect bench.bottom_lines(4)
    == List.filled_by(3, index => " ERROR no crate {4471 + index}") + [""]
}

test "a value that comes back replaces the one in between, however quickly" {
  var bench = seal_form()
  bench.exchange("4", warn("Seal too short: 1 of 8"))
  key = each(backspace, "\r")
  _ = bench.play([
    ("4", warn("Seal too short: 2 of 8"), 30),
    (key, warn("Seal too short: 1 of 8"), 30),
  ])
  bench.exchange(backspace, warn(""))
  second = if key == "\r" { " Seal too short: 2 of 8" } else { "" }
  expect bench.bottom_lines(3) == [" Seal too short: 1 of 8", second, ""]
}

test "a counter never goes back to an old value" {
  var bench = seal_form()
  for seconds in reverse 50..60 {
    bench.exchange(
      if seconds == 55 { each("", "4", "\t") } else { "" },
      warn("Logout in {seconds} s!"),
    )
    expect bench.bottom_line() == " Logout in {seconds} s!"
    bench.wait(850ms)
    expect bench.bottom_line() == " Logout in {seconds} s!"
  }
}

test "a red warning keeps its turn if its words come back as an ordinary message" {
  var bench = seal_form()
  seen = bench.play([
    ("\r", warn("\u{1b}[31mSeal open\u{1b}[m"), 300),
    ("\r", warn(""), 300),
    ("\r", warn("Seal open"), 300),
    ("\r", warn(""), 2750),
  ])

  expect seen == [("", 150), (" Seal open", 2500), ("", 1000)]
}

test "a handheld that widens just as a piece ends still shows every word" {
  var bench = seal_form()
  bench.exchange("\r", warn(unlisted))
  bench.exchange("\r", warn(""))
  bench.wait(2349ms)
  bench.relay.resize(Handheld { columns: 50, rows: 4 })
  expect bench.play([("", "", 6000)]) == [
    (" ERROR: the seal number is not on the lender's→", 2500),
    ("←list for this crate", 2500),
    ("", 1000),
  ]
}

test "a word that a counter makes room for, just as a piece ends, is still shown" {
  var bench = seal_form()
  for seconds in [1001, 1000] {
    bench.exchange("", warn("Warning in {seconds} s, do not open"))
  }

  bench.wait(2349ms)
  expect bench.bottom_line() == " Warning in 1000 s, do→"
  bench.exchange("", warn("Warning in 999 s, do not open"))
  expect bench.play([("", "", 5000)]) == [(" Warning in 999 s, do not→", 2500), ("←open", 2500)]
}

test "a warning waits while the handheld has no bottom line" {
  var bench = seal_form()
  bench.relay.resize(Handheld { columns: 26, rows: 1 })
  _ = bench.play([("\r", warn("Too wet"), 500), ("\r", warn(""), 10_000), (dismiss_keys, "", 100)])
  bench.relay.resize(Handheld { columns: 26, rows: 4 })
  expect bench.play([("", "", 3000)]) == [(" Too wet", 2500), ("", 500)]
}

test "a warning with the same digits in another number is a new one" {
  (first, second) = each(("1.5", "15"), ("4", "-4"), ("12.5", "1.25"), ("1 x 23", "12 x 3"))
  var bench = seal_form()
  _ = bench.play([("\r", warn("Too low: {first}"), 3000), ("\r", warn("Too low: {second}"), 50)])
  bench.exchange("", warn(""))
  expect bench.bottom_lines(2) == [" Too low: {second}", ""]
}

test "a warning with a spinner or a clock stays the same one" {
  endings = each(
    ["|", "/", "-"],
    [".", "..", "..."],
    [" 9:41", " 9:42", " 9:43"],
    [" ⠋", " ⠙", " ⠹"],
    [" (9:59am)", " (10:00am)", " (10:01am)"],
    [" at:09:41:07.5.", " at:09:41:07.6.", " at:09:41:07.7."],
  )
  var bench = seal_form()
  for tick in 0..20 { bench.exchange("\r", warn("Error 5{endings[tick % 3]}")) }
  bench.exchange("", warn(""))
  expect bench.bottom_line() == ""
}

test "whenever the form ends, each warning has been shown whole or is printed once" (
  answers: Answers,
  is_cleared: Bool,
) {
  var bench = seal_form(), seen = List<Stretch>(), lines = List<Text>(), left_up = Map<Int, Text>()
  for index, answer in answers {
    text = if answer.deed is :erases { "" } else { "ERROR seal {index}" }
    row = 37 + 2 * answer.slot
    if answer.deed is not :erases { lines.push(" {text}") }
    left_up[row] = if answer.deed is :prints and not is_cleared { " {text}" } else { "" }

    bench.press("\r")
    bench.print(warn(text, row))
    bench.watch(20ms, edit seen)
    if answer.deed is :flashes { bench.print(warn("", row)) }
    bench.watch(100ms * answer.pause, edit seen)
  }

  if is_cleared { bench.print("\u{1b}[2J") }
  printed = bench.relay.last_words()
  for line in lines {
    was_shown = seen.any(each => each.line == line and each.time >= 2500ms)
    times = if was_shown and not left_up.values().has(line) { 0 } else { 1 }
    expect printed.lines().count(each => each == line) == times
  }
}

fn expect_both_turns(first: Str, second: Str) {
  var bench = seal_form()
  seen = bench.play([("\r", warn(first), 2650), ("\r", warn(second), 500), ("\r", warn(""), 3150)])
  expect seen == [("", 150), (" {first}", 2650), (" {second}", 2500), ("", 1000)]
}

test "another symbol or loan number isn't taken for a spinner or a clock" {
  (first, second) = each(("RH < 5", "RH > 5"), ("loan 2027:0012", "loan 2027:0013"))
  expect_both_turns("Error: {first}", "Error: {second}")
}

const details: List<Text> = [
  "< 5",
  "> 5",
  "= 5",
  "≤ 5",
  "≥ 5",
  "5",
  "−5",
  "±5",
  "€5",
  "$5",
  "5%",
  "5°",
  "5'",
  "5\"",
  "(5)",
  "✓",
  "✗",
  "e\u{301}",
  "e\u{300}",
  "1:100",
  "1:200",
  "12:75",
  "12:76",
  "127:15",
  "127:16",
  "9:41#1",
  "9:41#2",
]

test "any detail that a courier could act on makes a warning a new one" (first: u8, second: u8) {
  (was, now) = (details[first % details.size], details[second % details.size])
  if was != now { expect_both_turns("Error: {was} here", "Error: {now} here") }
}

test "a message doesn't vanish when its clock ticks" {
  var bench = seal_form()
  for time in ["4:59", "4:58"] {
    bench.exchange("", warn("The van leaves in {time}"))
    expect bench.bottom_line() == " The van leaves in {time}"
  }
}

test "no part of a message is lost when a clock in it ticks, and one that's dismissed stays so" {
  (layout, expected) = each(
    ("Go by #", "Go by #"),
    ("Van:  go by #", "Van:  go by #"),
    ("Go by #  now", "Go by #  now"),
    ("Late!  Go by #", "Late!  Go by #"),
    ("Late!/Go by #", "Late! Go by #"),
    ("Late!/Go by #/now", "Late! Go by # now"),
    ("Late! Go by/#", "Late! Go by #"),
  )

  var bench = seal_form()
  for seconds in 50..56 {
    if seconds == 53 { bench.press(dismiss_keys) }
    time = "9:41:{seconds}"
    bench.say(0, 0, block(36, 50, layout.replace("#", time).split('/').map(row => copy row)))
    expect bench.bottom_line() == if seconds < 53 { " {expected.replace("#", time)}" } else { "" }
  }
}

test "a clock by itself leaves the bottom line when it ticks" {
  var bench = seal_form()
  for time in ["9:41", "9:42"] { bench.exchange("", warn(time)) }
  expect bench.bottom_line() == ""
}

test "a counter that gets shorter doesn't take words off a later piece" {
  var bench = seal_form()
  for seconds in ["1,001", "1,000"] {
    bench.exchange("", warn("Warning: for {seconds} s, do not open"))
  }

  bench.wait(2349ms)
  bench.exchange("", warn("Warning: for 999 s, do not open"))
  bench.wait(1ms)
  expect bench.bottom_line() == "←not open"
  bench.exchange("", warn("Warning: for 9 s, do not open"))
  expect bench.bottom_line() == "←not open"
}

type Reading = Int where 0 <= it < 10
type Readings = List<(Reading, Reading)> where it.size <= 12

test "no word of a warning is cut or skipped, however its counters grow and shrink" (
  readings: Readings,
) {
  (start, middle, end) = ("Warning:", "g at the lid so do not lift it until", "s have gone by")
  words = "{start} {middle} {end}".words().map(word => copy word)
  var bench = seal_form(), reached = 0
  for value in ["2", "100,000"] {
    bench.exchange("", warn("{start} {value} {middle} {value} {end}"))
  }

  steps = readings.map(
    ((first, second)) => (
      copy "",
      warn("{start} {values[first]} {middle} {values[second]} {end}"),
      1175,
    )
  )
  for (line, _) in bench.play(steps + [("", warn(""), 20_000)]) {
    text = line.replace("←", "").replace("→", "")
    for word in text.words().filter(each => not each.bytes.any(byte => byte.is_digit())) {
      expect words.first_items(reached + 1).has(word)
      if words.get(reached) == word { reached += 1 }
    }
  }

  expect reached == words.size
}

test "an accent alone makes a new warning" {
  expect_both_turns("Error: e\u{301}", "Error: e\u{300}")
}
