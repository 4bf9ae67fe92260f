// The turns of warnings that have gone from the form.
import ./bench { Bench, Stretch, seal_form }
import ./helpers { at, unlisted, warn }
import ./keyboard { dismiss_keys }

test "a new warning interrupts an error that has been corrected, which then starts again" {
  var bench = seal_form()
  seen = bench.play([
    ("\r", warn(unlisted), 1000),
    ("4", "4{warn("")}", 500),
    ("\r", warn("WARNING: crate is wet"), 20_150),
  ])

  expect seen == [
    ("", 150),
    (" ERROR: the seal number→", 1500),
    (" WARNING: crate is wet", 2500),
    (" ERROR: the seal number→", 2500),
    ("←is not on the lender's→", 2500),
    ("←list for this crate", 2500),
    (" WARNING: crate is wet", 10_000),
  ]
}

test "an interrupted error follows as soon as the new warning is dismissed" {
  var bench = seal_form()
  seen = bench.play([
    ("\r", warn(unlisted), 1000),
    ("4", "4{warn("")}", 500),
    ("\r", warn("WARNING: crate is wet"), 1000),
    (dismiss_keys, "", 17_500),
  ])

  expect seen == [
    ("", 150),
    (" ERROR: the seal number→", 1500),
    (" WARNING: crate is wet", 850),
    (" ERROR: the seal number→", 2500),
    ("←is not on the lender's→", 2500),
    ("←list for this crate", 2500),
    ("", 10_000),
  ]
}

fn three_crates() -> List<(Text, Text, Int)> {
  List.filled_by(3, index => (copy "\r", warn("ERROR no crate {4471 + index}"), 500))
}

test "warnings that have gone come oldest first, with the one on the form in between" {
  var bench = seal_form()
  expect bench.play(three_crates() + [("", "", 19_650)]) == [
    ("", 150),
    (" ERROR no crate 4471", 500),
    (" ERROR no crate 4472", 500),
    (" ERROR no crate 4473", 2500),
    (" ERROR no crate 4471", 2500),
    (" ERROR no crate 4473", 2500),
    (" ERROR no crate 4472", 2500),
    (" ERROR no crate 4473", 10_000),
  ]
}

test "a warning that goes during its turn finishes it, ahead of older ones" {
  var bench = seal_form()
  expect bench.play(three_crates() + [("\r", warn(""), 17_150)]) == [
    ("", 150),
    (" ERROR no crate 4471", 500),
    (" ERROR no crate 4472", 500),
    (" ERROR no crate 4473", 2500),
    (" ERROR no crate 4471", 2500),
    (" ERROR no crate 4472", 2500),
    ("", 10_000),
  ]
}

test "a brief warning doesn't cut short a new one that's on the form" {
  var bench = seal_form()
  seen = bench.play([
    ("\r", warn("WARNING: crate is wet", 39), 1000),
    ("\r", warn("ERROR bad seal"), 50),
    ("", warn(""), 14_100),
  ])

  expect seen == [
    ("", 150),
    (" WARNING: crate is wet", 2500),
    (" ERROR bad seal", 2500),
    (" WARNING: crate is wet", 10_000),
  ]
}

test "a warning that stays isn't held up by a run of brief ones" {
  var bench = Bench.new()
  for number in 10..40 {
    bench.press("\r")
    bench.print("{at(11, 50)}Error {number}")
    bench.wait(30ms)
  }

  bench.exchange("", "{at(11, 50)}Too humid{at(2, 35)}")
  for number in 10..40 {
    expect bench.bottom_lines(2) == [" Too humid", " Error {number}"]
  }
}

test "a red warning keeps its turn if its words come back as an ordinary message" {
  var bench = seal_form()
  seen = bench.play([
    ("\r", warn("\u{1b}[31mSeal open\u{1b}[m"), 300),
    ("\r", warn(""), 300),
    ("\r", warn("Seal open"), 300),
    ("\r", warn(""), 2750),
  ])

  expect seen == [("", 150), (" Seal open", 2500), ("", 1000)]
}

test "a warning that's erased while the courier types quickly doesn't hold the line" {
  var bench = seal_form()
  bench.exchange("\r", warn("WARNING: crate is wet", 39))
  bench.exchange("\r", warn("ERROR bad seal"))
  seen = bench.play([("1", "1{warn("")}", 100), ("2", "2", 100), ("3", "3", 100)])
  expect seen == [(" ERROR bad seal", 8), (" WARNING: crate is wet", 292)]
}

test "a turn between two warnings that have gone is a whole one" {
  var bench = seal_form()
  _ = bench.play(three_crates() + [("", "", 5000)])
  bench.exchange("\r", warn(each("ERROR no crate 4473", "")))
  seen = bench.play([("\r", warn("ERROR bad seal", 39), 50), ("", warn("", 39), 4450)])
  expect seen == [(" ERROR no crate 4473", 2000), (" ERROR no crate 4472", 2500)]
}

test "dismissing a warning ends its turn, whether or not it has gone" {
  var bench = seal_form()
  bench.exchange("\r", warn("Too wet", 37) + warn("Too hot", 39))
  bench.wait(5s)
  _ = bench.play(three_crates() + [("\r", warn(""), 500)])
  for expected in ["ERROR no crate 4473", "Too wet", "ERROR no crate 4471", "Too hot"] {
    expect bench.bottom_line() == " {expected}"
    bench.press(dismiss_keys)
  }

  expect bench.bottom_lines(2) == [" ERROR no crate 4472", ""]
}

test "a row whose warning keeps changing doesn't keep another from being shown whole" {
  var bench = seal_form()
  _ = bench.play(three_crates() + three_crates())
  bench.exchange("\r", warn(unlisted, 39))
  seen = bench.play(List.filled_by(15, index => (copy "\r", warn("ERROR lid {index}"), 500)))
  expect seen == [
    (" ERROR: the seal number→", 2500),
    ("←is not on the lender's→", 2500),
    ("←list for this crate", 2500),
  ]
}

// A warning as the form and the courier know it.
data Tracked { row: Int, pieces: List<Text>, is_on_form: Bool, is_whole: Bool = false }

// Reads the bottom line, and checks it against what the form has done.
data Witness {
  warnings: List<Tracked> = [],  // Oldest first.
  seen: List<Stretch> = [],
  is_after_gone: Bool = false,  // None on the form has been shown since a gone one's turn ended.
}

fn Witness.watch(edit self, edit bench: Bench, time: Duration) {
  end = bench.now + time
  while bench.now < end {
    @check(bench.bottom_line())
    bench.watch(min(bench.relay.deadline() else end, end) - bench.now, edit @seen)
    for edit warning in @warnings {
      latest = @seen.last_items(warning.pieces.size).filter(each => each.time >= 2500ms)
      if not warning.is_whole and latest.map(each => copy each.line) == warning.pieces {
        warning.is_whole = true
        @is_after_gone = not warning.is_on_form
      }
    }
  }
}

fn Witness.check(edit self, line: Text) {
  unread = @warnings.filter(each => not each.is_whole)
  if unread.any(each => each.is_on_form) {
    expect unread.any(each => each.is_on_form and each.pieces.has(line))
  }

  showing = @warnings.first_where(each => each.pieces.has(line)) else {
    expect unread.is_empty()
    return
  }

  if showing.is_on_form {
    @is_after_gone = false
  } else if line == showing.pieces[0] and line != @seen.last()?.line {
    expect showing == unread[0]
    expect not (@is_after_gone and @warnings.any(each => each.is_on_form))
  }
}

type Deed = prints | flashes | erases
type Slot = Int where 0 <= it <= 2
type Tenths = Int where 0 <= it <= 60
data Answer { deed: Deed, slot: Slot, is_long: Bool, pause: Tenths }
type Answers = List<Answer> where it.size <= 10

test "a warning on the form never waits for a gone one, and none is lost" (answers: Answers) {
  var bench = seal_form(), witness = Witness {}
  for index, answer in answers {
    row = 37 + 2 * answer.slot
    name = Char(u8(65 + index))
    text = if answer.is_long {
      "ERROR {name} is written all over crate {name}"
    } else {
      "ERROR {name}"
    }

    bench.press("\r")
    if answer.deed is :flashes {
      bench.print(warn(text, row))
      witness.watch(edit bench, 50ms)
    }

    bench.print(warn(if answer.deed is :prints { text } else { "" }, row))
    witness.watch(edit bench, 150ms)

    // The picture has now been brought up to date.
    for edit warning in witness.warnings {
      if warning.row == row { warning.is_on_form = false }
    }

    if answer.deed is not :erases {
      pieces = bench.relay.viewer.handheld.wrap(text).lines().map(line => copy line)
      witness.warnings.push(Tracked { row, pieces, is_on_form: answer.deed is :prints })
    }

    witness.watch(edit bench, 100ms * answer.pause)
  }

  witness.watch(edit bench, 10s * (answers.size + 1))
  expect witness.warnings.all(warning => warning.is_whole)
}

test "whenever the form ends, each warning has been shown whole or is printed once" (
  answers: Answers,
  is_cleared: Bool,
) {
  var bench = seal_form(), seen = List<Stretch>(), lines = List<Text>(), left_up = Map<Int, Text>()
  for index, answer in answers {
    text = if answer.deed is :erases { "" } else { "ERROR seal {index}" }
    row = 37 + 2 * answer.slot
    if answer.deed is not :erases { lines.push(" {text}") }
    left_up[row] = if answer.deed is :prints and not is_cleared { " {text}" } else { "" }

    bench.press("\r")
    bench.print(warn(text, row))
    bench.watch(20ms, edit seen)
    if answer.deed is :flashes { bench.print(warn("", row)) }
    bench.watch(100ms * answer.pause, edit seen)
  }

  if is_cleared { bench.print("\u{1b}[2J") }
  printed = bench.relay.last_words()
  for line in lines {
    was_shown = seen.any(each => each.line == line and each.time >= 2500ms)
    times = if was_shown and not left_up.values().has(line) { 0 } else { 1 }
    expect printed.lines().count(each => each == line) == times
  }
}
