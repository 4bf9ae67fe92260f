// Which messages are on the bottom line, and how they take turns.
import ./bench { Bench, seal_form }
import ./helpers { at, unlisted, warn }
import ./keyboard { dismiss_keys }
import ./picture { Handheld }

test "a warning outside the view is on the bottom line until the form erases it" {
  var bench = Bench.new()
  before = bench.view()
  bench.say(11, 50, "Seal required")
  expect bench.view() == before
  expect bench.bottom_lines(2) == [" Seal required", " Seal required"]
  bench.exchange("\t", at(4, 31))
  expect bench.bottom_line() == " Seal required"
  bench.say(11, 0, "\u{1b}[K")
  expect bench.bottom_line() == ""
}

test "a warning in the view comes to the bottom line when the view leaves it" {
  var bench = Bench.new()
  bench.say(1, 10, "Wet!")
  expect bench.shows("Wet!") and bench.bottom_line() == ""
  bench.exchange("\t", at(8, 3))
  expect bench.bottom_line() == " Wet!"
}

test "an ordinary message goes once it has been shown and the courier moves on" {
  var bench = Bench.new()
  bench.say(11, 50, "Photo saved")
  bench.exchange("\t", at(4, 31))
  expect bench.bottom_lines(2) == [" Photo saved", " Photo saved"]
  bench.exchange("\t", at(8, 3))
  expect bench.bottom_line() == ""
}

test "a new warning goes first, and then messages take turns" {
  var bench = Bench.new()
  bench.say(9, 50, "Photo saved")
  bench.say(10, 50, "Too humid")
  bench.say(11, 50, "Synced")
  expect bench.bottom_lines(4) == [" Too humid", " Synced", " Too humid", " Photo saved"]
}

test "a busy status line can't crowd out a warning" {
  var bench = Bench.new(), times_shown = 0
  bench.say(11, 50, "Too humid")
  bench.wait(10s)
  statuses = each(["Sent 1", "Sent 2"], ["Sending", "Waiting"])
  for tick in 0..100 {
    bench.say(10, 50, statuses[tick % 2])
    if bench.bottom_line() == " Too humid" { times_shown += 1 }
  }

  expect times_shown >= 40
}

test "a warning is in reverse video for as long as it's on the form" {
  var bench = Bench.new()
  for (text, is_reversed) in [("Too humid", true), ("\u{1b}[K", false)] {
    bench.say(11, 50, text)
    expect bench.bottom_line() == " Too humid"
    expect bench.screen().rows[4][1].style.reverse == is_reversed
  }
}

test "a long message is shown in pieces, which keep its numbers whole if they can" {
  var bench = Bench.new()
  bench.say(11, 0, "The value is over 1 250 000 on loan {"1234567890".repeat(3)}")
  expect bench.bottom_lines(5) == [
    " The value is over→",
    "←1 250 000 on loan→",
    "←123456789012345678901234…",
    "…567890",
    " The value is over→",
  ]
}

test "a handheld that widens just as a piece ends still shows every word" {
  var bench = seal_form()
  bench.exchange("\r", warn(unlisted))
  bench.exchange("\r", warn(""))
  bench.wait(2349ms)
  bench.relay.resize(Handheld { columns: 50, rows: 4 })
  expect bench.play([("", "", 6000)]) == [
    (" ERROR: the seal number is not on the lender's→", 2500),
    ("←list for this crate", 2500),
    ("", 1000),
  ]
}

test "a warning waits while the handheld has no bottom line" {
  var bench = seal_form()
  bench.relay.resize(Handheld { columns: 26, rows: 1 })
  _ = bench.play([("\r", warn("Too wet"), 500), ("\r", warn(""), 10_000), (dismiss_keys, "", 100)])
  bench.relay.resize(Handheld { columns: 26, rows: 4 })
  expect bench.play([("", "", 3000)]) == [(" Too wet", 2500), ("", 500)]
}

test "a warning that has been in view for a whole turn doesn't get another" {
  var bench = Bench.new()
  bench.say(1, 10, "Wet!")
  bench.wait(page_time)
  bench.say(1, 10, "    ")
  expect bench.bottom_line() == ""
}

test "a warning of two rows has to be in view for two turns" {
  (time, expected) = each((4849ms, " Wet! Stop"), (4850ms, ""))
  var bench = Bench.showing("Report of a crate{at(1, 0)}Seal: ", Handheld { columns: 26, rows: 6 })
  bench.say(2, 0, "Wet!{at(3, 0)}Stop")
  bench.wait(time)
  bench.say(2, 0, "\u{1b}[J")
  expect bench.bottom_line() == expected
}

test "a warning isn't in view while a stalled repaint has wiped it" {
  var bench = Bench.new()
  bench.say(1, 10, "Wet!")
  expect bench.bottom_line() == ""
  bench.print("{at(1, 10)}    ")
  for tick in 0..60 {
    bench.print(at(10, tick % 2))
    bench.wait(50ms)
  }

  bench.exchange("\r", at(2, 35))
  expect bench.bottom_line().contains("Wet!")
}
