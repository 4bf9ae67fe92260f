import ./bench { Bench, pan_key }
import ./helpers { at }

const down = "\u{1b}[B"
const end = "\u{1b}[F"

test "panning shows the rest of the form, and sends it nothing" {
  var bench = Bench.new()
  bench.press("{pan_key}{down}{end}")
  expect bench.shows("[1,250,000]") and bench.has_label("PAN")
  expect bench.relay.picture().cursor is none

  bench.press(each(pan_key, "\r", "\u{1b}"))
  bench.wait(100ms)
  expect bench.shows("Crate   [4471  ]") and bench.relay.picture().cursor is not none
  expect bench.sent == []
}

test "the form can't take the view back, and its warnings still arrive" {
  var bench = Bench.new()
  bench.press("{pan_key}{end}")
  panned = bench.view()
  bench.print("{at(11, 0)}Too humid{at(8, 3)}")
  bench.wait(2s)
  expect bench.view() == panned and bench.bottom_line() == " Too humid"
}

test "typing returns to the insertion point, and isn't lost" {
  var bench = Bench.new()
  bench.press("{pan_key}{end}7{down}")
  expect bench.relay.picture().cursor is not none
  expect bench.sent == "7{down}".bytes
}

test "a message can be dismissed" {
  var bench = Bench.new()
  bench.say(11, 0, "Too humid")
  bench.press("{pan_key}{each("\u{7f}", "\u{8}")}\r")
  bench.exchange("1", "1")
  expect bench.bottom_line() == "" and bench.sent == "1".bytes
}
