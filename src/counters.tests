// A warning that counts, spins or ticks, and what makes it another warning.
import ./bench { Bench, seal_form }
import ./helpers { at, block, values, warn }
import ./keyboard { dismiss_keys }

test "a warning that counts down, or blinks, doesn't pile up" {
  var bench = Bench.new()
  blinks = each(false, true)
  for tick in reverse 10..60 {
    bench.say(
      11,
      50,
      if not blinks {
        "Alert: {tick} s"
      } else if tick % 2 == 0 {
        "Alert: 10 s"
      } else {
        "\u{1b}[K"
      },
    )
  }

  expect bench.bottom_lines(3) == [" Alert: 10 s", " Alert: 10 s", " Alert: 10 s"]
}

test "a counter never goes back to an old value" {
  var bench = seal_form()
  for seconds in reverse 50..60 {
    bench.exchange(
      if seconds == 55 { each("", "4", "\t") } else { "" },
      warn("Logout in {seconds} s!"),
    )
    expect bench.bottom_line() == " Logout in {seconds} s!"
    bench.wait(850ms)
    expect bench.bottom_line() == " Logout in {seconds} s!"
  }
}

test "a warning with a spinner or a clock stays the same one" {
  endings = each(
    ["|", "/", "-"],
    [".", "..", "..."],
    [" 9:41", " 9:42", " 9:43"],
    [" ⠋", " ⠙", " ⠹"],
    [" (9:59am)", " (10:00am)", " (10:01am)"],
    [" at:09:41:07.5.", " at:09:41:07.6.", " at:09:41:07.7."],
  )
  var bench = seal_form()
  for tick in 0..20 { bench.exchange("\r", warn("Error 5{endings[tick % 3]}")) }
  bench.exchange("", warn(""))
  expect bench.bottom_line() == ""
}

test "a warning with the same digits in another number is a new one" {
  (first, second) = each(("1.5", "15"), ("4", "-4"), ("12.5", "1.25"), ("1 x 23", "12 x 3"))
  var bench = seal_form()
  _ = bench.play([("\r", warn("Too low: {first}"), 3000), ("\r", warn("Too low: {second}"), 50)])
  bench.exchange("", warn(""))
  expect bench.bottom_lines(2) == [" Too low: {second}", ""]
}

fn expect_both_turns(first: Str, second: Str) {
  var bench = seal_form()
  seen = bench.play([("\r", warn(first), 2650), ("\r", warn(second), 500), ("\r", warn(""), 3150)])
  expect seen == [("", 150), (" {first}", 2650), (" {second}", 2500), ("", 1000)]
}

test "another symbol or loan number isn't taken for a spinner or a clock" {
  (first, second) = each(("RH < 5", "RH > 5"), ("loan 2027:0012", "loan 2027:0013"))
  expect_both_turns("Error: {first}", "Error: {second}")
}

const details: List<Text> = [
  "< 5",
  "> 5",
  "= 5",
  "≤ 5",
  "≥ 5",
  "5",
  "−5",
  "±5",
  "€5",
  "$5",
  "5%",
  "5°",
  "5'",
  "5\"",
  "(5)",
  "✓",
  "✗",
  "e\u{301}",
  "e\u{300}",
  "1:100",
  "1:200",
  "12:75",
  "12:76",
  "127:15",
  "127:16",
  "9:41#1",
  "9:41#2",
]

test "any detail that a courier could act on makes a warning a new one" (first: u8, second: u8) {
  (was, now) = (details[first % details.size], details[second % details.size])
  if was != now { expect_both_turns("Error: {was} here", "Error: {now} here") }
}

test "an accent alone makes a new warning" {
  expect_both_turns("Error: e\u{301}", "Error: e\u{300}")
}

test "a message doesn't vanish when its clock ticks" {
  var bench = seal_form()
  for time in ["4:59", "4:58"] {
    bench.exchange("", warn("The van leaves in {time}"))
    expect bench.bottom_line() == " The van leaves in {time}"
  }
}

test "no part of a message is lost when a clock in it ticks, and one that's dismissed stays so" {
  (layout, expected) = each(
    ("Go by #", "Go by #"),
    ("Van:  go by #", "Van:  go by #"),
    ("Go by #  now", "Go by #  now"),
    ("Late!  Go by #", "Late!  Go by #"),
    ("Late!/Go by #", "Late! Go by #"),
    ("Late!/Go by #/now", "Late! Go by # now"),
    ("Late! Go by/#", "Late! Go by #"),
  )

  var bench = seal_form()
  for seconds in 50..56 {
    if seconds == 53 { bench.press(dismiss_keys) }
    time = "9:41:{seconds}"
    bench.say(0, 0, block(36, 50, layout.replace("#", time).split('/').map(row => copy row)))
    expect bench.bottom_line() == if seconds < 53 { " {expected.replace("#", time)}" } else { "" }
  }
}

test "a clock by itself leaves the bottom line when it ticks" {
  var bench = seal_form()
  for time in ["9:41", "9:42"] { bench.exchange("", warn(time)) }
  expect bench.bottom_line() == ""
}

test "a word that a counter makes room for, just as a piece ends, is still shown" {
  var bench = seal_form()
  for seconds in [1001, 1000] {
    bench.exchange("", warn("Warning in {seconds} s, do not open"))
  }

  bench.wait(2349ms)
  expect bench.bottom_line() == " Warning in 1000 s, do→"
  bench.exchange("", warn("Warning in 999 s, do not open"))
  expect bench.play([("", "", 5000)]) == [(" Warning in 999 s, do not→", 2500), ("←open", 2500)]
}

test "a counter that gets shorter doesn't take words off a later piece" {
  var bench = seal_form()
  for seconds in ["1,001", "1,000"] {
    bench.exchange("", warn("Warning: for {seconds} s, do not open"))
  }

  bench.wait(2349ms)
  bench.exchange("", warn("Warning: for 999 s, do not open"))
  bench.wait(1ms)
  expect bench.bottom_line() == "←not open"
  bench.exchange("", warn("Warning: for 9 s, do not open"))
  expect bench.bottom_line() == "←not open"
}

type Reading = Int where 0 <= it < 10
type Readings = List<(Reading, Reading)> where it.size <= 12

test "no word of a warning is cut or skipped, however its counters grow and shrink" (
  readings: Readings,
) {
  (start, middle, end) = ("Warning:", "g at the lid so do not lift it until", "s have gone by")
  words = "{start} {middle} {end}".words().map(word => copy word)
  var bench = seal_form(), reached = 0
  for value in ["2", "100,000"] {
    bench.exchange("", warn("{start} {value} {middle} {value} {end}"))
  }

  steps = readings.map(
    ((first, second)) => (
      copy "",
      warn("{start} {values[first]} {middle} {values[second]} {end}"),
      1175,
    )
  )
  for (line, _) in bench.play(steps + [("", warn(""), 20_000)]) {
    text = line.replace("←", "").replace("→", "")
    for word in text.words().filter(each => not each.bytes.any(byte => byte.is_digit())) {
      expect words.first_items(reached + 1).has(word)
      if words.get(reached) == word { reached += 1 }
    }
  }

  expect reached == words.size
}
