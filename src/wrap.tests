import ./bench { Bench, dismiss_keys, seal_form }
import ./helpers { at }

test "a number that wraps at the form's edge is shown whole" {
  var warned = seal_form(), told = seal_form()
  warned.say(40, 111, "WARNING: cover is 1250000 EUR")
  expect warned.bottom_lines(2) == [" WARNING: cover is→", "←1250000 EUR"]
  told.say(40, 117, "Insured for 1250000 EUR")
  expect told.bottom_lines(2) == [" Insured for 1250000 EUR", " Insured for 1250000 EUR"]
}

test "nothing is put in at the break, and a space beside it is kept" {
  var bench = seal_form()
  bench.say(40, each(116..=118), "WARNING: do not sign")
  expect bench.bottom_lines(2) == [" WARNING: do not sign", " WARNING: do not sign"]
}

test "wrapped text is one warning if only its end is alarming" {
  var bench = seal_form()
  bench.say(40, 119, "Do not sign for this crate!")
  expect bench.bottom_lines(2) == [" Do not sign for this→", "←crate!"]
  bench.press(dismiss_keys)
  expect bench.bottom_lines(2) == ["", ""]
}
