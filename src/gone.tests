import ./bench { Bench, seal_form }
import ./helpers { warn }
import ./keyboard { dismiss_keys }
import ./picture { Handheld }

fn wide_form() -> Bench { seal_form(handheld: Handheld { columns: 90, rows: 60 }) }

// This column is past the end of the title.
fn warn_far(text: Str, row: Int = 41) -> Text { warn(text, row, column: 100) }

// The whole exchange takes a second.
fn Bench.exchange_slowly(edit self, keys: Str, output: Str) {
  @exchange(keys, output)
  @wait(850ms)
}

test "each wording comes once, the last to leave first, and typing leaves only its last value" {
  var bench = wide_form()
  for text in ["ERROR crate 4471", "ERROR crate 4472", "ERROR crate 4471", ""] {
    bench.exchange_slowly("\r", warn_far(text))
  }

  for index, key in ["4", "4", "7"] {
    bench.exchange_slowly(key, key + warn_far("Seal too short: {index + 1} of 8"))
  }

  bench.exchange_slowly("\r", warn_far(""))
  list = bench.read_back()
  expect list.counts == "Empty 1, warnings 0"
  expect list.lines[1..] == [
    "Seal: 447",
    "Weight: (empty)",
    "Gone: Seal too short: 3 of 8",
    "Gone: ERROR crate 4471",
    "Gone: ERROR crate 4472",
  ]
}

test "the latest 50 are kept" {
  var bench = wide_form()
  count = each(50, 51, 52)
  for crate in 1..=count { bench.exchange_slowly("\r", warn_far("ERROR crate {crate}")) }
  bench.exchange_slowly("\r", warn_far(""))
  latest = List.filled_by(50, index => "ERROR crate {count - index}")
  expect bench.read_back().gone()
    == if count > 50 { latest + ["(older ones dropped)"] } else { latest }
}

test "a value that's typed over doesn't push out an older warning" {
  var bench = wide_form()
  for crate in 1..=50 { bench.exchange_slowly("\r", warn_far("ERROR crate {crate}")) }
  bench.exchange_slowly("\r", "")
  for text in ["88 is too wet", "", "71 is too wet"] { bench.exchange_slowly("1", warn_far(text)) }
  expect bench.read_back().gone() == List.filled_by(50, index => "ERROR crate {50 - index}")
}

test "a wording isn't listed while it's on the form, and typing over it later doesn't lose it" {
  var bench = wide_form()
  for text in ["ERROR crate 1", "", "ERROR crate 1"] { bench.exchange_slowly("\r", warn_far(text)) }
  expect bench.read_back().gone() == []
  bench.exchange_slowly("2", warn_far("ERROR crate 2"))
  expect bench.read_back().gone() == ["ERROR crate 1"]
}

test "a counter or a clock gives only its last value, even if it's dismissed on the way" {
  var bench = wide_form()
  pattern = each("Logout in # s!", "Too late at 9:#")
  for value in 10..15 {
    bench.exchange_slowly("", warn_far(pattern.replace("#", "{value}")))
    if value == 12 {
      bench.press(each("", "\t", dismiss_keys, "\t{dismiss_keys}"))
    }
  }

  expect bench.read_back().gone() == []
  bench.exchange_slowly("", warn_far(""))
  expect bench.read_back().gone() == [pattern.replace("#", "14")]
}

test "a brief warning comes before a dismissed one that was erased just ahead of it" {
  var bench = wide_form()
  bench.exchange_slowly("\r", warn_far("Too wet"))
  bench.press("{dismiss_keys}\t")
  for output in [warn_far(""), warn_far("Bad key!", 30), warn_far("", 30)] {
    bench.print(output)
    bench.wait(30ms)
  }

  bench.wait(1s)
  expect bench.read_back().gone() == ["Bad key!", "Too wet"]
}

test "a warning that's repainted, painted in pieces or made longer hasn't gone" {
  var bench = wide_form()
  for output in [warn_far("Too w"), warn_far("Too wet"), warn_far(""), warn_far("Too wet")] {
    bench.print(output)
    bench.wait(30ms)
  }

  bench.exchange_slowly("\r", "")
  bench.exchange_slowly("\r", warn_far("Too wet to sign"))
  expect bench.read_back().gone() == []
}

test "a warning that has gone leaves behind what's still on its row" {
  var bench = wide_form()
  bench.say(30, 0, "Lid: [    ] ERROR bad lid")
  bench.say(30, 11, "\u{1b}[K")
  expect bench.read_back().gone() == ["ERROR bad lid"]
}

table Wording | text: Str {
  nothing     | ""
  first       | "ERROR crate 1"
  second      | "ERROR crate 2"
  other       | "Too wet"
}

data Turn { is_typing: Bool, wording: Wording, is_upper: Bool, is_brief: Bool, dismisses: Bool }
type Turns = List<Turn> where it.size <= 8

data Said { text: Text, commands: Int }

test "the list has what a simple model says has gone" (turns: Turns) {
  var bench = wide_form(), rows = Map<Int, Said>(), gone = List<(Int, Said)>(), commands = 0
  var rested = Map<Int, Said>()
  for turn in turns {
    (row, text) = (if turn.is_upper { 30 } else { 41 }, turn.wording.text)
    if not turn.is_typing { commands += 1 }
    bench.press(if turn.is_typing { "4" } else { "\r" })
    bench.print(warn_far(text, row))
    bench.wait(if turn.is_brief { 30ms } else { 1s })
    if turn.dismisses { bench.press(dismiss_keys) }

    if rows.get(row)?.text != text {
      if rows.swap_remove(row) is some(said) { gone.insert(0, (row, said)) }
      if text != "" {
        // One that's put back before the cursor rests is the same warning.
        is_back = rested.get(row)?.text == text
        rows[row] = Said { text, commands: if is_back { rested[row].commands } else { commands } }
        gone.retain(
          ((was, said)) => was != row or said.commands != commands or said.text[..5] != text[..5]
        )
      }
    }

    if not turn.is_brief { rested = rows }
  }

  bench.wait(5s)
  wordings = Set.of(gone.map(((_, said)) => copy said.text)).keys()
  expect bench.read_back().gone()
    == wordings.filter(text => not rows.any((_, said) => said.text == text))
  expect bench.read_back().counts == "Empty 2, warnings {rows.size}"
}

test "a dismissed warning that Enter brought back isn't lost to the typing after it" {
  var bench = wide_form()
  bench.exchange_slowly("\r", warn_far("ERROR crate 2"))
  bench.exchange_slowly("{dismiss_keys}\r", "")
  bench.exchange_slowly("4", warn_far("ERROR crate 1"))
  expect bench.read_back().gone() == ["ERROR crate 2"]
}

test "a dismissed warning still counts after a brief one has covered it" {
  var bench = wide_form()
  bench.exchange_slowly("\r", warn_far("Too humid"))
  bench.press(dismiss_keys)
  bench.print(warn_far("Bad key!"))
  bench.wait(30ms)
  bench.exchange_slowly("", warn_far("Too humid"))
  expect bench.read_back().gone() == ["Bad key!"]
  expect bench.read_back().counts == "Empty 2, warnings 1"
}

test "typing over a wording on one row doesn't lose it for another" {
  var bench = wide_form()
  for output in [
    warn_far("ERROR crate 2"),
    warn_far(""),
    warn_far("ERROR crate 2", 30),
    warn_far("ERROR crate 1", 30),
  ] {
    bench.exchange_slowly("4", output)
  }

  expect bench.read_back().gone() == ["ERROR crate 2"]
}

test "a warning that was covered for a moment isn't lost to the typing after it" {
  var bench = wide_form()
  bench.exchange_slowly("\r", warn_far("ERROR crate 2"))
  bench.press("\r")
  bench.print(warn_far("Too wet"))
  bench.wait(30ms)
  bench.exchange_slowly("", warn_far("ERROR crate 2"))
  bench.exchange_slowly("4", warn_far("ERROR crate 1"))
  expect bench.read_back().gone() == ["ERROR crate 2", "Too wet"]
}
