// A warning whose numbers the courier has typed over.
import ./bench { Stretch, seal_form }
import ./helpers { values, warn }
import ./keyboard { backspace, ctrl_h, delete, left }

// The form checks each key, and erases its warning with the last.
fn typing_a_seal() -> List<(Text, Text, Int)> {
  List.filled_by(8, index => {
    key = "44710093"[index..index + 1]
    (copy key, key + warn(if index < 7 { "Seal too short: {index + 1} of 8" } else { "" }), 300)
  })
}

fn first_six_counts() -> List<(Text, Int)> {
  [("", 8)] + List.filled_by(6, index => (" Seal too short: {index + 1} of 8", 300))
}

test "a warning whose numbers have been typed over never comes back" {
  var bench = seal_form()
  seen = bench.play(typing_a_seal() + [("", "", 21_908)])
  expect seen == first_six_counts() + [(" Seal too short: 7 of 8", 2500), ("", 20_000)]
}

test "only the last of a warning's values follows a new warning" {
  var bench = seal_form()
  seen = bench.play(typing_a_seal() + [("\r", warn("WARNING: do not sign"), 25_150)])
  rest: List<(Text, Int)> = [
    (" Seal too short: 7 of 8", 742),
    (" WARNING: do not sign", 2500),
    (" Seal too short: 7 of 8", 2500),
    (" WARNING: do not sign", 20_000),
  ]

  expect seen == first_six_counts() + rest
}

fn humidity(percent: Int) -> Text {
  warn("WARNING: humidity {percent}% is over the lender's limit of 55%")
}

test "a warning that was erased loses its turn to one with the corrected value" {
  var bench = seal_form()
  rub_out = "\u{8} \u{8}"
  _ = bench.play([
    ("8", "8", 300),
    ("8", "8{humidity(88)}", 300),
    (backspace, rub_out + warn(""), 300),
    (backspace, rub_out, 300),
    ("7", "7", 300),
    ("1", "1{humidity(71)}", 8),
  ])

  pieces: List<Text> = [" WARNING: humidity 71% is→", "←over the lender's limit→", "←of 55%"]
  expect bench.bottom_lines(9) == pieces + pieces + pieces
}

test "after Enter, a warning keeps its turn even if the next only adds a digit" {
  var bench = seal_form()
  bench.exchange("\r", warn("ERROR no crate 447"))
  bench.exchange("\r", warn("ERROR no crate 4471"))
  expect bench.bottom_lines(2) == [" ERROR no crate 4471", " ERROR no crate 447"]
}

test "an Enter that comes just as a warning appears keeps its turn for it" {
  var bench = seal_form()
  bench.press("\r")
  for crate in 4471..4474 {
    bench.print(warn("ERROR no crate {crate}"))
    bench.wait(2ms)
    bench.press("\r")
    bench.wait(50ms)
  }

  bench.exchange("", warn(""))
  expect bench.bottom_lines(4)
    == List.filled_by(3, index => " ERROR no crate {4471 + index}") + [""]
}

test "a value that comes back replaces the one in between, however quickly" {
  var bench = seal_form()
  bench.exchange("4", warn("Seal too short: 1 of 8"))
  key = each(backspace, "\r")
  _ = bench.play([
    ("4", warn("Seal too short: 2 of 8"), 30),
    (key, warn("Seal too short: 1 of 8"), 30),
  ])
  bench.exchange(backspace, warn(""))
  second = if key == "\r" { " Seal too short: 2 of 8" } else { "" }
  expect bench.bottom_lines(3) == [" Seal too short: 1 of 8", second, ""]
}

// The keys that pan don't reach the form, so they don't count.
table Press     | keys: Str                    | is_typing: Bool {
  digit         | "4"                          | true
  capital       | "É"                          | true
  space         | " "                          | true
  backspace     | backspace                    | true
  ctrl_h        | ctrl_h                       | true
  paste         | "\u{1b}[200~4 b\u{1b}[201~"  | true
  after_panning | "\u{7}\u{1b}[C\r4"           | true
  enter         | "\r"                         | false
  tab           | "\t"                         | false
  arrow         | left                         | false
  delete        | delete                       | false
  alt_letter    | "\u{1b}x"                    | false
  scan          | "44\r4"                      | false
  pasted_lines  | "\u{1b}[200~4\r4\u{1b}[201~" | false
}

table Wording | text: Str {
  under       | "Error: RH < #%"
  over        | "Error: RH > #%"
  excess      | "# kg too many"
}

type Reply = says(Wording) | erases | nothing
type Gap = Int where 20 <= it <= 400
data Keying { press: Press, reply: Reply, is_on_last_row: Bool, gap: Gap }
type Keyings = List<Keying> where it.size <= 10

// Whether the warning that the first of them brought should lose its turn.
fn is_typed_over(keyings: [Keying]) -> Bool {
  for later in keyings[1..] {
    if not later.press.is_typing { return false }
    if (later.reply, later.is_on_last_row) == (keyings[0].reply, keyings[0].is_on_last_row) {
      return true
    }
  }

  false
}

test "a warning loses its turn if typing replaces its numbers, and only then" (keyings: Keyings) {
  var bench = seal_form(), seen = List<Stretch>(), texts = Map<Size, Text>()
  for index, keying in keyings {
    row = if keying.is_on_last_row { 42 } else { 40 }
    bench.press(keying.press.keys)
    match keying.reply {
      :says(wording) => {
        text = wording.text.replace("#", values[index])
        bench.print(warn(text, row))
        texts[index] = " {text}"
      }
      :erases => bench.print(warn("", row))
      :nothing => {}
    }

    bench.watch(Duration.from_ms(keying.gap), edit seen)
  }

  bench.watch(150ms, edit seen)
  last = seen.size - 1
  bench.watch(60s, edit seen)
  for index, text in texts {
    if is_typed_over(keyings[index..]) {
      expect not seen[last..].any(each => each.line == text)
    } else {
      expect seen.any(each => each.line == text and each.time >= 2500ms)
    }
  }
}
