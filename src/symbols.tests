import ./bench { Bench, form_asking, seal_form }
import ./helpers { aside, at, red }
import ./keyboard { dismiss_keys }
import ./picture { Handheld }

// Has the form answer Enter by printing from the start of a row.
fn Bench.answer_enter(edit self, output: Str, row: Int = 40) {
  @exchange("\r", aside(at(row, 2) + output))
}

test "a message keeps the symbols that stand apart in it" {
  (printed, shown) = each(
    ("Logger low:  -  18.5 C", " Logger low:  -  18.5 C"),
    ("Tilt  ✗   Shock  ✓", " Tilt  ✗  Shock  ✓"),
  )

  var bench = seal_form()
  bench.answer_enter(printed)
  expect bench.bottom_lines(2) == [shown, shown]
}

test "a sign and its number are in the same piece" {
  var bench = seal_form()
  bench.answer_enter("Logger minimum was: - 18.5 C")
  expect bench.bottom_lines(2) == [" Logger minimum was:→", "←- 18.5 C"]
}

test "a number keeps a sign that was there already, and still has it once it has gone" {
  var bench = seal_form(more: "{at(29, 2)}Temp:  -    2.0")
  bench.answer_enter(at(29, 13) + red("18.5"))
  expect bench.bottom_line() == " Temp:  -  18.5"
  bench.answer_enter("\u{1b}[2K", 29)
  expect bench.read_back().gone() == ["Temp:  -  18.5"]
}

// Every message fits on its bottom line, and the form's foot is out of its view.
const wide = Handheld { columns: 120, rows: 4 }

type Kind = words | symbol | decoration

table Token | text: Str | kind: Kind {
  words     | "lid low" | :words
  number    | "18.5 C"  | :words
  minus     | "-"       | :symbol
  plus      | "+"       | :symbol
  tick      | "✓"       | :symbol
  over      | ">"       | :symbol
  marks     | "± %"     | :symbol
  border    | "│"       | :decoration
  leader    | ". . . ." | :decoration
  rule      | "+-----+" | :decoration
}

type Gap = Int where 2 <= it <= 9
type Tokens = List<(Gap, Token)> where it.size <= 4

fn drawn(tokens: Tokens) -> Text {
  tokens.map(((gap, token)) => " ".repeat(gap) + token.text).join("")
}

fn wording(tokens: Tokens) -> List<Text> {
  tokens.filter(((_, token)) => token.kind is not :decoration).map(((_, token)) => copy token.text)
}

test "a message has all that's printed on its row but borders and leaders, if it has words" (
  tokens: Tokens,
) {
  var bench = seal_form(handheld: wide)
  bench.answer_enter(drawn(tokens))
  has_words = tokens.any(((_, token)) => token.kind is :words)
  expected = if has_words { " {wording(tokens).join("  ")}" } else { "" }
  expect bench.bottom_line() == expected
  bench.exchange("4", "4")
  expect bench.bottom_lines(2) == [expected, expected]
}

test "a warning has the symbols on each of its rows, and keeps them once it has gone" (
  before: Tokens,
  after: Tokens,
) {
  var (left, right) = (copy before, copy after)
  left.retain(((_, token)) => token.kind is not :words)
  right.retain(((_, token)) => token.kind is not :words)
  var bench = seal_form(handheld: wide)
  bench.answer_enter(
    "{at(39, 66)}Too cold{at(40, 64 - drawn(left).char_count())}{drawn(left)}  do not sign{drawn(right)}"
  )
  expected = "Too cold {(wording(left) + ["do not sign"] + wording(right)).join("  ")}"
  expect bench.bottom_line() == " {expected}"
  bench.exchange("4", "4")
  expect bench.bottom_lines(2) == [" {expected}", " {expected}"]
  bench.answer_enter("\u{1b}[J", 39)
  expect bench.read_back().gone() == ["{expected}"]
}

table Reading | output: Str              | text: Str         | is_warning: Bool {
  bare        | "18.5"                   | "18.5"            | false
  fraction    | ".5"                     | ".5"              | false
  with_unit   | "18.5 C"                 | "18.5 C"          | false
  red         | "\u{1b}[31m18.5\u{1b}[m" | "18.5"            | true
  alarming    | "18.5 is too low"        | "18.5 is too low" | true
}

table Lead | text: Str {
  nothing  | ""
  near     | "Temp: "
  far      | "Temp:     "
  leader   | "Temp ..... "
  second   | "Max: 7   Min: "
}

test "a number has its sign wherever it's shown, whenever that was printed" (
  lead: Lead,
  is_minus: Bool,
  is_sign_new: Bool,
  gap: Gap,
  reading: Reading,
) {
  sign = if is_minus { "-" } else { "+" }
  (sign_place, place) = (at(40, 2 + lead.text.size), at(40, 3 + lead.text.size + gap))
  old_sign = if is_sign_new { "" } else { sign }
  var bench = seal_form(handheld: wide, more: "{at(40, 2)}{lead.text}{old_sign}{place}2")
  bench.answer_enter("{sign_place}{sign}{place}{reading.output}")
  shown = bench.bottom_line()
  expect shown.ends_with(" {sign}  {reading.text}") and shown.count(sign) == 1
  bench.answer_enter("\u{1b}[2K")
  expect bench.read_back().gone()
    == if reading.is_warning { [copy shown[1..]] } else { List<Text>() }
}

type Width = Int where 3 <= it <= 30
type Spaces = Int where 0 <= it <= 2
type Length = Int where 1 <= it <= 30

test "no piece ends between a sign and its number, if they fit in one" (
  columns: Width,
  words: List<Length>,
  before: Spaces,
  between: Spaces,
) {
  number = "{each("-", "+")}{" ".repeat(between)}{each("5", "18.5", "12 500")}"
  text = "{words.map(size => "a".repeat(size)).join(" ")}:{" ".repeat(before)}{number} C"
  pieces = Handheld { columns, rows: 4 }.wrap(text)
  expect pieces.contains(number) == (number.size <= columns - 2)
}

test "a symbol that changes or stays keeps its place in a message, and alone is none" {
  var bench = seal_form(handheld: wide)
  (opening, joint) = each(("", ""), ("{at(39, 2)}Too wet{at(40, 2)}", "Too wet "))
  bench.answer_enter("{opening}Tilt  ✗  Shock      ✓")
  bench.answer_enter("{at(40, 8)}✓{at(40, 22)}✗")
  expect bench.bottom_line() == " {joint}Tilt  ✓  Shock  ✗"
  bench.answer_enter("{at(39, 0)}\u{1b}[K{at(40, 2)}      ✓        ")
  bench.wait(5s)
  expect bench.bottom_line() == ""
}

test "a symbol stays with its own words, beside the second row of a warning" {
  var bench = seal_form()
  bench.answer_enter("{at(39, 2)}Too wet{at(40, 2)}Tilt   ✗   Shock   ✓")
  expect bench.bottom_lines(2) == [" Too wet Tilt  ✗", " Shock  ✓"]
  bench.answer_enter("{at(40, 9)}✓{at(40, 21)}✗")
  expect Set.of(bench.bottom_lines(4))
    == Set.of([" Too wet Tilt  ✓", " Shock  ✗"].map(line => copy line))
}

test "a message has the symbols that it prints over the same ones" {
  var bench = seal_form()
  bench.answer_enter("Tilt  ✗   Shock  ✓")
  bench.press(each("", dismiss_keys))
  bench.answer_enter("Lid   ✗   Seals  ✓")
  expect bench.bottom_line() == " Lid  ✗  Seals  ✓"
}

test "a message doesn't take a symbol that was there before it, or comes after it" {
  var bench = seal_form(more: "{at(40, 30)}●")
  bench.answer_enter("Saved")
  bench.answer_enter("{at(40, 50)}✓")
  expect bench.bottom_lines(2) == [" Saved", " Saved"]
}

test "a symbol that begins a message brings the words before it only if they're the nearer" {
  (output, expected) = each(
    ("{at(40, 8)}✗    Shock  ✓", " Tilt  ✗  Shock  ✓"),
    ("{at(40, 40)}►  Saved", " ►  Saved"),
    ("{at(40, 40)}~  18.5", " Tilt  ~  18.5"),
  )

  var bench = seal_form(more: "{at(40, 2)}Tilt")
  bench.answer_enter(output)
  expect bench.bottom_line() == expected
}

test "a warning takes a symbol that comes with its next number" {
  var bench = seal_form()
  for output in ["Error 5", "Error 7      ✗"] { bench.answer_enter(output) }
  expect bench.bottom_lines(3) == [" Error 7  ✗", " Error 5", " Error 7  ✗"]
}

test "neither a leader nor what's past a border is a sign" {
  var bench = seal_form(more: "{at(40, 2)}Temp  {each("----", "- - -", "+--+", "-  │", "-  __")}")
  bench.answer_enter("{at(40, 20)}18.5")
  expect bench.bottom_line() == " Temp  18.5"
}

test "a message whose number is in view is on the bottom line while its sign isn't" {
  (column, expected) = each((0, " -  7"), (60, ""))
  var bench = Bench.showing("{"a".repeat(54)}  Seal: [  ]{at(1, column)}-{at(1, 64)}2{at(0, 63)}")
  bench.say(1, 64, "7")
  expect bench.shows("7") and bench.bottom_line() == expected
}

test "a warning that only gains or loses a sign is another warning" {
  (first, second) = each(("- 4", "4  "), ("   4", "-  4"), ("-  4", "+  4"))
  var bench = seal_form(handheld: wide)
  for number in [first, second] { bench.answer_enter("Too low:  {number}") }
  bench.answer_enter("\u{1b}[2K")
  expect bench.read_back().gone() == [second, first].map(number => "Too low:  {number.trim()}")
}

test "a message leaves out any leader, and the read-back only one that's a rule" {
  (leader, is_rule) =
    each(("~~~~~", true), ("#####", true), ("▀▀▀▀▀", true), ("·····", false), ("--", false))
  var bench = form_asking(leader, Handheld { columns: 26, rows: 4 })
  expect bench.read_back().asked_row() == if is_rule { List<Text>() } else { [leader] }
  bench.answer_enter("Saved  {leader}  12")
  expect bench.bottom_line() == " Saved  12"
}
