import ./bench { Bench, Listing, title }
import ./helpers { at }
import ./picture { Handheld }

table Drawn   | empty: Str                      | indent: Int {
  brackets    | "[                    ]"        | 1
  underlined  | "\u{1b}[4m                    " | 0
  highlighted | "\u{1b}[7m                    " | 0
  blanks      | "____________________"          | 0
  plain       | ""                              | 0
}

// The cursor ends up in Damage.
fn page_with(drawn: Drawn, is_below: Bool, value: Str = "") -> Text {
  (row, column) = if is_below { (3, 0) } else { (2, 12) }
  field = "{at(row, column)}{drawn.empty}{at(row, column + drawn.indent)}{value}"
  "\u{1b}[m\u{1b}[2J{at(0, 0)}{title}{at(6, 0)}Seal: [    ]{at(8, 0)}F10{at(2, 0)}Damage:{field}"
}

const to_seal = "\u{1b}[m\u{1b}[7;8H"

fn form_with(page: Str) -> Bench {
  Bench.showing(page, Handheld { columns: 90, rows: 20 }, 100, 12)
}

type Pace = key_by_key | with_its_tab | in_two_visits

test "what I typed is never a warning, even when the form paints it again or clears it" {
  (drawn, pace) = (each(Drawn.all), each(Pace.all))
  value = "lid too wet!"
  var bench = form_with(page_with(drawn, false))
  match pace {
    :key_by_key => bench.type_in(value)
    :with_its_tab => bench.exchange("{value}\t", value + to_seal)
    :in_two_visits => {
      bench.type_in(value[..5])
      bench.exchange("\t", "\u{1b}7{to_seal}")
      bench.exchange("\u{1b}[Z", "\u{1b}8")
      bench.type_in(value[5..])
    }
  }

  for output in ["", "\u{1b}[m\u{1b}[2J{at(10, 0)}Help", page_with(drawn, false, value)] {
    bench.exchange("\t", output + to_seal)
    bench.wait(1s)
    list = bench.read_back()
    expect list.counts.ends_with("warnings 0")
      and not list.lines.any(line => line.starts_with("Gone"))
  }

  bench.exchange("\t", page_with(drawn, false))
  expect bench.read_back() == Listing {
    counts: "Empty 2, warnings 0",
    lines: [title, "Damage: (empty)", "Seal: (empty)", "F10"],
  }
}

test "a warning of the form's still counts if I've typed the same words" {
  var bench = form_with(page_with(:brackets, false))
  bench.type_in("too wet")
  bench.exchange("\t", to_seal)
  bench.say(each(6, 11), 40, "too wet")
  expect bench.read_back().counts == "Empty 1, warnings 1"
}

test "a warning that the form prints after my typing counts" {
  var bench = form_with(page_with(:plain, false))
  bench.type_in("ab")
  bench.exchange("c", "c INVALID")
  bench.exchange("\t", to_seal)
  expect bench.read_back().counts.ends_with("warnings 1")
}

test "whatever I type is its field's value" {
  set_time_limit(120s)
  value =
    each("too wet!", "lid: wet", "A  12", "dented?", "see [3] (x) a|b", "---", "old oak", "破損 2")
  var bench = form_with(page_with(each(Drawn.all), each(false, true)))
  bench.exchange("{value}\t", value + to_seal)
  expect bench.read_back() == Listing {
    counts: "Empty 1, warnings 0",
    lines: [title, "Damage: {value}", "Seal: (empty)", "F10"],
  }
}

test "a note of mine doesn't hide a prompt with the same words" {
  var bench =
    form_with("{at(10, 0)}Lid:     Base:{page_with(:brackets, false).replace("\u{1b}[2J", "")}")
  bench.type_in("base: wet")
  expect bench.read_back().counts == "Empty 3, warnings 0"
}
