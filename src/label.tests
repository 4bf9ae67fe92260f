import ./bench { Bench }
import ./grid { cells_of, text_of }
import ./helpers { at, reversed, screen_of }
import ./picture { Handheld }

// The cursor is at the @.
fn label_in(output: Str) -> Text {
  form = screen_of(output)
  row = form.rows.find_where(cells => text_of(cells).contains("@")) else panic("no cursor")
  column = form.rows[row].find_where(cell => cell.char == '@') else panic("no cursor")
  text_of(Field.at(screen_of(output.replace("@", " ")), Point { row, column }).label)
}

test "a label to the left, however far" {
  expect label_in("Gross weight:                       [12@  ]") == "Gross weight"
  expect label_in("Gross weight ..................... 12@") == "Gross weight"
  expect label_in("Gross weight . . . . . :   @") == "Gross weight"
  expect label_in("│ Gross weight   │ 12@   │") == "Gross weight"
  expect label_in("Weight [kg]: @") == "Weight [kg]"
  expect label_in("Seal intact? @") == "Seal intact?"
  expect label_in("重量： @") == "重量："
}

test "each field in a row has its own label" {
  expect label_in("Crate [oak  ] Seal [@  ]") == "Seal"
  expect label_in("Crate {reversed("oak  ")} Seal {reversed("@  ")}") == "Seal"
  expect label_in("Width: 12 Height: @") == "Height"
}

test "a field in several parts has one label" {
  expect label_in("Date [08]/[Jan]/[@   ]") == "Date"
  expect label_in("Size [120] x [@  ]") == "Size"
}

test "a label above" {
  expect label_in("Notes\n[dent   ]\n[@      ]") == "Notes"
  expect label_in("Notes\n┌─────┐\n│@    │") == "Notes"
  expect label_in("From       To\n[Paris ]   [@     ]") == "To"
  expect label_in("From:      To:\nParis      @") == "To"
}

test "a label that ends in a digit and a colon is a prompt like any other" {
  expect label_in("Stop 1:    Stop 2:\nParis      @") == "Stop 2"
  expect label_in("Name of owner:\nSeal 2: @") == "Seal 2"
}

test "a table's cell is named by its row and its column" {
  form = """
            Damage    Depth
    Lid     [dent ]   [3  ]
    Base    [split]   [@  ]
    """

  expect label_in(form) == "Base / Depth"
}

test "neither a title nor the value above is a heading" {
  expect label_in("        REPORT\nCrate   [@   ]") == "Crate"
  expect label_in("Owner:  Tate\nCrate:  [@   ]") == "Crate"
  expect label_in("REPORT\n\n@") == ""
}

test "any screen can be searched" (lines: List<Text>, row: u8, column: u8) {
  cursor = Point { row: row % 12, column: column % 80 }
  expect Field.at(screen_of(lines.join("\n")), cursor).columns.has(cursor.column)
}

test "a field that takes another's place doesn't keep its label" {
  (first, second) = each(
    ("Notes{at(1, 0)}the corner is dented", "{at(1, 0)}Gross weight: "),
    ("Notes: the corner is dented", "Gross weight: "),
    ("Gross: the corner is dented", "Gross weight: "),
  )

  var bench = Bench.showing(first)
  bench.press(each("", "\r"))
  bench.print("\u{1b}[2J{at(0, 0)}{second}")
  bench.wait(2s)
  expect bench.label() == "Gross weight"
}

test "a label doesn't begin in the middle of a number" {
  expect label_in("Value: 1 250 000 Height: @") == "Height"
  expect label_in("Width: 12 2nd seal: @") == "2nd seal"
  expect label_in(".5 mm cracks: @") == ".5 mm cracks"
}

// Tabs to each place in turn, and returns what the top line says there.
fn labels_at(page: Str, places: [(Int, Int)]) -> List<Text> {
  var bench = Bench.showing(page, Handheld { columns: 40, rows: 8 }, 132, 43), labels = List<Text>()
  for (row, column) in places {
    bench.exchange("\t", at(row, column))
    labels.push(bench.label())
  }

  labels
}

fn labels_along(line: Str, columns: [Int]) -> List<Text> {
  labels_at("{at(2, 0)}{line}", columns.map(column => (2, column)))
}

test "a tick box is named by its own words, and then its question" {
  expect labels_along("[ ] Dented    [ ] Wet    [X] Seal broken", [1, 15, 26])
    == ["Dented", "Wet", "Seal broken"]
  expect labels_along("State: ( ) Good  (*) Fair  ( ) Poor", [8, 18, 28])
    == ["Good / State", "Fair / State", "Poor / State"]
  expect labels_at("{at(1, 2)}Damage:{at(2, 2)}[ ] Dented{at(3, 2)}[ ] Wet", [(2, 3), (3, 3)])
    == ["Dented / Damage", "Wet / Damage"]
}

test "a row whose last box has no words has its labels on the left" {
  expect labels_along("Dented [ ]   Wet [ ]", [8, 18]) == ["Dented", "Wet"]
  expect labels_along("Dented [ ] Wet [ ]", [8, 16]) == ["Dented", "Wet"]
  expect labels_along("Sealed? [ ] Wet? [ ]", [9, 18]) == ["Sealed?", "Wet?"]
}

test "where a box's words begin and end" {
  expect label_in("Lid [@]  Wet") == "Lid"
  expect label_in("Lid [@] - wet") == "Lid"
  expect label_in("Lid [@] Weight: {each("", "____", "[    ]", "[12  ]", "[1234]")}") == "Lid"
  expect label_in("[ ] Wet  [@] Other {each("____", "[    ]")}") == "Other"
  expect label_in("[ ] Wet  [@] Glass [front]") == "Glass [front]"
  expect label_in("Notes [see (@) marks]") == "Notes"
}

test "a box's question is the nearest text to its left, or else above" {
  expect label_in("Damage:\nLid  [@] Wet") == "Wet / Lid"
  expect label_in("Damage:     Seals:\n[ ] Wet     [ ] Lid\n[x] Cut     [@] Base") == "Base / Seals"
  expect label_in("Courier: Jan Smit\nState: (x) Good\n       (@) Fair") == "Fair / State"
  expect label_in("Damage:\n[ ] Dented on the\n    lid\n[@] Wet") == "Wet / Damage"
  expect label_in("REPORT\n\n[@] Wet") == "Wet"
}

table Choice | words: Str {
  dented     | "Dented"
  broken     | "Seal broken"
  straps     | "2 straps (cut)"
  digits     | "10"
  wide       | "破損"
}

table Tick | mark: Str {
  empty    | " "
  small    | "x"
  large    | "X"
  star     | "*"
}

table Gap       | text: Str {
  one           | " "
  two           | "  "
  far           | "     "
  border        | "│"
  spaced_border | " | "
}

type Asked = nowhere | beside | above

data DrawnBox { choice: Choice, is_round: Bool, tick: Tick, gap: Gap, starts_row: Bool }
type DrawnBoxes = List<DrawnBox> where 1 <= it.size <= 4

test "any box has its own words, however it's reached or ticked" (
  boxes: DrawnBoxes,
  asked: Asked,
  uses_arrows: Bool,
  tick: Tick,
) {
  var page = match asked {
    :nowhere => ""
    :beside => "{at(1, 0)}State:"
    :above => "{at(0, 7)}State:"
  }

  var places = List<Point>(), next = Point { row: 1, column: 7 }
  for index, box in boxes {
    if box.starts_row and index > 0 { next = Point { row: next.row + 1, column: 7 } }
    drawn = if box.is_round { "({box.tick.mark})" } else { "[{box.tick.mark}]" }
    text = "{drawn} {box.choice.words}{box.gap.text}"
    page.add("{at(next.row, next.column)}{text}")
    places.push(Point { ..next, column: next.column + 1 })
    next.column += cells_of(text).size
  }

  var bench = Bench.showing("{page}{at(1, 8)}", Handheld { columns: 40, rows: 8 }, 100, 6)
  for index, place in places {
    from = bench.relay.viewer.focus.point
    if uses_arrows and from.row == place.row {
      for _ in from.column..place.column {
        bench.press("\u{1b}[C")
        bench.print("\u{1b}[C")
        bench.wait(10ms)
      }

      bench.wait(150ms)
    } else {
      bench.exchange("\t", at(place.row, place.column))
    }

    label = boxes[index].choice.words + (if asked is :nowhere { "" } else { " / State" })
    expect bench.label() == label
    bench.exchange(tick.mark, tick.mark)
    expect bench.label() == label
  }
}

table Drawn   | empty: Str            | indent: Int {
  brackets    | "[          ]"        | 1
  underlined  | "\u{1b}[4m          " | 0
  highlighted | "\u{1b}[7m          " | 0
  blanks      | "__________"          | 0
  plain       | ""                    | 0
}

table Value | text: Str {
  nothing   | ""
  number    | "12 500"
  words     | "old oak"
  prompt    | "lid: wet"
}

const names: List<Text> = ["Gross weight", "Seal", "重量", "Lender 2"]

type Layout = in_rows | side_by_side | headed
type Visits = List<(u8, Value)> where it.size <= 6

test "each field has its own label on the top line, whatever has been typed" (
  drawn: Drawn,
  layout: Layout,
  visits: Visits,
) {
  var page = "", places = List<Text>()
  for index, name in names {
    (row, column, down, right) = match layout {
      :in_rows => (index, 0, 0, 15)
      :side_by_side => (index / 2, 40 * (index % 2), 0, 15)
      :headed => (3 * (index / 2), 40 * (index % 2), 1, 0)
    }

    page.add("\u{1b}[m{at(row, column)}{name}:{at(row + down, column + right)}{drawn.empty}")
    places.push(at(row + down, column + right + drawn.indent))
  }

  var bench = Bench.showing(page, rows: 6), filled = Set<Int>()
  for (choice, value) in visits {
    index = choice % names.size
    bench.exchange("\t", places[index])
    expect bench.drawn_label() == names[index]
    if filled.has(index) { continue }
    filled.add(index)
    for char in value.text.chars {
      bench.exchange("{char}", "{char}")
      expect bench.drawn_label() == names[index]
    }
  }
}

fn Bench.drawn_label(self) -> Text { text_of(@screen().rows[0]).cut('[').0.trim() }

test "a new prompt where I was typing has its own label, even if the old one is still there" {
  var bench = Bench.showing("Notes{at(1, 0)}")
  bench.exchange("the corner is dented", "the corner is dented")
  bench.exchange("\r", "\r\u{1b}[KGross weight: ")
  expect bench.label() == "Gross weight"
}

type Delay = Int where 0 <= it <= 2000

test "a prompt changes the label if the form wrote it, and never if I did" (delay: Delay) {
  set_time_limit(120s)
  (prompt, label) = each(("Weight: ", "Weight"), ("Sure? ", "Sure?"), ("Seal 2> ", "Seal 2"))
  var bench = Bench.showing("Notes on the crate{at(1, 0)}{each("", "_".repeat(40))}\r", rows: 2)
  for char in "the corner is {prompt}".chars {
    bench.press("{char}")
    bench.wait(Duration.from_ms(delay))
    bench.exchange("", "{char}")
    expect bench.label() == "Notes on the crate"
  }

  bench.press(each("", "\r", "."))
  bench.wait(Duration.from_ms(delay))
  bench.print("\r\u{1b}[KBox {prompt}")
  bench.wait(1s)
  expect bench.label() == "Box {label}"
}

test "a colon that I typed ahead, or that the form adds to a time, isn't a new prompt" {
  (keys, echo) = each(("lid: wet", "lid: wet"), ("12", "12:"))
  var bench = Bench.showing("Notes{at(1, 0)}{"_".repeat(20)}{at(3, 0)}Seal: ")
  bench.exchange("\t{keys}", at(1, 0))
  bench.exchange("", echo)
  expect bench.label() == "Notes"
}
