import ./bench { Bench, Listing }
import ./grid { Cell, cells_of, text_of }
import ./helpers { at, reversed, underlined }
import ./keyboard { dismiss_keys, list_keys }
import ./picture { Handheld }

// No entry is cut on this one.
const large = Handheld { columns: 140, rows: 60 }

fn form_with(page: Str) -> Bench { Bench.showing(page.replace("\n", "\r\n"), large, 80, 14) }

fn entries_in(page: Str) -> List<Text> {
  var bench = form_with(page)
  bench.read_back().lines
}

test "other text is split at two spaces or a border, and rules are left out" {
  page = "┌─ Report ─┐\n│ Lid  Base|Side │\n+----+----+\n= = = =\n▄▄\n\n________\n-  *"
  expect entries_in(page) == ["Report", "Lid", "Base", "Side", "-", "*"]
}

test "a field has its label, and loses only its brackets and padding" {
  expect entries_in("Seal: [ A  12|3  ] kg  Weight ...... [    ]\n\nNotes\n[dent___]\n[       ]")
    == ["Seal: A  12|3", "kg", "Weight: (empty)", "Notes: dent", "Notes: (empty)"]
  expect entries_in("Weight [kg]: [-.5]  Date [__/__]  Note [....]")
    == ["Weight [kg]: -.5", "Date: (empty)", "Note: (empty)"]
}

test "a table's cells are named by their row and their column" {
  expect entries_in("        Damage    Depth\nLid     [dent ]   [   ]")
    == ["Lid / Damage: dent", "Lid / Depth: (empty)"]
}

test "a tick box comes before its words and its question" {
  expect entries_in("State:\n( ) Good\n(*) Glass [front]\n\nDented [x]  Wet [ ]")
    == ["( ) Good / State", "(*) Glass [front] / State", "[x] Dented", "[ ] Wet"]
}

test "what may not be a field is listed as it stands" {
  text = each("Press [F10] to finish", "[F1] Help [F2] Save", "[4471  ]", "Dented ( )", "Lid []")
  expect entries_in(text) == [text]
}

test "an empty field with no label is still listed" {
  expect entries_in("Report{at(2, 0)}[    ]") == ["Report", "(empty)"]
}

test "a prompt's value is the text after it, unless that's another prompt" {
  expect entries_in("Crate:        Lender:  Tate  Paris\nWidth: 1 250 Height: 30 cm\nLid: Base:")
    == [
      "Crate: (empty)", "Lender: Tate", "Paris", "Width: 1 250", "Height: 30 cm", "Lid: (empty)",
      "Base: (empty)",
    ]
  expect entries_in("Crate:      Weight [12  ]  kg\nSeal 2:  ------\n│ Time:   │ 09:41 │")
    == ["Crate: (empty)", "Weight: 12", "kg", "Seal 2: (empty)", "Time: 09:41"]
}

test "a prompt may end in several ways" {
  (page, entry) = each(
    ("Weight ........ 12", "Weight: 12"),
    ("Weight . . . . :   12", "Weight: 12"),
    ("Depth .... .5", "Depth: .5"),
    ("Depth:-.5", "Depth: -.5"),
    ("Sealed? yes", "Sealed?: yes"),
    ("Note: is it dry?", "Note: is it dry?"),
    ("Code>", "Code: (empty)"),
  )
  expect entries_in(page) == [entry]
}

test "what only looks like a prompt is listed as it stands" {
  text = each("Saving...", "RH > 55", "Press <F10>", "at 09:41", "http://tate", "Name: Jan Phone:")
  expect entries_in(text) == [text]
}

test "a prompt that labels something else isn't an empty field, and one with a value keeps it" {
  expect entries_in("Notes:\n[dent ]\n\nDamage:\n[ ] Wet\n\nLender: Tate\n[x] Signed")
    == ["Notes: dent", "[ ] Wet / Damage", "Lender: Tate", "[x] Signed / Lender: Tate"]
}

test "a field may be shaded, underlined or made of underscores" {
  page = "Crate {reversed("oak  ")} Seal {reversed("     ")}\n\nNotes\n{underlined("lid: wet  ")}"
  expect entries_in(page) == ["Crate: oak", "Seal: (empty)", "Notes: lid: wet"]
  expect entries_in("Weight: 18.5____ kg  Height ____  File: a_b\nLid: old oak__ Date: __/__")
    == ["Weight: 18.5", "kg", "Height: (empty)", "File: a_b", "Lid: old oak", "Date: (empty)"]
}

test "a title, a menu's choice, a highlighted line and a stressed word aren't fields" {
  page = "{reversed(" REPORT ")}\n\nOpen\n{reversed("Save  ")}\n{reversed("Seal: 12   ")}\n"
    + "Do {underlined("not")} sign  {underlined("Q")}uit\n{"_".repeat(79)}"
  expect entries_in(page) == ["REPORT", "Open", "Save", "Seal: 12", "Do not sign", "Quit"]
}

test "the background of a page or a panel isn't a field" {
  (blue, grey) = ("\u{1b}[44m", "\u{1b}[47m")
  page = "{blue}{" ".repeat(80 * 13)}{at(1, 0)}Crate {grey}oak  {blue}  Seal {grey}    {blue}  kg"
  expect entries_in(page) == ["Crate: oak", "Seal: (empty)", "kg"]
  expect entries_in("Lid  {grey}│ Seal: {blue}12  {grey}   \u{1b}[m") == ["Lid", "Seal: 12"]
}

test "a cursor that the form draws isn't a field, and doesn't split one" {
  expect entries_in(
    "Seal: 447{reversed(" ")}\nLid {underlined("12")}{reversed("5")}{underlined("0  ")}"
  ) == ["Seal: 447", "Lid: 1250"]
}

const report_page = "Report of a crate, to be filled in at every handover of a loan\n\nSeal: [    ]\n\nCrate:\n\nF10  Finish"

// Returns the top line, and the entries that the page didn't have.
fn report_after(row: Int, column: Int, output: Str) -> List<Text> {
  var bench = form_with(report_page + at(2, 7))
  before = bench.read_back().lines
  bench.say(row, column, output)
  list = bench.read_back()
  [list.counts] + list.lines.filter(line => not before.has(line))
}

test "a warning is one entry, and counts once" {
  (output, entry) = each(
    ("ERROR: bad seal", "ERROR: bad seal"),
    ("ERROR:      bad seal", "ERROR:  bad seal"),
    ("WARNING: wet{at(10, 40)}do not sign", "WARNING: wet do not sign"),
    ("ERROR: no crate [4471]", "ERROR: no crate [4471]"),
    ("WARNING: sign anyway?", "WARNING: sign anyway?"),
    ("\u{1b}[31mSeal: cut\u{1b}[m", "Seal: cut"),
  )
  expect report_after(9, 40, output) == ["Empty 2, warnings 1", entry]
}

test "a warning beside an empty field isn't its value" {
  (row, column) = each((2, 13), (2, 30), (4, 30))
  expect report_after(row, column, each("ERROR bad seal", reversed(" ERROR bad seal ")))
    == ["Empty 2, warnings 1", "ERROR bad seal"]
}

test "a field whose value or label is a warning reads as a field, and counts" {
  expect report_after(2, 7, "Wet!") == ["Empty 1, warnings 1", "Seal: Wet!"]
  expect report_after(4, 20, "\u{1b}[31m88\u{1b}[m") == ["Empty 1, warnings 1", "Crate: 88"]
  expect report_after(9, 0, "Shock alarm: {each("", "[   ]")}")
    == ["Empty 3, warnings 1", "Shock alarm: (empty)"]
}

test "a dismissed warning counts once, even if it grows or is partly erased" {
  var bench = form_with(report_page + at(2, 7))
  bench.say(9, 40, "WARNING: wet{at(10, 40)}do not sign")
  bench.press(list_keys + dismiss_keys[1..])
  (change, entry) = each(
    ("", "WARNING: wet do not sign"),
    (" yet", "WARNING: wet do not sign yet"),
    ("\u{1b}[2K", "WARNING: wet"),
  )
  bench.say(10, 51, change)
  bench.say(0, 70, "Saved")
  list = bench.read_back()
  expect list.counts == "Empty 2, warnings 1" and list.lines.has(entry)
}

test "text that wraps is one entry, whether or not it's a message" {
  (head, tail) =
    each(("Insured for 125", "0000 EUR"), ("Handle with ca", "re"), ("Seal: [A12", "34]"))
  output = "{at(9, 80 - head.size)}{head}{each("", "\r\n")}{tail}"
  entry = (head + tail).replace("[", "").replace("]", "")
  var bench = form_with(report_page + output + at(2, 7))
  bench.say(12, 0, "Saved")
  expect bench.read_back().lines.has(entry) and report_after(0, 0, output)[1..] == [entry]
}

test "a value that I type past the edge is one entry" {
  var bench = form_with("{report_page}{at(9, 66)}Notes: ")
  bench.type_in("lid is dented")
  expect bench.read_back().lines.last() == "Notes: lid is dented"
}

test "texts that only meet at the edge stay apart" {
  var bench = form_with("{report_page}{at(9, 74)}Page A{at(2, 7)}")
  bench.say(10, 0, "Ready")
  expect bench.read_back().lines.last_items(2) == ["Page A", "Ready"]
}

test "a number that's spread over several entries is marked in each" {
  expect entries_in("Weight: [12 ].[5 ]  Size [12] [30]  Seal 2 [44]")
    == ["Weight: 12…", ".", "Weight: …5", "Size: 12", "Size: 30", "Seal 2: 44"]
  expect entries_in("Total: {underlined("12")}.50\n\nSeal: 12 34 Lid:")
    == ["Total: 12…", "….50", "Seal: 12…", "…34 Lid: (empty)"]
}

test "however a wrapped number comes apart, no part of it looks whole" {
  number = each("1250000", "1,250.75", "1 250 000")
  (split, opening) = (each(1..number.size), each("Cover ", "Cover: ", "Error: "))
  head = "{at(9, 80 - opening.size - split)}{opening}{number[..split]}"
  tail = "{at(10, 0)}{number[split..]} EUR"
  var bench = form_with(report_page + at(2, 7))
  for output in each(
    [head, tail, ""],
    [head + tail, "{at(9, 0)}\u{1b}[K", ""],
    [head, tail, "{at(10, 0)}\u{1b}[K"],
  ) {
    bench.say(0, 0, output)
  }

  for entry in bench.read_back().lines
      .filter(entry => entry.contains("EUR") or entry.contains(opening.trim())) {
    expect entry.contains(number) or entry.contains("…")
  }
}

// Each @ becomes a letter that's nowhere else, and each # some digits.
const scraps: List<Text> = [
  "@",
  "@@",
  "@ ",
  "@:",
  "@: ",
  "#",
  "#",
  "#.#",
  "# #",
  " ",
  "  ",
  "[",
  "]",
  "[x] ",
  "( )",
  "[#]",
  "[@  ]",
  "_",
  "__",
  "....",
  ":",
  "?",
  "!",
  "|",
  "---",
  "-",
  "  ✓  ",
  "@:  @  \u{1b}[7m#\u{1b}[m",
  "箱",
  "\r\n",
  "\u{1b}[4m",
  "\u{1b}[7m",
  "\u{1b}[31m",
  "\u{1b}[m",
  "\u{1b}[K",
]

data Stroke { place: u8?, scraps: List<u8>, is_typed: Bool, rests: Bool }
type Width = Int where 4 <= it <= 24

// Returns each run of digits, with any single separators in it, and whether it has a mark.
fn numbers_in(cells: [Cell]) -> List<(Text, Bool)> {
  var numbers = List<(Text, Bool)>(), start = 0
  while cells[start..].find_where(cell => cell.is_digit()) is some(gap) {
    start += gap
    var end = start + 1
    while cells[end..].first_items(2).find_where(cell => cell.is_digit()) is some(step)
        and (step == 0 or cells[end].char is '.' | ' ') {
      end += step + 1
    }

    is_marked =
      (cells[..start].last_items(2) + cells[end..].first_items(2)).any(cell => cell.char == '…')
    numbers.push((text_of(cells[start..end]), is_marked))
    start = end
  }

  numbers
}

test "on any screen, no letter or digit is left out, and no part of a number looks whole" (
  columns: Width,
  strokes: List<Stroke>,
) {
  var bench = Bench.showing("", Handheld { columns: 400, rows: 200 }, columns, 5), count = 0
  for stroke in strokes {
    var text = ""
    for char in stroke.scraps.map(index => copy scraps[index % scraps.size]).join("").chars {
      count += 1
      match char {
        '@' => text.push_char(Char.of(u32(0x100 + count % 256)) else panic("it's a letter"))
        '#' => text.add_int(count)
        else => text.push_char(char)
      }
    }

    if stroke.place is some(place) { bench.exchange("\t", at(place / 52, place % columns)) }
    if stroke.is_typed { bench.press(text.replace("\u{1b}", "")) }
    bench.print(text)
    bench.wait(if stroke.rests { 1s } else { 30ms })
  }

  bench.wait(5s)
  entries = bench.read_back().lines
    .filter(entry => not entry.starts_with("Gone: "))
    .map(entry => cells_of(entry))
  (cells, in_list) = (bench.relay.viewer.form.rows.join([]), entries.join([]))
  for cell in cells.filter(each => each.is_alphanumeric()) {
    expect in_list.count(each => each.char == cell.char)
      >= cells.count(each => each.char == cell.char)
  }

  // The rows of a warning are joined by a space, which may put two whole numbers side by side.
  whole = numbers_in(cells).map(((number, _)) => copy number)
  for (number, is_marked) in entries.flat_map(entry => numbers_in(entry)) {
    expect is_marked or is_made_of(number, whole)
  }
}

fn is_made_of(text: Str, numbers: [Text]) -> Bool {
  numbers.any(
    number => text == number
      or (text.strip_prefix("{number} ") is some(rest) and is_made_of(rest, numbers))
  )
}

table Part    | drawn: Str                        | entry: Str    | is_empty: Bool {
  bracketed   | "@: [12 500  ]"                   | "@: 12 500"   | false
  full        | "@   [4471]"                      | "@: 4471"     | false
  blank       | "@ ....... [    ]"                | "@: (empty)"  | true
  underlined  | "@:   \u{1b}[4mold oak  \u{1b}[m" | "@: old oak"  | false
  shaded      | "@ \u{1b}[7m      \u{1b}[m"       | "@: (empty)"  | true
  underscores | "@: -1.5___"                      | "@: -1.5"     | false
  unfilled    | "@ ______"                        | "@: (empty)"  | true
  answered    | "@:    Jan Smit"                  | "@: Jan Smit" | false
  asked       | "@:"                              | "@: (empty)"  | true
  box         | "@: [x] Wet"                      | "[x] Wet / @" | false
}

type Rows = List<(Part, Part)> where it.size <= 6

test "any two fields in a row are listed from the left, and counted" (rows: Rows) {
  var page = "", expected = List<Text>(), empty = 0
  for row, (first, second) in rows {
    for (part, label, column) in [(first, "Lid {row}", 2), (second, "Base of crate", 44)] {
      page.add(at(2 * row, column) + part.drawn.replace("@", label))
      expected.push(part.entry.replace("@", label))
      if part.is_empty { empty += 1 }
    }
  }

  var bench = form_with(page)
  expect bench.read_back() == Listing { counts: "Empty {empty}, warnings 0", lines: expected }
}

test "the label of some underscores isn't the value of an empty prompt before it" {
  expect entries_in("Lid:     Base ____") == ["Lid: (empty)", "Base: (empty)"]
}

test "underscores under a title or another field are a rule" {
  expect entries_in("REPORT\n______\n\n      TITLE\n{"_".repeat(30)}") == ["REPORT", "TITLE"]
  expect entries_in("Lid: {each("12", "[12]", "   12")}\n{"_".repeat(30)}") == ["Lid: 12"]
  expect entries_in("From        To:\n________    ________") == ["From: (empty)", "To: (empty)"]
}

test "a number that fills its brackets is a field, unless it's in a menu" {
  expect entries_in("Size [120] x [   ]  Weight [312] kg")
    == ["Size: 120", "x", "Size: (empty)", "Weight: 312", "kg"]
  expect entries_in("[10] Open [20] Save") == ["[10] Open [20] Save"]
}

test "the margins of a warning's box aren't empty fields" {
  margin = " ".repeat(14)
  box = "\u{1b}[41m{margin}{at(3, 30)} Seal is cut  {at(4, 30)}{margin}\u{1b}[m"
  expect report_after(2, 30, box) == ["Empty 2, warnings 1", "Seal is cut"]
}

test "brackets may wrap straight after they open" {
  expect report_after(9, 73, "Base: [12  ]").has("Base: 12")
  expect report_after(9, 72, "Base: [{underlined("12")}]").has("Base: 12")

  // A box's words aren't joined across rows.
  expect report_after(9, 73, "[( ) Wet!]").has("( ) We")
}

test "a label marks a number that has lost a digit for being shaded like its field" {
  page = "Box 1{underlined("6")}a:\n{underlined("oak     ")}"
  expect entries_in(page).last() == "Box 1…a: oak"
}
