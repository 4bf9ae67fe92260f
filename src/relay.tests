import ./bench { Bench }
import ./grid { Cell, cells_of }
import ./helpers { at, hide_cursor }
import ./keyboard { backspace, dismiss_keys, down, end, list_keys, pan_key, right, up }
import ./strip { Strip }

test "every ASCII key but the pan key reaches the form as it was typed" {
  key = "{Char(u8(each(0..128)))}"
  var bench = Bench.new()
  bench.press(key)
  bench.wait(100ms)
  expect bench.sent == (if key == pan_key { "" } else { key }).bytes
}

test "keys arrive once and in order, however they're split" {
  keys = "é箱\t\u{1b}[Z\u{1b}[A\u{1b}OP\u{1b}[21~\u{1b}[1;5C\u{1b}x\r".bytes
  split = each(0..keys.size)
  var bench = Bench.new()
  sent = bench.relay.read_keys(keys[..split], bench.now)
    + bench.relay.read_keys(keys[split..], bench.now)
  expect sent == keys
}

test "arrows and pastes are sent in the way that the form asked for" {
  keys = "\u{1b}[A\u{1b}[200~a\tb\r\u{1b}[201~"
  var plain = Bench.new(), special = Bench.new()
  special.print("\u{1b}[?1h\u{1b}[?2004h")
  plain.press(keys)
  special.press(keys)
  expect plain.sent == "\u{1b}[Aa\tb\r".bytes
  expect special.sent == "\u{1b}OA\u{1b}[200~a\tb\r\u{1b}[201~".bytes
}

test "a form that measures its window finds the full size" {
  var bench = Bench.new()
  expect bench.relay.read_output("\u{1b}[999;999H\u{1b}[6n", bench.now) == "\u{1b}[12;80R"
}

test "the form's last words are wrapped to the handheld, with their marks" {
  var bench = Bench.new(Handheld { columns: 10, rows: 5 })
  bench.print("\u{1b}[2J\u{1b}[HSaved as 2027000123\r\n\r\nBye")
  expect bench.relay.last_words() == " Saved as→\n←20270001…\n…23\n Bye\n"
}

type Step = move(u8, u8) | print(Text) | sample(u8) | press(u8) | wait(u8) | resize(u8, u8)

const samples: List<Text> = [
  "1,250.75",
  "12 500",
  "箱１２",
  "Name: ",
  "W: 1 H: 2 ",
  "[",
  "]",
  "____",
  "....",
  "  -  ",
  "[x]",
  "│",
  "Too wet!",
  "Error 123456789012345678901234567890",
  "Seal on 2027-000123-000456: ",
  "\r\n",
  "\u{1b}[2J",
  "\u{1b}[K",
  "\u{1b}[P",
  "\u{1b}[7m",
  "\u{1b}[31m",
  "\u{1b}[m",
  hide_cursor,
]

const presses: List<Text> = [pan_key, list_keys, "a", "\t", backspace, up, down, right, end]

// Reads the terminal, so that it also covers the code between the proofs and the courier.
fn Bench.check_edges(self) {
  viewer = @relay.viewer
  columns = viewer.view.columns
  picture = @relay.picture()
  lines = @screen().rows
  if lines.size >= 3 { expect_drawn(picture.top, lines[0]) }
  if lines.size >= 2 and picture.bottom is some(strip) {
    expect_drawn(strip, lines[lines.size - 1])
  }

  for index, strip in picture.body {
    expect_drawn(strip, lines[viewer.handheld.top_lines() + index])
  }

  if viewer.read_back is not none { return }
  for index, row in viewer.view.rows {
    drawn = lines[viewer.handheld.top_lines() + index]
    for (edge, gutter) in [(columns[0], 0), (columns[columns.size - 1] + 1, columns.size + 1)] {
      cells = viewer.form.rows[row]
      if 0 < edge < cells.size and cells[edge - 1].is_digit() and cells[edge].is_digit() {
        expect drawn[gutter].char == '…'
      }
    }
  }
}

fn expect_drawn(strip: Strip, drawn: [Cell]) {
  size = strip.cells.size
  for (mark, cell, arrow) in [(strip.left, drawn[0], '←'), (strip.right, drawn[size + 1], '→')] {
    match mark {
      :nothing => expect cell.char == ' '
      :more => expect cell.char == arrow
      :cut_number => expect cell.char == '…' and cell.style.reverse
    }
  }

  for index, cell in strip.cells {
    is_halved =
      (index == 0 and cell.part is :right_half) or (index == size - 1 and cell.part is :left_half)
    expect drawn[1 + index].char == if is_halved { ' ' } else { cell.char }
  }
}

test "whatever happens, cut numbers are marked and the cursor ends up in view" (steps: List<Step>) {
  var bench = Bench.new()
  for step in steps {
    match step {
      :move(row, column) => bench.print(at(row % 12, column % 80))
      :print(text) => bench.print(text)
      :sample(index) => bench.print(samples[index % samples.size])
      :press(index) => bench.press(presses[index % presses.size])
      :wait(time) => bench.wait(Duration.from_ms(10 * Int(time)))
      :resize(columns, rows) =>
        bench.relay.resize(Handheld { columns: 3 + columns % 90, rows: 1 + rows % 16 })
    }

    bench.check_edges()
  }

  // CAN ends any sequence that the generated text has begun.
  bench.press("\t")
  bench.print("\u{18}\u{1b}[?25h\u{8}@\u{8}")
  bench.wait(5s)
  bench.check_edges()
  (column, row) = bench.relay.picture().frame().cursor else panic("no cursor")
  expect cells_of(bench.lines()[row])[column].char == '@'
}

const scraps: List<Text> = [
  "1",
  "1",
  "a",
  " ",
  "_",
  ":",
  "!",
  "-",
  "[",
  "]",
  "箱",
  "1:11",
  "\u{8}",
  "\r\n",
  "\u{1b}[K",
  "\u{1b}[7m",
  "\u{1b}[m",
]

const taps: List<Text> = [
  "",
  "1",
  "a",
  " ",
  "箱",
  "1 1",
  backspace,
  "\u{7f}\u{7f}",
  "\t",
  "\r",
  dismiss_keys,
]

type Width = Int where 1 <= it <= 12
data Exchange { tap: u8, place: u8?, scraps: List<u8>, time: u8 }

test "on a tiny form with no cursor, where all text wraps, the insertion point stays in view" (
  columns: Width,
  exchanges: List<Exchange>,
) {
  var bench = Bench.showing(hide_cursor, Handheld { columns: 6, rows: 3 }, columns, 4)
  for exchange in exchanges {
    bench.press(taps[exchange.tap % taps.size])
    if exchange.place is some(place) { bench.print(at(place / 64, place % columns)) }
    for index in exchange.scraps { bench.print(scraps[index % scraps.size]) }
    bench.wait(Duration.from_ms(5 * Int(exchange.time)))
    bench.check_edges()
    expect bench.view().shows(bench.relay.viewer.focus.point)
  }

  _ = bench.relay.last_words()
}
