import ./bench { Bench, seal_form }
import ./helpers { at }
import ./keyboard {
  backspace, ctrl_h, delete, dismiss_keys, down, end, home, left, list_keys, page_down, page_up,
  pan_key, right, up,
}
import ./picture { Handheld }
import ./relay { Config, Relay }

test "panning shows the rest of the form, and sends it nothing" {
  var bench = Bench.new()
  bench.press("{pan_key}{down}{end}")
  expect bench.shows("[1,250,000]") and bench.has_label("PAN")
  expect bench.relay.picture().cursor is none

  bench.press(each(pan_key + pan_key, "\r", "\u{1b}"))
  bench.wait(100ms)
  expect bench.shows("Crate   [4471  ]") and bench.relay.picture().cursor is not none
  expect bench.sent == []
}

test "the form can't take the view back, and its warnings still arrive" {
  var bench = Bench.new()
  bench.press("{pan_key}{end}")
  panned = bench.view()
  bench.print("{at(11, 0)}Too humid{at(8, 3)}")
  bench.wait(2s)
  expect bench.view() == panned and bench.bottom_line() == " Too humid"
}

test "typing returns to the insertion point, and isn't lost" {
  var bench = Bench.new()
  bench.press("{pan_key}{end}7{down}")
  expect bench.relay.picture().cursor is not none
  expect bench.sent == "7{down}".bytes
}

test "a message can be dismissed" {
  var bench = Bench.new()
  bench.say(11, 0, "Too humid")
  bench.press("{pan_key}{each(backspace, ctrl_h)}\r")
  bench.exchange("1", "1")
  expect bench.bottom_line() == "" and bench.sent == "1".bytes
}

test "Ctrl-H erases as Backspace does, and dismisses a message in the read-back" {
  var bench = seal_form()
  bench.type_in("447")
  bench.press(ctrl_h)
  bench.print("\u{8} \u{8}")
  bench.wait(100ms)
  (column, row) = bench.relay.picture().frame().cursor else panic("no cursor")
  expect bench.shows("Seal: [44      ]") and bench.lines()[row][..column].ends_with("[44")

  bench.exchange("\r", "{at(40, 2)}ERROR bad seal{at(2, 11)}")
  expect bench.bottom_line() == " ERROR bad seal"
  bench.press("{list_keys}{ctrl_h}")
  expect bench.bottom_line() == "" and bench.label() == "Empty 1, warnings 1"
  expect bench.sent == "447{ctrl_h}\r".bytes
}

type WhilePanning = is_kept | ends_panning | changes_mode | is_sent

table Press  | keys: Str                   | while_panning: WhilePanning {
  pan        | pan_key                     | :changes_mode
  enter      | "\r"                        | :ends_panning
  up         | up                          | :is_kept
  down       | down                        | :is_kept
  right      | right                       | :is_kept
  left       | left                        | :is_kept
  page_up    | page_up                     | :is_kept
  page_down  | page_down                   | :is_kept
  home       | home                        | :is_kept
  end        | end                         | :is_kept
  backspace  | backspace                   | :is_kept
  delete     | delete                      | :is_kept
  letter     | "é"                         | :is_sent
  tab        | "\t"                        | :is_sent
  separator  | "\u{1d}"                    | :is_sent
  function   | "\u{1b}[21~"                | :is_sent
  ctrl_right | "\u{1b}[1;5C"               | :is_sent
  paste      | "\u{1b}[200~a b\u{1b}[201~" | :is_sent
}

type ReadSize = Int where 1 <= it <= 40

test "the form gets just the keys that aren't for panning, in order" (
  presses: List<Press>,
  size: ReadSize,
) {
  // The pan key goes from following to panning, to reading back, and round again.
  var pan_keys = each(0..3), keys = "", expected = "", bench = Bench.new()
  bench.print("\u{1b}[?2004h")
  bench.press(pan_key.repeat(pan_keys))
  for press in presses {
    keys.add(press.keys)
    is_sent = if pan_keys > 0 { press.while_panning is :is_sent } else { press is not :pan }
    if is_sent { expected.add(press.keys) }
    match press.while_panning {
      :is_kept => {}
      :changes_mode => pan_keys = (pan_keys + 1) % 3
      :ends_panning | :is_sent => pan_keys = 0
    }
  }

  for chunk in keys.bytes.chunks(size) {
    bench.sent.append(bench.relay.read_keys(chunk, bench.now))
  }

  expect bench.sent == expected.bytes
  expect bench.relay.viewer.mode == Mode.all[pan_keys]
}

test "dismissing a message doesn't move the view" {
  var bench = Bench.showing("Notes: [{"a".repeat(60)}    ]{at(0, 68)}")
  for _ in 0..18 { bench.exchange(backspace, "\u{8} \u{8}") }
  bench.say(11, 0, "Too humid")
  before = bench.view()
  bench.press(dismiss_keys)
  expect bench.view() == before
}

const gs1_label = "10LOT7\u{1d}21445"

test "a scanned GS1 label reaches the form with its separator" {
  var bench = Bench.new()
  bench.press("{gs1_label}\r")
  expect bench.sent == "{gs1_label}\r".bytes and bench.relay.viewer.mode is :following
}

test "a pasted GS1 label keeps its separator" {
  var bench = Bench.new()
  bench.press(pasted(gs1_label))
  expect bench.sent == gs1_label.bytes
}

fn pasted(text: Str) -> Text { "\u{1b}[200~{text}\u{1b}[201~" }

type Printable = u8 where 32 <= it < 127

test "any barcode reaches the form as it was scanned" (
  values: List<List<Printable>>,
  size: ReadSize,
) {
  (is_paste, wants_pastes, pan_keys) = (each(false, true), each(false, true), each(0..3))
  code = values.map(value => Text.from_chars(value.map(byte => Char(byte)))).join("\u{1d}")
  scan = if is_paste { pasted(code) } else { copy code }

  var bench = Bench.showing(if wants_pastes { "\u{1b}[?2004h" } else { "" }, rows: 1)
  bench.press(pan_key.repeat(pan_keys))
  for chunk in scan.bytes.chunks(size) {
    bench.sent.append(bench.relay.read_keys(chunk, bench.now))
  }

  expect bench.sent == (if wants_pastes { scan } else { code }).bytes
}

test "the Esc that ends panning isn't sent with the next key" {
  var bench = Bench.new()
  bench.press("{pan_key}\u{1b}[C")
  bench.press("\u{1b}4")
  expect bench.sent == "4".bytes and bench.relay.viewer.mode is :following
  bench.press("\u{1b}4")
  expect bench.sent == "4\u{1b}4".bytes
}

// Expects the keys to do the same after the Esc that ends panning, or closes the read-back, as they
// do by themselves.
fn expect_ordinary_after_escape(keys: Str, size: ReadSize) {
  var plain = Bench.showing("", rows: 1), panned = Bench.showing("", rows: 1)
  plain.press(keys)
  for chunk in "{pan_key.repeat(each(1, 2))}\u{1b}{keys}".bytes.chunks(size) {
    panned.sent.append(panned.relay.read_keys(chunk, panned.now))
  }

  plain.wait(50ms)
  panned.wait(50ms)
  expect panned.sent == plain.sent
  expect panned.relay.viewer.mode == plain.relay.viewer.mode
}

test "any character is an ordinary key after the Esc that ends panning" {
  (first, rest) = (Char(u8(each(0..128))), each("", "123\r", "G"))
  may_be_sequence = first is '[' | 'O' and rest != ""
  if not may_be_sequence { expect_ordinary_after_escape("{first}{rest}", each(1, 40)) }
}

test "any keys are ordinary after the Esc that ends panning" (
  presses: List<Press>,
  size: ReadSize,
) {
  expect_ordinary_after_escape(presses.map(press => press.keys).join(""), size)
}

test "an Alt key that's the pan key still reads back and ends panning, and isn't sent" {
  (name, keys) =
    each(("alt+p", "\u{1b}p"), ("alt+shift+p", "\u{1b}P"), ("ctrl+alt+g", "\u{1b}\u{7}"))
  key = tui.Keystroke.read(name) else panic("it's a key")
  config = Config { columns: 80, rows: 1, settle_time: 150ms, pan_key: key }
  now = Clock.monotonic()
  var bench = Bench { relay: Relay.new(config, Handheld { columns: 26, rows: 4 }, now), now }
  for mode in [Mode.panning, :reading_back, :following] {
    bench.press(keys)
    bench.wait(50ms)
    expect bench.relay.viewer.mode == mode and bench.sent == []
  }
}
