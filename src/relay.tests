import ./bench { Bench, pan_key }

test "every ASCII key but the pan key reaches the form as it was typed" {
  key = "{Char(u8(each(0..128)))}"
  var bench = Bench.new()
  bench.press(key)
  bench.wait(100ms)
  expect bench.sent == (if key == pan_key { "" } else { key }).bytes
}

test "keys arrive once and in order, however they're split" {
  keys = "é箱\t\u{1b}[Z\u{1b}[A\u{1b}OP\u{1b}[21~\u{1b}[1;5C\u{1b}x\r".bytes
  split = each(0..keys.size)
  var bench = Bench.new()
  sent = bench.relay.read_keys(keys[..split], bench.now)
    + bench.relay.read_keys(keys[split..], bench.now)
  expect sent == keys
}

test "arrows and pastes are sent in the way that the form asked for" {
  keys = "\u{1b}[A\u{1b}[200~a\tb\r\u{1b}[201~"
  var plain = Bench.new(), special = Bench.new()
  special.print("\u{1b}[?1h\u{1b}[?2004h")
  plain.press(keys)
  special.press(keys)
  expect plain.sent == "\u{1b}[Aa\tb\r".bytes
  expect special.sent == "\u{1b}OA\u{1b}[200~a\tb\r\u{1b}[201~".bytes
}

test "a form that measures its window finds the full size" {
  var bench = Bench.new()
  expect bench.relay.read_output("\u{1b}[999;999H\u{1b}[6n", bench.now) == "\u{1b}[12;80R"
}

test "the form's last words are wrapped to the handheld, with their marks" {
  var bench = Bench.new(Handheld { columns: 10, rows: 5 })
  bench.print("\u{1b}[2J\u{1b}[HSaved as 2027000123\r\n\r\nBye")
  expect bench.relay.last_words() == " Saved as→\n←20270001…\n…23\n Bye\n"
}
