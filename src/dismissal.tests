// Dismissing a warning, and getting it back after Enter.
import ./bench { Bench, seal_form }
import ./helpers { at, block, block_aside, seal_rows, warn }
import ./keyboard { dismiss_keys }

test "a warning of several rows is dismissed as one" {
  var bench = seal_form()
  bench.exchange("\r", "{block(36, 50, seal_rows)}{at(2, 9)}")
  bench.press(dismiss_keys)
  expect bench.bottom_lines(2) == ["", ""]
  bench.exchange("1", "1")
  expect bench.bottom_lines(2) == ["", ""]
}

test "warnings are in reading order, and stay dismissed, even if the cursor never rests" {
  var bench = Bench.new()
  bench.print("{at(9, 50)}Too humid{at(11, 50)}Too hot")
  for expected in [" Too humid", " Too hot", ""] {
    for column in 0..10 {
      bench.print(at(10, column))
      bench.wait(50ms)
    }

    expect bench.bottom_line() == expected
    bench.press(dismiss_keys)
  }
}

test "a dismissed error comes back when the form refuses my entry again" {
  (answer, expected) =
    each((warn("ERROR bad seal"), " ERROR bad seal"), (copy "", " ERROR bad seal"), (at(4, 11), ""))

  var bench = seal_form()
  _ = bench.play([("\r", warn("ERROR bad seal"), 3000)])
  seen = bench.play([(dismiss_keys, "", 1000), ("4", "4", 1000), ("\r", answer, 150)])
  expect seen == [("", 2150)]
  expect bench.bottom_lines(2) == [expected, expected]
}

test "a dismissed warning waits for the form to finish answering Enter" {
  (column, expected) = each((9, " ERROR bad seal"), (40, ""))
  var bench = seal_form()
  bench.exchange("\r", warn("ERROR bad seal"))
  enter = each("\r", "\n", "\u{1b}[200~4\r\u{1b}[201~")
  seen = bench.play([
    (dismiss_keys + enter, "", 100),
    ("", at(20, 0), 100),
    ("", at(30, 0), 100),
    ("", at(2, column), 150),
  ])

  expect seen == [("", 450)] and bench.bottom_line() == expected
}

test "a warning that has come back is owed a turn only if it never had one" {
  (time, expected) = each((1000, " ERROR bad seal"), (3000, ""))
  var bench = seal_form()
  _ = bench.play([
    ("\r", warn("ERROR bad seal"), time),
    ("{dismiss_keys}\r", "", 500),
    ("4", "4{warn("")}", 150),
  ])

  expect bench.bottom_lines(2) == [expected, ""]
}

test "a dismissed warning comes back as the form now has it" {
  (first, later, expected) = each(
    ("Late!/Go by 9:41", "Late!/Go by 9:42", " Late! Go by 9:42"),
    ("Wet!/Press F1", "Wet!/        ", " Wet!"),
    ("Wet!    Sent", "Wet!        ", " Wet!"),
    ("Wet!    Sent", "        Sent", ""),
  )

  var bench = seal_form()
  for (keys, rows) in [("\r", first), (dismiss_keys, later)] {
    bench.exchange(keys, block(36, 50, rows.split('/').map(row => copy row)) + at(2, 9))
  }

  expect bench.play([("\r", "", 150)]) == [("", 150)]
  expect bench.bottom_lines(3) == [expected, expected, expected]
}

test "a dismissed warning comes back on a form that's never quiet" {
  var bench = seal_form()
  bench.exchange("\r", warn("ERROR bad seal"))
  bench.press("{dismiss_keys}\r")
  _ = bench.play(List.filled(250, (copy "", at(2, 9), 5)))
  expect bench.bottom_line() == " ERROR bad seal"
}

table Notice | row: Int | text: Str          | is_warning: Bool {
  bad_seal   | 34       | "ERROR bad seal"   | true
  two_rows   | 37       | "Wet!/Do not sign" | true
  saved      | 41       | "Photo saved"      | false
}

fn Notice.output(self) -> Text { block_aside(@row, 50, @text.split('/').map(row => copy row)) }

fn Notice.line(self) -> Text { " {@text.replace("/", " ")}" }

type Outcome = silence | repaint | next_field | notice(Notice) | erasure(Notice)
type Doing = dismissal | digit | tab | enter(Outcome)
type Doings = List<Doing> where it.size <= 10

test "a message on the form is left off the bottom line only for as long as it's dismissed" (
  doings: Doings,
) {
  var bench = seal_form(), is_in_seal = true, is_dismissed = Map<Notice, Bool>()
  for notice in Notice.all {
    bench.exchange("", notice.output())
    is_dismissed[notice] = false
  }

  var dismissed_here = Set<Notice>()
  for doing in [Doing.dismissal] + doings {
    match doing {
      :dismissal => {
        for notice in Notice.all.filter(each => each.line() == bench.bottom_line()) {
          is_dismissed[notice] = true
          if notice.is_warning { dismissed_here.add(notice) }
        }

        bench.press(dismiss_keys)
      }
      :digit => bench.exchange("4", "4\u{8}")
      :tab | :enter(:next_field) => {
        is_in_seal = not is_in_seal
        key = if doing is :tab { "\t" } else { "\r" }
        bench.exchange(key, if is_in_seal { at(2, 9) } else { at(4, 11) })
        dismissed_here.clear()
        if is_dismissed.has(:saved) { is_dismissed[:saved] = true }
      }
      :enter(:silence) => _ = bench.play([("\r", "", 150)])
      :enter(:repaint) => {
        _ = bench.play([("\r", "\u{1b}7{at(30, 0)}\u{1b}[J\u{1b}8", 100)])
        bench.exchange("", is_dismissed.keys().map(notice => notice.output()).join(""))
      }
      :enter(:notice(notice)) => {
        bench.exchange("\r", notice.output())
        if not is_dismissed.has(notice) { is_dismissed[notice] = false }
      }
      :enter(:erasure(notice)) => {
        bench.exchange("\r", warn("", notice.row) + warn("", notice.row + 1))
        _ = is_dismissed.swap_remove(notice)
        _ = dismissed_here.swap_remove(notice)
      }
    }

    if doing is :enter(_) {
      for notice in replace(edit dismissed_here, Set()) { is_dismissed[notice] = false }
    }

    expected = Notice.all.filter(notice => is_dismissed.get(notice) == false)
    expect Set.of(bench.bottom_lines(4).filter(line => line != ""))
      == Set.of(expected.map(notice => notice.line()))
  }
}
