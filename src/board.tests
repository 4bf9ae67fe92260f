// Noticing a warning however brief it is, and telling one from typing or a repaint.
import ./bench { Bench, Stretch, seal_form }
import ./helpers { at, block, crate_form, hide_cursor, reversed, seal_pieces, seal_rows }
import ./keyboard { backspace }
import ./messages { page_time }
import ./picture { Handheld }

test "a warning that only flashes is still shown for a whole turn" {
  var bench = Bench.new()
  bench.say(11, 50, "Too humid")
  bench.say(11, 0, "\u{1b}[K")
  expect bench.bottom_lines(2) == [" Too humid", ""]
}

test "a warning that a quick typist's next key erases gets a whole turn" {
  var bench = seal_form()
  bench.press("\t")
  bench.print("{at(40, 60)}ERROR bad seal{at(4, 11)}")
  bench.wait(100ms)
  bench.press("3")
  bench.print("3{at(40, 0)}\u{1b}[K{at(4, 12)}")
  bench.wait(50ms)
  expect bench.bottom_line() == " ERROR bad seal"
  bench.wait(2499ms)
  expect bench.bottom_line() == " ERROR bad seal"
  bench.wait(1ms)
  expect bench.bottom_lines(2) == ["", ""]
}

test "a warning is shown even if the cursor never rests, and outlasts a repaint" {
  var bench = Bench.new()
  bench.print("{at(11, 50)}Too humid")
  for column in 0..100 {
    bench.print(at(10, column % 2))
    bench.wait(50ms)
  }

  expect bench.bottom_line() == " Too humid"
  bench.exchange("", "\u{1b}[2J{crate_form()}{at(11, 50)}Too humid{at(2, 35)}")
  expect bench.bottom_lines(2) == [" Too humid", " Too humid"]
}

test "a warning is noticed in the pause just after a long burst" {
  var bench = Bench.new()
  for _ in 0..each(17..22) {
    bench.print(at(0, 0))
    bench.wait(5ms)
  }

  bench.print("{at(11, 50)}Too humid")
  bench.wait(20ms)
  bench.exchange("", "\u{1b}[2K{at(2, 35)}")
  expect bench.bottom_lines(2) == [" Too humid", ""]
}

test "a warning that's painted and erased in pieces gets one turn, as a whole" {
  var bench = Bench.new()
  bench.press("\r")
  for stroke in [
    "{at(9, 50)}WARNING: se",
    block(9, 50, seal_rows),
    "\u{1b}[2K",
    "{at(9, 0)}\u{1b}[J",
  ] {
    bench.print(stroke)
    bench.wait(30ms)
  }

  bench.exchange("", at(2, 35))
  expect bench.bottom_lines(4) == seal_pieces + [""]
}

test "a lasting warning outlasts a brief one that covered it" {
  var bench = Bench.new()
  bench.say(11, 50, "Too humid")
  bench.wait(page_time)
  bench.print("{at(11, 50)}Bad key! ")
  bench.wait(30ms)
  bench.exchange("", "{at(11, 50)}Too humid{at(2, 35)}")
  expect bench.bottom_lines(3) == [" Bad key!", " Too humid", " Too humid"]
}

test "a flood of warnings with no pause doesn't pile up" {
  var bench = Bench.new()
  for tick in 0..600 {
    bench.print("{at(11, 50)}Error {tick.hex(3)}")
    bench.wait(5ms)
  }

  bench.exchange("", "{at(11, 50)}Too humid{at(2, 35)}")
  expect bench.bottom_lines(2) == [" Too humid", " Too humid"]
}

table Spot | row: Int | column: Int {
  foot     | 11       | 50
  far      | 8        | 30
  in_view  | 1        | 2
  same_row | 2        | 50
}

type Cursor = put_back | left_there | hidden | in_next_field | in_update
type Ending = erased | written_over | replaced_by_next
type Pause = Int where 20 <= it <= 600
data Flash { spot: Spot, cursor: Cursor, pause: Pause, ending: Ending }
type Flashes = List<Flash> where 1 <= it.size <= 6

test "every warning that's there for a pause gets a whole turn" (flashes: Flashes) {
  page = "{at(0, 0)}Report of a crate{at(2, 0)}Seal: [     ]{at(5, 0)}Weight: [     ]{at(2, 7)}"
  var bench = Bench.showing(page, Handheld { columns: 26, rows: 6 }), seen = List<Stretch>()
  for index, flash in flashes {
    spot = at(flash.spot.row, flash.spot.column)
    bench.press("\r")
    bench.print("{spot}ERROR seal {index}")
    bench.print(match flash.cursor {
      :put_back => at(2, 7)
      :left_there => ""
      :hidden => hide_cursor
      :in_next_field => at(5, 9)
      :in_update => "\u{1b}[?2026h"
    })

    bench.watch(Duration.from_ms(flash.pause), edit seen)

    bench.print("{spot}\u{1b}[K{if flash.ending is :written_over { "Ready" } else { "" }}")
    bench.print("\u{1b}[?25h\u{1b}[?2026l{at(2, 7)}")
    if flash.ending is not :replaced_by_next {
      bench.watch(Duration.from_ms(flash.pause), edit seen)
    }
  }

  bench.watch(20s, edit seen)
  for index in 0..flashes.size {
    expect seen.any(each => each.line == " ERROR seal {index}" and each.time >= 2500ms)
  }

  expect bench.bottom_lines(4).all(line => line is "" | " Ready")
}

test "what was typed just before a tab isn't a message" {
  var bench = Bench.new()
  bench.exchange("ab\t", "ab{at(8, 3)}")
  expect bench.bottom_line() == ""
}

test "a warning that's drawn over the far end of the active field isn't taken for typing" {
  var bench = Bench.new()
  bench.exchange("\t", at(8, 3))
  bench.exchange("too wet", "too wet")
  expect bench.bottom_line() == ""
  bench.say(8, 50, "Battery low!")
  expect bench.bottom_line() == " Battery low!"
}

test "a brief warning that's printed at the cursor isn't taken for typing" {
  var bench = Bench.showing("Report of a crate{at(2, 0)}Seal: ")
  bench.exchange("ab", "ab")
  bench.press("\r")
  bench.print(" INVALID")
  bench.wait(each(20ms, 1s))
  bench.exchange("\r", "{at(2, 8)}\u{1b}[K")
  expect bench.bottom_lines(2) == [" Seal: ab INVALID", ""]
}

test "a warning that replaces one where the cursor has rested isn't taken for typing" {
  var bench = Bench.new()
  bench.exchange("\r", "{at(10, 30)}ERROR seal 10")
  bench.press("\r")
  bench.print("{at(10, 30)}ERROR seal 11")
  bench.wait(20ms)
  bench.exchange("", "\u{1b}[2K{at(2, 35)}")
  expect bench.bottom_lines(3) == [" ERROR seal 10", " ERROR seal 11", ""]
}

test "half-painted text isn't a warning, and nor is typing" {
  var bench = Bench.showing("Required fields{at(1, 0)}Tool marks: ")
  bench.press("too wet")
  for stroke in [
    "\u{1b}[2J{at(0, 0)}Required fi",
    "elds{at(1, 0)}Too",
    "l marks: too wet{at(9, 0)}",
  ] {
    bench.print(stroke)
    bench.wait(30ms)
  }

  bench.exchange("", at(1, 19))
  bench.exchange(backspace, "\u{8} \u{8}")
  expect bench.bottom_line() == ""
}

test "a warning in reverse video doesn't take the view from a cursor that the form draws" {
  var bench =
    Bench.showing("\u{1b}[?25l{at(1, 0)}Crate{at(2, 0)}Lender{at(8, 0)}Seal: {reversed(" ")}")
  bench.exchange("1", "{at(8, 6)}1{reversed(" ")}{at(0, 50)}{reversed("Seal too short")}")
  expect bench.shows("Seal: 1") and bench.bottom_line() == " Seal too short"
}
