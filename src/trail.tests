import ./grid { cells_of }
import ./helpers { focus_at, reversed, screen_of }
import ./news { phrases_on }

fn place_in(marked: Str) -> (Size, Size)? {
  for row, cells in screen_of(marked).rows {
    if cells.find_where(cell => cell.char == '@') is some(column) { return (row, column) }
  }

  none
}

// Each screen has an @ before the insertion point, but the second has none if there's no echo.
// Among the keys, < is Backspace and a tab is any command.
fn expect_echo(was: Str, presses: Str, now: Str) {
  var keys = List<Key>(), last_command: Size? = none
  for char in presses.chars {
    match char {
      '\t' => last_command = keys.size
      '<' => keys.push(:erase)
      else => keys.append(cells_of("{char}").map(cell => Key.text(cell.char)))
    }
  }

  (before, after) = (screen_of(was.replace("@", "")), screen_of(now.replace("@", "")))
  (row, column) = place_in(was) else panic("no insertion point")
  focus = focus_at(before, row, column)
  warnings = phrases_on(before).filter(phrase => phrase.is_warning)
  trail = Search { before, after, focus, keys, last_command, printed: now.size, warnings }.trail()
  expect trail.last().map(each => (each.row, each.end)) == place_in(now)
}

test "an echo is found in my field, however the form shows it" {
  expect_echo("Seal: [@    ]", "ab", "Seal: [AB@  ]")
  expect_echo("Seal: [@    ]", "ab", "Seal: [**@  ]")
  expect_echo("Seal: [@    ]", "箱", "Seal: [箱@  ]")
  expect_echo("Seal: [@    ]", "1x2", "Seal: [12@  ]")
  expect_echo("Seal: [12@  ]", "3456  ", "Seal: [1234@]")
  expect_echo("Date: [@     ]", "0801", "Date: [08/01@]")
  expect_echo("Time: [09:@41]", "5", "Time: [09:5@1]")
  expect_echo("Note: [all well@ ]", "\tl", "Note: [l@all well]")
  expect_echo("Note: [a tal@]", "l", "Note: [ tall@]")
  expect_echo("Value: 1,234@", "5", "Value: 12,345@")
  expect_echo("Lender: @", "r", "Lender: R@otterdam")
}

test "a Backspace leaves the insertion point on the cell that it erased" {
  expect_echo("Seal: 123@..", "<<", "Seal: 1@....")
  expect_echo("Seal: 1@", "<<", "Seal: @")
  expect_echo("Seal: 123@_", "<", "Seal: 12@_")
  expect_echo("Note: [all well@]", "\t<", "Note: [all @ell ]")
  expect_echo("Seal: @\n\nNote: wet", "\t<", "Seal:\n\nNote: we@")
  expect_echo("Seal: @\n\nNote: [wet]", "\t<<<<<", "Seal:\n\nNote: [@   ]")
}

test "typing is followed into other fields" {
  expect_echo("A: [@ ] B: [  ] C: [  ]", "1\t1\t12", "A: [1] B: [1 ] C: [12@]")
  expect_echo("A: [@  ] B: [  ]", "123", "A: [12] B: [3@ ]")
  expect_echo("A: [@  ] B: [00]", "\t7", "A: [  ] B: [7@0]")
  expect_echo("A: @\n\nSeal required:", "\t7", "A:\n\nSeal required: 7@")
  expect_echo("A: @\n\nB:\nSize", "\tlid 5", "A:\n\nB: lid 5@\nSize 5")
  expect_echo("A: @", "\tlid", "A:\n\nNote: lid@")
  expect_echo("A: @", "\t7\t", "A:\n\nNote: [7@  ]")
}

test "a character that's new in several places is the one in my field, or none" {
  expect_echo("A: [@ ]\nB: [ ]", "7", "A: [7@]\nB: [7]")
  expect_echo("A: [@  ]\nB: [  ]", "77", "A: [7@ ]\nB: [7 ]")
  expect_echo("A: [@ ]\nB: [ ]\nC: [ ]", each("7", "\t7"), "A: [ ]\nB: [7]\nC: [7]")
  expect_echo("A: [@ ]\nB: [ ]", "\t7", "A: [ ]\nB: [7]\nCrate 7 is next")
  expect_echo("A: [@ ]\nB: [7]\nC: [7]", "\t<", "A: [ ]\nB: [ ]\nC: [ ]")
}

test "what the form writes by itself isn't my typing" {
  expect_echo("A: [@ ]\n09:41:06", each("7", "\t7"), "A: [ ]\n09:41:07")
  expect_echo(reversed("@Report  9:41 "), "2", reversed("Report  9:42 "))
  expect_echo("A: 1@______", "  ", "A: 1_____")
  expect_echo("A: [@ ]\n9:41", "<", "A: [ ]\n9 41")
  expect_echo("A: [@  ]\nSize 0", "a1", "A: [a@ ]\nSize 1")
  expect_echo("A: [@  ]\nScans 3", "47\t", "A: [  ]\nScans 4")
  expect_echo(
    "A: [@ ]",
    "x",
    "A: [ ]\n{each("Box full", "Unknown key: x", "Error: [x]", "ERROR    x")}",
  )
  expect_echo("A: [@ ]\nInvalid key: 6", "7", "A: [ ]\nInvalid key: 7")
  expect_echo("A: [@ ]\nERROR no crate 447", "4471\t", "A: [ ]\nERROR no crate 4471")
  expect_echo("A: [@ ]\nSaved", "<".repeat(each(1, 30)), "A: [ ]")
  expect_echo("@Menu\n\nItem 1", "2", "Menu\n{reversed(" ")}\nItem 2")
  expect_echo("@Menu", "2", "Menu\n1    {reversed("Lid")}\n2    Base")
}
