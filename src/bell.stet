// Hearing a form's beep, which a Pane drops. The same byte also ends a window title, where it's
// silent.
pub type Listener = in_text | after_escape | in_command

const escape = 0x1b
const bell_byte = 0x07

// Returns whether this piece of output rings the bell.
pub fn Listener.hears_bell(edit self, output: [u8]) -> Bool {
  var rings = false
  for byte in output {
    if byte == escape {
      self = :after_escape
    } else if byte == bell_byte {
      rings = rings or self is not :in_command
      self = :in_text
    } else if self is :after_escape {
      self = if byte == ']' { :in_command } else { :in_text }
    }
  }

  rings
}

test "a beep rings and a title doesn't, however the output is split" {
  (output, rings) = each(
    ("a\u{1b}[m\u{7}", true),
    ("\u{1b}]0;Crates\u{7}a", false),
    ("\u{1b}]0;Crates\u{1b}\\\u{7}", true),
  )

  split = each(0..output.size)
  var listener = Listener.in_text
  first = listener.hears_bell(output[..split])
  expect (listener.hears_bell(output[split..]) or first) == rings
}
