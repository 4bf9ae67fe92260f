// Telling whether the form printed its way to the cursor or sent it there, which a Pane doesn't
// say.

type State = in_text | after_escape | in_charset | in_sequence

pub type Pen {
  // How many characters have been printed since anything else was done, apart from setting a style.
  pub readonly run: Size = 0,
  pub readonly printed: Size = 0,  // How many in all, since it was lifted.
  state: State = :in_text,
}

const escape = 0x1b

pub fn Pen.new() -> Pen { Pen {} }

pub fn Pen.lift(edit self) {
  @run = 0
  @printed = 0
}

pub fn Pen.follow(edit self, output: [u8]) {
  for byte in output {
    match (replace(edit @state, :in_text), byte) {
      (_, _) if byte == escape => @state = :after_escape
      (:after_escape, '(' | ')') => @state = :in_charset
      (:after_escape, '[') | (:in_sequence, ' '..='?') => @state = :in_sequence
      (:in_charset, _) | (:in_sequence, 'm' | 'h' | 'l') => {}
      (:in_text, 0x80..=0xbf) => {}  // The rest of a character.
      (:in_text, ' '..=0xff) => {
        @run += 1
        @printed += 1
      }
      else => @run = 0
    }
  }
}

test "a move ends a run of text and a style doesn't, however the output is split" {
  (output, run) = each(
    ("ab\u{1b}[5;3Hcé", 2),
    ("a\u{1b}[4m \u{1b}(B\u{1b}[m\u{1b}[?25h", 2),
    ("\u{8} \u{8}", 0),
    ("ab\u{1b}8", 0),
  )

  split = each(0..output.size)
  var pen = Pen.new()
  pen.follow(output.bytes[..split])
  pen.follow(output.bytes[split..])
  expect pen.run == run
}
