// What a key or a paste does, and the bytes that the form is sent for it.
import extra/tui
import ./echo { Key }
import ./grid { cells_of }

pub fn text_typed(event: tui.Event) -> Text {
  match event {
    :key(:char(char), :plain) => "{char}"
    :paste(text) => text
    else => ""
  }
}

// A scanner may end its value with a line feed, or paste the line's end.
pub fn has_enter(event: tui.Event) -> Bool {
  event is :key(:enter, :plain) | :key(:char('j'), :ctrl)
    or text_typed(event).chars.any(char => char is '\r' | '\n')
}

// Some terminals send Ctrl-H for it.
pub fn is_backspace(event: tui.Event) -> Bool {
  event is :key(:backspace, :plain) | :key(:char('h'), :ctrl)
}

// Whether an event is anything but characters or Backspace.
pub fn is_command(event: tui.Event) -> Bool {
  match event {
    :key(:char(_), :plain) => false
    :paste(text) => text.chars.any(char => char is '\t' | '\r' | '\n')
    else => not is_backspace(event)
  }
}

// Returns what an event's echo should do, or none if it shouldn't move the cursor at all.
pub fn keys_to_echo(event: tui.Event) -> List<Key>? {
  match event {
    :key(:char('l'), :ctrl) => none  // By custom, this only asks for a repaint.
    :key(:right, :plain) => [Key.right]
    :key(:left, :plain) => [Key.left]
    :key(_, _) if is_backspace(event) => [Key.erase]
    :key(_, _) | :paste(_) => cells_of(text_typed(event)).map(cell => Key.text(cell.char))
    else => none
  }
}

// Esc and then [ or O is read as an Alt key if no sequence comes of it.
pub fn without_escape(event: tui.Event) -> tui.Event {
  if event is :key(:char(char), :alt) { :key(:char(char), :plain) } else { event }
}

// This comes between the values in a GS1 barcode.
const separator = '\u{1d}'

// Returns what the form is sent for an event. A Pane would take the separators out of a paste.
pub fn encode(event: tui.Event, pane: tui.Pane) -> List<u8> {
  :paste(text) = event else return pane.encode_event(event, 0, 0)

  // If the form has asked for them, two markers of the same size go around a paste.
  markers = pane.encode_event(:paste(""), 0, 0)
  size = markers.size / 2
  values = text.split(separator).map(value => {
    bytes = pane.encode_event(:paste(value), 0, 0)
    copy bytes[size..bytes.size - size]
  })

  concat([markers[..size], values.join([separator]), markers[size..]])
}
