// Which keys are the relay's, and which are the form's.
import extra/tui
import ./keys { is_backspace }
import ./read_back { Motion }
import ./view { Room }

// No GS1 barcode has this in it.
pub const default_pan_key = tui.Keystroke { key: :char('g'), mods: :ctrl }

// What the relay's keys are doing to the handheld.
pub type Mode = following | panning | reading_back

pub type Action =
  | send
  | ignore
  | start_panning
  | return_to_cursor
  | read_back
  | pan(down: Int, right: Int)
  | move(Motion)
  | dismiss

pub fn action_for(event: tui.Event, pan_key: tui.Keystroke, mode: Mode, room: Room) -> Action {
  // Only the pan key takes the view from the cursor, and until then every other key is the form's.
  claim if mode is :following {
    if tui.Keystroke.from_event(event) == pan_key {
      result is :start_panning
    } else {
      result is :send
    }
  }

  // The pan key opens the read-back, and it, Esc and Enter close it.
  claim (result is :read_back) == (mode is :panning and tui.Keystroke.from_event(event) == pan_key)
  claim if mode is :reading_back
      and (tui.Keystroke.from_event(event) == pan_key or event is :key(:escape | :enter, :plain)) {
    result is :return_to_cursor
  }

  // While panning or reading back, the form gets every key and paste but those that the relay uses.
  claim if mode is not :following and event is :key(_, _) | :paste(_) {
    (result is not :send)
      == (tui.Keystroke.from_event(event) == pan_key
        or event
          is :key(:up | :down | :left | :right | :page_up | :page_down | :home | :end, :plain)
        or event is :key(:backspace | :delete | :escape | :enter, :plain) | :key(:char('h'), :ctrl))
  }

  if tui.Keystroke.from_event(event) == pan_key {
    return match mode {
      :following => :start_panning
      :panning => :read_back
      :reading_back => :return_to_cursor
    }
  }

  if mode is :following { return :send }
  if is_backspace(event) { return :dismiss }
  match event {
    :key(key, :plain) if mode is :reading_back and motion_for(key) is some(motion) => :move(motion)
    :key(key, :plain) => panning_action(key, room)
    :key(_, _) | :paste(_) => :send
    else => :ignore
  }
}

// No form is wider than this.
const all_the_way = 0xffff

fn panning_action(key: tui.Key, room: Room) -> Action {
  stride = room.columns.ceil_div(3)
  match key {
    :up => :pan(-1, 0)
    :down => :pan(1, 0)
    :left => :pan(0, -stride)
    :right => :pan(0, stride)
    :page_up => :pan(-room.rows, 0)
    :page_down => :pan(room.rows, 0)
    :home => :pan(0, -all_the_way)
    :end => :pan(0, all_the_way)
    :delete => :dismiss
    :escape | :enter => :return_to_cursor
    else => :send
  }
}

fn motion_for(key: tui.Key) -> Motion? {
  match key {
    :up => :line_up
    :down => :line_down
    :page_up => :page_up
    :page_down => :page_down
    :home => :first_page
    :end => :last_page
    :left => :previous_problem
    :right => :next_problem
    else => none
  }
}
