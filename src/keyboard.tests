// What a handheld sends for its keys.
pub const up = "\u{1b}[A"
pub const down = "\u{1b}[B"
pub const right = "\u{1b}[C"
pub const left = "\u{1b}[D"
pub const page_up = "\u{1b}[5~"
pub const page_down = "\u{1b}[6~"
pub const home = "\u{1b}[H"
pub const end = "\u{1b}[F"
pub const delete = "\u{1b}[3~"
pub const backspace = "\u{7f}"
pub const ctrl_h = "\u{8}"
pub const pan_key = "\u{7}"

// These open the read-back, and dismiss the message on the bottom line.
pub const list_keys = "{pan_key}{pan_key}"
pub const dismiss_keys = "{pan_key}{backspace}\r"
