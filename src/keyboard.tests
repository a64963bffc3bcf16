// What a terminal sends for each key, for tests to type.

pub const up = "\x1b[A"
pub const down = "\x1b[B"
pub const right = "\x1b[C"
pub const left = "\x1b[D"
pub const home = "\x1b[H"
pub const end = "\x1b[F"
pub const page_up = "\x1b[5~"
pub const page_down = "\x1b[6~"
pub const delete = "\x1b[3~"
pub const backspace = "\x7f"
pub const tab = "\t"
pub const enter = "\r"
pub const escape = "\x1b"

pub const interrupt = "\x03"    // Ctrl-C
pub const discard = "\x04"      // Ctrl-D
pub const open_editor = "\x05"  // Ctrl-E
pub const lock = "\x0b"         // Ctrl-K
pub const cast_key = "\x0f"     // Ctrl-O
pub const quit = "\x11"         // Ctrl-Q
pub const reload = "\x12"       // Ctrl-R
pub const redo = "\x19"         // Ctrl-Y
pub const undo = "\x1a"         // Ctrl-Z

pub fn pasted(text: Str) -> Text { "\x1b[200~{text}\x1b[201~" }
