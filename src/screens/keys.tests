// What a terminal sends for each key.

pub const step_in = "\x0f"
pub const read_as = "\x14"
pub const unquote = "\x15"
pub const undo = "\x1a"
pub const redo = "\x19"
pub const save = "\x13"
pub const quit = "\x11"
pub const ctrl_a = "\x01"
pub const ctrl_c = "\x03"
pub const ctrl_e = "\x05"
pub const ctrl_h = "\x08"

pub const escape = "\x1b"
pub const enter = "\r"
pub const tab = "\t"
pub const backspace = "\x7f"
pub const delete = "\x1b[3~"
pub const alt_delete = "\x1b[3;3~"

pub const up = "\x1b[A"
pub const down = "\x1b[B"
pub const right = "\x1b[C"
pub const left = "\x1b[D"
pub const alt_left = "\x1b[1;3D"
pub const home = "\x1b[H"
pub const end = "\x1b[F"
pub const text_start = "\x1b[1;5H"
pub const text_end = "\x1b[1;5F"
pub const page_up = "\x1b[5~"
pub const page_down = "\x1b[6~"

pub fn paste(text: Str) -> Text { "\x1b[200~{text}\x1b[201~" }
