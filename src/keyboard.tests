// What a terminal sends for the keys that aren't characters.
pub const up = "\x1b[A"
pub const down = "\x1b[B"
pub const right = "\x1b[C"
pub const left = "\x1b[D"
pub const home = "\x1b[H"
pub const end = "\x1b[F"
pub const escape = "\x1b"
pub const backspace = "\x7f"
pub const delete = "\x1b[3~"
pub const back_tab = "\x1b[Z"
pub const clear_line = "\x15"
pub const ctrl_c = "\x03"
pub const ctrl_z = "\x1a"

pub fn with_alt(key: Str) -> Text { escape + key }
