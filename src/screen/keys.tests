// What a terminal sends for each key that the tests press.
pub const up = "\x1b[A"
pub const down = "\x1b[B"
pub const right = "\x1b[C"
pub const left = "\x1b[D"
pub const home = "\x1b[H"
pub const end = "\x1b[F"
pub const page_up = "\x1b[5~"
pub const page_down = "\x1b[6~"
pub const shift_tab = "\x1b[Z"
pub const backspace = "\x7f"
pub const delete = "\x1b[3~"

// Ctrl-U, which deletes all that's before the cursor.
pub const clear = "\x15"

// Esc, in a form that other keys can follow at once. After a bare "\x1b", a key counts as Alt.
pub const escape = "\x1b[27u"

pub fn paste(text: Str) -> Text { "\x1b[200~{text}\x1b[201~" }

pub fn alt(key: Str) -> Text { "\x1b{key}" }
