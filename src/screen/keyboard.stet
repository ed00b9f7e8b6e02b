// How the terminal's bytes are read as keys.
import extra/term_ui as ui

pub const options = ui.Options { uses_alt: false, uses_mouse: false }
