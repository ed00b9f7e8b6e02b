// Measures text before it's drawn.
import extra/tui

// The height of a paragraph once it has been wrapped.
pub fn rows_needed(text: Str, width: Size) -> Size { tui.wrap([tui.Run { text }], width).size }
