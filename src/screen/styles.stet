// Color only adds emphasis. Everything is also told by a mark or a word.
import extra/tui { Style }

pub const plain = Style {}
pub const muted = Style { dim: true }
pub const heading = Style { color: :magenta, bold: true }
pub const good = Style { color: :green, bold: true }
pub const bad = Style { color: :red }
pub const later = Style { color: :yellow }
pub const due = Style { color: :yellow, bold: true }
pub const under_way = Style { color: :cyan }
pub const open_tab = Style { ..heading, underline: true }
