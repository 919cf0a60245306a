// The styles that the prose, the diagram and the details share.
import extra/tui { Style }

pub const deposit = Style { bold: true }
pub const phrase = Style { underline: true }
pub const skipped = Style { color: :magenta, italic: true }
pub const alarm = Style { color: :red, bold: true }
