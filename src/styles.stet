// The styles that the prose, the diagram and the details share.
import extra/tui { Style }
import ./order { Standing }

pub const deposit = Style { bold: true }
pub const skipped = Style { color: :magenta, italic: true }
pub const alarm = Style { color: :red, bold: true }
pub const muted = Style { dim: true }
pub const disputed = Style { color: :red }

// For a deposit, as seen from the one at the caret.
pub table of_standing(standing: Standing) -> Style {
  :younger  => Style { color: :green, bold: true }
  :older    => Style { color: :yellow, bold: true }
  :same     => Style { color: :cyan, bold: true }
  :disputed => alarm
  :unknown  => muted
}
