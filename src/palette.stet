// What each color means. Shapes say the same, so the screen also works without color.
import extra/tui { Style }

pub const plain = Style {}
pub const muted = Style { dim: true }
pub const strong = Style { bold: true }
pub const selected = Style { color: :yellow, bold: true }
pub const marker = Style { ..selected, reverse: true }
pub const aside = Style { color: :magenta, bold: true }

// A cycle is colored by the way that it goes from its start to its end.
pub fn direction(is_heating: Bool) -> Style {
  Style { color: if is_heating { :red } else { :cyan } }
}
