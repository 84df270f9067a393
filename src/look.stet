// The styles and small pieces that the screens share. Nothing is told by color alone.
import extra/term_ui as ui
import extra/tui { Run, Style }

pub const plain = Style {}
pub const strong = Style { bold: true }
pub const muted = Style { dim: true }
pub const editable = Style { color: :cyan }
pub const moved = Style { color: :yellow, bold: true }
pub const good = Style { color: :green, bold: true }
pub const bad = Style { color: :red, bold: true }

pub fn run(text: Str, style: Style = plain) -> Run { Run { text, style } }

pub fn line(take runs: List<Run>) { ui.styled_text(runs, wraps: false) }

// Lists keys and what they do, along the bottom of a screen.
pub fn key_hints(hints: [(Str, Str)]) {
  line(hints.flat_map(((key, action)) => [run(" {key}", strong), run(" {action}  ", muted)]))
}
