// What the screens share in laying out their text.
import extra/term_ui as ui
import extra/tui { Run }

// One row of text in several styles, which is cut short if it doesn't fit.
pub fn line(take runs: List<Run>) { ui.styled_text(runs, wraps: false) }
