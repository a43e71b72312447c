// Reads a drawn frame back, a character at a time.
import extra/tui { Frame, Style }

pub data Mark { glyph: Char, style: Style }

// The rows are from the top down.
pub fn marks_of(frame: Frame) -> List<List<Mark>> {
  frame.runs().map(row => row.flat_map(run => run.text.char_list()
    .map(glyph => Mark { glyph, style: run.style })))
}
