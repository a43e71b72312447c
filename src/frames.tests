// Reads a drawn frame back, a character at a time.
import extra/tui { Frame, Style }

pub data Mark { glyph: Char, style: Style }

// The rows are from the top down.
pub fn marks_of(frame: Frame) -> List<List<Mark>> {
  frame.runs().map(row => row.flat_map(run => run.text.char_list()
    .map(glyph => Mark { glyph, style: run.style })))
}

pub fn text_of(marks: [Mark]) -> Text { marks.map(mark => "{mark.glyph}").join("") }

// What a terminal with 80 columns shows after this output.
pub fn emulate(output: [u8], rows: Int) -> List<List<Mark>> {
  var pane = tui.Pane.new(80, rows, 0)
  _ = pane.push(output)
  marks_of(pane.frame(0))
}
