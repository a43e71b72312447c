// Whether a word or a sign can be read, whatever the terminal's theme.
import colors { ColorSupport }
import extra/tui { Color, Run, Style }
import ./frames { emulate }

// xterm's values for the 16 colors.
const basic_colors: [u32; 16] = [
  0x000000, 0xcd0000, 0x00cd00, 0xcdcd00, 0x0000ee, 0xcd00cd, 0x00cdcd, 0xe5e5e5,
  0x7f7f7f, 0xff0000, 0x00ff00, 0xffff00, 0x5c5cff, 0xff00ff, 0x00ffff, 0xffffff,
]

const named_colors: [Color; 8] = [:black, :red, :green, :yellow, :blue, :magenta, :cyan, :white]

// The rest of the 256 are a cube of these levels, and then 24 grays.
const levels = [0, 95, 135, 175, 215, 255]

fn channels(number: Int) -> List<Int> {
  if number < 16 {
    return [16, 8, 0].map(shift => Int(basic_colors[number] >> shift) % 256)
  }

  if number >= 232 { return List.filled(3, 8 + 10 * (number - 232)) }
  [36, 6, 1].map(place => levels[(number - 16) / place % 6])
}

// From 0 for black to 1 for white. It's none for the terminal's own color.
fn luminance(color: Color) -> F64? {
  values: List<Int> = match color {
    :rgb(red, green, blue) => [Int(red), Int(green), Int(blue)]
    :numbered(number) => channels(number)
    else => channels(try named_colors.find(color))
  }

  light = values.map(value => colors.srgb_to_linear(F64(value) / 255.0))
  0.2126 * light[0] + 0.7152 * light[1] + 0.0722 * light[2]
}

// Whether the colors that the terminal is sent have a contrast of 3 to 1, both where its own are
// black on white and where they're white on black.
pub fn is_readable(style: Style, support: ColorSupport) -> Bool {
  sent = emulate(tui.format_runs([Run { text: "#", style }], support).bytes, 1)[0][0].style

  // There's no telling how faint a color gets when it's dim.
  if sent.dim and sent.color is not :usual { return false }
  [0.0, 1.0].all(theme => {
    ink = luminance(sent.color) else (1.0 - theme)
    paper = luminance(sent.background) else theme
    max(ink, paper) + 0.05 >= 3.0 * (min(ink, paper) + 0.05)
  })
}

test "of the 16 colors, only the reds, the magentas, gray and bright blue suit both themes" {
  numbers = List.filled_by(16, number => u8(number))
  expect numbers.filter(number => is_readable(Style { color: :numbered(number) }, :ansi16))
    == [1, 5, 8, 9, 12, 13]
}

expect is_readable(Style { dim: true }, :true_color)
expect is_readable(Style { color: :rgb(148, 148, 148) }, :true_color)
expect not is_readable(Style { color: :rgb(149, 149, 149) }, :true_color)
expect not is_readable(Style { color: :rgb(78, 78, 78) }, :ansi256)
expect is_readable(Style { color: :white, background: :black }, :ansi16)
expect not is_readable(Style { background: :black }, :ansi16)
