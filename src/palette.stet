// Every color in the game, for each kind of terminal. No other module can make a Paint, so none
// chooses a stand-in. Red is kept for the worms, so no mineral has it.
import colors { ColorSupport }
import extra/tui
import ./calendar { year_of }
import ./colony { Worm }
import ./grid { Row, height }
import ./habitat { Reading, Verdict }
import ./terrain { Rock }

pub data Rgb { red: u8, green: u8, blue: u8 }

fn rgb(hex: u32) -> Rgb {
  Rgb { red: u8.wrap(hex >> 16), green: u8.wrap(hex >> 8), blue: u8.wrap(hex) }
}

pub fn Rgb.color(self) -> tui.Color { :rgb(@red, @green, @blue) }

// Gives `other` when `amount` is 1 or more, and this color when it's 0 or less.
pub fn Rgb.toward(self, other: Rgb, amount: F64) -> Rgb {
  share = amount.clamp(0.0, 1.0)
  Rgb {
    red: blend(@red, other.red, share),
    green: blend(@green, other.green, share),
    blue: blend(@blue, other.blue, share),
  }
}

fn blend(from: u8, to: u8, share: F64) -> u8 {
  u8((F64(from) + (F64(to) - F64(from)) * share).round().to_int_clamped(0, 255))
}

// The colors of a terminal that has only 16, in the order of their numbers.
type Basic =
  | black
  | red
  | green
  | yellow
  | blue
  | magenta
  | cyan
  | white
  | gray
  | bright_red
  | bright_green
  | bright_yellow
  | bright_blue
  | bright_magenta
  | bright_cyan
  | bright_white

// A color, and the one that's chosen to stand for it among 16. Taking the nearest would merge the
// band and the rock with the sea. A terminal with 256 gets its nearest to the full color, unless
// that would merge with another and `for_256` is chosen.
pub type Paint { pub readonly full: Rgb, for_256: tui.Color? = none, basic: Basic }

fn Rgb.or_basic(self, basic: Basic) -> Paint { Paint { full: self, basic } }

// A color that was chosen has no shades, so it stays as it is.
fn Paint.shaded(self, other: Paint, amount: F64) -> Paint {
  Paint { ..self, full: @full.toward(other.full, amount) }
}

pub fn Paint.color(self, support: ColorSupport) -> tui.Color {
  match support {
    :ansi16 => :numbered(u8(Int(@basic)))
    :ansi256 => @for_256 else @full.color()
    :plain | :no_color | :true_color => @full.color()
  }
}

// The scene and the help's legend share these.
pub const abyss = rgb(0x04070f).or_basic(:black)
pub const sea = rgb(0x08142a).or_basic(:black)
pub const basalt = rgb(0x2b2e38).or_basic(:gray)
pub const hot = rgb(0xff9a2e).or_basic(:bright_yellow)
pub const smoke = rgb(0x6a6470).or_basic(:gray)
pub const band = rgb(0x3fd0b0).or_basic(:bright_cyan)
pub const healthy_worm = rgb(0xff2028).or_basic(:bright_red)
pub const larva = rgb(0xffb3c4).or_basic(:bright_red)
pub const crab = rgb(0xfff3a8).or_basic(:bright_yellow)
pub const white = rgb(0xf4f1e8).or_basic(:bright_white)
pub const crack = white
pub const behind_crack = basalt.full.or_basic(:black)

// These have no stand-ins, so every terminal uses its nearest.
pub const cursor_ink = white.full.color()
pub const cursor_paper = abyss.full.color()
pub const worm_count_ink = healthy_worm.full.color()

// Words and signs outside the scene are on the terminal's own background, which may be white or
// black. So these are middle tones, with a contrast of 3 to 1 against both.
pub const band_ink = rgb(0x008787).or_basic(:bright_blue)
pub const hot_ink = rgb(0xd75f00).or_basic(:red)

pub table ink_of(verdict: Verdict) -> Paint {
  :tolerable => band_ink
  :scalding  => hot_ink
  :airless   => rgb(0x875fd7).or_basic(:magenta)
  :barren    => rgb(0x5f87af).or_basic(:gray)
}

pub fn open_sea(row: Row) -> Paint { sea.shaded(abyss, F64(row) / F64(height)) }

// Among 256 colors, the tint of any more sulfide than this can be the seafloor's gray.
const richest_barren_in_256 = 26

// Returns the ink and the paper. `grain`, from 0 to 1, varies them from place to place.
pub fn of_water(reading: Reading, row: Row, grain: F64) -> (Paint, Paint) {
  clear = open_sea(row).full
  tint = tinted(clear, reading, grain)
  match reading.verdict() {
    :tolerable =>
      (tint.toward(band.full, 0.25 + 0.4 * grain).or_basic(band.basic), tint.or_basic(:blue))
    :scalding => (tint.toward(abyss.full, 0.4).or_basic(hot.basic), tint.or_basic(sea.basic))
    :airless =>
      (tint.toward(abyss.full, 0.3 + 0.4 * grain).or_basic(:yellow), tint.or_basic(sea.basic))
    :barren => {
      fainter = Reading { ..reading, sulfide: min(reading.sulfide, richest_barren_in_256) }
      paper = Paint { full: tint, for_256: tinted(clear, fainter, grain).color(), basic: sea.basic }
      (tint.toward(white.full, 0.25).or_basic(:gray), paper)
    }
  }
}

fn tinted(clear: Rgb, reading: Reading, grain: F64) -> Rgb {
  match reading.verdict() {
    :barren => clear.toward(band.full, F64(reading.sulfide) / 350.0)
    :tolerable => clear.toward(band.full, 0.18)
    :scalding | :airless => {
      smoky = clear.toward(smoke.full, 0.55 + 0.25 * grain)
      smoky.toward(hot.full, (F64(reading.heat) - 25.0) / 150.0)
    }
  }
}

// A young worm has the water behind it, and among 256 colors a faded red is one of the core's.
pub const fading_worm_in_256 = rgb(0xaf0000).color()

// A sick worm fades.
pub fn of_worm(worm: Worm) -> Paint {
  Paint {
    full: smoke.full.toward(healthy_worm.full, F64(worm.health) / 120.0),
    for_256: if worm.is_well() or worm.is_adult() { none } else { fading_worm_in_256 },
    basic: if worm.is_well() { healthy_worm.basic } else { :red },
  }
}

// The glow around an adult worm's head.
pub fn behind_worm(worm: Paint) -> Paint { sea.shaded(worm, 0.22) }

// These go gradually round the color wheel, so that layers from the same years look related. Among
// 256 colors, each has the numbers of two that nothing else in the scene uses.
table Mineral  | color: Rgb    | dark_256: u8 | bright_256: u8 {
  sphalerite   | rgb(0x6c6a78) | 60           | 245
  pyrrhotite   | rgb(0x8a6f55) | 101          | 180
  goethite     | rgb(0xcf8236) | 172          | 215
  chalcopyrite | rgb(0xe3b83e) | 136          | 220
  sulfur       | rgb(0xc3cf5c) | 106          | 185
  atacamite    | rgb(0x56b56e) | 65           | 77
  opal         | rgb(0x4fb8c4) | 31           | 80
  covellite    | rgb(0x5585dd) | 25           | 69
  bornite      | rgb(0x9370d4) | 97           | 141
  barite       | rgb(0xb9a3c4) | 139          | 183
  anhydrite    | rgb(0xd8d2c0) | 144          | 187
}

// Each mineral makes two layers: a dark one, and then a bright one.
fn mineral_of(layer: Size) -> Mineral { Mineral.all[layer / 2 % Mineral.all.size] }

fn is_dark(layer: Size) -> Bool { layer % 2 == 0 }

// Dark and bright take turns, as the layers' names say. So do the hues, since some terminals have
// no bright backgrounds.
const basic_layers: [Basic; 8] = [
  :white,
  :bright_green,
  :magenta,
  :bright_cyan,
  :green,
  :bright_white,
  :cyan,
  :bright_magenta,
]

// The color of a layer's swatch, which its rock's are shades of.
pub fn of_layer(layer: Size) -> Paint {
  // Red is the worms', black, blue and yellow are the water's, and gray is the seafloor's.
  claim result.basic is not :red | :bright_red | :black | :blue | :yellow | :bright_yellow | :gray

  mineral = mineral_of(layer)
  Paint {
    full: mineral.color.toward(abyss.full, if is_dark(layer) { 0.3 } else { 0.0 }),
    for_256: :numbered(if is_dark(layer) { mineral.dark_256 } else { mineral.bright_256 }),
    basic: basic_layers[layer % basic_layers.size],
  }
}

pub proof fn each_layer_differs_from_the_last(layer: Size) {
  claim layer == 0 or of_layer(layer).basic != of_layer(layer - 1).basic
}

pub proof fn colors_of_256_repeat_after_22(layer: Size, other: Size) {
  claim (of_layer(layer).color(:ansi256) == of_layer(other).color(:ansi256))
    == (layer % 22 == other % 22)
}

pub fn layer_name(layer: Size) -> Text {
  "{if is_dark(layer) { "dark" } else { "bright" }} {mineral_of(layer).name}"
}

// Every other year's rock is a little darker, so that a long layer has growth rings.
pub fn rock_in_tower(rock: Rock) -> Paint {
  if rock.form is :basalt { return basalt }
  of_layer(rock.layer).shaded(abyss, if year_of(rock.laid_at) % 2 == 0 { 0.13 } else { 0.0 })
}

// It's dimmer than in the bare tower, so that the worms stand out.
pub fn rock_under_water(rock: Rock, grain: F64) -> Paint {
  rock_in_tower(rock).shaded(sea, 0.25 + 0.12 * grain)
}

// These two are dark, so that they show in any layer.
pub fn mark_on(rock: Paint) -> Paint { rock.full.toward(abyss.full, 0.55).or_basic(:black) }

pub fn pipe_lining(rock: Paint) -> Paint { rock.full.toward(abyss.full, 0.5).or_basic(:black) }

test "in 24-bit color, a layer's color first comes again after 22 layers" (layer: u16) {
  for later in 1..=22 {
    expect (of_layer(Int(layer) + later).full == of_layer(layer).full) == (later == 22)
  }
}

expect abyss.full.toward(white.full, 0.0) == abyss.full
expect abyss.full.toward(white.full, 7.0) == white.full
expect rgb(0x000000).toward(rgb(0x204060), 0.5) == rgb(0x102030)
