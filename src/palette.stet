// The game's colors. Red is kept for the worms, so no mineral has it.
import extra/tui
import ./habitat { Verdict }

pub data Rgb { red: u8, green: u8, blue: u8 }

fn rgb(hex: u32) -> Rgb {
  Rgb { red: u8.wrap(hex >> 16), green: u8.wrap(hex >> 8), blue: u8.wrap(hex) }
}

pub fn Rgb.color(self) -> tui.Color { :rgb(@red, @green, @blue) }

// Gives `other` when `amount` is 1 or more, and this color when it's 0 or less.
pub fn Rgb.toward(self, other: Rgb, amount: F64) -> Rgb {
  share = amount.clamp(0.0, 1.0)
  Rgb {
    red: blend(@red, other.red, share),
    green: blend(@green, other.green, share),
    blue: blend(@blue, other.blue, share),
  }
}

fn blend(from: u8, to: u8, share: F64) -> u8 {
  u8((F64(from) + (F64(to) - F64(from)) * share).round().to_int_clamped(0, 255))
}

pub const abyss = rgb(0x04070f)
pub const sea = rgb(0x08142a)
pub const basalt = rgb(0x2b2e38)
pub const hot = rgb(0xff9a2e)
pub const smoke = rgb(0x6a6470)
pub const band = rgb(0x3fd0b0)
pub const white = rgb(0xf4f1e8)

pub table of_verdict(verdict: Verdict) -> Rgb {
  :tolerable => band
  :scalding  => hot
  :airless   => rgb(0xb0a0c8)
  :barren    => rgb(0x6f93c9)
}

// Each layer is the next of these, and no two in a row look alike.
pub table Mineral | title: Str     | color: Rgb {
  pyrrhotite      | "pyrrhotite"   | rgb(0x6b5a4a)
  sphalerite      | "sphalerite"   | rgb(0x565a70)
  silica          | "silica"       | rgb(0x8a8d94)
  chalcopyrite    | "chalcopyrite" | rgb(0xd9ae3a)
  bornite         | "bornite"      | rgb(0x8a5fc0)
  atacamite       | "atacamite"    | rgb(0x45a878)
  goethite        | "goethite"     | rgb(0xb8702f)
  covellite       | "covellite"    | rgb(0x4673cc)
  sulfur          | "sulfur"       | rgb(0xc9d05a)
  opal            | "opal"         | rgb(0x58b5c4)
  anhydrite       | "anhydrite"    | rgb(0xd8d2c0)
}

pub fn mineral_of(layer: Size) -> Mineral { Mineral.all[layer % Mineral.all.size] }

expect abyss.toward(white, 0.0) == abyss and abyss.toward(white, 7.0) == white
expect rgb(0x000000).toward(rgb(0x204060), 0.5) == rgb(0x102030)
