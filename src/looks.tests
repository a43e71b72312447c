// What a player makes of a drawing, on a terminal that may have few colors.
import colors { ColorSupport }
import extra/tui { Style }
import ./chimney { Chimney }
import ./frames { Mark, emulate }
import ./grid { Spot, every_spot, width }
import ./palette
import ./panel

// The world's places, from the top down. The last row is the bottom of the seafloor.
pub data Drawing { rows: List<List<Mark>> }

pub fn Drawing.at(self, spot: Spot) -> Mark { @rows[@rows.size - 1 - spot.y][spot.x] }

// The scene is below the title bar, above the status and key lines, and to the left of the panel.
pub fn scene_on(screen: [List<Mark>], columns: Size = 80) -> Drawing {
  Drawing { rows: screen[1..screen.size - 2].map(row => copy row[..columns - panel.width - 1]) }
}

// The tower in what quitting prints. The result, the seed and the cursor's line are below it.
pub fn tower_in(printed: [u8]) -> Drawing {
  rows = emulate(printed.replace("\n", "\r\n"), printed.split('\n').count())
  Drawing { rows: rows[..rows.size - 3].map(row => copy row[..width]) }
}

// The color that a terminal is told to use, which may stand for many of the game's.
pub fn shade(color: tui.Color, support: ColorSupport) -> Text {
  tui.format_runs([tui.Run { text: "#", style: Style { color } }], support)
}

// Whether a terminal with 16 colors shows this as either of its reds.
pub fn is_red(color: tui.Color) -> Bool {
  [tui.Color.red, :numbered(9)].any(red => shade(red, :ansi16) == shade(color, :ansi16))
}

// What a player sees of a mark. A glyph in its background's color is a blank.
pub fn look(mark: Mark, support: ColorSupport) -> Text {
  if support is :plain | :no_color { return "{mark.glyph}" }
  ink = shade(mark.style.color, support)
  paper = shade(mark.style.background, support)
  if mark.glyph == '█' { return ink }
  if mark.glyph == ' ' or ink == paper { paper } else { "{mark.glyph} {ink} {paper}" }
}

pub table meaning(glyph: Char) -> Str {
  '·'                                    => "band"
  ' ' or '.'                             => "no food"
  '░' or '▒'                             => "core"
  '█' or '▟' or '▙' or '▜' or '▛' or '▓' => "rock"
  else                                   => "something on top"
}

// A borehole or a plug is a mark on its rock's color, and other rock is a block of that color.
pub fn color_of_rock(mark: Mark) -> tui.Color {
  if mark.glyph is '∘' | '×' { mark.style.background } else { mark.style.color }
}

// Whether any of this layer's rock is in sight, in 24-bit color.
pub fn Drawing.shows_layer(self, layer: Size) -> Bool {
  swatch = palette.of_layer(layer).full
  shades = [0.0, 0.13].map(ring => swatch.toward(palette.abyss.full, ring).color())
  @rows.any(row => row.any(mark => shades.has(color_of_rock(mark))))
}

// The colors that each layer's standing rock has, wherever nothing is drawn over it.
pub fn Drawing.shades_by_layer(
  self,
  chimney: Chimney,
  support: ColorSupport,
) -> Map<Int, Set<Text>> {
  var shades = Map<Int, Set<Text>>()
  for spot in every_spot {
    rock = chimney.terrain.at(spot) else continue
    mark = @at(spot)
    if rock.form is not :basalt and (meaning(mark.glyph) == "rock" or mark.glyph is '∘' | '×') {
      shades.get_or_insert(rock.layer, Set()).add(shade(color_of_rock(mark), support))
    }
  }

  shades
}

// The band, the core, foodless water and rock are all in this sea, and no two of them look alike.
pub fn Drawing.expect_distinct_looks(self, support: ColorSupport) {
  var meanings = Map<Text, Text>()
  for row in @rows {
    for mark in row {
      expect meanings.get_or_insert(look(mark, support), meaning(mark.glyph)) == meaning(mark.glyph)
    }
  }

  expect Set.of(meanings.values()).size == 5
}

// With 16 colors, all of this bare tower's rock shows against the sea and isn't red, and each layer
// has one color, which isn't that of the one before it. Returns those colors by layer.
pub fn Drawing.expect_clear_layers(self, chimney: Chimney) -> Map<Int, Text> {
  var sea = Set<Text>(), shades = Map<Int, Text>()
  for row in @rows {
    for mark in row {
      if mark.glyph == ' ' { sea.add(look(mark, :ansi16)) }
    }
  }

  for spot in every_spot {
    rock = chimney.terrain.at(spot) else continue
    color = color_of_rock(@at(spot))
    seen = shade(color, :ansi16)
    expect not sea.has(seen) and not is_red(color)
    if rock.form is not :basalt { expect shades.get_or_insert(rock.layer, seen) == seen }
  }

  for layer, seen in shades { expect shades.get(layer + 1) != seen }
  shades
}
