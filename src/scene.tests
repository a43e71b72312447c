// These draw the whole world, and compare each character with what's in that place.
import ./frames { Mark, marks_of }
import ./looks { Drawing, color_of_rock, is_red, meaning, shade }
import ./palette { Rgb }

// The cursor is kept out of the way, in the seafloor.
const corner = Spot { x: 0, y: 0 }

fn sea_of(world: World, support: ColorSupport = :true_color) -> Drawing {
  var frame = Frame.new((width, height))
  draw(edit frame, world, corner, support)
  Drawing { rows: marks_of(frame) }
}

fn layers_of(world: World, newest: Size, support: ColorSupport = :true_color) -> Drawing {
  var frame = Frame.new((width, height))
  draw_layers(edit frame, world, newest, support)
  Drawing { rows: marks_of(frame) }
}

// Drills low on each side in turn for five years, and then leaves the spires to age. The tests
// make sure that this game has all that they look for, so a change of balance may need a new seed.
fn play(ticks: Int, look: fn(World)) -> World {
  var world = World.new(3)
  for tick in 0..ticks {
    if tick < 1200 and tick % 150 == 0 {
      aim = Spot { x: if tick % 300 == 0 { 22 } else { 34 }, y: 3 + tick / 300 }
      _ = world.drill(aim) catch _ { panic("there's a bit, and a wall") }
    }

    if tick == 160 {
      world.plug(world.chimney.vents.open[0].mouth) catch _ { panic("there are three vents") }
    }

    _ = world.step()
    look(world)
  }

  world
}

// What's seen of a worm in this place, which may be the plume of the one below.
fn worm_glyph(world: World, spot: Spot) -> Str? {
  worms = world.colony.worms
  if worms.get(spot) is some(worm) {
    if worm.growth < 100 { return "╻" }
    above = Spot { x: spot.x, y: spot.y + 1 }
    if not worms.has(above) and not world.chimney.terrain.is_rock(above) { return "┃" }
    return if worm.health >= 90 { "♦" } else { "◊" }
  }

  below = try worms.get(try spot.moved(0, -1))
  if below.growth < 100 or world.chimney.terrain.is_rock(spot) { return none }
  if below.health >= 90 { "♦" } else { "◊" }
}

table rock_glyphs(form: Form) -> Str {
  :basalt or :crust => "█▟▙▜▛"
  :borehole         => "∘"
  :plug             => "×"
  :rubble           => "▓"
}

// The glyphs that may stand for a place, from what's in front to what's behind.
fn sea_glyphs(world: World, spot: Spot) -> Text {
  chimney = world.chimney
  if spot == corner { return "+" }
  if chimney.vents.open.first_where(vent => vent.mouth == spot) is some(vent) {
    return "{vent.name()}"
  }

  if chimney.vents.open.any(vent => vent.pipe.has(spot)) { return "│─┼┤├┴┬╯╰╮╭" }
  if chimney.debris.any(piece => piece.spot == spot) { return "▚▞" }
  if chimney.crack is some(crack) and crack.neck.has(spot) { return "/\\" }
  if world.crabs.any(crab => crab.spot == spot) { return "ж" }
  if worm_glyph(world, spot) is some(glyph) { return glyph }
  if world.larvae.any(larva => larva.spot == spot) { return "•" }
  if chimney.terrain.at(spot) is some(rock) { return rock_glyphs(rock.form) }
  reading = world.water.reading(spot)
  if reading.heat > 40 or reading.oxygen < 50 {
    "░▒"
  } else if reading.sulfide < 30 {
    " ."
  } else {
    "·"
  }
}

// A spire falls quickly, so it's looked at more often.
fn is_sampled(world: World) -> Bool {
  world.tick % 60 == 0 or (not world.chimney.debris.is_empty() and world.tick % 10 == 0)
}

test "the sea shows everything in its place, and nothing that isn't there" {
  set_time_limit(120s)
  var seen = Set<Char>()
  _ = play(2400, world => {
    if not is_sampled(world) { return }
    drawing = sea_of(world)
    for spot in every_spot {
      mark = drawing.at(spot)
      expect sea_glyphs(world, spot).contains("{mark.glyph}")
      expect mark.glyph == ' ' or mark.style.color != mark.style.background
      seen.add(mark.glyph)
    }
  })

  for glyph in "╻┃♦◊ж•▚/∘×▓·░B".chars { expect seen.has(glyph) }
}

test "a healthy worm is red, in the sea and on the finished tower" {
  world = play(300, _ => {})
  drawing = if each(true, false) {
    sea_of(world)
  } else {
    layers_of(world, world.chimney.layers.size - 1)
  }

  plumes = every_spot.map(spot => drawing.at(spot)).filter(mark => mark.glyph == '♦')
  expect plumes.size >= 3
  for plume in plumes {
    expect plume.style.color is :rgb(red, green, blue) and red > 200 and green < 60 and blue < 60
  }
}

fn Mark.rock_color(self) -> Rgb {
  :rgb(red, green, blue) = color_of_rock(self) else panic("the scene is drawn in 24-bit color")
  Rgb { red, green, blue }
}

// The color of a rock's layer, which is a little darker if it's from an even year.
fn mineral_color(rock: Rock) -> Rgb {
  if rock.form is :basalt { return palette.basalt.full }
  palette.of_layer(rock.layer).full
    .toward(palette.abyss.full, if rock.laid_at / 240 % 2 == 1 { 0.13 } else { 0.0 })
}

test "the layers screen gives each layer its own color, and leaves a ghost of the newer ones" {
  world = play(700, _ => {})
  for newest in 0..world.chimney.layers.size {
    drawing = layers_of(world, newest)
    var layer_by_color = Map<Rgb, Int>()
    for spot in every_spot {
      rock = world.chimney.terrain.at(spot) else continue
      mark = drawing.at(spot)
      if rock.layer > newest {
        expect mark.glyph == '·'
      } else {
        expect rock_glyphs(rock.form).contains("{mark.glyph}")
        expect mark.rock_color() == mineral_color(rock)
        expect layer_by_color.get_or_insert(mark.rock_color(), rock.layer) == rock.layer
      }
    }

    expect Set.of(layer_by_color.values()).size == newest + 1
  }
}

fn is_between(color: Rgb, bright: Rgb, dim: Rgb) -> Bool {
  dim.red <= color.red <= bright.red
    and dim.green <= color.green <= bright.green
    and dim.blue <= color.blue <= bright.blue
}

test "under water, rock is a dimmer shade of its layer's color" {
  world = play(700, _ => {})
  drawing = sea_of(world)
  var layers = Set<Int>()
  for spot in every_spot {
    rock = world.chimney.terrain.at(spot) else continue
    mark = drawing.at(spot)
    if not rock_glyphs(rock.form).contains("{mark.glyph}") { continue }
    color = mineral_color(rock)
    expect is_between(
      mark.rock_color(),
      color.toward(palette.sea.full, 0.25),
      color.toward(palette.sea.full, 0.37),
    )
    layers.add(rock.layer)
  }

  expect layers.size == world.chimney.layers.size
}

test "the band, the other water and the rock never look alike, on any terminal" {
  set_time_limit(120s)
  var meanings = Map<Text, Text>()
  _ = play(1200, world => {
    if world.tick % 300 != 0 { return }
    for support in ColorSupport.all {
      for mark in sea_of(world, support).rows.flat_map(row => copy row) {
        look = "{support.name} {looks.look(mark, support)}"
        expect meanings.get_or_insert(look, meaning(mark.glyph)) == meaning(mark.glyph)
      }
    }
  })

  expect Set.of(meanings.values()).size == 5
}

// Shapes alone aren't enough here, since rubble and the core differ only in how dense they are.
test "with 16 colors, everything in the sea shows, rock has no water's color, and worms are red" {
  set_time_limit(120s)
  var waters = Set<Text>(), rocks = Set<Text>(), seen = Set<Char>()
  _ = play(2400, world => {
    if not is_sampled(world) { return }
    drawing = sea_of(world, :ansi16)
    for spot in every_spot {
      mark = drawing.at(spot)
      ink = shade(mark.style.color, :ansi16)
      paper = shade(mark.style.background, :ansi16)
      expect sea_glyphs(world, spot).contains("{mark.glyph}")
      expect mark.glyph is ' ' | '█' or ink != paper
      expect not is_red(mark.style.background)
      if is_red(mark.style.color) { expect mark.glyph is '•' | '╻' | '♦' | '◊' }
      if mark.glyph == '♦' or (mark.glyph == '╻' and world.colony.worms[spot].is_well()) {
        expect is_red(mark.style.color)
      }

      match mark.glyph {
        ' ' | '.' | '·' => waters.add(paper)
        '░' | '▒' => waters.extend([ink, paper])
        '█' | '▟' | '▙' | '▜' | '▛' | '▓' | '▚' | '▞' | '∘' | '×' =>
          rocks.add(shade(color_of_rock(mark), :ansi16))
        else => {}
      }

      seen.add(mark.glyph)
    }
  })

  expect not rocks.has_any(waters)
  for glyph in "╻┃♦◊ж•▚/∘×▓·░▒.B".chars { expect seen.has(glyph) }
}

test "with 16 colors, a tower's layers are clear however many there are" {
  set_time_limit(120s)
  var world = World.new(each(1, 2))
  while world.chimney.layers.size < 25 {
    if world.bits() > 0 {
      _ = world.drill(Spot { x: if world.tick % 240 == 0 { 22 } else { 34 }, y: 3 })
      world.plug(world.chimney.vents.open[0].mouth)
      layers = world.chimney.layers.size
      expect layers_of(world, layers - 1, :ansi16).expect_clear_layers(world.chimney).size == layers
    }

    _ = world.step()
  }
}

test "with 16 colors, seed 5 can be read at the start and in year 5" {
  var world = World.new(5)
  year = each(1, 5)
  while world.year() < year { _ = world.step() }
  sea_of(world, :ansi16).expect_distinct_looks(:ansi16)
}

fn with_rock_in_256(mark: Mark, world: World, spot: Spot) -> Mark {
  rock = world.chimney.terrain.at(spot) else return mark
  if rock.form is :basalt or not rock_glyphs(rock.form).contains("{mark.glyph}") { return mark }
  color = palette.of_layer(rock.layer).color(:ansi256)
  style = if mark.glyph is '∘' | '×' {
    Style { ..mark.style, background: color }
  } else {
    Style { ..mark.style, color }
  }

  Mark { ..mark, style }
}

test "a terminal with no color gets no stand-ins" {
  world = play(300, _ => {})
  for support in [ColorSupport.plain, :no_color] {
    expect sea_of(world, support) == sea_of(world)
    expect layers_of(world, 4, support) == layers_of(world, 4)
  }
}

test "in 256 colors, only rock, the richest foodless water and fading young worms have stand-ins" {
  world = play(300, _ => {})
  (tower, reduced_tower) = (layers_of(world, 4), layers_of(world, 4, :ansi256))
  for spot in every_spot {
    expect reduced_tower.at(spot) == with_rock_in_256(tower.at(spot), world, spot)
  }

  full = sea_of(world)
  reduced = sea_of(world, :ansi256)
  for spot in every_spot {
    reading = world.water.reading(spot)
    var style = with_rock_in_256(full.at(spot), world, spot).style
    if reading.verdict() is :barren and reading.sulfide > 26 {
      style.background = reduced.at(spot).style.background
      expect style.background is :rgb(_, _, _)
    }

    if full.at(spot).glyph == '╻' and not world.colony.worms[spot].is_well() {
      style.color = palette.fading_worm_in_256
    }

    expect reduced.at(spot) == Mark { glyph: full.at(spot).glyph, style }
  }
}

fn in_256(paint: Paint) -> Text { shade(paint.color(:ansi256), :ansi256) }

// These two try the colors themselves, since a game seldom meets the few that could clash.
test "in 256 colors, foodless water is never the color of the seafloor, or of any rock" {
  var rocks = Set<Paint>()
  for spot in every_spot {
    rocks.add(underwater_color(Rock { form: :basalt }, spot))
    for layer in 0..22 {
      for laid_at in [0, 240] {
        rocks.add(underwater_color(Rock { form: :crust, layer, laid_at }, spot))
      }
    }
  }

  shades = Set.of(rocks.map(color => in_256(color)))
  for y in 0..height {
    for sulfide in 0..30 {
      cell = water_cell(Reading { heat: 2, sulfide, oxygen: 120 }, Spot { x: 0, y }, 0)
      expect not shades.has(in_256(cell.paper))
    }
  }
}

// The colors of each kind of water at each depth, with a hundred different specks for each heat.
fn water_shades(part: fn(Cell) -> Paint) -> Set<Text> {
  var paints = Set<Paint>()
  for y in 0..height {
    spot = Spot { x: 0, y }
    for tick in 0..200 by 2 {
      for sulfide in 0..=30 {
        paints.add(part(water_cell(Reading { heat: 2, sulfide, oxygen: 120 }, spot, tick)))
      }

      for heat in 2..=350 {
        paints.add(part(water_cell(Reading { heat, sulfide: 99, oxygen: 0 }, spot, tick)))
      }
    }
  }

  Set.of(paints.map(color => in_256(color)))
}

test "in 256 colors, a worm of any health is never in the color behind it" {
  set_time_limit(120s)
  world = World.new(1)
  waters = water_shades(cell => cell.paper)
  spot = Spot { x: 5, y: 20 }
  var picture = paint(world)
  for health in 1..=200 {
    paint_worm(edit picture, world, spot, Worm { id: 0, health })
    young = picture.cells[spot.index()]
    expect young.glyph == '╻' and not waters.has(in_256(young.ink))

    paint_worm(edit picture, world, spot, Worm { id: 0, health, growth: 100 })
    expect not waters.has(in_256(picture.cells[spot.index()].ink))
    plume = picture.cells[Spot { x: 5, y: 21 }.index()]
    expect plume.glyph is '♦' | '◊' and in_256(plume.ink) != in_256(plume.paper)
  }
}

test "in 256 colors, all rock has its swatch's color, which only comes again after 22 layers" {
  set_time_limit(120s)
  swatches = List.filled_by(70, layer => in_256(palette.of_layer(layer)))
  for layer, swatch in swatches {
    for other in 0..layer {
      expect (swatches[other] == swatch) == ((layer - other) % 22 == 0)
    }
  }

  // Every bit is used, and each drill is followed by a plug, for as many layers as there can be.
  var world = World.new(each(1, 2)), seen = Set<Int>()
  while not world.is_over() {
    while world.bits() > 0 {
      _ = world.drill(Spot { x: if world.tick % 240 == 0 { 22 } else { 34 }, y: 6 })
      world.plug(world.chimney.vents.open[0].mouth)
    }

    for _ in 0..120 { _ = world.step() }
    newest = world.chimney.layers.size - 1
    for drawing in [sea_of(world, :ansi256), layers_of(world, newest, :ansi256)] {
      for layer, shades in drawing.shades_by_layer(world.chimney, :ansi256) {
        expect shades == Set.of([swatches[layer]])
        seen.add(layer)
      }
    }
  }

  expect seen.size == world.chimney.layers.size and seen.size > 66
}

test "in 256 colors, no layer has a color of the water, the animals, the seafloor or a pipe" {
  set_time_limit(120s)
  var others = water_shades(cell => cell.paper).union(water_shades(cell => cell.ink))
  world = World.new(1)
  var picture = paint(world)
  for health in 1..=200 {
    for growth in [0, 100] {
      paint_worm(edit picture, world, Spot { x: 5, y: 20 }, Worm { id: 0, health, growth })
      for y in [20, 21] {
        others.add(in_256(picture.cells[Spot { x: 5, y }.index()].ink))
      }
    }
  }

  // Smoke is also the ghost of a layer that's been peeled off.
  for color in [palette.larva, palette.crab, palette.hot, palette.smoke] {
    others.add(in_256(color))
  }

  others.add(in_256(palette.rock_in_tower(Rock { form: :basalt })))
  for spot in every_spot[..4 * width] {
    others.add(in_256(underwater_color(Rock { form: :basalt }, spot)))
  }

  var layers = Set<Text>()
  for layer in 0..22 {
    for laid_at in [0, 240] {
      for spot in every_spot[..width] {
        color = underwater_color(Rock { form: :crust, layer, laid_at }, spot)
        layers.add(in_256(color))
        others.add(in_256(palette.pipe_lining(color)))

        // A move's mark shows on its rock.
        paint_rock(edit picture, world.chimney.terrain, spot, :plug, color)
        others.add(in_256(picture.cells[spot.index()].ink))
      }
    }
  }

  expect layers.intersection(others) == Set<Text>()
}
