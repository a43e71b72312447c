// The layers screen, and the same tower as quitting prints it.
import random
import /src/app { App }
import /src/calendar
import /src/frames { marks_of }
import /src/grid { Spot }
import /src/looks { shade }
import /src/palette
import ./player { Player, escape, left_alone, new_game }

// Leaves the first vent alone until its tower is too tall for a screen of 24 rows.
fn game_with_tall_tower() -> App {
  var app = new_game(8)
  while app.world.chimney.vents.open[0].mouth.y < 24 {
    expect app.is_running()
    app.step()
  }

  app
}

// The colors in the list of layers, from the oldest.
fn Player.swatches(edit self) -> List<Text> {
  marks_of(@frame())
    .reversed()
    .filter_map(row => row.get(grid.width + 2).map(mark => copy mark))
    .filter(mark => mark.glyph == '█')
    .map(mark => shade(mark.style.color, @support))
}

// Each layer is in the printed tower, is in sight when it's selected, and goes when it's peeled.
fn Player.expect_every_move_shows(edit self) {
  layers = @app.world.chimney.layers.size
  printed = @printed_tower()
  @app.show_layers()
  var shown = @scene()
  for layer in reverse 3..layers {
    expect printed.shows_layer(layer) and shown.shows_layer(layer)
    @app.move_selection(-1)
    shown = @scene()
    expect not shown.shows_layer(layer)
  }
}

test "v lists every move as a layer, and stops time" {
  var player = Player.new(new_game(1))
  screen = player.press("d\tpv")
  expect screen.contains("›██ year 1  plugged A") and screen.contains(" ██ year 1  drilled B")
  player.run_clock(3)
  expect player.app.world.tick == 0
  expect player.press("v").contains("Supply 24")
}

test "a drill in year 3 is listed with its year, and its borehole is in the printed tower" {
  var player = Player.new(new_game(5))
  while player.app.world.year() < 3 { player.app.step() }
  expect player.press("dv").contains("year 3  drilled B")
  boreholes = player.printed_tower().rows.flat_map(row => row.filter(mark => mark.glyph == '∘'))
  expect boreholes.map(mark => mark.style.background) == [palette.of_layer(3).color(:true_color)]
}

test "the list has every move in its year, and the printed tower is all of the one on the screen" {
  set_time_limit(120s)
  var player = Player.new(new_game(1), (80, 35)), moves = List<Text>()
  for year in 1..=calendar.years {
    // The moves come on a year's first tick and its last, in turn.
    tick = if year % 2 == 0 { 240 * year - 1 } else { 240 * (year - 1) }
    while player.app.world.tick < tick { player.app.step() }
    player.app.cursor = Spot { x: if year % 2 == 0 { 20 } else { 36 }, y: 3 }
    player.app.drill()
    moves.push("year {year}".pad_end(8) + "drilled {Char(u8('A' + year))}")
  }

  listed = player.press("v").lines().filter_map(row => row.cut_text("██ year").1)
  expect listed.reversed().map(rest => "year{rest}") == moves

  scene_rows = player.scene().rows
  printed = player.printed_tower().rows
  sky = grid.height - printed.size
  expect scene_rows[sky..] == printed[..]
  expect scene_rows[..sky].all(row => row.all(mark => mark.glyph == ' '))
}

test "a list of 25 layers scrolls to keep the selected one near its middle" {
  var player = Player.new(new_game(5))
  _ = player.press("dpdpdp")
  for _ in 0..8 {
    player.step_without_clock(120)
    _ = player.press("dp")
  }

  expect player.press("v").contains("Layer 25 is")
  expect player.panel_rows()[1] == "›██ year 5  plugged L"

  // These count layers from 1, as the screen does.
  for (presses, top, selected) in [(0, 25, 25), (12, 22, 13), (12, 20, 1)] {
    _ = player.press("j".repeat(presses))
    expect player.swatches() == List.filled_by(
      20,
      i => shade(palette.of_layer(top - 20 + i).color(:true_color), :true_color),
    )
    for below, row in player.panel_rows()[1..] {
      expect row.ends_with(player.app.world.chimney.layers[top - below - 1].cause.title())
      expect row.starts_with("›") == (top - below == selected)
    }
  }
}

test "the list of layers has the colors that the tower has" {
  var player = Player.new(new_game(1), (80, 35))
  _ = player.press("d\tpv")
  screen = marks_of(player.frame())
  for layer in 0..5 {
    swatch = screen[6 - layer][grid.width + 2]
    expect swatch.glyph == '█' and swatch.style.color == palette.of_layer(layer).color(:true_color)
  }
}

test "in 256 colors, eleven layers have eleven colors, and the last is green wherever it's seen" {
  var player = Player.new(new_game(5), (80, 35), :ansi256)
  for keys in ["dpdpdp", "dp"] {
    _ = player.press(keys)
    player.step_without_clock(240)
  }

  sea = player.scene()
  _ = player.press("v")
  swatches = player.swatches()
  green = shade(:numbered(65), :ansi256)
  expect swatches.size == 11 and Set.of(swatches).size == 11 and swatches[10] == green
  for drawing in [sea, player.scene(), player.printed_tower()] {
    shades = drawing.shades_by_layer(player.app.world.chimney, :ansi256)
    expect shades.get(10) == Set.of([green])
    for layer, seen in shades { expect seen == Set.of([swatches[layer]]) }
  }
}

test "the arrows peel the layers off, and put them back" {
  var player = Player.new(new_game(1))
  whole = player.press("v")
  peeled = player.press("\x1b[Bjjj")
  expect peeled.contains("Layer 1 is dark sphalerite.") and peeled.contains("··█··")
  expect player.press("kkkk") == whole
}

test "Esc goes back to the sea as it was, and the layers then open on the newest again" {
  var player = Player.new(new_game(5))
  sea = player.press_at(20, 3, " d")
  expect player.press("vjj").lines()[22] == "Layer 2 is bright sphalerite."
  expect player.press(escape) == sea and sea.contains("PAUSED")
  expect player.app.cursor == Spot { x: 20, y: 3 }
  expect player.press("v").lines()[22] == "Layer 4 is bright pyrrhotite."
}

test "a layer that's low on a tall tower is in sight when it's selected" {
  var player = Player.new(game_with_tall_tower(), (80, 24))
  player.app.cursor = Spot { x: 17, y: 2 }
  screen = player.press("dv")
  expect screen.contains("drilled B")
  expect screen.contains("∘")
}

test "peeling a tower keeps some of each layer in sight, on a screen of any shape" {
  var player = Player.new(game_with_tall_tower(), each((80, 24), (80, 4), (25, 35), (40, 12)))
  for aim in [Spot { x: 17, y: 2 }, Spot { x: 28, y: 24 }, Spot { x: 39, y: 2 }] {
    player.app.cursor = aim
    _ = player.press("d")
    player.run_clock(1)
  }

  _ = player.press("\tpv")
  expect player.app.screen is :layers(6)
  for layer in reverse 3..=6 {
    expect player.scene().shows_layer(layer)
    _ = player.press("j")
  }
}

test "while a spire falls, both moves' layers are in the tower, and can be peeled off" {
  set_time_limit(120s)
  var player = Player.new(new_game(5))
  _ = player.press_at(27, 9, "dp")
  expect player.moves() == ["drilled B", "plugged B"]
  player.step_without_clock(379)
  for tick in 380..=403 {
    player.step_without_clock(1)
    expect player.app.world.chimney.debris.is_empty() == (tick == 403)
    _ = player.press("v")
    for layer in [3, 4] {
      expect player.scene().shows_layer(layer) and player.printed_tower().shows_layer(layer)
    }

    expect player.press("jj").contains("Layer 3 is")
    for layer in [3, 4] { expect not player.scene().shows_layer(layer) }
    _ = player.press("v")
  }

  expect player.final_result() == left_alone
}

test "at every tick of any fall, every move's layer shows" {
  set_time_limit(120s)
  var in_air = 0, covered = 0
  for seed in 1..=6 {
    var player = Player.new(new_game(u32(seed))), rng = random.new(seed)
    while player.app.world.year() < 8 {
      // A vent that's plugged at once leaves a layer of one place, which is easily lost.
      if player.app.world.tick % 240 == 0 {
        top = player.app.world.chimney.terrain.summit()
        player.app.cursor = Spot { x: top.x + rng.between(-3, 3), y: top.y - rng.below(3) }
        player.app.drill()
        player.app.plug()
      }

      player.app.step()
      chimney = copy player.app.world.chimney
      if chimney.debris.is_empty() { continue }
      player.expect_every_move_shows()

      // A layer's only piece may be in the same place as other rock.
      for piece in chimney.debris {
        is_alone = not chimney.terrain.has_layer(piece.rock.layer)
          and chimney.debris.count(other => other.rock.layer == piece.rock.layer) == 1
        is_covered = chimney.terrain.is_rock(piece.spot)
          or chimney.debris.count(other => other.spot == piece.spot) > 1
        if is_alone { in_air += 1 }
        if is_alone and is_covered { covered += 1 }
      }
    }
  }

  expect in_air >= 20 and covered >= 5
}
