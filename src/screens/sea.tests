// The sea: the scene and its panel, the cursor, the moves, the clock and the status line.
import extra/tui { Frame }
import /src/frames { marks_of }
import /src/grid { Spot }
import /src/scene
import ./player { Player, new_game, notice_time }

test "the screen shows the chimney and its vent" {
  var player = Player.new(new_game(1))
  screen = player.press("")
  expect screen.contains("▟█│█▙") and screen.contains(" A     24  ■■■■■■■■■■")
}

test "the sea and the layers are drawn whole, below the count of worms" {
  var player = Player.new(new_game(1), (80, 35)), scene_only = Frame.new((grid.width, grid.height))
  _ = player.press("d")
  player.step_without_clock(300)
  world = player.app.world
  if each(true, false) {
    scene.draw(edit scene_only, world, player.app.cursor, :true_color)
  } else {
    _ = player.press("v")
    scene.draw_layers(edit scene_only, world, 3, :true_color)
  }

  expect player.scene().rows == marks_of(scene_only)
  expect world.colony.worms.size > 0 and world.worm_years() > 0
  expect player.press("")
    .contains("Worms {world.colony.worms.size}  Year 2/15  Worm-years {world.worm_years()}")
}

test "the probe reads whatever is under the cursor" {
  var player = Player.new(new_game(1))
  player.app.cursor = player.app.world.chimney.vents.open[0].mouth
  expect player.press("").contains("Water: too hot")
  expect player.press("j").contains("dark sphalerite")
  expect player.press("HHHH").contains("Water: no food")
}

test "the probe gives a rock's layer, mineral and move, in the rows that it has for water" {
  var player = Player.new(new_game(5))
  _ = player.press_at(20, 3, "d")
  expect player.panel_rows()[5] == "Drill bits ● ● ○"
  (x, y, title, mineral, cause) = each(
    (21, 3, "Rock: layer 4", "bright pyrrhotite", "drilled B"),
    (28, 8, "Rock: layer 1", "dark sphalerite", "before you came"),
    (21, 1, "Rock: basalt", "", ""),
  )
  _ = player.press_at(x, y, "")
  expect player.panel_rows()[..6] == [title, mineral, cause, "", "", "Drill bits ● ● ○"]
}

test "arrows and letters move the cursor, and capitals move it further" {
  var player = Player.new(new_game(1))
  player.app.cursor = Spot { x: 20, y: 10 }
  _ = player.press("\x1b[A\x1b[Dkh")
  expect player.app.cursor == Spot { x: 18, y: 12 }
  _ = player.press("LJl")
  expect player.app.cursor == Spot { x: 24, y: 7 }
}

test "the cursor stays in sight at every edge of the world" {
  var player = Player.new(new_game(1), each((80, 24), (40, 12), (200, 60)))
  for key in ["H", "K", "L", "J"] { expect player.press(key.repeat(15)).contains("+") }
  expect player.app.cursor == Spot { x: grid.width - 1, y: 0 }
}

test "d drills at the cursor, tab goes round the vents and p plugs one" {
  var player = Player.new(new_game(1))
  screen = player.press("d")
  expect screen.contains("You drilled B. New rock is now bright pyrrhotite.")
  expect screen.contains("›B     12") and screen.contains("● ● ○")
  expect player.press("\t").contains("›A")
  expect player.press("\x1b[Z").contains("›B")
  expect player.press("\tp").contains(" B     24")
  expect player.press("j").contains("layer 5")
}

test "c goes to a crack, where d mends it" {
  var player = Player.new(new_game(1))
  while player.app.world.chimney.crack is none { player.app.step() }
  expect player.press("").contains("An old spire is cracking!")
  expect player.press("").contains("Cracking! Press c")
  expect player.press("c").contains("\\")
  _ = player.press("d")
  player.run_clock(1)
  expect player.press("").contains("cemented the crack")
}

test "time passes until space is pressed" {
  var player = Player.new(new_game(1))
  _ = player.press("")
  player.run_clock(3)
  expect player.press(" ").contains("PAUSED")
  player.run_clock(3)
  expect player.app.world.tick == 3
}

test "f makes time go faster" {
  var player = Player.new(new_game(1))
  expect player.press("f").contains("FAST")
  for _ in 0..5 {
    player.session.advance(40ms)
    _ = player.press("")
  }

  expect player.app.world.tick == 5
}

test "a refusal says why, for a while" {
  var player = Player.new(new_game(1))
  expect player.press(" \tp").contains("That's the last vent")
  player.session.advance(notice_time)
  expect not player.press("").contains("That's the last vent")
}

test "a message that's repeated while it's showing gets no more time" {
  var player = Player.new(new_game(5))
  no_vent = "There's no vent here. Tab jumps to one."
  expect player.press(" p").lines()[22] == no_vent
  player.session.advance(4s)
  _ = player.press("p")
  player.session.advance(1999ms)
  expect player.press("").lines()[22] == no_vent
  player.session.advance(1ms)
  expect player.press("").lines()[22] == ""
}
