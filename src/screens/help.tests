// The help, and the line of keys at the foot of each screen.
import extra/tui { Style }
import /src/app { App, Screen }
import /src/frames { emulate }
import ./player { Player, expect_same_app, new_game }

test "the game begins with help that fits the screen, and ? brings it back" {
  var player = Player.new(App.new(1))
  page = player.press("")
  expect page.contains("one for each thing that you tried") and not page.contains("…")
  player.run_clock(3)
  expect player.press(" ").contains("? help  q quit") and player.app.world.tick == 0
  expect player.press("?") == page
}

test "the help explains the survey's keys and the marks in the rock" {
  var player = Player.new(new_game(1))
  page = player.press("?")
  for words in ["s         survey", "with , and .", "enter", "Backspace", "esc", "∘ × ▓"] {
    expect page.contains(words)
  }
}

test "the help ends with r, and none of it is cut short" {
  var player = Player.new(new_game(1))
  page = player.press("?")
  expect page.contains(
    "r         try this vent field again. In the middle of a game, press it twice"
  )
  expect page.contains("makes the rest burn hotter.") and not page.contains("…")
}

test "with no color, the help's keys and signs are bold, and nothing else is set" {
  var player = Player.new(new_game(1), support: :no_color)
  _ = player.press("?")
  sent = player.frame().runs().map(row => tui.format_runs(row, :no_color))
  entries = emulate(sent.join("\r\n").bytes, 24)[6..23].filter(row => not row.is_empty())
  expect entries.size == 15
  for row in entries {
    for column, mark in row { expect mark.style == Style { bold: 1 <= column <= 10 } }
  }
}

test "the key lines give the survey's keys, and fit" {
  var player = Player.new(new_game(1))
  expect player.press("").lines()[23]
    == "tab vent  d drill  p plug  s survey  space pause  v layers  ? help  q quit"
  expect player.press("s").lines()[23]
    == "d drill  p plug  backspace undo  , . month  enter make  esc drop  ? help  q quit"
  expect player.press("?").lines()[23] == "space back  q quit"
}

test "? opens the help from the layers, and space goes back to the same layer" {
  var player = Player.new(new_game(1))
  expect player.press("dvjj").contains("Layer 2 is bright sphalerite.")
  expect player.press("?").contains("Tube worms need")
  expect player.press(" ").contains("Layer 2 is bright sphalerite.")
  expect player.press("v?").contains("Tube worms need")
  expect player.press(" ").contains("Supply 24")
}

test "wherever ? is pressed it shows the help, and leaving that puts everything back" {
  set_time_limit(120s)
  var player = Player.new(new_game(1))
  _ = player.press("d")
  if each(false, true) {
    while player.app.is_running() { player.app.step() }
  }

  start = App { ..player.app, notice: "" }
  for screen in [Screen.sea, :layers(0), :layers(1), :layers(2), :layers(3)] {
    for leave in [" ", "?", "\r", "\x1b"] {
      player.app = App { ..start, screen }
      before = player.press("")
      expect player.press("?").contains("Tube worms need") and before.contains("? help")
      player.run_clock(2)
      expect player.press(leave) == before
      expect_same_app(player.app, App { ..start, screen })
    }
  }
}
