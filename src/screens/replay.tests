// The end of a game, and playing another with r or n.
import /src/app { App }
import /src/ending
import /src/frames { marks_of }
import /src/grid { Spot }
import /src/world { World }
import ./player { Player, after_opening, again, enter, expect_same_app, left_alone, new_game }

test "the last year ends on the layers and the score, and only then does n start again" {
  set_time_limit(120s)
  var player = Player.new(new_game(1))
  expect player.press("dn").contains("›B")
  while player.app.is_running() { player.app.step() }
  screen = player.press("")
  expect screen.contains("Year 15/15") and screen.contains("drilled B")
  expect screen.contains("at the peak. n: new game")
  expect player.press("n").contains("Year 1/15") and player.app.seed == 2
}

test "a finished game's score, title and peak are on the screen and under the printed tower" {
  set_time_limit(120s)
  var player = Player.new(new_game(89))
  while player.app.is_running() {
    tick = player.app.world.tick
    if tick % 120 == 0 {
      player.app.cursor = Spot { x: if tick % 240 == 0 { 20 } else { 36 }, y: 5 }
      player.app.drill()
    }

    player.app.step()
  }

  world = player.app.world
  verdict = "A few brave tufts: 242 worm-years, and 26 worms at the peak."
  expect world.worm_years() == 242 and world.most_worms == 26
  for keys in ["", "v"] {
    expect player.press(keys).contains("\n{verdict} n: new game\n")
  }

  printed = ending.portrait(world, 89, :plain)
  expect printed[printed.size - 2] == verdict
}

test "the README's first game ends as it says, however soon rr is pressed" {
  set_time_limit(120s)
  var player = Player.new(App.new(5))
  _ = player.press(" ")
  player.run_clock(each(0, 20))
  _ = player.press("rrhhhjjdLLLld\tp ")
  expect player.final_result() == after_opening
}

test "r after the end starts the same field again, and it plays as a new game does" {
  set_time_limit(120s)
  var player = Player.new(new_game(5))
  _ = player.play_opening()
  expect player.final_result() == after_opening
  for (keys, hints) in [
    ("", "arrows peel and replace layers  r try again  v sea  ? help  q quit"),
    ("v", "tab vent  d drill  p plug  r try again  space pause  v layers  ? help  q quit"),
  ] {
    expect player.press(keys).lines()[22..] == ["{after_opening} n: new game", hints]
  }

  _ = player.press("r")
  player.run_clock(3)
  player.expect_seed_5_again()
  _ = player.press(" ")
  expect player.final_result() == left_alone
}

test "r on the layers after a fast game leaves time to survey an opening, at normal speed" {
  set_time_limit(120s)
  var player = Player.new(new_game(5))
  expect player.press("f").contains("FAST") and player.final_result() == left_alone
  expect player.press("").contains("Layers")
  _ = player.press("r")
  player.expect_seed_5_again()
  _ = player.press("s")
  expect player.play_opening().contains("SURVEY +3 months")
  expect player.outlook()[2..5]
    == ["Worms alive      7    4", "In good water    6    2", "Free homes      13    0"]
  _ = player.press(enter)
  expect player.app.world.chimney.vents.open.map(vent => vent.name()) == ['B', 'C']
  expect not player.press(" ").contains("FAST")
  expect player.final_result() == after_opening
}

test "r does nothing on the opening help, and before the first tick it puts the cursor back" {
  var player = Player.new(App.new(5))
  page = player.press("")
  expect player.press("r") == page
  expect_same_app(player.app, App.new(5))
  _ = player.press(" hhhjj")
  expect player.app.cursor == Spot { x: 20, y: 3 }
  _ = player.press("r")
  player.expect_seed_5_again()
}

test "the message after r clears as others do, and the game stays paused" {
  var player = Player.new(new_game(5))
  _ = player.press("r")
  player.run_clock(47)
  expect player.press("").contains(again)
  player.run_clock(1)
  expect not player.press("").contains(again) and player.app.world.tick == 0
  expect player.press("r").contains(again)
  expect not player.press("d").contains(again)
}

test "a field that's given up in year 3 plays again, screen for screen, as its seed does" {
  set_time_limit(120s)
  var player = Player.new(new_game(5)), fresh = Player.new(new_game(5))
  _ = player.press("fdLLd\tp")
  while player.app.world.year() < 3 { player.app.step() }
  _ = player.press("sd{enter}vjrr ")
  while fresh.app.is_running() {
    keys = if fresh.app.world.tick % 480 == 0 { "Hd" } else { "LLd\tp" }
    expect player.press(keys) == fresh.press(keys)
    player.step_without_clock(240)
    fresh.step_without_clock(240)
    expect marks_of(player.frame()) == marks_of(fresh.frame())
    expect_same_app(player.app, fresh.app)
  }

  expect player.printed_tower() == fresh.printed_tower()
}

test "r starts the field that n led to, and one q then quits" {
  set_time_limit(120s)
  var player = Player.new(new_game(5))
  _ = player.final_result()
  _ = player.press("n")
  _ = player.final_result()
  expect player.press("r").lines()[22] == "Seed 6 again. Press space to start."
  expect player.app.world.chimney == World.new(6).chimney
  _ = player.press("q")
  expect player.session.has_quit()
  expect ending.portrait(player.app.world, player.app.seed, :plain).last_items(2) == [
    "Left in year 1: 0 worm-years, and 0 worms at the peak.",
    "To play this vent field again, add --seed 6.",
  ]
}

test "n goes on to the next seed after a second try, and not before that's over" {
  set_time_limit(120s)
  var player = Player.new(new_game(5))
  _ = player.final_result()
  _ = player.press("rn")
  player.expect_seed_5_again()
  _ = player.press(" ")
  _ = player.final_result()
  _ = player.press("n")
  expect_same_app(player.app, new_game(6))
  expect ending.portrait(player.app.world, player.app.seed, :plain).last()
    == "To play this vent field again, add --seed 6."
}

test "after the last seed, n goes on to seed 0" {
  set_time_limit(120s)
  var player = Player.new(new_game(4294967295))
  _ = player.final_result()
  expect player.press("n").contains("Year 1/15")
  expect_same_app(player.app, new_game(0))
  _ = player.press("q")
  expect player.session.has_quit()
  expect ending.portrait(player.app.world, player.app.seed, :plain).last()
    == "To play this vent field again, add --seed 0."
}
