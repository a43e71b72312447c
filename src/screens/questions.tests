// The questions that q and r ask before they throw a game away.
import /src/app { App, Screen }
import /src/calendar
import /src/grid { Spot }
import ./player { Player, every_key, expect_same_app, new_game, question, restart_question }

test "q asks first and stops time, and d then only takes the question away" {
  var player = Player.new(new_game(1))
  while player.app.world.year() < 2 { player.app.step() }
  player.app.cursor = Spot { x: 20, y: 3 }
  player.app.is_paused = each(false, true)
  before = player.app
  asking = player.press("q")
  expect asking.contains(question) and asking.contains("The supply")
  player.run_clock(80)
  expect player.press("") == asking and player.app.world.tick == 240
  expect not player.press("d").contains(question) and not player.session.has_quit()
  expect_same_app(player.app, before)
  player.run_clock(3)
  expect player.app.world.tick == if before.is_paused { 240 } else { 243 }
  expect player.press("d").contains("You drilled B")
  expect player.press("q").contains(question) and not player.session.has_quit()
  _ = player.press("q")
  expect player.session.has_quit()
}

test "in a game that's under way, r asks first and stops time, and a second r starts again" {
  var player = Player.new(new_game(5))
  (keys, ticks) = each(("", 1), ("d", 0), ("df", 500), ("dv", 500))
  _ = player.press(keys)
  player.step_without_clock(ticks)
  before = player.app
  asking = player.press("r")
  expect asking.contains(restart_question)
  player.run_clock(80)
  expect player.press("") == asking
  expect_same_app(player.app, App { ..before, question: :restart })
  expect not player.press("r").contains(restart_question)
  player.expect_seed_5_again()
}

test "q asks from the first tick or move, which a refused move isn't" {
  var player = Player.new(new_game(1))
  (keys, ticks, asks) = each(("", 1, true), ("d", 0, true), ("", 0, false), ("\tpv?", 0, false))
  _ = player.press(keys)
  player.run_clock(ticks)
  expect player.press("q").contains(question) == asks and player.session.has_quit() != asks
}

test "r doesn't ask after a move that was refused or only planned" {
  var player = Player.new(new_game(5))
  _ = player.press(each("\tpr", "sdsr"))
  player.expect_seed_5_again()
}

test "q asks until the last tick, and then one q quits" {
  set_time_limit(120s)
  var player = Player.new(new_game(1))
  while player.app.world.tick < calendar.last_tick - 1 { player.app.step() }
  expect player.press("q").contains(question)
  _ = player.press("n")
  player.run_clock(1)
  expect player.app.world.is_over() and not player.session.has_quit()
  _ = player.press("q")
  expect player.session.has_quit()
}

test "in a game that's under way, r doesn't ask on the help or in the survey" {
  var player = Player.new(new_game(5))
  screen = player.press(each("d?", "dv?", "dsd", "ds?"))
  before = player.app
  for _ in 0..2 { expect player.press("r") == screen }
  expect_same_app(player.app, before)
}

test "Ctrl-C isn't taken for an answer to the question" {
  var player = Player.new(new_game(1))
  (key, asked) = each(("q", question), ("r", restart_question))
  expect player.press("d{key}").contains(asked)
  _ = player.press("\x03")
  expect player.session.has_quit()
}

test "on any screen, no single key ends a game, and none that declines to quit changes it" {
  set_time_limit(120s)
  var player = Player.new(new_game(1))
  _ = player.press("d")
  start = App { ..player.app, screen: each(Screen.sea, :layers(1), :help(:sea), :help(:layers(1))) }
  player.app = start
  for key in every_key() {
    _ = player.press(key)
    expect not player.session.has_quit() and player.app.seed == start.seed
    expect player.app.world.is_under_way()

    // Ctrl-Z leaves a session suspended.
    player = Player.new(start)
    if key == "q" { continue }
    before = player.press("")
    expect player.press("q").contains(question)
    expect player.press(key) == before and not player.session.has_quit()
    expect_same_app(player.app, start)
  }
}

test "every other key, even q, only takes r's question away" {
  set_time_limit(120s)
  var player = Player.new(new_game(5))
  _ = player.press(each("d", "dvj"))
  start = player.app
  before = player.press("")
  for key in every_key().filter(other => other != "r") {
    expect player.press("r").contains(restart_question)
    expect player.press(key) == before and not player.session.has_quit()
    expect_same_app(player.app, start)
  }
}

test "the whole question shows on a small screen" {
  var player = Player.new(new_game(1), each((40, 12), (25, 8), (80, 3)))
  _ = player.press(each("d", "dv", "d?"))
  expect player.press("q").words().list().join(" ").contains(question)
}

test "r's whole question shows on a small screen, and can be answered there" {
  var player = Player.new(new_game(1), each((40, 12), (25, 8), (80, 3)))
  _ = player.press(each("d", "dv"))
  expect player.press("r").words().list().join(" ").contains(restart_question)
  _ = player.press("r")
  expect not player.app.world.is_under_way() and player.app.question is none
}
